// Runs random histories through the whole server, and checks NOTES.md's rules after each step. It
// goes by its own diary of what it did and by what readers are shown, and calls none of the rules.
import json { Json }
import keys { KeyChecks }
import time { Date }
import server/scenarios { wait }
import ./scenes { Reader, librarian, test_keys, with_server }

with scenarios
with Keys, KeyChecks = test_keys()

type Who = Int where 0 <= it <= 2
type Stop = Int where 1 <= it <= 2
type CopyId = Int where 1 <= it <= 3
type Days = Int where 1 <= it <= 4
type Pick = Int where 0 <= it <= 11

type Action =
  | ask(Who, CopyId)
  | borrow(Who, CopyId)
  | give_back(CopyId)
  | move(Who, Stop)
  | publish(Stop, Days)
  | cancel(Pick)
  | pass(Days)

fn language_of(copy_id: Int) -> Str {
  if copy_id == 3 { "sma" } else { "sme" }
}

data ShownVisit { id: Int, date: Date }

data ShownLoan {
  id: Int,
  reader_id: Int,
  copy_id: Int,
  status: Text,
  lent_on: Date,
  due: ShownVisit?,
}

data ShownRequest {
  id: Int,
  reader_id: Int,
  language: Text,
  copy_id: Int,
  pickup: ShownVisit,
  due: ShownVisit?,
}

data LoanPage is Json { items: List<ShownLoan> }
data RequestPage is Json { items: List<ShownRequest> }

fn open_loans() -> List<ShownLoan> {
  json.decode<LoanPage>(librarian().get("/loans").body).items
    .filter(loan => loan.status != "returned")
}

data Call { id: Int, stop: Int, day: Int }

type Diary {
  readers: List<Reader>,
  today: Int = 1,
  calls: List<Call> = [],  // those that haven't been canceled
  stop_by_reader_and_day: Map<(Int, Int), Int> = Map(),
  latest_due_by_loan: Map<Int, Date> = Map(),
}

fn Diary.publish(edit self, stop: Int, day: Int) {
  if @calls.any(call => call.day == day) { return }
  @calls.push(Call { id: scenes.publish([(stop, day)]).visits[0], stop, day })
}

fn Diary.act(edit self, action: Action) {
  match action {
    :ask(who, copy_id) =>
      expect @readers[who].try_ask_for(1, language_of(copy_id)).status() is 201 | 409
    :borrow(who, copy_id) => expect @readers[who].try_borrow(copy_id).status() is 201 | 409
    :give_back(copy_id) => for loan in open_loans() {
      if loan.copy_id == copy_id { scenes.take_back(loan.id) }
    }
    :move(who, stop) => {
      @readers[who].stay_at([(stop, @today, 31)])
      for day in @today..=31 { @stop_by_reader_and_day[(@readers[who].id, day)] = stop }
    }
    :publish(stop, days) => @publish(stop, @today + days)
    :cancel(pick) => if pick < @calls.size { _ = scenes.cancel(@calls.remove(pick).id) }
    :pass(days) => if @today + days <= 27 {
      @today += days
      scenes.go_to(@today, 8h)
      wait(20s)  // for the job
    }
  }
}

fn Diary.meetings(self, reader_id: Int) -> List<Call> {
  @calls.filter(call => @stop_by_reader_and_day.get((reader_id, call.day)) == call.stop)
}

fn Diary.check_loan(edit self, loan: ShownLoan) {
  chances = @meetings(loan.reader_id).filter(call => call.day > loan.lent_on.day)
  if loan.status == "overdue" { expect chances.any(call => call.day < @today) }

  latest = @latest_due_by_loan.get(loan.id) else loan.lent_on
  if loan.due is some(due) {
    expect due.date >= latest and chances.any(call => call.id == due.id)
    @latest_due_by_loan[loan.id] = due.date
  } else {
    expect not chances.any(call => call.day > @today and call.day >= latest.day)
  }
}

fn ends_by(due: ShownVisit?, pickup: ShownVisit) -> Bool {
  due is some(visit) and visit.date <= pickup.date
}

fn Diary.check_rules(edit self) {
  loans = open_loans()
  for loan in loans { @check_loan(loan) }

  promises = json.decode<RequestPage>(librarian().get("/requests?status=promised").body).items
  for promise in promises {
    expect promise.language == language_of(promise.copy_id)
    expect @meetings(promise.reader_id)
      .any(call => call.id == promise.pickup.id and call.day >= @today)
    expect loans.all(loan => loan.copy_id != promise.copy_id or ends_by(loan.due, promise.pickup))
    for other in promises {
      if other.copy_id == promise.copy_id and other.id != promise.id {
        expect ends_by(other.due, promise.pickup) or ends_by(promise.due, other.pickup)
      }
    }
  }
}

test "no history breaks a rule" (actions: [Action; 14]) {
  set_time_limit(5m)
  with_server(() => {
    library = scenes.small_library()
    for id in 2..=3 {
      _ = scenes.add_copy(library.book_id, language_of(id), "P{id}")
    }

    // It starts out busy, so that a short history has something to disturb.
    var diary = Diary { readers: [library.elle, library.niila, scenes.add_reader("sunna")] }
    for day in [2, 3, 6, 7, 12, 13] { diary.publish(1 + day % 2, day) }
    opening: List<Action> = [
      :move(0, 1),
      :move(1, 2),
      :move(2, 1),
      :borrow(0, 1),
      :borrow(1, 3),
      :ask(1, 1),
      :ask(2, 1),
      :ask(2, 3),
    ]
    for action in opening { diary.act(action) }

    for action in actions {
      diary.act(action)
      diary.check_rules()
    }
  })
}
