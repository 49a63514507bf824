// Runs random histories through the whole server, and checks NOTES.md's rules after each step. It
// goes by its own diary of what it did and by what readers are shown, and calls none of the rules.
import keys { KeyChecks }
import time { Date }
import server/scenarios
import ./diary { Action, Asked, Diary, Lent, Shown, ShownLoan, ShownRequest, busy_library, look }
import ./rules/meetings { Visit }
import ./scenes { test_keys, with_server }

with scenarios
with Keys, KeyChecks = test_keys()

// `before` and `shown` are what the server showed before and after the latest step.
type History {
  diary: Diary,
  before: Shown = Shown {},
  shown: Shown = Shown {},
  latest_due_by_loan: Map<Int, Date> = Map(),
}

fn History.check(edit self) {
  @before = replace(edit @shown, look())
  expect @shown.loans.map(loan => Lent {
    id: loan.id,
    reader_id: loan.reader_id,
    copy_id: loan.copy_id,
  }) == @diary.loans

  expect @shown.requests.map(request => Asked {
    id: request.id,
    reader_id: request.reader_id,
    edition: request.edition(),
  }) == @diary.requests

  for loan in copy @shown.loans { @check_loan(loan) }
  for request in @shown.requests { @check_promise(request) }
}

// Rules 1 and 2.
fn History.check_loan(edit self, loan: ShownLoan) {
  today = @diary.today
  chances = @diary.meetings(loan.reader_id).filter(visit => visit.date > loan.lent_on)
  if loan.status == "overdue" { expect chances.any(visit => visit.date.day < today) }

  latest = @latest_due_by_loan.get(loan.id) else loan.lent_on
  if loan.due is some(due) {
    expect due.date >= latest and chances.has(due)
    expect loan.status == if due.date.day < today { "overdue" } else { "due" }
    @latest_due_by_loan[loan.id] = due.date
  } else {
    expect loan.status == "unscheduled"
    expect not chances.any(visit => visit.date.day > today and visit.date >= latest)
  }
}

fn ends_by(due: Visit?, pickup: Visit) -> Bool {
  due is some(visit) and visit.arrives_at <= pickup.arrives_at
}

// Whether the other request's promise, if it has one, leaves its copy free for that time.
fn leaves_free(other: ShownRequest, pickup: Visit, due: Visit?) -> Bool {
  ends_by(due, other.pickup else return true) or ends_by(other.due, pickup)
}

// Rules 3 to 5.
fn History.check_promise(self, request: ShownRequest) {
  expect request.status == if request.pickup is none { "waiting" } else { "promised" }
  pickup = request.pickup else return
  book = @diary.stocked(request.copy_id else panic("a promise has a copy"))

  expect @shown.loans.all(loan => loan.copy_id != book.id or ends_by(loan.due, pickup))
  for other in @shown.requests {
    if other.copy_id == book.id and other.id != request.id {
      expect leaves_free(other, pickup, request.due)
    }
  }

  expect book.edition == request.edition() and not book.is_retired

  meetings = @diary.meetings(request.reader_id)
  expect meetings.has(pickup) and pickup.date.day >= @diary.today
  expect request.due == meetings.first_where(visit => visit.date > pickup.date)
}

fn check_history(actions: [Action]) {
  with_server(() => {
    var history = History { diary: busy_library() }
    history.check()
    for action in actions {
      history.diary.act(action)
      history.check()
    }
  })
}

test "no history breaks a rule" (starts_on_the_road: Bool, actions: [Action; 20]) {
  set_time_limit(10m)
  opening: List<Action> = if starts_on_the_road { [:drive_on(false)] } else { [] }
  check_history(opening + actions[..])
}
