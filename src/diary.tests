// Takes random actions on the whole server, and keeps its own record of what they did.
// histories.tests checks the rules against that.
import json { Json }
import time { Date }
import server/scenarios { Reply, wait }
import ./calendar { date_of, day_of, moment_at }
import ./rules/editions { Edition, Language }
import ./rules/meetings { Visit }
import ./scenes { Reader, librarian }
import ./shown { ShownLoan, ShownRequest, ShownTrip }

pub type Who = Int where 0 <= it <= 3
pub type Stop = Int where 1 <= it <= 2
pub type Days = Int where 1 <= it <= 4
pub type DaysAhead = Int where 0 <= it <= 4
pub type DaysLater = Int where -2 <= it <= 3
pub type Renewals = Int where 0 <= it <= 3
pub type Hour = Int where 0 <= it <= 23

// Which of some things, counting around if there are fewer.
pub type Pick = Int where 0 <= it <= 11

pub data Call { stop: Stop, days_ahead: DaysAhead, hour: Hour }
pub type Calls = List<Call> where 1 <= it.size <= 3

pub type Action =
  | ask(Who, edition: Pick)
  | withdraw(request: Pick)
  | borrow(Who, book_copy: Pick)
  | record_handover(Who, book_copy: Pick)
  | renew(loan: Pick, is_by_librarian: Bool)
  | give_back(loan: Pick)
  | stay_at(Who, Stop)
  | stay_for(Who, Stop, Days, afterward: Stop?)
  | set_policy(shortest_loan: Days, Renewals)
  | add_copy(edition: Pick)
  | retire(book_copy: Pick)
  | publish(Calls)
  | add_visit(beside: Pick, Call)
  | move_visit(visit: Pick, DaysLater, Hour)
  | cancel(visit: Pick)
  | cancel_nearby(visit: Pick)
  | cut_short(from: Pick)
  | drive_on(is_early: Bool)
  | serve_next_visit
  | pass(Days)

const catalog = [
  Edition { book_id: 1, language: :sme },
  Edition { book_id: 1, language: :sma },
  Edition { book_id: 2, language: :sme },
]

const last_day = 26  // The clocks change on day 27.

pub fn choose<T: Copy>(items: [T], pick: Pick) -> T? {
  if items.is_empty() { none } else { items[pick % items.size] }
}

// ## What the server shows

pub data Cancellation is Json { visits: List<Visit>, delayed_requests: List<ShownRequest> }

// The open loans and requests, oldest first.
pub data Shown { loans: List<ShownLoan> = [], requests: List<ShownRequest> = [] }

pub fn look() -> Shown {
  loans = shown.items<ShownLoan>("/loans")
  requests = shown.items<ShownRequest>("/requests")
  expect requests.all(request => request.status != "fulfilled" or request.delayed_by.is_empty())
  Shown {
    loans: loans.filter(loan => loan.status != "returned").reversed(),
    requests: requests.filter(request => request.status != "fulfilled").reversed(),
  }
}

// Unlike a librarian, a reader isn't shown every visit.
pub data OwnDelay { visit_id: Int?, promised_for: Moment }
data OwnRequest is Json { delayed_by: List<OwnDelay> }

pub fn Diary.delays_as_reader(self, request: ShownRequest) -> List<OwnDelay> {
  reply = @reader(request.reader_id).client.get("/requests/{request.id}")
  json.decode<OwnRequest>(reply.body).delayed_by
}

// ## What was done

pub data Lent { id: Int, reader_id: Int, copy_id: Int, renewals: Int = 0 }
pub data Asked { id: Int, reader_id: Int, edition: Edition }
pub data Stocked { id: Int, edition: Edition, is_retired: Bool = false }

pub type Renewal = granted(loan_id: Int, due: Visit) | refused
pub type Move = made(was: Visit, now: Visit) | refused

pub data Diary {
  readers: List<Reader>,
  today: Int = 0,
  visits: List<Visit> = [],                 // those that haven't been canceled, in order
  last_day_by_trip: Map<Int, Int> = Map(),  // counting the visits that have been canceled
  copies: List<Stocked> = [],
  loans: List<Lent> = [],
  requests: List<Asked> = [],
  shortest_loan: Int = 1,
  most_renewals: Int = 2,
  shortest_by_loan: Map<Int, Int> = Map(),  // as it was when each was lent
  stop_by_reader_and_day: Map<(Int, Int), Int?> = Map(),
  cancellation: Cancellation? = none,  // the reply to the latest step, if it was one
  renewal: Renewal? = none,            // the same
  move: Move? = none,                  // the same
  actor_id: Int? = none,               // the reader whom the latest step was for, if any
}

pub fn Diary.meetings(self, reader_id: Int) -> List<Visit> {
  @visits.filter(visit => {
    (@stop_by_reader_and_day.get((reader_id, day_of(visit.date))) else none) == visit.stop_id
  })
}

// When a book is due, by the present policy, if the reader has it from that day.
pub fn Diary.due_after(self, reader_id: Int, day: Int) -> Visit? {
  @meetings(reader_id).first_where(visit => day_of(visit.date) >= day + @shortest_loan)
}

pub fn Diary.trip_under_way(self) -> Int? {
  before = try @visits.last_where(visit => day_of(visit.date) <= @today)
  after = try @visits.first_where(visit => day_of(visit.date) >= @today)
  if before.trip_id == after.trip_id { before.trip_id } else { none }
}

pub fn Diary.stocked(self, copy_id: Int) -> Stocked { @copies[copy_id - 1] }

fn Diary.reader(self, id: Int) -> Reader {
  @readers.first_where(reader => reader.id == id) else panic("no such reader")
}

// From yesterday on, since a cancellation can be recorded afterward.
fn Diary.nearby_visits(self) -> List<Visit> {
  @visits.filter(visit => @today - 1 <= day_of(visit.date) <= @today + 3)
}

pub fn Diary.act(edit self, action: Action) {
  @cancellation = none
  @renewal = none
  @move = none
  @actor_id = none
  match action {
    :ask(who, pick) => @ask(@readers[who], choose(catalog, pick) else return)
    :withdraw(pick) => {
      request = choose(@requests, pick) else return
      @actor_id = request.reader_id
      expect @reader(request.reader_id).withdraw(request.id).status() == 204
      @requests.retain(other => other != request)
    }
    :borrow(who, pick) => @borrow(@readers[who], choose(@copies, pick) else return)
    :record_handover(who, pick) =>
      @record_handover(@readers[who], choose(@copies, pick) else return)
    :renew(pick, is_by_librarian) => @renew(pick, is_by_librarian)
    :give_back(pick) => @take_back((choose(@loans, pick) else return).id)
    :stay_at(who, stop) => @stay_at(@readers[who], [(stop, @today, 30)])
    :stay_for(who, stop, days, afterward) => {
      var stays: List<(Int, Int, Int)> = [(stop, @today, @today + days - 1)]
      if afterward is some(next) { stays.push((next, @today + days, 30)) }
      @stay_at(@readers[who], stays)
    }
    :set_policy(days, renewals) => {
      scenes.set_policy(days, renewals)
      @shortest_loan = days
      @most_renewals = renewals
    }
    :add_copy(pick) => {
      edition = choose(catalog, pick) else return
      id = scenes.add_copy(edition.book_id, edition.language.name, "P{@copies.size + 1}")
      @copies.push(Stocked { id, edition })
    }
    :retire(pick) => {
      edit book_copy = @copies[pick % @copies.size]
      expect librarian().post("/copies/{book_copy.id}/retire", "").status() == 200
      book_copy.is_retired = true
    }
    :publish(calls) => @note_visits(scenes.try_publish_at(calls.map(call => @timed(call))))
    :add_visit(pick, call) => @add_visit(choose(@nearby_visits(), pick) else return, call)
    :move_visit(pick, days, hour) => {
      visit = choose(@visits.filter(visit => day_of(visit.date) >= @today - 1), pick) else return
      @move_visit(visit, (day_of(visit.date) + days).clamp(0, last_day), hour)
    }
    :cancel(pick) => @cancel(choose(@visits, pick) else return)
    :cancel_nearby(pick) => @cancel(choose(@nearby_visits(), pick) else return)
    :cut_short(pick) => @cut_short(choose(@nearby_visits(), pick) else return)
    :drive_on(is_early) => @drive_on(if is_early { 30m } else { 0m })
    :serve_next_visit => @drive_on(0m)  // The caller goes on with serve_one_reader.
    :pass(days) => if @today + days <= last_day { @go_to(@today + days, 8h) }
  }
}

fn Diary.ask(edit self, reader: Reader, edition: Edition) {
  @actor_id = reader.id
  reply = reader.try_ask_for(edition.book_id, edition.language.name)
  if @requests.any(request => request.reader_id == reader.id and request.edition == edition) {
    expect reply.text_at("code") == "already_requested"
  } else {
    @requests.push(Asked { id: scenes.created_id(reply), reader_id: reader.id, edition })
  }
}

pub fn ends_by(due: Visit?, pickup: Visit) -> Bool {
  due is some(visit) and visit.arrives_at <= pickup.arrives_at
}

fn Diary.reason_to_refuse(self, reader_id: Int, book_copy: Stocked) -> Str? {
  due = @due_after(reader_id, @today)
  pickups = look().requests
    .filter(request => request.copy_id == book_copy.id and request.reader_id != reader_id)
    .filter_map(request => request.pickup)
  if book_copy.is_retired { return "retired" }
  if not pickups.all(pickup => ends_by(due, pickup)) { return "promised_to_another" }
  if @loans.any(loan => loan.copy_id == book_copy.id) { "on_loan" } else { none }
}

fn Diary.borrow(edit self, reader: Reader, book_copy: Stocked) {
  code = @reason_to_refuse(reader.id, book_copy) else return @lend(reader, book_copy)
  expect reader.try_borrow(book_copy.id).text_at("code") == code
}

// Rule 16. This doesn't look at the promises.
fn Diary.record_handover(edit self, reader: Reader, book_copy: Stocked) {
  reply = reader.try_record_loan(book_copy.id, handed_over: true)
  if book_copy.is_retired {
    expect reply.text_at("code") == "retired"
  } else if @loans.any(loan => loan.copy_id == book_copy.id) {
    expect reply.text_at("code") == "on_loan"
  } else {
    @note_loan(scenes.created_id(reply), reader, book_copy)
  }
}

fn Diary.lend(edit self, reader: Reader, book_copy: Stocked) {
  @note_loan(reader.borrow(book_copy.id), reader, book_copy)
}

fn Diary.note_loan(edit self, id: Int, reader: Reader, book_copy: Stocked) {
  @actor_id = reader.id
  @loans.push(Lent { id, reader_id: reader.id, copy_id: book_copy.id })
  @shortest_by_loan[id] = @shortest_loan
  @requests.retain(
    request => request.reader_id != reader.id or request.edition != book_copy.edition
  )
}

fn Diary.reason_not_to_renew(self, loan: ShownLoan, is_by_librarian: Bool) -> Str? {
  if @stocked(loan.copy_id).is_retired { return "retired" }
  if loan.status == "overdue" and not is_by_librarian { return "overdue" }
  if loan.renewals >= @most_renewals { return "renewal_limit" }
  if @renewed_due(loan) is none { "no_later_visit" } else { none }
}

fn Diary.renewed_due(self, loan: ShownLoan) -> Visit? {
  @due_after(loan.reader_id, max(day_of((try loan.due).date), @today))
}

// The plan can only change if the copy was promised for the added time, or stops being overdue.
fn could_move_a_pickup(shown: Shown, loan: ShownLoan, due: Visit) -> Bool {
  loan.status == "overdue" or shown.requests.any(request => {
    request.copy_id == loan.copy_id and request.pickup is some(pickup) and not ends_by(due, pickup)
  })
}

fn Diary.renew(edit self, pick: Pick, is_by_librarian: Bool) {
  shown = look()
  loan = choose(shown.loans, pick) else return
  @actor_id = loan.reader_id
  @renewal = :refused
  client = if is_by_librarian { librarian() } else { @reader(loan.reader_id).client }
  reply = client.post("/loans/{loan.id}/renew", "")
  if @reason_not_to_renew(loan, is_by_librarian) is some(code) {
    expect reply.status() == 409 and reply.text_at("code") == code
    return
  }

  due = @renewed_due(loan) else panic("that's a reason not to renew")
  if reply.status() == 409 {
    expect reply.text_at("code") == "promised_to_another" and could_move_a_pickup(shown, loan, due)
    return
  }

  expect reply.status() == 200
  @renewal = :granted(loan.id, due)
  for edit lent in @loans {
    if lent.id == loan.id { lent.renewals += 1 }
  }
}

fn Diary.take_back(edit self, loan_id: Int) {
  @actor_id = @loans.first_where(loan => loan.id == loan_id)?.reader_id
  scenes.take_back(loan_id)
  @loans.retain(loan => loan.id != loan_id)
}

// The days before today are kept, since they say what chances the reader has had.
fn Diary.stay_at(edit self, reader: Reader, stays: [(Int, Int, Int)]) {
  @actor_id = reader.id
  reader.stay_at(stays)
  for day in @today..=30 {
    @stop_by_reader_and_day[(reader.id, day)] =
      stays.first_where(((_, first, last)) => first <= day <= last).map(stay => stay.0)
  }
}

fn Diary.timed(self, call: Call) -> scenes.TimedCall {
  (call.stop, min(@today + call.days_ahead, last_day), "{call.hour.zero_pad(2)}:00")
}

// `beside` is going ahead, so its trip has ended if its last day has.
fn Diary.add_visit(edit self, beside: Visit, call: Call) {
  timed = @timed(call)
  reply = scenes.try_add_visit(beside.trip_id, timed)
  ends_on = @last_day_by_trip.get(beside.trip_id) else panic("each visit was noted")
  if ends_on >= @today { return @note_visits(reply) }

  is_past = moment_at(timed.1, 1h * call.hour) < Clock.now()
  expect reply.text_at("code") == if is_past { "in_the_past" } else { "trip_ended" }
}

fn Diary.note_visits(edit self, reply: Reply) {
  if reply.status() != 201 {
    expect reply.text_at("code") is "bus_busy" | "in_the_past"
    return
  }

  @note_trip(reply)
}

fn Diary.note_trip(edit self, reply: Reply) {
  for visit in json.decode<ShownTrip>(reply.body).visits {
    if not visit.is_canceled { @visits.push_unique(visit) }
    @last_day_by_trip[visit.trip_id] = day_of(visit.date)  // They're in order.
  }

  @visits.sort_by(visit => visit.arrives_at)
}

// Whether one bus could make these visits, one at a time and with no day on two trips.
fn suit_one_bus(visits: [Visit]) -> Bool {
  Set.of(visits.map(visit => visit.arrives_at)).size == visits.size and visits.all(visit => {
    begun = visits.filter(other => other.date <= visit.date).map(other => other.trip_id)
    not visits.any(
      other => other.trip_id != visit.trip_id
        and other.date >= visit.date
        and begun.has(other.trip_id)
    )
  })
}

fn Diary.reason_not_to_move(self, was: Visit, now: Visit) -> Str? {
  if now.arrives_at < Clock.now() { return "in_the_past" }
  if day_of(was.date) < @today { return "visit_passed" }
  if suit_one_bus(@visits.filter(other => other != was) + [now]) { none } else { "bus_busy" }
}

fn Diary.move_visit(edit self, was: Visit, day: Int, hour: Hour) {
  now = Visit {
    ..was,
    date: date_of(day),
    time: time.time_of_day(date_of(day).start_of_day() + 1h * hour),
    arrives_at: moment_at(day, 1h * hour),
  }

  reply = scenes.try_move(was.id, day, "{now.time}")
  if @reason_not_to_move(was, now) is some(code) {
    expect reply.text_at("code") == code
    @move = :refused
    return
  }

  expect reply.status() == 200
  @move = :made(was, now)
  @visits.retain(other => other != was)
  @note_trip(reply)
  expect @visits.filter(visit => visit.id == was.id) == [now]
}

fn Diary.cancel(edit self, visit: Visit) {
  @cancellation = json.decode<Cancellation>(scenes.cancel(visit.id).body)
  @visits.retain(other => other != visit)
}

fn Diary.cut_short(edit self, from: Visit) {
  body = json.object().put("from", from.date.text()).finish()
  reply = librarian().post("/trips/{from.trip_id}/cancel", body)
  expect reply.status() == 200
  @cancellation = json.decode<Cancellation>(reply.body)
  @visits.retain(visit => visit.trip_id != from.trip_id or visit.date < from.date)
}

// Goes on until that long before the next visit.
fn Diary.drive_on(edit self, margin: Duration) {
  now = Clock.now()
  next = @visits.first_where(visit => visit.arrives_at - margin > now) else return
  @go_to(day_of(next.date), max(1h * next.time.hour - margin, 0m))
}

// Takes back a copy that's due by now, or else hands out one that's promised by now, which has to
// work. Returns false if there's none. It does one at a time since each makes a new plan.
pub fn Diary.serve_one_reader(edit self, shown: Shown) -> Bool {
  now = Clock.now()
  for loan in shown.loans {
    if loan.due is some(due) and due.arrives_at <= now {
      @take_back(loan.id)
      return true
    }
  }

  for request in shown.requests {
    if request.pickup is some(pickup) and pickup.arrives_at <= now and request.copy_id is some(id) {
      @lend(@reader(request.reader_id), @stocked(id))
      return true
    }
  }

  false
}

fn Diary.go_to(edit self, day: Int, time_of_day: Duration) {
  scenes.go_to(day, time_of_day)
  if day != @today { wait(20s) }  // for the job
  @today = day
}

// Four trips of two days, and a book that has loans and queues, so that a short history has
// something to disturb.
pub fn busy_library() -> Diary {
  (inland, coast) = (scenes.add_stop("Máze"), scenes.add_stop("Návuotna"))
  _ = (scenes.add_book("Poems"), scenes.add_book("Tales"))
  var diary = Diary {
    readers: ["elle", "niila", "sunna", "ante"].map(name => scenes.add_reader(name)),
  }

  for day in [1, 4, 8, 13] {
    diary.note_visits(scenes.try_publish_at([
      (inland, day, "10:00"),
      (coast, day, "14:00"),
      (2 - day % 2, day + 1, "10:00"),
    ]))
  }

  opening: List<Action> = [
    :add_copy(0),
    :add_copy(0),
    :add_copy(1),
    :add_copy(2),
    :stay_at(0, 1),
    :stay_at(1, 2),
    :stay_at(2, 1),
    :stay_for(3, 2, 4, 1),
    :borrow(0, 0),
    :borrow(1, 2),
    :ask(1, 0),
    :ask(2, 0),
    :ask(3, 0),
    :ask(0, 0),
    :ask(2, 1),
    :ask(3, 1),
  ]
  for action in opening { diary.act(action) }
  diary.actor_id = none  // The opening counts as one step.
  diary
}
