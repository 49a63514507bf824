// Runs random days on the road through the whole server. After each step, every trip's list has to
// say where each promised copy will really be: among that trip's returns, or at the library. And a
// trip that has left may need nothing more from the library. It goes by its own logbook of the
// returns, by the earlier lists, and by the loans and promises that readers are shown.
import json { Json }
import keys { KeyChecks }
import server/scenarios { wait }
import ./calendar { day_of }
import ./rules/meetings { Visit }
import ./scenes { Reader, librarian, test_keys, with_server }
import ./shown { ShownLoan, ShownTrip }

with scenarios
with Keys, KeyChecks = test_keys()

type Who = Int where 0 <= it <= 3
type Stop = Int where 1 <= it <= 2
type CopyId = Int where 1 <= it <= 3  // Each is the only copy of the book with that id.
type TripId = Int where 1 <= it <= 3
type Days = Int where 0 <= it <= 2
type Pick = Int where 0 <= it <= 3

type RoadEvent =
  | ask(Who, CopyId)
  | withdraw(Pick)
  | borrow(Who, CopyId)
  | give_back(CopyId)
  | hand_out
  | add_visit(TripId, Stop, Days)
  | move_visit(Pick, Days, is_early: Bool)
  | cancel(Pick)
  | cancel_today
  | cancel_earlier_days
  | next_day

data ShownPromise is Json { id: Int, reader_id: Int, copy_id: Int, pickup: Visit, due: Visit? }
data NextVisit is Json { visit: Visit? }

// What a line of a list tells the crew to do.
data Task { action: Text, visit_id: Int, reader_id: Int, copy_id: Int }

fn tasks_of(trip_id: Int) -> List<Task> {
  shown.lines(trip_id).map(line => Task {
    action: line.action,
    visit_id: line.visit_id,
    reader_id: line.reader_id,
    copy_id: line.copy_id,
  })
}

fn open_loans() -> List<ShownLoan> {
  shown.items<ShownLoan>("/loans").filter(loan => loan.status != "returned")
}

fn promises() -> List<ShownPromise> { shown.items<ShownPromise>("/requests?status=promised") }

fn visits_of(trip_id: Int) -> List<Visit> {
  json.decode<ShownTrip>(librarian().get("/trips/{trip_id}").body).visits
}

fn visits_going_ahead() -> List<Visit> {
  [1, 2, 3]
    .flat_map(id => visits_of(id))
    .filter(visit => not visit.is_canceled)
    .sorted_by(visit => visit.arrives_at)
}

data Collected { trip_id: Int, day: Int }

type Logbook {
  readers: List<Reader>,
  visits: List<Visit>,  // those that haven't been canceled
  today: Int = 0,
  added_visits: Int = 0,
  among_returns: Map<Int, Collected> = Map(),  // by the copy's id
  // The trips and copies that the latest lists had as packed or already collected.
  listed: List<(Int, Int)> = [],
  calling: (Int, Int)? = none,  // the trip that had a visit on the day of those lists, and that day
  // a trip, a day that it could leave on, and a copy
  listed_at_start: Set<(Int, Int, Int)> = Set(),
}

fn Logbook.trip_on(self, day: Int) -> Int? {
  before = try @visits.last_where(visit => day_of(visit.date) <= day)
  after = try @visits.first_where(visit => day_of(visit.date) >= day)
  if before.trip_id == after.trip_id { before.trip_id } else { none }
}

fn Logbook.lend(edit self, reader_id: Int, copy_id: Int) {
  reader = @readers.first_where(known => known.id == reader_id) else panic("no such reader")
  status = reader.try_borrow(copy_id).status()
  expect status is 201 | 409
  if status == 201 { _ = @among_returns.swap_remove(copy_id) }
}

fn Logbook.take_back(edit self, loan: ShownLoan) {
  scenes.take_back(loan.id)
  trip_id = @trip_on(@today) else return
  @among_returns[loan.copy_id] = Collected { trip_id, day: @today }
}

fn Logbook.cancel(edit self, visits: [Visit]) {
  for visit in visits { _ = scenes.cancel(visit.id) }
  @visits = visits_going_ahead()
}

fn Logbook.apply(edit self, event: RoadEvent) {
  match event {
    :ask(who, copy_id) => expect @readers[who].try_ask_for(copy_id).status() is 201 | 409
    :withdraw(pick) => if promises().get(pick) is some(promise) {
      expect librarian().delete("/readers/{promise.reader_id}/requests/{promise.id}").status()
        == 204
    }
    :borrow(who, copy_id) => @lend(@readers[who].id, copy_id)
    :give_back(copy_id) => for loan in open_loans() {
      if loan.copy_id == copy_id { @take_back(loan) }
    }
    :hand_out => for promise in promises() {
      if day_of(promise.pickup.date) == @today { @lend(promise.reader_id, promise.copy_id) }
    }
    :add_visit(trip_id, stop, days) => {
      @added_visits += 1
      call = (stop, @today + days, "16:{@added_visits.zero_pad(2)}")
      expect scenes.try_add_visit(trip_id, call).status() is 201 | 409
      @visits = visits_going_ahead()
    }
    // Neither time is one that a visit is published for.
    :move_visit(pick, days, is_early) => {
      visit = @visits.filter(visit => day_of(visit.date) >= @today).get(pick) else return
      at = if is_early { "10:3{pick}" } else { "17:0{pick}" }
      expect scenes.try_move(visit.id, @today + days, at).status() is 200 | 409
      @visits = visits_going_ahead()
    }
    // From yesterday on, since a cancellation can be recorded afterward.
    :cancel(pick) => if @visits.filter(visit => day_of(visit.date) >= @today - 1).get(pick)
        is some(it) {
      @cancel([it])
    }
    :cancel_today => @cancel(@visits.filter(visit => day_of(visit.date) == @today))
    :cancel_earlier_days => @cancel(@visits.filter(visit => day_of(visit.date) < @today))
    :next_day => {
      @today += 1
      scenes.go_to(@today, 9h)
      wait(20s)  // for the job
      @unload()
    }
  }
}

// After the last day that a trip was ever given, the bus is home and its returns are on the shelf.
fn Logbook.unload(edit self) {
  today = @today
  still_out = [1, 2, 3].filter(id => visits_of(id).any(visit => day_of(visit.date) >= today))
  @among_returns.retain((_, collected) => still_out.has(collected.trip_id))
}

// `dues` has the visits at which the copy is still to come back.
fn Logbook.comes_back_before(self, promise: ShownPromise, dues: [Visit]) -> Bool {
  trip_id = promise.pickup.trip_id
  if @among_returns.get(promise.copy_id) is some(collected) {
    if collected.trip_id == trip_id and @trip_on(collected.day) == trip_id { return true }
  }

  dues.any(due => due.trip_id == trip_id and due.arrives_at <= promise.pickup.arrives_at)
}

fn Logbook.check_lists(edit self, is_new_day: Bool) {
  earlier = replace(edit @listed, [])
  var to_pack = List<(Int, Int)>()
  (loans, promised) = (open_loans(), promises())
  lines = [1, 2, 3].flat_map(id => tasks_of(id))
  check_overdue_lines(lines.filter(line => line.action == "overdue"), loans)
  handovers = lines.filter(line => line.action is not "collect" | "overdue")
  expect handovers.size == promised.size

  for promise in promised {
    ShownPromise { reader_id, copy_id, pickup, .. } = promise
    dues = loans.filter(loan => loan.copy_id == copy_id).filter_map(loan => loan.due)
      + promised.filter(other => other.copy_id == copy_id).filter_map(other => other.due)
    action = if @comes_back_before(promise, dues) { "pass_on" } else { "pack" }
    expect handovers.has(Task { action, visit_id: pickup.id, reader_id, copy_id })
    if action == "pack" { to_pack.push((pickup.trip_id, copy_id)) }
    if action == "pack" or @comes_back_before(promise, []) {
      @listed.push((pickup.trip_id, copy_id))
    }
  }

  @note_start_of_day(earlier, is_new_day)
  for (trip_id, copy_id) in to_pack { expect @can_be_packed(trip_id, copy_id) }
}

// A trip's first day starts with the list that it had before. So does a day that has just been
// given a visit. Any other starts once yesterday's missed pickups are off the list.
fn Logbook.note_start_of_day(edit self, earlier: [(Int, Int)], is_new_day: Bool) {
  today = @today
  calling =
    @visits.first_where(visit => day_of(visit.date) == today).map(visit => (visit.trip_id, today))
  if replace(edit @calling, calling) == calling { return }

  (trip_id, _) = calling else return
  listed = if is_new_day and @trip_on(today - 1) == trip_id { copy @listed } else { copy earlier }
  for (id, copy_id) in listed {
    if id == trip_id { @listed_at_start.add((trip_id, today, copy_id)) }
  }
}

fn check_overdue_lines(lines: [Task], loans: [ShownLoan]) {
  expected = loans.filter(loan => loan.status == "overdue").filter_map(loan => {
    ShownLoan { reader_id, copy_id, .. } = loan
    next = json.decode<NextVisit>(librarian().get("/readers/{reader_id}/next-visit").body)
    Task { action: "overdue", visit_id: try next.visit?.id, reader_id, copy_id }
  })

  expect lines.sorted_by(line => line.copy_id) == expected.sorted_by(line => line.copy_id)
}

// Either the bus is still at home, or the copy was on its list when it left.
fn Logbook.can_be_packed(self, trip_id: Int, copy_id: Int) -> Bool {
  first = @visits.first_where(visit => visit.trip_id == trip_id) else panic("it has a pickup")
  day_of(first.date) > @today or @listed_at_start.has((trip_id, day_of(first.date), copy_id))
}

// Four readers, and three copies on the shelf.
fn new_library(publish_trips: fn(Int, Int)) -> Logbook {
  library = scenes.small_library()
  for id in 2..=3 {
    _ = scenes.add_copy(scenes.add_book("Book {id}"), "sme", "P{id}")
  }

  readers: List<Reader> = [
    library.elle,
    library.niila,
    scenes.add_reader("sunna"),
    scenes.add_reader("ante"),
  ]
  readers[2].stay_at([(library.inland, 0, 30)])
  readers[3].stay_at([(library.coast, 0, 30)])
  publish_trips(library.inland, library.coast)
  Logbook { readers, visits: visits_going_ahead() }
}

// Three trips of three days, the first of which begins on day 1.
fn all_copies_on_the_shelf() -> Logbook {
  new_library(
    (inland, coast) => for day in [1, 8, 15] {
      _ = scenes.publish([(inland, day), (coast, day + 1), (coast, day + 2)])
    }
  )
}

// Three trips of two days. Every copy is lent, and has a queue.
fn all_copies_lent(has_days_off: Bool) -> Logbook {
  first_days = if has_days_off { [1, 4, 7] } else { [1, 3, 5] }
  var logbook = new_library(
    (inland, coast) => for day in first_days {
      _ = scenes.publish([(inland, day), (inland, day + 1), (coast, day + 1)])
    }
  )

  for who in 0..3 {
    logbook.apply(:borrow(who, who + 1))
    for later in 1..=3 { logbook.apply(:ask((who + later) % 4, who + 1)) }
  }

  logbook
}

fn check_days(set_up: fn() -> Logbook, events: [RoadEvent]) {
  with_server(() => {
    var logbook = set_up()
    logbook.check_lists(is_new_day: false)
    for event in events {
      logbook.apply(event)
      logbook.check_lists(is_new_day: event is :next_day)
    }
  })
}

test "a list always says where each copy will be" (
  has_days_off: Bool,
  starts_on_the_road: Bool,
  events: [RoadEvent; 16],
) {
  set_time_limit(5m)
  opening: List<RoadEvent> = if starts_on_the_road { [:next_day] } else { [] }
  check_days(() => all_copies_lent(has_days_off), opening + events[..])
}

// Few of the histories above last long enough for this.
test "a list says where each copy will be when a visit is added late" (
  returned: CopyId,
  on_the_road: [RoadEvent; 3],
  more_nights: Days,
  late: [(Stop, Days); 2],
  afterward: [RoadEvent; 3],
) {
  set_time_limit(5m)
  var events: List<RoadEvent> = [:next_day, :give_back(returned), :next_day]
  events.extend(on_the_road)
  for _ in 0..more_nights { events.push(:next_day) }
  for (stop, days) in late { events.push(:add_visit(1, stop, days)) }
  check_days(() => all_copies_lent(has_days_off: true), events + afterward[..])
}

test "a list says where each copy will be when visits are moved on the road" (
  returned: CopyId,
  steps: [(Pick, Days, Bool, RoadEvent); 6],
) {
  set_time_limit(5m)
  var events: List<RoadEvent> = [:next_day, :give_back(returned)]
  for (visit, days, is_early, event) in steps {
    events.extend([:move_visit(visit, days, is_early), event])
  }

  check_days(() => all_copies_lent(has_days_off: true), events)
}

// Above, the queues are so long that a copy seldom leaves a list.
test "a bus that leaves late has only what's on its list, whenever its first days are canceled" (
  requests: [(Who, CopyId); 3],
  nights: Days,
  on_the_road: [RoadEvent; 2],
  late_requests: [(Who, CopyId); 3],
  canceled_after: Pick,
) {
  set_time_limit(5m)
  var events = requests.map(((who, copy_id)) => RoadEvent.ask(who, copy_id))
  events.extend([:next_day, on_the_road[0]])
  for _ in 0..nights { events.push(:next_day) }
  var late = late_requests.map(((who, copy_id)) => RoadEvent.ask(who, copy_id))
  late.insert(canceled_after, :cancel_earlier_days)
  events.extend(late)
  events.extend([on_the_road[1], :next_day, :cancel_earlier_days])
  for copy_id in 1..=3 { events.push(:ask(3, copy_id)) }
  check_days(() => all_copies_on_the_shelf(), events)
}
