// Runs random histories through the whole server, and checks NOTES.md's rules after each step. It
// goes by its own diary of what it did and by what readers are shown, and calls none of the rules.
import keys { KeyChecks }
import time { Date }
import server/scenarios
import ./calendar { day_of }
import ./diary {
  Action, Asked, Days, DaysLater, Diary, Hour, Lent, OwnDelay, Pick, Shown, Who, busy_library,
  ends_by, look,
}
import ./rules/meetings { Visit }
import ./scenes { test_keys, with_server }
import ./shown { ShownDelay, ShownLoan, ShownRequest }

with scenarios
with Keys, KeyChecks = test_keys()

// `before` and `shown` are what the server showed before and after the latest step.
type History {
  diary: Diary,
  before: Shown = Shown {},
  shown: Shown = Shown {},
  latest_due_by_loan: Map<Int, Date> = Map(),
  today: Int = 0,
  begun: List<(Int, Int)> = [],          // each trip and day, up to today, that has a visit
  aboard: Set<(Int, Int, Int)> = Set(),  // a copy, its trip, and a first day that puts it on board
  // Visits that passed without their handover, which become delays if they're canceled afterward.
  missed_by_request: Map<Int, List<ShownDelay>> = Map(),
  lost_pickups: Map<(Int, Moment), Int> = Map(),  // visits' ids, by their request's id and time
}

fn History.check(edit self) {
  @before = replace(edit @shown, look())
  expect @shown.loans.map(loan => Lent {
    id: loan.id,
    reader_id: loan.reader_id,
    copy_id: loan.copy_id,
    renewals: loan.renewals,
  }) == @diary.loans

  expect @shown.requests.map(request => Asked {
    id: request.id,
    reader_id: request.reader_id,
    edition: request.edition(),
  }) == @diary.requests

  for loan in copy @shown.loans { @check_loan(loan) }
  @follow_the_bus()
  for request in copy @shown.requests {
    @check_promise(request)
    @check_wait(request)
    @note_what_was_missed(request)
    @check_delays(request)
    if request.delayed_by != (@as_it_was(request)?.delayed_by else []) {
      @check_delays_as_reader(request)
    }
  }

  if @diary.actor_id is some(id) { @check_others_are_untouched(id) }
  if @diary.renewal is some(renewal) { @check_renewal(renewal) }
  if @diary.move is some(move) { @check_move(move) }
  if @diary.cancellation is some(reply) {
    expect reply.delayed_requests == @shown.requests.filter(
      request => request.delayed_by.any(delay => @just_canceled(delay) is not none)
    )
  }
}

// The copies that the trip has to take along, if it leaves on that day.
fn to_pack(shown: Shown, trip_id: Int, day: Int) -> List<Int> {
  handed_out_before = shown.requests
    .filter(
      request => request.pickup is some(pickup)
        and if pickup.trip_id == trip_id {
          day_of(pickup.date) < day
        } else {
          request.due?.trip_id == trip_id
        }
    )
    .filter_map(request => request.copy_id)
  shown.requests
    .filter(request => request.pickup?.trip_id == trip_id)
    .filter_map(request => request.copy_id)
    .filter(copy_id => not handed_out_before.has(copy_id))
}

fn History.follow_the_bus(edit self) {
  today = @diary.today
  is_new_day = replace(edit @today, today) != today
  begun = @diary.visits
    .filter(visit => day_of(visit.date) <= today)
    .map(visit => (visit.trip_id, day_of(visit.date)))
  earlier = replace(edit @begun, begun)
  for (trip_id, day) in begun.filter(pair => not earlier.has(pair)) {
    is_after_lapses = is_new_day and day == today and day != @first_day(trip_id)
    for copy_id in to_pack(if is_after_lapses { @shown } else { @before }, trip_id, day) {
      @aboard.add((copy_id, trip_id, day))
    }
  }

  for returned in @before.loans.filter(was => not @shown.loans.any(loan => loan.id == was.id)) {
    @aboard.retain(((copy_id, _, _)) => copy_id != returned.copy_id)
    trip_id = @diary.trip_under_way() else continue
    for day in 0..=today { @aboard.add((returned.copy_id, trip_id, day)) }
  }
}

fn History.first_day(self, trip_id: Int) -> Int {
  first = @diary.visits.first_where(visit => visit.trip_id == trip_id) else panic("it has a visit")
  day_of(first.date)
}

fn History.as_it_was(self, request: ShownRequest) -> ShownRequest? {
  @before.requests.first_where(was => was.id == request.id)
}

fn History.is_in_time(self, request: ShownRequest, pickup: Visit) -> Bool {
  day_of(pickup.date) >= @diary.today
    and (pickup.arrives_at > Clock.now() or @as_it_was(request)?.pickup == pickup)
}

// Rules 1, 2 and 11.
fn History.check_loan(edit self, loan: ShownLoan) {
  today = @diary.today
  shortest = @diary.shortest_by_loan.get(loan.id) else panic("each loan was noted")
  chances = @diary.meetings(loan.reader_id)
    .filter(visit => day_of(visit.date) >= shortest + day_of(loan.lent_on))
  if loan.status == "overdue" { expect chances.any(visit => day_of(visit.date) < today) }

  latest = @latest_due_by_loan.get(loan.id) else loan.lent_on
  due_visit_id = @before.loans.first_where(was => was.id == loan.id)?.due?.id
  kept = chances.first_where(visit => due_visit_id == visit.id and visit.date >= latest)
  next = chances.first_where(visit => day_of(visit.date) > today and visit.date >= latest)
  if @diary.renewal is some(:granted(loan_id, due)) and loan_id == loan.id {
    expect loan.due == due
  } else {
    expect loan.due == (kept else next)
  }

  if loan.due is some(due) {
    expect due.date >= latest and chances.has(due)
    expect loan.status == if day_of(due.date) < today { "overdue" } else { "due" }
    @latest_due_by_loan[loan.id] = due.date
  } else {
    expect loan.status == "unscheduled"
    expect not chances.any(visit => day_of(visit.date) > today and visit.date >= latest)
  }
}

// Whether the other request's promise, if it has one, leaves its copy free for that time.
fn leaves_free(other: ShownRequest, pickup: Visit, due: Visit?) -> Bool {
  ends_by(due, other.pickup else return true) or ends_by(other.due, pickup)
}

// Rules 3 to 5.
fn History.check_promise(self, request: ShownRequest) {
  expect request.status == if request.pickup is none { "waiting" } else { "promised" }
  pickup = request.pickup else return
  book_copy = @diary.stocked(request.copy_id else panic("a promise has a copy"))

  expect @shown.loans.all(loan => loan.copy_id != book_copy.id or ends_by(loan.due, pickup))
  for other in @shown.requests {
    if other.copy_id == book_copy.id and other.id != request.id {
      expect leaves_free(other, pickup, request.due)
    }
  }

  expect book_copy.edition == request.edition() and not book_copy.is_retired

  meetings = @diary.meetings(request.reader_id)
  expect meetings.has(pickup) and @is_in_time(request, pickup)
  expect request.due == @diary.due_after(request.reader_id, day_of(pickup.date))
  expect @can_be_at(book_copy.id, pickup)
}

fn History.can_be_at(self, copy_id: Int, pickup: Visit) -> Bool {
  if @shown.loans.first_where(loan => loan.copy_id == copy_id) is some(lent) {
    return lent.status == "due" and ends_by(lent.due, pickup)
  }

  pickup.trip_id != @diary.trip_under_way()
    or @aboard.has((copy_id, pickup.trip_id, @first_day(pickup.trip_id)))
}

// A server that promised nothing would keep rules 3 to 5. So at each meeting before the reader's
// pickup, every copy that could be there has to be needed for an older request.
fn History.check_wait(self, request: ShownRequest) {
  meetings = @diary.meetings(request.reader_id)
  copies = @diary.copies.filter(
    book_copy => book_copy.edition == request.edition() and not book_copy.is_retired
  )
  for sooner in meetings.filter(visit => @is_in_time(request, visit)) {
    if sooner == request.pickup { return }

    due = @diary.due_after(request.reader_id, day_of(sooner.date))
    for book_copy in copies.filter(book_copy => @can_be_at(book_copy.id, sooner)) {
      expect @shown.requests.any(
        other => other.id < request.id
          and other.copy_id == book_copy.id
          and not leaves_free(other, sooner, due)
      )
    }
  }
}

fn History.is_ahead_of(self, reader_id: Int, request: ShownRequest) -> Bool {
  edition = request.edition()
  loans = (@before.loans + @shown.loans).filter(loan => loan.reader_id == reader_id)
  requests = (@before.requests + @shown.requests).filter(own => own.reader_id == reader_id)
  loans.any(loan => @diary.stocked(loan.copy_id).edition == edition)
    or requests.any(own => own.edition() == edition and own.id < request.id)
}

// Rule 6: what one reader does only shows to those who wait behind them.
fn History.check_others_are_untouched(self, actor_id: Int) {
  for loan in @shown.loans { expect loan.reader_id == actor_id or @before.loans.has(loan) }

  for request in @shown.requests {
    if request.reader_id != actor_id and not @is_ahead_of(actor_id, request) {
      expect @as_it_was(request) == request
    }
  }
}

fn is_promised_by(request: ShownRequest, moment: Moment) -> Bool {
  request.pickup is some(pickup) and pickup.arrives_at <= moment
}

// Returns the pickup that the request had, if the latest step postponed it.
fn History.lost_pickup(self, request: ShownRequest) -> Visit? {
  was = try @as_it_was(request)?.pickup
  if is_promised_by(request, was.arrives_at) { none } else { was }
}

// Rule 12.
fn History.check_renewal(self, renewal: diary.Renewal) {
  if renewal is :refused { expect @shown == @before }
  for request in @shown.requests {
    expect request.reader_id == @diary.actor_id or @lost_pickup(request) is none
  }
}

// Rules 13 and 14. check_delays sees to it that a move adds no delay.
fn History.check_move(self, move: diary.Move) {
  if move is :made(was, now) and now != was {
    if now.date == was.date {
      expect @shown.loans.map(loan => loan.due?.date) == @before.loans.map(loan => loan.due?.date)
    }
  } else {
    expect @shown == @before
  }
}

fn History.just_canceled(self, delay: ShownDelay) -> Visit? {
  (try @diary.cancellation).visits.first_where(visit => visit.id == delay.visit_id)
}

fn History.is_canceled(self, delay: ShownDelay) -> Bool {
  not @diary.visits.any(visit => visit.id == delay.visit_id)
}

fn History.note_what_was_missed(edit self, request: ShownRequest) {
  var missed = (@missed_by_request.get(request.id) else []).filter(
    delay => not is_promised_by(request, delay.promised_for)
  )
  if @lost_pickup(request) is some(pickup) {
    @lost_pickups[(request.id, pickup.arrives_at)] = pickup.id
    loans = @before.loans.filter(loan => loan.copy_id == @as_it_was(request)?.copy_id)
    for visit in loans.filter_map(loan => loan.due) + [pickup] {
      if day_of(visit.date) < @diary.today {
        missed.push(ShownDelay { visit_id: visit.id, promised_for: pickup.arrives_at })
      }
    }
  }

  @missed_by_request[request.id] = missed
}

fn History.check_delays(self, request: ShownRequest) {
  earlier = @as_it_was(request)?.delayed_by else []

  // Each delay is real. Only a visit that has passed can be blamed for an earlier step's.
  for delay in request.delayed_by {
    expect @lost_pickups.has((request.id, delay.promised_for))
    expect @is_canceled(delay) and not is_promised_by(request, delay.promised_for)
    if earlier.has(delay) { continue }

    expect @just_canceled(delay) is some(visit)
      and (day_of(visit.date) < @diary.today
        or @lost_pickup(request)?.arrives_at == delay.promised_for)
  }

  // None is left out, or forgotten before it's over.
  if @diary.cancellation is not none and @lost_pickup(request) is not none {
    expect request.delayed_by.any(delay => @just_canceled(delay) is not none)
  }

  for delay in earlier + (@missed_by_request.get(request.id) else []) {
    if @is_canceled(delay) and not is_promised_by(request, delay.promised_for) {
      expect request.delayed_by.has(delay)
    }
  }
}

// Rule 6: a reader is told of each pickup that they lost, and of no visit but that one.
fn History.check_delays_as_reader(self, request: ShownRequest) {
  times = Set.of(request.delayed_by.map(delay => delay.promised_for)).keys().sorted()
  expect @diary.delays_as_reader(request) == times.map(promised_for => {
    visit_id = @lost_pickups.get((request.id, promised_for)) else panic("each delay is real")
    is_to_blame = request.delayed_by.has(ShownDelay { visit_id, promised_for })
    OwnDelay { visit_id: if is_to_blame { visit_id } else { none }, promised_for }
  })
}

fn check_history(actions: [Action]) {
  with_server(() => {
    var history = History { diary: busy_library() }
    history.check()
    for action in actions {
      history.diary.act(action)
      history.check()
      if action is :serve_next_visit {
        while history.diary.serve_one_reader(history.shown) { history.check() }
      }
    }
  })
}

test "no history breaks a rule" (starts_on_the_road: Bool, actions: [Action; 20]) {
  set_time_limit(10m)
  opening: List<Action> = if starts_on_the_road { [:drive_on(false)] } else { [] }
  check_history(opening + actions[..])
}

// Above, the queues are so long that few renewals are granted.
test "no history of many renewals breaks a rule" (
  shortest_loan: Days,
  spare_copies: [Pick; 3],
  steps: [(Action, Pick, Bool); 8],
) {
  set_time_limit(10m)
  var actions: List<Action> = [:set_policy(shortest_loan, 3)]
  for edition in spare_copies { actions.push(:add_copy(edition)) }
  for (action, loan, is_by_librarian) in steps {
    actions.extend([action, :renew(loan, is_by_librarian)])
  }

  check_history(actions)
}

// In the first, few visits are moved twice, or within their day.
test "no history of many moves breaks a rule" (
  shortest_loan: Days,
  steps: [(Action, Pick, DaysLater?, Hour); 8],
) {
  set_time_limit(10m)
  var actions: List<Action> = [:set_policy(shortest_loan, 3), :borrow(2, 3)]
  for (action, visit, days, hour) in steps {
    // The nearest visits have the most arranged for them.
    actions.extend([action, :move_visit(visit % 4, days else 0, hour)])
  }

  check_history(actions)
}

// A reader turns out to have a copy, perhaps one whose return has just been recorded.
test "no history of many handovers breaks a rule" (steps: [(Action, Pick, Who, Pick); 6]) {
  set_time_limit(10m)
  var actions = List<Action>()
  for (action, loan, who, book_copy) in steps {
    actions.extend([action, :give_back(loan), :record_handover(who, book_copy)])
  }

  check_history(actions)
}
