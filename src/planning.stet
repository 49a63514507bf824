// Brings due dates and promises up to date. Every change that could move one begins with
// `take_turn`, and ends with `update` in the same transaction, so nobody sees the change without
// what follows from it.
//
// The bus has to know what its list was before a plan changes. In one turn there are three moments
// at which that can happen, and the packing is noted just before each:
// 1. Last night's lapsed promises are planned again. The days before that began with the old list.
// 2. The route makes its change, which may itself delete a promise. Today began with the list that
//    the first step left.
// 3. `update` makes the new plan. There's only more to note if the change has added a copy, or
//    has given today its first visit or taken its last.
import time { Date }
import server/db { Tx }
import ./access
import ./bus { StockedCopy }
import ./facts { OpenRequest, Situation }
import ./planning/loan_dues
import ./planning/plan_diffs { PlanDiff }
import ./planning/scopes { Scope }
import ./rules/delays { Delay, Step }
import ./rules/due_dates { Due }
import ./rules/planner
import ./rules/renewals
import ./rules/schedules { BookCopy, Promise, Whereabouts }
import ./turns { Turn }

// Call this before reading anything that the change depends on. It first deals with what the
// passing of time has done to those books, so that it makes no difference whether the job has run.
pub fn take_turn(edit tx: Tx, scope: Scope) -> Turn {
  turn = turns.wait(edit tx, same => scopes.books_in(edit same, scope))
  lapsed = facts.books_with_lapsed_promises(edit tx, turn)
  if not lapsed.is_empty() {
    bus.note_packing_before_lapses(edit tx, lapsed, turn.today)
    plan_books(edit tx, turn, lapsed)
  }

  bus.note_packing(edit tx, turn.book_ids, turn.today)
  turn
}

// Plans the books that the turn was taken for. A cancellation passes its visits' ids, since the
// rows don't say which have only just been canceled.
pub fn update(edit tx: Tx, turn: Turn, just_canceled: [Int] = []) {
  bus.note_packing(edit tx, turn.book_ids, turn.today)
  plan_books(edit tx, turn, turn.book_ids, just_canceled)
}

// Like `update`, once a loan of that book has been given a later due date. It fails if another
// reader would have to wait longer, and the transaction then has to be rolled back.
pub fn update_for_renewal(edit tx: Tx, turn: Turn, book_id: Int, borrower_id: Int) {
  others = access.everyones_requests().where("book_id = {book_id} and reader_id <> {borrower_id}")
  before = facts.promises(edit tx, access.promises_for(others))
  update(edit tx, turn)
  renewals.check_pickups(before.values(), facts.promises(edit tx, access.promises_for(others)))
}

fn plan_books(edit tx: Tx, turn: Turn, book_ids: [Int], just_canceled: [Int] = []) {
  if book_ids.is_empty() { return }

  situation = facts.situation(edit tx, turn, book_ids)
  dues = loan_dues.revise(edit tx, situation)
  copies = situation.copies
    .map(stocked => locate(stocked, dues.get(stocked.id)))
    .group_by(book_copy => book_copy.edition)

  old_dues = Map.of(situation.loans, loan => (loan.copy_id, loan.due))
  var diff = PlanDiff(book_ids)
  for edition, queue in situation.requests.group_by(request => request.edition) {
    promises = plan_edition(copies.get(edition) else [], queue, situation)
    for request in queue { diff.note_promise(request, promises.get(request.id)) }
    for delay in find_delays(queue, old_dues, promises, turn.today, just_canceled) {
      diff.note_delay(delay)
    }
  }

  diff.save(edit tx)
}

fn locate(stocked: StockedCopy, lent_until: Due?) -> BookCopy {
  whereabouts: Whereabouts = if lent_until is some(due) {
    :lent(due)
  } else if stocked.is_aboard {
    :aboard
  } else {
    :on_shelf
  }

  BookCopy { id: stocked.id, edition: stocked.edition, whereabouts }
}

// Returns the promises by their requests' ids.
fn plan_edition(
  copies: [BookCopy],
  queue: [OpenRequest],
  situation: Situation,
) -> Map<Int, Promise> {
  requests = queue.map(request => planner.Request {
    id: request.id,
    edition: request.edition,
    stays: situation.stays.of_reader(request.reader_id),
    shortest_loan: situation.policy.shortest_loan_days,
    promised: request.promised,
  })

  promises =
    planner.plan(copies, requests, situation.timetable).flat_map(schedule => copy schedule.promises)
  Map.of(promises, promise => (promise.request_id, promise))
}

// `old_dues` has when the lent copies were due before their loans were revised, by the copies' ids.
fn find_delays(
  queue: [OpenRequest],
  old_dues: Map<Int, Due>,
  promises: Map<Int, Promise>,
  today: Date,
  just_canceled: [Int],
) -> List<Delay> {
  before = queue.filter_map(request => request.promised)
  loan_ends = before.filter_map(was => Step {
    copy_id: was.copy_id,
    visit: try old_dues.get(was.copy_id)?.visit(),
  })

  delays.find(before, loan_ends, promises, today, just_canceled)
}
