// Brings due dates and promises up to date. Every change that could move one begins with
// `take_turn`, and ends with `update` in the same transaction, so nobody sees the change without
// what follows from it.
import sql { Row }
import server/db { Tx }
import server/jobs
import server/jobs_sql
import ./access
import ./bus { StockedCopy }
import ./facts { OpenLoan, OpenRequest, StaysByReader, StoredDue, StoredPromise }
import ./rules/delays { Delay, Step }
import ./rules/due_dates { Due }
import ./rules/editions { Edition }
import ./rules/planner { Timetable }
import ./rules/policies { Policy }
import ./rules/renewals
import ./rules/schedules { BookCopy, Promise, Whereabouts }
import ./turns { Turn }

// The books that a change may touch. Books don't affect each other, so no others are planned.
pub type Scope =
  | all_books
  | books_of_reader(Int)
  | book(Int)
  | book_of_copy(Int)
  | book_of_loan(Int)
  | book_of_request(reader_id: Int, id: Int)

// Call this before reading anything that the change depends on. It first deals with what the
// passing of time has done to those books, so that it makes no difference whether the job has run.
pub fn take_turn(edit tx: Tx, scope: Scope) -> Turn {
  turn = turns.wait(edit tx, same => books_in(edit same, scope))
  lapsed = books_with_lapsed_promises(edit tx, turn)
  if not lapsed.is_empty() {
    bus.note_packing_before_lapses(edit tx, lapsed, turn.today)
    plan_books(edit tx, turn, lapsed, [])
  }

  // The change itself may delete a promise, so this can't wait until `update`.
  bus.note_packing(edit tx, turn.book_ids, turn.today)
  turn
}

// Plans the books that the turn was taken for. A cancellation passes its visits' ids, since the
// rows don't say which have only just been canceled.
pub fn update(edit tx: Tx, turn: Turn, just_canceled: [Int] = []) {
  // The change may have left more to note: a visit today where there was none, or a new copy.
  bus.note_packing(edit tx, turn.book_ids, turn.today)
  plan_books(edit tx, turn, turn.book_ids, just_canceled)
}

fn plan_books(edit tx: Tx, turn: Turn, book_ids: [Int], just_canceled: [Int]) {
  if book_ids.is_empty() { return }

  trip_under_way = bus.trip_on(edit tx, turn.today)
  timetable = facts.timetable(edit tx, turn, trip_under_way?.trip_id)
  policy = facts.policy(edit tx)
  forget_kept_promises(edit tx, book_ids)

  loans = facts.open_loans(edit tx, book_ids)
  requests = facts.open_requests(edit tx, book_ids)
  reader_ids = loans.map(loan => loan.reader_id) + requests.map(request => request.reader_id)
  stays = facts.stays_by_reader(edit tx, reader_ids)
  dues = revise_loans(edit tx, loans, stays, timetable)
  copies = bus.copies(edit tx, book_ids, trip_under_way)
    .map(stored => locate(stored, dues.get(stored.id)))
    .group_by(book => book.edition)

  old_dues = Map.of(loans, loan => (loan.copy_id, loan.due))
  var moves = Moves {}
  for edition, queue in requests.group_by(request => request.edition) {
    promises = plan_edition(copies.get(edition) else [], queue, stays, timetable, policy)
    for request in queue { moves.note(request, promises.get(request.id)) }

    before = queue.filter_map(request => request.promised)
    loan_ends = before.filter_map(was => Step {
      copy_id: was.copy_id,
      visit: try old_dues.get(was.copy_id)?.visit(),
    })

    for delay in delays.find(before, loan_ends, promises, turn.today, just_canceled) {
      moves.note_delay(delay)
    }
  }

  moves.save(edit tx)
  forget_ended_delays(edit tx, book_ids)
}

// Like `update`, once a loan of that book has been given a later due date. It fails if another
// reader would have to wait longer, and the transaction then has to be rolled back.
pub fn update_for_renewal(edit tx: Tx, turn: Turn, book_id: Int, borrower_id: Int) {
  others = access.everyones_requests().where("book_id = {book_id} and reader_id <> {borrower_id}")
  before = facts.promises(edit tx, access.promises_for(others))
  update(edit tx, turn)
  renewals.check_pickups(before.values(), facts.promises(edit tx, access.promises_for(others)))
}

fn books_in(edit tx: Tx, scope: Scope) -> List<Int> {
  (copies, loans) = (access.copies(), access.everyones_loans())
  requests = access.everyones_requests().where("loan_id is null")
  match scope {
    :all_books => tx.all<Int>("""
      select book_id from {copies}
      where id in (select loan.copy_id from {loans} where loan.returned_on is null)
      union select book_id from {requests}
      """)
    :books_of_reader(id) => tx.all<Int>("""
      select book_id from {copies} where id in (
        select loan.copy_id from {loans} where loan.returned_on is null and loan.reader_id = {id})
      union select book_id from {requests} where reader_id = {id}
      """)
    :book(id) => [id]
    :book_of_copy(id) => tx.all<Int>("select book_id from {copies} where id = {id}")
    :book_of_loan(id) => tx.all<Int>("""
      select book_id from {copies} where id = (select loan.copy_id from {loans} where loan.id = {id})
      """)
    :book_of_request(reader_id, id) =>
      tx.all<Int>("select book_id from {requests} where reader_id = {reader_id} and id = {id}")
  }
}

// A promise lapses when the day of its pickup ends, or when its copy becomes overdue.
fn books_with_lapsed_promises(edit tx: Tx, turn: Turn) -> List<Int> {
  promises = access.everyones_promises().where("book_id = any({turn.book_ids})")
  tx.all<Int>("""
    select book_id from {promises}
    join {access.visits()} on visit.id = promise.pickup_visit_id where visit.date < {turn.today}
    union select book_id from {promises}
    join {access.everyones_loans()} on loan.copy_id = promise.copy_id
    where loan.returned_on is null and loan.earliest_due < {turn.today}
    """)
}

// Any number of books' promises can lapse in one night, so each book gets a job and a turn of its
// own. Other changes can then come in between, and a book that fails holds up no other.
data LapsedBooks {}

LapsedBooks is jobs_sql.Queue<Text> {
  name = "plan a book again"
  Value = Int
}

pub fn find_lapsed_books() {
  jobs_sql.every("update the plan", 15m, tx => {
    turn = turns.wait(edit tx, same => books_in(edit same, :all_books))
    for book_id in books_with_lapsed_promises(edit tx, turn) {
      LapsedBooks {}.add(edit tx, "library", book_id)
    }
  })
}

// More at once would only wait for each other, ahead of the routes. A book that's given up on is
// found again in the next round.
pub fn plan_lapsed_books() {
  LapsedBooks {}.run_calls(
    :exact,
    (_: Text, job: jobs.Job<Int>) => db.transaction(tx => {
      _ = take_turn(edit tx, :book(job.value))
    }),
    jobs.Options { max_concurrent: 1, waits: [1m], give_up: :after_tries(3), poll_interval: 5s },
  )
}

fn forget_kept_promises(edit tx: Tx, book_ids: [Int]) {
  tx.execute("""
    delete from {access.everyones_promises()} where book_id = any({book_ids}) and request_id in (
      select request.id from {access.everyones_requests()} where request.loan_id is not null)
    """)
}

// A delay ends when the reader has the book, or is again promised it as early as before.
fn forget_ended_delays(edit tx: Tx, book_ids: [Int]) {
  tx.execute("""
    delete from {access.everyones_delays()} where exists (
      select 1 from {access.everyones_requests()}
      left join {access.everyones_promises()} on promise.request_id = request.id
      where request.id = delay.request_id and request.book_id = any({book_ids})
        and (request.loan_id is not null or promise.starts_at <= delay.promised_for))
    """)
}

// Returns when each copy that's on loan is now due, by the copy's id.
fn revise_loans(
  edit tx: Tx,
  loans: [OpenLoan],
  stays: StaysByReader,
  timetable: Timetable,
) -> Map<Int, Due> {
  var dues = Map<Int, Due>()
  for loan in loans {
    own = stays.of_reader(loan.reader_id)
    due = loan.due.after_change(loan.stored.earliest_due, own, timetable.visits, timetable.today)
    dues[loan.copy_id] = due
    if StoredDue.of(due) != loan.stored { save_due(edit tx, loan.id, StoredDue.of(due)) }
  }

  dues
}

fn save_due(edit tx: Tx, loan_id: Int, due: StoredDue) {
  tx.must_change("""
    update {access.everyones_loans()}
    set due_visit_id = {due.due_visit_id}, earliest_due = {due.earliest_due} where id = {loan_id}
    """)
}

fn locate(stored: StockedCopy, lent_until: Due?) -> BookCopy {
  whereabouts: Whereabouts = if lent_until is some(due) {
    :lent(due)
  } else if stored.is_aboard {
    :aboard
  } else {
    :on_shelf
  }

  BookCopy { id: stored.id, edition: stored.edition, whereabouts }
}

// Returns the promises by their requests' ids.
fn plan_edition(
  copies: [BookCopy],
  queue: [OpenRequest],
  stays: StaysByReader,
  timetable: Timetable,
  policy: Policy,
) -> Map<Int, Promise> {
  requests = queue.map(request => planner.Request {
    id: request.id,
    edition: request.edition,
    stays: stays.of_reader(request.reader_id),
    shortest_loan: policy.shortest_loan_days,
    promised: request.promised,
  })

  promises = planner.plan(copies, requests, timetable).flat_map(schedule => copy schedule.promises)
  Map.of(promises, promise => (promise.request_id, promise))
}

// The edition is there for the table's constraints.
data PromiseRow is Row { promise: StoredPromise, edition: Edition }
data DelayRow is Row { request_id: Int, visit_id: Int, promised_for: Moment }

// How the new plan differs from the stored one.
type Moves { dropped: List<Int> = [], added: List<PromiseRow> = [], delayed: List<DelayRow> = [] }

fn Moves.note(edit self, request: OpenRequest, planned: Promise?) {
  wanted = planned.map(promise => StoredPromise.of(promise))
  if wanted == request.stored { return }

  @dropped.push(request.id)
  if wanted is some(promise) {
    @added.push(PromiseRow { promise, edition: request.edition })
  }
}

fn Moves.note_delay(edit self, delay: Delay) {
  (request_id, promised_for) = (delay.was.request_id, delay.was.pickup.arrives_at)
  for visit_id in delay.visit_ids {
    @delayed.push(DelayRow { request_id, visit_id, promised_for })
  }
}

fn Moves.save(self, edit tx: Tx) {
  tx.execute("delete from {access.everyones_promises()} where request_id = any({@dropped})")
  _ = tx.insert_all(access.everyones_promises(), @added)
  _ = tx.insert_all(access.everyones_delays(), @delayed, on_conflict: "do nothing")
}
