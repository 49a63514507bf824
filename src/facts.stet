// Reads what the rules in rules/ need to know from the database.
import sql { Row }
import time { Date }
import server/db { Tx }
import server/row
import ./access { Loans, Promises, Reader }
import ./bus { StockedCopy }
import ./rules/due_dates { Due }
import ./rules/editions { Edition }
import ./rules/meetings { Stay, Visit }
import ./rules/planner { Timetable }
import ./rules/policies { Policy }
import ./rules/schedules { Promise }
import ./turns { Turn }

pub fn policy(edit tx: Tx) -> Policy {
  row.required(tx.one<Policy>("select * from {access.policy()}"))
}

// Returns the visits that are going ahead on that day or later, in order of arrival.
pub fn visits_from(edit tx: Tx, day: Date) -> List<Visit> {
  tx.all<Visit>(
    "select * from {access.visits()} where not is_canceled and date >= {day} order by arrives_at"
  )
}

// The visits that some rows refer to, including any that have passed or been canceled.
pub type VisitsById { visits: Map<Int, Visit> }

pub fn visits_by_id(edit tx: Tx, ids: [Int]) -> VisitsById {
  found = tx.all<Visit>("select * from {access.visits()} where id = any({Set.of(ids)})")
  VisitsById { visits: Map.of(found, visit => (visit.id, visit)) }
}

pub fn VisitsById.get(self, id: Int) -> Visit {
  @visits.get(id) else panic("a foreign key keeps each visit that was asked for")
}

// The columns of a loan that hold its Due.
pub data StoredDue is Row { due_visit_id: Int?, earliest_due: Date }

pub fn StoredDue.of(due: Due) -> StoredDue {
  StoredDue { due_visit_id: due.visit()?.id, earliest_due: due.earliest() }
}

pub fn VisitsById.due(self, stored: StoredDue) -> Due {
  :at(@get(stored.due_visit_id else return :unscheduled(stored.earliest_due)))
}

// The loans that Due.is_overdue is true of. An open loan's due visit is never a canceled one.
pub fn overdue(loans: sql.Rows<Loans>, today: Date) -> sql.Rows<Loans> {
  loans.where("returned_on is null and due_visit_id is not null and earliest_due < {today}")
}

// `due` has its visit as that is now, and `stored` has the date that it had when it was saved.
pub data OpenLoan { id: Int, reader_id: Int, copy_id: Int, due: Due, stored: StoredDue }
data OpenLoanRow is Row { id: Int, reader_id: Int, copy_id: Int, due: StoredDue }

fn open_loans(edit tx: Tx, book_ids: [Int]) -> List<OpenLoan> {
  rows = tx.all<OpenLoanRow>("""
    select * from {access.everyones_loans()} where returned_on is null
      and copy_id in (select book_copy.id from {access.copies()} where book_id = any({book_ids}))
    """)
  visits = visits_by_id(edit tx, rows.filter_map(loan => loan.due.due_visit_id))
  rows.map(loan => OpenLoan {
    id: loan.id,
    reader_id: loan.reader_id,
    copy_id: loan.copy_id,
    due: visits.due(loan.due),
    stored: loan.due,
  })
}

pub fn stays_of(edit tx: Tx, reader: Reader) -> List<Stay> {
  tx.all<Stay>("select * from {reader.stays()} order by first_day")
}

pub type StaysByReader { stays: Map<Int, List<Stay>> }
pub data StayRow is Row { reader_id: Int, stay: Stay }

fn stays_by_reader(edit tx: Tx, reader_ids: [Int]) -> StaysByReader {
  var stays = Map.of(reader_ids, id => (id, List<Stay>()))
  rows = tx.all<StayRow>(
    "select * from {access.everyones_stays()} where reader_id = any({stays.keys()})"
  )
  for found in rows { stays.get_or_insert(found.reader_id, []).push(found.stay) }
  StaysByReader { stays }
}

pub fn StaysByReader.of_reader(self, reader_id: Int) -> [Stay] {
  @stays.get(reader_id) else panic("each reader who was asked for has a list")
}

// The times are there for the table's constraints.
pub data StoredPromise is Row {
  request_id: Int,
  copy_id: Int,
  pickup_visit_id: Int,
  due_visit_id: Int?,
  starts_at: Moment,
  ends_at: Moment?,
}

pub fn StoredPromise.of(promise: Promise) -> StoredPromise {
  StoredPromise {
    request_id: promise.request_id,
    copy_id: promise.copy_id,
    pickup_visit_id: promise.pickup.id,
    due_visit_id: promise.due?.id,
    starts_at: promise.pickup.arrives_at,
    ends_at: promise.due?.arrives_at,
  }
}

// Returns the promises by their requests' ids, with their visits as those are now.
pub fn promises(edit tx: Tx, wanted: sql.Rows<Promises>) -> Map<Int, Promise> {
  rows = stored_promises(edit tx, wanted)
  with_visits(edit tx, rows)
}

fn stored_promises(edit tx: Tx, wanted: sql.Rows<Promises>) -> List<StoredPromise> {
  tx.all<StoredPromise>("select * from {wanted} order by starts_at, request_id")
}

fn with_visits(edit tx: Tx, rows: [StoredPromise]) -> Map<Int, Promise> {
  visit_ids =
    rows.map(stored => stored.pickup_visit_id) + rows.filter_map(stored => stored.due_visit_id)
  visits = visits_by_id(edit tx, visit_ids)
  Map.of(rows, stored => (stored.request_id, visits.promise(stored)))
}

fn VisitsById.promise(self, stored: StoredPromise) -> Promise {
  Promise {
    request_id: stored.request_id,
    copy_id: stored.copy_id,
    pickup: @get(stored.pickup_visit_id),
    due: stored.due_visit_id.map(id => @get(id)),
  }
}

// `promised` has its visits as they are now, and `stored` has the times that they had when it was
// saved.
pub data OpenRequest {
  id: Int,
  reader_id: Int,
  edition: Edition,
  promised: Promise? = none,
  stored: StoredPromise? = none,
}

OpenRequest is Row {
  skip promised
  skip stored
}

// Returns the oldest first.
fn open_requests(edit tx: Tx, book_ids: [Int]) -> List<OpenRequest> {
  var requests = tx.all<OpenRequest>("""
    select * from {access.everyones_requests()}
    where loan_id is null and book_id = any({book_ids}) order by id
    """)
  rows = stored_promises(
    edit tx,
    access.everyones_promises().read_only().where("book_id = any({book_ids})"),
  )
  (promised, stored) =
    (with_visits(edit tx, rows), Map.of(rows, found => (found.request_id, found)))
  for edit request in requests {
    request.promised = promised.get(request.id)
    request.stored = stored.get(request.id)
  }

  requests
}

// All that some books' plans are made from. `stays` has those of their borrowers and requesters.
pub data Situation {
  timetable: Timetable,
  policy: Policy,
  copies: List<StockedCopy>,
  loans: List<OpenLoan>,
  requests: List<OpenRequest>,
  stays: StaysByReader,
}

pub fn situation(edit tx: Tx, turn: Turn, book_ids: [Int]) -> Situation {
  trip = bus.trip_on(edit tx, turn.today)
  timetable = Timetable {
    visits: visits_from(edit tx, turn.today),
    now: turn.now,
    today: turn.today,
    trip_under_way: trip?.trip_id,
  }

  loans = open_loans(edit tx, book_ids)
  requests = open_requests(edit tx, book_ids)
  reader_ids = loans.map(loan => loan.reader_id) + requests.map(request => request.reader_id)
  Situation {
    timetable,
    policy: policy(edit tx),
    copies: bus.copies(edit tx, book_ids, trip),
    loans,
    requests,
    stays: stays_by_reader(edit tx, reader_ids),
  }
}

// A promise lapses when the day of its pickup ends, or when its copy becomes overdue.
pub fn books_with_lapsed_promises(edit tx: Tx, turn: Turn) -> List<Int> {
  promises = access.everyones_promises().where("book_id = any({turn.book_ids})")
  tx.all<Int>("""
    select book_id from {promises}
    join {access.visits()} on visit.id = promise.pickup_visit_id where visit.date < {turn.today}
    union select book_id from {promises}
    join {overdue(access.everyones_loans().read_only(), turn.today)} on loan.copy_id = promise.copy_id
    """)
}
