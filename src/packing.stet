// What a trip has to take along, pass on and bring back.
import error
import json { Json }
import sql { Row }
import time { Date, TimeOfDay }
import server/db { Tx }
import server/http { Staff }
import server/verbs { Verbs }
import ./access { Loans, Trip }
import ./bus
import ./facts { StayRow }
import ./local_time
import ./rules/editions { Language }
import ./rules/meetings

pub fn add_routes(edit router: http.Router<Text>) {
  router.query("GET /trips/:id/packing-list", show_packing_list)
}

// - `pack`: take it from the library, and hand it to the reader.
// - `collect`: the reader is due to return it.
// - `overdue`: the reader has missed its return, so collect it or renew it.
// - `pass_on`: hand it to the reader, after collecting it earlier on this trip. That return may
//   be still to come, or already recorded.
type Action = pack | collect | overdue | pass_on
Action is Row

data Line is Json, Row {
  action: Action,
  visit_id: Int,
  date: Date,
  time: TimeOfDay,
  stop: Text,
  reader_id: Int,
  reader: Text,
  copy_id: Int,
  barcode: Text,
  title: Text,
  language: Language,
}

data PackingList is Json { trip: Trip, lines: List<Line> }

// One copy changing hands at a visit.
data Handover is Row { visit_id: Int?, reader_id: Int, copy_id: Int, action: Action }

fn handovers(staff: Staff<Text>) -> sql.Rows<Handover> {
  requests = access.requests_for_staff(staff)
  promises = access.promises_for(requests)
  """
    select pickup_visit_id as visit_id, reader_id, copy_id, 'pack' as action
    from {promises} join {requests} on request.id = promise.request_id
    union all
    select due_visit_id, reader_id, copy_id, 'collect'
    from {promises} join {requests} on request.id = promise.request_id
    union all
    select due_visit_id, reader_id, copy_id, 'collect'
    from {access.loans_for_staff(staff)} where returned_on is null
    """
}

// Returns the ids of the borrowers' next visits by their own ids, for those whose next is on the
// trip.
fn next_visits_on(
  staff: Staff<Text>,
  edit tx: Tx,
  trip_id: Int,
  loans: sql.Rows<Loans>,
  today: Date,
) -> Map<Int, Int> {
  var visit_ids = Map<Int, Int>()
  stays = tx.all<StayRow>("""
    select * from {access.stays_for_staff(staff)}
    where reader_id in (select loan.reader_id from {loans})
    """)
  if stays.is_empty() { return visit_ids }

  visits = facts.visits_from(edit tx, today)
  last = visits.find_last_where(visit => visit.trip_id == trip_id) else return visit_ids
  for reader_id, own in stays.group_by(found => found.reader_id) {
    next = meetings.next(own.map(found => found.stay), visits[..=last], today) else continue
    if next.trip_id == trip_id { visit_ids[reader_id] = next.id }
  }

  visit_ids
}

fn show_packing_list(staff: Staff<Text>, edit tx: Tx, id: Int) -> PackingList {
  trip = error.found(tx.find<Trip>(access.trips(), id))
  today = local_time.today()
  overdue = facts.overdue(access.loans_for_staff(staff).read_only(), today)
  next_visits = next_visits_on(staff, edit tx, id, overdue, today)
  var lines = tx.all<Line>("""
    with handover as (
      select * from {handovers(staff)}
      union all
      select next.visit_id, loan.reader_id, loan.copy_id, 'overdue' from {overdue}
      join unnest({next_visits.keys()}::bigint[], {next_visits.values()}::bigint[])
        as next (reader_id, visit_id) on next.reader_id = loan.reader_id)
    select action, visit.id as visit_id, visit.date, visit.time, stop.name as stop,
      reader_id, account.name as reader, copy_id, barcode, title, language
    from handover
    join {access.visits()} on visit.id = handover.visit_id
    join {access.stops()} on stop.id = visit.stop_id
    join {access.accounts_for_staff(staff)} on account.id = handover.reader_id
    join {access.copies()} on book_copy.id = handover.copy_id
    join {access.books()} on book.id = book_copy.book_id
    where visit.trip_id = {id}
    order by visit.arrives_at, action = 'pack', barcode
    """)

  var collected = bus.collected_on(staff, edit tx, id, lines.map(line => line.copy_id))
  for edit line in lines {
    if line.action is :collect | :overdue {
      collected.add(line.copy_id)
    } else if collected.has(line.copy_id) {
      line.action = :pass_on
    }
  }

  PackingList { trip, lines }
}
