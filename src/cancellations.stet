// Canceling visits. That can be done afterward, since a storm doesn't wait for the librarian. It
// can't be undone, but a new visit can be published in the same place.
import error
import json { Json }
import sql
import time { Date }
import server/db { Tx }
import server/http { Staff }
import server/verbs { Verbs }
import ./access { Trip, Visits }
import ./planning
import ./requests { Request }
import ./rules/meetings { Visit }

pub fn add_routes(edit router: http.Router<Text>) {
  router.change("POST /visits/:id/cancel", cancel_visit)
  router.change("POST /trips/:id/cancel", cancel_trip)
}

data Cancellation is Json { visits: List<Visit>, delayed_requests: List<Request> }

fn cancel_visit(staff: Staff<Text>, edit tx: Tx, id: Int) -> Cancellation {
  _ = error.found(tx.find<Visit>(access.visits(), id))
  cancel_all(staff, edit tx, access.visits_for_staff(staff).where("id = {id}"))
}

// For a trip that's cut short, `from` is the first day that's lost.
data Extent is Json { from: Date? = none }

fn cancel_trip(staff: Staff<Text>, edit tx: Tx, id: Int, extent: Extent) -> Cancellation {
  _ = error.found(tx.find<Trip>(access.trips(), id))
  var visits = access.visits_for_staff(staff).where("trip_id = {id}")
  if extent.from is some(from) { visits = visits.where("date >= {from}") }
  cancel_all(staff, edit tx, visits)
}

fn cancel_all(
  staff: Staff<Text>,
  edit tx: Tx,
  visits: sql.Writable<Visits, sql.Everyone>,
) -> Cancellation {
  turn = planning.take_turn(edit tx, :all_books)
  canceled = tx.execute_all<Visit>("update {visits} set is_canceled = true returning *")
  visit_ids = canceled.map(visit => visit.id)
  planning.update(edit tx, turn, just_canceled: visit_ids)
  Cancellation {
    visits: canceled.sorted_by(visit => visit.arrives_at),
    delayed_requests: requests.delayed_by(staff, edit tx, visit_ids),
  }
}
