// Which requests a new plan postpones, and which visits are the reason. A visit that has passed
// without its handover counts as a reason too, since a librarian may yet record it as canceled.
import time { Date }
import ./meetings { Visit }
import ./schedules { Promise }

// A visit at which a plan needs a copy to be lent or returned.
pub data Step { copy_id: Int, visit: Visit }

pub data Delay { was: Promise, visit_ids: List<Int> }

// Compares two plans for one edition. `returns` has the loans' due visits that the old plan counted
// on, and `after` has the new promises by their requests' ids.
pub fn find(
  before: [Promise],
  returns: [Step],
  after: Map<Int, Promise>,
  today: Date,
) -> List<Delay> {
  lost = (before.flat_map(promise => steps_of(promise)) + returns).filter(
    step => step.visit.is_canceled or step.visit.date < today
  )
  before
    .filter(was => is_postponed(was, after.get(was.request_id)))
    .map(was => Delay { was, visit_ids: reasons(was, lost) })
}

fn steps_of(promise: Promise) -> List<Step> {
  var steps: List<Step> = [Step { copy_id: promise.copy_id, visit: promise.pickup }]
  if promise.due is some(visit) { steps.push(Step { copy_id: promise.copy_id, visit }) }
  steps
}

fn is_postponed(was: Promise, now: Promise?) -> Bool {
  (now else return true).pickup.arrives_at > was.pickup.arrives_at
}

// If nothing was lost on the copy's own way to the reader, then an older request that lost
// something has taken their turn, or their own loan has grown too long for it.
fn reasons(was: Promise, lost: [Step]) -> List<Int> {
  on_the_way = lost.filter(
    step => step.copy_id == was.copy_id and step.visit.arrives_at <= was.pickup.arrives_at
  )
  steps = if on_the_way.is_empty() { lost } else { on_the_way[..] }
  Set.of(steps.map(step => step.visit.id)).keys()
}
