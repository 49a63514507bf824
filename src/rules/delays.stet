// Which requests a new plan postpones, and which visits are the reason. A visit that has passed
// without its handover counts as a reason too, since a librarian may yet record it as canceled.
import time { Date }
import ./meetings { Visit }
import ./schedules { Promise }

// A visit at which a plan needs a copy to be lent or returned.
pub data Step { copy_id: Int, visit: Visit }

pub data Delay { was: Promise, visit_ids: List<Int> }

pub spec fn is_as_early(was: Promise, after: Map<Int, Promise>) -> Bool {
  after.get(was.request_id) is some(now) and now.pickup.arrives_at <= was.pickup.arrives_at
}

// The copy had to change hands at this visit on its way to the reader.
spec fn is_on_the_way(copy_id: Int, visit: Visit, was: Promise) -> Bool {
  copy_id == was.copy_id and visit.arrives_at <= was.pickup.arrives_at
}

spec fn Delay.blames_if_canceled(self, copy_id: Int, visit: Visit) -> Bool {
  not (visit.is_canceled and is_on_the_way(copy_id, visit, @was)) or @visit_ids.has(visit.id)
}

// The old plan needed a handover at this visit, and it was canceled or has passed.
spec fn was_lost(id: Int, before: [Promise], loan_ends: [Step], today: Date) -> Bool {
  (any step in loan_ends { step.visit.id == id and is_gone(step.visit, today) })
    or any promise in before {
      (promise.pickup.id == id and is_gone(promise.pickup, today))
        or (promise.due is some(due) and due.id == id and is_gone(due, today))
    }
}

spec fn is_gone(visit: Visit, today: Date) -> Bool { visit.is_canceled or visit.date < today }

// Compares two plans for one edition. `loan_ends` has the loans' due visits that the old plan
// counted on, and `after` has the new promises by their requests' ids. If the new plan is made for
// a cancellation, `just_canceled` has its visits' ids.
pub fn find(
  before: [Promise],
  loan_ends: [Step],
  after: Map<Int, Promise>,
  today: Date,
  just_canceled: [Int],
) -> List<Delay> {
  // The requests that are postponed are reported, and no others.
  claim every delay in result { before.has(delay.was) and not is_as_early(delay.was, after) }
  claim every was in before {
    is_as_early(was, after) or any delay in result { delay.was == was }
  }

  // A delay that a cancellation brings always has a reason.
  claim just_canceled.is_empty() or every delay in result { not delay.visit_ids.is_empty() }

  // No canceled handover on the copy's way is left out of the reasons.
  claim every delay in result {
    (every step in loan_ends { delay.blames_if_canceled(step.copy_id, step.visit) })
      and every promise in before {
        delay.blames_if_canceled(promise.copy_id, promise.pickup)
          and if promise.due is some(due) {
            delay.blames_if_canceled(promise.copy_id, due)
          } else {
            true
          }
      }
  }

  // No visit is blamed unless it was just canceled, or a handover was lost there.
  claim every delay in result {
    every id in delay.visit_ids {
      just_canceled.has(id) or was_lost(id, before, loan_ends, today)
    }
  }

  lost =
    (steps_of(before) + loan_ends).filter(step => step.visit.is_canceled or step.visit.date < today)
  before
    .filter(was => is_postponed(was, after.get(was.request_id)))
    .map(was => Delay { was, visit_ids: reasons(was, lost, just_canceled) })
}

fn steps_of(promises: [Promise]) -> List<Step> {
  claim every promise in promises {
    result.has(Step { copy_id: promise.copy_id, visit: promise.pickup })
  }

  claim every promise in promises {
    if promise.due is some(visit) { result.has(Step { copy_id: promise.copy_id, visit }) }
  }

  claim every step in result {
    any promise in promises { step.visit == promise.pickup or promise.due == step.visit }
  }

  var steps = List<Step>()
  for promise in promises {
    steps.push(Step { copy_id: promise.copy_id, visit: promise.pickup })
    if promise.due is some(visit) { steps.push(Step { copy_id: promise.copy_id, visit }) }
  }

  steps
}

pub fn is_postponed(was: Promise, now: Promise?) -> Bool {
  (now else return true).pickup.arrives_at > was.pickup.arrives_at
}

// If nothing was lost on the copy's own way to the reader, then an older request that lost
// something has taken their turn, or their own loan has grown too long for it.
fn reasons(was: Promise, lost: [Step], just_canceled: [Int]) -> List<Int> {
  claim every step in lost {
    if is_on_the_way(step.copy_id, step.visit, was) { result.has(step.visit.id) }
  }

  claim every id in result {
    just_canceled.has(id) or any step in lost { step.visit.id == id }
  }

  // No handover was lost, but canceling a trip's first day reopens its packing, and an older
  // request may then get the copy.
  if lost.is_empty() { return just_canceled }

  on_the_way = lost.filter(
    step => step.copy_id == was.copy_id and step.visit.arrives_at <= was.pickup.arrives_at
  )
  steps = if on_the_way.is_empty() { lost } else { on_the_way[..] }
  Set.of(steps.map(step => step.visit.id)).keys()
}
