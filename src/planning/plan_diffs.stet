// Saves a new plan, by writing only the rows in which it differs from the stored one.
import sql { Row }
import server/db { Tx }
import ../access
import ../facts { OpenRequest, StoredPromise }
import ../rules/delays { Delay }
import ../rules/editions { Edition }
import ../rules/schedules { Promise }

// The edition is there for the table's constraints.
data PromiseRow is Row { promise: StoredPromise, edition: Edition }
data DelayRow is Row { request_id: Int, visit_id: Int, promised_for: Moment }

pub type PlanDiff {
  book_ids: List<Int>,
  changed_request_ids: List<Int> = [],
  new_promises: List<PromiseRow> = [],
  new_delays: List<DelayRow> = [],
}

pub fn PlanDiff.new(book_ids: [Int]) -> PlanDiff { PlanDiff { book_ids } }

pub fn PlanDiff.note_promise(edit self, request: OpenRequest, planned: Promise?) {
  wanted = planned.map(promise => StoredPromise.of(promise))
  if wanted == request.stored { return }

  @changed_request_ids.push(request.id)
  promise = wanted else return
  @new_promises.push(PromiseRow { promise, edition: request.edition })
}

pub fn PlanDiff.note_delay(edit self, delay: Delay) {
  (request_id, promised_for) = (delay.was.request_id, delay.was.pickup.arrives_at)
  for visit_id in delay.visit_ids {
    @new_delays.push(DelayRow { request_id, visit_id, promised_for })
  }
}

pub fn PlanDiff.save(self, edit tx: Tx) {
  promises = access.everyones_promises()
  forget_kept_promises(edit tx, @book_ids)
  tx.execute("delete from {promises} where request_id = any({@changed_request_ids})")
  _ = tx.insert_all(promises, @new_promises)
  _ = tx.insert_all(access.everyones_delays(), @new_delays, on_conflict: "do nothing")
  forget_ended_delays(edit tx, @book_ids)
}

fn forget_kept_promises(edit tx: Tx, book_ids: [Int]) {
  tx.execute("""
    delete from {access.everyones_promises()} where book_id = any({book_ids}) and request_id in (
      select request.id from {access.everyones_requests()} where request.loan_id is not null)
    """)
}

// A delay ends when the reader has the book, or is again promised it as early as before.
fn forget_ended_delays(edit tx: Tx, book_ids: [Int]) {
  tx.execute("""
    delete from {access.everyones_delays()} where exists (
      select 1 from {access.everyones_requests()}
      left join {access.everyones_promises()} on promise.request_id = request.id
      where request.id = delay.request_id and request.book_id = any({book_ids})
        and (request.loan_id is not null or promise.starts_at <= delay.promised_for))
    """)
}
