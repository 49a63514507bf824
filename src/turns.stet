// Changes to the timetable, the loans and the plan take turns, across all copies of the server.
// One cancellation can move every promise, so finer locks would gain little.
import time { Date }
import server/db { Tx }
import server/row
import ./access
import ./local_time

// Shows that this transaction has the turn, so what it reads from here on holds until it commits.
pub check Turn { pub readonly now: Moment, pub readonly today: Date }

// Routes call planning.take_turn, which begins with this.
pub fn wait(edit tx: Tx) -> Turn {
  _ = row.required(tx.execute_one<Int>("select id from {access.turn_lock()} for update"))
  now = Clock.now()
  Turn { now, today: local_time.date_at(now) }
}
