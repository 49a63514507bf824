// Changes to the timetable, the loans and the plan take turns, across all copies of the server.
// One cancellation can move every promise, so finer locks would gain little.
import error
import time { Date }
import server/db { Tx }
import server/row
import ./access
import ./local_time

// Shows that this transaction has the turn, so what it reads from here on holds until it commits.
// `book_ids` are the books that its change may touch.
pub check Turn {
  pub readonly now: Moment,
  pub readonly today: Date,
  pub readonly book_ids: List<Int>,
}

// Routes call planning.take_turn, which begins with this.
pub fn wait(edit tx: Tx, find_books: fn(edit Tx) -> List<Int> fails error.Error) -> Turn {
  _ = row.required(tx.execute_one<Int>("select id from {access.turn_lock()} for update"))
  now = Clock.now()
  Turn { now, today: local_time.date_at(now), book_ids: find_books(edit tx) }
}
