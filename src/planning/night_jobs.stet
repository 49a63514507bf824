// Plans the lapsed promises of the books that no change has touched since midnight. Any number of
// them can lapse in one night, so each book gets a job and a turn of its own. Other changes can
// then come in between, and a book that fails holds up no other.
import server/db
import server/jobs
import server/jobs_sql
import ../facts
import ../planning
import ../turns
import ./scopes

data LapsedBooks {}

LapsedBooks is jobs_sql.Queue<Text> {
  name = "plan a book again"
  Value = Int
}

pub fn find_lapsed_books() {
  jobs_sql.every("update the plan", 15m, tx => {
    turn = turns.wait(edit tx, same => scopes.books_in(edit same, :all_books))
    for book_id in facts.books_with_lapsed_promises(edit tx, turn) {
      LapsedBooks {}.add(edit tx, "library", book_id)
    }
  })
}

// More at once would only wait for each other, ahead of the routes. A book that's given up on is
// found again in the next round.
pub fn plan_lapsed_books() {
  LapsedBooks {}.run_calls(
    :exact,
    (_: Text, job: jobs.Job<Int>) => db.transaction(tx => {
      _ = planning.take_turn(edit tx, :book(job.value))
    }),
    jobs.Options { max_concurrent: 1, waits: [1m], give_up: :after_tries(3), poll_interval: 5s },
  )
}
