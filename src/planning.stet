// Brings due dates up to date. Every change that could move one ends by calling `update`, in the
// same transaction, so nobody sees the change without what follows from it.
import server/db { Tx }
import ./access
import ./facts { StoredDue }
import ./turns { Turn }

// What has changed. Books don't affect each other, so only those that it touches are looked at.
pub type Change = timetable | reader(Int)

pub fn update(edit tx: Tx, turn: Turn, change: Change) {
  book_ids = books_touched(edit tx, change)
  visits = facts.visits_from(edit tx, turn.today)
  loans = facts.open_loans(edit tx, book_ids)
  stays = facts.stays_by_reader(edit tx, loans.map(loan => loan.reader_id))

  for loan in loans {
    due = loan.due.revised(stays.of_reader(loan.reader_id), visits, turn.today)
    if due != loan.due { save_due(edit tx, loan.id, StoredDue.of(due)) }
  }
}

fn books_touched(edit tx: Tx, change: Change) -> List<Int> {
  var loans = access.everyones_loans().where("returned_on is null")
  if change is :reader(id) { loans = loans.where("reader_id = {id}") }
  tx.all<Int>(
    "select distinct book_id from {access.copies()} where id in (select loan.copy_id from {loans})"
  )
}

fn save_due(edit tx: Tx, loan_id: Int, due: StoredDue) {
  tx.must_change("""
    update {access.everyones_loans()}
    set due_visit_id = {due.due_visit_id}, earliest_due = {due.earliest_due} where id = {loan_id}
    """)
}
