// Keeps the open loans' due dates in step with the timetable and their borrowers' stays.
import server/db { Tx }
import ../access
import ../facts { Situation, StoredDue }
import ../rules/due_dates { Due }
import ../rules/planner { Timetable }

// Saves the dates that have changed. Returns when each copy that's on loan is now due, by its id.
pub fn revise(edit tx: Tx, situation: Situation) -> Map<Int, Due> {
  Timetable { visits, today, .. } = situation.timetable
  var dues = Map<Int, Due>()
  for loan in situation.loans {
    stays = situation.stays.of_reader(loan.reader_id)
    due = loan.due.after_change(loan.stored.earliest_due, stays, visits, today)
    dues[loan.copy_id] = due
    if StoredDue.of(due) != loan.stored { save(edit tx, loan.id, StoredDue.of(due)) }
  }

  dues
}

fn save(edit tx: Tx, loan_id: Int, due: StoredDue) {
  tx.must_change("""
    update {access.everyones_loans()}
    set due_visit_id = {due.due_visit_id}, earliest_due = {due.earliest_due} where id = {loan_id}
    """)
}
