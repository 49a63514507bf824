// Reads what the rules in rules/ need to know from the database.
import sql { Row }
import time { Date }
import server/db { Tx }
import ./access
import ./rules/due_dates { Due }
import ./rules/meetings { Visit }

// Returns the visits that are going ahead on that day or later, in order of arrival.
pub fn visits_from(edit tx: Tx, day: Date) -> List<Visit> {
  tx.all<Visit>(
    "select * from {access.visits()} where not is_canceled and date >= {day} order by arrives_at"
  )
}

// The visits that some rows refer to, including any that have passed or been canceled.
pub type VisitsById { visits: Map<Int, Visit> }

pub fn visits_by_id(edit tx: Tx, ids: [Int]) -> VisitsById {
  found = tx.all<Visit>("select * from {access.visits()} where id = any({Set.of(ids)})")
  VisitsById { visits: Map.of(found, visit => (visit.id, visit)) }
}

pub fn VisitsById.get(self, id: Int) -> Visit {
  @visits.get(id) else panic("a foreign key keeps each visit that was asked for")
}

// The columns of a loan that hold its Due.
pub data StoredDue is Row { due_visit_id: Int?, earliest_due: Date }

pub fn StoredDue.of(due: Due) -> StoredDue {
  StoredDue { due_visit_id: due.visit()?.id, earliest_due: due.earliest() }
}

pub fn VisitsById.due(self, stored: StoredDue) -> Due {
  :at(@get(stored.due_visit_id else return :unscheduled(stored.earliest_due)))
}
