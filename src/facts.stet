// Reads what the rules in rules/ need to know from the database.
import time { Date }
import server/db { Tx }
import ./access
import ./rules/meetings { Visit }

// Returns the visits that are going ahead on that day or later, in order of arrival.
pub fn visits_from(edit tx: Tx, day: Date) -> List<Visit> {
  tx.all<Visit>(
    "select * from {access.visits()} where not is_canceled and date >= {day} order by arrives_at"
  )
}
