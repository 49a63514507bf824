// When a trip is over. Nobody records when the bus gets home, so this goes by the timetable.
import time { Date }
import ./meetings { Visit }

// `visits` are all of one trip's, including those that are canceled.
pub fn has_ended(visits: [Visit], today: Date) -> Bool {
  // A crew that's held up has all of its last day to add a visit, even if it cancels the old one.
  claim if any visit in visits { visit.date >= today } { not result }

  // After that the bus is home, so the only trip that's still open is one that never left.
  claim if every visit in visits { visit.date < today } {
    result != every visit in visits { visit.is_canceled }
  }

  visits.any(visit => not visit.is_canceled) and visits.all(visit => visit.date < today)
}
