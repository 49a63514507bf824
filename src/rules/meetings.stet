// When a reader meets the bus.
import json { Json }
import sql { Row }
import time { Date, TimeOfDay }

// One call of the bus at a stop. `date` and `time` are `arrives_at` in the library's time zone.
pub data Visit {
  id: Int,
  trip_id: Int,
  stop_id: Int,
  date: Date,
  time: TimeOfDay,
  arrives_at: Moment,
  is_canceled: Bool,
}

pub Visit is Json
pub Visit is Row

// A dated stop preference. Both days are included, and a stay with no last day doesn't end.
pub data Stay { stop_id: Int, first_day: Date, last_day: Date? = none }
pub Stay is Json { writes_null = true }
pub Stay is Row

// The visit is going ahead, at a stop that the reader uses on its day.
pub spec fn can_attend(stays: [Stay], visit: Visit) -> Bool {
  not visit.is_canceled and any stay in stays {
    stay.stop_id == visit.stop_id
      and not (visit.date < stay.first_day)
      and not (stay.last_day is some(last) and last < visit.date)
  }
}

pub spec fn are_in_order(visits: [Visit]) -> Bool {
  every j in 0..visits.size {
    every i in 0..j { visits[i].arrives_at <= visits[j].arrives_at }
  }
}

pub fn Stay.includes(self, date: Date) -> Bool {
  @first_day <= date and date <= (@last_day else date)
}

pub fn is_meeting(stays: [Stay], visit: Visit) -> Bool {
  claim result == can_attend(stays, visit)

  not visit.is_canceled
    and stays.any(stay => stay.stop_id == visit.stop_id and stay.includes(visit.date))
}

// Returns the reader's next meeting. `visits` is in order of arrival. A visit counts for the whole
// of its day, since the bus may be running late.
pub fn next(stays: [Stay], visits: [Visit], today: Date) -> Visit? {
  claim (result is none)
    == every visit in visits { visit.date < today or not can_attend(stays, visit) }
  claim if result is some(found) {
    visits.has(found) and can_attend(stays, found) and found.date >= today
  }

  claim if result is some(found) and are_in_order(visits) {
    every visit in visits {
      if visit.date >= today and can_attend(stays, visit) { found.arrives_at <= visit.arrives_at }
    }
  }

  visits.first_where(visit => visit.date >= today and is_meeting(stays, visit))
}

spec fn Stay.covers(self, date: Date) -> Bool {
  not (date < @first_day) and not (@last_day is some(last) and last < date)
}

// Whether the stays put a reader in two places on some day.
pub fn has_overlap(stays: [Stay]) -> Bool {
  // Stays that pass give a reader at most one stop on each day.
  claim result or every date: Date {
    every j in 0..stays.size {
      every i in 0..j { not (stays[i].covers(date) and stays[j].covers(date)) }
    }
  }

  // Any others really share a day, unless one of them ends before it begins.
  claim if result and (every stay in stays { stay.covers(stay.first_day) }) {
    any j in 0..stays.size {
      any i in 0..j {
        stays[i].covers(stays[j].first_day) or stays[j].covers(stays[i].first_day)
      }
    }
  }

  for at, stay in stays {
    if stays[..at].any(other => other.includes(stay.first_day) or stay.includes(other.first_day)) {
      return true
    }
  }

  false
}
