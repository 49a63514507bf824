// Small timetables for the tests of the rules.
import time
import ../calendar { date_of }
import ./meetings { Stay, Visit }

pub const inland = 1
pub const coast = 2

// Each day has a trip of its own, unless `trip_id` says otherwise.
pub fn visit(day: Int, stop_id: Int, trip_id: Int? = none) -> Visit {
  arrives_at = date_of(day).start_of_day() + 1h * (9 + stop_id)
  Visit {
    id: day * 10 + stop_id,
    trip_id: trip_id else day,
    stop_id,
    date: date_of(day),
    time: time.time_of_day(arrives_at),
    arrives_at,
    is_canceled: false,
  }
}

pub fn canceled(original: Visit) -> Visit { Visit { ..original, is_canceled: true } }

pub fn stay(stop_id: Int, first: Int = 1, last: Int? = none) -> Stay {
  Stay { stop_id, first_day: date_of(first), last_day: last.map(day => date_of(day)) }
}
