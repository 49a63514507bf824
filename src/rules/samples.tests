// Small timetables for the tests of the rules, in which everything happens in March 2027.
import time { Date }
import ./meetings { Stay, Visit }

pub const inland = 1
pub const coast = 2

pub fn march(day: Int) -> Date { Date.of(2027, 3, day) else panic("March has no such day") }

// Each day has a trip of its own, unless `trip_id` says otherwise.
pub fn visit(day: Int, stop_id: Int, trip_id: Int? = none) -> Visit {
  arrives_at = march(day).start_of_day() + 1h * (9 + stop_id)
  Visit {
    id: day * 10 + stop_id,
    trip_id: trip_id else day,
    stop_id,
    date: march(day),
    time: time.time_of_day(arrives_at),
    arrives_at,
    is_canceled: false,
  }
}

pub fn canceled(original: Visit) -> Visit { Visit { ..original, is_canceled: true } }

pub fn stay(stop_id: Int, first: Int = 1, last: Int? = none) -> Stay {
  Stay { stop_id, first_day: march(first), last_day: last.map(day => march(day)) }
}
