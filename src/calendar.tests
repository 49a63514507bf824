// The tests count days from day 0, which is Monday 2027-03-01. A scene starts at 10:00 on that day.
import time { Date }

fn day_zero() -> Date { Date.of(2027, 3, 1) else panic("March has a first day") }

pub fn date_of(day: Int) -> Date { day_zero().plus_days(day) else panic("no such day") }

pub fn day_of(date: Date) -> Int { time.days_between(day_zero(), date) }

// When the clocks in Norway show that time. They go forward at 02:00 on day 27, and this doesn't
// know that they go back in October.
pub fn moment_at(day: Int, time_of_day: Duration) -> Moment {
  is_summer = (day, time_of_day) >= (27, 2h)
  date_of(day).start_of_day() + time_of_day - (if is_summer { 2h } else { 1h })
}
