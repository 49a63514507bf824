// Dates and times as the timetable prints them, in the library's time zone.
import settings
import time { Date, TimeOfDay }
import tzdata
import zone { LocalTime, Zone }

pub fn zone_from_settings() -> Zone {
  settings.parsed("TIME_ZONE", tzdata.load, "a time zone, such as Europe/Helsinki")
    else tzdata.load("Europe/Oslo")
    else panic("the time zone database has Europe/Oslo")
}

pub fn date_at(moment: Moment) -> Date { settings.Given<Zone>.get().to_local(moment).date }

pub fn today() -> Date { date_at(Clock.now()) }

// Returns none for a time that the clocks skip in spring, and the first of two in autumn.
pub fn moment_at(date: Date, time_of_day: TimeOfDay) -> Moment? {
  match settings.Given<Zone>.get().to_moment(LocalTime { date, time: time_of_day }) {
    :unique(moment) | :ambiguous(moment, _) => moment
    :skipped(_, _) => none
  }
}
