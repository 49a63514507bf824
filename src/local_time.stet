// Dates and times as the timetable prints them, in the library's time zone.
import settings
import sql { Row }
import time { Date, TimeOfDay }
import tzdata
import zone { LocalTime, Zone }
import server/config
import server/db { Tx }
import server/row
import ./access

pub fn zone_from_settings() -> Zone {
  settings.parsed("TIME_ZONE", tzdata.load, "a time zone, such as Europe/Helsinki")
    else tzdata.load("Europe/Oslo")
    else panic("the time zone database has Europe/Oslo")
}

data StoredZone is Row { id: Int, name: Text? }

// Makes this the database's zone. Fails if that has another in which visits are still to come,
// since they would no longer arrive at their dates and times.
pub fn adopt_zone(edit tx: Tx, wanted: Zone) {
  name = wanted.name() else panic("a zone from tzdata has a name")
  stored = row.required(tx.find_for_update<StoredZone>(access.time_zone(), 1))
  if stored.name is some(remembered)
      and remembered != name
      and has_visits_to_come(edit tx, remembered) {
    fail config.invalid(
      "TIME_ZONE",
      "it's {name}, but the database has visits today or later in {remembered}",
    )
  }

  tx.must_change("update {access.time_zone()} set name = {name}")
}

fn has_visits_to_come(edit tx: Tx, zone_name: Str) -> Bool {
  local = tzdata.load(zone_name) else panic("the time zone database keeps its old names")
  day = local.to_local(Clock.now()).date
  tx.one<Int>("select id from {access.visits()} where not is_canceled and date >= {day} limit 1")
    is not none
}

pub fn date_at(moment: Moment) -> Date { settings.Given<Zone>.get().to_local(moment).date }

pub fn today() -> Date { date_at(Clock.now()) }

// Returns none for a time that the clocks skip in spring, and the first of two in autumn.
pub fn moment_at(date: Date, time_of_day: TimeOfDay) -> Moment? {
  match settings.Given<Zone>.get().to_moment(LocalTime { date, time: time_of_day }) {
    :unique(moment) | :ambiguous(moment, _) => moment
    :skipped(_, _) => none
  }
}
