// The published routes. A trip is one journey of the bus, from the library and back.
import error
import json { Json }
import sql { Row }
import time { Date, TimeOfDay }
import server/db { Page, Tx }
import server/http { Created, SignedIn, Staff }
import server/row
import server/row_ids { Id }
import server/verbs { Verbs }
import ./access { Trip, Trips }
import ./bus
import ./inputs { Name, Paging }
import ./local_time
import ./planning
import ./rules/meetings { Visit }
import ./rules/trip_ends
import ./stops
import ./turns { Turn }

pub fn add_routes(edit router: http.Router<Text>) {
  router.read("GET /trips", list_trips)
  router.query("GET /trips/:id", show_trip)
  router.change("POST /trips", publish_trip)
  router.change("POST /trips/:id/visits", add_visit)
  router.read("GET /visits", list_visits)
  router.change("POST /visits/:id/move", move_visit)
}

data Itinerary is Json { id: Id<Trips>, name: Text, visits: List<Visit> }

fn itinerary(edit tx: Tx, id: Int) -> Itinerary {
  trip = error.found(tx.find<Trip>(access.trips(), id))
  Itinerary { id: trip.id, name: trip.name, visits: visits_of(edit tx, id) }
}

fn visits_of(edit tx: Tx, trip_id: Int) -> List<Visit> {
  tx.all<Visit>("select * from {access.visits()} where trip_id = {trip_id} order by arrives_at, id")
}

fn list_trips(_: SignedIn<Text>, paging: Paging) -> Page<Trip> {
  db.page<Trip>(access.trips(), "id", paging.page())
}

fn show_trip(_: SignedIn<Text>, edit tx: Tx, id: Int) -> Itinerary { itinerary(edit tx, id) }

data VisitFilter is http.Query { stop_id: Int? = none }

fn list_visits(_: SignedIn<Text>, filter: VisitFilter, paging: Paging) -> Page<Visit> {
  var rows = access.visits().where("date >= {local_time.today()}")
  if filter.stop_id is some(stop_id) { rows = rows.where("stop_id = {stop_id}") }
  db.page<Visit>(rows, "arrives_at, id", paging.page())
}

data NewVisit is Json { stop_id: Int, date: Date, time: TimeOfDay }
type NewVisits = List<NewVisit> where not it.is_empty(), "can't be empty"
data NewTrip is Json { name: Name, visits: NewVisits }

fn publish_trip(staff: Staff<Text>, edit tx: Tx, new: NewTrip) -> Created<Itinerary> {
  turn = planning.take_turn(edit tx, :all_books)
  id = row.required(
    tx.execute_one<Int>(
      "insert into {access.trips_for_staff(staff)} (name) values ({new.name}) returning id"
    )
  )
  publish_visits(staff, edit tx, turn, id, new.visits)
  Created(itinerary(edit tx, id))
}

fn add_visit(staff: Staff<Text>, edit tx: Tx, id: Int, new: NewVisit) -> Created<Itinerary> {
  turn = planning.take_turn(edit tx, :all_books)
  _ = error.found(tx.find<Trip>(access.trips(), id))
  publish_visits(staff, edit tx, turn, id, [new])
  Created(itinerary(edit tx, id))
}

data VisitRow is Row { trip_id: Int, stop_id: Int, date: Date, time: TimeOfDay, arrives_at: Moment }

fn publish_visits(staff: Staff<Text>, edit tx: Tx, turn: Turn, trip_id: Int, visits: [NewVisit]) {
  stops.check_exist(edit tx, visits.map(visit => visit.stop_id))
  rows = visits.map(visit => {
    arrives_at = coming_moment(turn, visit.date, visit.time)
    VisitRow { trip_id, stop_id: visit.stop_id, date: visit.date, time: visit.time, arrives_at }
  })

  // Another visit would put the trip's returns back on the bus, though they're on the shelf by now.
  if trip_ends.has_ended(visits_of(edit tx, trip_id), turn.today) {
    fail error.conflict("That trip has ended, so publish a new trip.", code: "trip_ended")
  }

  added = tx.insert_all(access.visits_for_staff(staff), rows, on_conflict: "do nothing")
  if added < rows.size { fail time_is_taken() }
  check_no_shared_day(edit tx, trip_id)
  planning.update(edit tx, turn)
}

data NewTime is Json { date: Date, time: TimeOfDay }

fn move_visit(staff: Staff<Text>, edit tx: Tx, id: Int, new: NewTime) -> Itinerary {
  turn = planning.take_turn(edit tx, :all_books)
  was = error.found(tx.find<Visit>(access.visits(), id))
  arrives_at = coming_moment(turn, new.date, new.time)
  if was.is_canceled {
    fail error.conflict("That visit is canceled.", code: "canceled")
  }

  if was.date < turn.today {
    fail error.conflict("That visit's day has passed.", code: "visit_passed")
  }

  clash = tx.one<Int>("""
    select id from {access.visits()}
    where not is_canceled and arrives_at = {arrives_at} and id <> {id}
    """)
  if clash is not none { fail time_is_taken() }

  tx.must_change("""
    update {access.visits_for_staff(staff)}
    set date = {new.date}, time = {new.time}, arrives_at = {arrives_at} where id = {id}
    """)
  check_no_shared_day(edit tx, was.trip_id)
  planning.update(edit tx, turn)
  itinerary(edit tx, was.trip_id)
}

fn coming_moment(turn: Turn, date: Date, time_of_day: TimeOfDay) -> Moment {
  moment = local_time.moment_at(date, time_of_day)
    else fail error.bad_request("The clocks skip that time.", code: "no_such_time")
  error.check(moment >= turn.now, "A visit can't be in the past.", code: "in_the_past")
  moment
}

fn time_is_taken() -> error.Error {
  error.conflict("The bus has another visit at that time.", code: "bus_busy")
}

fn check_no_shared_day(edit tx: Tx, trip_id: Int) {
  other = tx.one<Int>("""
    select other.trip_id from {bus.trip_days()} own, {bus.trip_days()} other
    where own.trip_id = {trip_id} and other.trip_id <> {trip_id}
      and other.first_day <= own.last_day and other.last_day >= own.first_day
    limit 1
    """)
  if other is not none {
    fail error.conflict("The bus is on another trip on one of those days.", code: "bus_busy")
  }
}
