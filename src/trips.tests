import keys { KeyChecks }
import tasks
import server/scenarios
import ./scenes {
  add_reader, add_stop, cancel, go_to, librarian, publish, publish_at, test_keys, try_add_visit,
  try_publish, with_server,
}
import ./season { guovdageaidnu, maze }

with scenarios
with Keys, KeyChecks = test_keys()

test "readers see a trip's visits in order, in the library's time" {
  with_server(() => {
    (elle, inland, coast) = (add_reader("elle"), add_stop("Máze"), add_stop("Návuotna"))
    trip = publish([(coast, 2), (inland, 1)])
    shown = elle.client.get("/trips/{trip.id}")
    expect shown.int_at("visits.0.stop_id") == inland
    expect shown.text_at("visits.1.time") == "10:00:00"
    expect shown.text_at("visits.1.arrives_at") == "2027-03-03T09:00:00.000Z"
    expect elle.client.get("/visits?stop_id={coast}").int_at("items.size") == 1
  })
}

test "the bus is never in two places at once" {
  with_server(() => {
    stop = add_stop("Máze")
    trip = publish([(stop, 1), (stop, 5)])
    expect try_publish([(stop, 3)]).text_at("code") == "bus_busy"
    expect try_publish([(stop, 5), (stop, 7)]).text_at("code") == "bus_busy"

    extra = `{"stop_id":1,"date":"2027-03-04","time":"12:00"}`
    expect librarian().post("/trips/{trip.id}/visits", extra).int_at("visits.size") == 3
    expect librarian().post("/trips/{trip.id}/visits", extra).text_at("code") == "bus_busy"

    statuses = tasks.map_index(2, i => try_publish([(stop, 9 + i), (stop, 14 + i)]).status())
    expect statuses.sorted() == [201, 409]
    expect librarian().get("/trips").int_at("items.size") == 2
  })
}

test "a new trip can't call at two stops at once" {
  with_server(() => {
    _ = season.begin_with_day_trips()
    refused = scenes.try_publish_at([(maze, 14, "16:00"), (guovdageaidnu, 14, "16:00")])
    expect refused.status() == 409 and refused.text_at("code") == "bus_busy"
    expect librarian().get("/trips").int_at("items.size") == 3
  })
}

test "a time that comes twice as the clocks go back is the first of the two" {
  with_server(() => {
    _ = season.begin_with_day_trips()
    visits = ["02:30", "03:00"].map(at => `{"stop_id":1,"date":"2027-10-31","time":"` + at + `"}`)
    trip = librarian().post("/trips", `{"name":"Autumn","visits":[` + visits.join(",") + "]}")
    expect trip.status() == 201
    expect trip.text_at("visits.0.arrives_at") == "2027-10-31T00:30:00.000Z"
    expect trip.text_at("visits.1.arrives_at") == "2027-10-31T02:00:00.000Z"
  })
}

test "a visit needs a known stop and a time that will come" {
  with_server(() => {
    stop = add_stop("Máze")
    expect try_publish([]).status() == 400
    expect try_publish([(stop + 1, 1)]).text_at("code") == "unknown_stop"

    path = "/trips/{publish([(stop, 1)]).id}/visits"
    past = librarian().post(path, `{"stop_id":1,"date":"2027-03-01","time":"09:30"}`)
    expect past.text_at("code") == "in_the_past"
    skipped = librarian().post(path, `{"stop_id":1,"date":"2027-03-28","time":"02:30"}`)
    expect skipped.text_at("code") == "no_such_time"
  })
}

test "that a trip has ended is said after a 400 or a 404, and before that the bus is busy" {
  with_server(() => {
    stop = add_stop("Máze")
    (a, b) = (publish_at([(stop, 1, "16:00")]), publish_at([(stop, 15, "16:00")]))
    go_to(6)
    past = try_add_visit(a.id, (stop, 5, "16:00"))
    expect past.status() == 400 and past.text_at("code") == "in_the_past"
    expect try_add_visit(a.id, (stop, 27, "02:30")).text_at("code") == "no_such_time"
    expect try_add_visit(a.id, (stop + 1, 8, "16:00")).text_at("code") == "unknown_stop"
    expect try_add_visit(a.id, (stop, 8, "late")).status() == 400
    expect try_add_visit(b.id + 1, (stop, 8, "16:00")).status() == 404

    // At the time of B's visit, and just on its day.
    for at in ["16:00", "12:00"] {
      expect try_add_visit(a.id, (stop, 15, at)).text_at("code") == "trip_ended"
    }
  })
}

type Day = Int where 1 <= it <= 4
type MinuteOfDay = Int where 0 <= it < 24 * 60
data Planned { day: Day, is_canceled: Bool }
type Plan = List<Planned> where 1 <= it.size <= 3

test "a trip gets another visit just if it hasn't ended" (
  plan: Plan,
  today: Day,
  minute: MinuteOfDay,
) {
  set_time_limit(120s)
  with_server(() => {
    stop = add_stop("Máze")
    trip = publish(plan.map(visit => (stop, Int(visit.day))))
    go_to(today, 1m * minute)
    for at, visit in plan {
      if visit.is_canceled { _ = cancel(trip.visits[at]) }
    }

    before = librarian().get("/trips/{trip.id}").body
    reply = try_add_visit(trip.id, (stop, today + 1, "18:00"))
    if plan.all(visit => visit.is_canceled) or plan.any(visit => visit.day >= today) {
      expect reply.status() == 201 and reply.int_at("visits.size") == plan.size + 1
    } else {
      expect reply.status() == 409 and reply.text_at("code") == "trip_ended"
      expect librarian().get("/trips/{trip.id}").body == before
    }
  })
}
