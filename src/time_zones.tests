// Restarting with another TIME_ZONE. season.tests describes the library.
import keys { KeyChecks }
import sql
import time { Date, TimeOfDay }
import server/scenarios { checkpoint, kill, start, wait }
import ./calendar { day_of, moment_at }
import ./rules/meetings { Visit }
import ./scenes { librarian, test_keys, with_server }
import ./season
import ./shown

with scenarios
with Keys, KeyChecks = test_keys()

const oslo: Str = "Europe/Oslo"
const helsinki: Str = "Europe/Helsinki"

fn check_starts(zone: Str) {
  start(["TIME_ZONE={zone}"])
  expect librarian().get("/me").status() == 200
}

// With no `zone`, TIME_ZONE is empty, which is the same as leaving it out.
fn check_refuses(zone: Str?, remembered: Str) {
  if scenarios.program_is_running() { kill() }
  since = checkpoint()
  start(["TIME_ZONE={zone else ""}"])
  expect since.exit_codes() == [2] and librarian().get("/me").end is not :status(_)
  expect since.log_lines().any(line => line.contains(zone else oslo) and line.contains(remembered))
}

test "the server doesn't start in another zone while visits are to come" {
  with_server(() => {
    library = season.begin_with_a_long_trip()
    (_, request) = (library.lend_to_elle(), library.niila.ask_for(library.book_id))
    check_refuses(helsinki, remembered: oslo)

    check_starts(oslo)
    trip = scenes.try_move(3, 7, "16:30")
    expect (trip.int_at("visits.0.id"), trip.int_at("visits.1.id")) == (season.a_maze, 3)
    expect librarian().get("/requests/{request}").int_at("pickup.id") == 3
  })
}

test "a database whose visits are all canceled takes another zone" {
  with_server(() => {
    _ = season.begin_with_a_long_trip()
    for id in 1..=4 {
      expect librarian().post("/trips/{id}/cancel", `{}`).status() == 200
    }

    check_starts(helsinki)
    _ = scenes.publish_at([(season.maze, 7, "16:00")])
    expect librarian().get("/trips/5").text_at("visits.0.arrives_at") == "2027-03-08T14:00:00.000Z"
    check_refuses(none, remembered: helsinki)
  })
}

test "a database from before the upgrade takes the zone that it's next started with" {
  old_rows: sql.Sql = """
    insert into stop (name) values ('Máze');
    insert into trip (name) values ('Round');
    insert into visit (trip_id, stop_id, date, time, arrives_at)
      values (1, 1, '2027-03-08', '16:00', '2027-03-08T14:00Z')
    """
  settings: List<Str> = ["TIME_ZONE=Europe/Helsinki"]
  scenes.with_upgraded_server(before: "create table packed", old_rows, settings, () => {
    trip = librarian().get("/trips/1")
    expect trip.text_at("visits.0.time") == "16:00:00"
    expect trip.text_at("visits.0.arrives_at") == "2027-03-08T14:00:00.000Z"
    check_refuses(none, remembered: helsinki)
  })
}

// ## Random restarts

// How far each is ahead of UTC in early March.
table Zone   | title: Str           | hours: Int {
  oslo       | "Europe/Oslo"        | 1
  stockholm  | "Europe/Stockholm"   | 1
  helsinki   | "Europe/Helsinki"    | 2
  pago_pago  | "Pacific/Pago_Pago"  | -11
  kiritimati | "Pacific/Kiritimati" | 14
}

type Hours = Int where 1 <= it <= 30
type Step = publish(Hours) | cancel_latest | nothing

fn Zone.wall_clock(self, moment: Moment) -> (Date, TimeOfDay) {
  shifted = moment + 1h * @hours
  (time.date(shifted), time.time_of_day(shifted))
}

fn coming_visits() -> List<Visit> {
  shown.items<Visit>("/visits").filter(visit => not visit.is_canceled)
}

fn Zone.act(self, step: Step) {
  match step {
    :publish(hours) => {
      (date, at) = @wall_clock(Clock.now() + 1h * hours)
      reply = scenes.try_publish_at([(1, day_of(date), "{at.hour.zero_pad(2)}:59")])
      expect reply.status() == 201 or reply.text_at("code") == "bus_busy"
    }
    :cancel_latest => _ = scenes.cancel((coming_visits().last() else return).id)
    :nothing => {}
  }
}

test "the visits to come are always in the server's zone, and it starts whenever they would be" (
  steps: [(Step, Hours, Zone); 6],
) {
  set_time_limit(5m)
  with_server(() => {
    _ = scenes.add_stop("Máze")
    var zone = Zone.oslo
    for (step, hours, next) in steps {
      zone.act(step)
      dates = coming_visits().map(visit => visit.date)
      kill()
      wait(1h * hours)
      (today, _) = zone.wall_clock(Clock.now())
      if next != zone and dates.any(date => date >= today) {
        check_refuses(next.title, remembered: zone.title)
      } else {
        zone = next
      }

      check_starts(zone.title)
      for visit in coming_visits() {
        if visit.arrives_at > Clock.now() {
          expect (visit.date, visit.time) == zone.wall_clock(visit.arrives_at)
        }
      }
    }
  })
}

test "a visit keeps its zone until its day has ended there" {
  with_server(() => {
    _ = scenes.publish([(scenes.add_stop("Máze"), 1)])
    other = each(helsinki, "Europe/London")
    scenes.go_to(1, 23h + 30m)
    check_refuses(other, remembered: oslo)
    wait(moment_at(2, 0m) - Clock.now())
    check_starts(other)
  })
}
