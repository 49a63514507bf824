// Restarting with another TIME_ZONE. season.tests describes the library.
import keys { KeyChecks }
import sql
import server/db { Schema }
import server/scenarios { checkpoint, kill, start }
import server/test_db
import ./database
import ./main
import ./scenes { librarian, test_keys, with_server }
import ./season

with scenarios
with Keys, KeyChecks = test_keys()

const oslo: Str = "Europe/Oslo"
const helsinki: Str = "Europe/Helsinki"

fn check_starts(zone: Str) {
  start(["TIME_ZONE={zone}"])
  expect librarian().get("/me").status() == 200
}

// With no `zone`, TIME_ZONE is empty, which is the same as leaving it out.
fn check_refuses(zone: Str?, remembered: Str) {
  kill()
  since = checkpoint()
  start(["TIME_ZONE={zone else ""}"])
  expect since.exit_codes() == [2] and librarian().get("/me").end is not :status(_)
  expect since.log_lines().any(line => line.contains(zone else oslo) and line.contains(remembered))
}

test "the server doesn't start in another zone while visits are to come" {
  with_server(() => {
    library = season.begin_with_a_long_trip()
    (_, request) = (library.lend_to_elle(), library.niila.ask_for(library.book_id))
    check_refuses(helsinki, remembered: oslo)

    check_starts(oslo)
    trip = season.try_move(3, 7, "16:30")
    expect (trip.int_at("visits.0.id"), trip.int_at("visits.1.id")) == (season.a_maze, 3)
    expect librarian().get("/requests/{request}").int_at("pickup.id") == 3
  })
}

test "a database whose visits are all canceled takes another zone" {
  with_server(() => {
    _ = season.begin_with_a_long_trip()
    for id in 1..=4 {
      expect librarian().post("/trips/{id}/cancel", `{}`).status() == 200
    }

    check_starts(helsinki)
    season.publish([(season.maze, 7, 16)])
    expect librarian().get("/trips/5").text_at("visits.0.arrives_at") == "2027-03-08T14:00:00.000Z"
    check_refuses(none, remembered: helsinki)
  })
}

test "a database from before the upgrade takes the zone that it's next started with" {
  old_rows: sql.Sql = """
    insert into stop (name) values ('Máze');
    insert into trip (name) values ('Round');
    insert into visit (trip_id, stop_id, date, time, arrives_at)
      values (1, 1, '2027-03-08', '16:00', '2027-03-08T14:00Z')
    """
  old_steps = database.Migrations.steps[..35]
  test_db.run(
    main.main,
    old_steps,
    settings: ["TIME_ZONE=Europe/Helsinki"],
    inserts: [old_rows],
    () => {
      trip = librarian().get("/trips/1")
      expect trip.text_at("visits.0.time") == "16:00:00"
      expect trip.text_at("visits.0.arrives_at") == "2027-03-08T14:00:00.000Z"
      check_refuses(none, remembered: helsinki)
    },
  )
}
