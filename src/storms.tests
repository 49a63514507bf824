// Trips whose first days are canceled afterward. season.tests describes the library.
import keys { KeyChecks }
import server/scenarios { becomes_true, wait }
import ./scenes { cancel, go_to, test_keys, with_server }
import ./season { Season, a_karasjohka, a_maze, trip_a }
import ./shown

with scenarios
with Keys, KeyChecks = test_keys()

// The ids of Elle's request and Niila's.
const hers = 1
const his = 2

// Elle is to get B-001 on day 7.
fn with_first_pickup(scene: fn(Season)) {
  with_server(() => {
    library = season.begin_with_a_long_trip()
    expect shown.request(library.elle.ask_for(library.book_id)) == "promised from 7 to 28"
    scene(library)
  })
}

test "a canceled pickup puts nothing on a bus that leaves the next day, whenever it's canceled" {
  with_first_pickup(library => {
    (day, at) = each((7, 23h + 50m), (8, 1m), (8, 7h))
    go_to(day, at)
    wait(each(0s, 30s))  // for the job
    _ = cancel(a_maze)
    go_to(8, 12h)
    _ = library.niila.ask_for(library.book_id)
    expect shown.request(hers) == "promised from 28 to 49"
    expect shown.request(his) == "promised from 70" and shown.list(trip_a) == ""
  })
}

test "a copy whose pickup was missed is on the bus, until that visit turns out to be canceled" {
  with_first_pickup(library => {
    go_to(8, 12h)
    _ = library.niila.ask_for(library.book_id)
    expect shown.request(his) == "promised from 9 to 28"

    go_to(each(8, 9), 13h)
    expect cancel(a_maze).int_at("delayed_requests.size") == 2
    expect shown.request(his) == "promised from 70" and shown.list(trip_a) == ""
  })
}

test "a bus that leaves a day late has a copy that a missed pickup has freed for its list" {
  with_first_pickup(library => {
    _ = library.niila.ask_for(library.book_id)
    go_to(8, 7h)
    if each(true, false) {
      expect becomes_true(1m, () => shown.list(trip_a) == "pack B-001 niila 9")
    }

    _ = cancel(a_maze)
    expect shown.request(his) == "promised from 9 to 28"
    expect shown.list(trip_a) == "pack B-001 niila 9"
  })
}

test "a bus that leaves two days late has what was requested the day before" {
  with_first_pickup(library => {
    go_to(8, 12h)
    _ = library.niila.ask_for(library.book_id)
    go_to(9, 7h)
    for visit_id in each([a_maze, a_karasjohka], [a_karasjohka, a_maze]) { _ = cancel(visit_id) }
    expect shown.list(trip_a) == "pack B-001 niila 9"
  })
}

test "a bus that leaves late hasn't a copy that was only to be passed on after a canceled pickup" {
  with_server(() => {
    library = scenes.small_library()
    (inland, coast, niila) = (library.inland, library.coast, library.niila)
    trip = scenes.publish([(inland, 1), (inland, 2), (coast, 3)])
    _ = [8, 15].map(day => scenes.publish([(inland, day), (coast, day)]))
    _ = (library.elle.ask_for(library.book_id), niila.ask_for(library.book_id))
    expect shown.request(his, to: niila) == "promised from 3 to 8"

    go_to(3, 7h)
    _ = (cancel(trip.visits[0]), cancel(trip.visits[1]))
    expect shown.list(trip_a) == "" and library.elle.withdraw(hers).status() == 204
    expect shown.request(his, to: niila) == "promised from 8 to 15"
  })
}

test "a packed copy that's returned while the bus is held at home is back on the shelf" {
  with_first_pickup(library => {
    go_to(7, 8h)
    loan = library.elle.borrow(library.copy_id)
    _ = cancel(a_maze)
    scenes.take_back(loan)
    expect scenes.try_move(a_karasjohka, 7, "18:00").status() == 200
    expect shown.request(library.niila.ask_for(library.book_id)) == "promised from 28 to 49"
  })
}
