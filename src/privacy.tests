// Rule 6: what one reader can learn of another. A test of two worlds plays its scene twice, with
// one of Elle's choices changed, and fails if any route then sends Niila anything different.
import keys { KeyChecks }
import server/scenarios
import server/two_worlds
import ./scenes { cancel, librarian, march, publish, small_library, test_keys, with_server }

with scenarios
with Keys, KeyChecks = test_keys()

test "a delay doesn't tell a reader where the one before them stays" {
  set_time_limit(5m)
  two_worlds.run(with_server, worlds => {
    library = small_library()
    (elle, niila, fell) = (library.elle, library.niila, scenes.add_stop("Áidejávri"))
    trips =
      [2, 9, 16].map(day => publish([(library.inland, day), (fell, day), (library.coast, day)]))
    _ = worlds.secretly_either(
      owner: elle.client,
      outsiders: [niila.client],
      () => elle.try_stay_at([(library.inland, 1, 31)]),
      () => elle.try_stay_at([(fell, 1, 31)]),
    )
    (_, id) = (elle.borrow(library.copy_id), niila.ask_for(library.book_id))
    _ = (cancel(trips[0].visits[0]), cancel(trips[0].visits[1]))
    expect niila.request(id) == "promised {march(9)}"
    expect niila.client.get("/requests?delayed=true").int_at("items.0.id") == id
  })
}

test "a librarian sees every visit behind a delay, and a reader only their own pickup" {
  with_server(() => {
    library = small_library()
    (niila, trips) = (library.niila, library.publish_weekly())
    _ = library.elle.borrow(library.copy_id)
    path = "/requests/{niila.ask_for(library.book_id)}"
    _ = cancel(trips[0].visits[0])
    expect librarian().get(path).int_at("delayed_by.0.visit_id") == trips[0].visits[0]
    expect niila.client.get(path).json_at("delayed_by")
      == `[{"visit_id":null,"promised_for":"2027-03-03T10:00:00.000Z"}]`

    // This cancels both Elle's return and Niila's pickup.
    expect librarian().post("/trips/{trips[1].id}/cancel", `{}`).status() == 200
    expect librarian().get(path).int_at("delayed_by.size") == 3
    expect niila.client.get(path).int_at("delayed_by.size") == 2
    expect niila.client.get(path).int_at("delayed_by.1.visit_id") == trips[1].visits[1]
  })
}
