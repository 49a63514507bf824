// Rule 6: what one reader can learn of another. A test of two worlds plays its scene twice, with
// one of Elle's choices changed, and fails if any route then sends Niila anything different.
import keys { KeyChecks }
import server/scenarios { anonymous }
import server/two_worlds
import ./scenes {
  add_book, add_copy, cancel, librarian, publish, small_library, test_keys, with_server,
}
import ./shown

with scenarios
with Keys, KeyChecks = test_keys()

test "a delay doesn't tell a reader where the one before them stays" {
  set_time_limit(5m)
  two_worlds.run(with_server, worlds => {
    library = small_library()
    (elle, niila, fell) = (library.elle, library.niila, scenes.add_stop("Áidejávri"))
    trips =
      [1, 8, 15].map(day => publish([(library.inland, day), (fell, day), (library.coast, day)]))
    _ = worlds.secretly_either(
      owner: elle.client,
      outsiders: [niila.client],
      () => elle.try_stay_at([(library.inland, 0, 30)]),
      () => elle.try_stay_at([(fell, 0, 30)]),
    )
    (_, id) = (elle.borrow(library.copy_id), niila.ask_for(library.book_id))
    _ = (cancel(trips[0].visits[0]), cancel(trips[0].visits[1]))
    expect shown.request(id, to: niila) == "promised from 8 to 15"
    expect niila.client.get("/requests?delayed=true").int_at("items.0.id") == id
  })
}

test "a librarian sees every visit behind a delay, and a reader only their own pickup" {
  with_server(() => {
    library = small_library()
    (niila, trips) = (library.niila, library.publish_weekly())
    _ = library.elle.borrow(library.copy_id)
    path = "/requests/{niila.ask_for(library.book_id)}"
    _ = cancel(trips[0].visits[0])
    expect librarian().get(path).int_at("delayed_by.0.visit_id") == trips[0].visits[0]
    expect niila.client.get(path).json_at("delayed_by")
      == `[{"visit_id":null,"promised_for":"2027-03-03T10:00:00.000Z"}]`

    // This cancels both Elle's return and Niila's pickup.
    expect librarian().post("/trips/{trips[1].id}/cancel", `{}`).status() == 200
    expect librarian().get(path).int_at("delayed_by.size") == 3
    expect niila.client.get(path).int_at("delayed_by.size") == 2
    expect niila.client.get(path).int_at("delayed_by.1.visit_id") == trips[1].visits[1]
  })
}

type Secret = stop | book_asked_for | language_asked_for | copy_borrowed | returned | withdrawn

// Elle has a loan and a promise of Tales in South Sámi. She also waits behind Niila for Poems.
test "a reader can't tell what another does, unless that one is ahead of them for a copy" {
  set_time_limit(5m)
  secret = each(Secret.all)

  // A made-up request could join the queue behind Elle, and a made-up renewal could be refused for
  // her sake. Both are meant to tell, so the scene sends Niila's requests and renewal itself.
  sent_by_the_scene: List<Str> = ["POST /readers/:reader_id/requests", "POST /loans/:id/renew"]
  two_worlds.run(with_server, except: sent_by_the_scene, worlds => {
    library = small_library()
    (elle, niila, poems, tales) = (library.elle, library.niila, library.book_id, add_book("Tales"))
    trips = library.publish_weekly()
    spares = [add_copy(tales, "sma", "T1"), add_copy(tales, "smj", "T2")]
    _ = (niila.borrow(add_copy(poems, "sme", "P2")), niila.ask_for(poems))
    unwanted = niila.borrow(add_copy(poems, "sma", "P3"))
    loan = elle.borrow(add_copy(tales, "sma", "T3"))
    (_, behind) = (elle.ask_for(tales, "sma"), elle.ask_for(poems))

    _ = worlds.secretly_either(
      owner: elle.client,
      outsiders: [niila.client, anonymous()],
      () => match secret {
        :stop => elle.try_stay_at([(library.coast, 0, 30)])
        :book_asked_for | :language_asked_for => elle.try_ask_for(poems, "smj")
        :copy_borrowed => elle.try_borrow(spares[0])
        :returned => librarian().post("/loans/{loan}/return", "")
        :withdrawn => elle.withdraw(behind)
      },
      () => match secret {
        :book_asked_for => elle.try_ask_for(tales, "smj")
        :language_asked_for => elle.try_ask_for(poems, "sms")
        :copy_borrowed => elle.try_borrow(spares[1])
        :stop | :returned | :withdrawn => elle.client.get("/me")
      },
    )

    _ = (cancel(trips[0].visits[1]), niila.ask_for(poems, "smj"), niila.ask_for(tales))
    expect niila.withdraw(behind).status() == 404
    expect niila.try_ask_for(poems).status() == 409
    expect niila.try_renew(unwanted).status() == 200
  })
}

test "a refused renewal doesn't tell where or when the next reader is to have the copy" {
  set_time_limit(5m)
  two_worlds.run(with_server, worlds => {
    library = small_library()
    (elle, niila, _) = (library.elle, library.niila, library.publish_weekly())
    (loan, _) = (niila.borrow(library.copy_id), elle.ask_for(library.book_id))
    _ = worlds.secretly_either(
      owner: elle.client,
      outsiders: [niila.client],
      () => elle.try_stay_at([(library.inland, 0, 30)]),
      () => elle.try_stay_at([(library.coast, 0, 30)]),
    )
    expect niila.try_renew(loan).body
      == `{"error":"Another reader would have to wait longer.","code":"promised_to_another"}`
  })
}

// ## What README.md says that a reader can learn

test "ids count everyone's requests and loans" {
  with_server(() => {
    library = small_library()
    _ = (library.elle.ask_for(library.book_id, "smj"), library.elle.borrow(library.copy_id))
    expect library.niila.ask_for(library.book_id, "sma") == 2
    expect library.niila.borrow(add_copy(library.book_id, "sma", "P2")) == 2
  })
}

test "a reader who tries out stays can find the visit at which a copy is due back" {
  with_server(() => {
    library = small_library()
    (niila, _) = (library.niila, library.publish_weekly())
    library.elle.stay_at([(library.inland, 11, 30)])
    (loan, id) = (library.elle.borrow(library.copy_id), niila.ask_for(library.book_id))
    niila.stay_at([(library.inland, 0, 30)])
    expect niila.client.get("/requests/{id}").json_at("pickup")
      == library.elle.client.get("/loans/{loan}").json_at("due")
  })
}
