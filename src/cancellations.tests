import keys { KeyChecks }
import tasks
import server/scenarios { becomes_true }
import ./calendar { date_of }
import ./scenes { cancel, go_to, librarian, publish, small_library, test_keys, with_server }
import ./season
import ./shown

with scenarios
with Keys, KeyChecks = test_keys()

test "a cancellation only postpones a due date, whatever is published afterward" {
  with_server(() => {
    library = small_library()
    (elle, inland) = (library.elle, library.inland)
    (first, second) = (publish([(inland, 8)]), publish([(inland, 15)]))
    id = elle.borrow(library.copy_id)
    _ = cancel(first.visits[0])
    expect shown.loan(id, to: elle) == "due on 15"

    _ = cancel(second.visits[0])
    _ = publish([(inland, 11)])
    expect shown.loan(id, to: elle) == "unscheduled"

    _ = publish([(inland, 15)])
    expect shown.loan(id, to: elle) == "due on 15"
  })
}

test "a book stops being overdue when its visit turns out not to have happened" {
  with_server(() => {
    library = small_library()
    trip = publish([(library.inland, 8), (library.inland, 10), (library.inland, 15)])
    id = library.elle.borrow(library.copy_id)
    go_to(10)
    expect shown.loan(id, to: library.elle) == "overdue on 8"
    _ = cancel(trip.visits[0])
    expect shown.loan(id, to: library.elle) == "due on 15"
  })
}

test "a due date follows a reader who moves, but never to an earlier day" {
  with_server(() => {
    library = small_library()
    _ = publish([(library.coast, 4), (library.inland, 8), (library.coast, 19)])
    id = library.elle.borrow(library.copy_id)
    library.elle.stay_at([(library.coast, 1, 30)])
    expect shown.loan(id, to: library.elle) == "due on 19"
  })
}

test "a trip is canceled whole, or from some day on" {
  with_server(() => {
    library = small_library()
    trip = publish([(library.coast, 4), (library.inland, 5), (library.coast, 6)])
    expect librarian().post("/trips/{trip.id}/cancel", `{"form":"2027-03-06"}`).status() == 400
    expect librarian()
        .post("/trips/{trip.id}/cancel", `{"from":"2027-03-06"}`)
        .int_at("visits.size")
      == 2
    expect librarian().get("/trips/{trip.id}").json_at("visits.0.is_canceled") == "false"
    expect librarian().post("/trips/{trip.id}/cancel", `{}`).int_at("visits.size") == 3
  })
}

test "canceling a trip from after its last day cancels nothing" {
  with_server(() => {
    _ = season.begin_with_day_trips()
    reply =
      librarian().post("/trips/1/cancel", json.object().put("from", date_of(8).text()).finish())
    expect reply.status() == 200 and reply.body == `{"visits":[],"delayed_requests":[]}`
  })
}

test "a loan that races a cancellation isn't left due at the canceled visit" {
  with_server(() => {
    library = small_library()
    trip = publish([(library.inland, 8), (library.inland, 15)])
    lender = each(0, 1)
    _ = tasks.map_index(2, i => {
      if i == lender { library.elle.try_borrow(library.copy_id) } else { cancel(trip.visits[0]) }
    })

    expect shown.loan(1, to: library.elle) == "due on 15"
  })
}

test "a cancellation reports each request that it delays, until the delay is over" {
  with_server(() => {
    library = small_library()
    (elle, niila, trips) = (library.elle, library.niila, library.publish_weekly())
    _ = scenes.add_copy(library.book_id, "sma", "P2")
    (first, second) = (elle.ask_for(library.book_id), niila.ask_for(library.book_id))
    unaffected = niila.ask_for(library.book_id, "sma")

    delayed = json.decode<Cancellation>(cancel(trips[0].visits[0]).body).delayed_requests
    expect delayed.map(request => (request.id, request.pickup?.id))
      == [(first, some(trips[1].visits[0])), (second, some(trips[2].visits[1]))]
    expect time.date(delayed[1].delayed_by[0].promised_for) == date_of(9)
    expect cancel(trips[0].visits[0]).int_at("delayed_requests.size") == 2
    expect niila.client.get("/requests?delayed=true").int_at("items.size") == 1
    expect niila.client.get("/requests?delayed=false").int_at("items.0.id") == unaffected

    _ = publish([(library.inland, 1)])
    expect librarian().get("/requests?delayed=true").int_at("items.size") == 0
  })
}

test "canceling a return visit delays the next reader, even if it's recorded days later" {
  with_server(() => {
    library = small_library()
    (niila, trips) = (library.niila, library.publish_weekly())
    (_, id) = (library.elle.borrow(library.copy_id), niila.ask_for(library.book_id))
    if each(false, true) {
      go_to(4)
      expect becomes_true(16m, () => shown.request(id, to: niila) == "waiting")
      expect librarian().get("/requests?delayed=true").int_at("items.size") == 0
    }

    expect cancel(trips[0].visits[0]).int_at("delayed_requests.0.id") == id
    expect shown.request(id, to: niila) == "promised from 9 to 16"
  })
}

test "a cancellation that keeps the bus home can delay a request, by reopening the packing" {
  with_server(() => {
    library = small_library()
    (elle, niila, trips) = (library.elle, library.niila, library.publish_weekly())
    niila.stay_at([(library.coast, 0, 2)])
    go_to(1, 8h)
    (older, newer) = (niila.ask_for(library.book_id), elle.ask_for(library.book_id))
    expect shown.request(older, to: niila) == "waiting"
      and shown.request(newer, to: elle) == "promised from 8 to 15"

    delayed = json.decode<Cancellation>(cancel(trips[0].visits[0]).body).delayed_requests
    expect shown.request(older, to: niila) == "promised from 2"
      and shown.request(newer, to: elle) == "waiting"
    expect delayed.map(request => request.id) == [newer]
  })
}

test "a cancellation at midnight reports a request that has just moved to that visit" {
  with_server(() => {
    library = small_library()
    (trips, id) = (library.publish_weekly(), library.elle.ask_for(library.book_id))
    scenes.go_to_midnight(2)
    expect cancel(trips[1].visits[0]).int_at("delayed_requests.size") == 1
    expect shown.request(id, to: library.elle) == "promised from 15 to 22"
  })
}
