import keys { KeyChecks }
import server/scenarios
import ./calendar { date_of }
import ./scenes { add_book, cancel, librarian, small_library, test_keys, with_server }

with scenarios
with Keys, KeyChecks = test_keys()

test "a loan fulfills its reader's request for that language, and no other" {
  with_server(() => {
    library = small_library()
    (elle, niila, book_id) = (library.elle, library.niila, library.book_id)
    (north, lule, other) =
      (elle.ask_for(book_id), elle.ask_for(book_id, "smj"), niila.ask_for(book_id))
    loan_id = elle.borrow(library.copy_id)
    expect elle.client.get("/requests/{north}").int_at("loan_id") == loan_id
    expect elle.client.get("/requests/{lule}").text_at("status") == "waiting"
    expect niila.client.get("/requests/{other}").text_at("status") == "waiting"
    expect elle.withdraw(north).text_at("code") == "fulfilled"
    expect librarian().get("/requests?status=waiting").int_at("items.size") == 2
  })
}

test "a reader asks for an edition once, and only they can withdraw that" {
  with_server(() => {
    library = small_library()
    id = library.elle.ask_for(library.book_id)
    expect library.elle.try_ask_for(library.book_id).text_at("code") == "already_requested"
    expect library.elle.try_ask_for(99).text_at("code") == "unknown_book"
    expect library.niila.withdraw(id).status() == 404
    expect library.elle.withdraw(id).status() == 204
    expect library.elle.try_ask_for(library.book_id).status() == 201
  })
}

test "a reader has a quota of open requests" {
  set_time_limit(120s)
  with_server(() => {
    library = small_library()
    for _ in 0..100 { _ = library.elle.ask_for(add_book("Tales")) }
    expect library.elle.try_ask_for(library.book_id).text_at("code") == "too_many_requests"
  })
}

test "a reader may make 1,000 changes in a day, and no more" {
  set_time_limit(120s)
  with_server(() => {
    library = small_library()  // Here Elle makes her first.
    (elle, book_id) = (library.elle, library.book_id)
    for _ in 2..1000 { expect elle.try_ask_for(book_id, "smi").status() == 400 }
    id = elle.ask_for(book_id)
    loan = elle.borrow(scenes.add_copy(book_id, "smj", "P2"))

    expect elle.try_stay_at([]).status() == 429
    expect elle.try_ask_for(book_id, "sma").status() == 429
    expect elle.withdraw(id).status() == 429
    expect elle.try_renew(loan).status() == 429

    expect elle.client.get("/readers/{elle.id}/next-visit").status() == 200
    expect librarian().delete("/readers/{elle.id}/requests/{id}").status() == 204
    expect library.niila.try_ask_for(book_id).status() == 201
    scenarios.wait(24h)
    expect elle.try_stay_at([]).status() == 200
  })
}

test "a librarian may make any number of changes for readers" {
  set_time_limit(120s)
  with_server(() => {
    path = "/readers/{scenes.add_reader("elle").id}/stays"
    for _ in 0..1000 { expect librarian().put(path, `{}`).status() == 400 }
    expect librarian().put(path, `{"stays":[]}`).status() == 200
  })
}

test "a request's due date moves either way with its pickup" {
  with_server(() => {
    library = small_library()
    trips = library.publish_weekly()
    _ = library.elle.ask_for(library.book_id)
    path = "/requests/{library.niila.ask_for(library.book_id)}"
    expect librarian().get(path).text_at("due.date") == date_of(16).text()
    _ = cancel(trips[0].visits[0])
    expect librarian().get(path).text_at("due.date") == date_of(23).text()

    // Elle now has to wait so long that Niila can go first.
    _ = cancel(trips[1].visits[0])
    expect librarian().get(path).text_at("due.date") == date_of(9).text()
  })
}
