import keys { KeyChecks }
import server/scenarios
import ./scenes { add_book, librarian, small_library, test_keys, with_server }

with scenarios
with Keys, KeyChecks = test_keys()

test "a loan fulfills its reader's request for that language, and no other" {
  with_server(() => {
    library = small_library()
    (elle, niila, book_id) = (library.elle, library.niila, library.book_id)
    (north, lule, other) =
      (elle.ask_for(book_id), elle.ask_for(book_id, "smj"), niila.ask_for(book_id))
    loan_id = elle.borrow(library.copy_id)
    expect elle.client.get("/requests/{north}").int_at("loan_id") == loan_id
    expect elle.client.get("/requests/{lule}").text_at("status") == "waiting"
    expect niila.client.get("/requests/{other}").text_at("status") == "waiting"
    expect elle.withdraw(north).text_at("code") == "fulfilled"
    expect librarian().get("/requests?status=waiting").int_at("items.size") == 2
  })
}

test "a reader asks for an edition once, and only they can withdraw that" {
  with_server(() => {
    library = small_library()
    id = library.elle.ask_for(library.book_id)
    expect library.elle.try_ask_for(library.book_id).text_at("code") == "already_requested"
    expect library.elle.try_ask_for(99).text_at("code") == "unknown_book"
    expect library.niila.withdraw(id).status() == 404
    expect library.elle.withdraw(id).status() == 204
    expect library.elle.try_ask_for(library.book_id).status() == 201
  })
}

test "a reader has a quota of open requests" {
  set_time_limit(120s)
  with_server(() => {
    library = small_library()
    for _ in 0..100 { _ = library.elle.ask_for(add_book("Tales")) }
    expect library.elle.try_ask_for(library.book_id).text_at("code") == "too_many_requests"
  })
}
