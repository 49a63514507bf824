import keys { KeyChecks }
import server/access_test { Customer }
import server/scenarios
import ./scenes {
  add_book, add_copy, add_reader, add_stop, librarian, publish, test_keys, with_server,
}

with scenarios
with Keys, KeyChecks = test_keys()

fn with_timetable(scene: fn()) {
  with_server(() => {
    stop = add_stop("Máze")
    _ = publish([(stop, 1), (stop, 8)])
    scene()
  })
}

fn set_up_reader(name: Str) -> Customer {
  (reader, book_id) = (add_reader(name), add_book("Poems"))
  reader.stay_at([(1, 0, 30)])
  _ = publish([(1, 19 + book_id)])  // Each trip needs a day of its own.
  for language in ["sme", "sma"] {
    _ = reader.borrow(add_copy(book_id, language, "{language}{book_id}"))
    _ = reader.ask_for(book_id, language)
  }

  for list in ["/loans", "/requests"] {
    _ = reader.client.get("{list}?after={reader.client.get("{list}?limit=1").text_at("next")}")
  }

  Customer {
    people: [reader.client],
    staff: [librarian()],
    staff_only: [
      "/accounts/*",
      "POST /stops",
      "POST /trips/*",
      "POST /visits/*",
      "POST /books/*",
      "POST /copies/*",
      "POST /loans",
      "POST /loans/:id/return",
      "/trips/:id/packing-list",
      "PUT /policy",
    ],
  }
}

// This finds each route by itself, including any that are added later.
test "each route keeps readers apart" {
  set_time_limit(5m)
  access_test.run(with_timetable, set_up_reader, [
    :shared("GET /stops"),
    :shared("GET /trips"),
    :shared("GET /trips/:id"),
    :shared("GET /visits"),
    :shared("GET /books"),
    :shared("GET /books/:id"),
    :shared("GET /copies"),
    :shared("GET /policy"),
    :shared_input("POST /readers/:reader_id/requests", "book_id"),
  ])
}
