import keys { KeyChecks }
import tasks
import server/scenarios { TestClient }
import ./calendar { date_of }
import ./scenes { go_to, librarian, publish, small_library, take_back, test_keys, with_server }
import ./season { Season, trip_a, trip_b }
import ./shown

with scenarios
with Keys, KeyChecks = test_keys()

test "a book is due when the bus reaches its reader's next stop, and overdue the day after" {
  with_server(() => {
    library = small_library()
    (elle, inland, coast) = (library.elle, library.inland, library.coast)
    elle.stay_at([(inland, 0, 9), (coast, 10, 30)])
    _ = publish([(coast, 2), (inland, 15), (coast, 16)])
    id = elle.borrow(library.copy_id)
    expect shown.loan(id, to: elle) == "due on 16"

    go_to(16, 23h + 59m)
    expect shown.loan(id, to: elle) == "due on 16"
    expect librarian().get("/loans?status=overdue").int_at("items.size") == 0
    expect librarian().get("/loans?status=due").int_at("items.size") == 1

    go_to(17, 1m)
    expect shown.loan(id, to: elle) == "overdue on 16"
    expect librarian().get("/loans?status=overdue").int_at("items.0.id") == id
    expect library.niila.client.get("/loans").int_at("items.size") == 0

    take_back(id)
    expect shown.loan(id, to: elle) == "returned on 16"
    expect librarian().get("/loans?status=overdue").int_at("items.size") == 0
  })
}

test "a book has no due date while no visit reaches its reader" {
  with_server(() => {
    library = small_library()
    _ = publish([(library.coast, 2)])
    id = library.elle.borrow(library.copy_id)
    go_to(26)
    expect shown.loan(id, to: library.elle) == "unscheduled"
    expect librarian().get("/loans?status=unscheduled").int_at("items.size") == 1
  })
}

test "when a copy is lent to two readers at once, only one gets it" {
  with_server(() => {
    library = small_library()
    readers = [library.elle, library.niila]
    statuses = tasks.map_index(2, i => readers[i].try_borrow(library.copy_id).status())
    expect statuses.sorted() == [201, 409]
  })
}

test "a retry gets the first reply, even if that was lost" {
  set_time_limit(120s)
  with_server(() => {
    _ = small_library()
    (desk, body) = (librarian().with_header("idempotency-key", "k"), `{"reader_id":2,"copy_id":1}`)
    _ = simulate(only: [:lost_reply], () => desk.post("/loans", body))
    expect desk.post("/loans", body).status() == 201
    expect librarian().get("/loans").int_at("items.size") == 1
  })
}

test "a return that's recorded again keeps its day, and doesn't put the copy on the bus" {
  with_server(() => {
    library = season.begin_with_day_trips()
    id = library.lend_to_elle()
    take_back(id)
    go_to(7, 12h)
    again = librarian().post("/loans/{id}/return", "")
    expect again.status() == 200 and again.text_at("returned_on") == date_of(0).text()
    expect shown.request(library.niila.ask_for(library.book_id)) == "promised from 28 to 49"
    expect shown.list(trip_a) == "" and shown.list(trip_b) == "pack B-001 niila 28"
  })
}

fn listed_ids(client: TestClient, path: Str) -> List<Int> {
  page = client.get(path)
  List.filled_by(page.int_at("items.size"), at => page.int_at("items.{at}.id"))
}

test "lists are filtered by copy, status and reader, and a reader's have only their own rows" {
  with_server(() => {
    Season { elle, niila, book_id, copy_id } = season.begin_with_day_trips()
    hers = elle.borrow(copy_id)
    take_back(hers)
    (his, her_request) = (niila.borrow(copy_id), elle.ask_for(book_id))

    expect listed_ids(librarian(), "/loans?copy_id={copy_id}") == [his, hers]
    expect listed_ids(librarian(), "/loans?status=returned") == [hers]
    expect listed_ids(librarian(), "/loans?reader_id={elle.id}") == [hers]
    expect listed_ids(librarian(), "/requests?reader_id={elle.id}") == [her_request]

    expect listed_ids(niila.client, "/loans?copy_id={copy_id}") == [his]
    expect listed_ids(niila.client, "/loans?reader_id={elle.id}").is_empty()
    expect listed_ids(niila.client, "/requests?reader_id={elle.id}").is_empty()
  })
}
