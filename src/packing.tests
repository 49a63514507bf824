import keys { KeyChecks }
import server/scenarios
import ./scenes { cancel, librarian, small_library, test_keys, with_server }

with scenarios
with Keys, KeyChecks = test_keys()

fn list_for(trip_id: Int) -> Text {
  list = json.decode<PackingList>(librarian().get("/trips/{trip_id}/packing-list").body)
  list.lines.map(line => "{line.action.name} {line.barcode} {line.reader} {line.stop}").join(", ")
}

test "a copy is packed once, and then passed on along the way" {
  with_server(() => {
    library = small_library()
    trips = library.publish_weekly()
    _ = (library.elle.ask_for(library.book_id), library.niila.ask_for(library.book_id))
    expect list_for(trips[0].id) == "pack P1 elle Máze"
    expect list_for(trips[1].id) == "collect P1 elle Máze, pass_on P1 niila Návuotna"
    expect list_for(trips[2].id) == "collect P1 niila Návuotna"
    expect library.elle.client.get("/trips/{trips[0].id}/packing-list").status() == 403

    _ = cancel(trips[0].visits[0])
    expect list_for(trips[0].id) == ""
    expect list_for(trips[1].id) == "pack P1 elle Máze"
  })
}

test "a copy on loan can pass between two readers at one visit" {
  with_server(() => {
    library = small_library()
    trips = library.publish_weekly()
    library.niila.stay_at([(library.inland, 1, 31)])
    _ = (library.niila.borrow(library.copy_id), library.elle.ask_for(library.book_id))
    expect list_for(trips[0].id) == "collect P1 niila Máze, pass_on P1 elle Máze"
  })
}
