import keys { KeyChecks }
import server/scenarios { becomes_true }
import ./calendar { date_of }
import ./scenes {
  Published, SmallLibrary, add_book, add_copy, cancel, go_to, librarian, publish_at, small_library,
  take_back, test_keys, try_add_visit, with_server, with_upgraded_server,
}
import ./season { guovdageaidnu, maze, trip_a, trip_b, trip_c, trip_d }
import ./shown

with scenarios
with Keys, KeyChecks = test_keys()

test "a copy is packed once, and then passed on along the way" {
  with_server(() => {
    library = small_library()
    trips = library.publish_weekly()
    _ = (library.elle.ask_for(library.book_id), library.niila.ask_for(library.book_id))
    expect shown.list(trips[0].id, by: :stop) == "pack P1 elle Máze"
    expect shown.list(trips[1].id, by: :stop) == "collect P1 elle Máze, pass_on P1 niila Návuotna"
    expect shown.list(trips[2].id, by: :stop) == "collect P1 niila Návuotna"
    expect library.elle.client.get("/trips/{trips[0].id}/packing-list").status() == 403

    _ = cancel(trips[0].visits[0])
    expect shown.list(trips[0].id, by: :stop) == ""
    expect shown.list(trips[1].id, by: :stop) == "pack P1 elle Máze"
  })
}

test "a copy on loan can pass between two readers at one visit" {
  with_server(() => {
    library = small_library()
    trips = library.publish_weekly()
    library.niila.stay_at([(library.inland, 0, 30)])
    _ = (library.niila.borrow(library.copy_id), library.elle.ask_for(library.book_id))
    expect shown.list(trips[0].id, by: :stop) == "collect P1 niila Máze, pass_on P1 elle Máze"
  })
}

// ## Returns that have been recorded
// Trip A is on day 7 and trip B on day 21. Both are inland at 10:30 and at the coast at 14:00.

fn SmallLibrary.publish_a_and_b(self) -> (Published, Published) {
  trips = [7, 21].map(day => publish_at([(@inland, day, "10:30"), (@coast, day, "14:00")]))
  (trips[0], trips[1])
}

// Returns Elle's loan.
fn SmallLibrary.lend_to_elle_before_niila(self) -> Int {
  loan = @elle.borrow(@copy_id)
  _ = @niila.ask_for(@book_id)
  loan
}

test "a copy is still passed on once its return is recorded" {
  with_server(() => {
    library = small_library()
    (a, _) = library.publish_a_and_b()
    loan = library.lend_to_elle_before_niila()
    expect shown.list(a.id, by: :time) == "collect P1 elle 10:30, pass_on P1 niila 14:00"

    go_to(7, 10h + 35m)
    take_back(loan)
    expect shown.list(a.id, by: :time) == "pass_on P1 niila 14:00"
    go_to(7, 11h)  // This restarts the server.
    expect shown.list(a.id, by: :time) == "pass_on P1 niila 14:00"
  })
}

test "a copy is passed on at the visit where its return was recorded" {
  with_server(() => {
    library = small_library()
    (a, _) = library.publish_a_and_b()
    library.niila.stay_at([(library.inland, 0, 30)])
    loan = library.lend_to_elle_before_niila()
    go_to(7, 10h + 35m)
    take_back(loan)
    expect shown.list(a.id, by: :time) == "pass_on P1 niila 10:30"
  })
}

test "a copy that's returned between trips is packed" {
  with_server(() => {
    library = small_library()
    (a, _) = library.publish_a_and_b()
    loan = library.lend_to_elle_before_niila()
    go_to(5)
    take_back(loan)
    expect shown.list(a.id, by: :time) == "pack P1 niila 14:00"
    go_to(7, 10h + 35m)
    expect shown.list(a.id, by: :time) == "pack P1 niila 14:00"
  })
}

test "an overdue copy is passed on by the trip that collects it" {
  with_server(() => {
    library = small_library()
    (a, _) = library.publish_a_and_b()
    _ = publish_at([(library.inland, 3, "10:30")])
    (loan, request) = (library.elle.borrow(library.copy_id), library.niila.ask_for(library.book_id))
    go_to(7)
    expect shown.loan(loan, to: library.elle) == "overdue on 3"
    expect becomes_true(16m, () => shown.request(request, to: library.niila) == "waiting")

    go_to(7, 10h + 35m)
    take_back(loan)
    expect shown.list(a.id, by: :time) == "pass_on P1 niila 14:00"
  })
}

test "a copy that's returned early is passed on by the trip that collects it" {
  with_server(() => {
    library = small_library()
    (a, _) = library.publish_a_and_b()
    library.elle.stay_at([(library.inland, 8, 30)])
    loan = library.lend_to_elle_before_niila()
    expect shown.loan(loan, to: library.elle) == "due on 21"
    go_to(7, 10h + 35m)
    take_back(loan)
    expect shown.list(a.id, by: :time) == "pass_on P1 niila 14:00"
  })
}

test "a copy from the shelf is packed, beside one that was collected" {
  with_server(() => {
    library = small_library()
    (a, _) = library.publish_a_and_b()
    (loan, stories) = (library.lend_to_elle_before_niila(), add_book("Stories"))
    _ = (add_copy(stories, "sme", "S1"), library.niila.ask_for(stories))
    go_to(7, 10h + 35m)
    take_back(loan)
    expect shown.list(a.id, by: :time) == "pass_on P1 niila 14:00, pack S1 niila 14:00"
  })
}

test "a copy that was collected on an earlier trip is packed" {
  with_server(() => {
    library = small_library()
    (_, b) = library.publish_a_and_b()
    loan = library.lend_to_elle_before_niila()
    go_to(7, 10h + 35m)
    take_back(loan)
    go_to(8, 12h)
    expect becomes_true(16m, () => shown.list(b.id, by: :time) == "pack P1 niila 14:00")
    go_to(21)
    expect shown.list(b.id, by: :time) == "pack P1 niila 14:00"
  })
}

test "a copy is packed, lent, collected and passed on in one trip" {
  with_server(() => {
    library = small_library()
    (inland, coast) = (library.inland, library.coast)
    a = publish_at([(inland, 7, "10:30"), (inland, 8, "10:30"), (coast, 8, "14:00")])
    _ = publish_at([(inland, 21, "10:30"), (coast, 21, "14:00")])
    _ = (library.elle.ask_for(library.book_id), library.niila.ask_for(library.book_id))
    expect shown.list(a.id, by: :time)
      == "pack P1 elle 10:30, collect P1 elle 10:30, pass_on P1 niila 14:00"

    go_to(7, 10h + 35m)
    loan = library.elle.borrow(library.copy_id)
    expect shown.list(a.id, by: :time) == "collect P1 elle 10:30, pass_on P1 niila 14:00"
    go_to(8, 10h + 35m)
    take_back(loan)
    expect shown.list(a.id, by: :time) == "pass_on P1 niila 14:00"
  })
}

test "a copy that's back at the library is packed, though the trip then leaves on that day" {
  with_server(() => {
    library = small_library()
    (a, _) = library.publish_a_and_b()
    loan = library.lend_to_elle_before_niila()
    go_to(6)
    take_back(loan)
    expect try_add_visit(a.id, (library.inland, 6, "16:00")).status() == 201
    expect shown.list(a.id, by: :time) == "pack P1 niila 14:00"
  })
}

test "a collected copy is passed on whatever is canceled, unless the bus hadn't left" {
  with_server(() => {
    library = small_library()
    (inland, coast) = (library.inland, library.coast)
    a = publish_at([(inland, 7, "10:30"), (inland, 7, "12:00"), (coast, 8, "14:00")])
    loan = library.lend_to_elle_before_niila()
    go_to(7)
    take_back(loan)
    _ = cancel(a.visits[0])
    expect shown.list(a.id, by: :time) == "pass_on P1 niila 14:00"
    _ = cancel(a.visits[1])
    expect shown.list(a.id, by: :time) == "pack P1 niila 14:00"
  })
}

test "only a copy's latest return says where it is" {
  with_server(() => {
    library = small_library()
    a = publish_at([(library.inland, 7, "10:30"), (library.coast, 8, "14:00")])
    go_to(7)
    take_back(library.elle.borrow(library.copy_id))
    _ = cancel(a.visits[0])
    take_back(library.lend_to_elle_before_niila())
    expect try_add_visit(a.id, (library.inland, 7, "16:00")).status() == 201
    expect shown.list(a.id, by: :time) == "pack P1 niila 14:00"
  })
}

test "returns that were recorded before an upgrade count too" {
  // The trip is under way. P1 came back today, and P2 the day before it left.
  old_rows: sql.Sql = """
    insert into account (name, role) values ('elle', 'reader'), ('niila', 'reader');
    insert into stop (name) values ('Máze');
    insert into stay values (3, 1, '2027-03-01', null);
    insert into trip (name) values ('Round');
    insert into visit (trip_id, stop_id, date, time, arrives_at)
      values (1, 1, '2027-03-01', '14:00', '2027-03-01T13:00Z');
    insert into book (title) values ('Poems');
    insert into book_copy (book_id, language, barcode, aboard_trip_id)
      values (1, 'sme', 'P1', 1), (1, 'sma', 'P2', 1);
    insert into loan (reader_id, copy_id, lent_on, due_visit_id, earliest_due, returned_on) values
      (2, 1, '2027-02-01', 1, '2027-03-01', '2027-03-01'),
      (2, 2, '2027-02-01', 1, '2027-03-01', '2027-02-28');
    insert into request (reader_id, book_id, language, requested_on)
      values (3, 1, 'sme', '2027-02-02'), (3, 1, 'sma', '2027-02-02');
    insert into promise values
      (1, 1, 1, 'sme', 1, null, '2027-03-01T13:00Z', null),
      (2, 2, 1, 'sma', 1, null, '2027-03-01T13:00Z', null)
    """
  with_upgraded_server(before: "add column returned_on_trip_id", old_rows, () => {
    expect shown.list(1, by: :time) == "pass_on P1 niila 14:00, pack P2 niila 14:00"
  })
}

// ## Trips that have ended
// Trip A is inland on day 1, and trip B at the coast on day 15. Every visit is at 16:00. Elle
// has the only copy, and Niila has requested it.

data TwoTrips { library: SmallLibrary, a: Published, b: Published, loan: Int, request: Int }

fn two_trips() -> TwoTrips {
  library = small_library()
  (a, b) = (publish_at([(library.inland, 1, "16:00")]), publish_at([(library.coast, 15, "16:00")]))
  (loan, request) = (library.elle.borrow(library.copy_id), library.niila.ask_for(library.book_id))
  TwoTrips { library, a, b, loan, request }
}

fn take_back_on_a(loan: Int) {
  go_to(1, 16h + 5m)
  take_back(loan)
}

test "a trip that has ended takes no visit, so its returns are packed for a new one" {
  with_server(() => {
    TwoTrips { library, a, b, loan, request } = two_trips()
    take_back_on_a(loan)
    go_to(6)
    refused = try_add_visit(a.id, (library.coast, 8, "16:00"))
    expect refused.status() == 409 and refused.text_at("code") == "trip_ended"
    expect refused.text_at("error").contains("publish a new trip")
    expect librarian().get("/trips/{a.id}").int_at("visits.size") == 1
    expect shown.list(a.id, by: :stop) == ""
      and shown.list(b.id, by: :stop) == "pack P1 niila Návuotna"

    c = publish_at([(library.coast, 8, "16:00")])
    expect shown.request(request, to: library.niila) == "promised from 8 to 15"
    expect librarian().get("/requests/{request}").text_at("due.date") == date_of(15).text()
    expect shown.list(c.id, by: :stop) == "pack P1 niila Návuotna"
    expect shown.list(b.id, by: :stop) == "collect P1 niila Návuotna"
  })
}

test "a trip hasn't ended until its last day has, in the library's time zone" {
  with_server(() => {
    TwoTrips { library, a, loan, .. } = two_trips()
    take_back_on_a(loan)
    if each(true, false) {
      go_to(1, 23h + 59m)
      expect try_add_visit(a.id, (library.coast, 2, "16:00")).status() == 201
      expect shown.list(a.id, by: :stop) == "pass_on P1 niila Návuotna"
    } else {
      go_to(2, 1m)  // In UTC, it's still day 1.
      expect try_add_visit(a.id, (library.coast, 2, "16:00")).text_at("code") == "trip_ended"
    }
  })
}

test "a trip hasn't ended until the day of its canceled last visit has" {
  with_server(() => {
    TwoTrips { library, a, loan, request, .. } = two_trips()
    last = try_add_visit(a.id, (library.coast, 2, "16:00")).int_at("visits.1.id")
    take_back_on_a(loan)
    go_to(2, 12h)
    _ = cancel(last)
    if each(true, false) {
      expect try_add_visit(a.id, (library.coast, 3, "16:00")).status() == 201
      expect shown.list(a.id, by: :stop) == "pass_on P1 niila Návuotna"
      expect shown.request(request, to: library.niila) == "promised from 3 to 15"
    } else {
      go_to(3, 8h)
      expect try_add_visit(a.id, (library.coast, 3, "16:00")).text_at("code") == "trip_ended"
      expect shown.request(request, to: library.niila) == "promised from 15"
    }
  })
}

test "a trip that never left hasn't ended" {
  with_server(() => {
    TwoTrips { library, a, loan, request, .. } = two_trips()
    _ = cancel(a.visits[0])
    go_to(6)
    expect try_add_visit(a.id, (library.inland, 8, "16:00")).status() == 201
    expect shown.loan(loan, to: library.elle) == "due on 8"
    expect shown.request(request, to: library.niila) == "promised from 15"
  })
}

test "a trip that's all canceled afterward hasn't ended, and packs what was returned" {
  with_server(() => {
    TwoTrips { library, a, loan, .. } = two_trips()
    take_back_on_a(loan)
    go_to(6)
    _ = cancel(a.visits[0])
    expect try_add_visit(a.id, (library.coast, 8, "16:00")).status() == 201
    expect shown.list(a.id, by: :stop) == "pack P1 niila Návuotna"
  })
}

// ## Overdue books
// season.tests describes the trips and the readers.

test "an overdue book is listed at its borrower's next visit, until it's renewed" {
  with_server(() => {
    library = season.begin_with_two_day_trips()
    loan = library.lend_to_elle()
    go_to(7, 23h + 59m)
    expect shown.list(trip_a) == "collect B-001 elle 7"
    go_to(8, 12h)
    expect shown.list(trip_a) == "collect B-001 elle 7, overdue B-001 elle 8"
    expect shown.list(trip_b) == ""
    go_to(9, 12h)
    expect shown.list(trip_a) == "collect B-001 elle 7"
    expect shown.list(trip_b) == "overdue B-001 elle 28"

    go_to(28, 12h)
    expect library.elle.try_renew(loan).text_at("code") == "overdue"
    expect librarian().post("/loans/{loan}/renew", "").text_at("status") == "due"
    expect shown.list(trip_a) == "" and shown.list(trip_b) == ""
    expect shown.list(trip_c) == "collect B-001 elle 49"
  })
}

test "an overdue line follows cancellations and stays, and needs a next visit" {
  with_server(() => {
    library = season.begin_with_two_day_trips()
    _ = library.lend_to_elle()
    go_to(8, 23h + 59m)  // A visit is the next one until its day ends.
    expect shown.list(trip_a) == "collect B-001 elle 7, overdue B-001 elle 8"
    season.cancel_maze_on(8)
    expect shown.list(trip_a) == "collect B-001 elle 7"
      and shown.list(trip_b) == "overdue B-001 elle 28"

    library.elle.stay_from(guovdageaidnu, 30)
    expect shown.list(trip_b) == ""
      and shown.list(trip_c, by: :stop) == "overdue B-001 elle Guovdageaidnu"
    library.elle.stay_at([])
    lists = [trip_a, trip_b, trip_c, trip_d].map(id => shown.list(id))
    expect lists.join("") == "collect B-001 elle 7"
  })
}

test "an overdue line goes when the book is returned or its visit canceled, but not if it's retired" {
  with_server(() => {
    library = season.begin_with_two_day_trips()
    loan = library.lend_to_elle()
    go_to(9, 12h)
    expect librarian().post("/copies/{library.copy_id}/retire", "").status() == 200
    expect shown.list(trip_b) == "overdue B-001 elle 28"
    if each(true, false) {
      take_back(loan)
      expect shown.list(trip_b) == ""
    } else {
      _ = cancel(librarian().get("/loans/{loan}").int_at("due.id"))
      expect shown.list(trip_b) == "collect B-001 elle 28"
    }
  })
}

test "overdue lines sort among a visit's returns, and their copies are promised to nobody" {
  with_server(() => {
    library = season.begin_with_two_day_trips()
    (elle, niila, stories) = (library.elle, library.niila, add_book("Stories"))
    (loan, _) = (library.lend_to_elle(), elle.borrow(add_copy(stories, "sma", "B-003")))
    go_to(9, 12h)
    niila.stay_from(maze, 0)
    _ = niila.borrow(add_copy(stories, "smj", "B-002"))
    _ = (add_copy(stories, "sme", "A-001"), niila.ask_for(stories))
    expect shown.request(niila.ask_for(library.book_id)) == "waiting"
    others = "collect B-002 niila 28, overdue B-003 elle 28, pack A-001 niila 28"
    expect shown.list(trip_b) == "overdue B-001 elle 28, {others}"

    go_to(28, 12h)
    take_back(loan)
    expect shown.list(trip_b) == "{others}, pass_on B-001 niila 28"
  })
}
