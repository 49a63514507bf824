import keys { KeyChecks }
import sql
import tasks
import server/scenarios { becomes_true, wait }
import ./calendar { date_of }
import ./scenes {
  add_copy, cancel, go_to, librarian, publish, small_library, take_back, test_keys, with_server,
}
import ./shown

with scenarios
with Keys, KeyChecks = test_keys()

test "a scarce copy passes from one reader to the next" {
  with_server(() => {
    library = small_library()
    (elle, niila) = (library.elle, library.niila)
    (first, second) = (elle.ask_for(library.book_id), niila.ask_for(library.book_id))
    expect shown.request(first, to: elle) == "waiting"

    _ = library.publish_weekly()
    expect shown.request(first, to: elle) == "promised from 1 to 8"
    expect shown.request(second, to: niila) == "promised from 9 to 16"

    go_to(1)
    expect niila.try_borrow(library.copy_id).text_at("code") == "promised_to_another"
    loan = elle.borrow(library.copy_id)
    go_to(8, 10h + 5m)
    take_back(loan)
    expect shown.request(second, to: niila) == "promised from 9 to 16"

    go_to(9)
    expect shown.loan(niila.borrow(library.copy_id), to: niila) == "due on 16"
    expect shown.request(second, to: niila) == "fulfilled"
  })
}

test "promises follow new copies, changes of stop and withdrawals" {
  with_server(() => {
    library = small_library()
    (elle, niila, _) = (library.elle, library.niila, library.publish_weekly())
    south = niila.ask_for(library.book_id, "sma")
    expect shown.request(south, to: niila) == "waiting"
    copy_id = add_copy(library.book_id, "sma", "P2")
    expect niila.client.get("/requests/{south}").int_at("copy_id") == copy_id

    (first, second) = (elle.ask_for(library.book_id), niila.ask_for(library.book_id))
    expect elle.withdraw(first).status() == 204
    expect shown.request(second, to: niila) == "promised from 2 to 9"
    niila.stay_at([(library.inland, 11, 30)])
    expect shown.request(second, to: niila) == "promised from 15 to 22"
  })
}

test "readers who ask at once are promised different turns" {
  with_server(() => {
    library = small_library()
    (readers, _) = ([library.elle, library.niila], library.publish_weekly())
    library.niila.stay_at([(library.inland, 0, 30)])
    dates = tasks.map_index(2, i => readers[i].try_ask_for(library.book_id).text_at("pickup.date"))
    expect dates.sorted() == [date_of(1).text(), date_of(8).text()]
  })
}

test "a visit that's added on the road can hand out what was packed, and nothing else" {
  with_server(() => {
    library = small_library()
    (niila, trip) = (library.niila, library.publish_weekly()[0])
    _ = add_copy(library.book_id, "sma", "P2")
    packed = niila.ask_for(library.book_id)

    go_to(1)
    left_behind = niila.ask_for(library.book_id, "sma")
    _ = cancel(trip.visits[1])
    expect shown.request(packed, to: niila) == "promised from 9 to 16"

    extra = `{"stop_id":2,"date":"2027-03-04","time":"12:00"}`
    expect librarian().post("/trips/{trip.id}/visits", extra).status() == 201
    expect shown.request(packed, to: niila) == "promised from 3 to 9"
    expect shown.request(left_behind, to: niila) == "promised from 9 to 16"
  })
}

test "a copy that was only to be passed on isn't aboard if its first reader never took it" {
  with_server(() => {
    library = small_library()
    (elle, niila) = (library.elle, library.niila)
    _ = [1, 2, 8, 15].map(day => publish([(library.inland, day), (library.coast, day)]))
    (first, second) = (elle.ask_for(library.book_id), niila.ask_for(library.book_id))
    go_to(1, 23h + 59m)
    expect shown.request(second, to: niila) == "promised from 2 to 8"

    wait(2m)
    expect shown.request(first, to: elle) == "promised from 8 to 15"
    expect shown.request(second, to: niila) == "promised from 15"
  })
}

test "a trip that's put off has only what's on its list when it does leave" {
  with_server(() => {
    library = small_library()
    (elle, niila) = (library.elle, library.niila)
    trips = [1, 15].map(day => publish([(library.inland, day), (library.coast, day + 4)]))
    _ = add_copy(library.book_id, "sma", "P2")
    listed = niila.ask_for(library.book_id, "sma")
    if each(false, true) {
      id = elle.ask_for(library.book_id)
      go_to(1, 8h)
      expect elle.withdraw(id).status() == 204
    } else {
      loan = elle.borrow(library.copy_id)
      go_to(1, 8h)
      take_back(loan)
    }

    _ = cancel(trips[0].visits[0])
    go_to(5, 8h)
    expect shown.request(niila.ask_for(library.book_id), to: niila) == "promised from 19"
    expect shown.request(listed, to: niila) == "promised from 5 to 19"
  })
}

test "a trip whose first visit is moved within its day keeps what was packed" {
  with_server(() => {
    library = small_library()
    (trip, id) = (library.publish_weekly()[0], library.elle.ask_for(library.book_id))
    go_to(1, 8h)
    _ = cancel(trip.visits[0])
    expect scenes.try_add_visit(trip.id, (library.inland, 1, "12:00")).status() == 201
    expect shown.request(id, to: library.elle) == "promised from 1 to 8"
  })
}

test "a copy that was aboard before an upgrade still is" {
  old_rows: sql.Sql = """
    insert into stop (name) values ('Máze');
    insert into trip (name) values ('Round');
    insert into visit (trip_id, stop_id, date, time, arrives_at)
      values (1, 1, '2027-03-01', '14:00', '2027-03-01T13:00Z');
    insert into book (title) values ('Poems');
    insert into book_copy (book_id, language, barcode, aboard_trip_id) values (1, 'sme', 'P1', 1)
    """
  scenes.with_upgraded_server(before: "create index promise_by_due", old_rows, () => {
    elle = scenes.add_reader("elle")
    elle.stay_at([(1, 0, 30)])
    expect shown.request(elle.ask_for(1), to: elle) == "promised from 0"
  })
}

test "a copy is aboard though its request is withdrawn just as the packing closes" {
  with_server(() => {
    library = small_library()
    (elle, niila, _) = (library.elle, library.niila, library.publish_weekly())
    (first, second) = (elle.ask_for(library.book_id), niila.ask_for(library.book_id))
    scenes.go_to_midnight(1)
    expect elle.withdraw(first).status() == 204
    expect shown.request(second, to: niila) == "promised from 2 to 9"
  })
}

test "a missed pickup moves to the next meeting, with nobody's help" {
  with_server(() => {
    library = small_library()
    _ = library.publish_weekly()
    id = library.elle.ask_for(library.book_id)
    go_to(1, 23h + 40m)
    wait(19m)
    expect shown.request(id, to: library.elle) == "promised from 1 to 8"
    wait(17m)
    expect shown.request(id, to: library.elle) == "promised from 8 to 15"
  })
}

test "an overdue copy is promised to nobody until it's back" {
  with_server(() => {
    library = small_library()
    _ = library.publish_weekly()
    (loan, id) = (library.elle.borrow(library.copy_id), library.niila.ask_for(library.book_id))
    expect shown.request(id, to: library.niila) == "promised from 2 to 9"
    go_to(2, 1h)
    expect becomes_true(16m, () => shown.request(id, to: library.niila) == "waiting")
    go_to(8)
    take_back(loan)
    expect shown.request(id, to: library.niila) == "promised from 9 to 16"
  })
}

test "changes that come at once all succeed, and leave the same plan in any order" {
  set_time_limit(120s)
  with_server(() => {
    library = small_library()
    (elle, niila, trips) = (library.elle, library.niila, library.publish_weekly())
    spare = add_copy(library.book_id, "sme", "P2")
    (loan, first) = (niila.borrow(library.copy_id), elle.ask_for(library.book_id))
    leader = each(0..5)
    statuses = tasks.map_index(5, i => {
      reply = match (leader + i) % 5 {
        0 => cancel(trips[0].visits[1])
        1 => elle.try_stay_at([(library.coast, 0, 30)])
        2 => niila.try_ask_for(library.book_id)
        3 => librarian().post("/copies/{spare}/retire", "")
        else => librarian().post("/loans/{loan}/return", "")
      }

      reply.status()
    })

    expect statuses.sorted() == [200, 200, 200, 200, 201]
    expect shown.request(first, to: elle) == "promised from 9 to 16"
    expect shown.request(first + 1, to: niila) == "promised from 16 to 23"
  })
}
