// Moving visits. season.tests describes the library.
import keys { KeyChecks }
import sql
import tasks
import server/scenarios { Reply, becomes_true }
import ./scenes { cancel, go_to, librarian, take_back, test_keys, try_move, with_server }
import ./season { Season, a_maze, guovdageaidnu, maze, trip_a, trip_b }
import ./shown

with scenarios
with Keys, KeyChecks = test_keys()

// The ids of A's second visit, and of Elle's loan and Niila's request.
const a_guovdageaidnu = 2
const loan = 1
const request = 1

// Elle has B-001 until day 7, and Niila is promised it from then until day 28.
fn with_handover(scene: fn(Season)) {
  with_server(() => {
    library = season.begin_with_day_trips()
    expect library.lend_to_elle() == loan and library.niila.ask_for(library.book_id) == request
    expect shown.request(request) == "promised from 7 to 28"
    scene(library)
  })
}

fn move(visit_id: Int, day: Int, at: Str) {
  reply = try_move(visit_id, day, at)
  expect reply.status() == 200
  expect reply.body == librarian().get("/trips/{reply.int_at("id")}").body
}

// Returns the refusal, after checking that it changed nothing.
fn refused_move(visit_id: Int, day: Int, at: Str) -> Text {
  before = shown.everything()
  reply = try_move(visit_id, day, at)
  expect shown.everything() == before
  shown.refusal(reply)
}

fn her_loan() -> Reply { librarian().get("/loans/{loan}") }

fn his_request() -> Reply { librarian().get("/requests/{request}") }

test "a visit that's moved by an hour keeps its id and its handovers" {
  with_handover(_ => {
    promised = his_request().body
    move(a_maze, 7, "17:00")
    trip = librarian().get("/trips/1")
    expect trip.int_at("visits.size") == 2 and not trip.contains(`"is_canceled":true`)
    expect (trip.int_at("visits.0.id"), trip.int_at("visits.1.id")) == (a_maze, a_guovdageaidnu)
    expect trip.text_at("visits.0.arrives_at") == "2027-03-08T16:00:00.000Z"
    expect shown.loan(loan) == "due on 7" and her_loan().text_at("due.time") == "17:00:00"
    expect his_request().body == promised

    list = librarian().get("/trips/1/packing-list")
    expect shown.list(trip_a) == "collect B-001 elle 7, pass_on B-001 niila 7"
    expect list.text_at("lines.0.time") == "17:00:00" and list.text_at("lines.1.time") == "18:00:00"

    before = shown.everything()
    move(a_maze, 7, "17:00")
    expect shown.everything() == before
  })
}

test "a loan and a promise go with their visits to the next day" {
  with_handover(_ => {
    move(a_guovdageaidnu, 8, "18:00")
    move(a_maze, 8, "16:00")
    expect shown.loan(loan) == "due on 8"
    expect her_loan().int_at("due.id") == a_maze and her_loan().int_at("renewals") == 0
    expect shown.request(request) == "promised from 8 to 28"
    expect his_request().json_at("delayed_by") == "[]"

    go_to(8, 12h)
    expect shown.loan(loan) == "due on 8"
    expect librarian().get("/loans?status=due").int_at("items.size") == 1
    go_to(9, 12h)
    expect shown.loan(loan) == "overdue on 8"
  })
}

test "a pickup waits for the next trip while its copy's return is moved past it" {
  with_handover(_ => {
    expect try_move(a_maze, 7, "19:00").int_at("visits.0.id") == a_guovdageaidnu
    expect shown.loan(loan) == "due on 7" and her_loan().text_at("due.time") == "19:00:00"
    expect shown.request(request) == "promised from 28 to 49"
    expect his_request().json_at("delayed_by") == "[]"
    expect shown.list(trip_a) == "collect B-001 elle 7"
      and shown.list(trip_b) == "pack B-001 niila 28"

    move(a_guovdageaidnu, 7, "21:00")
    expect shown.request(request) == "promised from 7 to 28"
    expect his_request().text_at("pickup.time") == "21:00:00"
    expect shown.list(trip_a) == "collect B-001 elle 7, pass_on B-001 niila 7"
  })
}

test "a collected copy is still passed on when the rest of its trip is moved" {
  with_handover(_ => {
    go_to(7, 12h)
    take_back(loan)
    move(a_guovdageaidnu, 8, "10:00")
    expect shown.request(request) == "promised from 8 to 28"
    expect his_request().text_at("pickup.time") == "10:00:00"
    expect shown.list(trip_a) == "pass_on B-001 niila 8"
    go_to(8, 12h)
    expect shown.list(trip_a) == "pass_on B-001 niila 8"
  })
}

test "today's visit can be moved after its hour, but not to one that has passed" {
  with_handover(_ => {
    promised = his_request().body
    move(a_maze, 7, "08:00")
    go_to(7, 12h)
    expect refused_move(a_maze, 7, "11:00") == "400 in_the_past"
    move(a_maze, 7, "14:00")
    expect shown.loan(loan) == "due on 7" and her_loan().text_at("due.time") == "14:00:00"
    expect his_request().body == promised
  })
}

test "a visit isn't moved to when the bus is busy" {
  with_handover(_ => {
    expect refused_move(a_maze, 7, "18:00") == "409 bus_busy"
    expect refused_move(a_maze, 28, "10:00") == "409 bus_busy"
    expect refused_move(a_maze, 29, "16:00") == "409 bus_busy"
    _ = cancel(a_guovdageaidnu)
    move(a_maze, 7, "18:00")
  })
}

test "a move needs a librarian, a known visit, and just a date and a time" {
  with_handover(library => {
    (before, path) = (shown.everything(), "/visits/{a_maze}/move")
    malformed: List<Str> = [
      `{"date":"2027-03-08"}`,
      `{"time":"17:00"}`,
      `{"date":"2027-03-08","time":null}`,
      `{"date":"2027-02-30","time":"17:00"}`,
      `{"date":"2027-03-08","time":"17:00","stop_id":2}`,
    ]
    for body in malformed { expect librarian().post(path, body).status() == 400 }
    expect library.elle.client.post(path, `{"date":"2027-03-08","time":"17:00"}`).status() == 403
    for day in [7, -1] { expect try_move(999, day, "17:00").status() == 404 }
    expect shown.everything() == before
  })
}

test "a move gets the first refusal that applies" {
  with_handover(_ => {
    _ = cancel(a_guovdageaidnu)
    expect refused_move(a_guovdageaidnu, 9, "18:00") == "409 canceled"
    go_to(8, 12h)
    expect becomes_true(16m, () => shown.request(request) == "waiting")  // The job has run.
    expect refused_move(a_guovdageaidnu, 27, "02:30") == "400 no_such_time"
    expect refused_move(a_guovdageaidnu, 8, "11:00") == "400 in_the_past"
    expect refused_move(a_guovdageaidnu, 9, "18:00") == "409 canceled"
    for day in [9, 28] {
      expect refused_move(a_maze, day, "16:00") == "409 visit_passed"
    }

    expect shown.loan(loan) == "overdue on 7"
  })
}

// ## What goes with a visit, and what can't

test "a loan is rescheduled when its visit is moved to an earlier day" {
  with_handover(_ => {
    move(a_maze, each(0, 6), "16:00")
    expect shown.loan(loan) == "due on 28" and her_loan().int_at("renewals") == 0
    expect shown.request(request) == "promised from 28 to 49"
    expect his_request().json_at("delayed_by") == "[]"
  })
}

test "a due date doesn't come forward when its visit is moved back, or then canceled" {
  with_handover(_ => {
    move(a_maze, 9, "16:00")
    expect scenes.try_add_visit(1, (maze, 8, "16:00")).status() == 201
    if each(true, false) { move(a_maze, 7, "16:00") } else { _ = cancel(a_maze) }
    expect shown.loan(loan) == "due on 28"
  })
}

test "a loan is rescheduled from its old date if its borrower has left by the new one" {
  with_handover(library => {
    library.elle.stay_at([(maze, 0, 8)])
    move(a_maze, 10, "16:00")
    expect shown.loan(loan) == "unscheduled" and shown.request(request) == "waiting"
    move(a_maze, 7, "16:00")
    expect shown.loan(loan) == "due on 7" and shown.request(request) == "promised from 7 to 28"
  })
}

test "a loan keeps its day at either end of it, whatever the policy is by then" {
  with_handover(_ => {
    scenes.set_policy(30, 2)
    for at in ["00:00", "23:59"] {
      move(a_maze, 7, at)
      expect shown.loan(loan) == "due on 7"
    }
  })
}

test "a returned loan shows its visit wherever that's moved" {
  with_handover(_ => {
    take_back(loan)
    for day in [9, 5] {
      move(a_maze, day, "16:00")
      expect shown.loan(loan) == "returned on {day}"
    }
  })
}

test "a promise goes with its visits either way, so long as it has its shortest loan" {
  with_handover(_ => {
    take_back(loan)
    his_return = his_request().int_at("due.id")
    move(a_guovdageaidnu, 5, "18:00")
    move(his_return, 12, "18:00")
    expect shown.request(request) == "promised from 5 to 12"
    move(his_return, 11, "18:00")
    expect shown.request(request) == "promised from 5 to 49"
  })
}

test "a move leaves an earlier delay as it was, unless it makes up for it" {
  with_handover(library => {
    move(a_guovdageaidnu, 8, "18:00")
    _ = cancel(a_guovdageaidnu)
    move(his_request().int_at("pickup.id"), 29, "18:00")
    expect library.niila.client.get("/requests/{request}").json_at("delayed_by")
      == `[{"visit_id":2,"promised_for":"2027-03-09T17:00:00.000Z"}]`

    extra = scenes.try_add_visit(1, (guovdageaidnu, 9, "18:00")).int_at("visits.2.id")
    expect his_request().int_at("delayed_by.size") == 1
    move(extra, 8, "18:00")
    expect his_request().json_at("delayed_by") == "[]"
  })
}

test "a delay lasts until the loan if the pickup that's won back has been moved later" {
  with_handover(library => {
    _ = cancel(a_maze)
    expect shown.request(request) == "promised from 28 to 49"
    move(a_guovdageaidnu, 7, "18:30")
    take_back(loan)
    expect shown.request(request) == "promised from 7 to 28"
    expect his_request().text_at("pickup.time") == "18:30:00"
    expect his_request().int_at("delayed_by.0.visit_id") == a_maze

    go_to(7, 12h)
    _ = library.niila.borrow(library.copy_id)
    expect shown.request(request) == "fulfilled" and his_request().json_at("delayed_by") == "[]"
  })
}

test "a trip that's moved to begin today has what was on its list, and nothing else" {
  with_handover(library => {
    take_back(loan)
    _ = scenes.add_copy(library.book_id, "sma", "B-002")
    move(a_guovdageaidnu, 0, "18:00")
    expect shown.request(library.niila.ask_for(library.book_id, "sma")) == "promised from 28 to 49"
    expect shown.list(trip_a) == "pack B-001 niila 0"
  })
}

test "a trip that's all moved off its first day hasn't left, so it packs what was returned" {
  with_handover(_ => {
    go_to(7, 12h)
    take_back(loan)
    move(a_guovdageaidnu, 9, "18:00")
    move(a_maze, 9, "16:00")
    expect shown.list(trip_a) == "pack B-001 niila 9"
  })
}

test "loans from before the upgrade go with their visit" {
  // Elle's first loan was returned early, and her second is due at the same visit.
  old_rows: sql.Sql = """
    insert into account (name, role) values ('elle', 'reader');
    insert into stop (name) values ('Máze');
    insert into stay values (2, 1, '2027-02-01', null);
    insert into trip (name) values ('Round');
    insert into visit (trip_id, stop_id, date, time, arrives_at)
      values (1, 1, '2027-03-02', '14:00', '2027-03-02T13:00Z');
    insert into book (title) values ('Poems');
    insert into book_copy (book_id, language, barcode) values (1, 'sme', 'P1');
    insert into loan (reader_id, copy_id, lent_on, due_visit_id, earliest_due, returned_on) values
      (2, 1, '2027-02-01', 1, '2027-03-02', '2027-02-10'), (2, 1, '2027-02-20', 1, '2027-03-02', null)
    """
  scenes.with_upgraded_server(before: "drop constraint due_at_a_visit", old_rows, () => {
    move(1, 3, "14:00")
    expect shown.loan(1) == "returned on 3" and shown.loan(2) == "due on 3"
  })
}

// ## Callers who race or retry

test "of two visits that are moved to one time at once, one gets it" {
  with_handover(_ => {
    statuses = tasks.map_index(2, i => try_move(a_maze + i, 7, "17:00").status())
    expect statuses.sorted() == [200, 409]
  })
}

test "a loan isn't left due at a visit that's moved and canceled at once" {
  with_handover(_ => {
    mover = each(0, 1)
    replies = tasks.map_index(2, i => {
      if i == mover { try_move(a_maze, 8, "16:00") } else { cancel(a_maze) }
    })

    canceled_on = replies[1 - mover].text_at("visits.0.date")
    expect (replies[mover].status(), canceled_on[..]) is (200, "2027-03-09") | (409, "2027-03-08")
    expect shown.loan(loan) == "due on 28"
  })
}

test "a move that's sent again with its key doesn't undo a later one" {
  with_handover(_ => {
    client = librarian().with_header("idempotency-key", "k")
    (path, body) = ("/visits/{a_maze}/move", `{"date":"2027-03-09","time":"16:00"}`)
    first = client.post(path, body)
    move(a_maze, 9, "16:00")
    expect first.status() == 200 and client.post(path, body).body == first.body
    expect shown.loan(loan) == "due on 9"
  })
}
