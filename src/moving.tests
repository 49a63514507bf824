// Moving visits. The readers are those of season.tests, but trips A, B and C take one day each: 7,
// 28 and 49. Each calls at Máze at 16:00 and Guovdageaidnu at 18:00.
import keys { KeyChecks }
import server/scenarios { Reply, becomes_true }
import ./scenes { cancel, librarian, take_back, test_keys, with_server }
import ./season { Season, go_to_noon, guovdageaidnu, maze, try_move }

with scenarios
with Keys, KeyChecks = test_keys()

// The ids of A's visits, and of Elle's loan and Niila's request.
const a_maze = 1
const a_guovdageaidnu = 2
const loan = 1
const request = 1

// Elle has B-001 until day 7, and Niila is promised it from then until day 28.
fn with_handover(scene: fn(Season)) {
  with_server(() => {
    library = season.begin_with(
      () => for day in [7, 28, 49] { season.publish([(maze, day, 16), (guovdageaidnu, day, 18)]) }
    )

    expect library.lend_to_elle() == loan and library.niila.ask_for(library.book_id) == request
    expect season.request(request) == "promised from 7 to 28"
    scene(library)
  })
}

fn move(visit_id: Int, day: Int, at: Str) {
  reply = try_move(visit_id, day, at)
  expect reply.status() == 200
  expect reply.body == librarian().get("/trips/{reply.int_at("id")}").body
}

fn everything_shown() -> List<Text> {
  var paths: List<Text> = ["/loans", "/requests"]
  for id in 1..=3 { paths.extend(["/trips/{id}", "/trips/{id}/packing-list"]) }
  paths.map(path => librarian().get(path).body)
}

// Sums up a refusal, as in "409 canceled", after checking that it changed nothing.
fn refusal(visit_id: Int, day: Int, at: Str) -> Text {
  before = everything_shown()
  reply = try_move(visit_id, day, at)
  expect everything_shown() == before
  "{reply.status()} {reply.text_at("code")}"
}

fn her_loan() -> Reply { librarian().get("/loans/{loan}") }

fn his_request() -> Reply { librarian().get("/requests/{request}") }

test "a visit that's moved by an hour keeps its id and its handovers" {
  with_handover(_ => {
    promised = his_request().body
    move(a_maze, 7, "17:00")
    trip = librarian().get("/trips/1")
    expect trip.int_at("visits.size") == 2 and not trip.contains(`"is_canceled":true`)
    expect (trip.int_at("visits.0.id"), trip.int_at("visits.1.id")) == (a_maze, a_guovdageaidnu)
    expect trip.text_at("visits.0.arrives_at") == "2027-03-08T16:00:00.000Z"
    expect season.loan(loan) == "due on 7" and her_loan().text_at("due.time") == "17:00:00"
    expect his_request().body == promised

    list = librarian().get("/trips/1/packing-list")
    expect season.list(:a) == "collect B-001 elle 7, pass_on B-001 niila 7"
    expect list.text_at("lines.0.time") == "17:00:00" and list.text_at("lines.1.time") == "18:00:00"

    before = everything_shown()
    move(a_maze, 7, "17:00")
    expect everything_shown() == before
  })
}

test "a loan and a promise go with their visits to the next day" {
  with_handover(_ => {
    move(a_guovdageaidnu, 8, "18:00")
    move(a_maze, 8, "16:00")
    expect season.loan(loan) == "due on 8"
    expect her_loan().int_at("due.id") == a_maze and her_loan().int_at("renewals") == 0
    expect season.request(request) == "promised from 8 to 28"
    expect his_request().json_at("delayed_by") == "[]"

    go_to_noon(8)
    expect season.loan(loan) == "due on 8"
    expect librarian().get("/loans?status=due").int_at("items.size") == 1
    go_to_noon(9)
    expect season.loan(loan) == "overdue on 8"
  })
}

test "a pickup waits for the next trip while its copy's return is moved past it" {
  with_handover(_ => {
    expect try_move(a_maze, 7, "19:00").int_at("visits.0.id") == a_guovdageaidnu
    expect season.loan(loan) == "due on 7" and her_loan().text_at("due.time") == "19:00:00"
    expect season.request(request) == "promised from 28 to 49"
    expect his_request().json_at("delayed_by") == "[]"
    expect season.list(:a) == "collect B-001 elle 7" and season.list(:b) == "pack B-001 niila 28"

    move(a_guovdageaidnu, 7, "21:00")
    expect season.request(request) == "promised from 7 to 28"
    expect his_request().text_at("pickup.time") == "21:00:00"
    expect season.list(:a) == "collect B-001 elle 7, pass_on B-001 niila 7"
  })
}

test "a collected copy is still passed on when the rest of its trip is moved" {
  with_handover(_ => {
    go_to_noon(7)
    take_back(loan)
    move(a_guovdageaidnu, 8, "10:00")
    expect season.request(request) == "promised from 8 to 28"
    expect his_request().text_at("pickup.time") == "10:00:00"
    expect season.list(:a) == "pass_on B-001 niila 8"
    go_to_noon(8)
    expect season.list(:a) == "pass_on B-001 niila 8"
  })
}

test "today's visit can be moved after its hour, but not to one that has passed" {
  with_handover(_ => {
    promised = his_request().body
    move(a_maze, 7, "08:00")
    go_to_noon(7)
    expect refusal(a_maze, 7, "11:00") == "400 in_the_past"
    move(a_maze, 7, "14:00")
    expect season.loan(loan) == "due on 7" and her_loan().text_at("due.time") == "14:00:00"
    expect his_request().body == promised
  })
}

test "a visit isn't moved to when the bus is busy" {
  with_handover(_ => {
    expect refusal(a_maze, 7, "18:00") == "409 bus_busy"
    expect refusal(a_maze, 28, "10:00") == "409 bus_busy"
    expect refusal(a_maze, 29, "16:00") == "409 bus_busy"
    _ = cancel(a_guovdageaidnu)
    move(a_maze, 7, "18:00")
  })
}

test "a move needs a librarian, a known visit, and just a date and a time" {
  with_handover(library => {
    (before, path) = (everything_shown(), "/visits/{a_maze}/move")
    malformed: List<Str> = [
      `{"date":"2027-03-08"}`,
      `{"time":"17:00"}`,
      `{"date":"2027-03-08","time":null}`,
      `{"date":"2027-02-30","time":"17:00"}`,
      `{"date":"2027-03-08","time":"17:00","stop_id":2}`,
    ]
    for body in malformed { expect librarian().post(path, body).status() == 400 }
    expect library.elle.client.post(path, `{"date":"2027-03-08","time":"17:00"}`).status() == 403
    for day in [7, -1] { expect try_move(999, day, "17:00").status() == 404 }
    expect everything_shown() == before
  })
}

test "a move gets the first refusal that applies" {
  with_handover(_ => {
    _ = cancel(a_guovdageaidnu)
    expect refusal(a_guovdageaidnu, 9, "18:00") == "409 canceled"
    go_to_noon(8)
    expect becomes_true(16m, () => season.request(request) == "waiting")  // The job has run.
    expect refusal(a_guovdageaidnu, 27, "02:30") == "400 no_such_time"
    expect refusal(a_guovdageaidnu, 8, "11:00") == "400 in_the_past"
    expect refusal(a_guovdageaidnu, 9, "18:00") == "409 canceled"
    for day in [9, 28] { expect refusal(a_maze, day, "16:00") == "409 visit_passed" }
    expect season.loan(loan) == "overdue on 7"
  })
}
