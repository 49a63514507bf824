// Recording a loan whose reader already has the copy. season.tests describes the library.
import keys { KeyChecks }
import server/scenarios { Reply, becomes_true }
import ./calendar { date_of }
import ./scenes { go_to, librarian, test_keys, with_server }
import ./season { Season, a_maze, trip_a, trip_b, trip_c }
import ./shown { refusal }

with scenarios
with Keys, KeyChecks = test_keys()

// The ids of Elle's request and Niila's.
const hers = 1
const his = 2

// Elle was handed B-001 on day 7, and the crew has had no signal until noon on day 8.
fn with_unrecorded_handover(scene: fn(Season)) {
  with_server(() => {
    library = season.begin_with_a_long_trip()
    _ = (library.elle.ask_for(library.book_id), library.niila.ask_for(library.book_id))
    expect shown.request(hers) == "promised from 7 to 28"
    go_to(8, 12h)
    expect becomes_true(1m, () => shown.request(his) == "promised from 9 to 28")
    scene(library)
  })
}

test "a handover can be recorded the next day, though the copy is promised to another by then" {
  with_unrecorded_handover(library => {
    (elle, copy_id) = (library.elle, library.copy_id)
    expect refusal(elle.try_borrow(copy_id)) == "409 promised_to_another"
    expect refusal(elle.try_record_loan(copy_id, handed_over: false)) == "409 promised_to_another"

    lent = elle.try_record_loan(copy_id, handed_over: true)
    expect shown.loan(scenes.created_id(lent)) == "due on 28"
    expect lent.text_at("lent_on") == date_of(8).text()
    expect shown.request(hers) == "fulfilled" and shown.request(his) == "promised from 49 to 70"
    expect librarian().get("/requests/{his}").json_at("delayed_by") == "[]"
    expect shown.list(trip_a) == "" and shown.list(trip_b) == "collect B-001 elle 28"
    expect shown.list(trip_c) == "pack B-001 niila 49"
  })
}

test "every other refusal stands for a copy that's been handed over" {
  with_unrecorded_handover(library => {
    (niila, copy_id) = (library.niila, library.copy_id)
    expect library.elle.try_record_loan(copy_id, handed_over: true).status() == 201
    worn = scenes.add_copy(library.book_id, "sma", "B-002")
    expect librarian().post("/copies/{worn}/retire", "").status() == 200
    before = shown.everything()

    expect refusal(niila.try_record_loan(copy_id, handed_over: true)) == "409 on_loan"
    expect refusal(niila.try_record_loan(worn, handed_over: true)) == "409 retired"
    body = `{"reader_id":3,"copy_id":1,"handed_over":true}`
    expect niila.client.post("/loans", body).status() == 403
    for value in [`"yes"`, "null"] {
      expect librarian().post("/loans", body.replace("true", value)).status() == 400
    }

    expect refusal(librarian().post("/loans", body.replace("3", "9"))) == "400 unknown_reader"
    expect refusal(niila.try_record_loan(9, handed_over: true)) == "400 unknown_copy"
    expect shown.everything() == before
  })
}

test "a due date is corrected by returning the copy, and lending it again as handed over" {
  with_server(() => {
    library = season.begin_with_a_long_trip()
    (loan, request) = (library.lend_to_elle(), library.niila.ask_for(library.book_id))
    for day in [18, 10] { expect scenes.try_move(a_maze, day, "16:00").status() == 200 }
    expect shown.loan(loan) == "due on 28"
    scenes.take_back(loan)
    expect shown.request(request) == "promised from 9 to 28"

    lent = library.elle.try_record_loan(library.copy_id, handed_over: true)
    expect shown.loan(scenes.created_id(lent)) == "due on 10"
    expect shown.request(request) == "promised from 28 to 49"
    expect librarian().get("/requests/{request}").json_at("delayed_by") == "[]"
    expect shown.list(trip_a) == "collect B-001 elle 10"
      and shown.list(trip_b) == "pack B-001 niila 28"
  })
}

test "a handover with no due date keeps the next reader waiting, until it gets one" {
  with_server(() => {
    Season { elle, niila, book_id, copy_id } = season.begin_with_day_trips()
    request = niila.ask_for(book_id)
    elle.stay_at([(season.maze, 0, 5)])
    expect refusal(elle.try_borrow(copy_id)) == "409 promised_to_another"

    loan = scenes.created_id(elle.try_record_loan(copy_id, handed_over: true))
    expect shown.loan(loan) == "unscheduled" and shown.request(request) == "waiting"
    expect librarian().get("/requests/{request}").json_at("delayed_by") == "[]"
    expect shown.list(trip_a) == ""

    elle.stay_from(season.maze, 0)
    expect shown.loan(loan) == "due on 7" and shown.request(request) == "promised from 7 to 28"
    expect shown.list(trip_a) == "collect B-001 elle 7, pass_on B-001 niila 7"
  })
}
