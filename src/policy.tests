import keys { KeyChecks }
import sql
import server/scenarios { anonymous }
import ./scenes { add_reader, librarian, set_policy, test_keys, try_set_policy, with_server }
import ./season { Season, maze, trip_a, trip_b }
import ./shown

with scenarios
with Keys, KeyChecks = test_keys()

const first_policy: Str = `{"shortest_loan_days":1,"most_renewals":2}`

test "anyone who's signed in sees the policy, and only a librarian sets it" {
  with_server(() => {
    niila = add_reader("niila").client
    expect niila.put("/policy", `{"shortest_loan_days":7,"most_renewals":2}`).status() == 403
    expect niila.get("/policy").body == first_policy
    expect anonymous().get("/policy").status() == 401
  })
}

test "a policy is returned as it was set, and outlasts a restart" {
  with_server(() => {
    expect try_set_policy(1, 0).body == `{"shortest_loan_days":1,"most_renewals":0}`
    expect try_set_policy(365, 20).status() == 200
    scenes.go_to(1)  // This restarts the server.
    expect librarian().get("/policy").body == `{"shortest_loan_days":365,"most_renewals":20}`
  })
}

test "a policy has to be two whole numbers in range" {
  with_server(() => {
    for (days, renewals) in [(0, 2), (366, 2), (7, -1), (7, 21)] {
      expect try_set_policy(days, renewals).status() == 400
    }

    bodies: List<Str> = [
      `{"shortest_loan_days":1.5,"most_renewals":2}`,
      `{"shortest_loan_days":"7","most_renewals":2}`,
      `{"shortest_loan_days":7,"most_renewals":null}`,
      `{"shortest_loan_days":7,"most_renewals":2,"fine":5}`,
      `{"shortest_loan_days":7}`,
      `{"most_renewals":2}`,
      `[7,2]`,
      "",
    ]
    for body in bodies { expect librarian().put("/policy", body).status() == 400 }
    expect librarian().get("/policy").body == first_policy
  })
}

// ## The shortest loan
// season.tests describes the trips and the readers.

test "changing the shortest loan plans every request again, and isn't a delay" {
  with_server(() => {
    Season { elle, niila, book_id, .. } = season.begin_with_two_day_trips()
    (hers, his) = (elle.ask_for(book_id), niila.ask_for(book_id))
    expect shown.request(hers) == "promised from 7 to 8"
    expect shown.request(his) == "promised from 28 to 49"

    set_policy(21, 2)
    expect shown.request(hers) == "promised from 7 to 28"
    expect shown.request(his) == "promised from 28 to 49"
    expect shown.list(trip_a) == "pack B-001 elle 7"
    expect shown.list(trip_b) == "collect B-001 elle 28, pass_on B-001 niila 28"

    set_policy(22, 2)
    expect shown.request(hers) == "promised from 7 to 29"
    expect shown.request(his) == "promised from 49"
    expect librarian().get("/requests/{his}").json_at("delayed_by") == "[]"
  })
}

test "a loan keeps the shortest loan that it was lent under" {
  with_server(() => {
    loan = season.begin_with_two_day_trips().lend_to_elle()
    set_policy(30, 2)
    expect shown.loan(loan) == "due on 7"
    season.cancel_maze_on(7)
    expect shown.loan(loan) == "due on 8"
  })
}

test "an unscheduled loan keeps its shortest loan too" {
  with_server(() => {
    Season { elle, copy_id, .. } = season.begin_with_two_day_trips()
    set_policy(80, 2)
    loan = elle.borrow(copy_id)
    expect shown.loan(loan) == "unscheduled"

    set_policy(1, 2)
    _ = scenes.publish_at([(maze, 79, "16:00")])
    expect shown.loan(loan) == "unscheduled"
    _ = scenes.publish_at([(maze, 80, "16:00")])
    expect shown.loan(loan) == "due on 80"
  })
}

test "no loan or promise is shortened to fit before another reader's" {
  with_server(() => {
    Season { elle, niila, book_id, copy_id } = season.begin_with_two_day_trips()
    niila.stay_from(season.guovdageaidnu, 20)
    (his, hers) = (niila.ask_for(book_id), elle.ask_for(book_id))
    expect shown.request(hers) == "promised from 7 to 8"

    set_policy(29, 2)
    expect shown.request(his) == "promised from 28 to 70"
    expect shown.request(hers) == "promised from 71"
    expect elle.try_borrow(copy_id).text_at("code") == "promised_to_another"

    set_policy(28, 2)
    expect shown.loan(elle.borrow(copy_id)) == "due on 28"
  })
}

test "a pickup has no due date if its shortest loan would outlast the calendar" {
  with_server(() => {
    Season { elle, book_id, .. } = season.begin_with_two_day_trips()
    last = `{"name":"Mistyped","visits":[{"stop_id":1,"date":"9999-12-01","time":"16:00"}]}`
    expect librarian().post("/trips", last).status() == 201
    elle.stay_from(maze, 100)
    set_policy(365, 2)
    reply = elle.try_ask_for(book_id)
    expect reply.text_at("pickup.date") == "9999-12-01" and reply.json_at("due") == "null"
  })
}

test "loans from before the upgrade keep their dates, and have a shortest loan of 1" {
  // Elle's loan is due tomorrow, and Niila's is unscheduled.
  old_rows: sql.Sql = """
    insert into account (name, role) values ('elle', 'reader'), ('niila', 'reader');
    insert into stop (name) values ('Máze'), ('Guovdageaidnu');
    insert into stay values (2, 1, '2027-03-01', null), (3, 2, '2027-03-01', null);
    insert into trip (name) values ('Round');
    insert into visit (trip_id, stop_id, date, time, arrives_at)
      values (1, 1, '2027-03-02', '14:00', '2027-03-02T13:00Z');
    insert into book (title) values ('Poems');
    insert into book_copy (book_id, language, barcode) values (1, 'sme', 'P1'), (1, 'sme', 'P2');
    insert into loan (reader_id, copy_id, lent_on, due_visit_id, earliest_due)
      values (2, 1, '2027-03-01', 1, '2027-03-02'), (3, 2, '2027-03-01', null, '2027-03-01')
    """
  scenes.with_upgraded_server(before: "create table policy", old_rows, () => {
    expect librarian().get("/policy").body == first_policy
    set_policy(30, 2)
    expect shown.loan(1) == "due on 1" and shown.loan(2) == "unscheduled"
    expect scenes.try_add_visit(1, (2, 1, "16:00")).status() == 201
    expect shown.loan(2) == "due on 1"
    expect librarian().get("/loans/1").int_at("renewals") == 0
  })
}
