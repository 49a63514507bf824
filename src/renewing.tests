// Renewals. season.tests describes the trips and the readers.
import keys { KeyChecks }
import tasks
import server/scenarios { Reply }
import ./scenes { add_copy, go_to, librarian, set_policy, test_keys, with_server }
import ./season { Season, guovdageaidnu, trip_a, trip_b }
import ./shown { refusal }

with scenarios
with Keys, KeyChecks = test_keys()

// The policy is 7 days and 2 renewals. The scene is given Elle's loan of B-001, due on day 7.
fn with_loan(scene: fn(Season, Int)) {
  with_server(() => {
    library = season.begin_with_two_day_trips()
    scene(library, library.lend_to_elle())
  })
}

fn renew_as_librarian(loan: Int) -> Reply { librarian().post("/loans/{loan}/renew", "") }

// Sums up a renewal that worked, as in "due on 28, renewal 1".
fn renewed(reply: Reply) -> Text {
  expect reply.status() == 200
  id = reply.int_at("id")
  expect reply.body == librarian().get("/loans/{id}").body
  "{shown.loan(id)}, renewal {reply.int_at("renewals")}"
}

test "a loan is renewed until it reaches the limit, or the timetable ends" {
  with_loan((library, loan) => {
    elle = library.elle
    expect elle.client.get("/loans").int_at("items.0.renewals") == 0
    expect renewed(elle.try_renew(loan)) == "due on 28, renewal 1"
    season.cancel_maze_on(28)
    expect shown.loan(loan) == "due on 29"
    expect elle.client.get("/loans/{loan}").int_at("renewals") == 1

    expect renewed(elle.try_renew(loan)) == "due on 49, renewal 2"
    expect refusal(elle.try_renew(loan)) == "409 renewal_limit"
    expect refusal(renew_as_librarian(loan)) == "409 renewal_limit"

    set_policy(7, 5)
    expect renewed(elle.try_renew(loan)) == "due on 70, renewal 3"
    expect refusal(elle.try_renew(loan)) == "409 no_later_visit"
    expect elle.client.get("/loans/{loan}").int_at("renewals") == 3
  })
}

test "a renewal goes by the present shortest loan, and moving doesn't undo it" {
  with_loan((library, loan) => {
    set_policy(22, 2)
    expect renewed(library.elle.try_renew(loan)) == "due on 29, renewal 1"
    library.elle.stay_from(guovdageaidnu, 0)
    expect shown.loan(loan) == "due on 49"
    expect librarian().get("/loans/{loan}").int_at("renewals") == 1
  })
}

test "a promised copy is only renewed if another gets to its reader as early" {
  with_loan((library, loan) => {
    Season { elle, niila, book_id, copy_id } = library
    his = niila.ask_for(book_id)
    expect shown.request(his) == "promised from 7 to 28"
    before = shown.everything()
    expect refusal(elle.try_renew(loan)) == "409 promised_to_another"
    expect shown.everything() == before

    spare = add_copy(book_id, "sme", "B-002")
    expect niila.client.get("/requests/{his}").int_at("copy_id") == copy_id
    expect renewed(elle.try_renew(loan)) == "due on 28, renewal 1"
    expect niila.client.get("/requests/{his}").int_at("copy_id") == spare
    expect shown.request(his) == "promised from 7 to 28"
    expect shown.list(trip_a) == "pack B-002 niila 7"
  })
}

test "a spare copy is no help once the trip has left without it" {
  with_loan((library, loan) => {
    _ = (library.niila.ask_for(library.book_id), add_copy(library.book_id, "sme", "B-002"))
    go_to(7, 12h)
    expect refusal(library.elle.try_renew(loan)) == "409 promised_to_another"
    expect refusal(renew_as_librarian(loan)) == "409 promised_to_another"
    expect shown.list(trip_a) == "collect B-001 elle 7, pass_on B-001 niila 7"
  })
}

test "a spare copy is no help if a third reader would then have to wait" {
  with_loan((library, loan) => {
    (sunna, book_id) = (scenes.add_reader("sunna"), library.book_id)
    sunna.stay_from(guovdageaidnu, 0)
    _ = (library.niila.ask_for(book_id), add_copy(book_id, "sme", "B-002"), sunna.ask_for(book_id))
    before = shown.everything()
    expect refusal(library.elle.try_renew(loan)) == "409 promised_to_another"
    expect shown.everything() == before
  })
}

test "a loan is renewed up to another reader's pickup, and past a request that has none" {
  with_loan((library, loan) => {
    Season { elle, niila, book_id, .. } = library
    niila.stay_from(guovdageaidnu, 20)
    his = niila.ask_for(book_id)
    expect shown.list(trip_b) == "pack B-001 niila 28"
    expect renewed(elle.try_renew(loan)) == "due on 28, renewal 1"
    expect shown.list(trip_b) == "collect B-001 elle 28, pass_on B-001 niila 28"
    expect refusal(elle.try_renew(loan)) == "409 promised_to_another"

    niila.stay_at([])
    expect shown.request(his) == "waiting"
    expect renewed(elle.try_renew(loan)) == "due on 49, renewal 2"
  })
}

test "the borrower's own request may move later, unless it then takes another's turn" {
  with_loan((library, loan) => {
    Season { elle, niila, book_id, .. } = library
    hers = elle.ask_for(book_id)
    niila.stay_from(guovdageaidnu, 40)
    expect shown.request(niila.ask_for(book_id)) == "promised from 49 to 70"
    expect shown.request(hers) == "promised from 7 to 28"

    expect renewed(renew_as_librarian(loan)) == "due on 28, renewal 1"
    expect shown.request(hers) == "promised from 28 to 49"
    expect librarian().get("/requests/{hers}").json_at("delayed_by") == "[]"
    expect refusal(elle.try_renew(loan)) == "409 promised_to_another"
  })
}

test "another reader's loan can't be told from one that doesn't exist" {
  with_loan((library, loan) => {
    (hers, missing) = (library.niila.try_renew(loan), library.niila.try_renew(loan + 1))
    expect hers.status() == 404 and missing.status() == 404 and hers.body == missing.body
    expect renew_as_librarian(loan + 1).status() == 404
    expect shown.loan(loan) == "due on 7"
  })
}

test "a retired or returned copy can't be renewed" {
  with_loan((library, loan) => {
    expect librarian().post("/copies/{library.copy_id}/retire", "").status() == 200
    expect refusal(library.elle.try_renew(loan)) == "409 retired"
    scenes.take_back(loan)
    expect refusal(library.elle.try_renew(loan)) == "409 returned"
  })
}

test "only a librarian renews an overdue loan, which then counts from today" {
  with_loan((library, loan) => {
    his = library.niila.ask_for(library.book_id)
    go_to(28, 12h)
    expect refusal(library.elle.try_renew(loan)) == "409 overdue"
    expect renewed(renew_as_librarian(loan)) == "due on 49, renewal 1"
    expect shown.request(his) == "promised from 49 to 70"
  })
}

test "renewals that come at once each count, up to the limit" {
  with_loan((library, loan) => {
    statuses = tasks.map_index(3, _ => library.elle.try_renew(loan).status())
    expect statuses.sorted() == [200, 200, 409]
    expect shown.loan(loan) == "due on 49"
  })
}

test "a reader who asks during a renewal keeps the pickup that they were told" {
  with_loan((library, loan) => {
    leader = each(0, 1)
    replies = tasks.map_index(2, i => {
      if i == leader {
        library.elle.try_renew(loan)
      } else {
        library.niila.try_ask_for(library.book_id)
      }
    })

    (renewal, request) = (replies[leader], replies[1 - leader])
    expect library.niila.client.get("/requests/1").body == request.body
    expect (renewal.status(), shown.request(1)[..]) is (200, "promised from 28 to 49")
      | (409, "promised from 7 to 28")
  })
}

test "a renewal that's sent again with its key counts once" {
  with_loan((library, loan) => {
    client = library.elle.client.with_header("idempotency-key", "k")
    for _ in 0..2 {
      expect renewed(client.post("/loans/{loan}/renew", "")) == "due on 28, renewal 1"
    }
  })
}
