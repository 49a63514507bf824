import keys { KeyChecks }
import server/scenarios
import ./calendar { date_of }
import ./scenes { add_reader, add_stop, go_to, librarian, publish, test_keys, with_server }

with scenarios
with Keys, KeyChecks = test_keys()

test "the next visit follows a reader from the winter stop to the summer one" {
  with_server(() => {
    (elle, inland, coast) = (add_reader("elle"), add_stop("Máze"), add_stop("Návuotna"))
    _ = publish([(coast, 1), (inland, 2), (inland, 15), (coast, 16)])
    path = "/readers/{elle.client.get("/me").int_at("id")}/next-visit"
    expect elle.client.get(path).json_at("visit") == "null"

    elle.stay_at([(inland, 0, 9), (coast, 10, 30)])
    expect elle.client.get(path).text_at("visit.date") == date_of(2).text()

    // The day ends at midnight in Norway, an hour before it does in UTC.
    go_to(2, 23h + 59m)
    expect elle.client.get(path).text_at("visit.date") == date_of(2).text()
    go_to(3, 1m)
    expect elle.client.get(path).text_at("visit.date") == date_of(16).text()
  })
}

test "stays that make no sense are refused, and leave the old ones" {
  with_server(() => {
    (elle, stop) = (add_reader("elle"), add_stop("Máze"))
    elle.stay_at([(stop, 0, 0)])
    expect elle.try_stay_at([(stop, 4, 3)]).text_at("code") == "ends_too_early"
    expect elle.try_stay_at([(stop, 4, 8), (stop, 0, 4)]).text_at("code") == "stays_overlap"
    expect elle.try_stay_at([(stop + 1, 0, 4)]).text_at("code") == "unknown_stop"

    path = "/readers/{elle.id}/stays"
    expect elle.client.put(path, `{"stays":[{"stop_id":1,"first_day":"0000-01-01"}]}`).status()
      == 400
    expect elle.client.get(path).text_at("stays.0.last_day") == date_of(0).text()
  })
}

test "a librarian may act for a reader, and another reader may not" {
  with_server(() => {
    (elle, niila, _) = (add_reader("elle"), add_reader("niila"), add_stop("Máze"))
    (path, body) =
      ("/readers/{elle.id}/stays", `{"stays":[{"stop_id":1,"first_day":"2027-01-01"}]}`)
    expect niila.client.put(path, body).status() == 404 and niila.client.get(path).status() == 404
    expect librarian().put(path, body).status() == 200
    expect librarian().put("/readers/99/stays", body).status() == 404
    expect elle.client.get(path).json_at("stays.0.last_day") == "null"
    expect librarian().get("/accounts").int_at("items.size") == 3
  })
}

test "a reader may have 100 stays, and no more" {
  with_server(() => {
    (elle, _) = (add_reader("elle"), add_stop("Máze"))
    stays = List.filled_by(101, at => {
      `{"stop_id":1,"first_day":"DAY","last_day":"DAY"}`.replace("DAY", "{2027 + at}-03-01")
    })

    path = "/readers/{elle.id}/stays"
    expect elle.client.put(path, `{"stays":[` + stays[..100].join(",") + "]}").status() == 200
    expect elle.client.put(path, `{"stays":[` + stays.join(",") + "]}").status() == 400
  })
}
