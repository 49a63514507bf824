import server/scenarios { anonymous }
import ./scenes { add_reader, add_stop, librarian, test_keys, with_server }

with scenarios
with Keys, KeyChecks = test_keys()

test "only librarians hand out tokens, and a new token ends the last one" {
  with_server(() => {
    elle = add_reader("elle")
    expect elle.client.get("/stops").status() == 200 and anonymous().get("/stops").status() == 401
    expect elle.client.post("/accounts/{elle.id}/token", "").status() == 403
    expect librarian().post("/accounts/{elle.id}/token", "").status() == 201
    expect elle.client.get("/stops").status() == 401
  })
}

test "librarians add stops, each with its own name" {
  with_server(() => {
    elle = add_reader("elle")
    _ = add_stop("Máze")
    expect librarian().post("/stops", `{"name":"Máze"}`).text_at("code") == "name_taken"
    expect librarian().post("/stops", `{"name":" "}`).status() == 400
    expect elle.client.post("/stops", `{"name":"Áidejávri"}`).status() == 403
    expect elle.client.get("/stops").json_at("items") == `[{"id":1,"name":"Máze"}]`
  })
}
