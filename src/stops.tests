import keys { KeyChecks }
import server/scenarios
import ./scenes { add_reader, librarian, test_keys, with_server }

with scenarios
with Keys, KeyChecks = test_keys()

test "librarians add stops, each with its own name" {
  with_server(() => {
    elle = add_reader("elle")
    _ = scenes.add_stop("Máze")
    expect librarian().post("/stops", `{"name":"Máze"}`).text_at("code") == "name_taken"
    expect librarian().post("/stops", `{"name":" "}`).status() == 400
    expect elle.client.post("/stops", `{"name":"Áidejávri"}`).status() == 403
    expect elle.client.get("/stops").json_at("items") == `[{"id":1,"name":"Máze"}]`
  })
}
