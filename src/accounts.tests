import keys { KeyChecks }
import server/scenarios { anonymous, start }
import ./scenes { add_reader, librarian, test_keys, with_server, with_token, with_upgraded_server }

with scenarios
with Keys, KeyChecks = test_keys()

test "only librarians hand out tokens, and a new token ends the last one" {
  with_server(() => {
    elle = add_reader("elle")
    expect elle.client.get("/stops").status() == 200 and anonymous().get("/stops").status() == 401
    expect elle.client.post("/accounts/{elle.id}/token", "").status() == 403
    expect librarian().post("/accounts/{elle.id}/token", "").status() == 201
    expect elle.client.get("/stops").status() == 401
  })
}

test "a librarian gets a token for any account but the first" {
  with_server(() => {
    (elle, risten) = (add_reader("elle"), scenes.add_account("risten", "librarian"))
    for client in [librarian(), risten.client] {
      refused = client.post("/accounts/1/token", "")
      expect refused.status() == 409 and refused.text_at("code") == "first_account"
    }

    expect elle.client.post("/accounts/1/token", "").status() == 403
    expect librarian().post("/accounts/99/token", "").status() == 404
    expect risten.client.post("/accounts/{elle.id}/token", "").status() == 201
    expect librarian().post("/accounts/{risten.id}/token", "").status() == 201
    expect risten.client.get("/me").status() == 401
  })
}

// An older build gave tokens to the first account and to another librarian.
fn with_old_tokens(scene: fn()) {
  old_rows: sql.Sql = """
    update account set token_hash = sha256('the old token of the first account');
    insert into account (name, role, token_hash)
      values ('risten', 'librarian', sha256('the old token of risten'))
    """
  with_upgraded_server(before: "first_account_has_no_token", old_rows, scene)
}

test "an upgrade ends the first account's token, and no other" {
  with_old_tokens(() => {
    expect with_token("first", "the old token of the first account").get("/me").status() == 401
    expect with_token("risten", "the old token of risten").get("/me").int_at("id") == 2
    expect librarian().get("/me").int_at("id") == 1
  })
}

test "once ADMIN_TOKEN is replaced, no token but the new one signs in the first account" {
  with_old_tokens(() => {
    expect librarian().post("/accounts/1/token", "").status() == 409
    Keys.put("ADMIN_TOKEN", "the admin's next token".bytes)
    start([])
    expect with_token("next", "the admin's next token").get("/me").int_at("id") == 1
    expect librarian().get("/me").status() == 401
    expect with_token("first", "the old token of the first account").get("/me").status() == 401
  })
}
