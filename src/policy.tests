import keys { KeyChecks }
import server/scenarios { anonymous }
import ./scenes { add_reader, librarian, test_keys, try_set_policy, with_server }

with scenarios
with Keys, KeyChecks = test_keys()

const first_policy: Str = `{"shortest_loan_days":1,"most_renewals":2}`

test "anyone who's signed in sees the policy, and only a librarian sets it" {
  with_server(() => {
    niila = add_reader("niila").client
    expect niila.put("/policy", `{"shortest_loan_days":7,"most_renewals":2}`).status() == 403
    expect niila.get("/policy").body == first_policy
    expect anonymous().get("/policy").status() == 401
  })
}

test "a policy is returned as it was set, and outlasts a restart" {
  with_server(() => {
    expect try_set_policy(1, 0).body == `{"shortest_loan_days":1,"most_renewals":0}`
    expect try_set_policy(365, 20).status() == 200
    scenes.go_to(2)  // This restarts the server.
    expect librarian().get("/policy").body == `{"shortest_loan_days":365,"most_renewals":20}`
  })
}

test "a policy has to be two whole numbers in range" {
  with_server(() => {
    for (days, renewals) in [(0, 2), (366, 2), (7, -1), (7, 21)] {
      expect try_set_policy(days, renewals).status() == 400
    }

    bodies: List<Str> = [
      `{"shortest_loan_days":1.5,"most_renewals":2}`,
      `{"shortest_loan_days":"7","most_renewals":2}`,
      `{"shortest_loan_days":7,"most_renewals":null}`,
      `{"shortest_loan_days":7,"most_renewals":2,"fine":5}`,
      `{"shortest_loan_days":7}`,
      `{"most_renewals":2}`,
      `[7,2]`,
      "",
    ]
    for body in bodies { expect librarian().put("/policy", body).status() == 400 }
    expect librarian().get("/policy").body == first_policy
  })
}
