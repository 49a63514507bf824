// Showing and setting the library's policy on loans.
import server/db { Tx }
import server/http { SignedIn, Staff }
import server/verbs { Verbs }
import ./access
import ./facts
import ./planning
import ./rules/policies { Policy }

pub fn add_routes(edit router: http.Router<Text>) {
  router.query("GET /policy", show_policy)
  router.change("PUT /policy", replace_policy)
}

fn show_policy(_: SignedIn<Text>, edit tx: Tx) -> Policy { facts.policy(edit tx) }

fn replace_policy(staff: Staff<Text>, edit tx: Tx, new: Policy) -> Policy {
  turn = planning.take_turn(edit tx, :all_books)
  tx.must_change("""
    update {access.policy_for_staff(staff)}
    set shortest_loan_days = {new.shortest_loan_days}, most_renewals = {new.most_renewals}
    """)
  planning.update(edit tx, turn)
  new
}
