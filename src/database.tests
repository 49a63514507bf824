// The database keeps the rules by itself too, in case a later route forgets one.
import keys { KeyChecks }
import sql
import server/scenarios
import server/test_db
import ./scenes { add_copy, small_library, test_keys, with_server }

with scenarios
with Keys, KeyChecks = test_keys()

// Returns why the database refused the statement.
fn refusal(statement: sql.Statement) -> Text {
  with db.Pool = db.new_pool(), db.Db = test_db.of_scene() {
    db.transaction(tx => tx.execute(statement)) catch e { return e.operator_message() }
  }

  "accepted"
}

test "the database refuses a write that would break a rule" {
  with_server(() => {
    library = small_library()
    _ = library.publish_weekly()
    _ = (library.elle.ask_for(library.book_id), library.niila.ask_for(library.book_id))
    _ = library.niila.borrow(add_copy(library.book_id, "sma", "P2"))

    expect refusal("update loan set earliest_due = '2027-03-04'").contains("due_at_a_visit")
    expect refusal("update visit set is_canceled = true").contains("due_visit_goes_ahead")
    expect refusal("update loan set due_visit_id = 1, earliest_due = '2027-03-02'")
      .contains("due_date_never_advances")
    expect refusal("update promise set ends_at = null").contains("promised_to_one_reader")
    expect refusal("update promise set copy_id = 2").contains("edition_of_copy")
    expect refusal("update promise set copy_id = 2, language = 'sma'").contains("edition_requested")
  })
}
