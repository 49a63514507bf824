// The database keeps the rules by itself too, in case a later route forgets one.
import keys { KeyChecks }
import sql
import server/scenarios
import server/test_db
import ./calendar { date_of, moment_at }
import ./scenes { add_copy, go_to, small_library, test_keys, with_server }

with scenarios
with Keys, KeyChecks = test_keys()

// Returns "accepted", or why the database refused the statement.
fn verdict_on(statement: sql.Statement) -> Text {
  with db.Pool = db.new_pool(), db.Db = test_db.of_scene() {
    db.transaction(tx => tx.execute(statement)) catch e { return e.operator_message() }
  }

  "accepted"
}

test "the database refuses a write that would break a rule" {
  with_server(() => {
    library = small_library()
    _ = library.publish_weekly()
    _ = (library.elle.ask_for(library.book_id), library.niila.ask_for(library.book_id))
    _ = library.niila.borrow(add_copy(library.book_id, "sma", "P2"))

    expect verdict_on("update loan set earliest_due = {date_of(3)}").contains("due_at_a_visit")
    expect verdict_on("update visit set is_canceled = true").contains("due_visit_goes_ahead")
    expect verdict_on("update loan set due_visit_id = 1, earliest_due = {date_of(1)}")
      .contains("due_date_never_advances")
    expect verdict_on("update promise set ends_at = null").contains("promised_to_one_reader")
    expect verdict_on("update promise set copy_id = 2").contains("edition_of_copy")
    expect verdict_on("update promise set copy_id = 2, language = 'sma'")
      .contains("edition_requested")
  })
}

// Elle has the copy until visit 1, on day 1. Niila is promised it from visit 2 until visit 4.
fn with_a_loan_and_a_promise(scene: fn()) {
  with_server(() => {
    library = small_library()
    _ = library.publish_weekly()
    _ = (library.elle.borrow(library.copy_id), library.niila.ask_for(library.book_id))
    scene()
  })
}

test "the database refuses a pickup that's canceled, or that its reader won't be at" {
  with_a_loan_and_a_promise(() => {
    rule = "pickup_is_a_meeting"
    expect verdict_on("update visit set is_canceled = true where id = 2").contains(rule)
    expect verdict_on("update visit set stop_id = 1 where id = 2").contains(rule)
    expect verdict_on("update stay set first_day = {date_of(3)} where reader_id = 3").contains(rule)
    expect verdict_on("update promise set starts_at = {moment_at(3, 11h)}").contains(rule)
    expect verdict_on("update promise set pickup_visit_id = 1, starts_at = {moment_at(1, 10h)}")
      .contains(rule)
    expect verdict_on("update stay set first_day = {date_of(2)} where reader_id = 3") == "accepted"

    expect verdict_on("update promise set due_visit_id = null, ends_at = null") == "accepted"
    expect verdict_on("update stay set first_day = {date_of(0)}, last_day = {date_of(1)}")
      .contains(rule)
    expect verdict_on("delete from stay where reader_id = 3").contains(rule)
    expect verdict_on("update request set reader_id = 2").contains(rule)
  })
}

test "the database refuses a promise that counts on a return which its reader can't make" {
  with_a_loan_and_a_promise(() => {
    rule = "promised_return_is_a_meeting"
    expect verdict_on("update visit set is_canceled = true where id = 4").contains(rule)
    expect verdict_on("update visit set stop_id = 1 where id = 4").contains(rule)
    expect verdict_on("update stay set last_day = {date_of(8)}").contains(rule)
    expect verdict_on("update promise set ends_at = {moment_at(3, 11h)}").contains(rule)
    expect verdict_on("update promise set due_visit_id = null").contains(rule)
    expect verdict_on("update stay set last_day = {date_of(9)}") == "accepted"
    expect verdict_on("update stay set last_day = null") == "accepted"
  })
}

test "the database refuses a promise and a loan that overlap" {
  with_a_loan_and_a_promise(() => {
    rule = "promise_follows_loan"
    expect verdict_on("update loan set due_visit_id = 3, earliest_due = {date_of(8)}")
      .contains(rule)
    expect verdict_on("update loan set due_visit_id = null").contains(rule)
    expect verdict_on("update visit set arrives_at = {moment_at(2, 11h + 1m)} where id = 1")
      .contains(rule)

    expect verdict_on("update loan set due_visit_id = null, returned_on = {date_of(0)}")
      == "accepted"
    expect verdict_on("update loan set returned_on = null").contains(rule)
    expect verdict_on("""
      insert into loan (reader_id, copy_id, lent_on, earliest_due)
      values (2, 1, {date_of(0)}, {date_of(0)})
      """)
      .contains(rule)
  })
}

test "the database refuses a promise of a retired copy, or for a fulfilled request" {
  with_a_loan_and_a_promise(() => {
    rule = "promise_is_wanted_and_in_stock"
    expect verdict_on("update book_copy set is_retired = true").contains(rule)
    expect verdict_on("update loan set reader_id = 3, returned_on = {date_of(0)}") == "accepted"
    expect verdict_on("update request set loan_id = 1").contains(rule)
  })
}

// Lends the copy to Elle on one day, until a visit on another.
fn loan_to_elle(lent_on: Int, visit_id: Int, due_on: Int) -> sql.Statement {
  """
    insert into loan (reader_id, copy_id, lent_on, due_visit_id, earliest_due)
    values (2, 1, {date_of(lent_on)}, {visit_id}, {date_of(due_on)})
    """
}

test "the database refuses a due date that's no chance to return the book" {
  with_server(() => {
    library = small_library()
    _ = library.publish_weekly()
    library.elle.stay_at([(library.inland, 8, 15)])

    // Before her stay, at the coast, after her stay, and on the day of the loan.
    for (lent_on, visit_id, due_on) in [(0, 1, 1), (0, 4, 9), (0, 7, 22), (8, 3, 8)] {
      expect verdict_on(loan_to_elle(lent_on, visit_id, due_on)).contains("first_due_is_a_meeting")
    }

    expect verdict_on(loan_to_elle(0, 3, 8)) == "accepted"

    rule = "revised_due_is_a_meeting"
    expect verdict_on("update loan set due_visit_id = 4, earliest_due = {date_of(9)}")
      .contains(rule)
    expect verdict_on("update loan set due_visit_id = null") == "accepted"
    expect verdict_on("update loan set due_visit_id = 7, earliest_due = {date_of(22)}")
      .contains(rule)
    expect verdict_on("update loan set due_visit_id = 5, earliest_due = {date_of(15)}")
      == "accepted"
  })
}

test "the database refuses a loan that's shorter than the policy's shortest" {
  with_server(() => {
    _ = small_library().publish_weekly()
    scenes.set_policy(8, 2)
    expect verdict_on(loan_to_elle(1, 3, 8)).contains("loan_is_long_enough")
    expect verdict_on("""
      insert into loan (reader_id, copy_id, lent_on, earliest_due)
      values (2, 1, {date_of(0)}, {date_of(0)})
      """)
      .contains("loan_is_long_enough")
    expect verdict_on(loan_to_elle(0, 3, 8)) == "accepted"
  })
}

test "the database refuses to leave a book due where its reader no longer stays" {
  with_a_loan_and_a_promise(() => {
    expect verdict_on("update stay set stop_id = 2").contains("due_follows_changed_stay")
    expect verdict_on("delete from stay where reader_id = 2").contains("due_follows_deleted_stay")

    go_to(2)
    expect verdict_on("delete from stay where reader_id = 2") == "accepted"
  })
}

// Moves visit 1 to that day, and its loans with it.
fn move_with_loans(day: Int) -> sql.Statement {
  """
    with moved as (update visit set date = {date_of(day)} where id = 1)
    update loan set earliest_due = {date_of(day)} where due_visit_id = 1
    """
}

test "the database refuses to move a due visit, unless its open loans can go with it and do" {
  with_server(() => {
    library = small_library()
    _ = scenes.publish([(library.inland, 4)])
    library.elle.stay_at([(library.inland, 0, 5)])
    loan = library.elle.borrow(library.copy_id)

    expect verdict_on("update visit set date = {date_of(5)}").contains("due_at_a_visit")
    expect verdict_on(move_with_loans(3)).contains("due_date_never_advances")
    expect verdict_on(move_with_loans(6)).contains("moved_due_is_a_meeting")
    expect verdict_on(move_with_loans(5)) == "accepted"

    scenes.take_back(loan)
    expect verdict_on("update visit set date = {date_of(3)}") == "accepted"
    expect verdict_on("delete from visit").contains("loan_due_visit_id_fkey")
  })
}

test "the database refuses a token for the first account" {
  with_server(() => {
    expect verdict_on("update account set token_hash = sha256('a token')")
      .contains("first_account_has_no_token")
  })
}
