// Lending copies, renewing their loans and taking them back.
import error
import json { Json }
import sql { Row }
import time { Date }
import server/db { Page, Tx }
import server/http { Created, MaybeStaff, Staff }
import server/row
import server/verbs { Verbs }
import ./access { Borrower, CatalogCopy, Loans }
import ./bus
import ./facts { StoredDue, VisitsById }
import ./inputs { Paging }
import ./local_time
import ./planning
import ./rules/due_dates { Due }
import ./rules/editions { Language }
import ./rules/meetings { Stay, Visit }
import ./rules/renewals { Refusal, Renewal }
import ./rules/schedules

pub fn add_routes(edit router: http.Router<Text>) {
  router.query("GET /loans", list_loans)
  router.query("GET /loans/:id", show_loan)
  router.change("POST /loans", create_loan)
  router.change("POST /loans/:id/renew", renew_loan)
  router.change("POST /loans/:id/return", record_return)
}

type Status = due | unscheduled | overdue | returned

data Loan {
  id: Int,
  reader_id: Int,
  copy_id: Int,
  book_id: Int,
  language: Language,
  status: Status,
  lent_on: Date,
  due: Visit?,
  renewals: Int,
  returned_on: Date?,
}

Loan is Json { writes_null = true }

data LoanRow is Row {
  id: Int,
  reader_id: Int,
  copy_id: Int,
  book_id: Int,
  language: Language,
  lent_on: Date,
  due: StoredDue,
  renewals: Int,
  returned_on: Date?,
}

fn with_editions(loans: sql.Rows<Loans>) -> sql.Rows<LoanRow> {
  """
    select loan.*, book_copy.book_id, book_copy.language
    from {loans} join {access.copies()} on book_copy.id = loan.copy_id
    """
}

fn due_visits(edit tx: Tx, rows: [LoanRow]) -> VisitsById {
  facts.visits_by_id(edit tx, rows.filter_map(loan => loan.due.due_visit_id))
}

fn show_all(edit tx: Tx, rows: [LoanRow], today: Date) -> List<Loan> {
  visits = due_visits(edit tx, rows)
  rows.map(loan => {
    due = visits.due(loan.due)
    status: Status = if loan.returned_on is not none {
      :returned
    } else if due.is_overdue(today) {
      :overdue
    } else if due is :at(_) {
      :due
    } else {
      :unscheduled
    }

    LoanRow { id, reader_id, copy_id, book_id, language, lent_on, returned_on, .. } = loan
    Loan {
      id,
      reader_id,
      copy_id,
      book_id,
      language,
      status,
      lent_on,
      due: due.visit(),
      renewals: loan.renewals,
      returned_on,
    }
  })
}

fn find(edit tx: Tx, loans: sql.Rows<Loans>, id: Int) -> Loan {
  found = error.found(tx.find<LoanRow>(with_editions(loans), id))
  show_all(edit tx, [found], local_time.today())[0]
}

data Filter is http.Query { reader_id: Int? = none, copy_id: Int? = none, status: Status? = none }

fn having_status(loans: sql.Rows<Loans>, status: Status, today: Date) -> sql.Rows<Loans> {
  match status {
    :due =>
      loans.where("returned_on is null and due_visit_id is not null and earliest_due >= {today}")
    :overdue => facts.overdue(loans, today)
    :unscheduled => loans.where("returned_on is null and due_visit_id is null")
    :returned => loans.where("returned_on is not null")
  }
}

fn list_loans(user: MaybeStaff<Text>, edit tx: Tx, filter: Filter, paging: Paging) -> Page<Loan> {
  today = local_time.today()
  var loans = access.visible_loans(user)
  if filter.reader_id is some(reader_id) { loans = loans.where("reader_id = {reader_id}") }
  if filter.copy_id is some(copy_id) { loans = loans.where("copy_id = {copy_id}") }
  if filter.status is some(status) { loans = having_status(loans, status, today) }

  page = tx.page<LoanRow>(with_editions(loans), "id desc", paging.page())
  Page { items: show_all(edit tx, page.items, today), next: page.next }
}

fn show_loan(user: MaybeStaff<Text>, edit tx: Tx, id: Int) -> Loan {
  find(edit tx, access.visible_loans(user), id)
}

// `handed_over` says that the reader already has the copy, so any promise of it has to give way.
data NewLoan is Json { reader_id: Int, copy_id: Int, handed_over: Bool = false }

fn create_loan(staff: Staff<Text>, edit tx: Tx, new: NewLoan) -> Created<Loan> {
  turn = planning.take_turn(edit tx, :book_of_copy(new.copy_id))
  reader = access.reader_for_staff(staff, edit tx, new.reader_id)
    else fail error.bad_request("There is no such reader.", code: "unknown_reader")
  book_copy = tx.find<CatalogCopy>(access.copies(), new.copy_id)
    else fail error.bad_request("There is no such copy.", code: "unknown_copy")
  if book_copy.is_retired {
    fail error.conflict("That copy is retired.", code: "retired")
  }

  stays = facts.stays_of(edit tx, reader)
  shortest = facts.policy(edit tx).shortest_loan_days
  due = due_dates.for_new_loan(stays, facts.visits_from(edit tx, turn.today), turn.today, shortest)
  if not new.handed_over and breaks_a_promise(staff, edit tx, new, due) {
    fail error.conflict(
      "That copy wouldn't be back in time for another reader.",
      code: "promised_to_another",
    )
  }

  stored = StoredDue.of(due)
  id = tx.execute_one<Int>("""
    insert into {access.loans_for_staff(staff)} (reader_id, copy_id, lent_on, due_visit_id, earliest_due)
    values ({reader.id}, {new.copy_id}, {turn.today}, {stored.due_visit_id}, {stored.earliest_due})
    on conflict (copy_id) where returned_on is null do nothing returning id
    """)
    else fail error.conflict("That copy hasn't been returned.", code: "on_loan")

  tx.execute("""
    update {reader.requests()} set loan_id = {id}
    where book_id = {book_copy.book_id} and language = {book_copy.language} and loan_id is null
    """)
  planning.update(edit tx, turn)
  Created(find(edit tx, access.loans_for_staff(staff).read_only(), id))
}

fn breaks_a_promise(staff: Staff<Text>, edit tx: Tx, new: NewLoan, due: Due) -> Bool {
  others = access.requests_for_staff(staff).where("reader_id <> {new.reader_id}")
  promises = facts.promises(edit tx, access.promises_for(others).where("copy_id = {new.copy_id}"))
  promises.any((_, promise) => not schedules.is_back_by(due.visit(), promise.pickup))
}

fn renew_loan(borrower: Borrower, edit tx: Tx) -> Loan {
  extend_loan(borrower, edit tx) catch Refusal(refusal) { fail conflict_for(refusal) }
  find(edit tx, borrower.reader.loans().read_only(), borrower.loan_id)
}

fn extend_loan(borrower: Borrower, edit tx: Tx) {
  turn = planning.take_turn(edit tx, :book_of_loan(borrower.loan_id))
  reader = borrower.reader
  loan = row.required(tx.find<LoanRow>(with_editions(reader.loans().read_only()), borrower.loan_id))
  book_copy = row.required(tx.find<CatalogCopy>(access.copies(), loan.copy_id))
  renewal = Renewal {
    due: due_visits(edit tx, [loan]).due(loan.due),
    stays: facts.stays_of(edit tx, reader),
    earlier_renewals: loan.renewals,
    is_returned: loan.returned_on is not none,
    is_retired: book_copy.is_retired,
    is_by_librarian: borrower.is_by_librarian,
  }

  due = renewal.new_due(facts.policy(edit tx), facts.visits_from(edit tx, turn.today), turn.today)
  tx.must_change("""
    update {reader.loans()}
    set due_visit_id = {due.id}, earliest_due = {due.date}, renewals = {loan.renewals + 1}
    where id = {loan.id}
    """)
  planning.update_for_renewal(edit tx, turn, loan.book_id, reader.id)
}

fn conflict_for(refusal: Refusal) -> error.Error {
  match refusal {
    :returned => error.conflict("That copy has been returned.", code: "returned")
    :retired => error.conflict("That copy is retired.", code: "retired")
    :overdue => error.conflict("Only a librarian may renew an overdue loan.", code: "overdue")
    :renewal_limit => error.conflict("That loan has no renewals left.", code: "renewal_limit")
    :no_later_visit => error.conflict("No visit is late enough.", code: "no_later_visit")
    // This mustn't say whose pickup it is, or where or when.
    :promised_to_another =>
      error.conflict("Another reader would have to wait longer.", code: "promised_to_another")
  }
}

fn record_return(staff: Staff<Text>, edit tx: Tx, id: Int) -> Loan {
  turn = planning.take_turn(edit tx, :book_of_loan(id))
  loans = access.loans_for_staff(staff).read_only()
  loan = find(edit tx, loans, id)
  if loan.status is :returned { return loan }

  bus.take_back(staff, edit tx, turn, id, loan.copy_id)
  planning.update(edit tx, turn)
  find(edit tx, loans, id)
}
