// Who is calling, and which rows they may reach. A statement takes each table from one of these
// functions, and the library adds the owner's condition, so a handler can't forget it.

import error
import json { Json }
import keys
import sql { Row }
import server/auth
import server/db { Tx }
import server/http { MaybeStaff, SignedIn, Staff }
import server/rate
import server/row_ids { Id }
import server/tables
import server/verbs
import ./rules/editions { Language }
import ./rules/meetings { Visit }
import ./rules/policies { Policy }

// ## Callers
// Librarians are the server library's Staff.

// In order of rank, since the library knows a role by its number.
pub type Role = reader | librarian
pub Role is Json
pub Role is Row

// The first migration adds this account, which is a librarian.
pub const admin_id = 1

data TokenOwner is Row { id: Int, role: Role }

// The admin's token is a setting, and the database refuses to store one for that account. Every
// other token is stored, as its hash.
pub fn sign_in(request: http.SignInRequest, admin_token: keys.Key) -> auth.SignIn<Text> {
  proof = auth.verify_key("ADMIN_TOKEN", request.bearer(), admin_token) catch e {
    return auth.key_unavailable(e)
  }

  if proof is not none {
    return auth.by_proof_lookup(proof, _ => :found("{admin_id}", Int(Role.librarian)))
  }

  auth.by_hash(request.bearer(), hash => {
    owner = Accounts.whole().find_by_token<TokenOwner>("token_hash", hash) else return :unknown
    :found("{owner.id}", Int(owner.role))
  })
}

// The reader whom a path names. The caller is that reader, or a librarian who acts for them.
pub check Reader { pub readonly id: Int }

data ReaderInPath { reader_id: Int }

// A change's reply may be kept for a day, for retries, so without this a reader could fill the
// disk.
const changes_by_reader = rate.Rate { name: "changes by a reader", n: 1000, per: 24h }

fn limit_changes(by: MaybeStaff<Text>, request: http.Request) {
  if by.staff is not none or request.method == "GET" or request.method == "HEAD" { return }
  rate.enforce(changes_by_reader, by.caller.id)
}

pub Reader is verbs.Caller<Text> {
  checks = ["the reader or a librarian"]

  fn enter(by: MaybeStaff<Text>, request: http.Request) { limit_changes(by, request) }

  fn admit(take by: MaybeStaff<Text>, given: ReaderInPath, edit tx: Tx) -> Reader {
    id = tx.one<Int>("select id from {visible_accounts(by)} where id = {given.reader_id}")
    Reader { id: error.found(id) }
  }
}

pub fn reader_for_staff(staff: Staff<Text>, edit tx: Tx, id: Int) -> Reader? {
  Reader { id: try tx.one<Int>("select id from {accounts_for_staff(staff)} where id = {id}") }
}

fn Reader.owner(self) -> auth.Owner { http.any_owner("{@id}") }

// The reader whose loan a path names. The caller is that reader, or a librarian who acts for them.
pub check Borrower {
  pub readonly reader: Reader,
  pub readonly loan_id: Int,
  pub readonly is_by_librarian: Bool,
}

data LoanInPath { id: Int }

pub Borrower is verbs.Caller<Text> {
  checks = ["the borrower or a librarian"]

  fn enter(by: MaybeStaff<Text>, request: http.Request) { limit_changes(by, request) }

  fn admit(take by: MaybeStaff<Text>, given: LoanInPath, edit tx: Tx) -> Borrower {
    reader_id = tx.one<Int>("select reader_id from {visible_loans(by)} where id = {given.id}")
    Borrower {
      reader: Reader { id: error.found(reader_id) },
      loan_id: given.id,
      is_by_librarian: by.staff is not none,
    }
  }
}

// ## Accounts

pub type Accounts {}

Accounts is tables.OfMember {
  name = "account"
  member_column = "id"
}

pub fn own_account(caller: SignedIn<Text>) -> sql.Rows<Accounts> {
  Accounts.readable(caller.owner())
}

fn visible_accounts(user: MaybeStaff<Text>) -> sql.Rows<Accounts> {
  if user.staff is some(staff) { return accounts_for_staff(staff).read_only() }
  own_account(user.caller)
}

pub fn accounts_for_staff(staff: Staff<Text>) -> sql.Writable<Accounts, sql.Everyone> {
  Accounts.whole().for_staff(staff)
}

// ## The timetable
// Anyone who is signed in may read it, and only librarians may change it.

pub type Stops {}
pub data Stop is Json, Row { id: Id<Stops>, name: Text }

Stops is tables.Unowned {
  name = "stop"
  Public = Stop
}

pub Stops is row_ids.Table {
  Key = Int
  fn column() -> row_ids.Column { Stops.whole().ids_in("id") }
}

pub fn stops() -> sql.Rows<Stop> { Stops.readable() }

pub fn stops_for_staff(staff: Staff<Text>) -> sql.Writable<Stops, sql.Everyone> {
  Stops.whole().for_staff(staff)
}

pub type Trips {}
pub data Trip is Json, Row { id: Id<Trips>, name: Text }

Trips is tables.Unowned {
  name = "trip"
  Public = Trip
}

pub Trips is row_ids.Table {
  Key = Int
  fn column() -> row_ids.Column { Trips.whole().ids_in("id") }
}

pub fn trips() -> sql.Rows<Trip> { Trips.readable() }

pub fn trips_for_staff(staff: Staff<Text>) -> sql.Writable<Trips, sql.Everyone> {
  Trips.whole().for_staff(staff)
}

pub type Visits {}

Visits is tables.Unowned {
  name = "visit"
  Public = Visit
}

pub fn visits() -> sql.Rows<Visit> { Visits.readable() }

pub fn visits_for_staff(staff: Staff<Text>) -> sql.Writable<Visits, sql.Everyone> {
  Visits.whole().for_staff(staff)
}

// ## The catalog
// Anyone who is signed in may read it, and only librarians may change it.

pub type Books {}
pub data Book is Row { id: Id<Books>, title: Text, author: Text? }
pub Book is Json { writes_null = true }

Books is tables.Unowned {
  name = "book"
  Public = Book
}

pub Books is row_ids.Table {
  Key = Int
  fn column() -> row_ids.Column { Books.whole().ids_in("id") }
}

pub fn books() -> sql.Rows<Book> { Books.readable() }

pub fn books_for_staff(staff: Staff<Text>) -> sql.Writable<Books, sql.Everyone> {
  Books.whole().for_staff(staff)
}

pub type Copies {}

pub data CatalogCopy is Json, Row {
  id: Id<Copies>,
  book_id: Int,
  language: Language,
  barcode: Text,
  is_retired: Bool,
}

Copies is tables.Unowned {
  name = "book_copy"
  Public = CatalogCopy
}

pub Copies is row_ids.Table {
  Key = Int
  fn column() -> row_ids.Column { Copies.whole().ids_in("id") }
}

pub fn copies() -> sql.Rows<CatalogCopy> { Copies.readable() }

pub fn copies_for_staff(staff: Staff<Text>) -> sql.Writable<Copies, sql.Everyone> {
  Copies.whole().for_staff(staff)
}

// ## The policy
// Its table has one row. Anyone who is signed in may read it, and only librarians may change it.

pub type Policies {}

Policies is tables.Unowned {
  name = "policy"
  Public = Policy
}

pub fn policy() -> sql.Rows<Policy> { Policies.readable() }

pub fn policy_for_staff(staff: Staff<Text>) -> sql.Writable<Policies, sql.Everyone> {
  Policies.whole().for_staff(staff)
}

// ## What belongs to a reader

pub type Stays {}

Stays is tables.OfMember {
  name = "stay"
  member_column = "reader_id"
}

pub fn Reader.stays(self) -> sql.Writable<Stays> { Stays.writable(@owner()) }

pub fn stays_for_staff(staff: Staff<Text>) -> sql.Rows<Stays> {
  Stays.whole().for_staff(staff).read_only()
}

pub type Loans {}

Loans is tables.OfMember {
  name = "loan"
  member_column = "reader_id"
}

pub fn Reader.loans(self) -> sql.Writable<Loans> { Loans.writable(@owner()) }

pub fn visible_loans(user: MaybeStaff<Text>) -> sql.Rows<Loans> {
  if user.staff is some(staff) { return loans_for_staff(staff).read_only() }
  Loans.readable(user.caller.owner())
}

pub fn loans_for_staff(staff: Staff<Text>) -> sql.Writable<Loans, sql.Everyone> {
  Loans.whole().for_staff(staff)
}

pub type Requests {}

Requests is tables.OfMember {
  name = "request"
  member_column = "reader_id"
}

pub fn Reader.requests(self) -> sql.Writable<Requests> { Requests.writable(@owner()) }

pub fn visible_requests(user: MaybeStaff<Text>) -> sql.Rows<Requests> {
  if user.staff is some(staff) { return requests_for_staff(staff) }
  Requests.readable(user.caller.owner())
}

pub fn requests_for_staff(staff: Staff<Text>) -> sql.Rows<Requests> {
  Requests.whole().for_staff(staff).read_only()
}

pub type Promises {}
Promises is tables.Shared { name = "promise" }

// Whoever may see a request may see its promise.
pub fn promises_for(requests: sql.Rows<Requests>) -> sql.Rows<Promises> {
  Promises.rows().where("request_id in (select request.id from {requests})").read_only()
}

pub type Delays {}
Delays is tables.Shared { name = "delay" }

// A canceled visit, if the caller may know it, and when the book had been promised before that.
pub data Delay is Row { visit_id: Int?, promised_for: Moment }
pub Delay is Json { writes_null = true }
pub data DelayRow is Row { request_id: Int, delay: Delay }

fn delays_for(requests: sql.Rows<Requests>) -> sql.Rows<Delays> {
  Delays.rows()
    .where("request_id in (select request.id from {requests})")
    .where("visit_id in (select visit.id from {visits()} where visit.is_canceled)")
    .read_only()
}

pub fn visible_delays(user: MaybeStaff<Text>) -> sql.Rows<DelayRow> {
  if user.staff is some(staff) { return delays_for_staff(staff) }
  delays_for_reader(visible_requests(user))
}

pub fn delays_for_staff(staff: Staff<Text>) -> sql.Rows<DelayRow> {
  "select * from {delays_for(requests_for_staff(staff))}"
}

// Any visit but their own pickup could tell a reader where someone else stays. They get one row for
// each pickup that they lost, so that they can't count such visits either.
pub fn delays_for_reader(requests: sql.Rows<Requests>) -> sql.Rows<DelayRow> {
  """
    select request_id, promised_for,
      max(visit.id) filter (where visit.arrives_at = promised_for) as visit_id
    from {delays_for(requests)} join {visits()} on visit.id = delay.visit_id
    group by request_id, promised_for
    """
}

// ## Planning
// One reader's change can move another's dates, so planning reaches everyone's rows whoever the
// caller is. package.stet keeps these functions from the modules that have routes.

pub fn everyones_stays() -> sql.Rows<Stays> { Stays.whole().shared().read_only() }

pub fn everyones_loans() -> sql.Writable<Loans, sql.Everyone> { Loans.whole().shared() }

pub fn everyones_requests() -> sql.Rows<Requests> { Requests.whole().shared().read_only() }

pub fn everyones_promises() -> sql.Writable<Promises, sql.Everyone> { Promises.rows() }

pub fn everyones_delays() -> sql.Writable<Delays, sql.Everyone> { Delays.rows() }

// ## What's on the bus
// package.stet keeps these for bus.stet.

pub fn copies_for_bus() -> sql.Writable<Copies, sql.Everyone> { Copies.whole().shared() }

pub type Packed {}
Packed is tables.Shared { name = "packed" }

pub fn packed_for_bus() -> sql.Writable<Packed, sql.Everyone> { Packed.rows() }

// ## The time zone
// Its table has one row, which is only used at startup.

pub type TimeZone {}
TimeZone is tables.Shared { name = "time_zone" }

pub fn time_zone() -> sql.Writable<TimeZone, sql.Everyone> { TimeZone.rows() }

// ## Turns

pub type TurnLock {}
TurnLock is tables.Shared { name = "turn_lock" }

pub fn turn_lock() -> sql.Writable<TurnLock, sql.Everyone> { TurnLock.rows() }
