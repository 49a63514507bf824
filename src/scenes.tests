// What the scenes share. A scene runs the real server beside an empty database, on a simulated
// network and clock. Days are numbered as calendar.tests says.
import json
import keys { FakeKeys }
import sql
import time { Date }
import server/db { Schema }
import server/scenarios { Reply, TestClient, as_user, kill, start, wait }
import server/test_db
import ./calendar { date_of, moment_at }
import ./database
import ./main
import ./rules/meetings { Stay }

const admin_token: Str = "the admin's token for tests"

// The test database accepts any client, so its password is empty.
pub fn test_keys() -> FakeKeys {
  FakeKeys.with_keys([("DATABASE_URL", "".bytes), ("ADMIN_TOKEN", admin_token.bytes)])
}

pub fn with_server(scene: fn()) { test_db.run(main.main, database.Migrations.steps, scene) }

// Starts the server on an old build's database, which has `old_rows`. `before` is a piece of the
// SQL of the first migration that it hasn't had, since a test can't read a migration's name.
pub fn with_upgraded_server(before: Str, old_rows: sql.Sql, settings: [Str] = [], scene: fn()) {
  steps = database.Migrations.steps
  had = steps.find_where(step => step.statement().with_placeholders().contains(before))
    else panic("no migration has that SQL")
  test_db.run(main.main, steps[..had], settings: settings, inserts: [old_rows], scene)
}

pub fn with_token(name: Str, token: Str) -> TestClient {
  as_user(name).with_header("authorization", "Bearer {token}")
}

pub fn librarian() -> TestClient { with_token("admin", admin_token) }

pub fn created_id(reply: Reply) -> Int {
  expect reply.status() == 201
  reply.int_at("id")
}

pub data Reader { id: Int, client: TestClient }

pub fn add_reader(name: Str) -> Reader { add_account(name, "reader") }

pub fn add_account(name: Str, role: Str) -> Reader {
  body = json.object().put("name", name).put("role", role).finish()
  id = created_id(librarian().post("/accounts", body))
  token = librarian().post("/accounts/{id}/token", "").text_at("token")
  Reader { id, client: with_token(name, token) }
}

pub fn try_set_policy(days: Int, renewals: Int) -> Reply {
  body = json.object().put("shortest_loan_days", days).put("most_renewals", renewals).finish()
  librarian().put("/policy", body)
}

pub fn set_policy(days: Int, renewals: Int) {
  expect try_set_policy(days, renewals).status() == 200
}

pub fn add_stop(name: Str) -> Int {
  created_id(librarian().post("/stops", json.object().put("name", name).finish()))
}

data SentVisit is json.Json { stop_id: Int, date: Date, time: Text }

// A stop, a day and a time.
pub type TimedCall = (Int, Int, Text)

fn SentVisit.of(call: TimedCall) -> SentVisit {
  (stop_id, day, at) = call
  SentVisit { stop_id, date: date_of(day), time: at }
}

pub fn try_publish_at(calls: [TimedCall]) -> Reply {
  visits = calls.map(call => SentVisit.of(call))
  librarian().post("/trips", json.object().put("name", "Round").put("visits", visits).finish())
}

pub data Published { id: Int, visits: List<Int> }

pub fn publish_at(calls: [TimedCall]) -> Published {
  reply = try_publish_at(calls)
  Published {
    id: created_id(reply),
    visits: List.filled_by(calls.size, at => reply.int_at("visits.{at}.id")),
  }
}

pub fn try_add_visit(trip_id: Int, call: TimedCall) -> Reply {
  librarian().post("/trips/{trip_id}/visits", json.encode(SentVisit.of(call)))
}

pub fn try_move(visit_id: Int, day: Int, at: Str) -> Reply {
  body = json.object().put("date", date_of(day).text()).put("time", at).finish()
  librarian().post("/visits/{visit_id}/move", body)
}

// Each call is a stop and a day. The first is at 10:00, the next at 11:00, and so on.
fn hourly(calls: [(Int, Int)]) -> List<TimedCall> {
  List.filled_by(calls.size, at => (calls[at].0, calls[at].1, "{10 + at}:00"))
}

pub fn try_publish(calls: [(Int, Int)]) -> Reply { try_publish_at(hourly(calls)) }

pub fn publish(calls: [(Int, Int)]) -> Published { publish_at(hourly(calls)) }

// Time passes quickest while the server is off.
pub fn go_to(day: Int, time_of_day: Duration = 10h) {
  kill()
  wait(moment_at(day, time_of_day) - Clock.now())
  start([])
}

// Skips to the first moment of a day, before the server's job has noticed it.
pub fn go_to_midnight(day: Int) {
  go_to(day - 1, 23h + 59m)
  wait(moment_at(day, 0m) - Clock.now())
}

fn Reader.put_stays(self, stays: List<Stay>) -> Reply {
  @client.put("/readers/{@id}/stays", json.object().put("stays", stays).finish())
}

// Each stay is a stop, and its first and last days.
pub fn Reader.try_stay_at(self, stays: [(Int, Int, Int)]) -> Reply {
  @put_stays(stays.map(((stop_id, first, last)) => Stay {
    stop_id,
    first_day: date_of(first),
    last_day: date_of(last),
  }))
}

pub fn Reader.stay_at(self, stays: [(Int, Int, Int)]) { expect @try_stay_at(stays).status() == 200 }

// Gives the reader just one stay, which has no last day.
pub fn Reader.stay_from(self, stop_id: Int, day: Int) {
  expect @put_stays([Stay { stop_id, first_day: date_of(day) }]).status() == 200
}

pub fn add_book(title: Str) -> Int {
  created_id(librarian().post("/books", json.object().put("title", title).finish()))
}

pub fn add_copy(book_id: Int, language: Str, barcode: Str) -> Int {
  body = json.object().put("language", language).put("barcode", barcode).finish()
  created_id(librarian().post("/books/{book_id}/copies", body))
}

// Two stops, a reader who stays at each until day 30, and one book with one copy, in North Sámi.
pub data SmallLibrary {
  inland: Int,
  coast: Int,
  elle: Reader,
  niila: Reader,
  book_id: Int,
  copy_id: Int,
}

pub fn small_library() -> SmallLibrary {
  (inland, coast) = (add_stop("Máze"), add_stop("Návuotna"))
  (elle, niila) = (add_reader("elle"), add_reader("niila"))
  elle.stay_at([(inland, 0, 30)])
  niila.stay_at([(coast, 0, 30)])
  book_id = add_book("Poems")
  SmallLibrary { inland, coast, elle, niila, book_id, copy_id: add_copy(book_id, "sme", "P1") }
}

pub fn Reader.try_borrow(self, copy_id: Int) -> Reply {
  librarian().post("/loans", json.object().put("reader_id", @id).put("copy_id", copy_id).finish())
}

pub fn Reader.try_record_loan(self, copy_id: Int, handed_over: Bool) -> Reply {
  body = json.object().put("reader_id", @id).put("copy_id", copy_id).put("handed_over", handed_over)
  librarian().post("/loans", body.finish())
}

pub fn Reader.borrow(self, copy_id: Int) -> Int { created_id(@try_borrow(copy_id)) }

pub fn Reader.try_renew(self, loan_id: Int) -> Reply { @client.post("/loans/{loan_id}/renew", "") }

pub fn take_back(loan_id: Int) {
  expect librarian().post("/loans/{loan_id}/return", "").status() == 200
}

pub fn cancel(visit_id: Int) -> Reply {
  reply = librarian().post("/visits/{visit_id}/cancel", "")
  expect reply.status() == 200
  reply
}

pub fn Reader.try_ask_for(self, book_id: Int, language: Str = "sme") -> Reply {
  body = json.object().put("book_id", book_id).put("language", language).finish()
  @client.post("/readers/{@id}/requests", body)
}

pub fn Reader.ask_for(self, book_id: Int, language: Str = "sme") -> Int {
  created_id(@try_ask_for(book_id, language))
}

pub fn Reader.withdraw(self, id: Int) -> Reply { @client.delete("/readers/{@id}/requests/{id}") }

// Four trips, which are inland on days 1, 8, 15 and 22, and at the coast a day later.
pub fn SmallLibrary.publish_weekly(self) -> List<Published> {
  [1, 8, 15, 22].map(day => publish([(@inland, day), (@coast, day + 1)]))
}
