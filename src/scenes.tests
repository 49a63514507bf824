// What the scenes share. A scene runs the real server beside an empty database, on a simulated
// network and clock. It starts on Monday 2027-03-01, at 10:00 in Norway.
import json
import keys { FakeKeys }
import server/db { Schema }
import server/scenarios { Reply, TestClient, as_user }
import server/test_db
import ./database
import ./main

const admin_token: Str = "the admin's token for tests"

// The test database accepts any client, so its password is empty.
pub fn test_keys() -> FakeKeys {
  FakeKeys.with_keys([("DATABASE_URL", "".bytes), ("ADMIN_TOKEN", admin_token.bytes)])
}

pub fn with_server(scene: fn()) { test_db.run(main.main, database.Migrations.steps, scene) }

fn with_token(name: Str, token: Str) -> TestClient {
  as_user(name).with_header("authorization", "Bearer {token}")
}

pub fn librarian() -> TestClient { with_token("admin", admin_token) }

pub fn created_id(reply: Reply) -> Int {
  expect reply.status() == 201
  reply.int_at("id")
}

pub data Reader { id: Int, client: TestClient }

pub fn add_reader(name: Str) -> Reader {
  body = json.object().put("name", name).put("role", "reader").finish()
  id = created_id(librarian().post("/accounts", body))
  token = librarian().post("/accounts/{id}/token", "").text_at("token")
  Reader { id, client: with_token(name, token) }
}

pub fn add_stop(name: Str) -> Int {
  created_id(librarian().post("/stops", json.object().put("name", name).finish()))
}

pub fn march(day: Int) -> Text { "2027-03-{day.zero_pad(2)}" }

data SentVisit is json.Json { stop_id: Int, date: Text, time: Text }

// Each call is a stop and a day in March. The first is at 10:00, the next at 11:00, and so on.
pub fn try_publish(calls: [(Int, Int)]) -> Reply {
  var visits = List<SentVisit>()
  for at, (stop_id, day) in calls {
    visits.push(SentVisit { stop_id, date: march(day), time: "{10 + at}:00" })
  }

  librarian().post("/trips", json.object().put("name", "Round").put("visits", visits).finish())
}

pub data Published { id: Int, visits: List<Int> }

pub fn publish(calls: [(Int, Int)]) -> Published {
  reply = try_publish(calls)
  Published {
    id: created_id(reply),
    visits: List.filled_by(calls.size, at => reply.int_at("visits.{at}.id")),
  }
}
