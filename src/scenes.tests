// Steps for the tests that run the real server beside an empty database, on a simulated network and
// clock.
import json
import keys { FakeKeys }
import server/db { Schema }
import server/scenarios { Reply, TestClient, as_user }
import server/test_db
import ./database
import ./main

const admin_token: Str = "the admin's token for tests"

// The test database accepts any client, so its password is empty.
pub fn server_keys() -> FakeKeys {
  FakeKeys.with_keys([("DATABASE_URL", "".bytes), ("ADMIN_TOKEN", admin_token.bytes)])
}

pub fn with_server(scene: fn()) { test_db.run(main.main, database.Migrations.steps, scene) }

fn with_token(name: Str, token: Str) -> TestClient {
  as_user(name).with_header("authorization", "Bearer {token}")
}

pub fn manager() -> TestClient { with_token("manager", admin_token) }

pub data Person { id: Int, client: TestClient }

pub fn hire(name: Str, role: Str = "picker") -> Person {
  body = json.object().put("name", name).put("role", role).finish()
  id = manager().post("/accounts", body).int_at("id")
  token = manager().post("/accounts/{id}/token", "").text_at("token")
  Person { id, client: with_token(name, token) }
}

pub fn add_block(name: Str, grape: Str = "merlot", slope: Str = "flat") -> Int {
  body = json.object().put("name", name).put("grape", grape).put("slope", slope).finish()
  manager().post("/blocks", body).int_at("id")
}

pub fn set_rate(
  from_day: Str,
  per_bin: Int,
  bonus: Int = 0,
  grape: Str = "merlot",
  slope: Str = "flat",
) {
  body = json.object()
    .put("grape", grape)
    .put("slope", slope)
    .put("from_day", from_day)
    .put("per_bin", per_bin)
    .put("bonus", bonus)
    .finish()
  expect manager().put("/rates", body).status() == 204
}

pub fn set_minimum(from_day: Str, per_hour: Int) {
  body = json.object().put("from_day", from_day).put("per_hour", per_hour).finish()
  expect manager().put("/minimums", body).status() == 204
}

pub data Crew { id: Int, foreman: TestClient }

// Adds a crew, and a foreman of the same name.
pub fn add_crew(name: Str) -> Crew {
  foreman = hire(name, "foreman")
  body = json.object().put("name", name).put("foreman_id", foreman.id).finish()
  Crew { id: manager().post("/crews", body).int_at("id"), foreman: foreman.client }
}
