// Helpers for the tests that run the real server beside an empty database. Each of those starts on
// Monday 2027-03-01.
import json
import server/db { Schema }
import server/scenarios { Reply, TestClient, as_user }
import server/test_db
import ./database
import ./main

const admin_token: Str = "the admin's token for tests"

pub fn with_server(scene: fn()) {
  test_db.run(main.main, database.Migrations.steps, settings: ["ADMIN_TOKEN={admin_token}"], scene)
}

fn with_token(name: Str, token: Str) -> TestClient {
  as_user(name).with_header("authorization", "Bearer {token}")
}

pub fn office() -> TestClient { with_token("office", admin_token) }

pub data Person { id: Int, client: TestClient }

fn add_account(name: Str, body: Str) -> Person {
  id = office().post("/accounts", body).int_at("id")
  Person {
    id,
    client: with_token(name, office().post("/accounts/{id}/token", "").text_at("token")),
  }
}

pub fn add_teacher(name: Str) -> Person {
  add_account(name, json.object().put("name", name).put("role", "teacher").finish())
}
