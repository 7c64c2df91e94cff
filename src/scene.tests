// Helpers for the tests that run the real server on a simulated network, disk and clock.
import json
import server/scenarios { Reply, TestClient, as_user }
import ./main

const admin_token = "an-admin-token-for-the-tests"

// A scene begins on 2027-03-01, just after 09:00 UTC.
pub fn with_server(scene: fn()) {
  scenarios.run(main.main, settings: ["ADMIN_TOKENS=root:{admin_token}"], scene)
}

pub fn admin() -> TestClient {
  as_user("root").with_header("authorization", "Bearer {admin_token}")
}

pub fn add_person(id: Str, name: Str) {
  person = json.object().put("id", id).put("name", name).finish()
  expect admin().post("/people", person).status() == 201
}

pub fn issue_key(person: Str, role: Str) -> Reply {
  admin().post("/keys", json.object().put("person", person).put("role", role).finish())
}

pub fn holder_of(key: Reply) -> TestClient {
  as_user(key.text_at("person")).with_header("authorization", "Bearer {key.text_at("token")}")
}

// Registers someone, and returns them signed in with this role.
pub fn hire(id: Str, role: Str) -> TestClient {
  add_person(id, id)
  holder_of(issue_key(id, role))
}

pub fn leave(id: Str) {
  expect admin().post("/people/{id}/departure", "").status() == 200
}
