// Helpers for the tests that run the real server, beside an empty database.
import json
import keys { FakeKeys }
import server/db { Schema }
import server/scenarios { TestClient, as_user }
import server/test_db
import ./database
import ./main as service

const admin_token: Str = "the admin's token for tests"

// The test database accepts any client, so its password is empty.
pub fn server_keys() -> FakeKeys {
  FakeKeys.with_keys([("DATABASE_URL", "".bytes), ("ADMIN_TOKEN", admin_token.bytes)])
}

pub fn with_server(scene: fn()) { test_db.run(service.main, database.Migrations.steps, scene) }

fn with_token(name: Str, token: Str) -> TestClient {
  as_user(name).with_header("authorization", "Bearer {token}")
}

pub fn inspector() -> TestClient { with_token("admin", admin_token) }

pub data Broker { id: Int, client: TestClient }

pub fn add_broker(name: Str) -> Broker {
  body = json.object().put("name", name).put("role", "broker").finish()
  id = inspector().post("/accounts", body).int_at("id")
  token = inspector().post("/accounts/{id}/token", "").text_at("token")
  Broker { id, client: with_token(name, token) }
}

pub fn meeting_body(entitlements: [(Int, Int)], resolutions: Int = 2) -> Text {
  agenda = List.filled_by(resolutions, at => "\{\"title\":\"Item {at + 1}\"}").join(",")
  register = entitlements.map(((id, shares)) => "\{\"broker\":{id},\"shares\":{shares}}").join(",")
  "\{\"name\":\"AGM\",\"resolutions\":[{agenda}],\"entitlements\":[{register}]}"
}

// Returns the path of a new meeting with two resolutions, where each broker has 1,000 shares.
pub fn open_meeting(brokers: [Broker]) -> Text {
  body = meeting_body(brokers.map(broker => (broker.id, 1000)))
  "/meetings/{inspector().post("/meetings", body).int_at("id")}"
}
