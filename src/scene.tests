// Helpers for the scenes, which run the real server beside an empty database, on a simulated
// network and clock. The clock starts on 2027-03-01, just after noon in Tanzania.
import json
import keys { FakeKeys }
import server/db { Schema }
import server/scenarios { Reply, TestClient, as_user }
import server/test_db
import ./database
import ./main

const admin_token: Str = "the admin's token for tests"

// The test database accepts any client, so its password is empty.
pub fn test_keys() -> FakeKeys {
  FakeKeys.with_keys([("DATABASE_URL", "".bytes), ("ADMIN_TOKEN", admin_token.bytes)])
}

pub fn with_server(scene: fn()) { test_db.run(main.main, database.Migrations.steps, scene) }

pub fn admin() -> TestClient { with_token("admin", admin_token) }

fn with_token(name: Str, token: Str) -> TestClient {
  as_user(name).with_header("authorization", "Bearer {token}")
}

pub data Account { id: Int, client: TestClient }

pub fn add_account(name: Str, role: Str) -> Account {
  id = admin()
    .post("/accounts", json.object().put("name", name).put("role", role).finish())
    .int_at("id")
  token = admin().post("/accounts/{id}/token", "").text_at("token")
  Account { id, client: with_token(name, token) }
}

// In a new database, lodges get the ids 1, 2 and so on.
pub fn add_lodges(planner: TestClient, names: [Str]) {
  for name in names {
    expect planner.post("/lodges", json.object().put("name", name).finish()).status() == 201
  }
}

pub fn put_road(planner: TestClient, from: Int, to: Int, km: Int) -> Reply {
  road = json.object().put("from_lodge_id", from).put("to_lodge_id", to).put("km", km)
  planner.put("/roads", road.put("minutes", km * 2).finish())
}
