// Helpers for the scenes, which run the real server beside an empty database, on a simulated
// network and clock. The clock starts on 2027-03-01, just after noon in Tanzania.
import json
import keys { FakeKeys }
import server/db { Schema }
import server/scenarios { TestClient, as_user }
import server/test_db
import ./database
import ./main
import ./requests { NewDay, PartyClient, add_departure, add_master, put_road }

const admin_token: Str = "the admin's token for tests"

// The test database accepts any client, so its password is empty.
pub fn test_keys() -> FakeKeys {
  FakeKeys.with_keys([("DATABASE_URL", "".bytes), ("ADMIN_TOKEN", admin_token.bytes)])
}

pub fn with_server(scene: fn()) { test_db.run(main.main, database.Migrations.steps, scene) }

pub fn admin() -> TestClient { with_token("admin", admin_token) }

fn with_token(name: Str, token: Str) -> TestClient {
  as_user(name).with_header("authorization", "Bearer {token}")
}

pub data Account { id: Int, client: TestClient }

pub fn add_account(name: Str, role: Str) -> Account {
  id = admin()
    .post("/accounts", json.object().put("name", name).put("role", role).finish())
    .int_at("id")
  token = admin().post("/accounts/{id}/token", "").text_at("token")
  Account { id, client: with_token(name, token) }
}

const lodge_names: List<Text> = [
  "Arusha", "Tarangire", "Serengeti", "Manyara", "Zanzibar", "Karatu", "Crater",
]

// The ids that those lodges get in a new database.
pub const arusha = 1
pub const tarangire = 2
pub const serengeti = 3
pub const manyara = 4
pub const zanzibar = 5
pub const karatu = 6
pub const crater = 7

pub fn lodge_name(id: Int) -> Text { lodge_names[id - 1] }

// A scene stops at the last lodge that it needs, since the searches in privacy.tests try every id
// that they've seen, and slow down with each.
pub fn add_lodges(planner: TestClient, last_lodge: Int) {
  for name in lodge_names[..last_lodge] {
    expect planner.post("/lodges", json.object().put("name", name).finish()).status() == 201
  }
}

const three_days: List<NewDay> = [
  NewDay { title: "Arrive", lodge_id: arusha },
  NewDay { title: "Elephants", lodge_id: tarangire },
  NewDay { title: "Migration", lodge_id: serengeti },
]

// Adds a planner, the lodges, and master 1, whose days get the ids 1, 2 and so on. Roads join every
// two lodges but Zanzibar, and their km are 10 times the sum of the lodges' ids.
pub fn set_up_master(days: [NewDay] = three_days, last_lodge: Int = zanzibar) -> TestClient {
  pat = add_account("pat", "planner").client
  add_lodges(pat, last_lodge)
  for to in 2..=last_lodge {
    for from in 1..to {
      if from == zanzibar or to == zanzibar { continue }
      expect put_road(pat, from, to, 10 * (from + to)).status() == 200
    }
  }

  expect add_master(pat, days).status() == 201
  pat
}

pub fn july(day: Int) -> Text { "2035-07-{day.zero_pad(2)}" }

pub fn add_party(
  planner: TestClient,
  agent: Account,
  starts_on: Str = "2035-07-01",
) -> PartyClient {
  id = add_departure(planner, agent.id, starts_on).int_at("id")
  PartyClient { planner, agent: agent.client, id }
}

// A party of the three-day master, which starts on 1 July 2035. Its agent's account is 3.
pub fn set_up_departure() -> PartyClient { add_party(set_up_master(), add_account("ann", "agent")) }

// The method, path and body of each of the planners' writes, after `set_up_departure`.
pub fn each_write(party: PartyClient) -> (Str, Text, Str) {
  departure = party.path()
  edits = `{"edits":[{"type":"insert_day","title":"Walk","lodge_id":3}]}`
  writes: List<(Str, Text, Str)> = [
    ("POST", "/lodges", `{"name":"Ruaha"}`),
    ("PUT", "/roads", `{"from_lodge_id":1,"to_lodge_id":5,"km":60,"minutes":120}`),
    ("POST", "/masters", `{"name":"Short","days":[{"title":"Arrive","lodge_id":1}]}`),
    ("POST", "/masters/1/changes", edits),
    ("POST", "/masters/1/restore", `{"version":1}`),
    ("POST", "/departures", `{"master_id":1,"agent_id":3,"party":"Lee","starts_on":"2035-08-01"}`),
    ("PATCH", "{departure}", `{"party":"The Lees"}`),
    ("POST", "{departure}/edits", edits),
    ("PUT", "{departure}/confirmations/2035-07-02", `{"lodge_id":2,"reference":"R"}`),
    ("DELETE", "{departure}/confirmations/2035-07-01?lodge_id=1", ""),
    ("POST", "{departure}/decline", `{"through_version":2}`),
    ("PUT", "{departure}/spares/2035-07-02/4", `{"reference":"S"}`),
    ("DELETE", "{departure}/spares/2035-07-02/4", ""),
    ("POST", "{departure}/rebook", `{"version":2}`),
    ("DELETE", "{departure}", ""),
  ]

  writes[each(0..writes.size)]
}
