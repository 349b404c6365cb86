import keys { KeyChecks }
import server/access_test { Customer }
import server/request_search
import server/scenarios { anonymous }
import ./requests {
  PartyClient, add_departure, add_master, change_master, days_at, insert_day, replace_lodge,
  restore, retitle,
}
import ./scene { add_account, add_party, admin, july, with_server }

with scenarios, Keys, KeyChecks = scene.test_keys()

test "only the admin adds accounts, and a new token ends the last one" {
  with_server(() => {
    pat = add_account("pat", "planner")
    expect pat.client.get("/lodges").status() == 200
    expect anonymous().get("/lodges").status() == 401
    expect pat.client.post("/accounts", `{"name":"bo","role":"agent"}`).status() == 403
    expect pat.client.post("/accounts/{pat.id}/token", "").status() == 403

    expect admin().post("/accounts/{pat.id}/token", "").status() == 201
    expect pat.client.get("/lodges").status() == 401
  })
}

test "no stored token has the admin's role" {
  with_server(() => {
    expect admin().post("/accounts", `{"name":"bo","role":"admin"}`).status() == 400
    expect admin().post("/accounts/1/token", "").status() == 404
  })
}

test "a write of over 1 MiB gets 413" {
  with_server(() => {
    party = scene.set_up_departure()
    (method, path, body) = scene.each_write(party)
    expect party.planner.call(method, path, body.pad_end((1 << 20) + 1)).status() == 413
    expect party.planner.post("/lodges", `{"name":"Ruaha"}`.pad_end(1 << 20)).status() == 201
  })
}

// The outfitter's own rows, which its agents' parties share.
fn with_master(run: fn()) {
  with_server(() => {
    _ = scene.set_up_master()
    run()
  })
}

// An agent whose party has a custom day, a confirmed night, a pending change and a spare.
fn set_up_agent(name: Str) -> Customer {
  (agent, planner) = (add_account(name, "agent"), add_account("planner", "planner").client)
  master = add_master(planner, days_at([1]))
  (master_id, day_id) = (master.int_at("id"), master.int_at("days.0.id"))

  parties = ["2035-07-01", "2035-08-01"].map(starts_on => {
    id = add_departure(planner, agent.id, starts_on, master_id, name).int_at("id")
    party = PartyClient { planner, agent: agent.client, id }
    expect party.tailor([insert_day(none, 2, "Balloon for {name}")]).status() == 200
    expect party.confirm(starts_on, 1, "R-1").status() == 200
    expect party.shown().status() == 200
    party
  })

  report = change_master(planner, [replace_lodge(day_id, 4)], master_id)
  expect report.int_at("departures.held.size") == 2
  expect parties[0].put_spare(july(1), 4, "Spare for {name}").status() == 200
  expect parties[0].sent_by(agent.client).plan().status() == 200
  _ = agent.client.get(
    "/departures?after={agent.client.get("/departures?limit=1").text_at("next")}"
  )

  Customer {
    people: [agent.client],
    staff: [admin(), planner],
    staff_only: [
      "/accounts/*",
      "/lodges",
      "/roads",
      "/masters/*",
      "/spares",
      "POST /departures",
      "PATCH /departures/:id",
      "DELETE /departures/:id",
      "/departures/:id/edits",
      "/departures/:id/decline",
      "/departures/:id/rebook",
      "/departures/:id/confirmations/:date",
      "/departures/:id/spares/:date/:lodge_id",
    ],
    refused: [(agent.client, "POST PUT PATCH DELETE /*")],
  }
}

// This finds each route by itself, including any that are added later.
test "each route keeps agents apart, and none lets them write" {
  set_time_limit(5m)
  access_test.run(with_master, set_up_agent)
}

// A planner who has sent each kind of write, for the search to vary. The rebooking comes first,
// since the search seldom manages to replay one that comes later.
fn set_up_planner(name: Str) -> Customer {
  (agent, planner) = (add_account("agent", "agent"), add_account(name, "planner").client)
  (party, other) = (add_party(planner, agent), add_party(planner, agent, "2027-03-02"))

  lodge = party.shown().int_at("days.0.lodge.id")
  new_lodge = if lodge == 1 { 2 } else { 1 }
  expect party.confirm(july(1), lodge, "R-{lodge}").status() == 200
  version = change_master(planner, [replace_lodge(1, new_lodge)]).int_at("master.version")
  expect party.plan().status() == 200
  expect party.put_spare(july(1), new_lodge, "S").status() == 200
  expect party.rebook(version).status() == 200
  expect party.remove_spare(july(1), lodge).status() == 204

  expect party.tailor([insert_day(none, 4), retitle(3, name)]).status() == 200
  expect change_master(planner, [retitle(3, "Rest, says {name}")]).status() == 201
  expect party.decline(version + 1).status() == 200

  expect party.release(july(1), new_lodge).status() == 200
  expect party.move_to(july(2)).status() == 200
  expect other.cancel().status() == 204
  expect restore(planner, version - 1).status() == 201
  Customer { people: [planner] }
}

test "no sequence of requests breaks a rule or gets a 500" (seed: request_search.Seed) {
  set_time_limit(5m)
  request_search.run(
    with_master,
    seed,
    set_up_planner,
    except: ["POST /accounts", "POST /accounts/:id/token"],
    requests: 200,
  )
}
