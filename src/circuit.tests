// A five-night circuit with one party, for the scenes about rebooking and restoring.
import json
import server/scenarios { Reply, TestClient }
import ./scene {
  add_account, arusha, change_master, crater, insert_day, karatu, manyara, nights, remove_day,
  restore, serengeti, tarangire,
}

// The master's days have the ids 1 to 5.
pub const first_nights: List<Int> = [arusha, tarangire, serengeti, serengeti, crater]

// A party that starts on 2035-07-01, with its planner and its agent.
pub data Party { pat: TestClient, agent: TestClient, id: Int }

// `confirmed` has days of July, whose references are R1 to R5.
pub fn set_up(confirmed: [Int] = [1, 2, 3, 4, 5]) -> Party {
  pat = scene.set_up_master(scene.days_at(first_nights), last_lodge: crater)
  ann = add_account("ann", "agent")
  party = Party {
    pat,
    agent: ann.client,
    id: scene.add_departure(pat, ann.id, july(1)).int_at("id"),
  }

  for day in confirmed {
    expect party.confirm(day, first_nights[day - 1], "R{day}").status() == 200
  }

  party
}

// Version 2 adds day 6, at Karatu, before the first Serengeti day.
pub fn held_by_the_insert(confirmed: [Int] = [1, 2, 3, 4, 5]) -> Party {
  party = set_up(confirmed)
  expect change_master(party.pat, [insert_day(3, karatu)]).int_at("departures.held.size") == 1
  party
}

pub fn july(day: Int) -> Text { "2035-07-{day.zero_pad(2)}" }

// Adds a party with the same start, for another agent.
pub fn Party.beside(self, agent: scene.Account) -> Party {
  Party {
    pat: @pat,
    agent: agent.client,
    id: scene.add_departure(@pat, agent.id, july(1)).int_at("id"),
  }
}

pub fn Party.shown(self) -> Reply { @agent.get("/departures/{@id}") }
pub fn Party.plan(self) -> Reply { @pat.get("/departures/{@id}/rebooking") }

pub fn Party.confirm(self, day: Int, lodge: Int, reference: Str) -> Reply {
  booking = json.object().put("lodge_id", lodge).put("reference", reference).finish()
  @pat.put("/departures/{@id}/confirmations/{july(day)}", booking)
}

pub fn Party.release(self, day: Int, lodge: Int) -> Reply {
  scene.release(@pat, @id, july(day), lodge)
}

pub fn Party.put_spare(self, day: Int, lodge: Int, reference: Str) -> Reply {
  scene.put_spare(@pat, @id, july(day), lodge, reference)
}

pub fn Party.remove_spare(self, day: Int, lodge: Int) -> Reply {
  @pat.delete("/departures/{@id}/spares/{july(day)}/{lodge}")
}

pub fn Party.decline(self, version: Int) -> Reply {
  @pat.post("/departures/{@id}/decline", json.object().put("through_version", version).finish())
}

pub fn Party.rebook(self, version: Int) -> Reply {
  @pat.post("/departures/{@id}/rebook", json.object().put("version", version).finish())
}

pub fn Party.cancel(self) -> Reply { @pat.delete("/departures/{@id}") }

// The reference of each listed spare, and whether it's needed.
pub fn Party.spares(self, query: Str = "") -> Text {
  page = @pat.get("/spares{query}")
  List
    .filled_by(page.int_at("items.size"), at => {
      page.text_at("items.{at}.reference") + "=" + page.json_at("items.{at}.is_needed")
    })
    .join(" ")
}

// A fully confirmed party that's held by the insert, and has each spare that it needs.
pub fn ready_to_rebook() -> Party {
  party = held_by_the_insert()
  expect party.put_spare(3, karatu, "K3").status() == 200
  expect party.put_spare(5, serengeti, "S5").status() == 200
  expect party.put_spare(6, crater, "C6").status() == 200
  party
}

// Each night's reference, or a dash.
pub fn confirmations(shown: Reply) -> Text {
  List
    .filled_by(shown.int_at("days.size"), at => {
      json.decode<Text?>(shown.json_at("days.{at}.confirmation")) else "-"
    })
    .join(" ")
}

// The JSON of some beds, each given as a day of July, a lodge and a reference.
pub fn beds(listed: [(Int, Int, Str?)]) -> Text {
  items = listed.map(((day, lodge, reference)) => {
    "\{\"date\":\"{july(day)}\",\"lodge_id\":{lodge},\"reference\":{json.encode(reference)}}"
  })

  "[{items.join(",")}]"
}

pub fn expect_refused(reply: Reply, code: Str) {
  expect reply.status() == 409 and reply.text_at("code") == code
}

pub fn expect_applied(report: Reply, party: Party) {
  expect report.status() == 201
  expect report.json_at("departures") == "\{\"applied\":[{party.id}],\"held\":[]}"
  shown = party.shown()
  expect shown.int_at("version") == report.int_at("master.version")
  expect shown.json_at("pending") == "null"
}

pub fn expect_held_by_day(report: Reply, day_id: Int) {
  expect report.json_at("departures.held.0.conflicts")
    == "[\{\"reason\":\"custom_day\",\"day_id\":{day_id}}]"
}

// The party keeps its Tarangire day (2) by a decline, and day 1 is restored after it. Version 5
// then restores both, the other way round.
pub fn held_by_its_order() -> Party {
  party = set_up([2])
  expect change_master(party.pat, [remove_day(2)]).status() == 201
  expect party.decline(2).status() == 200 and party.release(2, tarangire).status() == 200
  expect_applied(change_master(party.pat, [remove_day(1)]), party)
  expect_applied(restore(party.pat, 2), party)

  expect_held_by_day(restore(party.pat, 1), 2)
  expect nights(party.shown()) == [tarangire, arusha, serengeti, serengeti, crater]
  party
}
