// The requests that the scenes and the histories send. Each returns its reply unchecked.
import json { Json }
import server/scenarios { Reply, TestClient }
import ./itinerary { DayId, Edit, InsertDay, LodgeId, RemoveDay, ReplaceLodge, Retitle }

// ## Edits

pub fn insert_day(before: Int?, lodge_id: Int, title: Str = "Walk") -> Edit {
  :insert_day(InsertDay { before: before.map(id => DayId(id)), title, lodge_id: LodgeId(lodge_id) })
}

pub fn replace_lodge(day_id: Int, lodge_id: Int) -> Edit {
  :replace_lodge(ReplaceLodge { day_id: DayId(day_id), lodge_id: LodgeId(lodge_id) })
}

pub fn retitle(day_id: Int, title: Str) -> Edit {
  :retitle(Retitle { day_id: DayId(day_id), title })
}

pub fn remove_day(day_id: Int) -> Edit { :remove_day(RemoveDay { day_id: DayId(day_id) }) }

// ## Roads and masters

pub fn put_road(planner: TestClient, from: Int, to: Int, km: Int) -> Reply {
  road = json.object().put("from_lodge_id", from).put("to_lodge_id", to).put("km", km)
  planner.put("/roads", road.put("minutes", km * 2).finish())
}

pub data NewDay is Json { title: Text, lodge_id: Int }

pub fn days_at(lodges: [Int]) -> List<NewDay> {
  lodges.map(lodge_id => NewDay { title: "Drive", lodge_id })
}

pub fn add_master(planner: TestClient, days: [NewDay]) -> Reply {
  planner.post("/masters", json.object().put("name", "Northern Circuit").put("days", days).finish())
}

pub fn change_master(planner: TestClient, edits: [Edit], master_id: Int = 1) -> Reply {
  planner.post("/masters/{master_id}/changes", json.object().put("edits", edits).finish())
}

pub fn restore(planner: TestClient, version: Int, master_id: Int = 1) -> Reply {
  planner.post("/masters/{master_id}/restore", json.object().put("version", version).finish())
}

// ## Departures

pub fn add_departure(
  planner: TestClient,
  agent_id: Int,
  starts_on: Str = "2035-07-01",
  master_id: Int = 1,
  party: Str = "The Okafors",
) -> Reply {
  new = json.object().put("master_id", master_id).put("agent_id", agent_id).put("party", party)
  planner.post("/departures", new.put("starts_on", starts_on).finish())
}

// Sends the requests about one departure, as a planner unless it says otherwise.
pub data PartyClient { planner: TestClient, agent: TestClient, id: Int }

// The same requests, with another client in the planner's place.
pub fn PartyClient.sent_by(self, sender: TestClient) -> PartyClient {
  PartyClient { ..copy self, planner: sender }
}

pub fn PartyClient.path(self) -> Text { "/departures/{@id}" }

// The itinerary, as its agent reads it.
pub fn PartyClient.shown(self) -> Reply { @agent.get(@path()) }

pub fn PartyClient.plan(self) -> Reply { @planner.get("{@path()}/rebooking") }

pub fn PartyClient.amend(self, body: Str) -> Reply { @planner.patch(@path(), body) }

pub fn PartyClient.move_to(self, starts_on: Str) -> Reply {
  @amend(json.object().put("starts_on", starts_on).finish())
}

pub fn PartyClient.tailor(self, edits: [Edit]) -> Reply {
  @planner.post("{@path()}/edits", json.object().put("edits", edits).finish())
}

pub fn PartyClient.confirm(self, date: Str, lodge_id: Int, reference: Str) -> Reply {
  booking = json.object().put("lodge_id", lodge_id).put("reference", reference).finish()
  @planner.put("{@path()}/confirmations/{date}", booking)
}

pub fn PartyClient.release(self, date: Str, lodge_id: Int) -> Reply {
  @planner.delete("{@path()}/confirmations/{date}?lodge_id={lodge_id}")
}

pub fn PartyClient.put_spare(self, date: Str, lodge_id: Int, reference: Str) -> Reply {
  body = json.object().put("reference", reference).finish()
  @planner.put("{@path()}/spares/{date}/{lodge_id}", body)
}

pub fn PartyClient.remove_spare(self, date: Str, lodge_id: Int) -> Reply {
  @planner.delete("{@path()}/spares/{date}/{lodge_id}")
}

pub fn PartyClient.decline(self, version: Int) -> Reply {
  @planner.post("{@path()}/decline", json.object().put("through_version", version).finish())
}

pub fn PartyClient.rebook(self, version: Int) -> Reply {
  @planner.post("{@path()}/rebook", json.object().put("version", version).finish())
}

pub fn PartyClient.cancel(self) -> Reply { @planner.delete(@path()) }
