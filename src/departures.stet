// The routes for departures. Planners make and tailor them, and agents read their own.
import error
import json { Json }
import sql { Row }
import time { Date }
import server/db { Page, Tx }
import server/http { Created, MaybeStaff }
import server/verbs { Verbs }
import ./access { Planner }
import ./accounts
import ./departure_view { DepartureView }
import ./fields { Name, Paging }
import ./refusals
import ./stored
import ./trip { StartDate, Trip }
import ./versions { Master }

pub fn add_routes(edit router: http.Router<Text>) {
  router.read("GET /departures", list_departures)
  router.query("GET /departures/:id", show_departure)
  router.change("POST /departures", add_departure)
}

fn today() -> Date { trip.date_in_tanzania(Clock.now()) }

data Summary is Json, Row {
  id: Int,
  party: Text,
  agent_id: Int,
  master_id: Int,
  version: Int,
  starts_on: Date,
}

data Filter is http.Query { master_id: Int? = none }

fn list_departures(user: MaybeStaff<Text>, filter: Filter, paging: Paging) -> Page<Summary> {
  var rows = access.visible_departures(user)
  if filter.master_id is some(id) { rows = rows.where("master_id = {id}") }
  db.page<Summary>(rows, "starts_on, id", paging.page())
}

fn show_departure(user: MaybeStaff<Text>, edit tx: Tx, id: Int) -> DepartureView {
  departure = stored.load(edit tx, access.visible_departures(user), id)
  departure_view.of(edit tx, departure)
}

data NewDeparture is Json { master_id: Int, agent_id: Int, party: Name, starts_on: StartDate }

fn add_departure(planner: Planner, edit tx: Tx, new: NewDeparture) -> Created<DepartureView> {
  master = tx.find<Master>(access.masters(), new.master_id)
    else fail error.bad_request("There's no such master.", code: "unknown_master")
  accounts.check_agent(planner, edit tx, new.agent_id)

  days = versions.days(edit tx, master.id, master.version)
  copied = Trip.new(new.starts_on, master.version, days, today()) catch refused {
    fail refusals.for_conflicts(refused.conflicts)
  }

  added = stored.add(planner, edit tx, master.id, new.agent_id, new.party, copied)
  Created(departure_view.of(edit tx, added))
}
