// The routes for departures. Planners make and tailor them, and agents read their own.
import json { Json }
import server/db { Page, Tx }
import server/http { Created, MaybeStaff }
import server/row
import server/verbs { Verbs }
import ./access { Planner, User }
import ./accounts
import ./calendar { today }
import ./departure_view { DepartureView }
import ./edits { Edits }
import ./fields { Name, Paging }
import ./itinerary { Day }
import ./pending { pending_for }
import ./refusals
import ./roads
import ./stored { Departure }
import ./summaries { Summary }
import ./trip { StartDate, Trip }
import ./versions { Master }
import ./writes

pub fn add_routes(edit router: http.Router<User>) {
  router.read("GET /departures", list_departures)
  router.query("GET /departures/:id", show_departure)
  router.change("POST /departures", add_departure)
  router.change("PATCH /departures/:id", amend_departure)
  router.change("POST /departures/:id/edits", tailor_days)
  router.change("DELETE /departures/:id", cancel_departure)
  router.change("POST /departures/:id/decline", decline_changes)
}

data Filter is http.Query { master_id: Int? = none, has_pending: Bool? = none }

fn list_departures(user: MaybeStaff<User>, filter: Filter, paging: Paging) -> Page<Summary> {
  var rows = summaries.of(access.visible_departures(user), today())
  if filter.master_id is some(id) { rows = rows.where("master_id = {id}") }
  if filter.has_pending is some(wanted) { rows = rows.where("has_pending = {wanted}") }
  db.page<Summary>(rows, "starts_on, id", paging.page())
}

fn show_departure(user: MaybeStaff<User>, edit tx: Tx, id: Int) -> DepartureView {
  departure = stored.load(edit tx, access.visible_departures(user), id)
  departure_view.of(edit tx, departure, today())
}

data NewDeparture is Json { master_id: Int, agent_id: Int, party: Name, starts_on: StartDate }

fn add_departure(planner: Planner, edit tx: Tx, new: NewDeparture) -> Created<DepartureView> {
  master = tx.find<Master>(access.masters(), new.master_id) else fail refusals.for_unknown_master()
  accounts.check_agent(planner, edit tx, new.agent_id)

  days = versions.days(edit tx, master.id, master.version)
  copied = Trip.new(new.starts_on, master.version, days, today()) catch refused {
    fail refusals.for_conflicts(refused.conflicts)
  }

  added = stored.add(planner, edit tx, master.id, new.agent_id, new.party, copied)
  Created(departure_view.of(edit tx, added, today()))
}

fn tailor(edit tx: Tx, edit departure: Departure, starts_on: StartDate, take days: List<Day>) {
  master = row.required(tx.find<Master>(access.masters(), departure.master_id))
  standard = versions.days(edit tx, master.id, departure.trip.version)
    + versions.days(edit tx, master.id, master.version)
  known = roads.among(edit tx, days)

  // allow(slow-guard): a trip has at most 120 days, and a change adds at most 500
  departure.trip.tailor(starts_on, days, standard, known, today()) catch refused {
    fail refusals.for_conflicts(refused.conflicts)
  }
}

data Amendment { party: Name? = none, agent_id: Int? = none, starts_on: StartDate? = none }
Amendment is Json { null_is_none = false }

fn amend_departure(planner: Planner, edit tx: Tx, id: Int, new: Amendment) -> DepartureView {
  writes.update(planner, edit tx, id, (same, departure) => {
    if new.party is some(party) { departure.party = party }
    if new.agent_id is some(agent_id) {
      accounts.check_agent(planner, edit same, agent_id)
      departure.agent_id = agent_id
    }

    if new.starts_on is some(starts_on) {
      tailor(edit same, edit departure, starts_on, departure.trip.days)
    }
  })
}

fn tailor_days(planner: Planner, edit tx: Tx, id: Int, change: Edits) -> DepartureView {
  writes.update(planner, edit tx, id, (same, departure) => {
    days = change.applied_to_party(edit same, departure.trip.days)
    tailor(edit same, edit departure, departure.trip.starts_on, days)
  })
}

fn cancel_departure(planner: Planner, edit tx: Tx, id: Int) {
  departure = stored.load(edit tx, access.all_departures(planner), id)
  conflicts = departure.trip.conflicts_with_canceling(today())
  if not conflicts.is_empty() { fail refusals.for_conflicts(conflicts) }
  if not departure.trip.spares.is_empty() { fail refusals.for_canceling_with_spares() }

  stored.delete(planner, edit tx, departure)
}

// The planner names the version, so that they don't decline a later one that they haven't seen.
data Declined is Json { through_version: Int }

fn decline_changes(planner: Planner, edit tx: Tx, id: Int, declined: Declined) -> DepartureView {
  writes.update(planner, edit tx, id, (same, departure) => {
    version = declined.through_version
    if not (pending_for(edit same, departure, today()) is some(pending)
        and departure.trip.version < version <= pending.version) {
      fail refusals.for_version_not_pending()
    }

    stored.mark_declined(planner, edit same, id, version)
    departure.trip.decline(version, versions.days(edit same, departure.master_id, version))
  })
}
