// The routes for the beds that lodges hold for a party. A bed is a confirmation if the party sleeps
// in it, and otherwise a spare.
import error
import json { Json }
import time { Date }
import server/db { Page, Tx }
import server/http { Staff }
import server/verbs { Verbs }
import ./access { Planner, User }
import ./calendar
import ./departure_view { DepartureView }
import ./fields { Name, Paging }
import ./itinerary { LodgeId }
import ./pending { pending_for }
import ./plan { Plan }
import ./refusals
import ./stored { Departure, SpareRow }
import ./trip { Bed, Refused }
import ./writes

pub fn add_routes(edit router: http.Router<User>) {
  // A page can need the plans of 100 long trips. Without a time limit of its own, it would be
  // stopped for its CPU time when several are read at once.
  router.with(http.Options { time_limit: 30s }, group => group.query("GET /spares", list_spares))
  router.change("PUT /departures/:id/confirmations/:date", confirm_night)
  router.change("DELETE /departures/:id/confirmations/:date", release_night)
  router.change("PUT /departures/:id/spares/:date/:lodge_id", put_spare)
  router.change("DELETE /departures/:id/spares/:date/:lodge_id", remove_spare)
}

// ## Listing spares

// The beds that a departure needs are unknown while other conflicts prevent a plan.
type Needs = nothing | unknown | planned(Plan)

fn needs_of(edit tx: Tx, departure: Departure, today: Date) -> Needs {
  pending = pending_for(edit tx, departure, today) else return :nothing
  :planned(pending.plan_for(edit tx, departure.trip) catch Refused(_) { return :unknown })
}

fn Needs.include(self, spare: Bed) -> Bool? {
  match self {
    :nothing => false
    :unknown => none
    :planned(found) => found.needed_spares.has(spare)
  }
}

data Filter is http.Query { lodge_id: Int? = none }

data SpareView {
  departure_id: Int,
  party: Text,
  date: Date,
  lodge_id: LodgeId,
  reference: Text,
  is_needed: Bool?,
}

SpareView is Json { writes_null = true }

fn list_spares(staff: Staff<User>, edit tx: Tx, filter: Filter, paging: Paging) -> Page<SpareView> {
  allowed = access.staff_departures(staff)
  var rows = stored.spares_of(allowed)
  if filter.lodge_id is some(id) { rows = rows.where("lodge_id = {id}") }
  page = tx.page<SpareRow>(rows, "date, lodge_id, departure_id", paging.page())

  today = calendar.today()
  ids = Set.of(page.items.map(row => row.departure_id)).keys()
  needs = Map.of(ids, id => {
    departure = stored.load(edit tx, allowed, id)
    (id, needs_of(edit tx, departure, today))
  })

  items = page.items.map(row => SpareView {
    departure_id: row.departure_id,
    party: row.party,
    date: row.bed.date,
    lodge_id: row.bed.lodge_id,
    reference: row.bed.reference,
    is_needed: needs[row.departure_id].include(row.bed),
  })

  Page { items, next: page.next }
}

// ## Recording a bed

// `reference` is the lodge's own, for the booking.
data Booking is Json { lodge_id: LodgeId, reference: Name }

fn confirm_night(
  planner: Planner,
  edit tx: Tx,
  id: Int,
  date: Date,
  new: Booking,
) -> DepartureView {
  writes.update(planner, edit tx, id, (_, departure) => {
    night = Bed { date, lodge_id: new.lodge_id, reference: new.reference }
    if not departure.trip.confirm(night) { fail refusals.for_night_not_in_trip() }
  })
}

data NewSpare is Json { reference: Name }

fn put_spare(
  planner: Planner,
  edit tx: Tx,
  id: Int,
  date: Date,
  lodge_id: LodgeId,
  new: NewSpare,
) -> DepartureView {
  writes.update(planner, edit tx, id, (same, departure) => {
    needs = needs_of(edit same, departure, calendar.today())
    if not (needs is :planned(found) and found.books(date, lodge_id)) {
      fail refusals.for_night_not_in_plan()
    }

    // allow(slow-guard): a trip has at most 120 confirmations
    departure.trip.put_spare(Bed { date, lodge_id, reference: new.reference })
  })
}

// ## Giving up a bed

// The planner names the lodge, since the date may have come to have another bed since they looked.
data Released is http.Query { lodge_id: LodgeId }

fn release_night(
  planner: Planner,
  edit tx: Tx,
  id: Int,
  date: Date,
  released: Released,
) -> DepartureView {
  writes.update(planner, edit tx, id, (same, departure) => {
    lodge_id = released.lodge_id
    if departure.trip.spare_at(date, lodge_id) is not none { fail refusals.for_releasing_a_spare() }

    if not departure.trip.is_confirmed_at(date, lodge_id) { fail error.not_found() }
    stored.mark_released(planner, edit same, id, date, lodge_id)
    departure.trip.release(date, lodge_id)
  })
}

fn remove_spare(planner: Planner, edit tx: Tx, id: Int, date: Date, lodge_id: LodgeId) {
  _ = writes.update(planner, edit tx, id, (same, departure) => {
    if departure.trip.is_confirmed_at(date, lodge_id) {
      fail refusals.for_removing_a_confirmation()
    }

    if departure.trip.spare_at(date, lodge_id) is none { fail error.not_found() }
    stored.mark_removed(planner, edit same, id, date, lodge_id)
    departure.trip.remove_spare(date, lodge_id)
  })
}
