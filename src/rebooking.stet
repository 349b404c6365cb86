// The routes for rebooking a party that's held by its confirmed nights.
import json { Json }
import time { Date }
import server/db { Tx }
import server/http { MaybeStaff }
import server/verbs { Verbs }
import ./access { Planner, User }
import ./calendar
import ./departure_view { DayView, DepartureView }
import ./pending { pending_for }
import ./plan { BedToBook }
import ./refusals
import ./stored
import ./trip { Bed }
import ./writes

pub fn add_routes(edit router: http.Router<User>) {
  router.query("GET /departures/:id/rebooking", show_plan)
  router.change("POST /departures/:id/rebook", rebook)
}

data PlanView is Json {
  version: Int,
  ends_on: Date,
  days: List<DayView>,
  book: List<BedToBook>,
  give_back: List<Bed>,
}

fn show_plan(user: MaybeStaff<User>, edit tx: Tx, id: Int) -> PlanView {
  departure = stored.load(edit tx, access.visible_departures(user), id)
  pending =
    pending_for(edit tx, departure, calendar.today()) else fail refusals.for_nothing_pending()
  beds = pending.plan_for(edit tx, departure.trip) catch trip.Refused(refused) {
    fail refusals.for_conflicts(refused.conflicts)
  }

  after = departure.trip.if_rebooked(pending.change, pending.version)
  PlanView {
    version: after.version,
    ends_on: after.date_of(after.days.size),
    days: departure_view.days(edit tx, departure.master_id, after),
    book: beds.book,
    give_back: beds.give_back,
  }
}

// The planner names the plan's version, so that they don't take a later one that they haven't seen.
data Approved is Json { version: Int }

fn rebook(planner: Planner, edit tx: Tx, id: Int, approved: Approved) -> DepartureView {
  writes.update(planner, edit tx, id, (same, departure) => {
    today = calendar.today()
    pending = pending_for(edit same, departure, today) else fail refusals.for_version_not_pending()
    if pending.version != approved.version { fail refusals.for_version_not_pending() }

    known = pending.roads_for(edit same, departure.trip)
    match departure.trip.rebook(pending.change, pending.version, known, today) {
      :done(given_back) => stored.mark_given_back(planner, edit same, id, given_back)
      :held(conflicts) => fail refusals.for_conflicts(conflicts)
      :beds_missing(nights) => fail refusals.for_missing_beds(nights)
      :not_due => panic("pending_for and rebook agree")
    }
  })
}
