// The routes for rebooking a party that's held by its confirmed nights.
import error
import json { Json }
import time { Date }
import server/db { Tx }
import server/http { MaybeStaff }
import server/verbs { Verbs }
import ./access { User }
import ./calendar { today }
import ./departure_view { DayView }
import ./plan { NeededBed }
import ./push
import ./refusals
import ./stored
import ./trip { Bed }

pub fn add_routes(edit router: http.Router<User>) {
  router.query("GET /departures/:id/rebooking", show_plan)
}

data PlanView is Json {
  version: Int,
  ends_on: Date,
  days: List<DayView>,
  book: List<NeededBed>,
  give_back: List<Bed>,
}

fn show_plan(user: MaybeStaff<User>, edit tx: Tx, id: Int) -> PlanView {
  departure = stored.load(edit tx, access.visible_departures(user), id)
  pending = push.pending_for(edit tx, departure, today())
    else fail error.conflict("Nothing is pending for this departure.", code: "not_pending")
  beds = pending.plan_for(edit tx, departure.trip) catch trip.Refused(refused) {
    fail refusals.for_conflicts(refused.conflicts)
  }

  after = departure.trip.if_rebooked(pending.change, pending.version)
  PlanView {
    version: after.version,
    ends_on: after.date_of(after.days.size),
    days: departure_view.days(edit tx, departure.master_id, after),
    book: beds.book,
    give_back: beds.give_back,
  }
}
