// How a stored departure is changed, whether by a planner's request or by a push.
import error
import time { Date }
import server/db { Tx }
import ./access { Planner }
import ./calendar
import ./departure_view { DepartureView }
import ./pending { Pending, pending_for }
import ./stored { Departure }
import ./trip { Outcome }

// Makes a planner's change to one departure, and returns it as it then stands.
pub fn update(
  planner: Planner,
  edit tx: Tx,
  id: Int,
  change: fn(edit Tx, edit Departure) fails error.Error,
) -> DepartureView {
  before = stored.load(edit tx, access.all_departures(planner), id)
  var after = copy before
  change(edit tx, edit after)

  today = calendar.today()
  pending = pending_for(edit tx, after, today)
  _ = finish(planner, edit tx, before, edit after, pending, today)
  departure_view.of(edit tx, after, calendar.today())
}

// Every write ends here. It may have cleared the last conflict, so what's pending is tried. Then
// any spare that fits is used, and whatever differs from `before` is saved.
pub fn finish(
  planner: Planner,
  edit tx: Tx,
  before: Departure,
  edit after: Departure,
  pending: Pending?,
  today: Date,
) -> Outcome {
  outcome = match pending {
    some(due) => due.offer_to(edit tx, edit after.trip, today)
    none => Outcome.not_due
  }

  after.trip.use_spares()

  // A push leaves a held departure as it was, and needn't compare each of its rows.
  if after != before { stored.save(planner, edit tx, before, after) }
  outcome
}
