// A departure's complete itinerary, as planners and its agent see it.
import json { Json }
import time { Date }
import server/db { Tx }
import server/row_ids { Id }
import ./access { Departures }
import ./atlas { TransferView }
import ./itinerary { DayId }
import ./lodges { Lodge }
import ./merge
import ./pending { pending_for }
import ./pending_view { PendingView }
import ./stored { Departure }
import ./trip { Trip }
import ./versions

pub data DepartureView {
  id: Id<Departures>,
  party: Text,
  agent_id: Int,
  master_id: Int,
  version: Int,
  starts_on: Date,
  ends_on: Date,
  days: List<DayView>,
  pending: PendingView?,
}

pub DepartureView is Json { writes_null = true }

// These are part of the departure, and go when it does.
pub DepartureView is row_ids.Searchable {
  skip days
  skip pending
}

pub data DayView {
  id: DayId,
  date: Date,
  title: Text,
  is_custom: Bool,
  transfer: TransferView?,
  lodge: Lodge,
  confirmation: Text?,  // The lodge's reference, if the night is confirmed.
}

pub DayView is Json { writes_null = true }

pub fn of(edit tx: Tx, departure: Departure, today: Date) -> DepartureView {
  shown = departure.trip
  pending = pending_for(edit tx, departure, today)

  DepartureView {
    id: Id<Departures>(departure.id),
    party: departure.party,
    agent_id: departure.agent_id,
    master_id: departure.master_id,
    version: shown.version,
    starts_on: shown.starts_on,
    ends_on: shown.date_of(shown.days.size),
    days: days(edit tx, departure.master_id, shown),
    pending: pending.map(found => pending_view.of(edit tx, shown, found)),
  }
}

pub fn days(edit tx: Tx, master_id: Int, shown: Trip) -> List<DayView> {
  places = atlas.load(edit tx, shown.days)
  base = versions.days(edit tx, master_id, shown.version)

  List.filled_by(shown.days.size, at => DayView {
    id: shown.days[at].id,
    date: shown.date_of(at),
    title: shown.days[at].title,
    is_custom: merge.is_custom(shown.days[at], base, shown.chosen),
    transfer: places.transfer_on(shown.days, at),
    lodge: places.lodge(shown.days[at].lodge_id),
    confirmation: shown.confirmation_on(shown.date_of(at))?.reference,
  })
}
