// Loads and saves departures.
import error
import sql { Row, Rows }
import time { Date }
import server/db { Tx }
import ./access { Departures, Planner }
import ./choices { Choices }
import ./ids
import ./itinerary { Day, LodgeId }
import ./trip { Bed, StartDate, Trip }

pub data Departure { id: Int, master_id: Int, agent_id: Int, party: Text, trip: Trip }

data DepartureRow is Row {
  id: Int,
  master_id: Int,
  version: Int,
  agent_id: Int,
  party: Text,
  starts_on: StartDate,
  chosen: Choices,
}

data DayRow is Row { departure_id: Int, date: Date, day: Day }
data BedRow is Row { departure_id: Int, bed: Bed }
data LoadedBed is Row { is_spare: Bool, bed: Bed }

// Fails with 404 unless the departure is one of `allowed`.
pub fn load(edit tx: Tx, allowed: Rows<Departures>, id: Int) -> Departure {
  found = error.found(tx.find<DepartureRow>(allowed, id))
  days = tx.all<Day>(
    "select id, title, lodge_id from {access.departure_days()} where departure_id = {id} order by date"
  )

  // One statement reads both kinds, since a push does this for each departure.
  beds = tx.all<LoadedBed>("""
    select false as is_spare, date, lodge_id, reference
    from {access.confirmations()} where departure_id = {id}
    union all
    select true, date, lodge_id, reference from {access.spares()} where departure_id = {id}
    order by date, lodge_id
    """)
  confirmations = beds.filter(row => not row.is_spare).map(row => row.bed)
  spares = beds.filter(row => row.is_spare).map(row => row.bed)

  Departure {
    id,
    master_id: found.master_id,
    agent_id: found.agent_id,
    party: found.party,
    // allow(slow-guard): a trip has at most 120 days
    trip: Trip.from_stored(
      found.starts_on, found.version, days, found.chosen, confirmations, spares,
    ) else panic("the database ties each confirmation to its night, and has each bed once"),
  }
}

pub data SpareRow is Row { departure_id: Int, party: Text, bed: Bed }

pub fn spares_of(allowed: Rows<Departures>) -> Rows<SpareRow> {
  """
    select departure_id, party, date, lodge_id, reference
    from {access.spares()} join {allowed} on departure.id = spare.departure_id
    """
}

pub fn add(
  planner: Planner,
  edit tx: Tx,
  master_id: Int,
  agent_id: Int,
  party: Str,
  take new: Trip,
) -> Departure {
  added = Departure { id: ids.unpredictable(), master_id, agent_id, party, trip: new }
  tx.insert(access.departures_to_change(planner), added.row())
  _ = tx.insert_all(access.departure_days_to_change(planner), added.day_rows())
  added
}

// Writes what differs between a departure as it was loaded and as it is now.
pub fn save(planner: Planner, edit tx: Tx, before: Departure, after: Departure) {
  // Every write ends by making confirmations of the spares that fit.
  proved require after.trip.has_no_spare_to_use()

  tx.save(access.departures_to_change(planner), before.row(), after.row())

  // Writing days is most of what a push costs, so those that are the same are left alone.
  (old_rows, new_rows) = (before.day_rows(), after.day_rows())
  stale = old_rows.filter(row => not new_rows.has(row)).map(row => row.date)
  fresh = new_rows.filter(row => not old_rows.has(row))
  days = access.departure_days_to_change(planner)
  if not stale.is_empty() {
    tx.execute("delete from {days} where departure_id = {after.id} and date = any({stale})")
  }

  _ = tx.insert_all(days, fresh)

  save_confirmations(
    planner,
    edit tx,
    after.id,
    before.trip.confirmations,
    after.trip.confirmations,
  )
  save_spares(planner, edit tx, after.id, before.trip.spares, after.trip.spares)
}

fn save_confirmations(planner: Planner, edit tx: Tx, id: Int, before: [Bed], after: [Bed]) {
  rows = access.confirmations_to_change(planner)
  for bed in without(before, after) {
    tx.execute("delete from {rows} where departure_id = {id} and date = {bed.date}")
  }

  _ = tx.insert_all(rows, without(after, before).map(bed => BedRow { departure_id: id, bed }))
}

fn save_spares(planner: Planner, edit tx: Tx, id: Int, before: [Bed], after: [Bed]) {
  rows = access.spares_to_change(planner)
  for bed in without(before, after) {
    tx.execute(
      "delete from {rows} where departure_id = {id} and date = {bed.date} and lodge_id = {bed.lodge_id}"
    )
  }

  _ = tx.insert_all(rows, without(after, before).map(bed => BedRow { departure_id: id, bed }))
}

fn without(beds: [Bed], others: [Bed]) -> List<Bed> {
  Set.of(beds).difference(Set.of(others)).keys()
}

// Tells the database that a planner has released this night, so that `save` may drop it.
pub fn mark_released(planner: Planner, edit tx: Tx, id: Int, date: Date, lodge_id: LodgeId) {
  tx.must_change("""
    update {access.confirmations_to_change(planner)} set is_released = true
    where departure_id = {id} and date = {date} and lodge_id = {lodge_id}
    """)
}

// Tells the database that a planner has rebooked these nights, so that `save` may make them spares.
pub fn mark_given_back(planner: Planner, edit tx: Tx, id: Int, beds: [Bed]) {
  tx.execute("""
    update {access.confirmations_to_change(planner)} set is_released = true, is_given_back = true
    where departure_id = {id} and date = any({beds.map(bed => bed.date)})
    """)
}

// Tells the database that a planner has removed this spare, so that `save` may drop it.
pub fn mark_removed(planner: Planner, edit tx: Tx, id: Int, date: Date, lodge_id: LodgeId) {
  tx.must_change("""
    update {access.spares_to_change(planner)} set is_removed = true
    where departure_id = {id} and date = {date} and lodge_id = {lodge_id}
    """)
}

// Tells the database that a planner has declined the changes up to this version, so that `save` may
// reach it without them. The database notes here whether that leaves the trip in its own order.
pub fn mark_declined(planner: Planner, edit tx: Tx, id: Int, version: Int) {
  tx.must_change(
    "update {access.departures_to_change(planner)} set declined_through = {version} where id = {id}"
  )
}

pub fn delete(planner: Planner, edit tx: Tx, departure: Departure) {
  // No bed is forgotten with it.
  proved require departure.trip.confirmations.is_empty() and departure.trip.spares.is_empty()

  tx.delete(access.departures_to_change(planner), departure.row())
}

fn Departure.row(self) -> DepartureRow {
  DepartureRow {
    id: @id,
    master_id: @master_id,
    version: @trip.version,
    agent_id: @agent_id,
    party: @party,
    starts_on: @trip.starts_on,
    chosen: @trip.chosen,
  }
}

fn Departure.day_rows(self) -> List<DayRow> {
  List.filled_by(@trip.days.size, at => {
    DayRow { departure_id: @id, date: @trip.date_of(at), day: @trip.days[at] }
  })
}
