// One party's dated copy of a master. The parts have every way in which it may change. Nothing here
// or in them reads the database or the clock.
part trip/beds, trip/tailoring, trip/following, trip/rebooking

import json { Json }
import sql { Row }
import time { Date }
import ./choices { Choices }
import ./conflict { Conflict, LostNight }
import ./itinerary { Day, DayId, Days, LodgeId }
import ./merge { Change }
import ./plan { BedToBook }
import ./route { Roads }

// This leaves room in the calendar for the longest trip.
pub type StartDate = Date where it.year < 9999

// The days fall on consecutive dates, and the party leaves on the morning after the last.
// `version` is that of the master which the trip was last brought level with. `spares` are the beds
// that lodges hold for the party besides its confirmed nights.
pub type Trip {
  pub readonly starts_on: StartDate,
  pub readonly version: Int,
  pub readonly days: List<Day>,
  pub readonly chosen: Choices = Choices {},
  pub readonly confirmations: List<Bed> = [],
  pub readonly spares: List<Bed> = [],
}
  // On each confirmed night, the party sleeps at the lodge that confirmed it.
  claim every night in @confirmations { lodge_on(@starts_on, @days, night.date) == night.lodge_id }

  // No day comes twice.
  claim @days.all_distinct(day => day.id)

  // No bed is counted twice.
  claim (@confirmations + @spares).all_distinct(bed => (bed.date, bed.lodge_id))

pub data Refused { conflicts: List<Conflict> }

pub fn Trip.new(starts_on: StartDate, version: Int, take days: Days, today: Date) -> Trip {
  claim succeeds == (starts_on.day_number() >= today.day_number())
  claim if succeeds {
    result.starts_on == starts_on and result.version == version and result.days == days
  }

  if starts_on.is_before(today) { fail Refused { conflicts: [:in_the_past] } }
  Trip { starts_on, version, days }
}

// This is none if a confirmation doesn't fit the days, or a bed comes twice.
pub fn Trip.from_stored(
  starts_on: StartDate,
  version: Int,
  take days: Days,
  take chosen: Choices,
  take confirmations: List<Bed>,
  take spares: List<Bed>,
) -> Trip? {
  places = (confirmations + spares).map(bed => (bed.date, bed.lodge_id))
  if Set.of(places).size != places.size { return none }
  if not lost_nights(confirmations, starts_on, days).is_empty() { return none }
  Trip { starts_on, version, days, chosen, confirmations, spares }
}

pub fn Trip.is_future(self, today: Date) -> Bool { today.is_before(@starts_on) }

pub fn Trip.date_of(self, position: Int) -> Date {
  claim result.day_number() == @starts_on.day_number() + position

  @starts_on.plus_days(position) else panic("a StartDate leaves room for the longest trip")
}

// What the party does on a date, if that's during its trip.
pub spec fn day_on(starts_on: Date, days: [Day], date: Date) -> Day? {
  at = date.day_number() - starts_on.day_number()
  if 0 <= at < days.size { days[at] } else { none }
}

fn lodge_on(starts_on: Date, days: [Day], date: Date) -> LodgeId? {
  claim every at in 0..days.size {
    if date.day_number() == starts_on.day_number() + at { result == days[at].lodge_id }
  }

  claim (result is not none) == (0 <= date.day_number() - starts_on.day_number() < days.size)

  days.get(date.day_number() - starts_on.day_number())?.lodge_id
}
