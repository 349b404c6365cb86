// One party's dated copy of a master, and every way in which it may change. Nothing here reads the
// database or the clock.
import time { Date }
import ./conflict { Conflict }
import ./itinerary { Day }
import ./route { Roads }

// This leaves room in the calendar for the longest trip.
pub type StartDate = Date where it.year < 9999

// The days fall on consecutive dates, and the party leaves on the morning after the last.
// `version` is that of the master which the trip was last brought level with.
pub type Trip {
  pub readonly starts_on: StartDate,
  pub readonly version: Int,
  pub readonly days: List<Day>,
}

pub data Refused { conflicts: List<Conflict> }

pub fn Trip.new(starts_on: StartDate, version: Int, take days: List<Day>, today: Date) -> Trip {
  if starts_on.is_before(today) { fail Refused { conflicts: [:in_the_past] } }
  Trip { starts_on, version, days }
}

pub fn Trip.restore(starts_on: StartDate, version: Int, take days: List<Day>) -> Trip {
  Trip { starts_on, version, days }
}

pub fn Trip.date_of(self, position: Int) -> Date {
  @starts_on.plus_days(position) else panic("a StartDate leaves room for the longest trip")
}

// Gives the trip the start and the days that a planner has chosen for this party.
pub fn Trip.tailor(
  edit self,
  starts_on: StartDate,
  take days: List<Day>,
  roads: Roads,
  today: Date,
) {
  var conflicts = route.conflicts(days, roads)
  if past(starts_on, days, today) != past(@starts_on, @days, today) { conflicts.push(:in_the_past) }
  if not conflicts.is_empty() { fail Refused { conflicts } }

  @starts_on = starts_on
  @days = days
}

// Returns the days that are over, with the date of the first.
fn past(starts_on: Date, days: [Day], today: Date) -> (Date, [Day])? {
  elapsed = today.day_number() - starts_on.day_number()
  if elapsed > 0 { (starts_on, days.first_items(elapsed)) } else { none }
}

// Tanzania is three hours ahead of UTC all year.
pub fn date_in_tanzania(now: Moment) -> Date { time.date(now + 3h) }
