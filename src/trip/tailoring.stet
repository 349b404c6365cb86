// A planner's own changes to one trip: new days, a new start, or canceling it.
part of trip

// Gives the trip the start and the days that a planner has chosen for this party. `standard` has
// the master's days, from the trip's version and the latest.
pub fn Trip.tailor(
  edit self,
  starts_on: StartDate,
  take days: Days,
  standard: [Day],
  roads: Roads,
  today: Date,
) {
  claim @confirmations == old @confirmations and @spares == old @spares and @version == old @version
  claim if succeeds {
    @starts_on == starts_on and @days == old days and route.can_be_driven(@days, roads)
  } else {
    self == old self
  }

  // A new title or lodge that isn't the master's is recorded as chosen. A day that the planner
  // leaves alone stays as chosen as it was.
  claim every day in @days {
    same = (old @days + standard).filter(other => other.id == day.id)
    if same.all(other => other.title != day.title)
        or same.all(other => other.lodge_id != day.lodge_id) {
      @chosen.cover(day.id)
    }
  }

  claim every day in @days {
    if (old @days).has(day) { @chosen.cover(day.id) == (old @chosen).cover(day.id) }
  }

  // So tailoring a trip at the latest version leaves it no custom day that isn't chosen.
  claim if (old @chosen).cover_differences(old @days, standard) {
    @chosen.cover_differences(@days, standard)
  }

  // No date that's over gains a day, loses one or has it altered.
  claim every date: Date {
    if date.day_number() < today.day_number() {
      day_on(@starts_on, @days, date) == day_on(old @starts_on, old @days, date)
    }
  }

  // Days that can be driven are accepted, if they keep the confirmed nights and the days that are
  // over.
  spec elapsed = today.day_number() - old @starts_on.day_number()
  spec keeps_past = if elapsed > 0 {
    starts_on == old @starts_on
      and (old days).first_items(elapsed) == (old @days).first_items(elapsed)
  } else {
    starts_on.day_number() >= today.day_number()
  }

  claim succeeds
    == (keeps_past
      and route.can_be_driven(old days, roads)
      and keeps_nights(@confirmations, starts_on, old days))

  var conflicts = route.conflicts(days, roads) + lost_nights(@confirmations, starts_on, days)
  if past(starts_on, days, today) != past(@starts_on, @days, today) { conflicts.push(:in_the_past) }
  if not conflicts.is_empty() { fail Refused { conflicts } }

  @chosen = @chosen.after_tailoring(@days, days, standard)
  @starts_on = starts_on
  @days = days
}

// A trip that's canceled loses all of its days.
pub fn Trip.conflicts_with_canceling(self, today: Date) -> List<Conflict> {
  claim result.is_empty()
    == (@confirmations.is_empty() and today.day_number() <= @starts_on.day_number())

  if past(@starts_on, @days, today) is not none { return [:in_the_past] }
  lost_nights(@confirmations, @starts_on, [])
}

// Returns the days that are over, with the date of the first.
fn past(starts_on: Date, days: [Day], today: Date) -> (Date, [Day])? {
  elapsed = today.day_number() - starts_on.day_number()
  if elapsed > 0 { (starts_on, days.first_items(elapsed)) } else { none }
}
