// One party's dated copy of a master, and every way in which it may change. Nothing here reads the
// database or the clock.
import json { Json }
import sql { Row }
import time { Date }
import ./choices { Choices }
import ./conflict { Conflict, LostNight }
import ./itinerary { Day, DayId, Days, LodgeId }
import ./merge { Change }
import ./plan { BedToBook }
import ./route { Roads }

// This leaves room in the calendar for the longest trip.
pub type StartDate = Date where it.year < 9999

// A lodge's promise of a bed on a date. It isn't tied to one of the trip's days, so nothing that
// shifts those can move it. They can only stop fitting it.
pub data Bed is Json, Row { date: Date, lodge_id: LodgeId, reference: Text }

pub fn Bed.is_at(self, date: Date, lodge_id: LodgeId) -> Bool {
  @date == date and @lodge_id == lodge_id
}

// A party with these days would sleep in it.
pub fn Bed.fits(self, starts_on: Date, days: [Day]) -> Bool {
  lodge_on(starts_on, days, @date) == @lodge_id
}

// The days fall on consecutive dates, and the party leaves on the morning after the last.
// `version` is that of the master which the trip was last brought level with. `spares` are the beds
// that lodges hold for the party besides its confirmed nights.
pub type Trip {
  pub readonly starts_on: StartDate,
  pub readonly version: Int,
  pub readonly days: List<Day>,
  pub readonly chosen: Choices = Choices {},
  pub readonly confirmations: List<Bed> = [],
  pub readonly spares: List<Bed> = [],
}
  // On each confirmed night, the party sleeps at the lodge that confirmed it.
  claim every night in @confirmations { lodge_on(@starts_on, @days, night.date) == night.lodge_id }

  // No day comes twice.
  claim @days.all_distinct(day => day.id)

  // No bed is counted twice.
  claim (@confirmations + @spares).all_distinct(bed => (bed.date, bed.lodge_id))

pub data Refused { conflicts: List<Conflict> }

pub fn Trip.new(starts_on: StartDate, version: Int, take days: Days, today: Date) -> Trip {
  claim succeeds == (starts_on.day_number() >= today.day_number())
  claim if succeeds {
    result.starts_on == starts_on and result.version == version and result.days == days
  }

  if starts_on.is_before(today) { fail Refused { conflicts: [:in_the_past] } }
  Trip { starts_on, version, days }
}

// This is none if a confirmation doesn't fit the days, or a bed comes twice.
pub fn Trip.from_stored(
  starts_on: StartDate,
  version: Int,
  take days: Days,
  take chosen: Choices,
  take confirmations: List<Bed>,
  take spares: List<Bed>,
) -> Trip? {
  places = (confirmations + spares).map(bed => (bed.date, bed.lodge_id))
  if Set.of(places).size != places.size { return none }
  if not lost_nights(confirmations, starts_on, days).is_empty() { return none }
  Trip { starts_on, version, days, chosen, confirmations, spares }
}

pub fn Trip.date_of(self, position: Int) -> Date {
  claim result.day_number() == @starts_on.day_number() + position

  @starts_on.plus_days(position) else panic("a StartDate leaves room for the longest trip")
}

fn lodge_on(starts_on: Date, days: [Day], date: Date) -> LodgeId? {
  claim every at in 0..days.size {
    if date.day_number() == starts_on.day_number() + at { result == days[at].lodge_id }
  }

  claim (result is not none) == (0 <= date.day_number() - starts_on.day_number() < days.size)

  days.get(date.day_number() - starts_on.day_number())?.lodge_id
}

// ## Confirmed nights

pub fn Trip.confirmation_on(self, date: Date) -> read Bed? {
  @confirmations.first_where(night => night.date == date)
}

pub fn Trip.is_confirmed_at(self, date: Date, lodge_id: LodgeId) -> Bool {
  @confirmations.any(night => night.is_at(date, lodge_id))
}

// The date is confirmed, or the day is, on whatever date it now falls.
pub spec fn Trip.has_bed_for(self, date: Date, id: DayId) -> Bool {
  @confirmations.any(bed => bed.date == date or day_on(@starts_on, @days, bed.date)?.id == id)
}

pub fn Trip.has_confirmed_day(self, id: DayId) -> Bool {
  claim result == @confirmations.any(bed => day_on(@starts_on, @days, bed.date)?.id == id)

  at = @days.find_where(day => day.id == id) else return false
  @confirmation_on(@date_of(at)) is not none
}

// Returns false if the party doesn't sleep at that lodge on that date, as when the trip has shifted
// since the planner asked the lodge.
pub fn Trip.confirm(edit self, take night: Bed) -> Bool {
  claim result == (lodge_on(@starts_on, @days, night.date) == night.lodge_id)
  claim if result { @confirmations.has(night) } else { self == old self }
  claim every other in old @confirmations { other.date == night.date or @confirmations.has(other) }
  claim self == Trip { ..old self, confirmations: @confirmations, spares: @spares }
  claim @has_other_beds_of(old self, night.date, night.lodge_id)

  if not night.fits(@starts_on, @days) { return false }
  @release(night.date, night.lodge_id)
  @remove_spare(night.date, night.lodge_id)
  @confirmations.push(night)
  true
}

pub fn Trip.release(edit self, date: Date, lodge_id: LodgeId) {
  claim every night in @confirmations { night.date != date or night.lodge_id != lodge_id }
  claim @has_other_beds_of(old self, date, lodge_id)
  claim self == Trip { ..old self, confirmations: @confirmations }

  @confirmations.retain(night => not night.is_at(date, lodge_id))
}

spec fn keeps_nights(confirmations: [Bed], starts_on: Date, days: [Day]) -> Bool {
  every night in confirmations {
    day_on(starts_on, days, night.date)?.lodge_id == night.lodge_id
  }
}

// The night is confirmed, and these days would put the party at the other lodge, or at none.
spec fn is_lost(lost: LostNight, confirmations: [Bed], starts_on: Date, days: [Day]) -> Bool {
  confirmations.any(night => night.date == lost.date and night.lodge_id == lost.lodge_id)
    and lost.new_lodge_id == day_on(starts_on, days, lost.date)?.lodge_id
    and lost.new_lodge_id != lost.lodge_id
}

// Returns a conflict for each confirmed night that these days wouldn't keep.
fn lost_nights(confirmations: [Bed], starts_on: Date, days: [Day]) -> List<Conflict> {
  claim result.is_empty()
    == every night in confirmations { lodge_on(starts_on, days, night.date) == night.lodge_id }
  claim every conflict: Conflict {
    result.has(conflict)
      == (conflict is :confirmed_night(night) and is_lost(night, confirmations, starts_on, days))
  }

  var lost = List<Conflict>()
  for at, night in confirmations {
    // `lost` has just the conflicts of the nights so far.
    invariant every conflict: Conflict {
      lost.has(conflict)
        == (conflict is :confirmed_night(seen)
          and is_lost(seen, confirmations[..at], starts_on, days))
    }

    new_lodge_id = lodge_on(starts_on, days, night.date)
    if new_lodge_id != night.lodge_id {
      lost.push(:confirmed_night(LostNight {
        date: night.date,
        lodge_id: night.lodge_id,
        new_lodge_id,
      }))
    }
  }

  lost
}

// ## Spares

spec fn Trip.has_bed(self, bed: Bed) -> Bool { @confirmations.has(bed) or @spares.has(bed) }

// No bed was lost, gained or altered, though a spare may now be a confirmation, or the reverse.
spec fn Trip.has_beds_of(self, before: Trip) -> Bool {
  every bed: Bed { @has_bed(bed) == before.has_bed(bed) }
}

// Apart from the bed on this date at this lodge, each confirmation and each spare is as it was.
spec fn Trip.has_other_beds_of(self, before: Trip, date: Date, lodge_id: LodgeId) -> Bool {
  every bed: Bed {
    if bed.date != date or bed.lodge_id != lodge_id {
      @confirmations.has(bed) == before.confirmations.has(bed)
        and @spares.has(bed) == before.spares.has(bed)
    }
  }
}

// No spare is for a night that the party spends at its lodge.
pub spec fn Trip.has_no_spare_to_use(self) -> Bool {
  every bed in @spares {
    day_on(@starts_on, @days, bed.date)?.lodge_id != bed.lodge_id
  }
}

pub fn Trip.spare_at(self, date: Date, lodge_id: LodgeId) -> read Bed? {
  @spares.first_where(bed => bed.is_at(date, lodge_id))
}

// Records a spare, or corrects its reference.
pub fn Trip.put_spare(edit self, take spare: Bed) {
  require not @is_confirmed_at(spare.date, spare.lodge_id)
  claim @spares.has(spare) and @has_other_beds_of(old self, spare.date, spare.lodge_id)
  claim self == Trip { ..old self, spares: @spares }

  @remove_spare(spare.date, spare.lodge_id)
  @spares.push(spare)
}

pub fn Trip.remove_spare(edit self, date: Date, lodge_id: LodgeId) {
  claim every bed in @spares { bed.date != date or bed.lodge_id != lodge_id }
  claim @has_other_beds_of(old self, date, lodge_id)
  claim self == Trip { ..old self, spares: @spares }

  @spares.retain(bed => not bed.is_at(date, lodge_id))
}

// Makes a confirmation of each spare that the party sleeps in. This comes last in a write, since a
// spare that was confirmed any sooner could hold up the rest of it.
pub fn Trip.use_spares(edit self) {
  claim @has_no_spare_to_use() and @has_beds_of(old self)
  claim every bed in old @confirmations { @confirmations.has(bed) }
  claim self == Trip { ..old self, confirmations: @confirmations, spares: @spares }

  if not @spares.is_empty() { @set_days_and_sort_beds(@days) }
}

// Gives the trip these days. The beds that fit them are its confirmations, and the rest its spares.
fn Trip.set_days_and_sort_beds(edit self, take days: List<Day>) {
  proved require days.all_distinct(day => day.id)
  claim @has_no_spare_to_use() and @has_beds_of(old self)
  claim self == Trip { ..old self, days: old days, confirmations: @confirmations, spares: @spares }

  beds = @confirmations + @spares
  @confirmations = beds.filter(bed => bed.fits(@starts_on, days))
  @spares = beds.filter(bed => not bed.fits(@starts_on, days))
  @days = days
}

// ## A planner's changes

// What the party does on a date, if that's during its trip.
pub spec fn day_on(starts_on: Date, days: [Day], date: Date) -> Day? {
  at = date.day_number() - starts_on.day_number()
  if 0 <= at < days.size { days[at] } else { none }
}

// Gives the trip the start and the days that a planner has chosen for this party. `standard` has
// the master's days, from the trip's version and the latest.
pub fn Trip.tailor(
  edit self,
  starts_on: StartDate,
  take days: Days,
  standard: [Day],
  roads: Roads,
  today: Date,
) {
  claim @confirmations == old @confirmations and @spares == old @spares and @version == old @version
  claim if succeeds {
    @starts_on == starts_on and @days == old days and route.can_be_driven(@days, roads)
  } else {
    self == old self
  }

  // A new title or lodge that isn't the master's is recorded as chosen. A day that the planner
  // leaves alone stays as chosen as it was.
  claim every day in @days {
    same = (old @days + standard).filter(other => other.id == day.id)
    if same.all(other => other.title != day.title)
        or same.all(other => other.lodge_id != day.lodge_id) {
      @chosen.cover(day.id)
    }
  }

  claim every day in @days {
    if (old @days).has(day) { @chosen.cover(day.id) == (old @chosen).cover(day.id) }
  }

  // So tailoring a trip at the latest version leaves it no custom day that isn't chosen.
  claim if (old @chosen).cover_differences(old @days, standard) {
    @chosen.cover_differences(@days, standard)
  }

  // No date that's over gains a day, loses one or has it altered.
  claim every date: Date {
    if date.day_number() < today.day_number() {
      day_on(@starts_on, @days, date) == day_on(old @starts_on, old @days, date)
    }
  }

  // Days that can be driven are accepted, if they keep the confirmed nights and the days that are
  // over.
  spec elapsed = today.day_number() - old @starts_on.day_number()
  spec keeps_past = if elapsed > 0 {
    starts_on == old @starts_on
      and (old days).first_items(elapsed) == (old @days).first_items(elapsed)
  } else {
    starts_on.day_number() >= today.day_number()
  }

  claim succeeds
    == (keeps_past
      and route.can_be_driven(old days, roads)
      and keeps_nights(@confirmations, starts_on, old days))

  var conflicts = route.conflicts(days, roads) + lost_nights(@confirmations, starts_on, days)
  if past(starts_on, days, today) != past(@starts_on, @days, today) { conflicts.push(:in_the_past) }
  if not conflicts.is_empty() { fail Refused { conflicts } }

  @chosen = @chosen.after_tailoring(@days, days, standard)
  @starts_on = starts_on
  @days = days
}

// A trip that's canceled loses all of its days.
pub fn Trip.conflicts_with_canceling(self, today: Date) -> List<Conflict> {
  claim result.is_empty()
    == (@confirmations.is_empty() and today.day_number() <= @starts_on.day_number())

  if past(@starts_on, @days, today) is not none { return [:in_the_past] }
  lost_nights(@confirmations, @starts_on, [])
}

// Returns the days that are over, with the date of the first.
fn past(starts_on: Date, days: [Day], today: Date) -> (Date, [Day])? {
  elapsed = today.day_number() - starts_on.day_number()
  if elapsed > 0 { (starts_on, days.first_items(elapsed)) } else { none }
}

// ## The master's changes

pub fn Trip.is_future(self, today: Date) -> Bool { today.is_before(@starts_on) }

pub fn Trip.conflicts_with(self, change: Change, roads: Roads) -> List<Conflict> {
  // With no conflicts, each custom day comes through the merge as it was.
  claim if result.is_empty() {
    every day in @days {
      (change.base.has(day) and not @chosen.cover(day.id)) or change.applied_to(@days).has(day)
    }
  }

  // Each conflict that's reported is real, and none is left out.
  claim every conflict: Conflict {
    result.has(conflict) == match conflict {
      :confirmed_night(night) =>
        is_lost(night, @confirmations, @starts_on, change.applied_to(@days))
      :custom_day(custom) =>
        change.loses(custom.day_id, @days, @chosen) or change.reorders(custom.day_id, @days)
      :no_days | :too_many_days | :no_road(_) =>
        route.is_conflict(conflict, change.applied_to(@days), roads)
      :in_the_past => false
    }
  }

  // allow(slow-guard): it costs less than the merge itself
  merged = change.applied_to(@days)
  lost_nights(@confirmations, @starts_on, merged)
    + change.custom_days_lost(@days, @chosen)
    + route.conflicts(merged, roads)
}

// Each day that differed from `base`, or that has a choice, is still there just as it was. One that
// had a choice still has one, so it outlasts any run of changes.
spec fn Trip.keeps_custom_days_of(self, before: Trip, base: [Day]) -> Bool {
  keeps_days = every day in before.days {
    if not base.has(day) or @chosen.cover(day.id) { @days.has(day) }
  }

  keeps_choices = every day in before.days {
    if before.chosen.cover(day.id) { @chosen.cover(day.id) }
  }

  keeps_days and keeps_choices
}

spec fn Trip.has_chosen_custom_days(self, version: [Day]) -> Bool {
  every day in @days { version.has(day) or @chosen.cover(day.id) }
}

pub type Outcome = applied | held(List<Conflict>) | not_due

// Takes all of the change that leads to the master's `version`, or stays as it was.
pub fn Trip.follow(edit self, change: Change, version: Int, roads: Roads, today: Date) -> Outcome {
  // It's all or nothing.
  claim if result is :applied {
    change.is_taken(old @days, @days)
      and change.is_in_order(old @days, @days)
      and @version == version
      and route.can_be_driven(@days, roads)
  } else {
    self == old self
  }

  // With the type's claim, this means that no confirmed night moves.
  claim @confirmations == old @confirmations and @starts_on == old @starts_on
  claim @spares == old @spares

  claim @keeps_custom_days_of(old self, change.base)

  // Each day that's custom at the version which it takes counts as chosen.
  claim if result is :applied { @has_chosen_custom_days(change.latest) }
  claim if result is :applied {
    @chosen.have_gained_differences(old @chosen, @days, change.latest)
  }

  // A future party with no tailoring and no confirmed night gets exactly the master's days. So a
  // restore gives it back the days that it had, and with them their dates and transfers.
  claim if (old self).is_future(today)
      and old @days == change.base
      and old @chosen == Choices {}
      and @confirmations.is_empty()
      and merge.follows_order_of(change.base, change.latest)
      and route.can_be_driven(change.latest, roads) {
    result is :applied and @days == change.latest and @chosen == Choices {}
  } by {
    merge.untailored_gets_latest(change)
  }

  // A trip is left alone once it has begun. One that's held is told why.
  claim (result is :not_due) == (today.day_number() >= @starts_on.day_number())
  claim if result is :held(conflicts) {
    not conflicts.is_empty() and conflicts == @conflicts_with(change, roads)
  }

  if not @is_future(today) { return :not_due }
  conflicts = @conflicts_with(change, roads)
  if not conflicts.is_empty() { return :held(conflicts) }

  // allow(slow-guard): it costs less than the merge itself
  @days = change.applied_to(@days)
  @reach(version, change.latest)
  :applied
}

// Passes over the master's changes up to its `version`. The trip stays as it is, so the ways in
// which it differs from that version now count as chosen.
pub fn Trip.decline(edit self, version: Int, master_days: [Day]) {
  claim self == Trip { ..old self, version, chosen: @chosen }
  claim @chosen.have_gained_differences(old @chosen, @days, master_days)

  @reach(version, master_days)
}

// A trip's version only changes here. Whatever then differs from the master is recorded as chosen,
// or it would stop being custom as soon as a later version matched it.
fn Trip.reach(edit self, version: Int, master_days: [Day]) {
  @chosen.add_differences(@days, master_days)
  @version = version
}

// ## Rebooking

// Returns the trip as rebooking would leave it, even if that would now be refused.
pub fn Trip.if_rebooked(self, change: Change, version: Int) -> Trip {
  claim result.days == change.applied_to(@days) and result.version == version
  claim result.starts_on == @starts_on
  claim result.chosen.have_gained_differences(@chosen, result.days, change.latest)
  claim result.has_no_spare_to_use() and result.has_beds_of(self)

  var after = copy self

  // allow(slow-guard): it costs less than the merge itself
  after.set_days_and_sort_beds(change.applied_to(@days))
  after.reach(version, change.latest)
  after
}

pub type Rebooking =
  | done(given_back: List<Bed>)
  | not_due
  | held(List<Conflict>)
  | beds_missing(List<BedToBook>)

// Takes all of the change and swaps the old beds for the spares, or stays as it was.
pub fn Trip.rebook(
  edit self,
  change: Change,
  version: Int,
  roads: Roads,
  today: Date,
) -> Rebooking {
  // It's all or nothing, and just what the plan showed.
  claim if result is :done(_) {
    change.is_taken(old @days, @days)
      and change.is_in_order(old @days, @days)
      and @version == version
      and route.can_be_driven(@days, roads)
      and self == (old self).if_rebooked(change, version)
  } else {
    self == old self
  }

  // It keeps the start, the custom days and every bed.
  claim @starts_on == old @starts_on and @has_beds_of(old self)
  claim @keeps_custom_days_of(old self, change.base)

  // It records choices as any other change does.
  claim if result is :done(_) { @has_chosen_custom_days(change.latest) }
  claim if result is :done(_) {
    @chosen.have_gained_differences(old @chosen, @days, change.latest)
  }

  // Nobody is left short. Each date and each day that had a confirmed bed, and is still in the
  // trip, has one.
  claim every date: Date {
    if day_on(@starts_on, @days, date) is some(day) and (old self).has_bed_for(date, day.id) {
      @confirmations.any(bed => bed.date == date)
    }
  } by {
    spares_fill_the_gaps(old self, self, date)
  }

  // It's refused only for these, and for the first that applies.
  spec has_begun = today.day_number() >= (old @starts_on).day_number()
  claim (result is :not_due) == has_begun
  claim (result is :held(_))
    == (not has_begun
      and (old self).conflicts_with(change, roads).any(found => found is not :confirmed_night(_)))
  claim if result is :held(others) {
    others
      == (old self).conflicts_with(change, roads).filter(found => found is not :confirmed_night(_))
  }

  claim if result is :beds_missing(nights) {
    not nights.is_empty() and every night in nights {
      plan.must_book(old self, change.applied_to(old @days), night.date, night.lodge_id)
        and @spares.all(bed => bed.date != night.date or bed.lodge_id != night.lodge_id)
    }
  }

  if not @is_future(today) { return :not_due }
  beds = plan.of(self, change, roads) catch refused { return :held(refused.conflicts) }
  missing = beds.book.filter(night => night.reference is none)
  if not missing.is_empty() { return :beds_missing(missing) }

  // No custom day or missing road is in the way, and each bed to book is among the spares.
  spec lost = change.custom_days_lost(@days, @chosen)
  prove if lost.size > 0 {
    lost.has(lost[0]) and @conflicts_with(change, roads).has(lost[0])
  }

  spec gaps = route.conflicts(change.applied_to(@days), roads)
  prove if gaps.size > 0 {
    gaps.has(gaps[0]) and @conflicts_with(change, roads).has(gaps[0])
  }

  prove plan.has_each_spare(self, change.applied_to(@days))

  // allow(repeated-copy): it's one copy of one trip
  self = @if_rebooked(change, version)
  :done(beds.give_back)
}

proof fn spares_fill_the_gaps(before: Trip, after: Trip, date: Date) {
  claim if after.starts_on == before.starts_on
      and after.has_beds_of(before)
      and after.has_no_spare_to_use()
      and plan.has_each_spare(before, after.days)
      and day_on(after.starts_on, after.days, date) is some(day)
      and before.has_bed_for(date, day.id) {
    after.confirmations.any(bed => bed.date == date)
  }

  day = day_on(after.starts_on, after.days, date) else return
  beds = if plan.must_book(before, after.days, date, day.lodge_id) {
    before.spares
  } else {
    before.confirmations
  }

  found = beds.first_where(bed => bed.date == date and bed.lodge_id == day.lodge_id) else return
  prove before.has_bed(found)
}
