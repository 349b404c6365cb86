// How a trip that's held by its confirmed nights takes a change, by moving into its spares.
part of trip

// Returns the trip as rebooking would leave it, even if that would now be refused.
pub fn Trip.if_rebooked(self, change: Change, version: Int) -> Trip {
  claim result.days == change.applied_to(@days) and result.version == version
  claim result.starts_on == @starts_on
  claim result.chosen.have_gained_differences(@chosen, result.days, change.latest)
  claim result.has_no_spare_to_use() and result.has_beds_of(self)

  var after = copy self

  // allow(slow-guard): it costs less than the merge itself
  after.set_days_and_sort_beds(change.applied_to(@days))
  after.reach(version, change.latest)
  after
}

pub type Rebooking =
  | done(given_back: List<Bed>)
  | not_due
  | held(List<Conflict>)
  | beds_missing(List<BedToBook>)

// Takes all of the change and swaps the old beds for the spares, or stays as it was.
pub fn Trip.rebook(
  edit self,
  change: Change,
  version: Int,
  roads: Roads,
  today: Date,
) -> Rebooking {
  // It's all or nothing, and just what the plan showed.
  claim if result is :done(_) {
    change.is_taken(old @days, @days)
      and change.is_in_order(old @days, @days)
      and @version == version
      and route.can_be_driven(@days, roads)
      and self == (old self).if_rebooked(change, version)
  } else {
    self == old self
  }

  // It keeps the start, the custom days and every bed.
  claim @starts_on == old @starts_on and @has_beds_of(old self)
  claim @keeps_custom_days_of(old self, change.base)

  // It records choices as any other change does.
  claim if result is :done(_) { @has_chosen_custom_days(change.latest) }
  claim if result is :done(_) {
    @chosen.have_gained_differences(old @chosen, @days, change.latest)
  }

  // Nobody is left short. Each date and each day that had a confirmed bed, and is still in the
  // trip, has one.
  claim every date: Date {
    if day_on(@starts_on, @days, date) is some(day) and (old self).has_bed_for(date, day.id) {
      @confirmations.any(bed => bed.date == date)
    }
  } by {
    spares_fill_the_gaps(old self, self, date)
  }

  // It's refused only for these, and for the first that applies.
  spec has_begun = today.day_number() >= (old @starts_on).day_number()
  claim (result is :not_due) == has_begun
  claim (result is :held(_))
    == (not has_begun
      and (old self).conflicts_with(change, roads).any(found => found is not :confirmed_night(_)))
  claim if result is :held(others) {
    others
      == (old self).conflicts_with(change, roads).filter(found => found is not :confirmed_night(_))
  }

  claim if result is :beds_missing(nights) {
    not nights.is_empty() and every night in nights {
      plan.must_book(old self, change.applied_to(old @days), night.date, night.lodge_id)
        and @spares.all(bed => bed.date != night.date or bed.lodge_id != night.lodge_id)
    }
  }

  if not @is_future(today) { return :not_due }
  beds = plan.of(self, change, roads) catch refused { return :held(refused.conflicts) }
  missing = beds.book.filter(night => night.reference is none)
  if not missing.is_empty() { return :beds_missing(missing) }

  // No custom day or missing road is in the way, and each bed to book is among the spares.
  spec lost = change.custom_days_lost(@days, @chosen)
  prove if lost.size > 0 {
    lost.has(lost[0]) and @conflicts_with(change, roads).has(lost[0])
  }

  spec gaps = route.conflicts(change.applied_to(@days), roads)
  prove if gaps.size > 0 {
    gaps.has(gaps[0]) and @conflicts_with(change, roads).has(gaps[0])
  }

  prove plan.has_each_spare(self, change.applied_to(@days))

  // allow(repeated-copy): it's one copy of one trip
  self = @if_rebooked(change, version)
  :done(beds.give_back)
}

proof fn spares_fill_the_gaps(before: Trip, after: Trip, date: Date) {
  claim if after.starts_on == before.starts_on
      and after.has_beds_of(before)
      and after.has_no_spare_to_use()
      and plan.has_each_spare(before, after.days)
      and day_on(after.starts_on, after.days, date) is some(day)
      and before.has_bed_for(date, day.id) {
    after.confirmations.any(bed => bed.date == date)
  }

  day = day_on(after.starts_on, after.days, date) else return
  beds = if plan.must_book(before, after.days, date, day.lodge_id) {
    before.spares
  } else {
    before.confirmations
  }

  found = beds.first_where(bed => bed.date == date and bed.lodge_id == day.lodge_id) else return
  prove before.has_bed(found)
}
