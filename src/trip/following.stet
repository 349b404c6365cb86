// How a trip takes the master's changes, or declines them.
part of trip

pub fn Trip.conflicts_with(self, change: Change, roads: Roads) -> List<Conflict> {
  // With no conflicts, each custom day comes through the merge as it was.
  claim if result.is_empty() {
    every day in @days {
      (change.base.has(day) and not @chosen.cover(day.id)) or change.applied_to(@days).has(day)
    }
  }

  // Each conflict that's reported is real, and none is left out.
  claim every conflict: Conflict {
    result.has(conflict) == match conflict {
      :confirmed_night(night) =>
        is_lost(night, @confirmations, @starts_on, change.applied_to(@days))
      :custom_day(custom) =>
        change.loses(custom.day_id, @days, @chosen) or change.reorders(custom.day_id, @days)
      :no_days | :too_many_days | :no_road(_) =>
        route.is_conflict(conflict, change.applied_to(@days), roads)
      :in_the_past => false
    }
  }

  // allow(slow-guard): it costs less than the merge itself
  merged = change.applied_to(@days)
  lost_nights(@confirmations, @starts_on, merged)
    + change.custom_days_lost(@days, @chosen)
    + route.conflicts(merged, roads)
}

// Each day that differed from `base`, or that has a choice, is still there just as it was. One that
// had a choice still has one, so it outlasts any run of changes.
spec fn Trip.keeps_custom_days_of(self, before: Trip, base: [Day]) -> Bool {
  keeps_days = every day in before.days {
    if not base.has(day) or @chosen.cover(day.id) { @days.has(day) }
  }

  keeps_choices = every day in before.days {
    if before.chosen.cover(day.id) { @chosen.cover(day.id) }
  }

  keeps_days and keeps_choices
}

spec fn Trip.has_chosen_custom_days(self, version: [Day]) -> Bool {
  every day in @days { version.has(day) or @chosen.cover(day.id) }
}

pub type Outcome = applied | held(List<Conflict>) | not_due

// Takes all of the change that leads to the master's `version`, or stays as it was.
pub fn Trip.follow(edit self, change: Change, version: Int, roads: Roads, today: Date) -> Outcome {
  // It's all or nothing.
  claim if result is :applied {
    change.is_taken(old @days, @days)
      and change.is_in_order(old @days, @days)
      and @version == version
      and route.can_be_driven(@days, roads)
  } else {
    self == old self
  }

  // With the type's claim, this means that no confirmed night moves.
  claim @confirmations == old @confirmations and @starts_on == old @starts_on
  claim @spares == old @spares

  claim @keeps_custom_days_of(old self, change.base)

  // Each day that's custom at the version which it takes counts as chosen.
  claim if result is :applied { @has_chosen_custom_days(change.latest) }
  claim if result is :applied {
    @chosen.have_gained_differences(old @chosen, @days, change.latest)
  }

  // A future party with no tailoring and no confirmed night gets exactly the master's days. So a
  // restore gives it back the days that it had, and with them their dates and transfers.
  claim if (old self).is_future(today)
      and old @days == change.base
      and old @chosen == Choices {}
      and @confirmations.is_empty()
      and merge.follows_order_of(change.base, change.latest)
      and route.can_be_driven(change.latest, roads) {
    result is :applied and @days == change.latest and @chosen == Choices {}
  } by {
    merge.untailored_gets_latest(change)
  }

  // A trip is left alone once it has begun. One that's held is told why.
  claim (result is :not_due) == (today.day_number() >= @starts_on.day_number())
  claim if result is :held(conflicts) {
    not conflicts.is_empty() and conflicts == @conflicts_with(change, roads)
  }

  if not @is_future(today) { return :not_due }
  conflicts = @conflicts_with(change, roads)
  if not conflicts.is_empty() { return :held(conflicts) }

  // allow(slow-guard): it costs less than the merge itself
  @days = change.applied_to(@days)
  @reach(version, change.latest)
  :applied
}

// Passes over the master's changes up to its `version`. The trip stays as it is, so the ways in
// which it differs from that version now count as chosen.
pub fn Trip.decline(edit self, version: Int, master_days: [Day]) {
  claim self == Trip { ..old self, version, chosen: @chosen }
  claim @chosen.have_gained_differences(old @chosen, @days, master_days)

  @reach(version, master_days)
}

// A trip's version only changes here. Whatever then differs from the master is recorded as chosen,
// or it would stop being custom as soon as a later version matched it.
fn Trip.reach(edit self, version: Int, master_days: [Day]) {
  @chosen.add_differences(@days, master_days)
  @version = version
}
