// A three-way merge of a safari's days. Comparing a party's days with the version that they came
// from shows what was tailored, and comparing that version with the latest shows what the master
// has changed.
import ./conflict { Conflict, CustomDay }
import ./itinerary { Day, Days, find, have_different_ids }

// What has happened to a master between the version that a trip came from and the latest.
pub data Change { base: Days, latest: Days }

// A custom day is one that was added for the party, or altered for it.
pub fn is_custom(day: Day, base: [Day]) -> Bool { not base.has(day) }

// `after` is the party's `day` with whatever the master changed between `was` and `now`, and with
// nothing else changed.
spec fn is_updated(after: Day, day: Day, was: Day, now: Day) -> Bool {
  after.id == day.id
    and after.title == (if was.title != now.title { now.title } else { day.title })
    and after.lodge_id == (if was.lodge_id != now.lodge_id { now.lodge_id } else { day.lodge_id })
}

// What it means for a party's days to have taken all of a change.
pub spec fn Change.is_taken(self, before: [Day], after: [Day]) -> Bool {
  has_new_days = every day in @latest { find(@base, day.id) is not none or after.has(day) }
  lacks_removed_days = every day in after {
    find(@base, day.id) is none or find(@latest, day.id) is not none
  }

  has_updates = every day in before {
    if find(@base, day.id) is some(was) and find(@latest, day.id) is some(now) {
      any updated in after { is_updated(updated, day, was, now) }
    }
  }

  has_new_days and lacks_removed_days and has_updates
}

// Returns the party's days with all of the change made, even where it has conflicts.
pub fn Change.applied_to(self, days: [Day]) -> List<Day> {
  // No id is used twice, so none of the party's days has that of a day which the master has added.
  require have_different_ids(days)
  require every day in days {
    find(@base, day.id) is not none or find(@latest, day.id) is none
  }

  claim @is_taken(days, result)
  claim result.all_distinct(day => day.id)
  claim every day in days {
    if @revised(day) is some(kept) { result.has(kept) }
  }

  // The only days that a party gains are the master's new ones, so a dropped day stays out.
  claim every day in result {
    find(days, day.id) is not none or (@latest.has(day) and find(@base, day.id) is none)
  }

  var merged = days.filter_map(day => @revised(day))

  // A new day goes just before the next of the master's days that the party has, or else at the
  // end. So custom days stay with the day that they follow.
  var next = merged.size
  for place, day in reverse @latest {
    invariant merged.all_distinct(kept => kept.id)
    invariant every kept in merged {
      every earlier in 0..place {
        kept.id != @latest[earlier].id or find(@base, kept.id) is not none
      }
    }

    if find(@base, day.id) is none {
      merged.insert(next, day)
    } else if merged.find_where(kept => kept.id == day.id) is some(at) {
      next = at
    }
  }

  merged
}

// Returns a conflict for each custom day that the change would alter or remove.
pub fn Change.custom_days_lost(self, days: [Day]) -> List<Conflict> {
  claim result.is_empty() == every day in days { @base.has(day) or @revised(day) == day }

  var lost = List<Conflict>()
  for day in days {
    if is_custom(day, @base) and @revised(day) != day {
      lost.push(:custom_day(CustomDay { day_id: day.id }))
    }
  }

  lost
}

// One of the master's days, in the base and in the latest version. It's in at least one of them.
pub data Difference { was: Day?, now: Day? }

// Lists the days that were removed, and then those that were added or altered, in order.
pub fn Change.differences(self) -> List<Difference> {
  removed = @base.filter(day => find(@latest, day.id) is none)
  added_or_altered = @latest.filter(day => not @base.has(day))
  removed.map(day => Difference { was: day, now: none })
    + added_or_altered.map(day => Difference { was: find(@base, day.id), now: day })
}

// Returns one of the party's days as the change leaves it, or none if it's removed.
fn Change.revised(self, day: Day) -> Day? {
  was = find(@base, day.id) else return day
  now = try find(@latest, day.id)
  Day {
    id: day.id,
    title: if now.title == was.title { day.title } else { now.title },
    lodge_id: if now.lodge_id == was.lodge_id { day.lodge_id } else { now.lodge_id },
  }
}
