// A three-way merge of a safari's days. Comparing a party's days with the version that they came
// from shows what was tailored, and comparing that version with the latest shows what the master
// has changed.
import ./choices { Choices }
import ./conflict { Conflict, CustomDay }
import ./itinerary { Day, DayId, Days, find, have_different_ids }

// What has happened to a master between the version that a trip came from and the latest.
pub data Change { base: Days, latest: Days }

// A custom day is one that was added for the party, or altered for it. It stays custom if the
// master comes to match it.
pub fn is_custom(day: Day, base: [Day], chosen: Choices) -> Bool {
  not base.has(day) or chosen.cover(day.id)
}

// `after` is the party's `day` with whatever the master changed between `was` and `now`, and with
// nothing else changed.
spec fn is_updated(after: Day, day: Day, was: Day, now: Day) -> Bool {
  after.id == day.id
    and after.title == (if was.title != now.title { now.title } else { day.title })
    and after.lodge_id == (if was.lodge_id != now.lodge_id { now.lodge_id } else { day.lodge_id })
}

// What it means for a party's days to have taken all of a change.
pub spec fn Change.is_taken(self, before: [Day], after: [Day]) -> Bool {
  has_new_days = every day in @latest { find(@base, day.id) is not none or after.has(day) }
  lacks_removed_days = every day in after {
    find(@base, day.id) is none or find(@latest, day.id) is not none
  }

  has_updates = every day in before {
    if find(@base, day.id) is some(was) and find(@latest, day.id) is some(now) {
      any updated in after { is_updated(updated, day, was, now) }
    }
  }

  has_new_days and lacks_removed_days and has_updates
}

spec fn Change.adds(self, id: DayId) -> Bool {
  @latest.any(day => day.id == id) and not @base.any(day => day.id == id)
}

// A party may already have a day that's added, if it declined the day's removal and the master has
// since been restored.
spec fn Change.gives(self, id: DayId, days: [Day]) -> Bool {
  @adds(id) and days.all(day => day.id != id)
}

spec fn Change.removes(self, id: DayId) -> Bool {
  @base.any(day => day.id == id) and not @latest.any(day => day.id == id)
}

// The place of the first of the master's days, from `from` on, that the party hasn't dropped. It's
// past the end if there's none.
spec fn Change.first_undropped(self, from: Int, days: [Day]) -> Int {
  decreases @latest.size - from
  claim result >= from
  claim every place, skipped in @latest {
    if from <= place < result {
      not @adds(skipped.id) and days.all(day => day.id != skipped.id)
    }
  }

  id = @latest.get(from)?.id else return from
  if @adds(id) or days.any(day => day.id == id) { from } else { @first_undropped(from + 1, days) }
}

// Apart from the new days, the party has those that it had and that remain, in the same order.
spec fn Change.keeps_order(self, before: [Day], after: [Day]) -> Bool {
  after.filter(day => not @gives(day.id, before)).map(day => day.id)
    == before.filter(day => not @removes(day.id)).map(day => day.id)
}

// A party's way home is whatever follows the last of its days that the latest version has, and any
// extra nights at that day's lodge. It's empty if the party has none of that version's days.
spec fn Change.is_way_home(self, days: [Day], from: Int) -> Bool {
  last =
    days.find_last_where(day => find(@latest, day.id) is not none) else return from == days.size

  last < from <= days.size
    and days.get(from)?.lodge_id != days[last].lodge_id
    and every at in last..from { days[at].lodge_id == days[last].lodge_id }
}

// A new day is just before the next of the master's days that the party has, or else just before
// its way home.
spec fn Change.places_new_days(self, before: [Day], after: [Day]) -> Bool {
  remaining = before.filter_map(day => @revised(day))
  every at in 0..after.size {
    every place in 0..@latest.size {
      if after[at].id == @latest[place].id and @gives(@latest[place].id, before) {
        match @latest.get(@first_undropped(place + 1, before)) {
          some(next) => after.get(at + 1)?.id == next.id
          none => @is_way_home(remaining, remaining.size - (after.size - (at + 1)))
        }
      }
    }
  }
}

// A day's place gives it its date, and these two rules leave just one place for each.
pub spec fn Change.is_in_order(self, before: [Day], after: [Day]) -> Bool {
  @keeps_order(before, after) and @places_new_days(before, after)
}

// No two of the master's days come the other way round in `days`.
pub spec fn follows_order_of(days: [Day], master: [Day]) -> Bool {
  every at in 0..days.size {
    every earlier in 0..at {
      every place in 0..master.size {
        every later in place..master.size {
          not (days[at].id == master[place].id and days[earlier].id == master[later].id)
        }
      }
    }
  }
}

// Returns the party's days with all of the change made, even where it has conflicts.
pub fn Change.applied_to(self, days: [Day]) -> List<Day> {
  require have_different_ids(days)

  claim @is_taken(days, result)
  claim @is_in_order(days, result)
  claim if follows_order_of(days, @latest) { follows_order_of(result, @latest) }
  claim result.all_distinct(day => day.id)
  claim every day in days {
    if @revised(day) is some(kept) { result.has(kept) }
  }

  // The only days that a party gains are the master's new ones, so a dropped day stays out.
  claim every day in result {
    find(days, day.id) is not none or (@latest.has(day) and find(@base, day.id) is none)
  }

  var merged = days.filter_map(day => @revised(day))
  proof revising_keeps_order(self, days)
  proof revising_follows_order(self, days)
  proof revising_keeps_ids_different(self, days)
  proof filter_all(merged, day => not @gives(day.id, days))

  // A new day goes just before the next of the master's days that the party has, or else just
  // before its way home. So its other custom days stay with the day that they follow.
  var next = @start_of_way_home(merged)
  spec home_size = merged.size - next
  for place, day in reverse @latest {
    // `merged` has the party's remaining days, and the new days from `place` on, once each.
    invariant merged.all_distinct(kept => kept.id)
    invariant every kept in merged { @adds(kept.id) or days.any(own => own.id == kept.id) }
    invariant every own in days { @removes(own.id) or merged.any(kept => kept.id == own.id) }
    invariant every own in days {
      if @revised(own) is some(kept) { merged.has(kept) }
    }

    invariant every later in place..@latest.size {
      find(@base, @latest[later].id) is not none or merged.has(@latest[later])
    }

    invariant every kept in merged {
      every earlier in 0..place {
        kept.id != @latest[earlier].id or days.any(own => own.id == kept.id)
      }
    }

    // They're in order, and `next` is where the first of the master's days from `place` on is, or
    // else where the way home begins.
    invariant 0 <= next <= merged.size - home_size
    invariant every at in merged.size - home_size..merged.size {
      find(@latest, merged[at].id) is none
    }

    invariant match @latest.get(@first_undropped(place, days)) {
      some(first) => merged.get(next)?.id == first.id
      none => next == merged.size - home_size
    }

    invariant @keeps_order(days, merged)
    invariant @places_new_days(days, merged)
    invariant if follows_order_of(days, @latest) { follows_order_of(merged, @latest) }

    prove @first_undropped(place, days)
      == if @adds(day.id) or days.any(own => own.id == day.id) {
        place
      } else {
        @first_undropped(place + 1, days)
      }

    prove merged.any(kept => kept.id == day.id) == days.any(own => own.id == day.id)

    if merged.find_where(kept => kept.id == day.id) is some(at) {
      next = at
    } else if find(@base, day.id) is none {
      proof inserting_keeps_order(self, days, merged, next, day)
      prove if next > 0 { not @gives(merged[next - 1].id, days) }
      prove if follows_order_of(days, @latest) {
        every at in 0..next {
          every later in place..@latest.size { merged[at].id != @latest[later].id }
        }
      }

      merged.insert(next, day)
    }
  }

  // Each day that the party shares with both versions is there, with the master's changes.
  prove every own in days {
    if find(@base, own.id) is some(was) and find(@latest, own.id) is some(now) {
      @revised(own) is some(kept) and merged.has(kept) and is_updated(kept, own, was, now)
    }
  }

  merged
}

fn Change.start_of_way_home(self, days: [Day]) -> Int {
  claim @is_way_home(days, result)

  last = days.find_last_where(day => find(@latest, day.id) is not none) else return days.size
  nights = days[last..].find_where(day => day.lodge_id != days[last].lodge_id) else return days.size
  last + nights
}

// The party has tailored this one of the master's days, and the master has since removed it, or
// given it a new title or lodge that isn't the party's. Or the party has kept a day that the master
// removed, and it's restored with another title or lodge.
pub spec fn Change.loses(self, id: DayId, days: [Day], chosen: Choices) -> Bool {
  was = find(@base, id)
    else return find(@latest, id) is some(now) and any day in days { day.id == id and day != now }

  any day in days {
    day.id == id
      and (day != was or chosen.cover(id))
      and not (find(@latest, id) is some(now) and is_updated(day, day, was, now))
  }
}

// The party has kept this day, and it's restored on the other side of another of the party's days.
pub spec fn Change.reorders(self, id: DayId, days: [Day]) -> Bool {
  @adds(id) and any other in days {
    (is_before(days, id, other.id) and is_before(@latest, other.id, id))
      or (is_before(days, other.id, id) and is_before(@latest, id, other.id))
  }
}

spec fn is_before(days: [Day], first: DayId, second: DayId) -> Bool {
  any at in 0..days.size {
    any earlier in 0..at { days[earlier].id == first and days[at].id == second }
  }
}

fn Change.would_move(self, days: [Day], at: Size) -> Bool {
  proved require at < days.size and days.all_distinct(day => day.id)
  claim result == @reorders(days[at].id, days)

  if find(@base, days[at].id) is not none { return false }
  place = @latest.find_where(day => day.id == days[at].id) else return false
  any own_at in 0..days.size {
    @latest.find_where(day => day.id == days[own_at].id) is some(own_place)
      and (own_at < at) != (own_place < place)
  }
}

// Returns a conflict for each custom day that the change would alter, remove or reorder.
pub fn Change.custom_days_lost(self, days: [Day], chosen: Choices) -> List<Conflict> {
  proved require days.all_distinct(day => day.id)
  claim result.is_empty() == every day in days {
    (@base.has(day) and not chosen.cover(day.id))
      or (@revised(day) == day and not @reorders(day.id, days))
  }

  claim every conflict: Conflict {
    result.has(conflict)
      == (conflict is :custom_day(custom)
        and (@loses(custom.day_id, days, chosen) or @reorders(custom.day_id, days)))
  }

  var lost = List<Conflict>()
  for at, day in days {
    invariant every conflict: Conflict {
      lost.has(conflict)
        == (conflict is :custom_day(custom)
          and (@loses(custom.day_id, days[..at], chosen)
            or (@reorders(custom.day_id, days)
              and days[..at].any(seen => seen.id == custom.day_id))))
    }

    if is_custom(day, @base, chosen) and (@revised(day) != day or @would_move(days, at)) {
      lost.push(:custom_day(CustomDay { day_id: day.id }))
    }
  }

  lost
}

// One of the master's days, in the base and in the latest version. It's in at least one of them.
pub data Difference { was: Day?, now: Day? }

// Lists the days that were removed, and then those that were added or altered, in order.
pub fn Change.differences(self) -> List<Difference> {
  claim every difference: Difference {
    result.has(difference) == match (difference.was, difference.now) {
      (some(was), none) => @base.has(was) and @removes(was.id)
      (none, some(now)) => @latest.has(now) and @adds(now.id)
      (some(was), some(now)) =>
        @base.has(was) and @latest.has(now) and was.id == now.id and was != now
      (none, none) => false
    }
  }

  removed = @base.filter(day => find(@latest, day.id) is none)
  added_or_altered = @latest.filter(day => not @base.has(day))
  removed.map(day => Difference { was: day, now: none })
    + added_or_altered.map(day => Difference { was: find(@base, day.id), now: day })
}

// Returns one of the party's days as the change leaves it, or none if it's removed.
fn Change.revised(self, day: Day) -> Day? {
  was = find(@base, day.id) else return (find(@latest, day.id) else day)
  now = try find(@latest, day.id)
  Day {
    id: day.id,
    title: if now.title == was.title { day.title } else { now.title },
    lodge_id: if now.lodge_id == was.lodge_id { day.lodge_id } else { now.lodge_id },
  }
}

// ## Lemmas

// A party that has just its version's days gets just the latest's.
pub proof fn untailored_gets_latest(change: Change) {
  require follows_order_of(change.base, change.latest)
  claim change.applied_to(change.base) == change.latest

  merged = change.applied_to(change.base)
  same_days_in_order(merged, change.latest)
}

proof fn same_days_in_order(days: [Day], master: [Day]) {
  require days.all_distinct(day => day.id) and master.all_distinct(day => day.id)
  require days.all(day => master.has(day)) and master.all(day => days.has(day))
  require follows_order_of(days, master)
  claim days == master

  if master.size > 0 {
    same_days_in_order(days[..days.size - 1], master[..master.size - 1])
  }
}

proof fn revising_keeps_order(change: Change, days: [Day]) {
  claim days.filter_map(day => change.revised(day)).map(day => day.id)
    == days.filter(day => not change.removes(day.id)).map(day => day.id)
}

proof fn revising_follows_order(change: Change, days: [Day]) {
  claim if follows_order_of(days, change.latest) {
    follows_order_of(days.filter_map(day => change.revised(day)), change.latest)
  }

  if days.size > 0 { revising_follows_order(change, days[..days.size - 1]) }
}

proof fn revising_keeps_ids_different(change: Change, days: [Day]) {
  require days.all_distinct(day => day.id)
  claim days.filter_map(day => change.revised(day)).all_distinct(day => day.id)

  if days.size > 0 { revising_keeps_ids_different(change, days[..days.size - 1]) }
}

proof fn inserting_keeps_order(change: Change, days: [Day], merged: [Day], at: Int, new: Day) {
  require 0 <= at <= merged.size and change.gives(new.id, days) and change.keeps_order(days, merged)
  claim change.keeps_order(days, merged[..at] + [new] + merged[at..])
}
