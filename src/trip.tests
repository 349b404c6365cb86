import ./model { Model, Night, Party }
import ./samples { Place, Steps, after_steps, day, four_days, roads_among }

fn date(text: Str) -> Date { Date.parse(text) else panic("it's a date") }

fn july_trip(take days: List<Day>) -> Trip {
  Trip.new(date("2027-07-01"), 1, days, date("2027-03-01"))
}

fn confirm_at(edit confirmed: Trip, at: Int) {
  night = Bed { date: confirmed.date_of(at), lodge_id: confirmed.days[at].lodge_id, reference: "R" }

  expect confirmed.confirm(night)
}

// A plain version of the merge, from the rules in NOTES.md. It's none if a custom day would change.
fn plain_merge(base: [Day], latest: [Day], days: [Day]) -> List<Day>? {
  var merged = List<Day>(), waiting = List<Day>(), new_before = Map<Int, List<Day>>()
  for master_day in latest {
    if base.all(was => was.id != master_day.id) {
      waiting.push(master_day)
    } else if days.any(own => own.id == master_day.id) {
      new_before[Int(master_day.id)] = replace(edit waiting, [])
    }
  }

  for own in days {
    if new_before.get(Int(own.id)) is some(new_days) { merged.extend(new_days) }
    match (base.first_where(was => was.id == own.id), latest.first_where(now => now.id == own.id)) {
      (none, _) => merged.push(own)
      (some(was), none) => if own != was { return none }
      (some(was), some(now)) if own == was => merged.push(now)
      (some(was), some(now)) => {
        if now.title != was.title and now.title != own.title { return none }
        if now.lodge_id != was.lodge_id and now.lodge_id != own.lodge_id { return none }
        merged.push(own)
      }
    }
  }

  // The rest follow the last of the master's days, and any extra nights at its lodge.
  for at, own in reverse merged {
    if latest.any(now => now.id == own.id) {
      stay = merged[at..].find_where(later => later.lodge_id != own.lodge_id) else break
      return merged[..at + stay] + waiting + merged[at + stay..]
    }
  }

  merged + waiting
}

// The claims say that an unsafe change is never taken. This also shows that a safe one always is.
test "a trip takes a change just when the plain version finds it safe" (
  by_master: Steps,
  by_party: Steps,
  confirmed: Place?,
  has_every_road: Bool,
) {
  (latest, days) = (after_steps(four_days(), by_master, 10), after_steps(four_days(), by_party, 20))
  var followed = july_trip(copy days)
  held_at = if confirmed is some(at) and at < days.size { some(at) } else { none }
  if held_at is some(at) { confirm_at(edit followed, at) }

  // Lodges 1 and 3 may have no road between them.
  var roads = roads_among([1, 2, 3])
  if not has_every_road {
    roads.retain((ends, _) => Int(ends.0) == 2 or Int(ends.1) == 2)
  }

  outcome = followed.follow(Change { base: four_days(), latest }, 2, roads, date("2027-06-30"))
  if plain_merge(four_days(), latest, days) is some(merged) {
    lodges = merged.map(one => Int(one.lodge_id))
    var is_safe = not merged.is_empty()
    for at in 1..lodges.size {
      if not has_every_road and (lodges[at] - lodges[at - 1]).abs() == 2 { is_safe = false }
    }

    if held_at is some(at) and lodges.get(at) != Int(days[at].lodge_id) { is_safe = false }
    if is_safe {
      expect outcome == :applied and followed.days == merged
      return
    }
  }

  expect outcome is :held(_) and followed.days == days and followed.version == 1
}

type Places = List<Place> where it.size <= 3

fn expect_as_the_model(base: [Day], latest: [Day], days: [Day], confirmed: Places) {
  var followed = july_trip(copy days), roads = roads_among([1, 2, 3])
  for at in confirmed {
    if at < days.size { confirm_at(edit followed, at) }
  }

  roads.retain((ends, _) => Int(ends.0) == 2 or Int(ends.1) == 2)
  plain = Model {
    today: date("2027-06-30"),
    km: Map.of(roads.keys(), ends => (ends, 1)),
    versions: Map.of_pairs([(1, [copy base, copy latest])]),
  }

  nights = followed.confirmations.map(night => {
    Night { date: night.date, lodge_id: night.lodge_id, reference: night.reference }
  })

  (merged, conflicts) = plain.caught_up(Party {
    id: 1,
    agent_id: 1,
    master_id: 1,
    version: 1,
    starts_on: followed.starts_on,
    days,
    confirmed: nights,
  })

  match followed.follow(Change { base, latest }, 2, roads, plain.today) {
    :held(found) => expect model.sorted(found) == model.sorted(conflicts)
    else => expect conflicts.is_empty() and followed.days == merged.days
  }
}

// This starts from any master, has several confirmed nights, and compares the conflicts too.
test "a trip takes a change, or is held, just as the model's is" (
  earlier: Steps,
  by_master: Steps,
  by_party: Steps,
  confirmed: Places,
) {
  base = after_steps(four_days(), earlier, 30)
  (latest, days) = (after_steps(base, by_master, 10), after_steps(base, by_party, 20))
  expect_as_the_model(base, latest, days, confirmed)
}

// The party has declined the steps that made its version, so it may have days which that one lacks.
test "a trip that has kept some of the restored days follows just as the model's does" (
  declined: Steps,
  by_master: Steps,
  by_party: Steps,
  swapped: (Place, Place),
  confirmed: Places,
) {
  base = after_steps(four_days(), declined, 30)
  var days = after_steps(four_days(), by_party, 20)
  if max(swapped.0, swapped.1) < days.size { days.swap(swapped.0, swapped.1) }
  expect_as_the_model(base, after_steps(four_days(), by_master, 10), days, confirmed)
}

test "a change is held if it would end the trip before a confirmed night" {
  var followed = july_trip(four_days())
  confirm_at(edit followed, 3)
  change = Change { base: four_days(), latest: four_days()[1..] }
  lost = LostNight { date: date("2027-07-04"), lodge_id: LodgeId(3), new_lodge_id: none }
  expect followed.follow(change, 2, roads_among([1, 2, 3]), date("2027-03-01"))
    == :held([:confirmed_night(lost)])
}

test "a change is held if it would make a tailored trip too long" {
  var followed = july_trip(List.filled_by(120, id => day(id, 1)))
  change = Change { base: [day(0, 1)], latest: [day(0, 1), day(500, 1)] }
  expect followed.follow(change, 2, Roads(), date("2027-03-01")) == :held([:too_many_days])
}

test "a trip that's over can't be made longer in the past" {
  var ended = july_trip([day(1, 1)])
  expect ended.tailor(
    ended.starts_on,
    [day(1, 1), day(2, 1)],
    [],
    Roads(),
    date("2027-08-01"),
  ) fails Refused { conflicts: [:in_the_past] }
}
