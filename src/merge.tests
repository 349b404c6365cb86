import ./itinerary { DayId }
import ./samples { Steps, after_steps, day, four_days }

fn change_to(latest: [Day]) -> Change { Change { base: [day(1, 10), day(2, 20)], latest } }

fn lost(id: Int) -> List<Conflict> { [:custom_day(CustomDay { day_id: DayId(id) })] }

test "new days go after the custom days in the same gap" {
  change = change_to([day(5, 50), day(1, 10), day(6, 50), day(2, 20), day(7, 50)])
  days = [day(91, 10), day(1, 10), day(92, 10), day(2, 20), day(93, 20)]
  expect change.custom_days_lost(days, Choices {}).is_empty()
  expect change.applied_to(days).map(merged => Int(merged.id)) == [91, 5, 1, 92, 6, 2, 93, 7]
}

test "new last days go after the master's last day and its extra nights" {
  change = change_to([day(1, 10), day(2, 20), day(7, 50), day(8, 60)])
  expect ids(change.applied_to([day(2, 20), day(91, 20), day(92, 20), day(93, 10), day(94, 20)]))
    == [2, 91, 92, 7, 8, 93, 94]

  // The party has dropped the master's last day, or has another lodge for it, or has dropped both.
  expect ids(change.applied_to([day(1, 10), day(91, 10), day(92, 20)])) == [1, 91, 7, 8, 92]
  expect ids(change.applied_to([day(2, 30), day(91, 30), day(92, 20)])) == [2, 91, 7, 8, 92]
  expect ids(change.applied_to([day(91, 10), day(92, 20)])) == [91, 92, 7, 8]
}

test "extra nights go by the days and lodges that the change leaves" {
  days = [day(1, 10), day(2, 20), day(91, 10), day(92, 30)]
  expect ids(change_to([day(1, 10), day(2, 10), day(7, 50)]).applied_to(days)) == [1, 2, 91, 7, 92]
  expect ids(change_to([day(1, 10), day(7, 50)]).applied_to(days)) == [1, 91, 7, 92]
  expect ids(change_to([day(1, 40), day(7, 50)]).applied_to(days)) == [1, 7, 91, 92]
}

test "a day that the party dropped stays out, whatever the master does to it" {
  change = change_to([day(5, 50), day(1, 30), day(2, 20)])
  expect change.custom_days_lost([day(2, 20)], Choices {}).is_empty()
  expect change.applied_to([day(2, 20)]) == [day(5, 50), day(2, 20)]
}

test "altering or removing a tailored day is a conflict" {
  tailored = [day(1, 10), if each(true, false) { day(2, 40) } else { day(2, 20, "Balloon") }]
  expect change_to([day(1, 10), day(2, 30)]).custom_days_lost(tailored, Choices {}) == lost(2)
  expect change_to([day(1, 10), day(2, 20, "Walk")]).custom_days_lost(tailored, Choices {})
    == lost(2)
  expect change_to([day(1, 10)]).custom_days_lost(tailored, Choices {}) == lost(2)
  expect change_to([day(1, 30), day(2, 20)]).custom_days_lost(tailored, Choices {}).is_empty()
}

test "a tailored day that already has the master's change is no conflict" {
  (change, days) = (change_to([day(1, 10), day(2, 30)]), [day(1, 10), day(2, 30, "Balloon")])
  expect change.custom_days_lost(days, Choices {}).is_empty() and change.applied_to(days) == days
}

// In these, the party has kept day 3 by declining its removal, and the master is restored.

test "a restored day that the party has kept stays in its place, and doesn't come twice" {
  change = change_to([day(1, 10), day(4, 40), day(3, 30), day(2, 20)])
  days = [day(1, 10), day(3, 30), day(91, 30), day(2, 20)]
  expect change.custom_days_lost(days, Choices {}).is_empty()
  expect ids(change.applied_to(days)) == [1, 4, 3, 91, 2]
}

test "restoring a kept day with another title, lodge or place is a conflict" {
  latest: List<List<Day>> = [
    [day(1, 10), day(3, 30, "Walk"), day(2, 20)],
    [day(1, 10), day(3, 40), day(2, 20)],
    [day(3, 30), day(1, 10), day(2, 20)],
    [day(1, 10), day(2, 20), day(3, 30)],
  ]

  (change, days) = (change_to(latest[each(0..4)]), [day(1, 10), day(3, 30), day(2, 20)])
  expect change.custom_days_lost(days, Choices {}) == lost(3)
  expect ids(change.applied_to(days)) == [1, 3, 2]
}

test "if only one side has changed, the merge is that side" (steps: Steps) {
  (base, changed) = (four_days(), after_steps(four_days(), steps, 10))
  (by_master, by_nobody) = (Change { base, latest: changed }, Change { base, latest: base })
  expect by_master.applied_to(base) == changed
    and by_master.custom_days_lost(base, Choices {}).is_empty()
  expect by_nobody.applied_to(changed) == changed
    and by_nobody.custom_days_lost(changed, Choices {}).is_empty()
}

fn ids(days: [Day]) -> List<Int> { days.map(one => Int(one.id)) }

test "a merge keeps the order of both sides" (by_master: Steps, by_party: Steps) {
  (latest, days) = (after_steps(four_days(), by_master, 10), after_steps(four_days(), by_party, 20))
  merged = ids(Change { base: four_days(), latest }.applied_to(days))

  // The ids under 10 are the base's, those under 20 are the master's, and the rest are the party's.
  expect merged.filter(id => not (10 <= id < 20))
    == ids(days).filter(id => id >= 20 or ids(latest).has(id))
  expect merged.filter(id => id < 20) == ids(latest).filter(id => id >= 10 or ids(days).has(id))

  // A new day only comes just before one of the party's own if none of the master's is still to
  // come.
  for at in 1..merged.size {
    if 10 <= merged[at - 1] < 20 and merged[at] >= 20 { expect merged[at..].all(id => id >= 20) }
  }
}
