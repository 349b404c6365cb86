// Putting a master back as it was.
import keys { KeyChecks }
import tasks
import server/scenarios { Reply }
import ./circuit { first_nights, held_by_its_order, held_by_the_insert, ready_to_rebook, set_up }
import ./reading {
  beds_json, confirmations, custom_dates, custom_titles, expect_applied, expect_held_by_day,
  expect_refused, listed_spares, nights,
}
import ./requests { change_master, insert_day, remove_day, replace_lodge, restore, retitle }
import ./scene { arusha, crater, july, karatu, manyara, serengeti, tarangire, with_server }

with scenarios, Keys, KeyChecks = scene.test_keys()

test "a restore brings a removed day back to the master and its party" {
  with_server(() => {
    party = set_up([])
    (first, before) = (party.planner.get("/masters/1"), party.shown())
    second = change_master(party.planner, [remove_day(2)])
    expect party.shown().text_at("ends_on") == july(5)

    report = restore(party.planner, 1)
    expect_applied(report, party)
    expect report.int_at("master.version") == 3
    expect report.json_at("master.days") == first.json_at("days")
    expect party.planner.get("/masters/1").body == report.json_at("master")
    expect party.planner.get("/masters/1?version=1").body == first.body
    expect party.planner.get("/masters/1?version=2").body == second.json_at("master")

    shown = party.shown()
    expect shown.json_at("days") == before.json_at("days") and shown.text_at("ends_on") == july(6)
    expect nights(shown) == first_nights and custom_titles(shown).is_empty()
  })
}

test "a planner can restore any version that differs from the latest, and no other" {
  with_server(() => {
    party = set_up([])
    expect change_master(party.planner, [remove_day(2)]).status() == 201
    expect restore(party.planner, 1).status() == 201

    for version in [1, 3] { expect_refused(restore(party.planner, version), "no_change") }
    for version in [0, 4, -1, Int.max_value()] {
      refused = restore(party.planner, version)
      expect refused.status() == 400 and refused.text_at("code") == "unknown_version"
    }

    expect party.planner.post("/masters/1/restore", "\{}").status() == 400
    expect party.planner.post("/masters/9/restore", `{"version":2}`).status() == 404
    expect restore(party.agent, 2).status() == 403
    expect party.planner.get("/masters/1").int_at("version") == 3

    expect restore(party.planner, 2).int_at("master.version") == 4
    expect party.shown().text_at("ends_on") == july(5)
  })
}

test "a restore frees a party that had tailored the removed day" {
  with_server(() => {
    party = set_up([])
    before = party.tailor([retitle(2, "Birthday")])
    expect_held_by_day(change_master(party.planner, [remove_day(2)]), 2)

    expect_applied(restore(party.planner, 1), party)
    expect party.shown().json_at("days") == before.json_at("days")
    expect custom_titles(party.shown()) == ["Birthday"]
  })
}

test "a restore frees a party that was held by its beds, which keeps its spare" {
  with_server(() => {
    party = held_by_the_insert()
    expect party.put_spare(july(3), karatu, "K3").status() == 200
    expect_applied(restore(party.planner, 1), party)
    expect confirmations(party.shown()) == "R1 R2 R3 R4 R5"
      and listed_spares(party.planner) == "K3=false"
  })
}

test "a rebooked party is held by a restore, and can be rebooked into its old beds" {
  with_server(() => {
    party = ready_to_rebook()
    expect party.rebook(2).status() == 200
    (report, conflicts) = (restore(party.planner, 1), "departures.held.0.conflicts")
    dates = List.filled_by(report.int_at("{conflicts}.size"), at => {
      report.text_at("{conflicts}.{at}.date")
    })

    expect dates == [july(3), july(5), july(6)] and party.shown().int_at("version") == 2
    expect party.plan().json_at("book") == beds_json([(3, serengeti, "R3"), (5, crater, "R5")])
    expect confirmations(party.rebook(3)) == "R1 R2 R3 R4 R5"
    expect listed_spares(party.planner) == "K3=false S5=false C6=false"
  })
}

test "a restore confirms a bed again that's yet to be given back" {
  with_server(() => {
    party = set_up()
    expect change_master(party.planner, [remove_day(5)]).status() == 201
    expect party.rebook(2).status() == 200 and listed_spares(party.planner) == "R5=false"
    expect_applied(restore(party.planner, 1), party)
    expect confirmations(party.shown()) == "R1 R2 R3 R4 R5" and listed_spares(party.planner) == ""
  })
}

test "a restore undoes several changes, and keeps the tailoring that came after them" {
  with_server(() => {
    party = set_up([])
    expect_applied(change_master(party.planner, [insert_day(3, karatu)]), party)
    expect_applied(change_master(party.planner, [replace_lodge(5, manyara)]), party)
    expect party.tailor([retitle(1, "Late arrival")]).status() == 200

    expect_applied(restore(party.planner, 1), party)
    shown = party.shown()
    expect shown.int_at("version") == 4 and nights(shown) == first_nights
    expect custom_titles(shown) == ["Late arrival"]
  })
}

test "a party that dropped a day gets it back only if it had taken the day's removal" {
  with_server(() => {
    party = set_up([1])
    expect party.tailor([remove_day(2)]).status() == 200
    held = change_master(party.planner, [remove_day(2), replace_lodge(1, manyara)])
    expect held.int_at("departures.held.size") == 1
    expect_applied(restore(party.planner, 1), party)
    expect nights(party.shown()) == [arusha, serengeti, serengeti, crater]

    expect_applied(change_master(party.planner, [remove_day(2)]), party)
    expect_applied(restore(party.planner, 1), party)
    expect nights(party.shown()) == first_nights
  })
}

test "a restored last day comes before the party's flight home" {
  with_server(() => {
    party = set_up([])
    before = party.tailor([insert_day(none, arusha, "Fly home")])
    expect_applied(change_master(party.planner, [remove_day(5)]), party)
    expect_applied(restore(party.planner, 1), party)
    expect nights(party.shown()) == first_nights + [arusha]
    expect party.shown().json_at("days") == before.json_at("days")
  })
}

// ## After a decline

test "a party that declined a day's removal doesn't get the day twice" {
  with_server(() => {
    party = set_up()
    expect change_master(party.planner, [remove_day(2)]).status() == 201
    before = party.decline(2)
    expect custom_titles(before) == ["Drive"] and nights(before) == first_nights
    expect confirmations(before) == "R1 R2 R3 R4 R5"

    expect_applied(restore(party.planner, 1), party)
    expect party.shown().json_at("days") == before.json_at("days")
  })
}

test "two restores don't take away a day that a party kept by declining its removal" {
  with_server(() => {
    party = set_up([2])
    expect change_master(party.planner, [remove_day(2)]).status() == 201
    expect party.decline(2).status() == 200 and party.release(july(2), tarangire).status() == 200
    expect_applied(restore(party.planner, 1), party)
    expect party.shown().json_at("days.1.is_custom") == "true"

    expect_held_by_day(restore(party.planner, 2), 2)
    expect party.shown().int_at("version") == 3 and nights(party.shown()) == first_nights
  })
}

test "two restores bring a party the insert that it declined" {
  with_server(() => {
    party = held_by_the_insert([5])
    expect party.decline(2).status() == 200 and party.release(july(5), crater).status() == 200
    expect_applied(restore(party.planner, 1), party)
    expect nights(party.shown()) == first_nights

    expect_applied(restore(party.planner, 2), party)
    shown = party.shown()
    expect shown.int_at("version") == 4 and custom_dates(shown).is_empty()
    expect nights(shown) == [arusha, tarangire, karatu, serengeti, serengeti, crater]
  })
}

test "a restore doesn't alter a tailored day that a party kept by declining its removal" {
  with_server(() => {
    party = set_up([])
    before = party.tailor([each(retitle(2, "Birthday"), replace_lodge(2, manyara))])
    expect change_master(party.planner, [remove_day(2)]).status() == 201
    expect party.decline(2).status() == 200

    expect_held_by_day(restore(party.planner, 1), 2)
    expect_refused(party.rebook(3), "conflicts")
    shown = party.decline(3)
    expect shown.json_at("days") == before.json_at("days") and shown.json_at("pending") == "null"
  })
}

test "a restore waits for a kept day that's out of its order, until the party drops it" {
  with_server(() => {
    party = held_by_its_order()
    shown = party.tailor([remove_day(2)])
    expect shown.int_at("version") == 5 and nights(shown) == first_nights
  })
}

test "a party that declines a restore keeps its own order, and takes later changes" {
  with_server(() => {
    party = held_by_its_order()
    expect nights(party.decline(5)) == [tarangire, arusha, serengeti, serengeti, crater]
    expect_applied(change_master(party.planner, [insert_day(1, karatu)]), party)
    expect nights(party.shown()) == [tarangire, karatu, arusha, serengeti, serengeti, crater]
  })
}

test "a party's own order can pass to a new day, in the request that declines the restore" {
  with_server(() => {
    party = held_by_its_order()
    expect change_master(party.planner, [insert_day(1, karatu)]).status() == 201
    expect party.decline(5).int_at("version") == 6

    expect_applied(change_master(party.planner, [remove_day(1)]), party)
    expect_applied(change_master(party.planner, [remove_day(4)]), party)
    expect nights(party.shown()) == [tarangire, karatu, serengeti, crater]
  })
}

// ## Races and failures

test "of two planners who restore the same version at once, exactly one makes a version" {
  set_time_limit(5m)
  with_server(() => {
    party = scene.set_up_departure()
    sam = scene.add_account("sam", "planner").client
    expect change_master(party.planner, [remove_day(2)]).status() == 201
    replies =
      simulate(only: [], () => tasks.map([party.planner, sam], planner => restore(planner, 1)))
    expect replies.map(reply => reply.status()).sorted() == [201, 409]

    shown = party.shown()
    expect shown.int_at("version") == 3 and nights(shown) == [1, 2, 3]
  })
}

test "whatever fails, a restore reaches the master and its party together, and once" {
  set_time_limit(5m)
  with_server(() => {
    party = scene.set_up_departure()
    expect change_master(party.planner, [remove_day(2)]).status() == 201
    retrying = party.planner.with_header("idempotency-key", "k")
    first = simulate(() => restore(retrying, 1))

    lodges = nights(party.planner.get("/masters/1"))
    expect lodges == [1, 2, 3] or (lodges == [1, 3] and first.end is not :status(201))
    expect nights(party.shown()) == lodges

    expect restore(retrying, 1).int_at("master.version") == 3
    expect nights(party.shown()) == [1, 2, 3]
  })
}
