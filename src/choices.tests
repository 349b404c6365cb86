// What a planner chose for a party stays custom, whatever the master does later.
import keys { KeyChecks }
import server/scenarios
import ./circuit { set_up }
import ./reading { custom_dates, custom_titles, expect_applied, expect_held_by_day, nights }
import ./requests { PartyClient, change_master, remove_day, replace_lodge, restore, retitle }
import ./scene {
  arusha, crater, july, karatu, manyara, serengeti, set_up_departure, tarangire, with_server,
}

with scenarios, Keys, KeyChecks = scene.test_keys()

test "a custom day outlasts a master that matches it for a while" {
  with_server(() => {
    party = set_up_departure()
    expect party.tailor([replace_lodge(2, 4)]).status() == 200
    expect change_master(party.planner, [replace_lodge(2, 4)]).json_at("departures.applied")
      == "[{party.id}]"

    report = change_master(party.planner, [each(replace_lodge(2, 2), remove_day(2))])
    shown = party.shown()
    expect nights(shown) == [1, 4, 3] and shown.json_at("days.1.is_custom") == "true"
    expect report.json_at("departures.held.0.conflicts") == `[{"reason":"custom_day","day_id":2}]`
  })
}

test "a chosen lodge follows the master again only once a planner gives it the master's" {
  with_server(() => {
    party = set_up_departure()
    expect party.tailor([replace_lodge(2, 4), retitle(2, "Balloon")]).status() == 200
    expect change_master(party.planner, [replace_lodge(2, 4)]).json_at("departures.applied")
      == "[{party.id}]"

    // The day is now just like the master's, but only its title was taken back.
    expect party.tailor([retitle(2, "Elephants")]).json_at("days.1.is_custom") == "true"
    expect change_master(party.planner, [replace_lodge(2, 2)]).json_at("departures.applied") == "[]"

    level = party.tailor([replace_lodge(2, 2)])
    expect level.json_at("days.1.is_custom") == "false" and level.json_at("pending") == "null"
    expect change_master(party.planner, [replace_lodge(2, 1)]).json_at("departures.applied")
      == "[{party.id}]"
  })
}

test "giving a day the lodge that it already has records no choice" {
  with_server(() => {
    party = set_up([])
    same = party.tailor([replace_lodge(2, tarangire)])
    expect same.status() == 200 and custom_dates(same).is_empty()

    expect_applied(change_master(party.planner, [replace_lodge(2, manyara)]), party)
    expect nights(party.shown()) == [arusha, manyara, serengeti, serengeti, crater]
  })
}

// ## A pending edit that's made by hand

// R5 holds the party from version 2, but it's been given that version's lodge for day 2.
fn at_manyara_by_hand() -> PartyClient {
  party = set_up([5])
  report = change_master(party.planner, [replace_lodge(2, manyara), replace_lodge(5, karatu)])
  expect report.int_at("departures.held.size") == 1
  expect party.tailor([replace_lodge(2, manyara)]).status() == 200
  party
}

test "the master's changes don't take away a lodge that a restore left custom" {
  with_server(() => {
    party = at_manyara_by_hand()
    expect_applied(restore(party.planner, 1), party)
    expect_applied(change_master(party.planner, [replace_lodge(2, manyara)]), party)
    shown = party.shown()
    expect shown.int_at("version") == 4 and shown.json_at("days.1.is_custom") == "true"

    expect_held_by_day(change_master(party.planner, [replace_lodge(2, karatu)]), 2)
    expect nights(party.shown()) == [arusha, manyara, serengeti, serengeti, crater]
  })
}

test "the master's changes don't take away a lodge that a rebooking left custom" {
  with_server(() => {
    party = at_manyara_by_hand()
    expect change_master(party.planner, [replace_lodge(2, tarangire)]).status() == 201
    expect party.put_spare(july(5), karatu, "K5").status() == 200
      and party.rebook(3).status() == 200
    expect_applied(change_master(party.planner, [replace_lodge(2, manyara)]), party)
    expect_held_by_day(change_master(party.planner, [replace_lodge(2, karatu)]), 2)
  })
}

test "making a pending edit by hand, and then taking it, leaves an ordinary day" {
  with_server(() => {
    shown = at_manyara_by_hand().release(july(5), crater)
    expect shown.int_at("version") == 2 and custom_titles(shown).is_empty()
  })
}

test "a pending edit that's made by hand is chosen if an earlier version is declined" {
  with_server(() => {
    party = set_up([5])
    expect change_master(party.planner, [replace_lodge(5, karatu)]).status() == 201
    expect change_master(party.planner, [replace_lodge(2, manyara)]).status() == 201
    expect party.tailor([replace_lodge(2, manyara)]).status() == 200

    shown = party.decline(2)
    expect shown.int_at("version") == 3 and custom_dates(shown) == [july(2), july(5)]
    expect nights(shown) == [arusha, manyara, serengeti, serengeti, crater]
  })
}
