// Plans, and rebooking a party that's held by its confirmed nights.
import keys { KeyChecks }
import tasks
import server/scenarios { Reply }
import ./circuit { first_nights, held_by_the_insert, ready_to_rebook, set_up }
import ./reading { beds_json, confirmations, custom_dates, expect_refused, listed_spares, nights }
import ./requests { PartyClient, change_master, insert_day, remove_day, replace_lodge, retitle }
import ./scene {
  add_account, arusha, crater, july, karatu, manyara, serengeti, tarangire, with_server,
}

with scenarios, Keys, KeyChecks = scene.test_keys()

// ## The plan

test "a plan has the new itinerary, the beds to book and those to give back" {
  with_server(() => {
    party = held_by_the_insert()
    shown = party.plan()
    expect shown.int_at("version") == 2 and shown.text_at("ends_on") == july(7)
    expect nights(shown) == [arusha, tarangire, karatu, serengeti, serengeti, crater]
    expect confirmations(shown) == "R1 R2 - R4 - -"
    expect shown.json_at("book")
      == beds_json([(3, karatu, none), (5, serengeti, none), (6, crater, none)])
    expect shown.json_at("give_back") == beds_json([(3, serengeti, "R3"), (5, crater, "R5")])

    expect party.sent_by(party.agent).plan().body == shown.body
    expect party.sent_by(add_account("bo", "agent").client).plan().status() == 404
  })
}

test "a plan books a confirmed date, and the day that leaves it" {
  with_server(() => {
    expect held_by_the_insert([5]).plan().json_at("book")
      == beds_json([(5, serengeti, none), (6, crater, none)])
  })
}

test "new last days come between an extra night and the flight home, in a push and in a plan" {
  with_server(() => {
    party = set_up([])
    own = [insert_day(none, crater, "Extra night"), insert_day(none, arusha, "Fly home")]
    expect party.tailor(own).status() == 200
    edits = [insert_day(none, karatu), insert_day(none, manyara)]
    expected = first_nights + [crater, karatu, manyara, arusha]

    if each(true, false) {
      expect change_master(party.planner, edits).json_at("departures.applied") == "[{party.id}]"
      expect nights(party.shown()) == expected
      expect party.shown().text_at("days.5.title") == "Extra night"
    } else {
      expect party.confirm(july(7), arusha, "A7").status() == 200
      expect change_master(party.planner, edits).json_at("departures.held.0.conflicts")
        == `[{"reason":"confirmed_night","date":"2035-07-07","lodge_id":1,"new_lodge_id":6}]`
      planned = party.plan()
      expect nights(planned) == expected
      expect planned.json_at("book") == beds_json([(7, karatu, none), (9, arusha, none)])
      expect planned.json_at("give_back") == beds_json([(7, arusha, "A7")])
    }
  })
}

test "there's no plan with nothing pending, or once the trip has begun" {
  with_server(() => {
    party = set_up([])
    expect_refused(party.plan(), "not_pending")

    expect party.move_to("2027-03-02").status() == 200
    expect party.confirm("2027-03-06", crater, "R5").status() == 200
    expect change_master(party.planner, [remove_day(5)]).status() == 201
    expect party.plan().status() == 200
    scenarios.move_clock(24h)
    expect_refused(party.plan(), "not_pending")
  })
}

test "there's no plan while the party has other conflicts" {
  with_server(() => {
    party = held_by_the_insert()
    expect party.tailor([retitle(2, "Balloon")]).status() == 200
    expect change_master(party.planner, [replace_lodge(2, manyara)]).status() == 201
    expect_refused(party.plan(), "conflicts")
    expect party.plan().json_at("conflicts") == `[{"reason":"custom_day","day_id":2}]`
  })
}

test "a confirmed custom day that the master moves can only follow once it's released" {
  with_server(() => {
    party = set_up([])
    expect party.tailor([replace_lodge(2, manyara)]).status() == 200
    expect party.confirm(july(2), manyara, "M2").status() == 200
    moving = [replace_lodge(2, karatu)]
    expect change_master(party.planner, moving).int_at("departures.held.size") == 1

    expect_refused(party.plan(), "conflicts")
    expect party.plan().json_at("conflicts") == `[{"reason":"custom_day","day_id":2}]`
    by_hand = party.tailor(moving)
    expect_refused(by_hand, "conflicts")
    expect by_hand.json_at("conflicts")
      == `[{"reason":"confirmed_night","date":"2035-07-02","lodge_id":4,"new_lodge_id":6}]`

    expect party.release(july(2), manyara).int_at("version") == 1
    shown = party.tailor(moving)
    expect shown.int_at("version") == 2 and custom_dates(shown).is_empty()
  })
}

// ## The switch

test "rebooking is refused until each bed to book has a spare" {
  with_server(() => {
    party = held_by_the_insert()
    expect party.put_spare(july(3), karatu, "K3").status() == 200
    before = party.put_spare(july(5), serengeti, "S5")

    refused = party.rebook(2)
    expect_refused(refused, "beds_missing")
    expect refused.json_at("nights") == beds_json([(6, crater, none)])
    expect party.shown().body == before.body and listed_spares(party.planner) == "K3=true S5=true"
  })
}

test "rebooking takes the change, confirms the spares and keeps the old beds as spares" {
  with_server(() => {
    party = ready_to_rebook()
    (planned, shown) = (party.plan(), party.rebook(2))
    expect shown.int_at("version") == 2 and shown.json_at("pending") == "null"
    expect shown.json_at("days") == planned.json_at("days") and shown.body == party.shown().body
    expect confirmations(shown) == "R1 R2 K3 R4 S5 C6"
    expect listed_spares(party.planner) == "R3=false R5=false"
      and listed_spares(party.planner, "?lodge_id={crater}") == "R5=false"

    expect party.remove_spare(july(3), serengeti).status() == 204
    expect party.remove_spare(july(3), serengeti).status() == 404
    expect_refused(party.rebook(2), "not_pending")
    expect_refused(party.plan(), "not_pending")
  })
}

test "a later version needs its own plan, and the spares that it doesn't use are kept" {
  with_server(() => {
    party = ready_to_rebook()
    expect change_master(party.planner, [replace_lodge(6, manyara)]).status() == 201
    for version in [2, 4] { expect_refused(party.rebook(version), "not_pending") }
    expect party.plan().json_at("book")
      == beds_json([(3, manyara, none), (5, serengeti, "S5"), (6, crater, "C6")])
    expect listed_spares(party.planner) == "K3=false S5=true C6=true"

    expect party.put_spare(july(3), manyara, "M3").status() == 200
    expect confirmations(party.rebook(3)) == "R1 R2 M3 R4 S5 C6"
    expect listed_spares(party.planner) == "R3=false K3=false R5=false"
  })
}

test "rebooking is refused for other conflicts, whether or not beds are missing" {
  with_server(() => {
    party = if each(true, false) { ready_to_rebook() } else { held_by_the_insert() }
    expect party.tailor([retitle(2, "Balloon")]).status() == 200
    expect change_master(party.planner, [replace_lodge(2, manyara)]).status() == 201
    expect_refused(party.rebook(2), "not_pending")

    (before, refused) = (party.shown(), party.rebook(3))
    expect_refused(refused, "conflicts")
    expect refused.json_at("conflicts") == `[{"reason":"custom_day","day_id":2}]`
    expect party.shown().body == before.body
  })
}

test "a bed that's yet to be given back is confirmed again if a push returns to it" {
  with_server(() => {
    party = set_up()
    expect change_master(party.planner, [remove_day(5)]).status() == 201
    expect party.plan().json_at("book") == "[]"
    expect party.plan().json_at("give_back") == beds_json([(5, crater, "R5")])
    expect party.rebook(2).text_at("ends_on") == july(5)
      and listed_spares(party.planner) == "R5=false"

    expect change_master(party.planner, [insert_day(none, crater)]).json_at("departures.applied")
      == "[{party.id}]"
    expect confirmations(party.shown()) == "R1 R2 R3 R4 R5" and listed_spares(party.planner) == ""
  })
}

// ## Races and failures

// Rebooks with version 2 while another planner's request runs, and returns both replies.
fn PartyClient.rebook_during(self, other: concurrent fn() -> Reply) -> (Reply, Reply) {
  simulate(only: [], () => tasks.all(() => @rebook(2), other))
}

test "of a rebooking and the removal of a spare that it needs, exactly one wins" {
  set_time_limit(5m)
  with_server(() => {
    party = ready_to_rebook()
    (rebooked, removed) = party.rebook_during(() => party.remove_spare(july(6), crater))
    if rebooked.status() == 200 {
      expect_refused(removed, "is_confirmed")
      expect confirmations(party.shown()) == "R1 R2 K3 R4 S5 C6"
      expect listed_spares(party.planner) == "R3=false R5=false"
    } else {
      expect_refused(rebooked, "beds_missing")
      expect removed.status() == 204 and confirmations(party.shown()) == "R1 R2 R3 R4 R5"
      expect listed_spares(party.planner) == "K3=true S5=true"
    }
  })
}

test "a release that races a rebooking erases no bed but the one that it names" {
  set_time_limit(5m)
  with_server(() => {
    party = ready_to_rebook()
    (rebooked, released) = party.rebook_during(() => party.release(july(3), serengeti))
    expect rebooked.status() == 200 and confirmations(party.shown()) == "R1 R2 K3 R4 S5 C6"
    if released.status() == 200 {
      expect listed_spares(party.planner) == "R5=false"
    } else {
      expect_refused(released, "is_spare")
      expect listed_spares(party.planner) == "R3=false R5=false"
    }
  })
}

test "a rebooking never takes a change that's made while it's being sent" {
  set_time_limit(5m)
  with_server(() => {
    party = ready_to_rebook()
    (rebooked, changed) = party.rebook_during(() => change_master(party.planner, [remove_day(5)]))
    expect changed.int_at("departures.held.size") == 1
    if rebooked.status() == 200 {
      expect confirmations(party.shown()) == "R1 R2 K3 R4 S5 C6"
      expect listed_spares(party.planner) == "R3=false R5=false"
    } else {
      expect_refused(rebooked, "not_pending")
      expect confirmations(party.shown()) == "R1 R2 R3 R4 R5"
      expect listed_spares(party.planner) == "K3=true S5=true C6=false"
    }
  })
}

test "whatever fails, a party is rebooked completely or not at all, and keeps each bed" {
  set_time_limit(5m)
  with_server(() => {
    party = ready_to_rebook()
    retrying = party.sent_by(party.planner.with_header("idempotency-key", "k"))
    first = simulate(() => retrying.rebook(2))

    shown = party.shown()
    if shown.int_at("version") == 1 {
      expect first.end is not :status(200) and confirmations(shown) == "R1 R2 R3 R4 R5"
      expect listed_spares(party.planner) == "K3=true S5=true C6=true"
    } else {
      expect confirmations(shown) == "R1 R2 K3 R4 S5 C6"
        and listed_spares(party.planner) == "R3=false R5=false"
    }

    expect confirmations(retrying.rebook(2)) == "R1 R2 K3 R4 S5 C6"
    expect listed_spares(party.planner) == "R3=false R5=false"
  })
}
