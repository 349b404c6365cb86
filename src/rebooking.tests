import keys { KeyChecks }
import tasks
import server/scenarios { Reply }
import ./circuit { first_nights, held_by_the_insert, ready_to_rebook, set_up }
import ./reading { beds_json, confirmations, expect_refused, listed_spares, nights }
import ./requests {
  PartyClient, change_master, insert_day, remove_day, replace_lodge, restore, retitle,
}
import ./scene {
  add_account, add_party, arusha, crater, july, karatu, manyara, serengeti, tarangire, with_server,
}

with scenarios, Keys, KeyChecks = scene.test_keys()

// ## The plan

test "a plan has the new itinerary, the beds to book and those to give back" {
  with_server(() => {
    party = held_by_the_insert()
    shown = party.plan()
    expect shown.int_at("version") == 2 and shown.text_at("ends_on") == july(7)
    expect nights(shown) == [arusha, tarangire, karatu, serengeti, serengeti, crater]
    expect confirmations(shown) == "R1 R2 - R4 - -"
    expect shown.json_at("book")
      == beds_json([(3, karatu, none), (5, serengeti, none), (6, crater, none)])
    expect shown.json_at("give_back") == beds_json([(3, serengeti, "R3"), (5, crater, "R5")])

    expect party.sent_by(party.agent).plan().body == shown.body
    expect party.sent_by(add_account("bo", "agent").client).plan().status() == 404
  })
}

test "a plan books a confirmed date, and the day that leaves it" {
  with_server(() => {
    expect held_by_the_insert([5]).plan().json_at("book")
      == beds_json([(5, serengeti, none), (6, crater, none)])
  })
}

test "new last days come between an extra night and the flight home, in a push and in a plan" {
  with_server(() => {
    party = set_up([])
    own = [insert_day(none, crater, "Extra night"), insert_day(none, arusha, "Fly home")]
    expect party.tailor(own).status() == 200
    edits = [insert_day(none, karatu), insert_day(none, manyara)]
    expected = first_nights + [crater, karatu, manyara, arusha]

    if each(true, false) {
      expect change_master(party.planner, edits).json_at("departures.applied") == "[{party.id}]"
      expect nights(party.shown()) == expected
      expect party.shown().text_at("days.5.title") == "Extra night"
    } else {
      expect party.confirm(july(7), arusha, "A7").status() == 200
      expect change_master(party.planner, edits).json_at("departures.held.0.conflicts")
        == `[{"reason":"confirmed_night","date":"2035-07-07","lodge_id":1,"new_lodge_id":6}]`
      planned = party.plan()
      expect nights(planned) == expected
      expect planned.json_at("book") == beds_json([(7, karatu, none), (9, arusha, none)])
      expect planned.json_at("give_back") == beds_json([(7, arusha, "A7")])
    }
  })
}

test "there's no plan with nothing pending, or once the trip has begun" {
  with_server(() => {
    party = set_up([])
    expect_refused(party.plan(), "not_pending")

    expect party.move_to("2027-03-02").status() == 200
    expect party.confirm("2027-03-06", crater, "R5").status() == 200
    expect change_master(party.planner, [remove_day(5)]).status() == 201
    expect party.plan().status() == 200
    scenarios.move_clock(24h)
    expect_refused(party.plan(), "not_pending")
  })
}

test "there's no plan while the party has other conflicts" {
  with_server(() => {
    party = held_by_the_insert()
    expect party.tailor([retitle(2, "Balloon")]).status() == 200
    expect change_master(party.planner, [replace_lodge(2, manyara)]).status() == 201
    expect_refused(party.plan(), "conflicts")
    expect party.plan().json_at("conflicts") == `[{"reason":"custom_day","day_id":2}]`
  })
}

// ## Spares

test "a spare is recorded or corrected only for a night that the plan books" {
  with_server(() => {
    party = ready_to_rebook()
    for (day, lodge) in [(4, serengeti), (3, manyara), (7, crater), (3, 99)] {
      expect_refused(party.put_spare(july(day), lodge, "X"), "no_such_night")
    }

    expect party.put_spare(july(3), karatu, " ").status() == 400

    // Having every spare doesn't make the switch.
    shown = party.put_spare(july(3), karatu, "K-3")
    expect shown.body == party.shown().body
    expect shown.int_at("version") == 1 and confirmations(shown) == "R1 R2 R3 R4 R5"
    expect party.plan().json_at("book")
      == beds_json([(3, karatu, "K-3"), (5, serengeti, "S5"), (6, crater, "C6")])
    expect confirmations(party.plan()) == "R1 R2 K-3 R4 S5 C6"
    expect listed_spares(party.planner) == "K-3=true S5=true C6=true"

    expect party.decline(2).status() == 200
    expect_refused(party.put_spare(july(3), karatu, "K3"), "no_such_night")
  })
}

test "a departure can't be canceled until its spares are removed" {
  with_server(() => {
    party = ready_to_rebook()
    expect party.decline(2).status() == 200
    expect_refused(party.cancel(), "conflicts")
    for day in 1..=5 {
      expect party.release(july(day), first_nights[day - 1]).status() == 200
    }

    for (day, lodge) in [(3, karatu), (5, serengeti), (6, crater)] {
      expect_refused(party.cancel(), "has_spares")
      expect party.remove_spare(july(day), manyara).status() == 404
      expect party.remove_spare(july(day), lodge).status() == 204
      expect party.remove_spare(july(day), lodge).status() == 404
    }

    expect party.cancel().status() == 204
  })
}

test "a spare becomes a confirmation when the departure catches up by itself" {
  with_server(() => {
    party = held_by_the_insert([5])
    expect party.put_spare(july(6), crater, "C6").status() == 200
    shown = party.release(july(5), crater)
    expect shown.int_at("version") == 2 and confirmations(shown) == "- - - - - C6"
    expect_refused(party.remove_spare(july(6), crater), "is_confirmed")
    expect listed_spares(party.planner) == ""
  })
}

test "a spare where the party already sleeps is a confirmation at once" {
  with_server(() => {
    party = held_by_the_insert([3])
    expect party.plan().json_at("book") == beds_json([(3, karatu, none), (4, serengeti, none)])
    shown = party.put_spare(july(4), serengeti, "S4")
    expect shown.int_at("version") == 1 and confirmations(shown) == "- - R3 S4 -"
    expect party.plan().json_at("book") == beds_json([(3, karatu, none), (5, serengeti, none)])
  })
}

test "a spare keeps its date through an edit or a move, and is used once it fits" {
  with_server(() => {
    party = held_by_the_insert([5])
    expect party.put_spare(july(6), crater, "C6").status() == 200
    expect party.decline(2).status() == 200
    expect confirmations(party.release(july(5), crater)) == "- - - - -"

    if each(true, false) {
      expect confirmations(party.move_to("2035-08-01")) == "- - - - -"
      expect confirmations(party.move_to(july(2))) == "- - - - C6"
    } else {
      expect confirmations(party.tailor([insert_day(1, arusha)])) == "- - - - - C6"
    }
  })
}

test "a spare that fits only partway through a write doesn't hold up the catching up" {
  with_server(() => {
    party = held_by_the_insert([5])
    expect party.put_spare(july(6), crater, "C6").status() == 200

    // The edit puts Crater on 5 and 6 July. With the master's change, it's on 4 and 5 July.
    expect change_master(party.planner, [remove_day(6), remove_day(1)]).status() == 201
    shown = party.tailor([insert_day(none, crater)])
    expect shown.int_at("version") == 3 and confirmations(shown) == "- - - - R5"
    expect party.remove_spare(july(6), crater).status() == 204
  })
}

test "one party's spare doesn't show in another's plan for the same nights" {
  with_server(() => {
    (party, bo) = (set_up([5]), add_account("bo", "agent"))
    other = add_party(party.planner, bo)
    expect other.confirm(july(5), crater, "B5").status() == 200
    expect change_master(party.planner, [insert_day(3, karatu)]).int_at("departures.held.size") == 2

    before = other.plan()
    expect party.put_spare(july(6), crater, "C6").status() == 200
    expect other.sent_by(bo.client).plan().body == before.body
    expect other.remove_spare(july(6), crater).status() == 404
  })
}

test "spares are listed by date, lodge and departure, a page at a time" {
  with_server(() => {
    party = set_up([5])
    other = add_party(party.planner, add_account("bo", "agent"))
    expect other.confirm(july(5), crater, "B5").status() == 200
    (low, high) = if party.id < other.id { (party, other) } else { (other, party) }

    expect change_master(party.planner, [insert_day(3, karatu)]).status() == 201
    expect high.put_spare(july(6), crater, "H6").status() == 200
    expect low.put_spare(july(6), crater, "L6").status() == 200
    expect low.put_spare(july(5), serengeti, "L5").status() == 200
    expect change_master(party.planner, [replace_lodge(4, arusha)]).status() == 201
    expect high.put_spare(july(5), arusha, "H5").status() == 200

    expect listed_spares(party.planner) == "H5=true L5=false L6=true H6=true"
    expect listed_spares(party.planner, "?lodge_id={crater}") == "L6=true H6=true"
      and listed_spares(party.planner, "?lodge_id=99") == ""
    first = party.planner.get("/spares?limit=3")
    expect listed_spares(party.planner, "?after={first.text_at("next")}") == "H6=true"
    expect first.json_at("items.0")
      == "\{\"departure_id\":{high.id},"
        + `"party":"The Okafors","date":"2035-07-05","lodge_id":1,"reference":"H5","is_needed":true}`
    expect party.agent.get("/spares").status() == 403
  })
}

test "whether a spare is needed is unknown while other conflicts prevent a plan" {
  with_server(() => {
    party = ready_to_rebook()
    expect party.tailor([retitle(2, "Balloon")]).status() == 200
    expect change_master(party.planner, [replace_lodge(2, manyara)]).status() == 201
    expect listed_spares(party.planner) == "K3=null S5=null C6=null"
    expect_refused(party.put_spare(july(3), karatu, "K3"), "no_such_night")

    expect party.decline(3).status() == 200
    expect listed_spares(party.planner) == "K3=false S5=false C6=false"
  })
}

test "a spare that the plan's days use is needed, but can't be corrected unless it's in `book`" {
  with_server(() => {
    party = held_by_the_insert([3, 5])
    expect party.put_spare(july(6), crater, "C6").status() == 200
    expect party.release(july(5), crater).int_at("version") == 1
    expect party.plan().json_at("book") == beds_json([(3, karatu, none), (4, serengeti, none)])
    expect listed_spares(party.planner) == "C6=true"
    expect_refused(party.put_spare(july(6), crater, "C-6"), "no_such_night")
  })
}

// ## The switch

test "rebooking is refused until each bed to book has a spare" {
  with_server(() => {
    party = held_by_the_insert()
    expect party.put_spare(july(3), karatu, "K3").status() == 200
    before = party.put_spare(july(5), serengeti, "S5")

    refused = party.rebook(2)
    expect_refused(refused, "beds_missing")
    expect refused.json_at("nights") == beds_json([(6, crater, none)])
    expect party.shown().body == before.body and listed_spares(party.planner) == "K3=true S5=true"
  })
}

test "rebooking takes the change, confirms the spares and keeps the old beds as spares" {
  with_server(() => {
    party = ready_to_rebook()
    (planned, shown) = (party.plan(), party.rebook(2))
    expect shown.int_at("version") == 2 and shown.json_at("pending") == "null"
    expect shown.json_at("days") == planned.json_at("days") and shown.body == party.shown().body
    expect confirmations(shown) == "R1 R2 K3 R4 S5 C6"
    expect listed_spares(party.planner) == "R3=false R5=false"
      and listed_spares(party.planner, "?lodge_id={crater}") == "R5=false"

    expect party.remove_spare(july(3), serengeti).status() == 204
    expect party.remove_spare(july(3), serengeti).status() == 404
    expect_refused(party.rebook(2), "not_pending")
    expect_refused(party.plan(), "not_pending")
  })
}

test "a later version needs its own plan, and the spares that it doesn't use are kept" {
  with_server(() => {
    party = ready_to_rebook()
    expect change_master(party.planner, [replace_lodge(6, manyara)]).status() == 201
    for version in [2, 4] { expect_refused(party.rebook(version), "not_pending") }
    expect party.plan().json_at("book")
      == beds_json([(3, manyara, none), (5, serengeti, "S5"), (6, crater, "C6")])
    expect listed_spares(party.planner) == "K3=false S5=true C6=true"

    expect party.put_spare(july(3), manyara, "M3").status() == 200
    expect confirmations(party.rebook(3)) == "R1 R2 M3 R4 S5 C6"
    expect listed_spares(party.planner) == "R3=false K3=false R5=false"
  })
}

test "rebooking is refused for other conflicts, whether or not beds are missing" {
  with_server(() => {
    party = if each(true, false) { ready_to_rebook() } else { held_by_the_insert() }
    expect party.tailor([retitle(2, "Balloon")]).status() == 200
    expect change_master(party.planner, [replace_lodge(2, manyara)]).status() == 201
    expect_refused(party.rebook(2), "not_pending")

    (before, refused) = (party.shown(), party.rebook(3))
    expect_refused(refused, "conflicts")
    expect refused.json_at("conflicts") == `[{"reason":"custom_day","day_id":2}]`
    expect party.shown().body == before.body
  })
}

test "a bed that's yet to be given back is confirmed again if a push returns to it" {
  with_server(() => {
    party = set_up()
    expect change_master(party.planner, [remove_day(5)]).status() == 201
    expect party.plan().json_at("book") == "[]"
    expect party.plan().json_at("give_back") == beds_json([(5, crater, "R5")])
    expect party.rebook(2).text_at("ends_on") == july(5)
      and listed_spares(party.planner) == "R5=false"

    expect change_master(party.planner, [insert_day(none, crater)]).json_at("departures.applied")
      == "[{party.id}]"
    expect confirmations(party.shown()) == "R1 R2 R3 R4 R5" and listed_spares(party.planner) == ""
  })
}

// ## Giving up a bed that has just changed

test "a release that's sent again doesn't erase the spare that has taken its night" {
  with_server(() => {
    party = ready_to_rebook()
    expect party.release(july(3), serengeti).status() == 200
    shown = party.release(july(5), crater)
    expect shown.int_at("version") == 2 and confirmations(shown) == "R1 R2 K3 R4 S5 C6"

    expect party.release(july(5), crater).status() == 404
    for query in ["", "?lodge_id=", "?lodge_id=crater"] {
      expect party.planner.delete("/departures/{party.id}/confirmations/{july(5)}{query}").status()
        == 400
    }

    expect party.shown().body == shown.body
  })
}

test "a release's idempotency key covers its lodge" {
  with_server(() => {
    party = ready_to_rebook()
    expect party.release(july(3), serengeti).status() == 200
    retrying = party.sent_by(party.planner.with_header("idempotency-key", "k"))
    shown = retrying.release(july(5), crater)
    expect retrying.release(july(5), crater).body == shown.body
    expect_refused(retrying.release(july(5), serengeti), "key_reused")
    expect confirmations(party.shown()) == "R1 R2 K3 R4 S5 C6"
  })
}

test "a release just after a rebooking is told that its bed is now a spare" {
  with_server(() => {
    party = ready_to_rebook()
    shown = party.rebook(2)
    expect_refused(party.release(july(3), serengeti), "is_spare")
    expect party.shown().body == shown.body and confirmations(shown) == "R1 R2 K3 R4 S5 C6"
    expect listed_spares(party.planner) == "R3=false R5=false"
  })
}

test "removing a spare that a restore has just confirmed is refused, and says why" {
  with_server(() => {
    party = set_up()
    expect change_master(party.planner, [remove_day(5)]).status() == 201
    expect party.rebook(2).status() == 200 and restore(party.planner, 1).status() == 201

    expect_refused(party.remove_spare(july(5), crater), "is_confirmed")
    expect party.remove_spare(july(5), karatu).status() == 404
    expect confirmations(party.shown()) == "R1 R2 R3 R4 R5"

    expect confirmations(party.release(july(5), crater)) == "R1 R2 R3 R4 -"
    expect party.remove_spare(july(5), crater).status() == 404
  })
}

// ## Races and failures

// Rebooks with version 2 while another planner's request runs, and returns both replies.
fn PartyClient.rebook_during(self, other: concurrent fn() -> Reply) -> (Reply, Reply) {
  simulate(only: [], () => tasks.all(() => @rebook(2), other))
}

test "of a rebooking and the removal of a spare that it needs, exactly one wins" {
  set_time_limit(5m)
  with_server(() => {
    party = ready_to_rebook()
    (rebooked, removed) = party.rebook_during(() => party.remove_spare(july(6), crater))
    if rebooked.status() == 200 {
      expect_refused(removed, "is_confirmed")
      expect confirmations(party.shown()) == "R1 R2 K3 R4 S5 C6"
      expect listed_spares(party.planner) == "R3=false R5=false"
    } else {
      expect_refused(rebooked, "beds_missing")
      expect removed.status() == 204 and confirmations(party.shown()) == "R1 R2 R3 R4 R5"
      expect listed_spares(party.planner) == "K3=true S5=true"
    }
  })
}

test "a release that races a rebooking erases no bed but the one that it names" {
  set_time_limit(5m)
  with_server(() => {
    party = ready_to_rebook()
    (rebooked, released) = party.rebook_during(() => party.release(july(3), serengeti))
    expect rebooked.status() == 200 and confirmations(party.shown()) == "R1 R2 K3 R4 S5 C6"
    if released.status() == 200 {
      expect listed_spares(party.planner) == "R5=false"
    } else {
      expect_refused(released, "is_spare")
      expect listed_spares(party.planner) == "R3=false R5=false"
    }
  })
}

test "a rebooking never takes a change that's made while it's being sent" {
  set_time_limit(5m)
  with_server(() => {
    party = ready_to_rebook()
    (rebooked, changed) = party.rebook_during(() => change_master(party.planner, [remove_day(5)]))
    expect changed.int_at("departures.held.size") == 1
    if rebooked.status() == 200 {
      expect confirmations(party.shown()) == "R1 R2 K3 R4 S5 C6"
      expect listed_spares(party.planner) == "R3=false R5=false"
    } else {
      expect_refused(rebooked, "not_pending")
      expect confirmations(party.shown()) == "R1 R2 R3 R4 R5"
      expect listed_spares(party.planner) == "K3=true S5=true C6=false"
    }
  })
}

test "whatever fails, a party is rebooked completely or not at all, and keeps each bed" {
  set_time_limit(5m)
  with_server(() => {
    party = ready_to_rebook()
    retrying = party.sent_by(party.planner.with_header("idempotency-key", "k"))
    first = simulate(() => retrying.rebook(2))

    shown = party.shown()
    if shown.int_at("version") == 1 {
      expect first.end is not :status(200) and confirmations(shown) == "R1 R2 R3 R4 R5"
      expect listed_spares(party.planner) == "K3=true S5=true C6=true"
    } else {
      expect confirmations(shown) == "R1 R2 K3 R4 S5 C6"
        and listed_spares(party.planner) == "R3=false R5=false"
    }

    expect confirmations(retrying.rebook(2)) == "R1 R2 K3 R4 S5 C6"
    expect listed_spares(party.planner) == "R3=false R5=false"
  })
}
