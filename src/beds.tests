// Confirming and releasing nights, and recording, using and removing spares.
import keys { KeyChecks }
import server/scenarios
import ./circuit { first_nights, held_by_the_insert, ready_to_rebook, set_up }
import ./reading { beds_json, confirmations, expect_refused, listed_spares, nights }
import ./requests { change_master, insert_day, remove_day, replace_lodge, restore, retitle }
import ./scene {
  add_account, add_party, arusha, crater, july, karatu, manyara, serengeti, set_up_departure,
  with_server,
}

with scenarios, Keys, KeyChecks = scene.test_keys()

// ## Confirmations

test "a night is confirmed by its date and its lodge" {
  with_server(() => {
    party = set_up_departure()
    for date in ["2035-07-01", "2035-06-30", "2035-07-04", "0000-01-01"] {
      expect party.confirm(date, 2, "R-2").text_at("code") == "no_such_night"
    }

    expect party.sent_by(party.agent).confirm(july(2), 2, "R-2").status() == 403
    expect party.confirm(july(2), 2, "R-2").text_at("days.1.confirmation") == "R-2"
    expect party.confirm(july(2), 2, "X").status() == 200
    shown = party.shown()
    expect shown.text_at("days.1.confirmation") == "X"
      and shown.json_at("days.0.confirmation") == "null"
  })
}

test "a night that's over can still be confirmed and released" {
  with_server(() => {
    party = add_party(scene.set_up_master(), add_account("ann", "agent"), "2027-03-01")
    scenarios.move_clock(48h)
    expect party.confirm("2027-03-01", 1, "R-1").text_at("days.0.confirmation") == "R-1"
    released = party.release("2027-03-01", 1)
    expect nights(released) == [1, 2, 3] and released.json_at("days.0.confirmation") == "null"
  })
}

test "not even a planner moves a confirmed night without releasing it" {
  with_server(() => {
    party = set_up_departure()
    expect party.confirm(july(2), 2, "R-2").status() == 200
    expect party.tailor([insert_day(2, 4)]).json_at("conflicts")
      == `[{"reason":"confirmed_night","date":"2035-07-02","lodge_id":2,"new_lodge_id":4}]`
    expect party.move_to("2035-08-01").status() == 409
    expect party.cancel().json_at("conflicts")
      == `[{"reason":"confirmed_night","date":"2035-07-02","lodge_id":2}]`
    expect nights(party.tailor([insert_day(3, 4)])) == [1, 2, 4, 3]

    expect party.release(july(1), 1).status() == 404
    expect party.release(july(2), 2).status() == 200
    expect nights(party.tailor([insert_day(2, 4)])) == [1, 4, 2, 4, 3]
  })
}

// ## Spares

test "a spare is recorded or corrected only for a night that the plan books" {
  with_server(() => {
    party = ready_to_rebook()
    for (day, lodge) in [(4, serengeti), (3, manyara), (7, crater), (3, 99)] {
      expect_refused(party.put_spare(july(day), lodge, "X"), "no_such_night")
    }

    expect party.put_spare(july(3), karatu, " ").status() == 400

    // Having every spare doesn't make the switch.
    shown = party.put_spare(july(3), karatu, "K-3")
    expect shown.body == party.shown().body
    expect shown.int_at("version") == 1 and confirmations(shown) == "R1 R2 R3 R4 R5"
    expect party.plan().json_at("book")
      == beds_json([(3, karatu, "K-3"), (5, serengeti, "S5"), (6, crater, "C6")])
    expect confirmations(party.plan()) == "R1 R2 K-3 R4 S5 C6"
    expect listed_spares(party.planner) == "K-3=true S5=true C6=true"

    expect party.decline(2).status() == 200
    expect_refused(party.put_spare(july(3), karatu, "K3"), "no_such_night")
  })
}

test "a departure can't be canceled until its spares are removed" {
  with_server(() => {
    party = ready_to_rebook()
    expect party.decline(2).status() == 200
    expect_refused(party.cancel(), "conflicts")
    for day in 1..=5 {
      expect party.release(july(day), first_nights[day - 1]).status() == 200
    }

    for (day, lodge) in [(3, karatu), (5, serengeti), (6, crater)] {
      expect_refused(party.cancel(), "has_spares")
      expect party.remove_spare(july(day), manyara).status() == 404
      expect party.remove_spare(july(day), lodge).status() == 204
      expect party.remove_spare(july(day), lodge).status() == 404
    }

    expect party.cancel().status() == 204
  })
}

test "a spare becomes a confirmation when the departure catches up by itself" {
  with_server(() => {
    party = held_by_the_insert([5])
    expect party.put_spare(july(6), crater, "C6").status() == 200
    shown = party.release(july(5), crater)
    expect shown.int_at("version") == 2 and confirmations(shown) == "- - - - - C6"
    expect_refused(party.remove_spare(july(6), crater), "is_confirmed")
    expect listed_spares(party.planner) == ""
  })
}

test "a spare where the party already sleeps is a confirmation at once" {
  with_server(() => {
    party = held_by_the_insert([3])
    expect party.plan().json_at("book") == beds_json([(3, karatu, none), (4, serengeti, none)])
    shown = party.put_spare(july(4), serengeti, "S4")
    expect shown.int_at("version") == 1 and confirmations(shown) == "- - R3 S4 -"
    expect party.plan().json_at("book") == beds_json([(3, karatu, none), (5, serengeti, none)])
  })
}

test "a spare keeps its date through an edit or a move, and is used once it fits" {
  with_server(() => {
    party = held_by_the_insert([5])
    expect party.put_spare(july(6), crater, "C6").status() == 200
    expect party.decline(2).status() == 200
    expect confirmations(party.release(july(5), crater)) == "- - - - -"

    if each(true, false) {
      expect confirmations(party.move_to("2035-08-01")) == "- - - - -"
      expect confirmations(party.move_to(july(2))) == "- - - - C6"
    } else {
      expect confirmations(party.tailor([insert_day(1, arusha)])) == "- - - - - C6"
    }
  })
}

test "a spare that fits only partway through a write doesn't hold up the catching up" {
  with_server(() => {
    party = held_by_the_insert([5])
    expect party.put_spare(july(6), crater, "C6").status() == 200

    // The edit puts Crater on 5 and 6 July. With the master's change, it's on 4 and 5 July.
    expect change_master(party.planner, [remove_day(6), remove_day(1)]).status() == 201
    shown = party.tailor([insert_day(none, crater)])
    expect shown.int_at("version") == 3 and confirmations(shown) == "- - - - R5"
    expect party.remove_spare(july(6), crater).status() == 204
  })
}

test "one party's spare doesn't show in another's plan for the same nights" {
  with_server(() => {
    (party, bo) = (set_up([5]), add_account("bo", "agent"))
    other = add_party(party.planner, bo)
    expect other.confirm(july(5), crater, "B5").status() == 200
    expect change_master(party.planner, [insert_day(3, karatu)]).int_at("departures.held.size") == 2

    before = other.plan()
    expect party.put_spare(july(6), crater, "C6").status() == 200
    expect other.sent_by(bo.client).plan().body == before.body
    expect other.remove_spare(july(6), crater).status() == 404
  })
}

test "spares are listed by date, lodge and departure, a page at a time" {
  with_server(() => {
    party = set_up([5])
    other = add_party(party.planner, add_account("bo", "agent"))
    expect other.confirm(july(5), crater, "B5").status() == 200
    (low, high) = if party.id < other.id { (party, other) } else { (other, party) }

    expect change_master(party.planner, [insert_day(3, karatu)]).status() == 201
    expect high.put_spare(july(6), crater, "H6").status() == 200
    expect low.put_spare(july(6), crater, "L6").status() == 200
    expect low.put_spare(july(5), serengeti, "L5").status() == 200
    expect change_master(party.planner, [replace_lodge(4, arusha)]).status() == 201
    expect high.put_spare(july(5), arusha, "H5").status() == 200

    expect listed_spares(party.planner) == "H5=true L5=false L6=true H6=true"
    expect listed_spares(party.planner, "?lodge_id={crater}") == "L6=true H6=true"
      and listed_spares(party.planner, "?lodge_id=99") == ""
    first = party.planner.get("/spares?limit=3")
    expect listed_spares(party.planner, "?after={first.text_at("next")}") == "H6=true"
    expect first.json_at("items.0")
      == "\{\"departure_id\":{high.id},"
        + `"party":"The Okafors","date":"2035-07-05","lodge_id":1,"reference":"H5","is_needed":true}`
    expect party.agent.get("/spares").status() == 403
  })
}

test "whether a spare is needed is unknown while other conflicts prevent a plan" {
  with_server(() => {
    party = ready_to_rebook()
    expect party.tailor([retitle(2, "Balloon")]).status() == 200
    expect change_master(party.planner, [replace_lodge(2, manyara)]).status() == 201
    expect listed_spares(party.planner) == "K3=null S5=null C6=null"
    expect_refused(party.put_spare(july(3), karatu, "K3"), "no_such_night")

    expect party.decline(3).status() == 200
    expect listed_spares(party.planner) == "K3=false S5=false C6=false"
  })
}

test "a spare that the plan's days use is needed, but can't be corrected unless it's in `book`" {
  with_server(() => {
    party = held_by_the_insert([3, 5])
    expect party.put_spare(july(6), crater, "C6").status() == 200
    expect party.release(july(5), crater).int_at("version") == 1
    expect party.plan().json_at("book") == beds_json([(3, karatu, none), (4, serengeti, none)])
    expect listed_spares(party.planner) == "C6=true"
    expect_refused(party.put_spare(july(6), crater, "C-6"), "no_such_night")
  })
}

// ## Giving up a bed that has just changed

test "a release that's sent again doesn't erase the spare that has taken its night" {
  with_server(() => {
    party = ready_to_rebook()
    expect party.release(july(3), serengeti).status() == 200
    shown = party.release(july(5), crater)
    expect shown.int_at("version") == 2 and confirmations(shown) == "R1 R2 K3 R4 S5 C6"

    expect party.release(july(5), crater).status() == 404
    for query in ["", "?lodge_id=", "?lodge_id=crater"] {
      expect party.planner.delete("/departures/{party.id}/confirmations/{july(5)}{query}").status()
        == 400
    }

    expect party.shown().body == shown.body
  })
}

test "a release's idempotency key covers its lodge" {
  with_server(() => {
    party = ready_to_rebook()
    expect party.release(july(3), serengeti).status() == 200
    retrying = party.sent_by(party.planner.with_header("idempotency-key", "k"))
    shown = retrying.release(july(5), crater)
    expect retrying.release(july(5), crater).body == shown.body
    expect_refused(retrying.release(july(5), serengeti), "key_reused")
    expect confirmations(party.shown()) == "R1 R2 K3 R4 S5 C6"
  })
}

test "a release just after a rebooking is told that its bed is now a spare" {
  with_server(() => {
    party = ready_to_rebook()
    shown = party.rebook(2)
    expect_refused(party.release(july(3), serengeti), "is_spare")
    expect party.shown().body == shown.body and confirmations(shown) == "R1 R2 K3 R4 S5 C6"
    expect listed_spares(party.planner) == "R3=false R5=false"
  })
}

test "removing a spare that a restore has just confirmed is refused, and says why" {
  with_server(() => {
    party = set_up()
    expect change_master(party.planner, [remove_day(5)]).status() == 201
    expect party.rebook(2).status() == 200 and restore(party.planner, 1).status() == 201

    expect_refused(party.remove_spare(july(5), crater), "is_confirmed")
    expect party.remove_spare(july(5), karatu).status() == 404
    expect confirmations(party.shown()) == "R1 R2 R3 R4 R5"

    expect confirmations(party.release(july(5), crater)) == "R1 R2 R3 R4 -"
    expect party.remove_spare(july(5), crater).status() == 404
  })
}
