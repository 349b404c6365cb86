import keys { KeyChecks }
import tasks
import server/scenarios
import ./circuit { held_by_the_insert, set_up }
import ./reading { custom_dates, nights }
import ./requests {
  add_departure, change_master, insert_day, put_road, remove_day, replace_lodge, retitle,
}
import ./scene { arusha, crater, july, karatu, serengeti, set_up_departure, tarangire, with_server }

with scenarios, Keys, KeyChecks = scene.test_keys()

test "a safe change shifts the dates and rebuilds the transfers, around the custom days" {
  with_server(() => {
    party = set_up_departure()
    expect party.tailor([insert_day(none, 3, "Balloon")]).status() == 200
    expect party.confirm(july(1), 1, "R-1").status() == 200
    expect change_master(party.planner, [insert_day(2, 4), replace_lodge(3, 1)])
        .json_at("departures")
      == "\{\"applied\":[{party.id}],\"held\":[]}"

    shown = party.shown()
    expect nights(shown) == [1, 4, 2, 1, 3] and shown.int_at("version") == 2
    expect shown.text_at("days.4.title") == "Balloon"
      and shown.text_at("days.4.date") == "2035-07-05"
    expect shown.text_at("days.0.confirmation") == "R-1"
  })
}

test "a confirmed night holds back all of a change, for that party alone, until it's released" {
  with_server(() => {
    party = set_up_departure()
    other = add_departure(party.planner, 3).int_at("id")
    before = party.confirm(july(3), 3, "R-3")

    report = change_master(party.planner, [retitle(1, "Land"), insert_day(2, 4)])
    expect report.json_at("departures.applied") == "[{other}]"
    expect report.int_at("departures.held.0.departure_id") == party.id
    expect report.json_at("departures.held.0.conflicts")
      == `[{"reason":"confirmed_night","date":"2035-07-03","lodge_id":3,"new_lodge_id":2}]`
    expect party.shown().json_at("days") == before.json_at("days")
    behind = party.agent.get("/departures?has_pending=true")
    expect behind.int_at("items.size") == 1 and behind.int_at("items.0.id") == party.id

    expect party.release(july(3), 3).status() == 200
    expect party.shown().json_at("days") == party.agent.get("/departures/{other}").json_at("days")
    expect party.agent.get("/departures?has_pending=true").int_at("items.size") == 0
  })
}

test "an agent sees which days are custom, what's pending, and why" {
  with_server(() => {
    party = set_up_departure()
    expect party.tailor([retitle(2, "Balloon")]).json_at("pending") == "null"
    expect change_master(party.planner, [remove_day(1), replace_lodge(2, 4), insert_day(none, 1)])
        .status()
      == 201

    shown = party.shown()
    expect [0, 1, 2].map(at => shown.json_at("days.{at}.is_custom")) == ["false", "true", "false"]
    expect shown.int_at("version") == 1 and shown.int_at("pending.version") == 2
    expect shown.json_at("pending.conflicts") == `[{"reason":"custom_day","day_id":2}]`
    expect shown.int_at("pending.changes.size") == 3
    expect shown.json_at("pending.changes.0")
      == `{"was":{"id":1,"number":1,"title":"Arrive","lodge":{"id":1,"name":"Arusha"}},"now":null}`
    expect shown.text_at("pending.changes.1.was.lodge.name") == "Tarangire"
    expect shown.text_at("pending.changes.1.now.lodge.name") == "Manyara"
    expect shown.json_at("pending.changes.2.was") == "null"
    expect shown.int_at("pending.changes.2.now.number") == 3

    // Giving the party the master's new lodge clears the conflict, and keeps its own title.
    after = party.tailor([replace_lodge(2, 4)])
    expect nights(after) == [4, 3, 1] and after.text_at("days.0.title") == "Balloon"
    expect after.json_at("pending") == "null"
  })
}

test "a day may shift onto a confirmed night at its own lodge" {
  with_server(() => {
    party = set_up_departure()
    expect party.confirm(july(2), 2, "R-2").status() == 200
    expect change_master(party.planner, [insert_day(2, 2)]).json_at("departures.applied")
      == "[{party.id}]"
    shown = party.shown()
    expect nights(shown) == [1, 2, 2, 3] and shown.text_at("days.1.confirmation") == "R-2"
    expect shown.json_at("days.2.confirmation") == "null"
  })
}

test "a change that's undone holds nothing back" {
  with_server(() => {
    party = set_up_departure()
    expect party.tailor([replace_lodge(2, 4)]).status() == 200
    expect change_master(party.planner, [replace_lodge(2, 3)])
        .json_at("departures.held.0.conflicts")
      == `[{"reason":"custom_day","day_id":2}]`
    expect change_master(party.planner, [remove_day(1)]).json_at("departures.applied") == "[]"
    expect change_master(party.planner, [replace_lodge(2, 2)]).json_at("departures.applied")
      == "[{party.id}]"
    expect nights(party.shown()) == [4, 3]
  })
}

test "once a planner declines a change for a party, it takes the later ones" {
  with_server(() => {
    party = set_up_departure()
    expect party.confirm(july(2), 2, "R-2").status() == 200
    expect change_master(party.planner, [insert_day(1, 4), replace_lodge(2, 4)]).status() == 201
    expect change_master(party.planner, [replace_lodge(3, 1)]).json_at("departures.applied") == "[]"

    expect party.sent_by(party.agent).decline(2).status() == 403
    for version in [1, 4] {
      expect party.decline(version).text_at("code") == "not_pending"
    }

    after = party.decline(2)
    expect nights(after) == [1, 2, 1] and after.int_at("version") == 3
    expect after.json_at("days.1.is_custom") == "true" and after.json_at("pending") == "null"

    // What was declined doesn't come back, even once nothing is in its way.
    expect party.release(july(2), 2).status() == 200
    expect change_master(party.planner, [retitle(1, "Land")]).json_at("departures.applied")
      == "[{party.id}]"
    expect nights(party.shown()) == [1, 2, 1]
  })
}

test "an insert that's made by hand for a held party comes twice" {
  with_server(() => {
    party = held_by_the_insert([5])
    expect party.tailor([insert_day(3, karatu), remove_day(4)]).int_at("version") == 1

    shown = party.release(july(5), crater)
    expect shown.int_at("version") == 2 and custom_dates(shown) == [july(3)]
    expect nights(shown) == [arusha, tarangire, karatu, karatu, serengeti, crater]
  })
}

test "a change waits for the road to a custom day" {
  with_server(() => {
    party = set_up_departure()
    expect put_road(party.planner, 3, 5, 80).status() == 200
    expect party.tailor([insert_day(none, 5)]).status() == 200
    expect change_master(party.planner, [replace_lodge(3, 4)])
        .json_at("departures.held.0.conflicts")
      == `[{"reason":"no_road","from_lodge_id":4,"to_lodge_id":5}]`
    expect put_road(party.planner, 5, 4, 90).json_at("applied") == "[{party.id}]"
    expect nights(party.shown()) == [1, 2, 4, 5]
  })
}

test "a change never leaves a party with no days" {
  with_server(() => {
    party = set_up_departure()
    expect party.tailor([remove_day(1), remove_day(2)]).status() == 200
    expect change_master(party.planner, [remove_day(3)]).json_at("departures.held.0.conflicts")
      == `[{"reason":"no_days"}]`
  })
}

test "a departure takes changes until midnight in Tanzania, as its first day begins" {
  with_server(() => {
    party = set_up_departure()
    expect party.move_to("2027-03-02").status() == 200
    scenarios.wait(11h + 50m)
    expect change_master(party.planner, [replace_lodge(2, 4)]).json_at("departures.applied")
      == "[{party.id}]"
    scenarios.wait(20m)
    expect change_master(party.planner, [replace_lodge(3, 4)]).json_at("departures")
      == `{"applied":[],"held":[]}`
    expect nights(party.confirm("2027-03-02", 1, "R-1")) == [1, 4, 3]
    expect party.shown().json_at("pending") == "null"
    expect party.agent.get("/departures?has_pending=true").int_at("items.size") == 0
  })
}

test "a trip that's postponed on its first day takes that day's changes" {
  with_server(() => {
    party = set_up([])
    expect party.move_to("2027-03-01").status() == 200
    expect change_master(party.planner, [remove_day(2)]).json_at("departures")
      == `{"applied":[],"held":[]}`
    expect party.shown().json_at("pending") == "null"

    shown = party.move_to("2027-03-02")
    expect shown.int_at("version") == 2 and nights(shown) == [arusha, serengeti, serengeti, crater]
  })
}

test "of a confirmation and a change that would move it, exactly one wins" {
  with_server(() => {
    party = set_up_departure()
    replies = simulate(only: [], () => tasks.map_index(2, at => {
      if at == 0 {
        party.confirm(july(2), 2, "R-2")
      } else {
        change_master(party.planner, [insert_day(2, 4)])
      }
    }))

    (status, shown) = (replies[0].status(), party.shown())
    if replies[1].json_at("departures.applied") == "[{party.id}]" {
      expect status == 409 and nights(shown) == [1, 4, 2, 3] and not shown.contains("R-2")
    } else {
      expect status == 200 and nights(shown) == [1, 2, 3] and shown.contains("R-2")
    }
  })
}

test "a departure that's made during a change gets that change" {
  with_server(() => {
    party = set_up_departure()
    replies = simulate(only: [], () => tasks.map_index(2, at => {
      if at == 0 {
        add_departure(party.planner, 3)
      } else {
        change_master(party.planner, [insert_day(2, 4)])
      }
    }))

    other = replies[0].int_at("id")
    expect nights(party.agent.get("/departures/{other}")) == [1, 4, 2, 3]
  })
}

test "whatever fails, a change reaches the master and its departures together, and once" {
  set_time_limit(5m)
  with_server(() => {
    party = set_up_departure()
    other = add_departure(party.planner, 3, "2035-07-02").int_at("id")
    retrying = party.planner.with_header("idempotency-key", "k")
    _ = simulate(() => change_master(retrying, [insert_day(2, 4)]))

    seen = [
      party.planner.get("/masters/1"),
      party.shown(),
      party.agent.get("/departures/{other}"),
    ].map(nights)
    expect seen.all(lodges => lodges == [1, 2, 3]) or seen.all(lodges => lodges == [1, 4, 2, 3])

    expect change_master(retrying, [insert_day(2, 4)]).json_at("departures.applied")
      == "[{party.id},{other}]"
    expect nights(party.agent.get("/departures/{other}")) == [1, 4, 2, 3]
  })
}
