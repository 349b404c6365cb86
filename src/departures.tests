import keys { KeyChecks }
import server/scenarios
import ./reading { nights }
import ./requests { insert_day, remove_day, replace_lodge }
import ./scene { add_account, add_party, set_up_departure, with_server }

with scenarios, Keys, KeyChecks = scene.test_keys()

test "a departure is a dated copy of the master" {
  with_server(() => {
    party = set_up_departure()
    shown = party.shown()
    expect nights(shown) == [1, 2, 3]
    expect shown.text_at("days.1.date") == "2035-07-02" and shown.text_at("ends_on") == "2035-07-04"
    expect shown.text_at("days.1.title") == "Elephants"
    expect shown.json_at("days.1.transfer")
      == `{"from":{"id":1,"name":"Arusha"},"to":{"id":2,"name":"Tarangire"},"km":30,"minutes":60}`
  })
}

test "a departure needs an agent, and a start that hasn't passed" {
  with_server(() => {
    (pat, ann) = (scene.set_up_master(), add_account("ann", "agent"))
    expect pat.get("/accounts").json_at("items.2") == `{"id":3,"name":"ann","role":"agent"}`
    expect requests.add_departure(pat, 2).text_at("code") == "unknown_agent"
    expect requests.add_departure(pat, ann.id, "2027-02-28").json_at("conflicts")
      == `[{"reason":"in_the_past"}]`
    expect requests.add_departure(pat, ann.id, "9999-12-31").status() == 400
    expect requests.add_departure(pat, ann.id, "2027-03-01").status() == 201
    expect requests.add_departure(pat, ann.id, "9998-12-31").text_at("ends_on") == "9999-01-03"
  })
}

test "an agent sees only their own parties" {
  with_server(() => {
    party = set_up_departure()
    bo = add_account("bo", "agent")
    other = requests.add_departure(party.planner, bo.id).int_at("id")
    expect party.planner.get("/departures").int_at("items.size") == 2
    expect party.planner.get("/departures?master_id=2").int_at("items.size") == 0

    listed = party.agent.get("/departures")
    expect listed.int_at("items.size") == 1 and listed.int_at("items.0.id") == party.id
    expect party.agent.get("/departures/{other}").status() == 404
    expect requests.add_departure(party.agent, bo.id).status() == 403
  })
}

test "tailoring shifts the later dates and rebuilds the transfers, for that party alone" {
  with_server(() => {
    party = set_up_departure()
    other = requests.add_departure(party.planner, 3).int_at("id")
    expect party.tailor([insert_day(2, 4), replace_lodge(3, 2)]).status() == 200

    shown = party.shown()
    expect nights(shown) == [1, 4, 2, 2] and shown.text_at("days.3.date") == "2035-07-04"
    expect nights(party.agent.get("/departures/{other}")) == [1, 2, 3]
      and nights(party.planner.get("/masters/1")) == [1, 2, 3]

    expect party.tailor([remove_day(1), insert_day(none, 5)]).status() == 409
    expect party.sent_by(party.agent).tailor([remove_day(1)]).status() == 403
    expect party.shown().body == shown.body
  })
}

test "a departure can be moved, handed to another agent, and canceled" {
  with_server(() => {
    party = set_up_departure()
    bo = add_account("bo", "agent")
    expect party.amend(`{"agent_id":2}`).text_at("code") == "unknown_agent"
    expect party.amend(`{"starts_on":"2028-02-28","agent_id":4,"party":"The Lees"}`).status() == 200

    shown = bo.client.get(party.path())
    expect shown.text_at("days.2.date") == "2028-03-01" and shown.text_at("party") == "The Lees"
    expect party.shown().status() == 404

    expect party.sent_by(bo.client).cancel().status() == 403
    expect party.cancel().status() == 204
    expect party.planner.get(party.path()).status() == 404
  })
}

test "a trip that's under way keeps the days that are over" {
  with_server(() => {
    party = add_party(scene.set_up_master(), add_account("ann", "agent"), "2027-03-01")
    scenarios.wait(12h)  // It's now 2 March in Tanzania, but not in UTC.

    for refused in [
      party.tailor([replace_lodge(1, 4)]),
      party.tailor([insert_day(1, 1)]),
      party.move_to("2027-04-01"),
      party.cancel(),
    ] {
      expect refused.json_at("conflicts") == `[{"reason":"in_the_past"}]`
    }

    expect nights(party.tailor([replace_lodge(2, 4)])) == [1, 4, 3]
  })
}
