import keys { KeyChecks }
import server/scenarios
import ./reading { nights }
import ./requests { insert_day, remove_day, replace_lodge }
import ./scene { add_account, set_up_departure, with_server }

with scenarios, Keys, KeyChecks = scene.test_keys()

test "a departure is a dated copy of the master" {
  with_server(() => {
    (_, ann, id) = set_up_departure()
    shown = ann.get("/departures/{id}")
    expect nights(shown) == [1, 2, 3]
    expect shown.text_at("days.1.date") == "2027-07-02" and shown.text_at("ends_on") == "2027-07-04"
    expect shown.text_at("days.1.title") == "Elephants"
    expect shown.json_at("days.1.transfer")
      == `{"from":{"id":1,"name":"Arusha"},"to":{"id":2,"name":"Tarangire"},"km":30,"minutes":60}`
  })
}

test "a departure needs an agent, and a start that hasn't passed" {
  with_server(() => {
    (pat, ann) = (scene.set_up_master(), add_account("ann", "agent"))
    expect pat.get("/accounts").json_at("items.2") == `{"id":3,"name":"ann","role":"agent"}`
    expect requests.add_departure(pat, 2).text_at("code") == "unknown_agent"
    expect requests.add_departure(pat, ann.id, "2027-02-28").json_at("conflicts")
      == `[{"reason":"in_the_past"}]`
    expect requests.add_departure(pat, ann.id, "9999-12-31").status() == 400
    expect requests.add_departure(pat, ann.id, "2027-03-01").status() == 201
    expect requests.add_departure(pat, ann.id, "9998-12-31").text_at("ends_on") == "9999-01-03"
  })
}

test "an agent sees only their own parties" {
  with_server(() => {
    (pat, ann, id) = set_up_departure()
    bo = add_account("bo", "agent")
    other = requests.add_departure(pat, bo.id).int_at("id")
    expect pat.get("/departures").int_at("items.size") == 2
    expect pat.get("/departures?master_id=2").int_at("items.size") == 0

    listed = ann.get("/departures")
    expect listed.int_at("items.size") == 1 and listed.int_at("items.0.id") == id
    expect ann.get("/departures/{other}").status() == 404
    expect requests.add_departure(ann, bo.id).status() == 403
  })
}

test "tailoring shifts the later dates and rebuilds the transfers, for that party alone" {
  with_server(() => {
    (pat, ann, id) = set_up_departure()
    other = requests.add_departure(pat, 3).int_at("id")
    expect scene.tailor(pat, id, [insert_day(2, 4), replace_lodge(3, 2)]).status() == 200

    shown = ann.get("/departures/{id}")
    expect nights(shown) == [1, 4, 2, 2] and shown.text_at("days.3.date") == "2027-07-04"
    expect nights(ann.get("/departures/{other}")) == [1, 2, 3]
      and nights(pat.get("/masters/1")) == [1, 2, 3]

    expect scene.tailor(pat, id, [remove_day(1), insert_day(none, 5)]).status() == 409
    expect scene.tailor(ann, id, [remove_day(1)]).status() == 403
    expect ann.get("/departures/{id}").body == shown.body
  })
}

test "a departure can be moved, handed to another agent, and canceled" {
  with_server(() => {
    ((pat, ann, id), bo) = (set_up_departure(), add_account("bo", "agent"))
    expect pat.patch("/departures/{id}", `{"agent_id":2}`).text_at("code") == "unknown_agent"
    expect pat.patch(
      "/departures/{id}",
      `{"starts_on":"2028-02-28","agent_id":4,"party":"The Lees"}`,
    ).status() == 200

    shown = bo.client.get("/departures/{id}")
    expect shown.text_at("days.2.date") == "2028-03-01" and shown.text_at("party") == "The Lees"
    expect ann.get("/departures/{id}").status() == 404

    expect bo.client.delete("/departures/{id}").status() == 403
    expect pat.delete("/departures/{id}").status() == 204
    expect pat.get("/departures/{id}").status() == 404
  })
}

test "a trip that's under way keeps the days that are over" {
  with_server(() => {
    (pat, ann) = (scene.set_up_master(), add_account("ann", "agent"))
    id = requests.add_departure(pat, ann.id, "2027-03-01").int_at("id")
    scenarios.wait(12h)  // It's now 2 March in Tanzania, but not in UTC.

    for refused in [
      scene.tailor(pat, id, [replace_lodge(1, 4)]),
      scene.tailor(pat, id, [insert_day(1, 1)]),
      pat.patch("/departures/{id}", `{"starts_on":"2027-04-01"}`),
      pat.delete("/departures/{id}"),
    ] {
      expect refused.json_at("conflicts") == `[{"reason":"in_the_past"}]`
    }

    expect nights(scene.tailor(pat, id, [replace_lodge(2, 4)])) == [1, 4, 3]
  })
}

test "a night that's over can still be confirmed and released" {
  with_server(() => {
    (pat, ann) = (scene.set_up_master(), add_account("ann", "agent"))
    id = requests.add_departure(pat, ann.id, "2027-03-01").int_at("id")
    scenarios.move_clock(48h)
    expect scene.confirm(pat, id, "2027-03-01", 1).text_at("days.0.confirmation") == "R-1"
    released = scene.release(pat, id, "2027-03-01", 1)
    expect nights(released) == [1, 2, 3] and released.json_at("days.0.confirmation") == "null"
  })
}

test "a night is confirmed by its date and its lodge" {
  with_server(() => {
    (pat, ann, id) = set_up_departure()
    for date in ["2027-07-01", "2027-06-30", "2027-07-04", "0000-01-01"] {
      expect scene.confirm(pat, id, date, 2).text_at("code") == "no_such_night"
    }

    expect scene.confirm(ann, id, "2027-07-02", 2).status() == 403
    expect scene.confirm(pat, id, "2027-07-02", 2).text_at("days.1.confirmation") == "R-2"
    expect pat.put("/departures/{id}/confirmations/2027-07-02", `{"lodge_id":2,"reference":"X"}`)
        .status()
      == 200
    shown = ann.get("/departures/{id}")
    expect shown.text_at("days.1.confirmation") == "X"
      and shown.json_at("days.0.confirmation") == "null"
  })
}

test "not even a planner moves a confirmed night without releasing it" {
  with_server(() => {
    (pat, _, id) = set_up_departure()
    expect scene.confirm(pat, id, "2027-07-02", 2).status() == 200
    expect scene.tailor(pat, id, [insert_day(2, 4)]).json_at("conflicts")
      == `[{"reason":"confirmed_night","date":"2027-07-02","lodge_id":2,"new_lodge_id":4}]`
    expect pat.patch("/departures/{id}", `{"starts_on":"2027-08-01"}`).status() == 409
    expect pat.delete("/departures/{id}").json_at("conflicts")
      == `[{"reason":"confirmed_night","date":"2027-07-02","lodge_id":2}]`
    expect nights(scene.tailor(pat, id, [insert_day(3, 4)])) == [1, 2, 4, 3]

    expect scene.release(pat, id, "2027-07-01", 1).status() == 404
    expect scene.release(pat, id, "2027-07-02", 2).status() == 200
    expect nights(scene.tailor(pat, id, [insert_day(2, 4)])) == [1, 4, 2, 4, 3]
  })
}
