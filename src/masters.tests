import keys { KeyChecks }
import tasks
import server/scenarios
import ./circuit { set_up }
import ./reading { expect_applied, nights }
import ./requests { insert_day, remove_day, replace_lodge, retitle }
import ./scene { set_up_master, with_server }

with scenarios, Keys, KeyChecks = scene.test_keys()

test "a change makes a new version, and the old one stays" {
  with_server(() => {
    pat = set_up_master()
    changed = requests.change_master(pat, [insert_day(3, 4), replace_lodge(1, 2)])
    expect changed.int_at("master.version") == 2
    expect nights(pat.get("/masters/1")) == [2, 2, 4, 3]
    expect nights(pat.get("/masters/1?version=1")) == [1, 2, 3]
    expect pat.get("/masters/1?version=3").status() == 404
    expect pat.get("/masters").json_at("items")
      == `[{"id":1,"name":"Northern Circuit","version":2}]`
  })
}

test "a change with one bad edit makes no version" {
  with_server(() => {
    pat = set_up_master()
    expect requests.change_master(pat, [retitle(1, "Land"), insert_day(none, 5)])
        .json_at("conflicts")
      == `[{"reason":"no_road","from_lodge_id":3,"to_lodge_id":5}]`
    expect requests.change_master(pat, [remove_day(1), remove_day(2), remove_day(3)])
        .json_at("conflicts")
      == `[{"reason":"no_days"}]`
    expect requests.change_master(pat, [remove_day(9)]).text_at("code") == "unknown_day"
    expect requests.change_master(pat, [replace_lodge(1, 9)]).text_at("code") == "unknown_lodge"
    expect requests.change_master(pat, [replace_lodge(1, 1)]).text_at("code") == "no_change"
    expect pat.get("/masters/1").int_at("version") == 1
    expect pat.post("/masters", `{"name":"Empty","days":[]}`).status() == 409
    expect pat.get("/masters").int_at("items.size") == 1
  })
}

test "changes that are sent at once all take effect" {
  with_server(() => {
    pat = set_up_master()
    statuses =
      tasks.map_index(3, at => requests.change_master(pat, [replace_lodge(at + 1, 4)]).status())
    expect statuses == [201, 201, 201]
    expect nights(pat.get("/masters/1")) == [4, 4, 4]
  })
}

test "a change may have 500 edits, and a title 500 characters, but no more" {
  with_server(() => {
    party = set_up([])
    longest = "é".repeat(500)

    // An Edit can't hold a title that's too long.
    too_long = `{"edits":[{"type":"retitle","day_id":1,"title":"é` + longest + `"}]}`
    expect party.planner.post("/masters/1/changes", too_long).status() == 400
    expect requests.change_master(party.planner, List.filled(501, retitle(1, "Land"))).status()
      == 400
    expect party.planner.get("/masters/1").int_at("version") == 1

    expect_applied(
      requests.change_master(party.planner, List.filled(500, retitle(1, longest))),
      party,
    )
    expect party.shown().int_at("version") == 2 and party.shown().text_at("days.0.title") == longest
  })
}
