import keys { KeyChecks }
import server/scenarios
import ./circuit { set_up }
import ./requests
import ./scene { add_account, add_lodges, with_server }

with scenarios, Keys, KeyChecks = scene.test_keys()

test "two lodges have one road, whichever end it's given from" {
  with_server(() => {
    pat = add_account("pat", "planner").client
    add_lodges(pat, last_lodge: scene.tarangire)
    expect requests.put_road(pat, 1, 2, 120).status() == 200
    expect requests.put_road(pat, 2, 1, 130).status() == 200
    expect pat.get("/roads").json_at("items")
      == `[{"from_lodge_id":1,"to_lodge_id":2,"km":130,"minutes":260}]`
  })
}

test "a road joins two known lodges, within a day's drive" {
  with_server(() => {
    pat = add_account("pat", "planner").client
    add_lodges(pat, last_lodge: scene.tarangire)
    expect requests.put_road(pat, 1, 1, 120).status() == 400
    expect requests.put_road(pat, 1, 3, 120).text_at("code") == "unknown_lodge"
    expect requests.put_road(pat, 1, 2, 721).status() == 400
    expect pat.get("/roads").int_at("items.size") == 0
  })
}

test "a corrected road shows in a confirmed trip and in its master, and changes nothing else" {
  with_server(() => {
    party = set_up()
    before = party.shown()
    road = `{"from_lodge_id":2,"to_lodge_id":1,"km":140,"minutes":165}`
    expect party.planner.put("/roads", road).status() == 200

    transfer =
      `{"from":{"id":1,"name":"Arusha"},"to":{"id":2,"name":"Tarangire"},"km":140,"minutes":165}`
    expect party.shown().json_at("days.1.transfer") == transfer
    expect party.shown().body == before.body.replace(before.json_at("days.1.transfer"), transfer)
    expect party.planner.get("/masters/1?version=1").json_at("days.1.transfer") == transfer
  })
}
