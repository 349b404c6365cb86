import keys { KeyChecks }
import server/scenarios
import ./scene { add_account, with_server }

with scenarios, Keys, KeyChecks = scene.test_keys()

test "planners add lodges, each under a name of its own" {
  with_server(() => {
    (pat, ann) = (add_account("pat", "planner").client, add_account("ann", "agent").client)
    expect pat.post("/lodges", `{"name":"Tarangire"}`).status() == 201
    expect pat.post("/lodges", `{"name":"Tarangire"}`).text_at("code") == "name_taken"
    expect pat.post("/lodges", `{"name":" "}`).status() == 400
    expect ann.post("/lodges", `{"name":"Manyara"}`).status() == 403
    expect pat.get("/lodges").json_at("items") == `[{"id":1,"name":"Tarangire"}]`
  })
}
