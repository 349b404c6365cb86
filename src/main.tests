import keys { KeyChecks }
import server/scenarios { anonymous }
import ./scene { add_account, admin, with_server }

with scenarios, Keys, KeyChecks = scene.test_keys()

test "only the admin adds accounts, and a new token ends the last one" {
  with_server(() => {
    pat = add_account("pat", "planner")
    expect pat.client.get("/lodges").status() == 200
    expect anonymous().get("/lodges").status() == 401
    expect pat.client.post("/accounts", `{"name":"bo","role":"agent"}`).status() == 403
    expect pat.client.post("/accounts/{pat.id}/token", "").status() == 403

    expect admin().post("/accounts/{pat.id}/token", "").status() == 201
    expect pat.client.get("/lodges").status() == 401
  })
}

test "no stored token has the admin's role" {
  with_server(() => {
    expect admin().post("/accounts", `{"name":"bo","role":"admin"}`).status() == 400
    expect admin().post("/accounts/1/token", "").status() == 404
  })
}
