// Each scene is played twice, with and without something of Ann's. Bo has to be sent the same bytes
// in both, whatever he asks for.
import keys { KeyChecks }
import server/scenarios { TestClient, anonymous }
import server/two_worlds
import ./scene {
  Account, add_account, add_departure, change_master, confirm, insert_day, replace_lodge, retitle,
  tailor, with_server,
}

with scenarios, Keys, KeyChecks = scene.test_keys()

fn set_up() -> (TestClient, Account, Account) {
  (scene.set_up_master(), add_account("ann", "agent"), add_account("bo", "agent"))
}

test "an agent can't tell how another's party was tailored, or that it's held" {
  set_time_limit(5m)
  two_worlds.run(with_server, worlds => {
    (pat, ann, bo) = set_up()
    (hers, his) = (add_departure(pat, ann.id).int_at("id"), add_departure(pat, bo.id).int_at("id"))
    _ = worlds.secretly(owner: ann.client, outsiders: [bo.client, anonymous()], () => {
      expect confirm(pat, hers, "2027-07-02", 2).status() == 200
      tailor(pat, hers, [retitle(1, "Proposal"), insert_day(none, 4, "Honeymoon")])
    })

    // The days that are added after hers mustn't count them.
    expect tailor(pat, his, [insert_day(none, 4)]).status() == 200
    expect change_master(pat, [insert_day(2, 4)]).status() == 201
    worlds.also_get(["/departures?has_pending=true", "/departures?has_pending=false"])
  })
}
