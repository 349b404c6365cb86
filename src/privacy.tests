// Each scene is played twice, with and without something of Ann's. Bo has to be sent the same bytes
// in both, whatever he asks for.
import json
import keys { KeyChecks }
import server/scenarios { TestClient, anonymous }
import server/two_worlds
import ./requests { add_departure, change_master, insert_day, replace_lodge, retitle }
import ./scene { Account, add_account, add_party, july, with_server }

with scenarios, Keys, KeyChecks = scene.test_keys()

fn set_up() -> (TestClient, Account, Account) {
  (scene.set_up_master(), add_account("ann", "agent"), add_account("bo", "agent"))
}

test "an agent can't tell how another's party was tailored, or that it's held" {
  set_time_limit(5m)
  two_worlds.run(with_server, worlds => {
    (pat, ann, bo) = set_up()
    (hers, his) = (add_party(pat, ann), add_party(pat, bo))
    _ = worlds.secretly(owner: ann.client, outsiders: [bo.client, anonymous()], () => {
      expect hers.confirm(july(2), 2, "R-2").status() == 200
      hers.tailor([retitle(1, "Proposal"), insert_day(none, 4, "Honeymoon")])
    })

    // The days that are added after hers mustn't count them.
    expect his.tailor([insert_day(none, 4)]).status() == 200
    expect change_master(pat, [insert_day(2, 4)]).status() == 201
    worlds.also_get(["/departures?has_pending=true", "/departures?has_pending=false"])
  })
}

test "an agent can't tell that another has parties, from their own ids, lists or pages" {
  set_time_limit(5m)
  two_worlds.run(with_server, worlds => {
    (pat, ann, bo) = set_up()
    expect add_departure(pat, bo.id, "2035-07-01").status() == 201

    // Hers start before his, with them, between them and after them.
    _ = worlds.secretly(owner: ann.client, outsiders: [bo.client, anonymous()], () => {
      for starts_on in ["2035-06-01", "2035-07-01", "2035-07-15"] {
        expect add_departure(pat, ann.id, starts_on).status() == 201
      }

      add_party(pat, ann, "2035-09-01").confirm("2035-09-02", 2, "R-2")
    })

    for starts_on in ["2035-07-01", "2035-08-01"] {
      expect add_party(pat, bo, starts_on).confirm(starts_on, 1, "R-1").status() == 200
    }

    expect change_master(pat, [replace_lodge(1, 4), replace_lodge(2, 4)]).status() == 201
    expect page_count(bo.client, "") == 3 and page_count(bo.client, "&master_id=1") == 3
    expect page_count(bo.client, "&has_pending=true") == 2
    expect page_count(bo.client, "&has_pending=false") == 1
  })
}

// Reads the list one departure at a time, so that each cursor is compared too.
fn page_count(agent: TestClient, filter: Str) -> Int {
  var count = 1, page = agent.get("/departures?limit=1{filter}")
  while json.parse(page.body).at("next").opt_text() is some(next) {
    page = agent.get("/departures?limit=1&after={next}{filter}")
    count += 1
  }

  count
}
