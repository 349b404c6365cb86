// What happens while planners' writes wait for the outfitter's lock, as they do during a long push.
import keys { KeyChecks }
import sql
import tasks
import time
import server/db
import server/scenarios { Reply }
import server/test_db
import ./reading { nights }
import ./requests { change_master, remove_day, replace_lodge }
import ./scene { admin, july, set_up_departure, with_server }

with scenarios, Keys, KeyChecks = scene.test_keys()

// Holds the lock for some seconds. It starts `waiting` after one, and `meanwhile` after two.
fn during_a_push<T: Owned>(
  seconds: Int = 20,
  lock: Sql = "select id from outfitter for update",
  waiting: concurrent fn() -> T,
  meanwhile: concurrent fn(),
) -> T {
  (_, result, _) = tasks.all(
    () => {
      with db.Pool = db.new_pool(), db.Db = test_db.of_scene() {
        db.transaction_no_retry(tx => {
          // The database would end a transaction that sat idle.
          for _ in 0..seconds {
            _ = tx.one<Int>(db.unchecked(lock))
            scenarios.wait(1s)
          }
        })
      }
    },
    () => {
      scenarios.wait(1s)
      waiting()
    },
    () => {
      scenarios.wait(2s)
      meanwhile()
    },
  )

  result
}

fn expect_at_once(status: Int, send: fn() -> Reply) {
  began = Clock.monotonic()
  expect send().status() == status
  expect Clock.monotonic() - began < 1s
}

// The server has 16 connections to the database.
const crowd = 20

test "an agent gets an itinerary at once, however many writes are waiting" {
  with_server(() => {
    party = set_up_departure()
    statuses = during_a_push(
      () => tasks.map_index(crowd, _ => party.confirm(july(1), 1, "R-1").status()),
      () => expect_at_once(200, () => party.shown()),
    )

    expect statuses.all(status => status == 200)
  })
}

test "a copy that starts during a push doesn't wait for it" {
  with_server(() => {
    party = set_up_departure()
    during_a_push(
      () => scenarios.kill(),
      () => expect_at_once(200, () => {
        scenarios.start([])
        party.shown()
      }),
    )
  })
}

test "writes that wait too long get 503, and aren't saved" {
  with_server(() => {
    party = set_up_departure()
    statuses = during_a_push(
      70,
      () => tasks.map_index(crowd, _ => party.confirm(july(1), 1, "R-1").status()),
      () => {},
    )

    expect statuses.all(status => status == 503)
    expect party.shown().json_at("days.0.confirmation") == "null"
  })
}

test "no kind of waiting write holds up a read, or the admin's accounts" {
  set_time_limit(5m)
  with_server(() => {
    party = set_up_departure()
    (method, path, body) = scene.each_write(party)
    statuses = during_a_push(
      () => tasks.map_index(crowd, _ => party.planner.call(method, path, body).status()),
      () => {
        for own in ["/departures", party.path()] { expect_at_once(200, () => party.agent.get(own)) }
        for common in ["/accounts", "/lodges", "/roads", "/masters", "/masters/1", "/spares"] {
          expect_at_once(200, () => party.planner.get(common))
        }

        expect_at_once(403, () => party.agent.call(method, path, body))
        expect_at_once(201, () => admin().post("/accounts", `{"name":"bo","role":"agent"}`))
        expect_at_once(201, () => admin().post("/accounts/3/token", ""))
      },
    )

    expect statuses.all(status => status < 500)
  })
}

test "a master's change isn't saved if its planner's token is ended while it waits" {
  with_server(() => {
    party = set_up_departure()
    status = during_a_push(
      () => change_master(party.planner, [remove_day(2)]).status(),
      () => expect_at_once(201, () => admin().post("/accounts/2/token", "")),
    )

    expect nights(party.shown()) == [1, 2, 3]
    expect status == 401
  })
}

test "each waiting write is refused once its token is ended, and not for another's" {
  set_time_limit(5m)
  with_server(() => {
    party = set_up_departure()
    sam = scene.add_account("sam", "planner").client
    (method, path, body) = scene.each_write(party)
    statuses = during_a_push(
      () => tasks.map(
        [party.planner, sam, admin()],
        sender => sender.call(method, path, body).status(),
      ),
      () => expect_at_once(201, () => admin().post("/accounts/2/token", "")),
    )

    expect statuses.map(status => status == 401) == [true, false, false]
    expect statuses.all(status => status < 500)
  })
}

// Holding the departure's own row stalls the push after it has begun.
test "a push that runs past midnight goes by the date on which it began" {
  with_server(() => {
    party = set_up_departure()
    expect party.move_to("2027-03-02").status() == 200
    scenarios.move_clock(
      (time.parse("2027-03-01T20:59:50Z") else panic("it's a time")) - Clock.now()
    )
    report = during_a_push(
      lock: "select id from departure for update",
      () => change_master(party.planner, [replace_lodge(1, 4)]),
      () => {},
    )

    expect report.json_at("departures.applied") == "[{party.id}]"
    expect nights(party.shown()) == [4, 2, 3]
    expect change_master(party.planner, [replace_lodge(1, 1)]).json_at("departures.applied") == "[]"
  })
}
