// What happens while planners' writes wait for the outfitter's lock, as they do during a long push.
import keys { KeyChecks }
import sql
import tasks
import time
import server/db
import server/scenarios { Reply }
import server/test_db
import ./reading { nights }
import ./requests { change_master, remove_day, replace_lodge }
import ./scene { admin, set_up_departure, with_server }

with scenarios, Keys, KeyChecks = scene.test_keys()

// Holds the lock for some seconds. It starts `waiting` after one, and `meanwhile` after two.
fn during_a_push<T: Owned>(
  seconds: Int = 20,
  lock: Sql = "select id from outfitter for update",
  waiting: concurrent fn() -> T,
  meanwhile: concurrent fn(),
) -> T {
  (_, result, _) = tasks.all(
    () => {
      with db.Pool = db.new_pool(), db.Db = test_db.of_scene() {
        db.transaction_no_retry(tx => {
          // The database would end a transaction that sat idle.
          for _ in 0..seconds {
            _ = tx.one<Int>(db.unchecked(lock))
            scenarios.wait(1s)
          }
        })
      }
    },
    () => {
      scenarios.wait(1s)
      waiting()
    },
    () => {
      scenarios.wait(2s)
      meanwhile()
    },
  )

  result
}

fn expect_at_once(status: Int, send: fn() -> Reply) {
  began = Clock.monotonic()
  expect send().status() == status
  expect Clock.monotonic() - began < 1s
}

// The server has 16 connections to the database.
const crowd = 20

test "an agent gets an itinerary at once, however many writes are waiting" {
  with_server(() => {
    (pat, ann, id) = set_up_departure()
    statuses = during_a_push(
      () => tasks.map_index(crowd, _ => scene.confirm(pat, id, "2027-07-01", 1).status()),
      () => expect_at_once(200, () => ann.get("/departures/{id}")),
    )

    expect statuses.all(status => status == 200)
  })
}

test "a copy that starts during a push doesn't wait for it" {
  with_server(() => {
    (_, ann, id) = set_up_departure()
    during_a_push(
      () => scenarios.kill(),
      () => expect_at_once(200, () => {
        scenarios.start([])
        ann.get("/departures/{id}")
      }),
    )
  })
}

test "writes that wait too long get 503, and aren't saved" {
  with_server(() => {
    (pat, ann, id) = set_up_departure()
    statuses = during_a_push(
      70,
      () => tasks.map_index(crowd, _ => scene.confirm(pat, id, "2027-07-01", 1).status()),
      () => {},
    )

    expect statuses.all(status => status == 503)
    expect ann.get("/departures/{id}").json_at("days.0.confirmation") == "null"
  })
}

test "no kind of waiting write holds up a read, or the admin's accounts" {
  set_time_limit(5m)
  with_server(() => {
    (pat, ann, id) = set_up_departure()
    (method, path, body) = scene.each_write(id)
    statuses = during_a_push(
      () => tasks.map_index(crowd, _ => pat.call(method, path, body).status()),
      () => {
        for own in ["/departures", "/departures/{id}"] { expect_at_once(200, () => ann.get(own)) }
        for common in ["/accounts", "/lodges", "/roads", "/masters", "/masters/1", "/spares"] {
          expect_at_once(200, () => pat.get(common))
        }

        expect_at_once(403, () => ann.call(method, path, body))
        expect_at_once(201, () => admin().post("/accounts", `{"name":"bo","role":"agent"}`))
        expect_at_once(201, () => admin().post("/accounts/3/token", ""))
      },
    )

    expect statuses.all(status => status < 500)
  })
}

test "a master's change isn't saved if its planner's token is ended while it waits" {
  with_server(() => {
    (pat, ann, id) = set_up_departure()
    status = during_a_push(
      () => change_master(pat, [remove_day(2)]).status(),
      () => expect_at_once(201, () => admin().post("/accounts/2/token", "")),
    )

    expect nights(ann.get("/departures/{id}")) == [1, 2, 3]
    expect status == 401
  })
}

test "each waiting write is refused once its token is ended, and not for another's" {
  set_time_limit(5m)
  with_server(() => {
    (pat, _, id) = set_up_departure()
    sam = scene.add_account("sam", "planner").client
    (method, path, body) = scene.each_write(id)
    statuses = during_a_push(
      () => tasks.map([pat, sam, admin()], sender => sender.call(method, path, body).status()),
      () => expect_at_once(201, () => admin().post("/accounts/2/token", "")),
    )

    expect statuses.map(status => status == 401) == [true, false, false]
    expect statuses.all(status => status < 500)
  })
}

// Holding the departure's own row stalls the push after it has begun.
test "a push that runs past midnight goes by the date on which it began" {
  with_server(() => {
    (pat, ann, id) = set_up_departure()
    expect pat.patch("/departures/{id}", `{"starts_on":"2027-03-02"}`).status() == 200
    scenarios.move_clock(
      (time.parse("2027-03-01T20:59:50Z") else panic("it's a time")) - Clock.now()
    )
    report = during_a_push(
      lock: "select id from departure for update",
      () => change_master(pat, [replace_lodge(1, 4)]),
      () => {},
    )

    expect report.json_at("departures.applied") == "[{id}]"
    expect nights(ann.get("/departures/{id}")) == [4, 2, 3]
    expect change_master(pat, [replace_lodge(1, 1)]).json_at("departures.applied") == "[]"
  })
}
