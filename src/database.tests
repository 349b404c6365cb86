// The rules that the database enforces, tried with statements that no route would send.
import keys { KeyChecks }
import sql
import tasks
import server/scenarios
import server/test_db
import ./circuit
import ./reading { day_ids, expect_applied }
import ./requests {
  PartyClient, change_master, insert_day, put_road, remove_day, replace_lodge, restore, retitle,
}
import ./scene { july, set_up_departure, with_server }

with scenarios, Keys, KeyChecks = scene.test_keys()

// Sends statements in one transaction, as another program might. Returns why they were refused.
fn refusal_of(statements: [Sql]) -> Text? {
  with db.Pool = db.new_pool(), db.Db = test_db.of_scene() {
    db.read_committed(tx => {
      for statement in statements { tx.execute(db.unchecked(statement)) }
      _ = tx.one<Int>("select 1")  // This sends them before the commit, so that two can overlap.
    }) catch e {
      return "{e.detail()}"
    }
  }

  none
}

fn expect_accepted(statements: [Sql]) { expect refusal_of(statements) == none }

// `rule` is part of the name of a rule or a constraint, so that a slip in the SQL can't pass.
fn expect_broken(rule: Str, statements: [Sql]) {
  expect (refusal_of(statements) else "accepted").contains(rule)
}

test "the database itself keeps exactly one lodging for each night" {
  with_server(() => {
    _ = set_up_departure()
    rule = "every_night_has_a_lodging"
    expect_broken(rule, ["delete from departure_day where date = '2035-07-02'"])
    expect_broken(rule, ["delete from departure_day"])
    expect_broken(rule, ["update departure set starts_on = '2035-06-30'"])
    expect_broken("departure_day_pkey", [
      "insert into departure_day select id, '2035-07-02', 9, 'Twice', 4 from departure",
    ])

    expect_accepted([
      "insert into departure_day select id, '2035-07-04', 9, 'More', 4 from departure",
    ])
  })
}

test "the database itself keeps a confirmed night in its place" {
  with_server(() => {
    party = set_up_departure()
    expect party.confirm(july(3), 3, "R-3").status() == 200
    rule = "confirmation_departure_id_date_lodge_id_fkey"
    expect_broken(rule, ["update departure_day set lodge_id = 4 where date = '2035-07-03'"])
    expect_broken(rule, ["delete from departure_day where date = '2035-07-03'"])
    expect_accepted(["update departure_day set lodge_id = 4 where date = '2035-07-02'"])
  })
}

test "the database itself keeps a confirmation until it's released" {
  with_server(() => {
    party = set_up_departure()
    expect party.confirm(july(3), 3, "R-3").status() == 200
    expect_broken("confirmation_stays_until_released", ["delete from confirmation"])
    expect_broken("confirmation_stays_until_released", [
      "delete from confirmation",
      "delete from departure",
    ])

    // The night and its confirmation can't move together either.
    expect_broken("confirmation_keeps_its_night", [
      "update departure_day set lodge_id = 4 where date = '2035-07-03'",
      "update confirmation set lodge_id = 4",
    ])

    expect_broken("confirmation_keeps_its_night", [
      "update departure_day set lodge_id = 3",
      "update confirmation set date = '2035-07-02'",
    ])

    expect_broken("confirmation_stays_until_released", [
      "update departure_day set lodge_id = 4 where date = '2035-07-03'",
      "delete from confirmation",
      "insert into confirmation select id, '2035-07-03', 4, 'R-4' from departure",
    ])

    // A mark can't be left for a later transaction to use.
    expect_broken("released_confirmation_goes", ["update confirmation set is_released = true"])
    expect_accepted(["update confirmation set is_released = true", "delete from confirmation"])
  })
}

// Leaves 2035-07-03 confirmed at lodge 3 as R-3, with the spare S-4 at lodge 4.
fn set_up_spare() {
  party = set_up_departure()
  expect party.confirm(july(3), 3, "R-3").status() == 200
  expect change_master(party.planner, [replace_lodge(3, 4)]).status() == 201
  expect party.put_spare(july(3), 4, "S-4").status() == 200
}

test "the database itself keeps a spare until it's removed" {
  with_server(() => {
    set_up_spare()
    expect_broken("spare_stays_until_removed", ["delete from spare"])
    expect_broken("spare_keeps_its_night", ["update spare set date = '2035-07-04'"])
    expect_broken("spare_keeps_its_night", ["update spare set lodge_id = 5"])
    expect_broken("spare_departure_id_fkey", [
      "update confirmation set is_released = true",
      "delete from confirmation",
      "delete from departure",
    ])

    expect_broken("removed_spare_goes", ["update spare set is_removed = true"])
    expect_accepted(["update spare set is_removed = true", "delete from spare"])
  })
}

test "the database itself refuses a bed that's both a confirmation and a spare" {
  with_server(() => {
    set_up_spare()
    expect_broken("bed_is_counted_once", [
      "insert into spare select id, '2035-07-03', 3, 'S-3' from departure",
    ])
    expect_broken("bed_is_counted_once", [
      "update confirmation set is_released = true",
      "delete from confirmation",
      "update departure_day set lodge_id = 4 where date = '2035-07-03'",
      "insert into confirmation select id, '2035-07-03', 4, 'S-4' from departure",
    ])
  })
}

// Swaps the beds of `set_up_spare`, and gives them these references.
fn swapping(confirmation: Sql, spare: Sql) -> List<Sql> {
  [
    "update confirmation set is_released = true, is_given_back = true",
    "delete from confirmation",
    "delete from spare",
    "update departure_day set lodge_id = 4 where date = '2035-07-03'",
    "insert into confirmation select id, '2035-07-03', 4, {confirmation} from departure",
    "insert into spare select id, '2035-07-03', 3, {spare} from departure",
  ]
}

test "the database itself keeps each bed's reference through a rebooking" {
  with_server(() => {
    set_up_spare()
    expect_broken("spare_stays_until_removed", swapping("'X'", "'R-3'"))
    expect_broken("given_back_bed_is_a_spare", swapping("'S-4'", "'X'"))
    expect_accepted(swapping("'S-4'", "'R-3'"))
  })
}

test "the database itself refuses a day that comes twice" {
  with_server(() => {
    _ = set_up_departure()
    expect_broken("departure_day_ids_differ", [
      "update departure_day set id = 1 where date = '2035-07-02'",
    ])

    expect_broken("master_day_ids_differ", [
      "insert into master_day values (1, 1, 3, 1, 'Again', 3)",
    ])
  })
}

// No road leads to Zanzibar, which is lodge 5.
test "the database itself refuses two nights with no road between them" {
  with_server(() => {
    _ = set_up_departure()
    rule = "night_has_its_road"
    expect_broken(rule, ["update departure_day set lodge_id = 5 where date = '2035-07-01'"])
    expect_broken(rule, ["update departure_day set lodge_id = 5 where date = '2035-07-03'"])
    expect_broken(rule, [
      "insert into departure_day select id, '2035-07-04', 9, 'Beach', 5 from departure",
    ])

    expect_broken(rule, [
      "update departure set starts_on = '2035-06-30'",
      "insert into departure_day select id, '2035-06-30', 9, 'Beach', 5 from departure",
    ])

    expect_broken("master_day_has_its_roads", [
      "insert into master_day values (1, 1, 3, 9, 'Beach', 5)",
    ])

    expect_broken("road_stays", ["delete from road where to_lodge_id = 2"])
    expect_broken("road_keeps_its_ends", ["update road set to_lodge_id = 5 where to_lodge_id = 2"])

    // A stay at one lodge needs no road, and a road can be driven either way.
    expect_accepted(["update departure_day set lodge_id = 5"])
    expect_accepted(["update departure_day set lodge_id = 4 - id"])
  })
}

test "two programs can't each change one of two nights, and leave no road between them" {
  with_server(() => {
    party = set_up_departure()
    expect put_road(party.planner, 2, 5, 70).status() == 200
    changes: List<Sql> = [
      "update departure_day set lodge_id = 5 where date = '2035-07-01'",
      "update departure_day set lodge_id = 4 where date = '2035-07-02'",
    ]

    refusals = tasks.map_index(2, at => refusal_of([changes[at]]))

    expect refusals.count(refusal => refusal is none) == 1
    expect refusals.any(refusal => (refusal else "").contains("night_has_its_road"))
  })
}

test "the database itself keeps a master's versions as they were" {
  with_server(() => {
    _ = set_up_departure()
    expect_broken("master_day_is_final", ["update master_day set title = 'Rest' where id = 2"])
    expect_broken("master_day_stays", ["delete from master_day where id = 2"])
  })
}

// Leaves the departure at version 1. Version 2 has the days "Land" (1), "Walk" (4) and "Migration"
// (3), at lodges 1, 2 and 4.
fn set_up_held_departure() {
  party = set_up_departure()
  expect party.tailor([retitle(2, "Balloon")]).status() == 200
  edits = [insert_day(3, 2), remove_day(2), retitle(1, "Land"), replace_lodge(3, 4)]
  expect change_master(party.planner, edits).int_at("departures.held.size") == 1
}

// Gives the departure these days, each as (place, id, title, lodge), and raises it to version 2.
fn taking(days: Sql) -> List<Sql> {
  insert: Sql = """
    insert into departure_day
    select departure.id, starts_on + place, day_id, title, lodge_id
    from departure, (values {days}) as days (place, day_id, title, lodge_id)
    """

  ["delete from departure_day", insert, "update departure set version = 2"]
}

test "the database itself refuses a version that's taken only in part, or out of order" {
  with_server(() => {
    set_up_held_departure()
    expect_broken("version_is_taken_whole", ["update departure set version = 2"])
    partial: List<Sql> = [
      "(0, 1, 'Arrive', 1), (1, 4, 'Walk', 2), (2, 3, 'Migration', 4)",
      "(0, 1, 'Land', 1), (1, 4, 'Walk', 2), (2, 3, 'Migration', 3)",
      "(0, 1, 'Land', 1), (1, 3, 'Migration', 4)",
      "(0, 1, 'Land', 1), (1, 4, 'Rest', 2), (2, 3, 'Migration', 4)",
      "(0, 1, 'Land', 1), (1, 4, 'Walk', 3), (2, 3, 'Migration', 4)",
      "(0, 1, 'Land', 1), (1, 2, 'Balloon', 2), (2, 4, 'Walk', 2), (3, 3, 'Migration', 4)",
    ]

    for days in partial { expect_broken("version_is_taken_whole", taking(days)) }
    expect_broken(
      "version_is_in_order_unless_own",
      taking("(0, 1, 'Land', 1), (1, 3, 'Migration', 4), (2, 4, 'Walk', 2)"),
    )

    // A party may have dropped one of the old days, and have others of its own.
    expect_accepted(taking("(0, 9, 'Market', 1), (1, 4, 'Walk', 2), (2, 3, 'Balloon', 4)"))
    expect_broken("version_only_rises", ["update departure set version = 1"])
  })
}

test "the database itself only lets a departure pass over a version that's declined" {
  with_server(() => {
    set_up_held_departure()
    expect_broken("version_only_rises", ["update departure set declined_through = 3, version = 3"])
    expect_broken("version_only_rises", ["update departure set declined_through = 2"])

    // Declining one version doesn't let it off the next.
    expect change_master(scene.admin(), [retitle(3, "Rest")]).status() == 201
    expect_broken("version_is_taken_whole", [
      "update departure set declined_through = 2, version = 3",
    ])

    expect_accepted(["update departure set declined_through = 2, version = 2"])
  })
}

test "the database itself keeps a trip in order, unless it declined a version that has another" {
  with_server(() => {
    party = set_up_departure()
    expect party.tailor([retitle(1, "Balloon")]).status() == 200
    expect change_master(party.planner, [retitle(1, "Land")]).status() == 201
    expect change_master(party.planner, [remove_day(2)]).status() == 201
    expect restore(party.planner, 2).int_at("departures.held.size") == 1

    expect_accepted([
      "update departure_day set title = 'Land' where id = 1",
      "update departure_day set date = '2035-07-04' where id = 2",
      "update departure_day set date = '2035-07-02' where id = 3",
      "update departure_day set date = '2035-07-03' where id = 2",
    ])

    expect_broken("version_is_in_order_unless_own", [
      "update departure set declined_through = 3, version = 4",
    ])

    expect_accepted(["update departure set declined_through = 4, version = 4"])
  })
}

// Holds the circuit's party from a new version, and returns the statements that would take it.
fn hold_by_title(party: PartyClient) -> List<Sql> {
  expect party.tailor([retitle(1, "Balloon")]).status() == 200
  expect change_master(party.planner, [retitle(1, "Land")]).int_at("departures.held.size") == 1
  [
    "update departure_day set title = 'Land' where id = 1",
    "update departure set version = version + 1",
  ]
}

fn swapping_last_days() -> List<Sql> {
  [
    "update departure_day set date = date + 2 where date = (select max(date) - 1 from departure_day)",
    "update departure_day set date = date - 1 where date = (select max(date) - 1 from departure_day)",
    "update departure_day set date = date - 1 where date = (select max(date) from departure_day)",
  ]
}

test "the database itself keeps a trip in order that declined a restore, and was left in order" {
  with_server(() => {
    party = circuit.set_up([])
    expect change_master(party.planner, [remove_day(2)]).status() == 201
    expect party.confirm(july(2), scene.serengeti, "S2").status() == 200
    expect restore(party.planner, 1).status() == 201 and party.decline(3).status() == 200

    catching_up = hold_by_title(party)
    expect_broken("version_is_in_order", swapping_last_days() + catching_up)
    expect_broken("version_is_in_order", catching_up + swapping_last_days())
    expect_accepted(catching_up)
    expect party.shown().int_at("version") == 4
  })
}

// Each of these ends with the party at the latest version, and has a decline after a restore.
type Past =
  | declined_a_later_change
  | kept_a_day_in_its_place
  | kept_its_own_order
  | took_a_change_in_its_own_order
  | dropped_the_misplaced_day
  | declined_the_misplaced_days_removal

fn party_after(past: Past) -> PartyClient {
  match past {
    :declined_a_later_change => declined_a_later_change()
    :kept_a_day_in_its_place => kept_a_day_in_its_place()
    :kept_its_own_order => kept_its_own_order()
    :took_a_change_in_its_own_order => took_a_change_in_its_own_order()
    :dropped_the_misplaced_day => dropped_the_misplaced_day()
    :declined_the_misplaced_days_removal => declined_the_misplaced_days_removal()
  }
}

fn declined_a_later_change() -> PartyClient {
  party = circuit.set_up([])
  expect party.tailor([retitle(3, "Birthday")]).status() == 200
  expect change_master(party.planner, [remove_day(2)]).status() == 201
  expect restore(party.planner, 1).status() == 201
  expect change_master(party.planner, [retitle(3, "Rest")]).status() == 201
  expect party.decline(4).int_at("version") == 4
  party
}

fn kept_a_day_in_its_place() -> PartyClient {
  party = circuit.set_up([])
  expect party.tailor([retitle(2, "Birthday")]).status() == 200
  expect change_master(party.planner, [remove_day(2)]).status() == 201
  expect party.decline(2).status() == 200
  expect restore(party.planner, 1).status() == 201
  expect change_master(party.planner, [retitle(3, "Rest")]).status() == 201
  expect party.decline(3).int_at("version") == 4
  party
}

fn kept_its_own_order() -> PartyClient {
  party = circuit.held_by_its_order()
  expect party.decline(5).status() == 200
  party
}

fn took_a_change_in_its_own_order() -> PartyClient {
  party = kept_its_own_order()
  expect_applied(change_master(party.planner, [retitle(3, "Rest")]), party)
  party
}

fn dropped_the_misplaced_day() -> PartyClient {
  party = kept_its_own_order()
  expect party.tailor([remove_day(2)]).status() == 200
  party
}

fn declined_the_misplaced_days_removal() -> PartyClient {
  party = kept_its_own_order()
  expect change_master(party.planner, [remove_day(2)]).status() == 201
  expect party.decline(6).status() == 200
  party
}

test "whatever a trip has declined, the database only lets it off if it's in an order of its own" {
  with_server(() => {
    party = party_after(each(Past.all))
    (own, master) = (day_ids(party.shown()), day_ids(party.planner.get("/masters/1")))
    statements = swapping_last_days() + hold_by_title(party)
    if own.filter(id => master.has(id)) == master.filter(id => own.has(id)) {
      expect_broken("version_is_in_order", statements)
    } else {
      expect_accepted(statements)
    }
  })
}

test "the database itself only gives a trip an order of its own as it declines" {
  with_server(() => {
    catching_up = hold_by_title(declined_a_later_change())
    expect_accepted(swapping_last_days())
    expect_broken("version_is_in_order", catching_up)
    expect_broken("own_order_needs_a_decline", ["update departure set has_own_order = true"])
  })
}
