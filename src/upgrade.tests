// Starts the server on a database that an earlier build has filled.
import keys { KeyChecks }
import sql
import server/db { Schema }
import server/scenarios
import server/test_db
import ./database { Migrations }
import ./database/backfills { choose_departure_differences }
import ./database/tables { add_departure_choices }
import ./main
import ./reading { day_ids }
import ./requests { change_master, replace_lodge, restore, retitle }
import ./scene { admin }

with scenarios, Keys, KeyChecks = scene.test_keys()

const outfitter: Sql = """
  insert into account (name, role) values ('ann', 'agent');
  insert into lodge (name) values ('Arusha'), ('Tarangire');
  insert into road (from_lodge_id, to_lodge_id, km, minutes) values (1, 2, 30, 60)
  """

// The database has `outfitter` and these rows, and the migrations that come before `first_missing`.
fn with_upgraded_server(first_missing: db.Step, rows: [Sql], run: fn()) {
  count = Migrations.steps.find_where(step => step.statement() == first_missing.statement())
    else panic("it's one of the migrations")
  test_db.run(main.main, Migrations.steps[..count], inserts: [outfitter] + rows, run)
}

// Master 1. `versions` lists each as its number and the ids of its days, as in `(1, array[1, 2])`.
// `days` lists each as (id, title, lodge_id).
fn stored_master(versions: Sql, days: Sql) -> Sql {
  """
    insert into master (name, version) select 'Short', count(*) from (values {versions}) versions;
    insert into master_day (master_id, version, position, id, title, lodge_id)
    select 1, version, array_position(ids, id) - 1, id, title, lodge_id
    from (values {versions}) versions (version, ids)
    join (values {days}) days (id, title, lodge_id) on id = any(ids);
    select setval('day_id', max(id)) from master_day
    """
}

// One of Ann's departures. `days` lists each as (position, id, title, lodge_id).
fn stored_party(id: Sql, version: Sql, declined_through: Sql, days: Sql) -> Sql {
  """
    with trip as (
      insert into departure (id, master_id, version, declined_through, agent_id, party, starts_on)
      values ({id}, 1, {version}, {declined_through}, 2, 'The Okafors', '2035-07-01'))
    insert into departure_day (departure_id, date, id, title, lodge_id)
    select {id}, date '2035-07-01' + position, id, title, lodge_id
    from (values {days}) days (position, id, title, lodge_id)
    """
}

test "an upgrade records what was already tailored" {
  rows = [
    stored_master(
      versions: "(1, array[1, 2, 3])",
      days: "(1, 'Drive', 1), (2, 'Drive', 1), (3, 'Drive', 1)",
    ),
    stored_party(
      id: "7",
      version: "1",
      declined_through: "0",
      days: "(0, 1, 'Balloon', 1), (1, 2, 'Drive', 2), (2, 3, 'Drive', 1)",
    ),
  ]

  with_upgraded_server(first_missing: add_departure_choices, rows, () => {
    matching = change_master(admin(), [retitle(1, "Balloon"), replace_lodge(2, 2)])
    expect matching.json_at("departures.applied") == "[7]"
    shown = admin().get("/departures/7")
    expect [0, 1, 2].map(at => shown.json_at("days.{at}.is_custom")) == ["true", "true", "false"]
  })
}

// Version 2 has removed day 4. The party has its own title for day 1 and its own lodge for day 2,
// and has kept day 4, but its only recorded choice is day 3's title, which the master has too.
test "an upgrade adds each difference from a party's version to its choices" {
  rows: List<Sql> = [
    stored_master(
      versions: "(1, array[1, 2, 3, 4, 5]), (2, array[1, 2, 3, 5])",
      days: "(1, 'Drive', 1), (2, 'Drive', 1), (3, 'Drive', 1), (4, 'Drive', 1), (5, 'Drive', 1)",
    ),
    stored_party(id: "7", version: "2", declined_through: "2", days: """
      (0, 1, 'Balloon', 1), (1, 2, 'Drive', 2), (2, 3, 'Drive', 1), (3, 4, 'Drive', 1),
      (4, 5, 'Drive', 1)
      """),
    "update departure set chosen_titles = array[3]",
  ]

  with_upgraded_server(first_missing: choose_departure_differences, rows, () => {
    titled = test_db.rows("select unnest(chosen_titles) from departure order by 1")
    lodged = test_db.rows("select unnest(chosen_lodges) from departure order by 1")
    expect titled == [["1"], ["3"], ["4"]] and lodged == [["2"], ["4"]]

    expect restore(admin(), 1).json_at("departures.applied") == "[7]"
    expect restore(admin(), 2).json_at("departures.held.0.conflicts")
      == `[{"reason":"custom_day","day_id":4}]`
  })
}

// Version 2 removed day 2, and version 3 restored it. Both parties have declined that, and party 7
// has day 2 first.
test "an upgrade lets off only the parties that are in an order of their own" {
  rows = [
    stored_master(
      versions: "(1, array[1, 2, 3]), (2, array[1, 3]), (3, array[1, 2, 3])",
      days: "(1, 'Drive', 1), (2, 'Drive', 1), (3, 'Drive', 1)",
    ),
    stored_party(
      id: "7",
      version: "3",
      declined_through: "3",
      days: "(0, 2, 'Drive', 1), (1, 1, 'Drive', 1), (2, 3, 'Drive', 1)",
    ),
    stored_party(
      id: "8",
      version: "3",
      declined_through: "3",
      days: "(0, 1, 'Drive', 1), (1, 3, 'Drive', 1)",
    ),
  ]

  with_upgraded_server(first_missing: choose_departure_differences, rows, () => {
    expect test_db.rows("select id from departure where has_own_order") == [["7"]]
    for title in ["Walk", "Rest"] {
      report = change_master(admin(), [retitle(3, title)])
      expect report.json_at("departures.applied") == "[7,8]"
    }

    expect day_ids(admin().get("/departures/7")) == [2, 1, 3]
  })
}

// Version 2 has day 3 in place of day 2. That used to go after "Fly home", whose night is
// confirmed.
test "an upgrade frees a party that was only held by where a new last day used to go" {
  rows: List<Sql> = [
    stored_master(
      versions: "(1, array[1, 2]), (2, array[1, 3])",
      days: "(1, 'Drive', 2), (2, 'Drive', 2), (3, 'Walk', 2)",
    ),
    stored_party(
      id: "7",
      version: "1",
      declined_through: "0",
      days: "(0, 1, 'Drive', 2), (1, 2, 'Drive', 2), (2, 9, 'Fly home', 1)",
    ),
    """
      insert into confirmation (departure_id, date, lodge_id, reference)
      values (7, '2035-07-03', 1, 'R-1')
      """,
  ]

  with_upgraded_server(first_missing: choose_departure_differences, rows, () => {
    shown = admin().get("/departures/7")
    expect shown.json_at("pending") == "null" and day_ids(shown) == [1, 3, 9]
    expect shown.text_at("days.2.confirmation") == "R-1"
  })
}
