// Short ways for the scenes to read and check a reply.
import json
import server/scenarios { Reply, TestClient }
import ./requests { PartyClient }
import ./scene { july }

// Returns the lodge of each night of a master or a departure, having checked its transfers.
pub fn nights(shown: Reply) -> List<Int> {
  lodges = List.filled_by(shown.int_at("days.size"), at => shown.int_at("days.{at}.lodge.id"))
  for at, lodge in lodges {
    if at == 0 or lodges[at - 1] == lodge {
      expect shown.json_at("days.{at}.transfer") == "null"
    } else {
      expect shown.int_at("days.{at}.transfer.from.id") == lodges[at - 1]
      expect shown.int_at("days.{at}.transfer.to.id") == lodge
      expect shown.int_at("days.{at}.transfer.km") == 10 * (lodges[at - 1] + lodge)
    }
  }

  lodges
}

pub fn day_ids(shown: Reply) -> List<Int> {
  List.filled_by(shown.int_at("days.size"), at => shown.int_at("days.{at}.id"))
}

pub fn custom_titles(shown: Reply) -> List<Text> { field_of_custom_days(shown, "title") }
pub fn custom_dates(shown: Reply) -> List<Text> { field_of_custom_days(shown, "date") }

fn field_of_custom_days(shown: Reply, field: Str) -> List<Text> {
  List
    .filled_by(shown.int_at("days.size"), at => "days.{at}")
    .filter(day => shown.json_at("{day}.is_custom") == "true")
    .map(day => shown.text_at("{day}.{field}"))
}

// Each night's reference, or a dash.
pub fn confirmations(shown: Reply) -> Text {
  List
    .filled_by(shown.int_at("days.size"), at => {
      json.decode<Text?>(shown.json_at("days.{at}.confirmation")) else "-"
    })
    .join(" ")
}

// The reference of each listed spare, and whether it's needed.
pub fn listed_spares(planner: TestClient, query: Str = "") -> Text {
  page = planner.get("/spares{query}")
  List
    .filled_by(page.int_at("items.size"), at => {
      page.text_at("items.{at}.reference") + "=" + page.json_at("items.{at}.is_needed")
    })
    .join(" ")
}

// The JSON of some beds, each given as a day of July, a lodge and a reference.
pub fn beds_json(listed: [(Int, Int, Str?)]) -> Text {
  items = listed.map(((day, lodge, reference)) => {
    "\{\"date\":\"{july(day)}\",\"lodge_id\":{lodge},\"reference\":{json.encode(reference)}}"
  })

  "[{items.join(",")}]"
}

pub fn expect_refused(reply: Reply, code: Str) {
  expect reply.status() == 409 and reply.text_at("code") == code
}

pub fn expect_applied(report: Reply, party: PartyClient) {
  expect report.status() == 201
  expect report.json_at("departures") == "\{\"applied\":[{party.id}],\"held\":[]}"
  shown = party.shown()
  expect shown.int_at("version") == report.int_at("master.version")
  expect shown.json_at("pending") == "null"
}

pub fn expect_held_by_day(report: Reply, day_id: Int) {
  expect report.json_at("departures.held.0.conflicts")
    == "[\{\"reason\":\"custom_day\",\"day_id\":{day_id}}]"
}
