// Every 400 and 409 that the service words itself, and how a refusal becomes a reply.
import error { Error, Sentence }
import json { Json }
import server/http
import ./conflict { Conflict }
import ./itinerary { LodgeId, NoSuchDay }
import ./plan { BedToBook }

// ## Accounts, lodges and roads

pub fn for_admin_role() -> Error { error.bad_request("The role must be agent or planner.") }

pub fn for_unknown_agent() -> Error {
  error.bad_request("There's no such agent.", code: "unknown_agent")
}

pub fn for_unknown_lodge(id: LodgeId) -> Error {
  error.bad_request("There's no lodge {Int(id)}.", code: "unknown_lodge")
}

pub fn for_taken_lodge_name() -> Error {
  error.conflict("Another lodge has that name.", code: "name_taken")
}

pub fn for_road_to_same_lodge() -> Error { error.bad_request("A road joins two different lodges.") }

// ## Masters

pub fn for_unknown_master() -> Error {
  error.bad_request("There's no such master.", code: "unknown_master")
}

pub fn for_unknown_version() -> Error {
  error.bad_request("The master has no such version.", code: "unknown_version")
}

pub fn for_edits_with_no_effect() -> Error { no_change("These edits change nothing.") }

pub fn for_restore_with_no_effect() -> Error {
  no_change("The master already has that version's days.")
}

fn no_change(take why: Sentence) -> Error { error.conflict(why, code: "no_change") }

// ## Itineraries and their pending changes

pub fn for_conflicts(conflicts: [Conflict]) -> Error {
  refusal = error.conflict("The itinerary can't take this change.", code: "conflicts")
  with_list(refusal, "conflicts", conflicts)
}

pub fn for_missing_day(missing: NoSuchDay) -> Error {
  error.conflict("The itinerary has no day {Int(missing.id)}.", code: "unknown_day")
}

pub fn for_nothing_pending() -> Error { not_pending("Nothing is pending for this departure.") }

pub fn for_version_not_pending() -> Error {
  not_pending("That version isn't pending for this departure.")
}

fn not_pending(take why: Sentence) -> Error { error.conflict(why, code: "not_pending") }

// ## Beds

pub fn for_night_not_in_trip() -> Error {
  no_such_night("The party doesn't sleep at that lodge on that date.")
}

pub fn for_night_not_in_plan() -> Error {
  no_such_night("No plan needs a bed at that lodge on that date.")
}

fn no_such_night(take why: Sentence) -> Error { error.conflict(why, code: "no_such_night") }

pub fn for_releasing_a_spare() -> Error {
  error.conflict("That bed is one of the party's spares.", code: "is_spare")
}

pub fn for_removing_a_confirmation() -> Error {
  error.conflict("That bed is one of the party's confirmations.", code: "is_confirmed")
}

pub fn for_canceling_with_spares() -> Error {
  error.conflict("Lodges still hold spare beds for this party.", code: "has_spares")
}

pub fn for_missing_beds(nights: [BedToBook]) -> Error {
  refusal = error.conflict("Some of the beds to book have no spare.", code: "beds_missing")
  with_list(refusal, "nights", nights)
}

// ## Replies

// This tells the lists apart from anything that a library attaches to its own errors.
const list_prefix: Str = "list:"

// The reply will have the items in a field of this name.
fn with_list<T: Json>(take refusal: Error, field: Str, items: [T]) -> Error {
  error.with_attachment(refusal, "{list_prefix}{field}", json.encode(items).into_bytes())
}

// The library's usual reply, with the refusal's list if it has one.
pub fn respond(request: http.Request, failure: Error) -> http.Response {
  (key, list) = failure.attachments().first_where(((name, _)) => name.starts_with(list_prefix))
    else return http.json_errors(request, failure)

  body = json.object()
    .put("error", failure.public_message())
    .put("code", failure.client_code())
    .raw(key.trim_prefix(list_prefix), list.utf8() else panic("JSON is UTF-8"))
  http.json(failure.status, body.finish())
}
