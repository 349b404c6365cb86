// Turns the rules' refusals into replies.
import error
import json { Json }
import server/http
import ./conflict { Conflict }
import ./itinerary { NoSuchDay }
import ./plan { BedToBook }

const conflicts_key: Str = "conflicts"
const nights_key: Str = "nights"

pub fn for_conflicts(conflicts: [Conflict]) -> error.Error {
  refusal = error.conflict("The itinerary can't take this change.", code: "conflicts")
  error.with_attachment(refusal, conflicts_key, json.encode(conflicts).into_bytes())
}

pub fn for_missing_day(missing: NoSuchDay) -> error.Error {
  error.conflict("The itinerary has no day {Int(missing.id)}.", code: "unknown_day")
}

pub fn for_missing_beds(nights: [BedToBook]) -> error.Error {
  refusal = error.conflict("Some of the beds to book have no spare.", code: "beds_missing")
  error.with_attachment(refusal, nights_key, json.encode(nights).into_bytes())
}

pub fn for_version_not_pending() -> error.Error {
  error.conflict("That version isn't pending for this departure.", code: "not_pending")
}

// The library's usual reply, with the list of conflicts or of nights if there is one.
pub fn respond(request: http.Request, failure: error.Error) -> http.Response {
  attached = failure.attachments()
      .first_where(((key, _)) => key == conflicts_key or key == nights_key)
    else return http.json_errors(request, failure)

  body = json.object()
    .put("error", failure.public_message())
    .put("code", failure.client_code())
    .raw(attached.0, attached.1.utf8() else panic("JSON is UTF-8"))
  http.json(failure.status, body.finish())
}
