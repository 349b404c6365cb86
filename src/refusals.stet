// Turns the rules' refusals into replies.
import error
import json { Json }
import server/http
import ./conflict { Conflict }
import ./itinerary { NoSuchDay }

const conflicts_key: Str = "conflicts"

pub fn for_conflicts(conflicts: [Conflict]) -> error.Error {
  refusal = error.conflict("The itinerary can't take this change.", code: "conflicts")
  error.with_attachment(refusal, conflicts_key, json.encode(conflicts).into_bytes())
}

pub fn for_missing_day(missing: NoSuchDay) -> error.Error {
  error.conflict("The itinerary has no day {Int(missing.id)}.", code: "unknown_day")
}

// The library's usual reply, with the list of conflicts if there is one.
pub fn respond(request: http.Request, failure: error.Error) -> http.Response {
  attached = failure.attachments().first_where(((key, _)) => key == conflicts_key)
    else return http.json_errors(request, failure)

  body = json.object()
    .put("error", failure.public_message())
    .put("code", failure.client_code())
    .raw("conflicts", attached.1.utf8() else panic("JSON is UTF-8"))
  http.json(failure.status, body.finish())
}
