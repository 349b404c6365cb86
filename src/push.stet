// Brings future departures level with their masters. It runs in the transaction of each write that
// could let one catch up, so a departure is only ever behind while it has a conflict.
import json { Json }
import server/db { Tx }
import server/http
import ./access { Planner }
import ./calendar
import ./conflict { Conflict }
import ./pending { Pending, pending_for }
import ./stored
import ./summaries { Summary }
import ./writes

// For the routes that push. A push takes 2 to 15 ms for each departure, and if it ran out of time,
// a popular master could never be changed.
pub const route_options = http.Options { time_limit: 10m }

// `applied` has the ids of the departures that took all of their pending changes.
pub data Report is Json { applied: List<Int>, held: List<Held> }
pub data Held { departure_id: Int, conflicts: List<Conflict> }

// Tries each future departure that's behind, of one master or of them all.
pub fn to_departures(planner: Planner, edit tx: Tx, master_id: Int?) -> Report {
  today = calendar.today()
  var behind = summaries.of(access.all_departures(planner), today).where("has_pending")
  if master_id is some(id) { behind = behind.where("master_id = {id}") }

  var report = Report { applied: [], held: [] }
  var pending: Pending? = none
  for summary in tx.all<Summary>("select * from {behind} order by starts_on, id") {
    before = stored.load(edit tx, access.all_departures(planner), summary.id)

    // Most are at the same version of the same master as the last, and so have the same to take.
    if not (pending is some(last) and last.is_for(before)) {
      pending = pending_for(edit tx, before, today)
    }

    var after = copy before
    match writes.finish(planner, edit tx, before, edit after, pending, today) {
      :applied => report.applied.push(summary.id)
      :held(conflicts) => report.held.push(Held { departure_id: summary.id, conflicts })
      :not_due => panic("has_pending, pending_for and follow agree")
    }
  }

  report
}

// A build that merges differently may have cleared a departure's last conflict.
pub fn after_upgrade(edit tx: Tx) {
  planner = access.planner_for_due_push(edit tx) else return
  _ = to_departures(planner, edit tx, none)
}
