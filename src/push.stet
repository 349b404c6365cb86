// Brings future departures level with their masters. It runs in the transaction of each write that
// could let one catch up, so a departure is only ever behind while it has a conflict.
import json { Json }
import sql { Row, Rows }
import time { Date }
import server/db { Tx }
import server/http
import server/row
import ./access { Departures, Planner }
import ./calendar
import ./conflict { Conflict }
import ./merge { Change }
import ./roads
import ./route { Roads }
import ./stored { Departure }
import ./trip { Outcome }
import ./versions { Master }

// For the routes that push. A push takes 2 to 15 ms for each departure, and if it ran out of time,
// a popular master could never be changed.
pub const route_options = http.Options { time_limit: 10m }

// All that a departure has yet to take, and the roads that it could need.
pub data Pending { version: Int, change: Change, roads: Roads }

pub fn pending_for(edit tx: Tx, departure: Departure, today: Date) -> Pending? {
  if not departure.trip.is_future(today) { return none }
  master = row.required(tx.find<Master>(access.masters(), departure.master_id))
  if master.version == departure.trip.version { return none }

  base = versions.days(edit tx, master.id, departure.trip.version)
  latest = versions.days(edit tx, master.id, master.version)
  known = roads.among(edit tx, departure.trip.days + latest)
  Pending { version: master.version, change: Change { base, latest }, roads: known }
}

// The caller saves the departure.
pub fn catch_up(edit tx: Tx, edit departure: Departure, today: Date) -> Outcome {
  pending = pending_for(edit tx, departure, today) else return :not_due
  departure.trip.follow(pending.change, pending.version, pending.roads, today)
}

pub data Summary is Json, Row {
  id: Int,
  party: Text,
  agent_id: Int,
  master_id: Int,
  version: Int,
  starts_on: Date,
  has_pending: Bool,
}

pub fn summaries(departures: Rows<Departures>, today: Date) -> Rows<Summary> {
  """
    select departure.id, party, agent_id, master_id, departure.version, starts_on,
      starts_on > {today} and departure.version < master.version as has_pending
    from {departures} join {access.masters()} on master.id = departure.master_id
    """
}

// `applied` has the ids of the departures that took all of their pending changes.
pub data Report is Json { applied: List<Int>, held: List<Held> }
pub data Held { departure_id: Int, conflicts: List<Conflict> }

// Tries each future departure that's behind, of one master or of them all.
pub fn to_departures(planner: Planner, edit tx: Tx, master_id: Int?) -> Report {
  today = calendar.today()
  var behind = summaries(access.all_departures(planner), today).where("has_pending")
  if master_id is some(id) { behind = behind.where("master_id = {id}") }

  var report = Report { applied: [], held: [] }
  for summary in tx.all<Summary>("select * from {behind} order by starts_on, id") {
    before = stored.load(edit tx, access.all_departures(planner), summary.id)
    var after = copy before
    match catch_up(edit tx, edit after, today) {
      :applied => {
        stored.save(planner, edit tx, before, after)
        report.applied.push(summary.id)
      }
      :held(conflicts) => report.held.push(Held { departure_id: summary.id, conflicts })
      :not_due => panic("has_pending and pending_for agree")
    }
  }

  report
}
