// The master's changes that a future departure has yet to take.
import time { Date }
import server/db { Tx }
import server/row
import ./access
import ./merge { Change }
import ./plan { Plan }
import ./roads
import ./route { Roads }
import ./stored { Departure }
import ./trip { Outcome, Trip }
import ./versions { Master }

// `change` leads from the master's `base_version` to its latest, which is `version`.
pub data Pending { master_id: Int, base_version: Int, version: Int, change: Change }

pub fn pending_for(edit tx: Tx, departure: Departure, today: Date) -> Pending? {
  if not departure.trip.is_future(today) { return none }
  master = row.required(tx.find<Master>(access.masters(), departure.master_id))
  if master.version == departure.trip.version { return none }

  base = versions.days(edit tx, master.id, departure.trip.version)
  latest = versions.days(edit tx, master.id, master.version)
  Pending {
    master_id: master.id,
    base_version: departure.trip.version,
    version: master.version,
    change: Change { base, latest },
  }
}

pub fn Pending.is_for(self, departure: Departure) -> Bool {
  @master_id == departure.master_id and @base_version == departure.trip.version
}

// The roads that a trip could need once it has taken this.
pub fn Pending.roads_for(self, edit tx: Tx, behind: Trip) -> Roads {
  roads.among(edit tx, behind.days + @change.latest)
}

pub fn Pending.plan_for(self, edit tx: Tx, behind: Trip) -> Plan {
  plan.of(behind, @change, @roads_for(edit tx, behind))
}

pub fn Pending.offer_to(self, edit tx: Tx, edit behind: Trip, today: Date) -> Outcome {
  known = @roads_for(edit tx, behind)
  behind.follow(@change, @version, known, today)
}
