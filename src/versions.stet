// The stored versions of each master. A version is never changed, since departures are compared
// with the one that they came from.
import json { Json }
import sql { Row }
import server/db { Tx }
import ./access { Planner }
import ./itinerary { Day, Days }
import ./refusals
import ./roads
import ./route

// `version` is the latest. They're numbered from 1.
pub data Master is Json, Row { id: Int, name: Text, version: Int }

// This is empty if there's no such version.
pub fn days(edit tx: Tx, master_id: Int, version: Int) -> Days {
  // allow(slow-guard): a version has at most 120 days
  tx.all<Day>("""
    select id, title, lodge_id from {access.master_days()}
    where master_id = {master_id} and version = {version} order by position
    """)
}

data StoredDay is Row { master_id: Int, version: Int, position: Int, day: Day }

// Saves the days of `master.version`, unless they can't be driven.
pub fn add(planner: Planner, edit tx: Tx, master: Master, new_days: [Day]) {
  conflicts = route.conflicts(new_days, roads.among(edit tx, new_days))
  if not conflicts.is_empty() { fail refusals.for_conflicts(conflicts) }

  _ = tx.insert_all(
    access.master_days_to_change(planner),
    List.filled_by(new_days.size, position => {
      StoredDay { master_id: master.id, version: master.version, position, day: new_days[position] }
    }),
  )
}
