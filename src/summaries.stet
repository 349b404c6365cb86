// Departures without their days, as a list shows them and as a push finds them.
import json { Json }
import sql { Row, Rows }
import time { Date }
import ./access { Departures }

pub data Summary is Json, Row {
  id: Int,
  party: Text,
  agent_id: Int,
  master_id: Int,
  version: Int,
  starts_on: Date,
  has_pending: Bool,
}

pub fn of(departures: Rows<Departures>, today: Date) -> Rows<Summary> {
  """
    select departure.id, party, agent_id, master_id, departure.version, starts_on,
      starts_on > {today} and departure.version < master.version as has_pending
    from {departures} join {access.masters()} on master.id = departure.master_id
    """
}
