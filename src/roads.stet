// The roads between lodges. A road can be corrected but never removed, since saved trips use it.
import json { Json }
import sql { Row }
import server/db { Page, Tx }
import server/http { Staff }
import server/verbs { Verbs }
import ./access { Planner, User }
import ./fields { Paging }
import ./itinerary { Day, LodgeId }
import ./lodges
import ./push
import ./refusals
import ./route { Drive, Roads }

pub fn add_routes(edit router: http.Router<User>) {
  router.read("GET /roads", list_roads)
  router.with(push.route_options, group => group.change("PUT /roads", put_road))
}

type Kilometers = Int where 1 <= it <= 5000
type Minutes = Int where 1 <= it <= 24 * 60  // A transfer happens between two nights.

// It's driven both ways, and is stored with the lower id first.
data Road is Json, Row {
  from_lodge_id: LodgeId,
  to_lodge_id: LodgeId,
  km: Kilometers,
  minutes: Minutes,
}

fn list_roads(_: Staff<User>, paging: Paging) -> Page<Road> {
  db.page<Road>(access.roads(), "from_lodge_id, to_lodge_id", paging.page())
}

// A departure may have been waiting for this road, so those that are behind are tried again.
fn put_road(planner: Planner, edit tx: Tx, road: Road) -> push.Report {
  (from, to) = (Int(road.from_lodge_id), Int(road.to_lodge_id))
  if from == to { fail refusals.for_road_to_same_lodge() }
  lodges.check_known(edit tx, [road.from_lodge_id, road.to_lodge_id])

  tx.execute("""
    insert into {access.roads_to_change(planner)} (from_lodge_id, to_lodge_id, km, minutes)
    values ({min(from, to)}, {max(from, to)}, {road.km}, {road.minutes})
    on conflict (from_lodge_id, to_lodge_id) do update set km = excluded.km, minutes = excluded.minutes
    """)

  push.to_departures(planner, edit tx, none)
}

// Returns the roads that join any two of these days' lodges.
pub fn among(edit tx: Tx, days: [Day]) -> Roads {
  ids = Set.of(days.map(day => day.lodge_id)).keys()
  var found = Roads()
  for road in tx.all<Road>("""
    select * from {access.roads()} where from_lodge_id = any({ids}) and to_lodge_id = any({ids})
    """) {
    drive = Drive { km: road.km, minutes: road.minutes }
    found[(road.from_lodge_id, road.to_lodge_id)] = drive
    found[(road.to_lodge_id, road.from_lodge_id)] = drive
  }

  found
}
