// The lodges and camps where guests sleep.
import json { Json }
import sql { Row }
import server/db { Page, Tx }
import server/http { Created, Staff }
import server/row_ids
import server/verbs { Verbs }
import ./access { Planner, User }
import ./fields { Name, Paging }
import ./itinerary { LodgeId }
import ./refusals

pub fn add_routes(edit router: http.Router<User>) {
  router.read("GET /lodges", list_lodges)
  router.change("POST /lodges", add_lodge)
}

pub data Lodge is Json, Row { id: LodgeId, name: Text }

// A lodge is never deleted, so a repeated request may always be shown its name.
pub Lodge is row_ids.Searchable { skip name }

fn list_lodges(_: Staff<User>, paging: Paging) -> Page<Lodge> {
  db.page<Lodge>(access.lodges(), "id", paging.page())
}

data NewLodge is Json { name: Name }

fn add_lodge(planner: Planner, edit tx: Tx, new: NewLodge) -> Created<Lodge> {
  added = tx.execute_one<Lodge>("""
    insert into {access.lodges_to_change(planner)} (name) values ({new.name})
    on conflict (name) do nothing returning *
    """)

  Created(added else fail refusals.for_taken_lodge_name())
}

pub fn with_ids(edit tx: Tx, ids: [LodgeId]) -> Map<LodgeId, Lodge> {
  found = tx.all<Lodge>("select * from {access.lodges()} where id = any({ids})")
  Map.of(found, lodge => (lodge.id, copy lodge))
}

pub fn check_known(edit tx: Tx, ids: [LodgeId]) {
  known = with_ids(edit tx, ids)
  if ids.first_where(id => not known.has(id)) is some(id) { fail refusals.for_unknown_lodge(id) }
}
