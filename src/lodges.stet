// The lodges and camps where guests sleep.
import error
import json { Json }
import sql { Row }
import server/db { Page, Tx }
import server/http { Created, Staff }
import server/row_ids { Id }
import server/verbs { Verbs }
import ./access { Lodges }
import ./fields { Name, Paging }

pub fn add_routes(edit router: http.Router<Text>) {
  router.read("GET /lodges", list_lodges)
  router.change("POST /lodges", add_lodge)
}

pub data Lodge is Json, Row { id: Id<Lodges>, name: Text }

fn list_lodges(_: Staff<Text>, paging: Paging) -> Page<Lodge> {
  db.page<Lodge>(access.lodges(), "id", paging.page())
}

data NewLodge is Json { name: Name }

fn add_lodge(planner: Staff<Text>, edit tx: Tx, new: NewLodge) -> Created<Lodge> {
  added = tx.execute_one<Lodge>("""
    insert into {access.lodges_to_change(planner)} (name) values ({new.name})
    on conflict (name) do nothing returning *
    """)

  Created(added else fail error.conflict("Another lodge has that name.", code: "name_taken"))
}
