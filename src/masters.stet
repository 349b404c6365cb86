// The routes for master safaris, which are the templates that departures are copied from.
import error
import json { Json }
import server/db { Page, Tx }
import server/http { Created, Staff }
import server/row
import server/row_ids
import server/verbs { Verbs }
import ./access { Planner, User }
import ./atlas { TransferView }
import ./edits { Edits }
import ./fields { Name, Paging }
import ./itinerary { Day, DayId, LodgeId, Title }
import ./lodges { Lodge }
import ./push
import ./refusals
import ./versions { Master }

pub fn add_routes(edit router: http.Router<User>) {
  router.read("GET /masters", list_masters)
  router.query("GET /masters/:id", show_master)
  router.change("POST /masters", add_master)
  router.with(push.route_options, group => {
    group.change("POST /masters/:id/changes", change_master)
    group.change("POST /masters/:id/restore", restore_master)
  })
}

fn list_masters(_: Staff<User>, paging: Paging) -> Page<Master> {
  db.page<Master>(access.masters(), "id", paging.page())
}

data MasterView is Json { id: Int, name: Text, version: Int, days: List<DayView> }
data DayView { id: DayId, title: Text, transfer: TransferView?, lodge: Lodge }
DayView is Json { writes_null = true }

// A version is never deleted, so a repeated request may always be shown it.
MasterView is row_ids.Searchable {
  skip name
  skip days
}

fn view(edit tx: Tx, master: Master, days: [Day]) -> MasterView {
  places = atlas.load(edit tx, days)
  MasterView {
    id: master.id,
    name: master.name,
    version: master.version,
    days: List.filled_by(days.size, at => DayView {
      id: days[at].id,
      title: days[at].title,
      transfer: places.transfer_on(days, at),
      lodge: places.lodge(days[at].lodge_id),
    }),
  }
}

data WantedVersion is http.Query { version: Int? = none }

fn show_master(_: Staff<User>, edit tx: Tx, id: Int, wanted: WantedVersion) -> MasterView {
  master = error.found(tx.find<Master>(access.masters(), id))
  version = wanted.version else master.version
  if not (1 <= version <= master.version) { fail error.not_found() }
  view(edit tx, Master { ..master, version }, versions.days(edit tx, id, version))
}

data NewDay { title: Title, lodge_id: LodgeId }
data NewMaster is Json { name: Name, days: List<NewDay> }

fn add_master(planner: Planner, edit tx: Tx, new: NewMaster) -> Created<MasterView> {
  lodges.check_known(edit tx, new.days.map(day => day.lodge_id))
  master = row.required(tx.execute_one<Master>("""
    insert into {access.masters_to_change(planner)} (name, version) values ({new.name}, 1)
    returning *
    """))

  ids = edits.new_master_day_ids(edit tx, new.days.size)
  days = List.filled_by(new.days.size, at => {
    Day { id: ids[at], title: new.days[at].title, lodge_id: new.days[at].lodge_id }
  })

  versions.add(planner, edit tx, master, days)
  Created(view(edit tx, master, days))
}

data Changed is Json { master: MasterView, departures: push.Report }

fn change_master(planner: Planner, edit tx: Tx, id: Int, change: Edits) -> Created<Changed> {
  before = error.found(tx.find<Master>(access.masters(), id))
  old_days = versions.days(edit tx, id, before.version)
  days = change.applied_to_master(edit tx, old_days)
  if days == old_days { fail refusals.for_edits_with_no_effect() }

  publish(planner, edit tx, before, days)
}

data Restore is Json { version: Int }

fn restore_master(planner: Planner, edit tx: Tx, id: Int, wanted: Restore) -> Created<Changed> {
  before = error.found(tx.find<Master>(access.masters(), id))
  if not (1 <= wanted.version <= before.version) { fail refusals.for_unknown_version() }

  days = versions.days(edit tx, id, wanted.version)
  if days == versions.days(edit tx, id, before.version) {
    fail refusals.for_restore_with_no_effect()
  }

  publish(planner, edit tx, before, days)
}

// Makes these days the master's next version, and pushes it.
fn publish(planner: Planner, edit tx: Tx, before: Master, days: [Day]) -> Created<Changed> {
  master = Master { ..copy before, version: before.version + 1 }
  tx.save(access.masters_to_change(planner), before, master)
  versions.add(planner, edit tx, master, days)
  departures = push.to_departures(planner, edit tx, master.id)
  Created(Changed { master: view(edit tx, master, days), departures })
}
