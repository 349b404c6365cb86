// Checks all that the server shows of a departure or a master against the model.
import json { Json }
import time { Date }
import server/scenarios { Reply, TestClient }
import ./conflict { Conflict }
import ./itinerary { Day, DayId, LodgeId }
import ./model { Model, Night, Party, Refusal, Report, ToBook, days_after, with_id }
import ./scene

data Lodge { id: LodgeId, name: Text }
data Transfer { from: Lodge, to: Lodge, km: Int, minutes: Int }
data MasterDay { id: DayId, number: Int, title: Text, lodge: Lodge }
data Difference { was: MasterDay?, now: MasterDay? }
data Pending { version: Int, changes: List<Difference>, conflicts: List<Conflict> }

data DatedDay {
  id: DayId,
  date: Date,
  title: Text,
  is_custom: Bool,
  transfer: Transfer?,
  lodge: Lodge,
  confirmation: Text?,
}

data Itinerary is Json {
  id: Int,
  party: Text,
  agent_id: Int,
  master_id: Int,
  version: Int,
  starts_on: Date,
  ends_on: Date,
  days: List<DatedDay>,
  pending: Pending?,
}

fn lodge(id: LodgeId) -> Lodge { Lodge { id, name: scene.lodge_name(Int(id)) } }

fn master_day(days: [Day], id: DayId) -> MasterDay? {
  at = try days.find_where(day => day.id == id)
  MasterDay { id, number: at + 1, title: days[at].title, lodge: lodge(days[at].lodge_id) }
}

fn pending(plain: Model, party: Party) -> Pending? {
  if not plain.has_pending(party) { return none }
  version = plain.latest(party.master_id)
  base = plain.master_days(party.master_id, party.version)
  latest = plain.master_days(party.master_id, version)
  changed = base.filter(day => with_id(latest, day.id) is none)
    + latest.filter(day => with_id(base, day.id) != day)

  Pending {
    version,
    changes: changed.map(day => {
      Difference { was: master_day(base, day.id), now: master_day(latest, day.id) }
    }),
    conflicts: model.sorted(plain.caught_up(party).1),
  }
}

fn dated_day(plain: Model, party: Party, date: Date) -> DatedDay {
  day = party.day_on(date) else panic("the date is in the trip")
  from = party.day_on(days_after(date, -1))?.lodge_id else day.lodge_id

  DatedDay {
    id: day.id,
    date,
    title: day.title,
    is_custom: plain.is_custom(party, day),
    transfer: plain.km.get((from, day.lodge_id)).map(km => {
      Transfer { from: lodge(from), to: lodge(day.lodge_id), km, minutes: 2 * km }
    }),
    lodge: lodge(day.lodge_id),
    confirmation: party.confirmed.first_where(night => night.date == date)?.reference,
  }
}

fn dated_days(plain: Model, party: Party) -> List<DatedDay> {
  List.filled_by(party.days.size, at => dated_day(plain, party, days_after(party.starts_on, at)))
}

pub fn expect_itinerary(reply: Reply, plain: Model, party: Party) {
  var shown = json.decode_strict<Itinerary>(reply.body)
  if edit shown.pending is some(held) {
    expect not held.conflicts.is_empty()  // Nothing stays pending without a reason.
    held.conflicts = model.sorted(held.conflicts)
  }

  expect shown == Itinerary {
    id: party.id,
    party: "The Okafors",
    agent_id: party.agent_id,
    master_id: party.master_id,
    version: party.version,
    starts_on: party.starts_on,
    ends_on: days_after(party.starts_on, party.days.size),
    days: dated_days(plain, party),
    pending: pending(plain, party),
  }
}

data UndatedDay { id: DayId, title: Text, lodge: Lodge }
data Master is Json { id: Int, version: Int, days: List<UndatedDay> }

pub fn expect_master(text: Str, plain: Model, id: Int, version: Int) {
  days = plain.master_days(id, version).map(day => {
    UndatedDay { id: day.id, title: day.title, lodge: lodge(day.lodge_id) }
  })

  expect json.decode<Master>(text) == Master { id, version, days }
}

data Summary {
  id: Int,
  agent_id: Int,
  master_id: Int,
  version: Int,
  starts_on: Date,
  has_pending: Bool,
}

data Page is Json { items: List<Summary>, next: Text? = none }

// Reads the list two at a time. `filter` is empty, or begins with "&".
pub fn expect_list(client: TestClient, filter: Str, plain: Model, parties: [Party]) {
  var listed = List<Summary>(), after = ""
  loop {
    page = json.decode<Page>(client.get("/departures?limit=2&after={after}{filter}").body)
    listed.extend(page.items)
    after = page.next else break
  }

  expect listed == parties.sorted_by(party => (party.starts_on, party.id)).map(party => Summary {
    id: party.id,
    agent_id: party.agent_id,
    master_id: party.master_id,
    version: party.version,
    starts_on: party.starts_on,
    has_pending: plain.has_pending(party),
  })
}

data Held { departure_id: Int, conflicts: List<Conflict> }
data Pushed is Json { applied: List<Int>, held: List<Held> }

pub fn expect_report(text: Str, report: Report) {
  pushed = json.decode_strict<Pushed>(text)
  expect pushed.applied.sorted() == report.keys().filter(id => report[id].is_empty()).sorted()
  expect pushed.applied.size + pushed.held.size == report.size
  expect Map.of(pushed.held, held => (held.departure_id, model.sorted(held.conflicts))) == Map.of(
    report.keys().filter(id => not report[id].is_empty()),
    id => (id, model.sorted(report[id])),
  )
}

pub fn expect_refusal(reply: Reply, refusal: Refusal) {
  expect reply.status() == refusal.status
  if refusal.code is some(code) { expect reply.text_at("code") == code }
  if refusal.code == "conflicts" {
    conflicts = json.decode<List<Conflict>>(reply.json_at("conflicts"))
    expect model.sorted(conflicts) == model.sorted(refusal.conflicts)
  } else if refusal.code == "beds_missing" {
    expect json.decode_strict<List<ToBook>>(reply.json_at("nights")) == refusal.nights
  }
}

data Plan is Json {
  version: Int,
  ends_on: Date,
  days: List<DatedDay>,
  book: List<ToBook>,
  give_back: List<Night>,
}

pub fn expect_plan(reply: Reply, plain: Model, party: Party) {
  planned = plain.plan(party) catch refusal { return expect_refusal(reply, refusal) }
  expect json.decode_strict<Plan>(reply.body) == Plan {
    version: plain.latest(party.master_id),
    ends_on: days_after(party.starts_on, planned.after.days.size),
    days: dated_days(plain, planned.after),
    book: planned.book,
    give_back: planned.give_back,
  }
}

data Spare {
  departure_id: Int,
  party: Text,
  date: Date,
  lodge_id: LodgeId,
  reference: Text,
  is_needed: Bool?,
}

data Spares is Json { items: List<Spare>, next: Text? = none }

// Reads the list five at a time.
pub fn expect_spares(planner: TestClient, plain: Model) {
  var listed = List<Spare>(), after = ""
  loop {
    page = json.decode_strict<Spares>(planner.get("/spares?limit=5&after={after}").body)
    listed.extend(page.items)
    after = page.next else break
  }

  spares = plain.parties.flat_map(party => party.spares.map(spare => Spare {
    departure_id: party.id,
    party: "The Okafors",
    date: spare.date,
    lodge_id: spare.lodge_id,
    reference: spare.reference,
    is_needed: plain.is_needed(party, spare),
  }))

  expect listed == spares.sorted_by(spare => (spare.date, Int(spare.lodge_id), spare.departure_id))
}
