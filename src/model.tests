// A slow, plain outfitter, written from README.md and NOTES.md for tests to compare with the
// server. It shares the server's types for days, edits and conflicts, and must call none of its
// functions.
import json { Json }
import time { Date }
import ./conflict { Conflict, CustomDay, Leg, LostNight }
import ./itinerary { Day, DayId, Edit, LodgeId }

pub data Night { date: Date, lodge_id: LodgeId, reference: Text }

pub data Party {
  id: Int,
  agent_id: Int,
  master_id: Int,
  version: Int,
  starts_on: Date,
  days: List<Day>,
  confirmed: List<Night> = [],
  spares: List<Night> = [],
  wishes: Set<(DayId, Wish)> = Set(),
}

// Something that a planner gave one of the party's days, or that it had as it came to a version,
// and that the master didn't have there.
pub type Wish = title(Text) | lodge(LodgeId)

fn wishes_met(days: [Day]) -> Set<(DayId, Wish)> {
  Set.of(days.map(day => (day.id, Wish.title(day.title))))
    .union(Set.of(days.map(day => (day.id, Wish.lodge(day.lodge_id)))))
}

pub data Model {
  today: Date,
  km: Map<(LodgeId, LodgeId), Int> = Map(),
  versions: Map<Int, List<List<Day>>> = Map(),  // By the master's id, oldest first.
  parties: List<Party> = [],
}

pub data Refusal {
  status: Int = 409,
  code: Text? = none,
  conflicts: List<Conflict> = [],
  nights: List<ToBook> = [],
}

pub data ToBook is Json { date: Date, lodge_id: LodgeId, reference: Text? }

// Each departure that a push tried, by its id. Those with no conflicts took the change.
pub type Report = Map<Int, List<Conflict>>

pub fn days_after(date: Date, count: Int) -> Date {
  date.plus_days(count) else panic("tests stay in the calendar")
}

pub fn with_id(days: [Day], id: DayId) -> Day? { days.first_where(day => day.id == id) }

pub fn Party.day_on(self, date: Date) -> Day? {
  for at, day in @days {
    if days_after(@starts_on, at) == date { return day }
  }

  none
}

pub fn Model.latest(self, master_id: Int) -> Int { @versions[master_id].size }

pub fn Model.master_days(self, master_id: Int, version: Int) -> List<Day> {
  @versions[master_id][version - 1]
}

pub fn Model.has_pending(self, party: Party) -> Bool {
  @today.is_before(party.starts_on) and party.version < @latest(party.master_id)
}

pub fn Model.is_custom(self, party: Party, day: Day) -> Bool {
  with_id(@master_days(party.master_id, party.version), day.id) != day
    or party.wishes.has_any(wishes_met([day]))
}

fn Model.at_version(self, party: Party, version: Int) -> Party {
  own = wishes_met(party.days).difference(wishes_met(@master_days(party.master_id, version)))
  Party { ..copy party, version, wishes: party.wishes.union(own) }
}

// ## Conflicts

// The order of a list of conflicts means nothing, so tests compare them in this one.
pub fn sorted(conflicts: [Conflict]) -> List<Conflict> {
  conflicts.sorted_by(conflict => json.encode(conflict))
}

fn refuse_any(take conflicts: List<Conflict>) {
  if not conflicts.is_empty() { fail Refusal { code: "conflicts", conflicts } }
}

fn Model.route_conflicts(self, days: [Day]) -> List<Conflict> {
  if days.is_empty() { return [:no_days] }
  if days.size > 120 { return [:too_many_days] }

  var found = List<Conflict>(), here = days[0].lodge_id
  for day in days {
    if day.lodge_id != here and not @km.has((here, day.lodge_id)) {
      found.push_unique(:no_road(Leg { from_lodge_id: here, to_lodge_id: day.lodge_id }))
    }

    here = day.lodge_id
  }

  found
}

fn Party.lost_nights(self) -> List<Conflict> {
  @confirmed.filter_map(night => {
    new_lodge_id = @day_on(night.date)?.lodge_id
    if new_lodge_id == night.lodge_id { return none }
    Conflict.confirmed_night(LostNight { date: night.date, lodge_id: night.lodge_id, new_lodge_id })
  })
}

// Each day before today, with its date.
fn Model.past(self, party: Party) -> List<(Date, Day)> {
  List
    .filled_by(party.days.size, at => (days_after(party.starts_on, at), party.days[at]))
    .filter(((date, _)) => date.is_before(@today))
}

// Returns the party as it would be with all that's pending, and the reasons why it can't be.
pub fn Model.caught_up(self, party: Party) -> (Party, List<Conflict>) {
  version = @latest(party.master_id)
  (base, latest) =
    (@master_days(party.master_id, party.version), @master_days(party.master_id, version))
  var days = List<Day>(), conflicts = List<Conflict>()

  for own in party.days {
    var after = some(copy own)
    if with_id(base, own.id) is some(was) {
      after = with_id(latest, own.id).map(now => Day {
        id: own.id,
        title: if now.title != was.title { now.title } else { own.title },
        lodge_id: if now.lodge_id != was.lodge_id { now.lodge_id } else { own.lodge_id },
      })

      if @is_custom(party, own) and after != own {
        conflicts.push(:custom_day(CustomDay { day_id: own.id }))
      }
    } else if with_id(latest, own.id) is some(restored) {
      // The party kept this day when the master removed it.
      after = restored
      if restored != own
          or shared_before(own.id, party.days, latest)
            != shared_before(own.id, latest, party.days) {
        conflicts.push(:custom_day(CustomDay { day_id: own.id }))
      }
    }

    if after is some(kept) { days.push(kept) }
  }

  // A new day goes just before the next of the master's days that the party has, or else before its
  // way home.
  home = way_home(days, latest).first()?.id
  for place, day in latest {
    if with_id(base + party.days, day.id) is not none { continue }
    next = latest[place..].first_where(later => with_id(party.days, later.id) is not none)
    days.insert(days.find_where(own => (next?.id else home) == own.id) else days.size, day)
  }

  merged = @at_version(Party { ..copy party, days }, version)
  conflicts += merged.lost_nights() + @route_conflicts(merged.days)
  (merged, conflicts)
}

// The days that are left once the party has moved on from the last of the master's that it has.
fn way_home(days: [Day], latest: [Day]) -> List<Day> {
  var home = List<Day>(), stay: LodgeId? = none
  for day in days {
    if with_id(latest, day.id) is not none {
      home = []
      stay = day.lodge_id
    } else if stay is some(lodge_id) and (lodge_id != day.lodge_id or not home.is_empty()) {
      home.push(day)
    }
  }

  home
}

// The days that come before this one in `days`, and are also in `others`.
fn shared_before(id: DayId, days: [Day], others: [Day]) -> Set<DayId> {
  earlier = days[..days.find_where(day => day.id == id) else 0]
  Set.of(earlier.filter_map(day => with_id(others, day.id)?.id))
}

// ## What planners do

fn Party.is_confirmed(self, date: Date) -> Bool { @confirmed.any(night => night.date == date) }

fn Party.use_spares(edit self) {
  for spare in replace(edit @spares, []) {
    if @day_on(spare.date)?.lodge_id == spare.lodge_id and not @is_confirmed(spare.date) {
      @confirmed.push(spare)
    } else {
      @spares.push(spare)
    }
  }
}

// This ends a write. It returns none if nothing was pending.
fn Model.catch_up(edit self, at: Int) -> List<Conflict>? {
  was_pending = @has_pending(@parties[at])
  (merged, conflicts) = @caught_up(@parties[at])
  if was_pending and conflicts.is_empty() { @parties[at] = merged }
  @parties[at].use_spares()
  if was_pending { conflicts } else { none }
}

fn Model.push(edit self, master_id: Int?) -> Report {
  var report = Report()
  for at in 0..@parties.size {
    if master_id is some(id) and id != @parties[at].master_id { continue }
    if @catch_up(at) is some(conflicts) { report[@parties[at].id] = conflicts }
  }

  report
}

// `ids` has the id that the server gave each new day, by its title.
fn edited(take days: List<Day>, edits: [Edit], ids: Map<Text, DayId>) -> List<Day> {
  for step in edits {
    named = match step {
      :insert_day(new) => new.before
      :replace_lodge(new) => some(new.day_id)
      :retitle(new) => some(new.day_id)
      :remove_day(gone) => some(gone.day_id)
    }

    at = days.find_where(day => named == day.id) else days.size
    if named is not none and at == days.size { fail Refusal { code: "unknown_day" } }
    match step {
      :insert_day(new) => {
        id = ids.get(new.title) else DayId(0)  // The server refused, so there's no id to match.
        days.insert(at, Day { id, title: new.title, lodge_id: new.lodge_id })
      }
      :replace_lodge(new) => days[at].lodge_id = new.lodge_id
      :retitle(new) => days[at].title = new.title
      :remove_day(_) => _ = days.remove(at)
    }
  }

  days
}

pub fn Model.put_road(edit self, from: LodgeId, to: LodgeId, km: Int) -> Report {
  @km[(from, to)] = km
  @km[(to, from)] = km
  @push(none)
}

pub fn Model.change_master(edit self, id: Int, edits: [Edit], ids: Map<Text, DayId>) -> Report {
  before = @master_days(id, @latest(id))
  days = edited(before, edits, ids)
  if days == before { fail Refusal { code: "no_change" } }
  refuse_any(@route_conflicts(days))
  @versions[id].push(days)
  @push(id)
}

pub fn Model.restore(edit self, id: Int, version: Int) -> Report {
  days =
    copy (@versions[id].get(version - 1) else fail Refusal { status: 400, code: "unknown_version" })
  if days == @master_days(id, @latest(id)) { fail Refusal { code: "no_change" } }
  @versions[id].push(days)
  @push(id)
}

pub fn Model.add_party(edit self, id: Int, agent_id: Int, master_id: Int, starts_on: Date) {
  if starts_on.is_before(@today) { refuse_any([:in_the_past]) }
  version = @latest(master_id)
  days = @master_days(master_id, version)
  @parties.push(Party { id, agent_id, master_id, version, starts_on, days })
}

// The rest take a party's place in `parties`.

fn Model.change_party(edit self, at: Int, take changed: Party) {
  var conflicts = @route_conflicts(changed.days) + changed.lost_nights()
  if @past(changed) != @past(@parties[at]) { conflicts.push(:in_the_past) }
  refuse_any(conflicts)
  @parties[at] = changed
  _ = @catch_up(at)
}

pub fn Model.tailor(edit self, at: Int, edits: [Edit], ids: Map<Text, DayId>) {
  party = @parties[at]
  days = edited(party.days, edits, ids)
  standard = @master_days(party.master_id, party.version)
    + @master_days(party.master_id, @latest(party.master_id))
  new_wishes = wishes_met(days).difference(wishes_met(party.days + standard))
  wishes = party.wishes.intersection(wishes_met(days)).union(new_wishes)
  @change_party(at, Party { ..copy party, days, wishes })
}

pub fn Model.amend(edit self, at: Int, agent_id: Int, starts_on: Date) {
  @change_party(at, Party { ..copy @parties[at], agent_id, starts_on })
}

pub fn Model.confirm(edit self, at: Int, take night: Night) {
  if @parties[at].day_on(night.date)?.lodge_id != night.lodge_id {
    fail Refusal { code: "no_such_night" }
  }

  @parties[at].confirmed.retain(other => other.date != night.date)
  @parties[at].confirmed.push(night)
}

pub fn Model.release(edit self, at: Int, date: Date, lodge_id: LodgeId) {
  if bed_at(@parties[at].spares, date, lodge_id) is not none { fail Refusal { code: "is_spare" } }
  found = bed_at(@parties[at].confirmed, date, lodge_id) else fail Refusal { status: 404 }
  _ = @parties[at].confirmed.remove(found)
  _ = @catch_up(at)
}

pub fn Model.decline(edit self, at: Int, version: Int) {
  party = @parties[at]
  if not (@has_pending(party) and party.version < version <= @latest(party.master_id)) {
    fail Refusal { code: "not_pending" }
  }

  @parties[at] = @at_version(party, version)
  _ = @catch_up(at)
}

pub fn Model.cancel(edit self, at: Int) {
  if not @past(@parties[at]).is_empty() { refuse_any([:in_the_past]) }
  refuse_any(Party { ..copy @parties[at], days: [] }.lost_nights())
  if not @parties[at].spares.is_empty() { fail Refusal { code: "has_spares" } }
  _ = @parties.remove(at)
}

// ## Rebooking

pub data Plan { after: Party, book: List<ToBook>, give_back: List<Night> }

fn bed_at(beds: [Night], date: Date, lodge_id: LodgeId) -> Int? {
  beds.find_where(bed => bed.date == date and bed.lodge_id == lodge_id)
}

pub fn Model.plan(self, party: Party) -> Plan {
  if not @has_pending(party) { fail Refusal { code: "not_pending" } }
  (merged, conflicts) = @caught_up(party)
  lost = merged.lost_nights()
  refuse_any(conflicts.filter(conflict => not lost.has(conflict)))

  confirmed_days = party.confirmed.filter_map(night => party.day_on(night.date)?.id)
  var book = List<ToBook>()
  for at, day in merged.days {
    date = days_after(party.starts_on, at)
    if bed_at(party.confirmed, date, day.lodge_id) is not none { continue }
    if party.is_confirmed(date) or confirmed_days.has(day.id) {
      reference =
        bed_at(party.spares, date, day.lodge_id).map(found => party.spares[found].reference)
      book.push(ToBook { date, lodge_id: day.lodge_id, reference })
    }
  }

  give_back = party.confirmed
    .filter(night => merged.day_on(night.date)?.lodge_id != night.lodge_id)
    .sorted_by(night => night.date)
  var after = copy merged
  after.confirmed.retain(night => not give_back.has(night))
  after.spares.extend(give_back)
  after.use_spares()
  Plan { after, book, give_back }
}

pub fn Model.is_needed(self, party: Party, spare: Night) -> Bool? {
  found = @plan(party) catch refusal {
    return if refusal.code == "conflicts" { none } else { false }
  }

  found.after.day_on(spare.date)?.lodge_id == spare.lodge_id
}

pub fn Model.put_spare(edit self, at: Int, take spare: Night) {
  book = @plan(@parties[at]).book catch _ { [] }
  if not book.any(night => night.date == spare.date and night.lodge_id == spare.lodge_id) {
    fail Refusal { code: "no_such_night" }
  }

  match bed_at(@parties[at].spares, spare.date, spare.lodge_id) {
    some(found) => @parties[at].spares[found] = spare
    none => @parties[at].spares.push(spare)
  }

  _ = @catch_up(at)
}

pub fn Model.remove_spare(edit self, at: Int, date: Date, lodge_id: LodgeId) {
  if bed_at(@parties[at].confirmed, date, lodge_id) is not none {
    fail Refusal { code: "is_confirmed" }
  }

  found = bed_at(@parties[at].spares, date, lodge_id) else fail Refusal { status: 404 }
  _ = @parties[at].spares.remove(found)
}

pub fn Model.rebook(edit self, at: Int, version: Int) {
  if version != @latest(@parties[at].master_id) { fail Refusal { code: "not_pending" } }
  found = @plan(@parties[at])
  nights = found.book.filter(night => night.reference is none)
  if not nights.is_empty() { fail Refusal { code: "beds_missing", nights } }
  @parties[at] = found.after
}
