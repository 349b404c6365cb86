// Long, random histories, played on both the server and the model. After each step, the planner's
// reply and all that each agent can read have to be what the model says.
import json
import keys { KeyChecks }
import random { Rng }
import time { Date }
import server/scenarios { Reply, TestClient }
import ./itinerary { Day, DayId, Edit, LodgeId }
import ./model { Model, Night, Party, Refusal, days_after }
import ./outcomes { Outcomes }
import ./replies
import ./requests { PartyClient }
import ./samples
import ./scene { Account, add_account, add_party, with_server }

with scenarios, Keys, KeyChecks = scene.test_keys()

// Few parties, lodges, titles and dates are used, so that steps often collide.
const max_future_parties = 3

// A history is mostly about one of these, which gives each kind of step its weight.
type Theme = tailoring | rebooking | restoring

table Step      | tailoring: F64 | rebooking: F64 | restoring: F64 {
  change_master | 6.0            | 4.0            | 1.0
  drop_a_day    | 0.0            | 0.0            | 6.0
  restore       | 0.0            | 0.0            | 6.0
  tailor        | 5.0            | 2.0            | 2.0
  confirm       | 3.0            | 5.0            | 2.0
  release       | 2.0            | 2.0            | 3.0
  put_spare     | 0.0            | 8.0            | 2.0
  remove_spare  | 0.0            | 1.0            | 0.2
  rebook        | 0.0            | 3.0            | 1.0
  decline       | 2.0            | 1.0            | 2.0
  put_road      | 1.0            | 1.0            | 1.0
  add_party     | 3.0            | 2.0            | 2.0
  amend         | 1.0            | 1.0            | 0.2
  cancel        | 0.5            | 0.5            | 0.2
  next_day      | 0.6            | 0.2            | 0.2
}

fn Step.weight(self, theme: Theme) -> F64 {
  match theme {
    :tailoring => @tailoring
    :rebooking => @rebooking
    :restoring => @restoring
  }
}

data History {
  rng: Rng,
  planner: TestClient,
  agents: List<Account>,
  plain: Model,
  reply: Reply? = none,         // To the step's request.
  day_ids: Set<DayId> = Set(),  // Every one that the server has given out.
}

fn History.pick<T: Copy>(edit self, items: [T]) -> T {
  @rng.choice(items) else panic("there's something to pick")
}

fn History.any_lodge(edit self) -> Int { @pick([1, 1, 2, 2, 3, 3, 4, 5]) }
fn History.any_agent(edit self) -> Int { @agents[@rng.below(2)].id }

fn History.any_start(edit self) -> Date {
  days_after(@plain.today, @pick([-1, 0, 1, 1, 2, 2, 3, 4]))
}

// Each new day has a title of its own, by which `new_day_ids` finds it.
fn History.any_edits(edit self, days: [Day]) -> List<Edit> {
  List.filled_by(@pick([1, 1, 1, 2, 3]), _ => {
    id = Int(@pick(days).id)
    match @pick([0, 1, 2, if days.size > 3 or @rng.chance(0.3) { 3 } else { 0 }]) {
      0 => {
        before = if @rng.chance(0.8) { some(id) } else { none }
        requests.insert_day(before, @any_lodge(), "New {@rng.next()}")
      }
      1 => requests.replace_lodge(id, @any_lodge())
      2 => requests.retitle(id, if @rng.chance(0.5) { "Walk" } else { "Rest" })
      else => requests.remove_day(id)
    }
  })
}

fn edits_to_match(day: Day) -> List<Edit> {
  [requests.retitle(Int(day.id), day.title), requests.replace_lodge(Int(day.id), Int(day.lodge_id))]
}

// The ids in a reply's `days` that have never been used before, by title.
fn History.new_day_ids(edit self, reply: Reply, days: Str) -> Map<Text, DayId> {
  var ids = Map<Text, DayId>()
  if reply.status() >= 400 { return ids }
  for at in 0..reply.int_at("{days}.size") {
    id = DayId(reply.int_at("{days}.{at}.id"))
    if not @day_ids.has(id) { ids[reply.text_at("{days}.{at}.title")] = id }
    @day_ids.add(id)
  }

  ids
}

fn History.add_master(edit self, lodges: [Int]) {
  reply = requests.add_master(@planner, requests.days_at(lodges))
  first = List.filled_by(
    lodges.size,
    at => samples.day(reply.int_at("days.{at}.id"), lodges[at], "Drive"),
  )
  @day_ids.extend(first.map(day => day.id))
  @plain.versions[reply.int_at("id")] = [first]
}

fn History.put_road(edit self, from: Int, to: Int) {
  km = @rng.between(1, 700)
  report = @plain.put_road(LodgeId(from), LodgeId(to), km)
  replies.expect_report(requests.put_road(@planner, from, to, km).body, report)
}

// ## Steps
// Each sends its request, and then does the same to the model, which fails if it should be refused.

fn History.client_for(self, party: Party) -> PartyClient {
  agent = @agents.first_where(account => account.id == party.agent_id) else panic("it has an agent")
  PartyClient { planner: @planner, agent: agent.client, id: party.id }
}

fn History.change_master(edit self) {
  id = @pick([1, 1, 1, 2])
  days = @plain.master_days(id, @plain.latest(id))
  var edits = @any_edits(days)

  // A master sometimes adopts what a party has asked for.
  tailored = @plain.parties
    .filter(party => @plain.today.is_before(party.starts_on))
    .flat_map(
      party => party.days.filter(own => model.with_id(days, own.id) is some(day) and day != own)
    )
  if @rng.choice(tailored) is some(day) and @rng.chance(0.3) { edits = edits_to_match(day) }

  @edit_master(id, edits)
}

fn History.edit_master(edit self, id: Int, edits: [Edit]) {
  reply = requests.change_master(@planner, edits, id)
  @reply = reply
  ids = @new_day_ids(reply, "master.days")
  report = @plain.change_master(id, edits, ids)
  replies.expect_report(reply.json_at("departures"), report)
}

// This leaves a day for a restore to bring back. Parties that are held often keep it, by declining.
fn History.drop_a_day(edit self) {
  day = @pick(@plain.master_days(1, @plain.latest(1)))
  @edit_master(1, [requests.remove_day(Int(day.id))])
  for at, party in copy @plain.parties {
    if @plain.has_pending(party) and @rng.chance(0.7) {
      @decline_through(at, party, @plain.latest(party.master_id))
    }
  }
}

fn History.restore(edit self) {
  id = @pick([1, 1, 1, 2])
  latest = @plain.latest(id)
  version = @pick([1, latest - 1, @rng.below(latest + 2)])
  reply = requests.restore(@planner, version, id)
  @reply = reply
  report = @plain.restore(id, version)
  replies.expect_report(reply.json_at("departures"), report)
  replies.expect_master(reply.json_at("master"), @plain, id, latest + 1)
  for earlier in [version, latest, 1 + @rng.below(latest)] {
    replies.expect_master(@planner.get("/masters/{id}?version={earlier}").body, @plain, id, earlier)
  }
}

fn History.add_party(edit self) {
  (agent_id, master_id, starts_on) = (@any_agent(), @pick([1, 1, 1, 2]), @any_start())
  reply = requests.add_departure(@planner, agent_id, "{starts_on}", master_id)
  @reply = reply
  id = if reply.status() == 201 { reply.int_at("id") } else { 0 }
  @plain.add_party(id, agent_id, master_id, starts_on)
  replies.expect_itinerary(reply, @plain, @plain.parties[@plain.parties.size - 1])
}

fn History.tailor(edit self, at: Int, party: Party) {
  var edits = @any_edits(party.days)

  // A planner often clears a conflict by giving a custom day the master's title and lodge.
  if @rng.choice(@plain.caught_up(party).1) is some(:custom_day(custom)) and @rng.chance(0.5) {
    version = @pick([party.version, @plain.latest(party.master_id)])
    if model.with_id(@plain.master_days(party.master_id, version), custom.day_id) is some(day) {
      edits = edits_to_match(day)
    }
  }

  reply = @client_for(party).tailor(edits)
  @reply = reply
  ids = @new_day_ids(reply, "days")
  @plain.tailor(at, edits, ids)
}

fn History.confirm(edit self, at: Int, party: Party) {
  date = days_after(party.starts_on, @rng.below(party.days.size + 1))
  lodge_id = if party.day_on(date) is some(day) and @rng.chance(0.9) {
    day.lodge_id
  } else {
    LodgeId(1)
  }

  reference = "R-{@rng.below(100)}"
  @reply = @client_for(party).confirm("{date}", Int(lodge_id), reference)
  @plain.confirm(at, Night { date, lodge_id, reference })
}

// It's usually one of `meant`. But a planner may be out of date, and name any of the party's beds,
// or another lodge on the same date.
fn History.any_bed(edit self, party: Party, meant: [Night]) -> (Date, LodgeId) {
  beds = if @rng.chance(0.7) { copy meant } else { party.confirmed + party.spares }
  bed = @rng.choice(beds) else return (party.starts_on, LodgeId(@any_lodge()))
  (bed.date, if @rng.chance(0.85) { bed.lodge_id } else { LodgeId(@any_lodge()) })
}

fn History.release(edit self, at: Int, party: Party) {
  (date, lodge_id) = @any_bed(party, party.confirmed)
  @reply = @client_for(party).release("{date}", Int(lodge_id))
  @plain.release(at, date, lodge_id)
}

// It's usually for a night that the plan books.
fn History.put_spare(edit self, at: Int, party: Party) {
  book = (@plain.plan(party).book catch _ { [] }).filter(
    night => night.reference is none or @rng.chance(0.2)
  )
  (date, lodge_id) = if @rng.choice(book) is some(night) and @rng.chance(0.9) {
    (night.date, night.lodge_id)
  } else {
    (days_after(party.starts_on, @rng.below(party.days.size + 1)), LodgeId(@any_lodge()))
  }

  reference = "S-{@rng.below(100)}"
  @reply = @client_for(party).put_spare("{date}", Int(lodge_id), reference)
  @plain.put_spare(at, Night { date, lodge_id, reference })
}

// It may name another party's spare.
fn History.remove_spare(edit self) {
  spares = @plain.parties.flat_map(party => party.spares)
  if spares.is_empty() { return }
  at = @rng.below(@plain.parties.size)
  (date, lodge_id) = @any_bed(@plain.parties[at], spares)
  @reply = @client_for(@plain.parties[at]).remove_spare("{date}", Int(lodge_id))
  @plain.remove_spare(at, date, lodge_id)
}

fn History.rebook(edit self, at: Int, party: Party) {
  version = @plain.latest(party.master_id) - (if @rng.chance(0.1) { 1 } else { 0 })
  @reply = @client_for(party).rebook(version)
  @plain.rebook(at, version)
}

fn History.decline(edit self, at: Int, party: Party) {
  @decline_through(at, party, party.version + @pick([0, 1, 1, 1, 2]))
}

fn History.decline_through(edit self, at: Int, party: Party, version: Int) {
  @reply = @client_for(party).decline(version)
  @plain.decline(at, version)
}

fn History.amend(edit self, at: Int, party: Party) {
  (agent_id, starts_on) =
    (@any_agent(), if @rng.chance(0.7) { @any_start() } else { party.starts_on })
  body = json.object().put("agent_id", agent_id).put("starts_on", starts_on).finish()
  @reply = @client_for(party).amend(body)
  @plain.amend(at, agent_id, starts_on)
}

// Picks a party. One that's held is the likeliest, and one that has begun the least likely.
fn History.with_party(edit self, change: fn(edit History, Int, Party) fails Refusal) {
  weights = @plain.parties.map(party => {
    if @plain.has_pending(party) {
      10.0
    } else if @plain.today.is_before(party.starts_on) {
      6.0
    } else {
      1.0
    }
  })

  at = @rng.weighted(weights) else return
  change(edit self, at, copy @plain.parties[at])
  replies.expect_itinerary(@reply else panic("it sent a request"), @plain, @plain.parties[at])
}

// Roads are only added when a departure waits for one, so that some stay missing for a long time.
fn History.awaited_road(self) -> (Int, Int)? {
  for party in @plain.parties.filter(party => @plain.has_pending(party)) {
    for conflict in @plain.caught_up(party).1 {
      if conflict is :no_road(leg) { return (Int(leg.from_lodge_id), Int(leg.to_lodge_id)) }
    }
  }

  none
}

fn History.run(edit self, step: Step) {
  match step {
    :change_master => @change_master()
    :drop_a_day => @drop_a_day()
    :restore => @restore()
    :tailor => @with_party(History.tailor)
    :confirm => @with_party(History.confirm)
    :release => @with_party(History.release)
    :put_spare => @with_party(History.put_spare)
    :remove_spare => @remove_spare()
    :rebook => @with_party(History.rebook)
    :decline => @with_party(History.decline)
    :amend => @with_party(History.amend)
    :put_road => {
      (from, to) = @awaited_road() else (@pick([2, 3]), 1)
      @put_road(from, to)
    }
    :add_party => {
      future = @plain.parties.count(party => @plain.today.is_before(party.starts_on))
      if future < max_future_parties { @add_party() }
    }
    :cancel => if not @plain.parties.is_empty() {
      at = @rng.below(@plain.parties.size)
      @reply = @client_for(@plain.parties[at]).cancel()
      @plain.cancel(at)
    }
    :next_day => {
      scenarios.move_clock(24h)
      @plain.today = days_after(@plain.today, 1)
    }
  }
}

// ## Comparing

// The server has to refuse a step just as the model does, or else accept it. Returns the refusal.
fn History.take_step(edit self, step: Step) -> Refusal? {
  @reply = none
  @run(step) catch Refusal(refusal) {
    replies.expect_refusal(@reply else panic("only a request can be refused"), refusal)
    return refusal
  }

  if @reply is some(reply) { expect reply.status() < 300 }
  none
}

fn History.compare_reads(edit self) {
  replies.expect_spares(@planner, @plain)
  (master_id, has_pending) = (@pick([1, 2]), @rng.chance(0.5))
  for agent in @agents {
    own = @plain.parties.filter(party => party.agent_id == agent.id)
    replies.expect_list(agent.client, "", @plain, own)
    replies.expect_list(
      agent.client,
      "&master_id={master_id}&has_pending={has_pending}",
      @plain,
      own.filter(
        party => party.master_id == master_id and @plain.has_pending(party) == has_pending
      ),
    )

    for party in @plain.parties {
      reply = agent.client.get("/departures/{party.id}")
      if party.agent_id == agent.id {
        replies.expect_itinerary(reply, @plain, party)
        if @plain.has_pending(party) {
          replies.expect_plan(agent.client.get("/departures/{party.id}/rebooking"), @plain, party)
        }
      } else {
        expect reply.status() == 404
      }
    }
  }
}

// Gives the server and the model the same lodges, roads and masters.
fn begin_history(seed: u64) -> History {
  var history = History {
    rng: random.new(seed),
    planner: add_account("pat", "planner").client,
    agents: [add_account("ann", "agent"), add_account("bo", "agent")],
    plain: Model { today: Date.parse("2027-03-01") else panic("it's a date") },
  }

  scene.add_lodges(history.planner, last_lodge: scene.zanzibar)
  for (from, to) in [(1, 2), (1, 3), (2, 3), (2, 4), (3, 4), (1, 5), (3, 5)] {
    history.put_road(from, to)
  }

  history.add_master([1, 2, 2, 3, 4])
  history.add_master([1, 3])
  history
}

fn play(theme: Theme, seed: u64, step_count: Int) -> Outcomes {
  var met = Outcomes {}
  with_server(() => {
    var history = begin_history(seed)
    weights = Step.all.map(step => step.weight(theme))
    for _ in 0..step_count {
      step = Step.all[history.rng.weighted(weights) else 0]
      earlier = copy history.plain
      match history.take_step(step) {
        some(refusal) => met.note_refusal(step.name, refusal)
        none => met.note_change(step.name, earlier, history.plain)
      }

      history.compare_reads()
    }
  })

  met
}

test "the server agrees with the model through any history" (seed: u64) {
  set_time_limit(5m)
  _ = play(each(Theme.all), seed, 60)
}

// This also shows that the steps still reach the cases that matter. If a change to them loses one,
// look for another seed.
test "the server agrees with the model through a long history, which meets each hard case" {
  set_time_limit(5m)
  play(:tailoring, 6, 300).expect_each([
    "held: confirmed_night",
    "held: custom_day",
    "held: no_road",
    "held for a day that the master had matched",
    "release let one catch up",
    "tailor let one catch up",
    "decline let one catch up",
    "put_road let one catch up",
    "caught up by three versions",
    "began while held",
    "tailor refused: in_the_past",
    "tailor refused: confirmed_night",
    "tailor refused: no_road",
    "amend refused: in_the_past",
    "amend refused: confirmed_night",
  ])
}

test "the server agrees with the model through a long history of rebookings" {
  set_time_limit(5m)
  play(:rebooking, 226, 300).expect_each([
    "rebook used a spare",
    "rebook gave a bed back",
    "rebook refused: not_pending",
    "rebook refused: custom_day",
    "rebook refused: beds_missing",
    "change_master used a spare",
    "release used a spare",
    "release refused: is_spare",
    "put_spare refused: no_such_night",
    "put_spare ended a spare",
    "remove_spare ended a spare",
    "remove_spare refused: is_confirmed",
    "began with spares",
  ])
}

test "the server agrees with the model through a long history of restores" {
  set_time_limit(5m)
  play(:restoring, 9, 300).expect_each([
    "restore refused: unknown_version",
    "restore refused: no_change",
    "restore let one catch up",
    "restore settled a kept day back as it was",
    "held with a kept day back altered",
    "held with a kept day back out of order",
    "decline settled a kept day back out of order",
  ])
}
