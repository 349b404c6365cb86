// Names the cases that a history meets, such as "release let one catch up", so that a test can show
// that it reaches the hard ones. This only looks at the model, and compares nothing with the
// server.
import json
import ./conflict { Conflict, CustomDay }
import ./model { Model, Party, Refusal, with_id }

pub data Outcomes { met: Set<Text> = Set() }

pub fn Outcomes.expect_each(self, wanted: [Str]) {
  expect wanted.filter(outcome => not @met.has(outcome)).join(", ") == ""
}

pub fn Outcomes.note_refusal(edit self, step: Str, refusal: Refusal) {
  if refusal.code is some(code) { @met.add("{step} refused: {code}") }
  for conflict in refusal.conflicts { @met.add("{step} refused: {reason(conflict)}") }
}

// The step has taken the model from `earlier` to `plain`.
pub fn Outcomes.note_change(edit self, step: Str, earlier: Model, plain: Model) {
  for before in earlier.parties {
    after = plain.parties.first_where(party => party.id == before.id) else continue
    @note_beds(step, before, after)
    @note_kept_days(step, plain, before, after)
    if earlier.has_pending(before) { @note_held_party(step, plain, before, after) }
  }
}

fn Outcomes.note_beds(edit self, step: Str, before: Party, after: Party) {
  if before.spares.any(bed => after.confirmed.has(bed)) { @met.add("{step} used a spare") }
  if before.confirmed.any(bed => after.spares.has(bed)) { @met.add("{step} gave a bed back") }
  if before.spares.any(bed => not (after.confirmed + after.spares).has(bed)) {
    @met.add("{step} ended a spare")
  }
}

// Notes what became of a party that was held.
fn Outcomes.note_held_party(edit self, step: Str, plain: Model, before: Party, after: Party) {
  if plain.has_pending(after) {
    base = plain.master_days(after.master_id, after.version)
    for conflict in plain.caught_up(after).1 {
      @met.add("held: {reason(conflict)}")
      if conflict is :custom_day(custom)
          and with_id(after.days, custom.day_id) == with_id(base, custom.day_id) {
        @met.add("held for a day that the master had matched")
      }
    }
  } else if after.version == before.version {
    @met.add("began while held")
    if not after.spares.is_empty() { @met.add("began with spares") }
  } else if after.days != before.days {
    @met.add("{step} let one catch up")
    if after.version > before.version + 2 { @met.add("caught up by three versions") }
  }
}

// Notes what became of each day that the party had kept, and that the master has brought back.
fn Outcomes.note_kept_days(edit self, step: Str, plain: Model, before: Party, after: Party) {
  base = plain.master_days(before.master_id, before.version)
  latest = plain.master_days(before.master_id, plain.latest(before.master_id))
  for day in before.days {
    if with_id(base, day.id) is not none or with_id(latest, day.id) is none { continue }
    is_in_the_way = plain.caught_up(before).1.has(:custom_day(CustomDay { day_id: day.id }))
    how = if not is_in_the_way {
      "as it was"
    } else if latest.has(day) {
      "out of order"
    } else {
      "altered"
    }

    if plain.has_pending(after) {
      @met.add("held with a kept day back {how}")
    } else if after.version > before.version {
      @met.add("{step} settled a kept day back {how}")
    }
  }
}

fn reason(conflict: Conflict) -> Text { json.parse(json.encode(conflict)).at("reason").text() }
