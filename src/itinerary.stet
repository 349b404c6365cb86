// The days of a safari, and the edits that a planner makes to them. A master and a departure both
// keep their days in this form, with no dates, so a day's position is what gives it its date.
import json { Json }
import sql { Row }

// A day keeps its id through every version of its master, and in each departure's copy. That's how
// a change in the master finds the same day in a trip whose days have shifted. No two days share an
// id, but a removed day comes back with its own if the master is restored.
pub type DayId = distinct Int
pub DayId is Json
pub DayId is Row

pub type LodgeId = distinct Int
pub LodgeId is Json
pub LodgeId is Row

pub type Title = Text
  where not it.is_blank() and it.char_count() <= 500, "must have 1 to 500 characters"

// What the party does that day, and the one lodge where it sleeps that night.
pub data Day is Row { id: DayId, title: Title, lodge_id: LodgeId }

pub const max_days = 120

pub fn have_different_ids(days: [Day]) -> Bool {
  claim result == days.all_distinct(day => day.id)

  every i in 0..days.size {
    every j in 0..i { days[i].id != days[j].id }
  }
}

// Edits and merges find a day by its id, so they only start from days like these.
pub type Days = List<Day> where have_different_ids(it)

pub fn find(days: [Day], id: DayId) -> read Day? {
  claim (result is none) == every day in days { day.id != id }
  claim if result is some(found) { found.id == id and days.has(found) }

  days.first_where(day => day.id == id)
}

// With no `before`, the day goes at the end.
pub data InsertDay { before: DayId? = none, title: Title, lodge_id: LodgeId }
pub data ReplaceLodge { day_id: DayId, lodge_id: LodgeId }
pub data Retitle { day_id: DayId, title: Title }
pub data RemoveDay { day_id: DayId }

pub type Edit =
  | insert_day(InsertDay)
  | replace_lodge(ReplaceLodge)
  | retitle(Retitle)
  | remove_day(RemoveDay)

pub Edit is Json { tag = :member("type") }

pub data NoSuchDay { id: DayId }

// Returns the days after each edit in turn. `new_ids` has an unused id for each edit.
pub fn edited(take days: List<Day>, edits: [Edit], new_ids: [DayId]) -> List<Day> {
  require new_ids.size == edits.size
  require have_different_ids(days)
  require every at in 0..new_ids.size {
    find(days, new_ids[at]) is none and every earlier in 0..at { new_ids[earlier] != new_ids[at] }
  }

  claim if succeeds { result.all_distinct(day => day.id) }

  for at, step in edits {
    // The ids stay different, since those that are yet to be used are in none of the days.
    invariant days.all_distinct(day => day.id)
    invariant every day in days {
      every later in at..new_ids.size { day.id != new_ids[later] }
    }

    match step {
      :insert_day(new) => {
        place = if new.before is some(id) { position(days, id) } else { days.size }
        days.insert(place, Day { id: new_ids[at], title: new.title, lodge_id: new.lodge_id })
      }
      :replace_lodge(new) => days[position(days, new.day_id)].lodge_id = new.lodge_id
      :retitle(new) => days[position(days, new.day_id)].title = new.title
      :remove_day(gone) => _ = days.remove(position(days, gone.day_id))
    }
  }

  days
}

fn position(days: [Day], id: DayId) -> Int {
  days.find_where(day => day.id == id) else fail NoSuchDay { id }
}
