// What a planner has chosen for one party. Comparing its days with the master's isn't enough to
// tell, since the master may come to have the same title or lodge, and later change it again.
import sql { Row }
import ./itinerary { Day, DayId }

// The days that have a title, or a lodge, which was chosen for the party.
pub data Choices is Row { chosen_titles: List<DayId> = [], chosen_lodges: List<DayId> = [] }

pub fn Choices.cover(self, id: DayId) -> Bool { @chosen_titles.has(id) or @chosen_lodges.has(id) }

// Returns the choices once a planner has changed the party's days from `before` to `after`. A new
// title or lodge is a choice, unless it's the one that the same day has in `standard`.
// A choice lasts until a planner changes that very title or lodge.
pub fn Choices.after_tailoring(self, before: [Day], after: [Day], standard: [Day]) -> Choices {
  titled = after.filter(day => {
    if has_title(before, day) { @chosen_titles.has(day.id) } else { not has_title(standard, day) }
  })

  lodged = after.filter(day => {
    if has_lodge(before, day) { @chosen_lodges.has(day.id) } else { not has_lodge(standard, day) }
  })

  Choices { chosen_titles: titled.map(day => day.id), chosen_lodges: lodged.map(day => day.id) }
}

// This is for a party with these days that has just declined or taken `version`.
pub fn Choices.add_differences(edit self, days: [Day], version: [Day]) {
  claim @have_gained_differences(old self, days, version)

  titled = days.filter(day => not @chosen_titles.has(day.id) and not has_title(version, day))
  lodged = days.filter(day => not @chosen_lodges.has(day.id) and not has_lodge(version, day))
  @chosen_titles += titled.map(day => day.id)
  @chosen_lodges += lodged.map(day => day.id)
}

// These are just the choices from `before`, and each title and lodge in which `days` differ from
// `version`. That's both, for a day which it lacks.
pub spec fn Choices.have_gained_differences(
  self,
  before: Choices,
  days: [Day],
  version: [Day],
) -> Bool {
  has_titles = every id: DayId {
    @chosen_titles.has(id)
      == (before.chosen_titles.has(id) or any day in days {
        day.id == id and version.all(other => other.id != id or other.title != day.title)
      })
  }

  has_lodges = every id: DayId {
    @chosen_lodges.has(id)
      == (before.chosen_lodges.has(id) or any day in days {
        day.id == id and version.all(other => other.id != id or other.lodge_id != day.lodge_id)
      })
  }

  has_titles and has_lodges
}

// Each title and lodge in which `days` differ from `standard` is chosen.
pub spec fn Choices.cover_differences(self, days: [Day], standard: [Day]) -> Bool {
  every day in days {
    (@chosen_titles.has(day.id)
        or standard.any(other => other.id == day.id and other.title == day.title))
      and (@chosen_lodges.has(day.id)
        or standard.any(other => other.id == day.id and other.lodge_id == day.lodge_id))
  }
}

fn has_title(days: [Day], day: Day) -> Bool {
  days.any(other => other.id == day.id and other.title == day.title)
}

fn has_lodge(days: [Day], day: Day) -> Bool {
  days.any(other => other.id == day.id and other.lodge_id == day.lodge_id)
}
