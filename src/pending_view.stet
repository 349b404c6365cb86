// The master's changes that a departure hasn't taken, and what holds them back.
import json { Json }
import server/db { Tx }
import ./atlas { Atlas }
import ./conflict { Conflict }
import ./itinerary { Day, DayId }
import ./lodges { Lodge }
import ./pending { Pending }
import ./trip { Trip }

pub data PendingView is Json { version: Int, changes: List<ChangeView>, conflicts: List<Conflict> }

// `was` is null for a day that's added, and `now` for one that's removed.
pub data ChangeView { was: MasterDay?, now: MasterDay? }
pub ChangeView is Json { writes_null = true }

// `number` is the day's place in that version of the master, counting from 1.
pub data MasterDay is Json { id: DayId, number: Int, title: Text, lodge: Lodge }

pub fn of(edit tx: Tx, behind: Trip, pending: Pending) -> PendingView {
  change = pending.change
  places = atlas.load(edit tx, change.base + change.latest)

  PendingView {
    version: pending.version,
    changes: change.differences().map(difference => ChangeView {
      was: difference.was.map(day => master_day(day, change.base, places)),
      now: difference.now.map(day => master_day(day, change.latest, places)),
    }),
    conflicts: behind.conflicts_with(change, pending.roads_for(edit tx, behind)),
  }
}

fn master_day(day: Day, version: [Day], places: Atlas) -> MasterDay {
  position = version.find(day) else panic("a difference has its versions' own days")
  MasterDay {
    id: day.id,
    number: position + 1,
    title: day.title,
    lodge: places.lodge(day.lodge_id),
  }
}
