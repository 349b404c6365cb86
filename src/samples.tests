// Short ways to write the values that tests of the pure modules need.
import ./itinerary { Day, DayId, LodgeId }
import ./route { Drive, Roads }

pub fn day(id: Int, lodge: Int, title: Str = "Game drive") -> Day {
  Day { id: DayId(id), title, lodge_id: LodgeId(lodge) }
}

// An edit for a test to generate. There are few places and lodges, so that edits often collide.
pub type Step = insert(Place, Lodge) | replace(Place, Lodge) | retitle(Place, Bool) | remove(Place)
pub type Steps = List<Step> where it.size <= 5
pub type Place = Int where 0 <= it <= 5
pub type Lodge = Int where 1 <= it <= 3

// New days get ids from `first_id` on. A step that's past the last day inserts at the end, or else
// does nothing.
pub fn after_steps(take days: List<Day>, steps: [Step], first_id: Int) -> List<Day> {
  for count, step in steps {
    match step {
      :insert(at, lodge) => days.insert(min(at, days.size), day(first_id + count, lodge))
      :replace(at, lodge) => if at < days.size { days[at].lodge_id = LodgeId(lodge) }
      :retitle(at, is_walk) => if at < days.size {
        days[at].title = if is_walk { "Walk" } else { "Rest" }
      }
      :remove(at) => if at < days.size { _ = days.remove(at) }
    }
  }

  days
}

pub fn four_days() -> List<Day> { [day(1, 1), day(2, 2), day(3, 2), day(4, 3)] }

// Roads between every two of these lodges.
pub fn roads_among(lodges: [Int]) -> Roads {
  var roads = Roads()
  for from in lodges {
    for to in lodges {
      if from != to {
        roads[(LodgeId(from), LodgeId(to))] = Drive { km: from + to, minutes: 90 }
      }
    }
  }

  roads
}
