// Short ways to write the values that tests of the pure modules need.
import ./itinerary { Day, DayId, LodgeId }

pub fn day(id: Int, lodge: Int, title: Str = "Game drive") -> Day {
  Day { id: DayId(id), title, lodge_id: LodgeId(lodge) }
}
