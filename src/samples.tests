// Short ways to write the values that tests of the pure modules need.
import ./itinerary { Day, DayId, LodgeId }
import ./route { Drive, Roads }

pub fn day(id: Int, lodge: Int, title: Str = "Game drive") -> Day {
  Day { id: DayId(id), title, lodge_id: LodgeId(lodge) }
}

// Roads between every two of these lodges.
pub fn roads_among(lodges: [Int]) -> Roads {
  var roads = Roads()
  for from in lodges {
    for to in lodges {
      if from != to {
        roads[(LodgeId(from), LodgeId(to))] = Drive { km: from + to, minutes: 90 }
      }
    }
  }

  roads
}
