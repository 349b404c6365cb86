// The road transfers between a safari's lodges. They're never stored, but built from the days each
// time, so that none can be left behind by a change.
import ./conflict { Conflict, Leg }
import ./itinerary { Day, LodgeId, max_days }

pub data Drive { km: Int, minutes: Int }

// A road has an entry for each direction.
pub type Roads = Map<(LodgeId, LodgeId), Drive>

pub data Transfer { from: LodgeId, to: LodgeId, drive: Drive }

pub spec fn can_be_driven(days: [Day], roads: Roads) -> Bool {
  1 <= days.size <= 120 and every at in 1..days.size {
    days[at - 1].lodge_id == days[at].lodge_id
      or roads.has((days[at - 1].lodge_id, days[at].lodge_id))
  }
}

// The party moves along this leg between two of its nights, and no road is known for it.
pub spec fn lacks_road(days: [Day], leg: Leg, roads: Roads) -> Bool {
  (from, to) = (leg.from_lodge_id, leg.to_lodge_id)
  from != to
    and not roads.has((from, to))
    and any at in 1..days.size { days[at - 1].lodge_id == from and days[at].lodge_id == to }
}

// A safari that's too long is told only that.
pub spec fn is_conflict(conflict: Conflict, days: [Day], roads: Roads) -> Bool {
  match conflict {
    :no_days => days.size == 0
    :too_many_days => days.size > 120
    :no_road(leg) => days.size <= 120 and lacks_road(days, leg, roads)
    :in_the_past | :confirmed_night(_) | :custom_day(_) => false
  }
}

// Returns what keeps these days from being a safari that can be driven.
pub fn conflicts(days: [Day], roads: Roads) -> List<Conflict> {
  claim result.is_empty() == can_be_driven(days, roads)
  claim every conflict: Conflict { result.has(conflict) == is_conflict(conflict, days, roads) }

  if days.is_empty() { return [:no_days] }
  if days.size > max_days { return [:too_many_days] }

  var found = List<Conflict>()
  for at in 1..days.size {
    // `found` has just the missing roads of the days so far.
    invariant every conflict: Conflict {
      found.has(conflict) == (conflict is :no_road(leg) and lacks_road(days[..at], leg, roads))
    }

    (from, to) = (days[at - 1].lodge_id, days[at].lodge_id)
    if from != to and not roads.has((from, to)) {
      found.push_unique(:no_road(Leg { from_lodge_id: from, to_lodge_id: to }))
    }
  }

  found
}

// Returns the transfer that brings the party to the lodge of the day at `at`, if it has to move.
pub fn transfer_on(days: [Day], at: Size, roads: Roads) -> Transfer? {
  require at < days.size
  claim (result is not none) == (at > 0 and days[at - 1].lodge_id != days[at].lodge_id)
  claim if result is some(transfer) {
    transfer.from == days[at - 1].lodge_id
      and transfer.to == days[at].lodge_id
      and roads.get((transfer.from, transfer.to)) == transfer.drive
  }

  if at == 0 { return none }
  (from, to) = (days[at - 1].lodge_id, days[at].lodge_id)
  if from == to { return none }
  drive = roads.get((from, to)) else panic("days are only saved if their roads are known")
  Transfer { from, to, drive }
}
