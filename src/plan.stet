// What to ask of the lodges, so that a party which is held by its confirmed nights can be rebooked.
import json { Json }
import time { Date }
import ./itinerary { Day, LodgeId }
import ./merge { Change }
import ./route { Roads }
import ./trip { Bed, Refused, Trip }

pub data Plan { book: List<NeededBed>, give_back: List<Bed> }

// `reference` is that of the party's spare, if it has one yet.
pub data NeededBed { date: Date, lodge_id: LodgeId, reference: Text? }
pub NeededBed is Json { writes_null = true }

pub fn Plan.books(self, date: Date, lodge_id: LodgeId) -> Bool {
  @book.any(needed => needed.date == date and needed.lodge_id == lodge_id)
}

// Fails with the conflicts that no new beds would clear.
pub fn of(held: Trip, change: Change, roads: Roads) -> Plan {
  others = held.conflicts_with(change, roads).filter(found => found is not :confirmed_night(_))
  if not others.is_empty() { fail Refused { conflicts: others } }

  // allow(slow-guard): it costs less than the merge itself
  days = change.applied_to(held.days)
  Plan { book: to_book(held, days), give_back: to_give_back(held, days) }
}

fn to_book(held: Trip, days: [Day]) -> List<NeededBed> {
  var book = List<NeededBed>()
  for at, day in days {
    (date, lodge_id) = (held.date_of(at), day.lodge_id)
    has_bed = held.confirmation_on(date) is not none or held.has_confirmed_day(day.id)
    if has_bed and not held.confirmations.any(bed => bed.is_at(date, lodge_id)) {
      book.push(NeededBed { date, lodge_id, reference: held.spare_at(date, lodge_id)?.reference })
    }
  }

  book
}

fn to_give_back(held: Trip, days: [Day]) -> List<Bed> {
  held.confirmations
    .filter(bed => not bed.fits(held.starts_on, days))
    .sorted_by(bed => bed.date.day_number())
}
