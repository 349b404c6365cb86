// What to ask of the lodges, so that a party which is held by its confirmed nights can be rebooked.
import json { Json }
import time { Date }
import ./itinerary { Day, LodgeId }
import ./merge { Change }
import ./route { Roads }
import ./trip { Bed, Refused, Trip, day_on }

// `needed_spares` are those that the rebooked party would sleep in, even if they aren't in `book`.
pub data Plan { book: List<BedToBook>, give_back: List<Bed>, needed_spares: List<Bed> }

// `reference` is that of the party's spare, if it has one yet.
pub data BedToBook { date: Date, lodge_id: LodgeId, reference: Text? }
pub BedToBook is Json { writes_null = true }

pub fn Plan.books(self, date: Date, lodge_id: LodgeId) -> Bool {
  @book.any(night => night.date == date and night.lodge_id == lodge_id)
}

// Fails with the conflicts that no new beds would clear.
pub fn of(held: Trip, change: Change, roads: Roads) -> Plan {
  claim succeeds == held.conflicts_with(change, roads).all(found => found is :confirmed_night(_))
  claim if succeeds {
    is_book(result.book, held, change.applied_to(held.days))
      and is_give_back(result.give_back, held, change.applied_to(held.days))
      and are_needed(result.needed_spares, held, change.applied_to(held.days))
  }

  others = held.conflicts_with(change, roads).filter(found => found is not :confirmed_night(_))
  if not others.is_empty() { fail Refused { conflicts: others } }

  // allow(slow-guard): it costs less than the merge itself
  days = change.applied_to(held.days)
  Plan {
    book: to_book(held, days),
    give_back: to_give_back(held, days),
    needed_spares: held.spares.filter(bed => bed.fits(held.starts_on, days)),
  }
}

// The list has just the spares at whose lodge `days` have the party on that date.
spec fn are_needed(beds: [Bed], held: Trip, days: [Day]) -> Bool {
  every bed: Bed {
    beds.has(bed)
      == (held.spares.has(bed) and day_on(held.starts_on, days, bed.date)?.lodge_id == bed.lodge_id)
  }
}

// It's a night of `days` whose date or day is confirmed now, and its lodge hasn't confirmed it.
pub spec fn must_book(held: Trip, days: [Day], date: Date, lodge_id: LodgeId) -> Bool {
  day_on(held.starts_on, days, date) is some(day)
    and day.lodge_id == lodge_id
    and held.has_bed_for(date, day.id)
    and held.confirmations.all(bed => bed.date != date or bed.lodge_id != lodge_id)
}

pub spec fn has_each_spare(held: Trip, days: [Day]) -> Bool {
  every date: Date {
    every lodge_id: LodgeId {
      if must_book(held, days, date, lodge_id) {
        held.spares.any(bed => bed.date == date and bed.lodge_id == lodge_id)
      }
    }
  }
}

// The list has just those nights, in date order, each with the reference of its spare.
spec fn is_book(book: [BedToBook], held: Trip, days: [Day]) -> Bool {
  has_the_nights = every date: Date {
    every lodge_id: LodgeId {
      book.any(night => night.date == date and night.lodge_id == lodge_id)
        == must_book(held, days, date, lodge_id)
    }
  }

  has_references = every night in book {
    night.reference
      == held.spares.first_where(
        bed => bed.date == night.date and bed.lodge_id == night.lodge_id
      )?.reference
  }

  has_the_nights
    and has_references
    and every at in 1..book.size { book[at - 1].date.day_number() < book[at].date.day_number() }
}

fn to_book(held: Trip, days: [Day]) -> List<BedToBook> {
  claim is_book(result, held, days)

  var book = List<BedToBook>()
  for at, day in days {
    invariant is_book(book, held, days[..at])
    invariant every night in book { night.date.day_number() < held.starts_on.day_number() + at }

    (date, lodge_id) = (held.date_of(at), day.lodge_id)
    has_bed = held.confirmation_on(date) is not none or held.has_confirmed_day(day.id)
    if has_bed and not held.is_confirmed_at(date, lodge_id) {
      book.push(BedToBook { date, lodge_id, reference: held.spare_at(date, lodge_id)?.reference })
    }
  }

  book
}

// The list has just the confirmations that `days` wouldn't keep, in date order.
spec fn is_give_back(beds: [Bed], held: Trip, days: [Day]) -> Bool {
  has_the_beds = every bed: Bed {
    beds.has(bed)
      == (held.confirmations.has(bed)
        and day_on(held.starts_on, days, bed.date)?.lodge_id != bed.lodge_id)
  }

  has_the_beds
    and every at in 1..beds.size { beds[at - 1].date.day_number() <= beds[at].date.day_number() }
}

fn to_give_back(held: Trip, days: [Day]) -> List<Bed> {
  claim is_give_back(result, held, days)

  held.confirmations
    .filter(bed => not bed.fits(held.starts_on, days))
    .sorted_by(bed => bed.date.day_number())
}
