// The beds that lodges hold for a party. Each is a confirmation or a spare.
part of trip

// A lodge's promise of a bed on a date. It isn't tied to one of the trip's days, so nothing that
// shifts those can move it. They can only stop fitting it.
pub data Bed is Json, Row { date: Date, lodge_id: LodgeId, reference: Text }

pub fn Bed.is_at(self, date: Date, lodge_id: LodgeId) -> Bool {
  @date == date and @lodge_id == lodge_id
}

// A party with these days would sleep in it.
pub fn Bed.fits(self, starts_on: Date, days: [Day]) -> Bool {
  lodge_on(starts_on, days, @date) == @lodge_id
}

// ## Confirmed nights

pub fn Trip.confirmation_on(self, date: Date) -> read Bed? {
  @confirmations.first_where(night => night.date == date)
}

pub fn Trip.is_confirmed_at(self, date: Date, lodge_id: LodgeId) -> Bool {
  @confirmations.any(night => night.is_at(date, lodge_id))
}

// The date is confirmed, or the day is, on whatever date it now falls.
pub spec fn Trip.has_bed_for(self, date: Date, id: DayId) -> Bool {
  @confirmations.any(bed => bed.date == date or day_on(@starts_on, @days, bed.date)?.id == id)
}

pub fn Trip.has_confirmed_day(self, id: DayId) -> Bool {
  claim result == @confirmations.any(bed => day_on(@starts_on, @days, bed.date)?.id == id)

  at = @days.find_where(day => day.id == id) else return false
  @confirmation_on(@date_of(at)) is not none
}

// Returns false if the party doesn't sleep at that lodge on that date, as when the trip has shifted
// since the planner asked the lodge.
pub fn Trip.confirm(edit self, take night: Bed) -> Bool {
  claim result == (lodge_on(@starts_on, @days, night.date) == night.lodge_id)
  claim if result { @confirmations.has(night) } else { self == old self }
  claim every other in old @confirmations { other.date == night.date or @confirmations.has(other) }
  claim self == Trip { ..old self, confirmations: @confirmations, spares: @spares }
  claim @has_other_beds_of(old self, night.date, night.lodge_id)

  if not night.fits(@starts_on, @days) { return false }
  @release(night.date, night.lodge_id)
  @remove_spare(night.date, night.lodge_id)
  @confirmations.push(night)
  true
}

pub fn Trip.release(edit self, date: Date, lodge_id: LodgeId) {
  claim every night in @confirmations { night.date != date or night.lodge_id != lodge_id }
  claim @has_other_beds_of(old self, date, lodge_id)
  claim self == Trip { ..old self, confirmations: @confirmations }

  @confirmations.retain(night => not night.is_at(date, lodge_id))
}

spec fn keeps_nights(confirmations: [Bed], starts_on: Date, days: [Day]) -> Bool {
  every night in confirmations {
    day_on(starts_on, days, night.date)?.lodge_id == night.lodge_id
  }
}

// The night is confirmed, and these days would put the party at the other lodge, or at none.
spec fn is_lost(lost: LostNight, confirmations: [Bed], starts_on: Date, days: [Day]) -> Bool {
  confirmations.any(night => night.date == lost.date and night.lodge_id == lost.lodge_id)
    and lost.new_lodge_id == day_on(starts_on, days, lost.date)?.lodge_id
    and lost.new_lodge_id != lost.lodge_id
}

// Returns a conflict for each confirmed night that these days wouldn't keep.
fn lost_nights(confirmations: [Bed], starts_on: Date, days: [Day]) -> List<Conflict> {
  claim result.is_empty()
    == every night in confirmations { lodge_on(starts_on, days, night.date) == night.lodge_id }
  claim every conflict: Conflict {
    result.has(conflict)
      == (conflict is :confirmed_night(night) and is_lost(night, confirmations, starts_on, days))
  }

  var lost = List<Conflict>()
  for at, night in confirmations {
    // `lost` has just the conflicts of the nights so far.
    invariant every conflict: Conflict {
      lost.has(conflict)
        == (conflict is :confirmed_night(seen)
          and is_lost(seen, confirmations[..at], starts_on, days))
    }

    new_lodge_id = lodge_on(starts_on, days, night.date)
    if new_lodge_id != night.lodge_id {
      lost.push(:confirmed_night(LostNight {
        date: night.date,
        lodge_id: night.lodge_id,
        new_lodge_id,
      }))
    }
  }

  lost
}

// ## Spares

spec fn Trip.has_bed(self, bed: Bed) -> Bool { @confirmations.has(bed) or @spares.has(bed) }

// No bed was lost, gained or altered, though a spare may now be a confirmation, or the reverse.
spec fn Trip.has_beds_of(self, before: Trip) -> Bool {
  every bed: Bed { @has_bed(bed) == before.has_bed(bed) }
}

// Apart from the bed on this date at this lodge, each confirmation and each spare is as it was.
spec fn Trip.has_other_beds_of(self, before: Trip, date: Date, lodge_id: LodgeId) -> Bool {
  every bed: Bed {
    if bed.date != date or bed.lodge_id != lodge_id {
      @confirmations.has(bed) == before.confirmations.has(bed)
        and @spares.has(bed) == before.spares.has(bed)
    }
  }
}

// No spare is for a night that the party spends at its lodge.
pub spec fn Trip.has_no_spare_to_use(self) -> Bool {
  every bed in @spares {
    day_on(@starts_on, @days, bed.date)?.lodge_id != bed.lodge_id
  }
}

pub fn Trip.spare_at(self, date: Date, lodge_id: LodgeId) -> read Bed? {
  @spares.first_where(bed => bed.is_at(date, lodge_id))
}

// Records a spare, or corrects its reference.
pub fn Trip.put_spare(edit self, take spare: Bed) {
  require not @is_confirmed_at(spare.date, spare.lodge_id)
  claim @spares.has(spare) and @has_other_beds_of(old self, spare.date, spare.lodge_id)
  claim self == Trip { ..old self, spares: @spares }

  @remove_spare(spare.date, spare.lodge_id)
  @spares.push(spare)
}

pub fn Trip.remove_spare(edit self, date: Date, lodge_id: LodgeId) {
  claim every bed in @spares { bed.date != date or bed.lodge_id != lodge_id }
  claim @has_other_beds_of(old self, date, lodge_id)
  claim self == Trip { ..old self, spares: @spares }

  @spares.retain(bed => not bed.is_at(date, lodge_id))
}

// Makes a confirmation of each spare that the party sleeps in. This comes last in a write, since a
// spare that was confirmed any sooner could hold up the rest of it.
pub fn Trip.use_spares(edit self) {
  claim @has_no_spare_to_use() and @has_beds_of(old self)
  claim every bed in old @confirmations { @confirmations.has(bed) }
  claim self == Trip { ..old self, confirmations: @confirmations, spares: @spares }

  if @spares.any(bed => bed.fits(@starts_on, @days)) { @set_days_and_sort_beds(@days) }
}

// Gives the trip these days. The beds that fit them are its confirmations, and the rest its spares.
fn Trip.set_days_and_sort_beds(edit self, take days: List<Day>) {
  proved require days.all_distinct(day => day.id)
  claim @has_no_spare_to_use() and @has_beds_of(old self)
  claim self == Trip { ..old self, days: old days, confirmations: @confirmations, spares: @spares }

  beds = @confirmations + @spares
  @confirmations = beds.filter(bed => bed.fits(@starts_on, days))
  @spares = beds.filter(bed => not bed.fits(@starts_on, days))
  @days = days
}
