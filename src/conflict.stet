// The reasons why a master or a departure can't take a change.
import json { Json }
import time { Date }
import ./itinerary { DayId, LodgeId }

pub type Conflict =
  | no_days
  | too_many_days
  | no_road(Leg)
  | in_the_past
  | confirmed_night(LostNight)
  | custom_day(CustomDay)

pub Conflict is Json { tag = :member("reason") }

pub data Leg { from_lodge_id: LodgeId, to_lodge_id: LodgeId }

// `new_lodge_id` is where the party would sleep instead, unless the date would be outside its trip.
pub data LostNight { date: Date, lodge_id: LodgeId, new_lodge_id: LodgeId? }

pub data CustomDay { day_id: DayId }
