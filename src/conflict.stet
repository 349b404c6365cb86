// The reasons why a master or a departure can't take a change.
import json { Json }
import ./itinerary { LodgeId }

pub type Conflict = no_days | too_many_days | no_road(Leg) | in_the_past

pub Conflict is Json { tag = :member("reason") }

pub data Leg { from_lodge_id: LodgeId, to_lodge_id: LodgeId }
