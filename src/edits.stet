// Edits as they arrive in a request, for a master or for a departure.
import json { Json }
import server/db { Tx }
import ./ids
import ./itinerary { Day, DayId, Edit, LodgeId }
import ./lodges
import ./refusals

type EditList = List<Edit> where 1 <= it.size <= 500

// They're made in order, and count as one change.
pub data Edits is Json { edits: EditList }

pub fn Edits.applied_to_master(self, edit tx: Tx, days: [Day]) -> List<Day> {
  new_ids = new_master_day_ids(edit tx, @edits.size)
  @applied_to(edit tx, days, new_ids)
}

pub fn Edits.applied_to_party(self, edit tx: Tx, days: [Day]) -> List<Day> {
  @applied_to(edit tx, days, @edits.map(_ => DayId(ids.unpredictable())))
}

fn Edits.applied_to(self, edit tx: Tx, days: [Day], new_ids: [DayId]) -> List<Day> {
  lodges.check_known(edit tx, @edits.filter_map(lodge_named))

  // allow(slow-guard): a change has at most 500 edits
  itinerary.edited(copy days, @edits, new_ids) catch missing {
    fail refusals.for_missing_day(missing)
  }
}

pub fn new_master_day_ids(edit tx: Tx, count: Int) -> List<DayId> {
  tx.execute_all<DayId>("select nextval('day_id') from generate_series(1, {count})")
}

fn lodge_named(step: Edit) -> LodgeId? {
  match step {
    :insert_day(new) => new.lodge_id
    :replace_lodge(new) => new.lodge_id
    :retitle(_) | :remove_day(_) => none
  }
}
