// Rules that are no longer in force, each with the step that drops it. They stay because they've
// run. `rules.version_is_in_order_unless_own` has replaced both.
import server/db_rules

// This was too strict, since it let off no trip that declined a restore.
pub const version_is_taken_in_order = db_rules.on_update(
  "version_is_taken_in_order",
  "departure",
  """
    new.version = old.version or (
      select array_agg(own.id order by own.date)
        is not distinct from array_agg(own.id order by array_position(latest.ids, own.id))
      from departure_day own, (
        select array_agg(id order by position) as ids from master_day
        where master_id = new.master_id and version = new.version
      ) latest
      where own.departure_id = new.id and own.id = any(latest.ids))
    """,
)

pub const drop_version_is_taken_in_order = db_rules.drop("version_is_taken_in_order")

// This was too loose. It let off any trip that had declined a version by which a removed day had
// come back, even if that left the trip in order.
pub const version_is_in_order_unless_declined = db_rules.on_update(
  "version_is_in_order_unless_declined",
  "departure",
  """
    new.version = old.version or (
      select array_agg(own.id order by own.date)
        is not distinct from array_agg(own.id order by array_position(latest.ids, own.id))
      from departure_day own, (
        select array_agg(id order by position) as ids from master_day
        where master_id = new.master_id and version = new.version
      ) latest
      where own.departure_id = new.id and own.id = any(latest.ids)
    ) or exists (
      select from master_day
      where master_id = new.master_id and version <= new.declined_through
      group by id having count(*) <= max(version) - min(version))
    """,
)

pub const drop_version_is_in_order_unless_declined =
  db_rules.drop("version_is_in_order_unless_declined")
