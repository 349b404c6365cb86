// The migrations that fill in what earlier builds didn't record. Each runs once, on the rows that
// are already stored, and enforces nothing.
import server/db

// Each title and lodge that differs from a stored trip's version counts as chosen.
pub const fill_departure_choices = db.step(
  "fill_departure_choices",
  """
    update departure set chosen_titles = found.titles, chosen_lodges = found.lodges
    from (
      select trip.id,
        coalesce(array_agg(own.id) filter (where own.title <> base.title), '\{}') as titles,
        coalesce(array_agg(own.id) filter (where own.lodge_id <> base.lodge_id), '\{}') as lodges
      from departure trip
      join departure_day own on own.departure_id = trip.id
      join master_day base
        on base.master_id = trip.master_id and base.version = trip.version and base.id = own.id
      where (own.title <> base.title or own.lodge_id <> base.lodge_id)
      group by trip.id
    ) found
    where departure.id = found.id
    """,
)

// Earlier builds recorded no choices when a trip took or declined a version. So whatever differs
// from a stored trip's version is added to its choices, as is a day which that lacks.
pub const choose_departure_differences = db.step(
  "choose_departure_differences",
  """
    update departure set
      chosen_titles = array(select distinct unnest(chosen_titles || found.titles)),
      chosen_lodges = array(select distinct unnest(chosen_lodges || found.lodges))
    from (
      select trip.id,
        array_agg(own.id) filter (where own.title is distinct from base.title) as titles,
        array_agg(own.id) filter (where own.lodge_id is distinct from base.lodge_id) as lodges
      from departure trip
      join departure_day own on own.departure_id = trip.id
      left join master_day base
        on base.master_id = trip.master_id and base.version = trip.version and base.id = own.id
      where (own.title, own.lodge_id) is distinct from (base.title, base.lodge_id)
      group by trip.id
    ) found
    where departure.id = found.id
    """,
)

// Of the stored trips that `retired.version_is_in_order_unless_declined` let off, this marks those
// that are out of order.
pub const fill_departure_has_own_order = db.step(
  "fill_departure_has_own_order",
  """
    update departure set has_own_order = true
    where declined_through > 0 and is_out_of_order(id, master_id, version) and exists (
      select from master_day
      where master_id = departure.master_id and version <= departure.declined_through
      group by id having count(*) <= max(version) - min(version))
    """,
)
