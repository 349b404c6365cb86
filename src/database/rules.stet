// The rules that the database enforces, besides its tables' keys. Each of these is in force. One
// that's dropped moves to retired.stet.
import server/db
import server/db_rules

// ## Days

// The primary key rules out two lodgings for a night, and this rules out a night with none.
pub const every_night_has_a_lodging = db_rules.always(
  "every_night_has_a_lodging",
  "departure",
  """
    (select min(date) = departure.starts_on and max(date) - min(date) + 1 = count(*)
     from departure_day where departure_id = departure.id)
    """,
)

// A merge finds each day by its id.
pub const master_day_ids_differ = db.step(
  "master_day_ids_differ",
  "create unique index concurrently if not exists master_day_ids_differ on master_day (master_id, version, id)",
)

pub const departure_day_ids_differ = db.step(
  "departure_day_ids_differ",
  "create unique index concurrently if not exists departure_day_ids_differ on departure_day (departure_id, id)",
)

// A departure is compared with the version that it came from.
pub const master_day_is_final = db_rules.on_update("master_day_is_final", "master_day", "false")

pub const master_day_stays = db_rules.on_delete("master_day_stays", "master_day", "false")

// ## Roads

// This checks a trip once for each statement that writes its days. A rule of db_rules would either
// check each day by itself, which makes a push half as slow again, or check every trip whenever a
// road is written. The lock keeps two writers from changing neighboring nights.
pub const night_has_its_road = db.step(
  "night_has_its_road",
  """
    create function check_roads() returns trigger language plpgsql
    set enable_seqscan = off set jit = off as $$
    declare
      trips bigint[] := array(select distinct departure_id from written);
    begin
      perform from departure where id = any(trips) for no key update;
      if exists (
        select from (
          select date, lodge_id, lag(date) over trip as last_date, lag(lodge_id) over trip as last_id
          from departure_day where departure_id = any(trips)
          window trip as (partition by departure_id order by date)
        ) night
        where last_date = date - 1 and last_id <> lodge_id and (
          select true from road
          where from_lodge_id = least(last_id, lodge_id) and to_lodge_id = greatest(last_id, lodge_id)
        ) is null
      ) then
        raise integrity_constraint_violation using constraint = 'night_has_its_road';
      end if;
      return null;
    end $$;
    create trigger new_night_has_its_road after insert on departure_day
      referencing new table as written for each statement execute function check_roads();
    create trigger changed_night_has_its_road after update on departure_day
      referencing new table as written for each statement execute function check_roads()
    """,
)

// A new departure is a copy of these days.
pub const master_day_has_its_roads = db_rules.on_insert(
  "master_day_has_its_roads",
  "master_day",
  """
    not exists (
      select from master_day beside
      where beside.master_id = new.master_id and beside.version = new.version
        and beside.position between new.position - 1 and new.position + 1
        and beside.lodge_id <> new.lodge_id
        and not exists (
          select from road
          where from_lodge_id = least(beside.lodge_id, new.lodge_id)
            and to_lodge_id = greatest(beside.lodge_id, new.lodge_id)))
    """,
)

pub const road_stays = db_rules.on_delete("road_stays", "road", "false")

pub const road_keeps_its_ends = db_rules.on_update(
  "road_keeps_its_ends",
  "road",
  "new.from_lodge_id = old.from_lodge_id and new.to_lodge_id = old.to_lodge_id",
)

// ## Confirmations

// A planner's release marks the row and then deletes it, in one transaction. Any other delete has
// to put the same night back. So a save that loses a confirmation is refused.
pub const confirmation_stays_until_released = db_rules.on_delete(
  "confirmation_stays_until_released",
  "confirmation",
  """
    old.is_released or exists (
      select from confirmation kept
      where kept.departure_id = old.departure_id and kept.date = old.date
        and kept.lodge_id = old.lodge_id)
    """,
)

pub const confirmation_keeps_its_night = db_rules.on_update(
  "confirmation_keeps_its_night",
  "confirmation",
  "new.departure_id = old.departure_id and new.date = old.date and new.lodge_id = old.lodge_id",
)

pub const released_confirmation_goes =
  db_rules.always("released_confirmation_goes", "confirmation", "not is_released")

// Rebooking marks a confirmation as both released and given back, and must keep it as a spare.
pub const given_back_bed_is_a_spare = db_rules.on_delete(
  "given_back_bed_is_a_spare",
  "confirmation",
  """
    not old.is_given_back or exists (
      select from spare
      where spare.departure_id = old.departure_id and spare.date = old.date
        and spare.lodge_id = old.lodge_id and spare.reference = old.reference)
    """,
)

// ## Spares

// A spare is removed as a confirmation is released. Any other delete has to put the same bed back,
// or make it a confirmation.
pub const spare_stays_until_removed = db_rules.on_delete(
  "spare_stays_until_removed",
  "spare",
  """
    old.is_removed or exists (
      select from spare kept
      where kept.departure_id = old.departure_id and kept.date = old.date
        and kept.lodge_id = old.lodge_id
    ) or exists (
      select from confirmation used
      where used.departure_id = old.departure_id and used.date = old.date
        and used.lodge_id = old.lodge_id and used.reference = old.reference)
    """,
)

pub const spare_keeps_its_night = db_rules.on_update(
  "spare_keeps_its_night",
  "spare",
  "new.departure_id = old.departure_id and new.date = old.date and new.lodge_id = old.lodge_id",
)

pub const removed_spare_goes = db_rules.always("removed_spare_goes", "spare", "not is_removed")

pub const bed_is_counted_once = db_rules.always(
  "bed_is_counted_once",
  "spare",
  """
    not exists (
      select from confirmation
      where confirmation.departure_id = spare.departure_id and confirmation.date = spare.date
        and confirmation.lodge_id = spare.lodge_id)
    """,
)

// ## A departure's version

pub const version_only_rises = db_rules.on_update(
  "version_only_rises",
  "departure",
  """
    new.master_id = old.master_id and new.version >= old.version
      and new.version <= (select version from master where id = new.master_id)
      and new.declined_through <= (select version from departure where id = new.id)
    """,
)

// A departure only passes over the versions that a planner has declined for it. Of the rest, it has
// each new day, no removed day, and each new title and lodge. `own` is null for a day that the
// party has dropped, which needn't take an update.
pub const version_is_taken_whole = db_rules.on_update(
  "version_is_taken_whole",
  "departure",
  """
    new.version = old.version or not exists (
      select from (
        select id, title, lodge_id from master_day
        where master_id = new.master_id and version = greatest(old.version, new.declined_through)
      ) base
      full join (
        select id, title, lodge_id from master_day
        where master_id = new.master_id and version = new.version
      ) latest on latest.id = base.id
      left join departure_day own
        on own.departure_id = new.id and own.id = coalesce(latest.id, base.id)
      where case
        when latest.id is null then own.id is not null
        when base.id is null and own.id is null then true
        else latest.title is distinct from base.title and own.title <> latest.title
          or latest.lodge_id is distinct from base.lodge_id and own.lodge_id <> latest.lodge_id
      end)
    """,
)

// ## The order of a departure's days

// A trip that comes to a version has the master's days in that version's order. But a party that
// declines a restore can be left with them in another, and is let off while it's marked
// `has_own_order`.
pub const version_is_in_order_unless_own = db_rules.on_update(
  "version_is_in_order_unless_own",
  "departure",
  """
    new.version = old.version or new.has_own_order or (
      select array_agg(own.id order by own.date)
        is not distinct from array_agg(own.id order by array_position(latest.ids, own.id))
      from departure_day own, (
        select array_agg(id order by position) as ids from master_day
        where master_id = new.master_id and version = new.version
      ) latest
      where own.departure_id = new.id and own.id = any(latest.ids))
    """,
)

// The database keeps this mark itself. It looks at the days as a decline is marked, since the same
// transaction may go on to take later versions. It ends the mark at the commit, since a trip's days
// are incomplete while they're being saved.
pub const add_departure_has_own_order = db.step(
  "add_departure_has_own_order",
  """
    alter table departure add column has_own_order boolean not null default false;

    create function is_out_of_order(trip_id bigint, of_master bigint, of_version bigint)
    returns boolean language sql stable set jit = off as $$
      select array_agg(own.id order by own.date)
        is distinct from array_agg(own.id order by standard.position)
      from departure_day own join master_day standard on standard.id = own.id
      where own.departure_id = trip_id
        and standard.master_id = of_master and standard.version = of_version
    $$;

    create function begin_own_order() returns trigger language plpgsql as $$
    begin
      new.has_own_order := is_out_of_order(new.id, new.master_id, new.declined_through);
      return new;
    end $$;
    create trigger own_order_begins before update on departure for each row
      when (new.declined_through > greatest(old.version, old.declined_through))
      execute function begin_own_order();

    create function end_own_order() returns trigger language plpgsql as $$
    begin
      update departure set has_own_order = false
      where id = new.id and has_own_order and not is_out_of_order(id, master_id, version);
      return null;
    end $$;
    create constraint trigger own_order_ends after update on departure
      deferrable initially deferred for each row when (new.has_own_order)
      execute function end_own_order()
    """,
)

pub const own_order_needs_a_decline = db_rules.on_update(
  "own_order_needs_a_decline",
  "departure",
  """
    old.has_own_order or not new.has_own_order
      or new.declined_through > greatest(old.version, old.declined_through)
    """,
)
