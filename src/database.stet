// The tables, and the rules that the database itself enforces.
import server/db
import server/db_rules
import server/idempotency_sql

pub type Migrations {}

// At startup the server runs any of these that it hasn't run before. To change a table, add a step
// at the end, and never edit one that has run.
pub Migrations is db.Schema {
  steps = [
    db.app_id("2085a5406dbc1680"),
    idempotency_sql.create_table,
    db.step(
      "create_account",
      """
        create table account (
          id bigserial primary key,
          name text not null,
          role text not null,
          token_hash bytea unique);
        insert into account (name, role) values ('admin', 'admin')
        """,
    ),
    db.step(
      "create_lodge",
      "create table lodge (id bigserial primary key, name text not null unique)",
    ),
    db.step(
      "create_road",
      """
        create table road (
          from_lodge_id bigint not null references lodge,
          to_lodge_id bigint not null references lodge,
          km integer not null,
          minutes integer not null,
          primary key (from_lodge_id, to_lodge_id),
          check (from_lodge_id < to_lodge_id))
        """,
    ),
    db.step(
      "create_master",
      """
        create table outfitter (id integer primary key check (id = 1));
        insert into outfitter values (1);
        create sequence day_id;
        create table master (id bigserial primary key, name text not null, version bigint not null);
        create table master_day (
          master_id bigint not null references master,
          version bigint not null,
          position integer not null,
          id bigint not null,
          title text not null,
          lodge_id bigint not null references lodge,
          primary key (master_id, version, position))
        """,
    ),
    db.step(
      "create_departure",
      """
        create table departure (
          id bigserial primary key,
          master_id bigint not null references master,
          version bigint not null,
          agent_id bigint not null references account,
          party text not null,
          starts_on date not null);
        create index on departure (starts_on, id);
        create index on departure (agent_id, starts_on, id);
        create index on departure (master_id, starts_on, id);
        create table departure_day (
          departure_id bigint not null references departure on delete cascade,
          date date not null,
          id bigint not null,
          title text not null,
          lodge_id bigint not null references lodge,
          primary key (departure_id, date))
        """,
    ),

    // The primary key rules out two lodgings for a night, and this rules out a night with none.
    db_rules.always(
      "every_night_has_a_lodging",
      "departure",
      """
        (select min(date) = departure.starts_on and max(date) - min(date) + 1 = count(*)
         from departure_day where departure_id = departure.id)
        """,
    ),

    // The foreign key keeps a confirmed night from moving. It's deferred, since a trip's days are
    // deleted and written again when they change.
    db.step(
      "create_confirmation",
      """
        alter table departure_day add unique (departure_id, date, lodge_id);
        create table confirmation (
          departure_id bigint not null,
          date date not null,
          lodge_id bigint not null,
          reference text not null,
          primary key (departure_id, date),
          foreign key (departure_id, date, lodge_id)
            references departure_day (departure_id, date, lodge_id) deferrable initially deferred)
        """,
    ),

    // A merge finds each day by its id.
    db.step(
      "master_day_ids_differ",
      "create unique index concurrently if not exists master_day_ids_differ on master_day (master_id, version, id)",
    ),
    db.step(
      "departure_day_ids_differ",
      "create unique index concurrently if not exists departure_day_ids_differ on departure_day (departure_id, id)",
    ),

    // This checks a trip once for each statement that writes its days. A rule of db_rules would
    // either check each day by itself, which makes a push half as slow again, or check every trip
    // whenever a road is written. The lock keeps two writers from changing neighboring nights.
    db.step(
      "night_has_its_road",
      """
        create function check_roads() returns trigger language plpgsql
        set enable_seqscan = off set jit = off as $$
        declare
          trips bigint[] := array(select distinct departure_id from written);
        begin
          perform from departure where id = any(trips) for no key update;
          if exists (
            select from (
              select date, lodge_id, lag(date) over trip as last_date, lag(lodge_id) over trip as last_id
              from departure_day where departure_id = any(trips)
              window trip as (partition by departure_id order by date)
            ) night
            where last_date = date - 1 and last_id <> lodge_id and (
              select true from road
              where from_lodge_id = least(last_id, lodge_id) and to_lodge_id = greatest(last_id, lodge_id)
            ) is null
          ) then
            raise integrity_constraint_violation using constraint = 'night_has_its_road';
          end if;
          return null;
        end $$;
        create trigger new_night_has_its_road after insert on departure_day
          referencing new table as written for each statement execute function check_roads();
        create trigger changed_night_has_its_road after update on departure_day
          referencing new table as written for each statement execute function check_roads()
        """,
    ),
    db_rules.on_delete("road_stays", "road", "false"),
    db_rules.on_update(
      "road_keeps_its_ends",
      "road",
      "new.from_lodge_id = old.from_lodge_id and new.to_lodge_id = old.to_lodge_id",
    ),

    // A new departure is a copy of these days, and is later compared with them.
    db_rules.on_insert(
      "master_day_has_its_roads",
      "master_day",
      """
        not exists (
          select from master_day beside
          where beside.master_id = new.master_id and beside.version = new.version
            and beside.position between new.position - 1 and new.position + 1
            and beside.lodge_id <> new.lodge_id
            and not exists (
              select from road
              where from_lodge_id = least(beside.lodge_id, new.lodge_id)
                and to_lodge_id = greatest(beside.lodge_id, new.lodge_id)))
        """,
    ),
    db_rules.on_update("master_day_is_final", "master_day", "false"),
    db_rules.on_delete("master_day_stays", "master_day", "false"),

    // A planner's release marks the row and then deletes it, in one transaction. Any other delete
    // has to put the same night back. So a save that loses a confirmation is refused.
    db.step(
      "add_confirmation_is_released",
      "alter table confirmation add column is_released boolean not null default false",
    ),
    db_rules.on_delete(
      "confirmation_stays_until_released",
      "confirmation",
      """
        old.is_released or exists (
          select from confirmation kept
          where kept.departure_id = old.departure_id and kept.date = old.date
            and kept.lodge_id = old.lodge_id)
        """,
    ),
    db_rules.on_update(
      "confirmation_keeps_its_night",
      "confirmation",
      "new.departure_id = old.departure_id and new.date = old.date and new.lodge_id = old.lodge_id",
    ),
    db_rules.always("released_confirmation_goes", "confirmation", "not is_released"),

    // A departure only passes over the versions that a planner has declined for it.
    db.step(
      "add_departure_declined_through",
      "alter table departure add column declined_through bigint not null default 0",
    ),
    db_rules.on_update(
      "version_only_rises",
      "departure",
      """
        new.master_id = old.master_id and new.version >= old.version
          and new.version <= (select version from master where id = new.master_id)
          and new.declined_through <= (select version from departure where id = new.id)
        """,
    ),

    // Of the rest, it has each new day, no removed day, and each new title and lodge. `own` is null
    // for a day that the party has dropped, which needn't take an update.
    db_rules.on_update(
      "version_is_taken_whole",
      "departure",
      """
        new.version = old.version or not exists (
          select from (
            select id, title, lodge_id from master_day
            where master_id = new.master_id and version = greatest(old.version, new.declined_through)
          ) base
          full join (
            select id, title, lodge_id from master_day
            where master_id = new.master_id and version = new.version
          ) latest on latest.id = base.id
          left join departure_day own
            on own.departure_id = new.id and own.id = coalesce(latest.id, base.id)
          where case
            when latest.id is null then own.id is not null
            when base.id is null and own.id is null then true
            else latest.title is distinct from base.title and own.title <> latest.title
              or latest.lodge_id is distinct from base.lodge_id and own.lodge_id <> latest.lodge_id
          end)
        """,
    ),
    db_rules.on_update(
      "version_is_taken_in_order",
      "departure",
      """
        new.version = old.version or (
          select array_agg(own.id order by own.date)
            is not distinct from array_agg(own.id order by array_position(latest.ids, own.id))
          from departure_day own, (
            select array_agg(id order by position) as ids from master_day
            where master_id = new.master_id and version = new.version
          ) latest
          where own.departure_id = new.id and own.id = any(latest.ids))
        """,
    ),

    // These have the ids of days. For the trips that are already stored, whatever differs from
    // their version counts as chosen.
    db.step(
      "add_departure_choices",
      """
        alter table departure
          add column chosen_titles bigint[] not null default '\{}',
          add column chosen_lodges bigint[] not null default '\{}'
        """,
    ),
    db.step(
      "fill_departure_choices",
      """
        update departure set chosen_titles = found.titles, chosen_lodges = found.lodges
        from (
          select trip.id,
            coalesce(array_agg(own.id) filter (where own.title <> base.title), '\{}') as titles,
            coalesce(array_agg(own.id) filter (where own.lodge_id <> base.lodge_id), '\{}') as lodges
          from departure trip
          join departure_day own on own.departure_id = trip.id
          join master_day base
            on base.master_id = trip.master_id and base.version = trip.version and base.id = own.id
          where (own.title <> base.title or own.lodge_id <> base.lodge_id)
          group by trip.id
        ) found
        where departure.id = found.id
        """,
    ),

    // A spare isn't tied to a night. Its foreign key keeps its departure from being deleted.
    db.step(
      "create_spare",
      """
        create table spare (
          departure_id bigint not null references departure,
          date date not null,
          lodge_id bigint not null references lodge,
          reference text not null,
          primary key (departure_id, date, lodge_id));
        create index on spare (date, lodge_id, departure_id);
        create index on spare (lodge_id, date, departure_id)
        """,
    ),

    // Rebooking marks a confirmation as both released and given back, and must keep it as a spare.
    db.step(
      "add_confirmation_is_given_back",
      "alter table confirmation add column is_given_back boolean not null default false",
    ),
    db_rules.on_delete(
      "given_back_bed_is_a_spare",
      "confirmation",
      """
        not old.is_given_back or exists (
          select from spare
          where spare.departure_id = old.departure_id and spare.date = old.date
            and spare.lodge_id = old.lodge_id and spare.reference = old.reference)
        """,
    ),

    // A spare is removed as a confirmation is released. Any other delete has to put the same bed
    // back, or make it a confirmation.
    db.step(
      "add_spare_is_removed",
      "alter table spare add column is_removed boolean not null default false",
    ),
    db_rules.on_delete(
      "spare_stays_until_removed",
      "spare",
      """
        old.is_removed or exists (
          select from spare kept
          where kept.departure_id = old.departure_id and kept.date = old.date
            and kept.lodge_id = old.lodge_id
        ) or exists (
          select from confirmation used
          where used.departure_id = old.departure_id and used.date = old.date
            and used.lodge_id = old.lodge_id and used.reference = old.reference)
        """,
    ),
    db_rules.on_update(
      "spare_keeps_its_night",
      "spare",
      "new.departure_id = old.departure_id and new.date = old.date and new.lodge_id = old.lodge_id",
    ),
    db_rules.always("removed_spare_goes", "spare", "not is_removed"),
    db_rules.always(
      "bed_is_counted_once",
      "spare",
      """
        not exists (
          select from confirmation
          where confirmation.departure_id = spare.departure_id and confirmation.date = spare.date
            and confirmation.lodge_id = spare.lodge_id)
        """,
    ),

    // A party that declines a restore can be left with the master's days in its own order. So a
    // trip is let off once it has declined a version by which a removed day had come back.
    db_rules.on_update(
      "version_is_in_order_unless_declined",
      "departure",
      """
        new.version = old.version or (
          select array_agg(own.id order by own.date)
            is not distinct from array_agg(own.id order by array_position(latest.ids, own.id))
          from departure_day own, (
            select array_agg(id order by position) as ids from master_day
            where master_id = new.master_id and version = new.version
          ) latest
          where own.departure_id = new.id and own.id = any(latest.ids)
        ) or exists (
          select from master_day
          where master_id = new.master_id and version <= new.declined_through
          group by id having count(*) <= max(version) - min(version))
        """,
    ),
    db_rules.drop("version_is_taken_in_order"),

    // Earlier builds recorded no choices when a trip took or declined a version. So whatever
    // differs from a stored trip's version is added to its choices, as is a day which that lacks.
    db.step(
      "choose_departure_differences",
      """
        update departure set
          chosen_titles = array(select distinct unnest(chosen_titles || found.titles)),
          chosen_lodges = array(select distinct unnest(chosen_lodges || found.lodges))
        from (
          select trip.id,
            array_agg(own.id) filter (where own.title is distinct from base.title) as titles,
            array_agg(own.id) filter (where own.lodge_id is distinct from base.lodge_id) as lodges
          from departure trip
          join departure_day own on own.departure_id = trip.id
          left join master_day base
            on base.master_id = trip.master_id and base.version = trip.version and base.id = own.id
          where (own.title, own.lodge_id) is distinct from (base.title, base.lodge_id)
          group by trip.id
        ) found
        where departure.id = found.id
        """,
    ),

    // The database keeps this mark itself. It looks at the days as a decline is marked, since the
    // same transaction may go on to take later versions. It ends the mark at the commit, since a
    // trip's days are incomplete while they're being saved.
    db.step(
      "add_departure_has_own_order",
      """
        alter table departure add column has_own_order boolean not null default false;

        create function is_out_of_order(trip_id bigint, of_master bigint, of_version bigint)
        returns boolean language sql stable set jit = off as $$
          select array_agg(own.id order by own.date)
            is distinct from array_agg(own.id order by standard.position)
          from departure_day own join master_day standard on standard.id = own.id
          where own.departure_id = trip_id
            and standard.master_id = of_master and standard.version = of_version
        $$;

        create function begin_own_order() returns trigger language plpgsql as $$
        begin
          new.has_own_order := is_out_of_order(new.id, new.master_id, new.declined_through);
          return new;
        end $$;
        create trigger own_order_begins before update on departure for each row
          when (new.declined_through > greatest(old.version, old.declined_through))
          execute function begin_own_order();

        create function end_own_order() returns trigger language plpgsql as $$
        begin
          update departure set has_own_order = false
          where id = new.id and has_own_order and not is_out_of_order(id, master_id, version);
          return null;
        end $$;
        create constraint trigger own_order_ends after update on departure
          deferrable initially deferred for each row when (new.has_own_order)
          execute function end_own_order()
        """,
    ),

    // Of the stored trips that the last rule let off, this marks those that are out of order.
    db.step(
      "fill_departure_has_own_order",
      """
        update departure set has_own_order = true
        where declined_through > 0 and is_out_of_order(id, master_id, version) and exists (
          select from master_day
          where master_id = departure.master_id and version <= departure.declined_through
          group by id having count(*) <= max(version) - min(version))
        """,
    ),
    db_rules.on_update(
      "own_order_needs_a_decline",
      "departure",
      """
        old.has_own_order or not new.has_own_order
          or new.declined_through > greatest(old.version, old.declined_through)
        """,
    ),
    db_rules.on_update(
      "version_is_in_order_unless_own",
      "departure",
      """
        new.version = old.version or new.has_own_order or (
          select array_agg(own.id order by own.date)
            is not distinct from array_agg(own.id order by array_position(latest.ids, own.id))
          from departure_day own, (
            select array_agg(id order by position) as ids from master_day
            where master_id = new.master_id and version = new.version
          ) latest
          where own.departure_id = new.id and own.id = any(latest.ids))
        """,
    ),
    db_rules.drop("version_is_in_order_unless_declined"),

    // New last days now go before the way home, which clears some stored trips' conflicts.
    db.step(
      "add_outfitter_is_push_due",
      "alter table outfitter add column is_push_due boolean not null default true",
    ),
  ]
}
