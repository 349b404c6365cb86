// The migrations that make the tables and their columns, with their keys.
import server/db

pub const create_account = db.step(
  "create_account",
  """
    create table account (
      id bigserial primary key,
      name text not null,
      role text not null,
      token_hash bytea unique);
    insert into account (name, role) values ('admin', 'admin')
    """,
)

pub const create_lodge = db.step(
  "create_lodge",
  "create table lodge (id bigserial primary key, name text not null unique)",
)

pub const create_road = db.step(
  "create_road",
  """
    create table road (
      from_lodge_id bigint not null references lodge,
      to_lodge_id bigint not null references lodge,
      km integer not null,
      minutes integer not null,
      primary key (from_lodge_id, to_lodge_id),
      check (from_lodge_id < to_lodge_id))
    """,
)

pub const create_master = db.step(
  "create_master",
  """
    create table outfitter (id integer primary key check (id = 1));
    insert into outfitter values (1);
    create sequence day_id;
    create table master (id bigserial primary key, name text not null, version bigint not null);
    create table master_day (
      master_id bigint not null references master,
      version bigint not null,
      position integer not null,
      id bigint not null,
      title text not null,
      lodge_id bigint not null references lodge,
      primary key (master_id, version, position))
    """,
)

pub const create_departure = db.step(
  "create_departure",
  """
    create table departure (
      id bigserial primary key,
      master_id bigint not null references master,
      version bigint not null,
      agent_id bigint not null references account,
      party text not null,
      starts_on date not null);
    create index on departure (starts_on, id);
    create index on departure (agent_id, starts_on, id);
    create index on departure (master_id, starts_on, id);
    create table departure_day (
      departure_id bigint not null references departure on delete cascade,
      date date not null,
      id bigint not null,
      title text not null,
      lodge_id bigint not null references lodge,
      primary key (departure_id, date))
    """,
)

// These have the ids of days.
pub const add_departure_choices = db.step(
  "add_departure_choices",
  """
    alter table departure
      add column chosen_titles bigint[] not null default '\{}',
      add column chosen_lodges bigint[] not null default '\{}'
    """,
)

// The foreign key keeps a confirmed night from moving. It's deferred, since a trip's days are
// deleted and written again when they change.
pub const create_confirmation = db.step(
  "create_confirmation",
  """
    alter table departure_day add unique (departure_id, date, lodge_id);
    create table confirmation (
      departure_id bigint not null,
      date date not null,
      lodge_id bigint not null,
      reference text not null,
      primary key (departure_id, date),
      foreign key (departure_id, date, lodge_id)
        references departure_day (departure_id, date, lodge_id) deferrable initially deferred)
    """,
)

// A spare isn't tied to a night. Its foreign key keeps its departure from being deleted.
pub const create_spare = db.step(
  "create_spare",
  """
    create table spare (
      departure_id bigint not null references departure,
      date date not null,
      lodge_id bigint not null references lodge,
      reference text not null,
      primary key (departure_id, date, lodge_id));
    create index on spare (date, lodge_id, departure_id);
    create index on spare (lodge_id, date, departure_id)
    """,
)

// While this is set, the next copy to start tries each held departure again. It starts as true for
// the trips that were only held because a new last day went after their way home.
pub const add_outfitter_is_push_due = db.step(
  "add_outfitter_is_push_due",
  "alter table outfitter add column is_push_due boolean not null default true",
)

// ## The marks that let a planner's own request past a rule

pub const add_confirmation_is_released = db.step(
  "add_confirmation_is_released",
  "alter table confirmation add column is_released boolean not null default false",
)

pub const add_confirmation_is_given_back = db.step(
  "add_confirmation_is_given_back",
  "alter table confirmation add column is_given_back boolean not null default false",
)

pub const add_spare_is_removed = db.step(
  "add_spare_is_removed",
  "alter table spare add column is_removed boolean not null default false",
)

pub const add_departure_declined_through = db.step(
  "add_departure_declined_through",
  "alter table departure add column declined_through bigint not null default 0",
)
