// The tables. Every statement in the program is checked against them.
import server/db

pub type Migrations {}

// At startup the server runs any of these that it hasn't run before. To change a table, add a step
// at the end, and never edit one that has run.
pub Migrations is db.Schema {
  steps = [
    // Another app has another id, so neither starts on the other's database.
    db.app_id("63043b742b6e1939"),
    db.step(
      "create_account",
      """
        create table account (
          id bigserial primary key,
          name text not null unique,
          role text not null check (role in ('engineer', 'manager', 'official')),
          token_hash bytea unique)
        """,
    ),
    db.step(
      "create_network",
      """
        create table line (id text collate "C" primary key, region text collate "C" not null);
        create table transformer (
          id text collate "C" primary key,
          line text collate "C" not null references line);
        create index transformer_by_line on transformer (line);
        create table town (key text collate "C" primary key, name text collate "C" not null);
        create table street (
          town_key text collate "C" references town,
          key text collate "C",
          name text collate "C" not null,
          primary key (town_key, key));
        create table meter (
          id text collate "C" primary key,
          transformer text collate "C" not null references transformer,
          town_key text collate "C" not null,
          street_key text collate "C" not null,
          foreign key (town_key, street_key) references street);
        create index meter_by_transformer on meter (transformer);
        create index meter_by_street on meter (town_key, street_key)
        """,
    ),
    db.step(
      "create_event",
      """
        create table event (
          meter text collate "C" references meter,
          at timestamptz,
          kind text check (kind in ('off', 'on')),
          primary key (meter, at, kind))
        """,
    ),
    // An interruption is dated by its start, or by its end if the start is unknown.
    db.step(
      "create_interruption",
      """
        create table interruption (
          id bigserial primary key,
          meter text collate "C" not null references meter,
          started_at timestamptz,
          ended_at timestamptz,
          start_estimated_from text,
          end_estimated_from text,
          minutes numeric(14, 2),
          dated_at timestamptz not null generated always as (coalesce(started_at, ended_at)) stored,
          day date not null generated always as (
            (coalesce(started_at, ended_at) at time zone 'Europe/Rome')::date) stored,
          status text not null generated always as (
            case when minutes is null then 'unresolved'
              when start_estimated_from is null and end_estimated_from is null then 'measured'
              else 'estimated' end) stored,
          check (started_at < ended_at),
          check ((minutes is null) = (started_at is null or ended_at is null)));
        create index interruption_by_meter on interruption (meter, day);
        create index interruption_by_day on interruption (day, dated_at, id)
        """,
    ),
    db.step(
      "create_planned_work",
      """
        create table planned_work (
          id text collate "C" primary key,
          line text collate "C" references line,
          transformer text collate "C" references transformer,
          starts_at timestamptz not null,
          ends_at timestamptz not null,
          check ((line is null) <> (transformer is null)),
          check (starts_at < ends_at));
        create index planned_work_by_line on planned_work (line, ends_at, starts_at);
        create index planned_work_by_transformer on planned_work (transformer, ends_at, starts_at)
        """,
    ),
    db.step(
      "create_threshold",
      """
        create table threshold (
          account_id bigint primary key references account on delete cascade,
          storm_minutes_per_customer numeric check (storm_minutes_per_customer >= 0),
          ignore_up_to_minutes numeric check (ignore_up_to_minutes >= 0))
        """,
    ),
    db.step(
      "add_account_town",
      """
        alter table account
          add column town_key text collate "C" references town,
          add check ((role = 'official') = (town_key is not null))
        """,
    ),
    // A step that comes with new rules for interruptions lists every transformer here, for
    // `interruptions.catch_up`, and keeps older builds from starting.
    db.step(
      "create_outdated",
      """
        create table outdated (transformer text collate "C" primary key references transformer)
        """,
    ),
    // The check is `not valid` because the rows that break it are only replaced after this has run.
    db.step(
      "split_long_pairs",
      """
        insert into outdated select id from transformer;
        alter table interruption add constraint measured_within_14_days
          check (status <> 'measured' or ended_at - started_at <= interval '336 hours') not valid
        """,
    ).block_rollback(),
    // An entry holds on the days from `since` to just before `until`, which is the next entry's
    // `since`. One with no place is a retirement. Undated entries give the same interruptions as
    // the records that they're made from, so no transformer is outdated.
    db.step(
      "create_entries",
      """
        create table transformer_entry (
          transformer text collate "C" references transformer,
          from_day date,
          since date generated always as (coalesce(from_day, '-infinity')) stored,
          until date not null default 'infinity',
          line text collate "C" not null references line,
          primary key (transformer, since),
          check (since < until));
        insert into transformer_entry (transformer, line) select id, line from transformer;
        create index transformer_entry_by_line on transformer_entry (line);
        alter table transformer drop column line;
        create table meter_entry (
          meter text collate "C",
          from_day date,
          since date generated always as (coalesce(from_day, '-infinity')) stored,
          until date not null default 'infinity',
          transformer text collate "C",
          town_key text collate "C",
          street_key text collate "C",
          primary key (meter, since),
          check (since < until),
          check (num_nulls(transformer, town_key, street_key) in (0, 3)),
          check (transformer is not null or from_day is not null));
        insert into meter_entry (meter, transformer, town_key, street_key)
          select id, transformer, town_key, street_key from meter;
        alter table meter_entry
          add foreign key (meter) references meter on delete cascade,
          add foreign key (transformer) references transformer,
          add foreign key (town_key, street_key) references street;
        create index meter_entry_by_transformer on meter_entry (transformer);
        create index meter_entry_by_street on meter_entry (town_key, street_key);
        alter table meter drop column transformer, drop column town_key, drop column street_key;
        analyze transformer_entry, meter_entry
        """,
    ).block_rollback(),
    // An event may come before its meter. An older build wouldn't count it when the meter is
    // loaded.
    db.step("keep_unknown_meters_events", "alter table event drop constraint event_meter_fkey")
      .block_rollback(),
    // This gives the saved keys of towns and streets the form that `places.key_of` does. Where
    // several become one, any of their names is kept. An older build would save the old forms
    // again.
    db.step(
      "merge_spellings",
      """
        create function merged(key text) returns text language sql immutable
          return regexp_replace(replace(key, '’', ''''), '  +', ' ', 'g');
        insert into town select merged(key), name from town where key <> merged(key)
          on conflict do nothing;
        insert into street select merged(town_key), merged(key), name from street
          where (town_key, key) <> (merged(town_key), merged(key)) on conflict do nothing;
        update meter_entry set town_key = merged(town_key), street_key = merged(street_key)
          where (town_key, street_key) <> (merged(town_key), merged(street_key));
        update account set town_key = merged(town_key) where town_key <> merged(town_key);
        delete from street where (town_key, key) <> (merged(town_key), merged(key));
        delete from town where key <> merged(key);
        drop function merged
        """,
    ).block_rollback(),
  ]
}
