// The tables. Every statement in the program is checked against them.
import server/db

pub type Migrations {}

// At startup the server runs any of these that it hasn't run before. To change a table, add a step
// at the end, and never edit one that has run.
pub Migrations is db.Schema {
  steps = [
    // Another app has another id, so neither starts on the other's database.
    db.app_id("63043b742b6e1939"),
    db.step(
      "create_account",
      """
        create table account (
          id bigserial primary key,
          name text not null unique,
          role text not null check (role in ('engineer', 'manager', 'official')),
          token_hash bytea unique)
        """,
    ),
    db.step(
      "create_network",
      """
        create table line (id text collate "C" primary key, region text collate "C" not null);
        create table transformer (
          id text collate "C" primary key,
          line text collate "C" not null references line);
        create index transformer_by_line on transformer (line);
        create table town (key text collate "C" primary key, name text collate "C" not null);
        create table street (
          town_key text collate "C" references town,
          key text collate "C",
          name text collate "C" not null,
          primary key (town_key, key));
        create table meter (
          id text collate "C" primary key,
          transformer text collate "C" not null references transformer,
          town_key text collate "C" not null,
          street_key text collate "C" not null,
          foreign key (town_key, street_key) references street);
        create index meter_by_transformer on meter (transformer);
        create index meter_by_street on meter (town_key, street_key)
        """,
    ),
  ]
}
