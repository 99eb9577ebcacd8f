// These tests run the real server beside an empty database, on a simulated network and clock.
import random
import sql
import tasks
import unicode
import server/db { Schema }
import server/scenarios {
  Reply, TestClient, anonymous, as_user, becomes_true, kill, move_clock, set_peer, start, wait,
}
import server/test_db
import ./scenes/drawn { expect_interruptions }
import ./scenes/history { expect_move, expect_no_move }
import ./scenes/records {
  dated, event, from_the, in_corso, january, line, march_work, meter, off, on, outage, period,
  retirement, transformer, work,
}
import ./scenes/setup {
  add_account, admin, load, load_district, load_january, load_network, load_one_hour,
  load_two_lines, manager_with, save, set_thresholds, with_token,
}
import ./scenes/shown {
  figures, interruptions_of, planned_meters, problems_of, rows_of, standings, summaries, year_of,
}
import ./world { Question, World }

with main

pub fn with_server(scene: fn()) { test_db.run(main, database.Migrations.steps, scene) }

// The builds whose databases are tried, each with the number of migrations that it had.
pub table OlderBuild | migrations: Int {
  before_14_day_rule | 8
  before_entries     | 10
  before_spellings   | 12
}

// The database is as that build left it, with these rows. The server isn't started.
pub fn with_older_database(build: OlderBuild, inserts: [Sql], scene: fn()) {
  steps = database.Migrations.steps[..build.migrations]
  test_db.run(main, steps, autostart: false, inserts: inserts, scene)
}

// Starts the server, and returns as soon as it answers.
pub fn upgrade() {
  start([])
  expect becomes_true(5m, () => anonymous().get("/healthz").end is :status(200))
}

// ## Spellings of towns and streets

const aquilas: [Str] = ["L'Aquila", "L’Aquila"]

// Only one of the four lost power, for an hour.
const one_in_four: Str = "4/40/4.0000 60.00 15.0000"

fn expect_one_row(client: TestClient, level: Str, filter: Str = "") {
  table = client.get("/league/{level}?{period()}{filter}")
  expect table.int_at("row_count") == 1 and figures(table, "rows.0.") == one_in_four
}

test "a street is one street, whichever apostrophes and however many spaces it has" {
  with_server(() => {
    elena = load_one_hour([
      meter("A", "T1", "L'Aquila", "Via dell'Olmo"),
      meter("B", "T1", "L’Aquila", "Via dell'Olmo"),
      meter("C", "T1", "L'Aquila", "Via dell’Olmo"),
      meter("D", "T1", "L'Aquila", "Via  dell'Olmo"),
    ])
    expect_one_row(elena, "streets")
    expect rows_of(elena, "street") == ["Via  dell'Olmo {one_in_four}"]
    for town in aquilas {
      expect_one_row(elena, "towns", "&town={town.percent_encode()}")
      totals = add_account(town, "official", town).get("/town-totals?{period()}")
      expect totals.text_at("town") == "L'Aquila" and figures(totals) == one_in_four
    }

    save(elena, "meters", [meter("E", "T1", "Forlì"), meter("F", "T1", "Forli")])
    expect rows_of(elena, "town").size == 3
  })
}

// ## A database that an older build filled

const one_street: Sql = """
  insert into town values ('todi', 'Todi');
  insert into street values ('todi', 'via roma', 'Via Roma')
  """

// These are the rows that the build before the 14-day rule saved. Each letter has a transformer and
// a line. On d, none is over 14 days, but the long pairs of d3 and d4 kept d1's from being split.
const older_rows: Sql = """
  insert into line select id, 'Umbria' from unnest(array['a', 'b', 'c', 'd']) id;
  insert into transformer select id, id from line;
  insert into meter select id || n, id, 'todi', 'via roma' from transformer, generate_series(1, 6) n;
  insert into planned_work values ('W1', null, 'c', '2025-03-04 08:00Z', '2025-03-04 12:00Z');
  insert into interruption
    (meter, started_at, ended_at, start_estimated_from, end_estimated_from, minutes)
  values
    ('a1', '2025-01-10 09:00:00Z', '2025-06-10 09:30Z', null, null, 217470),
    ('a2', '2025-01-10 09:00:00Z', '2025-06-10 09:30Z', null, 'a1', 217470),
    ('b1', '2025-01-10 09:00:00Z', '2025-06-10 09:30Z', null, null, 217470),
    ('b2', '2025-01-10 09:00:00Z', '2025-01-10 09:40Z', null, null, 40),
    ('c1', '2025-03-04 07:59:58Z', '2025-03-04 12:00Z', null, null, 240.03),
    ('c2', '2025-03-04 07:55:00Z', '2025-03-04 12:00Z', null, null, 245),
    ('c3', '2025-03-04 07:54:59Z', '2025-03-04 12:00Z', null, null, 245.02),
    ('c4', '2025-03-04 07:56:00Z', '2025-03-04 08:00Z', null, null, 4),
    ('c5', '2025-03-04 12:00:00Z', '2025-03-04 12:10Z', null, null, 10),
    ('c6', '2025-03-04 11:00:00Z', '2025-03-04 15:00Z', null, null, 240),
    ('d1', '2025-01-10 09:00:00Z', '2025-01-14 09:30Z', null, null, 5790),
    ('d2', '2025-01-10 09:00:00Z', '2025-01-10 09:40Z', null, null, 40),
    ('d2', '2025-01-14 09:00:00Z', '2025-01-14 09:30Z', null, null, 30),
    ('d2', '2025-06-10 09:00:00Z', '2025-06-10 09:30Z', null, null, 30),
    ('d3', '2025-01-10 09:00:00Z', '2025-01-10 09:40Z', null, 'd2', 40),
    ('d3', '2025-06-10 09:00:00Z', '2025-06-10 09:30Z', 'd2', null, 30),
    ('d4', '2025-01-10 09:00:00Z', '2025-01-10 09:40Z', null, 'd2', 40),
    ('d4', '2025-06-10 09:00:00Z', '2025-06-10 09:30Z', 'd2', null, 30);
  insert into event
    select meter, started_at, 'off' from interruption where start_estimated_from is null
    union select meter, ended_at, 'on' from interruption where end_estimated_from is null
  """

test "the first reports on an older build's database follow today's rules" {
  with_older_database(:before_14_day_rule, [one_street, older_rows], () => {
    upgrade()
    elena = add_account("elena", "engineer")
    expect year_of(elena, "&line=a") == "0 0.00 0 0.00 3"
    expect year_of(elena, "&line=b") == "2 80.00 1 40.00 1"
    expect year_of(elena, "&line=c") == "3 259.02 0 0.00 0"
    expect planned_meters(elena) == "c1 c2 c6"
    expect summaries(elena, "?meter=d1") == ["d1 01-10 40.00 from d2", "d1 01-14 30.00 from d2"]
  })
}

// What was saved is from before the last few outages, so it's wrong in all kinds of ways.
test "whatever an older build saved, the first report is what the records imply" (seed: u64) {
  set_time_limit(5m)

  var rng = random.new(seed), model = World(has_dates: false)
  _ = model.build(edit rng)
  for _ in 0..20 { _ = model.change(edit rng) }
  saved = model.interruptions()
  for _ in 0..4 { _ = model.add_outage(edit rng) }

  with_older_database(:before_14_day_rule, model.inserts(saved), () => {
    upgrade()
    expect_interruptions(add_account("elena", "engineer"), model)
  })
}

// These are the rows that the build before entries saved for `events_around_a_move`.
const undated_rows: Sql = """
  insert into town values ('narni', 'Narni');
  insert into street values ('narni', 'corso', 'Corso');
  insert into line values ('L1', 'Umbria'), ('L2', 'Umbria');
  insert into transformer values ('T1', 'L1'), ('T2', 'L2');
  insert into meter values ('A', 'T1', 'todi', 'via roma'), ('B', 'T1', 'todi', 'via roma'),
    ('C', 'T2', 'narni', 'corso'), ('D', 'T2', 'narni', 'corso');
  insert into interruption (meter, started_at, ended_at, end_estimated_from, minutes) values
    ('A', '2025-01-03 09:00Z', '2025-01-03 10:00Z', null, 60),
    ('B', '2025-01-03 09:00Z', '2025-01-03 10:00Z', 'A', 60),
    ('A', '2025-01-08 09:00Z', '2025-01-08 09:30Z', null, 30),
    ('B', '2025-01-08 09:00Z', '2025-01-08 09:30Z', 'A', 30),
    ('C', '2025-01-08 09:00Z', null, null, null);
  insert into event select meter, started_at, 'off' from interruption
    union select meter, ended_at, 'on' from interruption where meter = 'A'
  """

test "an older build's records become undated entries, with the same figures" {
  with_older_database(:before_entries, [one_street, undated_rows], () => {
    upgrade()
    elena = add_account("elena", "engineer")
    expect_no_move(elena)
    save(elena, "meters", [from_the(6, meter("A", "T2"))])
    expect_move(elena)
  })
}

// These are the rows that the build before spellings were matched saved for one street.
const respelled_rows: Sql = """
  insert into town values ('l''aquila', 'L''Aquila'), ('l’aquila', 'L’Aquila');
  insert into street values
    ('l''aquila', 'via dell''olmo', 'Via dell''Olmo'), ('l’aquila', 'via dell''olmo', 'Via dell''Olmo'),
    ('l''aquila', 'via dell’olmo', 'Via dell’Olmo'), ('l''aquila', 'via  dell''olmo', 'Via  dell''Olmo');
  insert into meter values ('A'), ('B'), ('C'), ('D');
  insert into meter_entry (meter, transformer, town_key, street_key) values
    ('A', 'T1', 'l''aquila', 'via dell''olmo'), ('B', 'T1', 'l’aquila', 'via dell''olmo'),
    ('C', 'T1', 'l''aquila', 'via dell’olmo'), ('D', 'T1', 'l''aquila', 'via  dell''olmo');
  insert into event values ('A', '2025-01-03 09:00Z', 'off'), ('A', '2025-01-03 10:00Z', 'on');
  insert into interruption (meter, started_at, ended_at, minutes)
    values ('A', '2025-01-03 09:00Z', '2025-01-03 10:00Z', 60)
  """

// Returns a statement that adds an official whose token is `token_of(name)`.
fn older_official(name: Str, town_key: Str) -> Sql {
  """
    insert into account (name, role, token_hash, town_key)
    values ({name}, 'official', sha256(convert_to({token_of(name)}, 'UTF8')), {town_key})
    """
}

fn token_of(name: Str) -> Text { name.pad_start(64, '0') }

test "an older build's spellings become one street, and its officials see the whole town" {
  inserts = [
    one_transformer,
    respelled_rows,
    older_official("a", "l'aquila"),
    older_official("b", "l’aquila"),
  ]
  with_older_database(:before_spellings, inserts, () => {
    upgrade()
    expect_one_row(add_account("elena", "engineer"), "streets")
    for name in ["a", "b"] {
      expect figures(with_token(name, token_of(name)).get("/town-totals?{period()}")) == one_in_four
    }
  })
}

// No two of these are the same name.
const place_names: [Str] = [
  "Sant'Eusanio d'Ò", "Sant'Eusanio d'O", "Sant' Eusanio d'O", "Sant Eusanio d O", "SantEusaniod'O",
]

// A town and a street, as positions in `place_names`, and as someone spelled them.
data Address { place: (Int, Int), town: Text, street: Text }

fn respell(edit rng: random.Rng, name: Str) -> Text {
  spelled = name.char_list().map(c => match c {
    '\'' => "{["'", "’"][rng.below(2)]}"
    ' ' => " ".repeat(1 + rng.below(3))
    else => "{c}"
  })

  if rng.below(2) == 0 { spelled.join("") } else { spelled.join("").upper_ascii() }
}

fn draw_address(edit rng: random.Rng) -> Address {
  place = (rng.below(3), rng.below(place_names.size))
  Address {
    place,
    town: respell(edit rng, place_names[place.0]),
    street: respell(edit rng, place_names[place.1]),
  }
}

// Returns what the older build saved for a meter, which has a second entry from the 6th, and its
// official.
fn older_customer(id: Str, address: Address) -> List<Sql> {
  (town, street) = (unicode.name_key(address.town), unicode.name_key(address.street))
  [
    "insert into town values ({town}, {address.town}) on conflict do nothing",
    "insert into street values ({town}, {street}, {address.street}) on conflict do nothing",
    "insert into meter values ({id})",
    """
      insert into meter_entry (meter, from_day, until, transformer, town_key, street_key) values
        ({id}, null, '2025-01-06', 'T1', {town}, {street}),
        ({id}, '2025-01-06', 'infinity', 'T1', {town}, {street})
      """,
    older_official(id, town),
  ]
}

const one_transformer: Sql = """
  insert into line values ('L1', 'Umbria');
  insert into transformer values ('T1');
  insert into transformer_entry (transformer, line) values ('T1', 'L1')
  """

// There's a row for each place, with one of its spellings, and all of its customers.
fn expect_places(client: TestClient, addresses: [Address]) {
  table = client.get("/league/streets?{period()}")
  expect table.int_at("row_count") == Set.of(addresses.map(it => it.place)).size
  for i in 0..table.int_at("row_count") {
    town = addresses.first_where(it => it.town == table.text_at("rows.{i}.town"))?.place.0
    street = addresses.first_where(it => it.street == table.text_at("rows.{i}.street"))?.place.1
    expect table.int_at("rows.{i}.customer_days")
      == 10 * addresses.count(it => town == it.place.0 and street == it.place.1)
  }
}

test "a place has all of its customers, however it's spelled and whichever build loaded them" (
  seed: u64,
) {
  set_time_limit(5m)

  var rng = random.new(seed)
  addresses = List.filled_by(24, _ => draw_address(edit rng))
  stored = rng.below(addresses.size + 1)
  var inserts: List<Sql> = [one_transformer]
  for i, address in addresses[..stored] { inserts.append(older_customer("{i + 10}", address)) }

  with_older_database(:before_spellings, inserts, () => {
    upgrade()
    elena = add_account("elena", "engineer")
    expect_places(elena, addresses[..stored])

    for i in stored..addresses.size {
      save(elena, "meters", [meter("{i + 10}", "T1", addresses[i].town, addresses[i].street)])
    }

    expect_places(elena, addresses)
    for i, address in addresses {
      (id, town) = ("{i + 10}", respell(edit rng, place_names[address.place.0]))
      official = if i < stored {
        with_token(id, token_of(id))
      } else {
        add_account(id, "official", town)
      }

      customers = addresses.count(it => it.place.0 == address.place.0)
      expect official.get("/town-totals?{period()}").int_at("customers") == customers
      expect elena.get("/league/towns?{period()}&town={town.percent_encode()}")
          .int_at("total.customers")
        == customers
    }
  })
}

// Each of these transformers has one meter, with an outage of months.
const older_district: Sql = """
  insert into line values ('L1', 'Umbria');
  insert into transformer select n, 'L1' from generate_series(1, 45) n;
  insert into meter select id, id, 'todi', 'via roma' from transformer;
  insert into event select id, timestamptz '2025-01-10 09:00Z', 'off' from meter;
  insert into event select id, timestamptz '2025-06-10 09:30Z', 'on' from meter;
  insert into interruption (meter, started_at, ended_at, minutes)
    select id, '2025-01-10 09:00Z', '2025-06-10 09:30Z', 217470 from meter
  """

// The slow database makes an upgrade take seconds, as a large one does.
test "an upgrade that's cut short is finished before the first report" {
  set_time_limit(5m)

  killed_after = 1s * each(0..12)
  with_older_database(:before_14_day_rule, [one_street, older_district], () => {
    set_peer("sql", :slow(100ms))
    start([])
    wait(killed_after)
    kill()

    upgrade()
    expect year_of(add_account("elena", "engineer")) == "0 0.00 0 0.00 90"
  })
}
