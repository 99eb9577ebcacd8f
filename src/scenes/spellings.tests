// Spellings of towns and streets, in loads and in what an older build saved.
import random
import sql
import unicode
import server/scenarios { TestClient }
import ../main { upgrade, with_older_database, with_server }
import ./records { event, line, meter, off, on, period, transformer }
import ./setup { add_account, load_one_hour, load_three_meters, save, with_token }
import ./shown { figures, rows_of, standings }

with main

const aquilas: [Str] = ["L'Aquila", "L’Aquila"]

// Only one of the four lost power, for an hour.
const one_in_four: Str = "4/40/4.0000 60.00 15.0000"

fn expect_one_row(client: TestClient, level: Str, filter: Str = "") {
  table = client.get("/league/{level}?{period()}{filter}")
  expect table.int_at("row_count") == 1 and figures(table, "rows.0.") == one_in_four
}

test "a street is one street, whichever apostrophes and however many spaces it has" {
  with_server(() => {
    elena = load_one_hour([
      meter("A", "T1", "L'Aquila", "Via dell'Olmo"),
      meter("B", "T1", "L’Aquila", "Via dell'Olmo"),
      meter("C", "T1", "L'Aquila", "Via dell’Olmo"),
      meter("D", "T1", "L'Aquila", "Via  dell'Olmo"),
    ])
    expect_one_row(elena, "streets")
    expect rows_of(elena, "street") == ["Via  dell'Olmo {one_in_four}"]
    for town in aquilas {
      expect_one_row(elena, "towns", "&town={town.percent_encode()}")
      totals = add_account(town, "official", town).get("/town-totals?{period()}")
      expect totals.text_at("town") == "L'Aquila" and figures(totals) == one_in_four
    }

    save(elena, "meters", [meter("E", "T1", "Forlì"), meter("F", "T1", "Forli")])
    expect rows_of(elena, "town").size == 3
  })
}

test "a no-break space has to match exactly, and so does the case of a region or a line" {
  with_server(() => {
    elena = load_three_meters()
    save(elena, "meters", [meter("B", "T1", street: "Via\u{a0}Roma")])
    expect standings(elena, "/league/streets?{period()}", "street")
      == "1 Via Roma 0.00, 1 Via\u{a0}Roma 0.00"
    expect rows_of(elena, "street")
      == ["Via Roma 2/20/2.0000 0.00 0.0000", "Via\u{a0}Roma 1/10/1.0000 0.00 0.0000"]
    for (filter, rows) in [("region=umbria", 0), ("line=l1", 0), ("town=todi&line=L1", 1)] {
      expect elena.get("/league/lines?{period()}&{filter}").int_at("rows.size") == rows
    }
  })
}

// ## An older build's spellings

const one_transformer: Sql = """
  insert into line values ('L1', 'Umbria');
  insert into transformer values ('T1');
  insert into transformer_entry (transformer, line) values ('T1', 'L1')
  """

// These are the rows that the build before spellings were matched saved for one street.
const respelled_rows: Sql = """
  insert into town values ('l''aquila', 'L''Aquila'), ('l’aquila', 'L’Aquila');
  insert into street values
    ('l''aquila', 'via dell''olmo', 'Via dell''Olmo'), ('l’aquila', 'via dell''olmo', 'Via dell''Olmo'),
    ('l''aquila', 'via dell’olmo', 'Via dell’Olmo'), ('l''aquila', 'via  dell''olmo', 'Via  dell''Olmo');
  insert into meter values ('A'), ('B'), ('C'), ('D');
  insert into meter_entry (meter, transformer, town_key, street_key) values
    ('A', 'T1', 'l''aquila', 'via dell''olmo'), ('B', 'T1', 'l’aquila', 'via dell''olmo'),
    ('C', 'T1', 'l''aquila', 'via dell’olmo'), ('D', 'T1', 'l''aquila', 'via  dell''olmo');
  insert into event values ('A', '2025-01-03 09:00Z', 'off'), ('A', '2025-01-03 10:00Z', 'on');
  insert into interruption (meter, started_at, ended_at, minutes)
    values ('A', '2025-01-03 09:00Z', '2025-01-03 10:00Z', 60)
  """

// Returns a statement that adds an official whose token is `token_of(name)`.
fn older_official(name: Str, town_key: Str) -> Sql {
  """
    insert into account (name, role, token_hash, town_key)
    values ({name}, 'official', sha256(convert_to({token_of(name)}, 'UTF8')), {town_key})
    """
}

fn token_of(name: Str) -> Text { name.pad_start(64, '0') }

test "an older build's spellings become one street, and its officials see the whole town" {
  inserts = [
    one_transformer,
    respelled_rows,
    older_official("a", "l'aquila"),
    older_official("b", "l’aquila"),
  ]
  with_older_database(:before_spellings, inserts, () => {
    upgrade()
    expect_one_row(add_account("elena", "engineer"), "streets")
    for name in ["a", "b"] {
      expect figures(with_token(name, token_of(name)).get("/town-totals?{period()}")) == one_in_four
    }
  })
}

// ## Drawn spellings

// No two of these are the same name.
const place_names: [Str] = [
  "Sant'Eusanio d'Ò", "Sant'Eusanio d'O", "Sant' Eusanio d'O", "Sant Eusanio d O", "SantEusaniod'O",
]

// A town and a street, as positions in `place_names`, and as someone spelled them.
data Address { place: (Int, Int), town: Text, street: Text }

fn respell(edit rng: random.Rng, name: Str) -> Text {
  spelled = name.char_list().map(c => match c {
    '\'' => "{["'", "’"][rng.below(2)]}"
    ' ' => " ".repeat(1 + rng.below(3))
    else => "{c}"
  })

  if rng.below(2) == 0 { spelled.join("") } else { spelled.join("").upper_ascii() }
}

fn draw_address(edit rng: random.Rng) -> Address {
  place = (rng.below(3), rng.below(place_names.size))
  Address {
    place,
    town: respell(edit rng, place_names[place.0]),
    street: respell(edit rng, place_names[place.1]),
  }
}

// Returns what the older build saved for a meter, which has a second entry from the 6th, and its
// official.
fn older_customer(id: Str, address: Address) -> List<Sql> {
  (town, street) = (unicode.name_key(address.town), unicode.name_key(address.street))
  [
    "insert into town values ({town}, {address.town}) on conflict do nothing",
    "insert into street values ({town}, {street}, {address.street}) on conflict do nothing",
    "insert into meter values ({id})",
    """
      insert into meter_entry (meter, from_day, until, transformer, town_key, street_key) values
        ({id}, null, '2025-01-06', 'T1', {town}, {street}),
        ({id}, '2025-01-06', 'infinity', 'T1', {town}, {street})
      """,
    older_official(id, town),
  ]
}

// There's a row for each place, with one of its spellings, and all of its customers.
fn expect_places(client: TestClient, addresses: [Address]) {
  table = client.get("/league/streets?{period()}")
  expect table.int_at("row_count") == Set.of(addresses.map(it => it.place)).size
  for i in 0..table.int_at("row_count") {
    town = addresses.first_where(it => it.town == table.text_at("rows.{i}.town"))?.place.0
    street = addresses.first_where(it => it.street == table.text_at("rows.{i}.street"))?.place.1
    expect table.int_at("rows.{i}.customer_days")
      == 10 * addresses.count(it => town == it.place.0 and street == it.place.1)
  }
}

test "a place has all of its customers, however it's spelled and whichever build loaded them" (
  seed: u64,
) {
  set_time_limit(5m)

  var rng = random.new(seed)
  addresses = List.filled_by(24, _ => draw_address(edit rng))
  stored = rng.below(addresses.size + 1)
  var inserts: List<Sql> = [one_transformer]
  for i, address in addresses[..stored] { inserts.append(older_customer("{i + 10}", address)) }

  with_older_database(:before_spellings, inserts, () => {
    upgrade()
    elena = add_account("elena", "engineer")
    expect_places(elena, addresses[..stored])

    for i in stored..addresses.size {
      save(elena, "meters", [meter("{i + 10}", "T1", addresses[i].town, addresses[i].street)])
    }

    expect_places(elena, addresses)
    for i, address in addresses {
      (id, town) = ("{i + 10}", respell(edit rng, place_names[address.place.0]))
      official = if i < stored {
        with_token(id, token_of(id))
      } else {
        add_account(id, "official", town)
      }

      customers = addresses.count(it => it.place.0 == address.place.0)
      expect official.get("/town-totals?{period()}").int_at("customers") == customers
      expect elena.get("/league/towns?{period()}&town={town.percent_encode()}")
          .int_at("total.customers")
        == customers
    }
  })
}
