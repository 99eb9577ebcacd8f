// Which transformer serves each meter, and at what address, on each day.
import error
import json { Json }
import sql { Row }
import time { Date }
import unicode
import server/db { Tx }
import server/http
import server/verbs { Verbs }
import ../access { Employee, Engineer, Turn }
import ../batches { ById, Code, Problems, Saved }
import ../interruptions
import ../joins
import ../places { PlaceName }
import ../queries { Only }
import ./histories { EntryDay, Followed, IdRow, OneEntry, wrongly_ended }

pub fn add_routes(edit router: http.Router<Text>) {
  router.with(batches.limits, group => {
    group.write("POST /meters", (by: Engineer, new: NewMeters) => by.in_turn(new, load_meters))
    group.write(
      "DELETE /meters/:id*",
      (by: Engineer, id: http.WithSlashes) => by.in_turn(id.text, remove_meter),
    )
    group.write(
      "DELETE /meters",
      (by: Engineer, one: ById, _: Only<ById>) => by.in_turn(one.id, remove_meter),
    )
    group.write(
      "DELETE /meter-history",
      (by: Engineer, one: OneEntry, _: Only<OneEntry>) => by.in_turn(one, withdraw_meter_entry),
    )
  })

  router.read("GET /meters/:id*", (by: Employee, id: http.WithSlashes) => show_meter(by, id.text))
  router.read("GET /meters", (by: Employee, one: ById, _: Only<ById>) => show_meter(by, one.id))
  router.read("GET /meter-history", show_meter_history)
}

// ## Loading

// It has either a place, or `retired` and a date.
data NewMeter is Json {
  id: Code,
  from: EntryDay?,
  retired: Bool = false,
  transformer: Code?,
  town: PlaceName?,
  street: PlaceName?,
}

data NewMeters is Json { meters: List<NewMeter> }

// Towns and streets go by `places.key_of`, so that VIA ROMA and Via Roma are one street.
data TownRow is Row { key: Text, name: Text }
data StreetRow is Row { town_key: Text, key: Text, name: Text }

data MeterRow is Row {
  meter: Text,
  from_day: Date?,
  transformer: Text?,
  town_key: Text? = none,
  street_key: Text? = none,
}

fn load_meters(turn: Turn, edit tx: Tx, new: NewMeters) -> Saved {
  claim if succeeds {
    after access.Turn.meters(_) returned _ { interruptions.refresh returned _ }
  }

  claim if succeeds {
    after access.Turn.meter_entries(_) returned _ { interruptions.refresh returned _ }
  }

  claim if succeeds {
    after save_meters returned _ { interruptions.refresh returned _ }
  }

  check_meters(turn, edit tx, new.meters)

  // A meter that moves stops being one transformer's neighbor, and becomes another's.
  moved = meters_moved_by(turn, edit tx, new.meters)
  before = transformers_of(turn, edit tx, moved)
  saved = save_meters(turn, edit tx, new.meters)
  interruptions.refresh(turn, edit tx, before.union(transformers_of(turn, edit tx, moved)))
  Saved { saved }
}

fn check_meters(turn: Turn, edit tx: Tx, meters: [NewMeter]) {
  transformers = batches.known(
    edit tx,
    turn.stored_transformers(),
    meters.filter_map(meter => meter.transformer),
  )
  var placed = still_placed(turn, edit tx, meters.filter(meter => meter.retired))
  for meter in meters {
    if not meter.retired { placed.add(meter.id) }
  }

  var problems = Problems("meters")
  problems.check_unique(meters.map(meter => (meter.id, meter.from)))
  for index, meter in meters {
    place: [(Literal, Bool); 3] = [
      ("transformer", meter.transformer is not none),
      ("town", meter.town is not none),
      ("street", meter.street is not none),
    ]
    for (field, is_given) in place {
      if meter.retired and is_given { problems.add(index, field, "can't be in a retirement") }
      if not meter.retired and not is_given { problems.add(index, field, "is needed") }
    }

    if meter.retired {
      if meter.from is none { problems.add(index, "from", "is needed for a retirement") }
      if not placed.has(meter.id) { problems.add(index, "id", "needs an entry with a place") }
    } else if meter.transformer is some(id) and not transformers.has(id) {
      problems.add(index, "transformer", "hasn't been loaded")
    }
  }

  problems.refuse_if_any()
}

// Returns those of the retirements' meters with a stored place that none of them replaces.
fn still_placed(turn: Turn, edit tx: Tx, retirements: [NewMeter]) -> Set<Text> {
  (ids, days) = (retirements.map(it => it.id), retirements.map(it => it.from))
  Set.of(tx.all<Text>("""
    select distinct meter from (
      select meter, from_day from {turn.stored_entries()}
      where meter = any({ids}) and transformer is not null
      except select * from unnest({ids}::text[], {days}::date[])
    ) kept where meter is not null
    """))
}

// Returns the meters with events whose stays these entries would change, even if they're new.
fn meters_moved_by(turn: Turn, edit tx: Tx, entries: [NewMeter]) -> List<Text> {
  (ids, days) = (entries.map(it => it.id), entries.map(it => it.from))
  transformers = entries.map(it => it.transformer)
  tx.all<Text>("""
    select given.id
    from unnest({ids}::text[], {days}::date[], {transformers}::text[]) given (id, day, transformer)
    where exists (select from {turn.stored_events()} where event.meter = given.id)
    and given.transformer is distinct from (
      select held.transformer from {turn.stored_entries()} held
      where held.meter = given.id and held.since <= coalesce(given.day, '-infinity')
      order by held.since desc limit 1)
    """)
}

// Returns every transformer in these meters' histories.
fn transformers_of(turn: Turn, edit tx: Tx, meters: [Text]) -> Set<Text> {
  Set.of(tx.all<Text>("""
    select distinct transformer from {turn.stored_entries()}
    where meter = any({meters}) and transformer is not null
    """))
}

fn save_meters(turn: Turn, edit tx: Tx, meters: [NewMeter]) -> Int {
  var towns = Map<Text, TownRow>()
  var streets = Map<(Text, Text), StreetRow>()
  var rows = List<MeterRow>()
  for meter in meters {
    var row = MeterRow { meter: meter.id, from_day: meter.from, transformer: meter.transformer }
    if meter.town is some(town) and meter.street is some(street) {
      (town_key, key) = (places.key_of(town), places.key_of(street))
      towns[town_key] = TownRow { key: town_key, name: unicode.trim(town) }
      streets[(town_key, key)] = StreetRow { town_key, key, name: unicode.trim(street) }
      row.town_key = town_key
      row.street_key = key
    }

    rows.push(row)
  }

  _ = tx.insert_all(turn.towns(), towns.values(), "(key) do update set name = excluded.name")
  _ = tx.insert_all(
    turn.streets(),
    streets.values(),
    "(town_key, key) do update set name = excluded.name",
  )
  _ = tx.insert_all(turn.meters(), meters.map(it => IdRow { id: it.id }), "(id) do nothing")
  saved = tx.insert_all(turn.meter_entries(), rows, """
    (meter, since) do update set transformer = excluded.transformer, town_key = excluded.town_key,
      street_key = excluded.street_key
    """)
  link_meter_entries(turn, edit tx, meters.map(it => it.id))
  saved
}

// Ends each of these meters' entries where the next begins.
fn link_meter_entries(turn: Turn, edit tx: Tx, ids: [Text]) {
  entries = turn.meter_entries()
  wrong: sql.Rows<Followed<MeterRow>> = wrongly_ended(entries, "meter", ids)
  tx.execute("""
    insert into {entries} (meter, from_day, transformer, town_key, street_key, until)
    select meter, from_day, transformer, town_key, street_key, next from {wrong} entry
    on conflict (meter, since) do update set until = excluded.until
    """)
}

// ## Showing

// A meter that's out of service has no place.
data MeterToday is Row {
  id: Text,
  transformer: Text?,
  line: Text?,
  region: Text?,
  town: Text?,
  street: Text?,
  in_service: Bool,
}

MeterToday is Json { writes_null = true }

fn show_meter(employee: Employee, id: Str) -> MeterToday {
  customers = joins.customers_of(employee.meter_entries())
  error.found(db.one<MeterToday>("""
    select meter.id, transformer, line, region, town, street, customer.id is not null as in_service
    from {employee.meters()} left join {customers} customer on customer.id = meter.id
      and (now() at time zone 'Europe/Rome')::date between since and until - 1
    where meter.id = {id}
    """))
}

// A retirement has no place.
data MeterEntry is Row {
  id: Text,
  from_day: Date?,
  retired: Bool,
  transformer: Text?,
  town: Text?,
  street: Text?,
}

MeterEntry is Json {
  writes_null = true
  from_day as "from"
}

data MeterHistory is Json { items: List<MeterEntry> }

fn show_meter_history(employee: Employee, one: ById, _: Only<ById>) -> MeterHistory {
  items = db.all<MeterEntry>("""
    select meter as id, from_day, transformer is null as retired, transformer, town.name as town,
      street.name as street
    from {employee.meter_entries()}
    left join {employee.towns()} on town.key = meter_entry.town_key
    left join {employee.streets()} on street.town_key = meter_entry.town_key and street.key = street_key
    where meter = {one.id} order by from_day nulls first
    """)
  if items.is_empty() { fail error.not_found() }
  MeterHistory { items }
}

// ## Withdrawing

fn withdraw_meter_entry(turn: Turn, edit tx: Tx, entry: OneEntry) {
  claim if succeeds {
    after access.Turn.meter_entries(_) returned _ { interruptions.refresh returned _ }
  }

  claim if succeeds {
    after db.Tx.must_change returned _ { interruptions.refresh returned _ }
  }

  affected = transformers_of(turn, edit tx, [entry.id])
  tx.must_change("""
    delete from {turn.meter_entries()}
    where meter = {entry.id} and from_day is not distinct from {entry.from.day}
    """)
  if transformers_of(turn, edit tx, [entry.id]).is_empty() {
    fail error.conflict("a meter needs an entry with a place", code: "entry_needed")
  }

  link_meter_entries(turn, edit tx, [entry.id])
  interruptions.refresh(turn, edit tx, affected)
}

// This is for a meter that was loaded by mistake, and would otherwise lower its areas' averages.
fn remove_meter(turn: Turn, edit tx: Tx, id: Text) {
  if batches.known(edit tx, turn.stored_meters(), [id]).is_empty() { fail error.not_found() }
  if tx.one<Int>("select 1 from {turn.stored_events()} where meter = {id} limit 1") is not none {
    fail error.conflict("that meter has events", code: "has_events")
  }

  tx.must_change("delete from {turn.meters_without_events()} where id = {id}")
}
