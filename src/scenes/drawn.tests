// Drawn changes, whose results are compared with a plain copy of the records.
import json
import random
import tasks
import time
import server/scenarios { TestClient, set_peer }
import ../main { with_server }
import ../world { Question, World }
import ./records { january, meter, off, on }
import ./setup { add_account, load_district, save, set_thresholds }
import ./shown { interruptions_of }

with main

fn send(engineer: TestClient, request: world.Request) {
  reply = engineer.call(request.method, request.path, request.body)
  expect reply.status() == request.status
  if request.reply is some(body) { expect reply.body == body }
}

pub fn expect_interruptions(client: TestClient, model: World, filter: Str = "") {
  listed = interruptions_of(client, "?limit=1000{filter}")
  expected = model.interruptions()
  expect listed.filter(it => not expected.has(it)) == expected.filter(it => not listed.has(it))
  expect listed.size == expected.size
}

test "the saved interruptions follow every load, withdrawal and move" (seed: u64) {
  set_time_limit(5m)

  with_server(() => {
    elena = add_account("elena", "engineer")
    var rng = random.new(seed), model = World()
    for request in model.build(edit rng) { send(elena, request) }
    for _ in 0..40 {
      send(elena, model.change(edit rng))
      expect_interruptions(elena, model)
    }
  })
}

test "the right interruptions are planned, however near to them a work starts or ends" (seed: u64) {
  set_time_limit(5m)

  with_server(() => {
    elena = add_account("elena", "engineer")
    var rng = random.new(seed), model = World()
    for request in model.build(edit rng) { send(elena, request) }
    for _ in 0..3 { send(elena, model.add_outage(edit rng)) }
    for _ in 0..12 {
      send(elena, model.put_work_near_event(edit rng))
      expect_interruptions(elena, model)
    }
  })
}

// The district's outage is in January 2025, and the drawn ones are in March 2026.
test "no change is refused or undone by others, however long they take" (seed: u64) {
  set_time_limit(5m)

  with_server(() => {
    elena = add_account("elena", "engineer")
    var rng = random.new(seed), model = World()
    for request in model.build(edit rng) { send(elena, request) }
    ids = load_district(elena)
    drawn = List.filled_by(60, _ => model.change(edit rng))

    // Only the first meter reports both ends, and many of the others move to its transformer.
    storm = ids.flat_map(id => off(id, "01-10 08:00")) + on("S0", "01-10 08:30")
    moves = ids.first_items(100 + rng.below(100)).map(id => meter(id, "S0"))
    set_peer("sql", :slow(50ms * (2 + rng.below(4))))
    _ = tasks.map_index(3, i => match i {
      0 => save(elena, "events", storm)
      1 => save(elena, "meters", moves)
      else => for request in drawn { send(elena, request) }
    })

    expect_interruptions(elena, model, "&from=2026-03-01")
    district = elena.get("/league/regions?{january}")
    expect district.int_at("total.unplanned.estimated_interruptions") == moves.size - 1
    expect district.int_at("total.unplanned.unresolved") == ids.size - moves.size
  })
}

// Returns a league table's rows, once they've been compared with the model's.
fn checked_rows(
  manager: TestClient,
  model: World,
  asked: Question,
  level: Str,
  storms: Str,
) -> List<world.Row> {
  table = manager.get("/league/{level}?from={asked.from}&to={asked.to}&storms={storms}")
  expect table.json_at("storm_days") == json.encode(model.storm_days(asked))

  rows = json.decode<List<world.Row>>(table.json_at("rows"))
    .sorted_by(row => json.encode(row.area.value))
  expect rows == model.rows(asked, level, storms).sorted_by(row => json.encode(row.area.value))
  rows
}

fn expect_figures(manager: TestClient, model: World, asked: Question, level: Str) {
  all = checked_rows(manager, model, asked, level, "included")
  calm = checked_rows(manager, model, asked, level, "excluded")
  stormy = checked_rows(manager, model, asked, level, "only")
  for i, row in all {
    expect calm[i].customers == row.customers and stormy[i].customers == row.customers
    for j, number in row.numbers() {
      expect calm[i].numbers()[j] + stormy[i].numbers()[j] == number
    }
  }

  days = manager.get("/days?from={asked.from}&to={asked.to}")
  expect days.int_at("days.size") == model.days(asked).size
  for i, (day, tally) in model.days(asked) {
    expect days.text_at("days.{i}.day") == "{day}"
    expect days.json_at("days.{i}.is_storm") == "{model.storm_days(asked).has(day)}"
    expect json.decode<world.Tally>(days.json_at("days.{i}.unplanned")) == tally
  }
}

test "each manager's figures match the records, and storm days and other days add up to all" (
  seed: u64,
) {
  set_time_limit(5m)

  with_server(() => {
    elena = add_account("elena", "engineer")
    managers = [add_account("marco", "manager"), add_account("maria", "manager")]
    var rng = random.new(seed), model = World()
    for request in model.build(edit rng) { send(elena, request) }
    for level in ["transformers", "lines", "regions", "streets", "towns"] {
      for _ in 0..8 { send(elena, model.change(edit rng)) }

      // Both set their thresholds before either asks.
      questions = managers.map(manager => {
        asked = model.draw_question(edit rng)
        own = json.object()
          .put("storm_minutes_per_customer", asked.storm_over)
          .put("ignore_up_to_minutes", asked.ignore_up_to)
        set_thresholds(manager, own.finish())
        asked
      })

      for i, manager in managers { expect_figures(manager, model, questions[i], level) }
    }

    year = world.whole_year()
    for row in model.rows(year, "towns", "included") {
      town = row.area.value.town else panic("it's a town's row")
      shown = add_account(town, "official", town).get("/town-totals?from={year.from}&to={year.to}")
      expect json.decode<world.Row>(shown.body) == row
    }
  })
}

// This asks the model for changes alone, so it doesn't share the model's idea of who is where.
test "a dated entry never changes who an area's customers were on an earlier day" (seed: u64) {
  set_time_limit(5m)

  with_server(() => {
    elena = add_account("elena", "engineer")
    var rng = random.new(seed), model = World()
    for request in model.build(edit rng) { send(elena, request) }
    for _ in 0..10 {
      (day, request) = model.put_dated_entry(edit rng)
      before = customers_before(elena, day)
      send(elena, request)
      expect customers_before(elena, day) == before
    }
  })
}

fn customers_before(client: TestClient, day: time.Date) -> List<Text> {
  last = day.plus_days(-1) else panic("it's in 2026")
  ["transformers", "streets"].map(
    level => client.get("/league/{level}?from=2026-03-01&to={last}").json_at("rows")
  )
}
