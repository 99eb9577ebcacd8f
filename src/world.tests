// A plain copy of the utility's records, to compare the server with. It draws its own changes, in
// the days around the start of summer time in 2026, and mostly near midnight.
import format { Flat }
import json { Json }
import random { Rng }
import sql
import time { Date }
import ./league { Average }
import ./pairing { Event, Kind }
import ./plain
import ./reconstruction { Minutes }
import ./stays { Entry }
import ./totals { Area }

data Line is Json { id: Text, region: Text }
data Transformer is Json { id: Text, from: Date?, line: Text }

data Meter is Json {
  id: Text,
  from: Date?,
  retired: Bool = false,
  transformer: Text? = none,
  town: Text? = none,
  street: Text? = none,
}

data Reading is Json { meter: Text, at: Moment, kind: Kind }
data Work is Json { id: Text, line: Text?, transformer: Text?, starts_at: Moment, ends_at: Moment }

pub type World {
  has_dates: Bool,
  lines: Map<Text, Line> = Map(),
  transformers: Map<(Text, Date?), Transformer> = Map(),
  meters: Map<(Text, Date?), Meter> = Map(),
  readings: Set<Reading> = Set(),
  works: Map<Text, Work> = Map(),
}

// One without dates has only the records that an older build could have stored.
pub fn World.new(has_dates: Bool = true) -> World { World { has_dates } }

fn World.loaded_meters(self) -> List<Text> { Set.of(@meters.map((_, it) => it.id)).keys() }

fn first_day(from: Date?) -> Int {
  if from is some(day) { day.day_number() } else { Int.min_value() }
}

// Returns all of the meter's names on that day, or none if it's out of service.
fn World.place_on(self, id: Str, day: Date) -> Area? {
  entries = @meters.values().filter(it => it.id == id and first_day(it.from) <= day.day_number())
  meter = try entries.max_by(it => first_day(it.from))
  transformer = try meter.transformer
  feeds = @transformers.values()
    .filter(it => it.id == transformer and first_day(it.from) <= day.day_number())
  feed = feeds.max_by(it => first_day(it.from)) else panic("it has an undated entry")
  Area {
    region: @lines[feed.line].region,
    line: feed.line,
    transformer,
    town: meter.town,
    street: meter.street,
  }
}

fn World.places_on(self, day: Date) -> List<Area> { meter_ids.filter_map(id => @place_on(id, day)) }

// ## Changes

// An engineer's request, and the status that it should get. A load of events has its reply too.
pub data Request { method: Text, path: Text, body: Text = "", status: Int, reply: Text? = none }

fn load(list: Str, records: Str, status: Int = 200) -> Request {
  Request {
    method: "POST",
    path: "/{list.replace("_", "-")}",
    body: "\{\"{list}\":{records}}",
    status,
  }
}

fn delete(path: Str, status: Int) -> Request { Request { method: "DELETE", path, status } }

const line_ids: List<Text> = ["L1", "L2", "L3"]
const transformer_ids: List<Text> = ["T1", "T2", "T3"]
const meter_ids: List<Text> = ["m1", "m2", "m3", "m4", "m5", "m6", "m7", "m8", "m9", "m10"]

fn pick(edit rng: Rng, choices: [Text]) -> Text { choices[rng.below(choices.size)] }

fn undated(id: Text) -> (Text, Date?) { (id, none) }

fn utc(text: Str) -> Moment { time.parse("2026-{text}:00Z") else panic("it's a time") }

fn draw_time(edit rng: Rng) -> Moment {
  utc("03-27 21:55") + 24h * rng.below(4) + 1h * rng.below(2) + 5m * rng.below(2)
}

fn World.draw_from(self, edit rng: Rng) -> Date? {
  if @has_dates and rng.below(4) > 0 { italian_day(draw_time(edit rng)) } else { none }
}

// Draws the ids and dates of a batch, which often has several entries for one id.
fn World.draw_keys(self, edit rng: Rng, ids: [Text]) -> List<(Text, Date?)> {
  few = [pick(edit rng, ids), pick(edit rng, ids)]
  Set.of(List.filled_by(1 + rng.below(3), _ => (pick(edit rng, few), @draw_from(edit rng)))).keys()
}

// Makes a network, and returns the requests that load it. The last meter is unknown at first.
pub fn World.build(edit self, edit rng: Rng) -> List<Request> {
  [
    @put_lines(edit rng, line_ids),
    @put_transformers(edit rng, transformer_ids.map(undated)),
    @put_meters(edit rng, meter_ids[..9].map(undated)),
  ]
}

// Makes a change, and returns the request that should do the same to the server.
pub fn World.change(edit self, edit rng: Rng) -> Request {
  match rng.below(if @has_dates { 22 } else { 16 }) {
    0 => @put_lines(edit rng, [pick(edit rng, line_ids)])
    1 => @put_transformers(edit rng, @draw_keys(edit rng, transformer_ids))
    2..=4 | 16 => @put_meters(edit rng, @draw_keys(edit rng, meter_ids))
    5 => @remove_meter(pick(edit rng, meter_ids))
    6 | 7 => @put_work(edit rng)
    8 => {
      id = pick(edit rng, ["W1", "W2"])
      delete("/planned-works/{id}", if @works.swap_remove(id) is none { 404 } else { 204 })
    }
    9..=11 if @readings.size > 0 => @withdraw(edit rng)
    17 | 18 if @meters.size > 0 => @withdraw_meter_entry(edit rng)
    19 => @withdraw_transformer_entry(edit rng)
    else => @add_outage(edit rng)
  }
}

fn World.put_lines(edit self, edit rng: Rng, ids: [Text]) -> Request {
  new = ids.map(id => Line { id, region: pick(edit rng, ["Umbria", "Marche"]) })
  for line in new { @lines[line.id] = line }
  load("lines", json.encode(new))
}

fn World.put_transformers(edit self, edit rng: Rng, keys: [(Text, Date?)]) -> Request {
  new = keys.map(((id, from)) => Transformer { id, from, line: pick(edit rng, line_ids) })
  for it in new { @transformers[(it.id, it.from)] = it }
  load("transformers", json.encode(new))
}

fn World.put_meters(edit self, edit rng: Rng, keys: [(Text, Date?)]) -> Request {
  new = keys.map(((id, from)) => {
    if from is not none and rng.below(4) == 0 { return Meter { id, from, retired: true } }
    Meter {
      id,
      from,
      transformer: pick(edit rng, transformer_ids),
      town: pick(edit rng, ["Todi", "Narni"]),
      street: pick(edit rng, ["Via Roma", "Via Verdi"]),
    }
  })

  var meters = copy @meters
  for it in new { meters[(it.id, it.from)] = it }
  load("meters", json.encode(new), if @replace_meters(meters) { 200 } else { 400 })
}

// Returns the entry's date too.
pub fn World.put_dated_entry(edit self, edit rng: Rng) -> (Date, Request) {
  day = italian_day(draw_time(edit rng))
  if rng.below(3) == 0 {
    return (day, @put_transformers(edit rng, [(pick(edit rng, transformer_ids), some(day))]))
  }

  (day, @put_meters(edit rng, [(pick(edit rng, meter_ids), some(day))]))
}

// Returns false, and changes nothing, if a meter would have no entry with a place.
fn World.replace_meters(edit self, meters: Map<(Text, Date?), Meter>) -> Bool {
  ids = @loaded_meters() + meters.map((_, it) => it.id)
  is_allowed = ids.all(id => meters.any((_, it) => it.id == id and not it.retired))
  if is_allowed { @meters = meters }
  is_allowed
}

fn entry_path(kind: Str, key: (Text, Date?)) -> Text {
  "/{kind}-history?id={key.0}&from={key.1.map(day => "{day}") else "always"}"
}

fn World.withdraw_meter_entry(edit self, edit rng: Rng) -> Request {
  key = @meters.keys()[rng.below(@meters.size)]
  var meters = copy @meters
  _ = meters.swap_remove(key)
  delete(entry_path("meter", key), if @replace_meters(meters) { 204 } else { 409 })
}

fn World.withdraw_transformer_entry(edit self, edit rng: Rng) -> Request {
  key = @transformers.keys()[rng.below(@transformers.size)]
  if key.1 is none { return delete(entry_path("transformer", key), 409) }
  _ = @transformers.swap_remove(key)
  delete(entry_path("transformer", key), 204)
}

fn World.remove_meter(edit self, id: Str) -> Request {
  if not @loaded_meters().has(id) { return delete("/meters/{id}", 404) }
  if @readings.any(it => it.meter == id) { return delete("/meters/{id}", 409) }
  @meters.retain((_, it) => it.id != id)
  delete("/meters/{id}", 204)
}

fn World.put_work(edit self, edit rng: Rng) -> Request {
  (starts_at, is_on_line) = (draw_time(edit rng), rng.below(2) == 0)
  work = Work {
    id: pick(edit rng, ["W1", "W2"]),
    line: if is_on_line { pick(edit rng, line_ids) } else { none },
    transformer: if is_on_line { none } else { pick(edit rng, transformer_ids) },
    starts_at,
    ends_at: starts_at + [5m, 1h, 24h, 48h][rng.below(4)],
  }

  @works[work.id] = work
  load("planned_works", json.encode([work]))
}

// One end of this work is at an event on its transformer or line, or five minutes after, to within
// a second.
pub fn World.put_work_near_event(edit self, edit rng: Rng) -> Request {
  near = copy rng.choice(@readings.keys()) else return @add_outage(edit rng)
  place = @place_on(near.meter, italian_day(near.at)) else return @add_outage(edit rng)
  (length, is_on_line) = ([1m, 4h][rng.below(2)], rng.below(2) == 0)
  edge = near.at + 5m * rng.below(2) + 1s * (rng.below(3) - 1)
  starts_at = if rng.below(4) > 0 { edge } else { edge - length }
  work = Work {
    id: "W1",
    line: if is_on_line { place.line } else { none },
    transformer: if is_on_line { none } else { place.transformer },
    starts_at,
    ends_at: starts_at + length,
  }

  @works[work.id] = work
  load("planned_works", json.encode([work]))
}

// A third of the messages are lost, and a few come twice. Some are of unknown meters.
pub fn World.add_outage(edit self, edit rng: Rng) -> Request {
  start = draw_time(edit rng)
  end = start + [3m, 10m + 7s, 1h][rng.below(3)]
  ids = if rng.below(2) == 0 { meter_ids } else { @loaded_meters() }
  var new = List<Reading>()
  for meter in ids.filter(_ => rng.below(2) == 0) {
    for (kind, at) in [(Kind.off, start), (Kind.on, end)] {
      if rng.below(3) > 0 {
        new.push(Reading { meter, at: at + 3m * rng.below(3), kind })
      }
    }
  }

  new.append(new.filter(_ => rng.below(8) == 0))
  rng.shuffle(edit new)
  Request { ..load("events", json.encode(new)), reply: json.encode(@put_readings(new)) }
}

data Loaded is Json {
  added: Int = 0,
  repeated: Int = 0,
  unknown: Int = 0,
  unknown_meters: List<Text>,
}

fn World.put_readings(edit self, new: [Reading]) -> Loaded {
  var loaded = Loaded { unknown_meters: [] }
  for it in new {
    is_new = @readings.add(it)
    if not @loaded_meters().has(it.meter) {
      loaded.unknown += 1
      loaded.unknown_meters.push_unique(it.meter)
    } else if is_new {
      loaded.added += 1
    } else {
      loaded.repeated += 1
    }
  }

  loaded
}

fn World.withdraw(edit self, edit rng: Rng) -> Request {
  wrong = @readings.keys()[rng.below(@readings.size)]
  _ = @readings.swap_remove(wrong)
  delete("/events?meter={wrong.meter}&at={wrong.at}&kind={wrong.kind.name}", 204)
}

// ## Interruptions

// An item of GET /interruptions.
pub data Listed is Json {
  meter: Text,
  transformer: Text,
  day: Date,
  status: Text,
  is_planned: Bool,
  started_at: Moment?,
  ended_at: Moment?,
  minutes: Minutes?,
  start_estimated_from: Text?,
  end_estimated_from: Text?,
}

fn italian_day(at: Moment) -> Date {
  local = at + if at < utc("03-29 01:00") { 1h } else { 2h }
  Date.parse("{local}"[..10]) else panic("it's a date")
}

fn italian_midnight(day: Date) -> Moment {
  in_summer = day.start_of_day() - 2h
  if italian_day(in_summer) == day { in_summer } else { in_summer + 1h }
}

pub fn World.interruptions(self) -> List<Listed> {
  events = @readings.map(it => Event { meter: it.meter, at: it.at, kind: it.kind })
  entries = @meters.map((_, it) => Entry {
    meter: it.id,
    start: it.from.map(italian_midnight),
    transformer: it.transformer,
  })

  plain.interruptions(entries, events).map(it => {
    (started_at, start_estimated_from) = plain.columns(it.start)
    (ended_at, end_estimated_from) = plain.columns(it.end)
    began = started_at else ended_at else panic("one end was reported")
    place = @place_on(it.meter, italian_day(began)) else panic("its meter was a customer that day")
    Listed {
      meter: it.meter,
      transformer: place.transformer else panic("a place has every name"),
      day: italian_day(began),
      status: match (it.start, it.end) {
        (:reported(_), :reported(_)) => "measured"
        (:unknown, _) | (_, :unknown) => "unresolved"
        else => "estimated"
      },
      is_planned: @works.any((_, work) => {
        is_early = started_at is some(start) and 0s < work.starts_at - start <= 5m
        was_over = ended_at is some(end) and end <= work.starts_at
        (work.line == place.line or work.transformer == place.transformer)
          and (work.starts_at <= began < work.ends_at or (is_early and not was_over))
      }),
      started_at,
      ended_at,
      minutes: plain.minutes(started_at, ended_at),
      start_estimated_from,
      end_estimated_from,
    }
  })
}

// Returns statements that fill a database with these records, and with `saved` as their
// interruptions, whether or not those are right. An older build had no events of unknown meters.
pub fn World.inserts(self, saved: [Listed]) -> List<Sql> {
  readings = @readings.keys().filter(it => @loaded_meters().has(it.meter))
  meters: Sql = """
    (select id, transformer, town, street
      from json_to_recordset({json.encode(@meters.values())}::json)
        as (id text, transformer text, town text, street text)) given
    """
  [
    insert_into("line", json.encode(@lines.values())),
    insert_into("transformer", json.encode(@transformers.values())),
    "insert into town select distinct lower(town), town from {meters}",
    "insert into street select distinct lower(town), lower(street), street from {meters}",
    "insert into meter select id, transformer, lower(town), lower(street) from {meters}",
    insert_into("event", json.encode(readings)),
    insert_into("planned_work", json.encode(@works.values())),
    """
      insert into interruption
        (meter, started_at, ended_at, start_estimated_from, end_estimated_from, minutes)
      select meter, started_at, ended_at, start_estimated_from, end_estimated_from, minutes
      from json_populate_recordset(null::interruption, {json.encode(saved)}::json)
      """,
  ]
}

// The schema is named because Postgres has a type of its own that's called line.
fn insert_into(name: Sql, records: Str) -> Sql {
  """
    insert into {name}
    select * from json_populate_recordset(null::public.{name}, {records}::json)
    """
}

// ## Figures

pub data Tally is Json {
  interruptions: Int,
  customer_minutes: Minutes,
  estimated_interruptions: Int,
  estimated_minutes: Minutes,
  unresolved: Int,
}

fn tally(listed: [Listed]) -> Tally {
  estimated = listed.filter(it => it.status == "estimated")
  Tally {
    interruptions: listed.count(it => it.minutes is not none),
    customer_minutes: Minutes.units(listed.sum(it => it.minutes?.units else 0)),
    estimated_interruptions: estimated.size,
    estimated_minutes: Minutes.units(estimated.sum(it => it.minutes?.units else 0)),
    unresolved: listed.count(it => it.minutes is none),
  }
}

// A row of a league table, less its rank and its averages per customer.
pub data Row is Json {
  area: Flat<Area>,
  customers: Int,
  customer_days: Int,
  average_customers: Average,
  unplanned: Tally,
  planned: Tally,
}

// Every number that has to add up.
pub fn Row.numbers(self) -> List<Int> {
  [@unplanned, @planned].flat_map(it => [
    it.interruptions,
    it.customer_minutes.units,
    it.estimated_interruptions,
    it.estimated_minutes.units,
    it.unresolved,
  ])
}

// A manager's thresholds, and the period that they ask about.
pub data Question { from: Date, to: Date, storm_over: Average, ignore_up_to: Minutes? }

pub fn whole_year() -> Question {
  (from, to) = (italian_day(utc("01-01 12:00")), italian_day(utc("12-31 12:00")))
  Question { from, to, storm_over: 0, ignore_up_to: none }
}

// The threshold for storms is often exactly one day's figure, or as near as four places allow.
pub fn World.draw_question(self, edit rng: Rng) -> Question {
  lengths: List<Minutes?> = [none, none, some(3), some(10.12)]
  var question = Question { ..whole_year(), ignore_up_to: lengths[rng.below(4)] }
  if rng.below(2) == 0 {
    days = [italian_day(draw_time(edit rng)), italian_day(draw_time(edit rng))].sorted()
    question = Question { ..question, from: days[0], to: days[1] }
  }

  if rng.choice(@days(question)) is some((day, own)) {
    question.storm_over = Average.units(own.customer_minutes.units * 100 / @places_on(day).size)
  }

  question
}

fn World.counted(self, question: Question) -> List<Listed> {
  @interruptions().filter(it => {
    is_short = it.minutes is some(length) and question.ignore_up_to is some(most) and length <= most
    question.from <= it.day <= question.to and not is_short
  })
}

pub fn World.days(self, question: Question) -> List<(Date, Tally)> {
  by_day = @counted(question).filter(it => not it.is_planned).group_by(it => it.day)
  by_day.map((day, listed) => (day, tally(listed))).sorted_by(it => it.0)
}

pub fn World.storm_days(self, question: Question) -> List<Date> {
  @days(question)
    .filter(
      ((day, own)) => own.customer_minutes.units * 100
        > question.storm_over.units * @places_on(day).size
    )
    .map(it => it.0)
}

fn area_of(place: Area, level: Str) -> Area {
  match level {
    "transformers" => Area { ..place, town: none, street: none }
    "lines" => Area { region: place.region, line: place.line }
    "regions" => Area { region: place.region }
    "streets" => Area { town: place.town, street: place.street }
    else => Area { town: place.town }
  }
}

// The rows are in no particular order.
pub fn World.rows(self, question: Question, level: Str, storms: Str) -> List<Row> {
  storm_days = @storm_days(question)
  counted = @counted(question).filter(it => {
    is_storm = storm_days.has(it.day) and not it.is_planned
    storms == "included" or is_storm == (storms == "only")
  })

  // For each day, this has an area once for each of its customers.
  days =
    question.from.through(question.to).map(day => @places_on(day).map(it => area_of(it, level)))
  Set.of(days.flat_map(it => it)).map(area => {
    own = counted.filter(
      it => @place_on(it.meter, it.day) is some(place) and area_of(place, level) == area
    )
    customers = days.map(areas => areas.count(it => it == area))
    average = customers.sum().mul_div(10_000, customers.count(it => it > 0), :half_up)
    Row {
      area: Flat(area),
      customers: customers[days.size - 1],
      customer_days: customers.sum(),
      average_customers: Average.units(average else panic("it had a customer on some day")),
      unplanned: tally(own.filter(it => not it.is_planned)),
      planned: tally(own.filter(it => it.is_planned)),
    }
  })
}
