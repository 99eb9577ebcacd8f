// Keeps the table of interruptions, which always holds what the events and the network imply. Any
// write that changes a transformer's meters or their events has to call `refresh`, and the claims
// in main list those writes.
import json { Json }
import sql { Row }
import time { Date }
import server/db { Page, Tx }
import server/http
import server/verbs { Verbs }
import ./access { Employee, Turn }
import ./joins { Status }
import ./pairing { Event }
import ./queries { Only, Paging, Sought }
import ./reconstruction { Edge, Interruption, Minutes }
import ./splitting { longest_pair_across_stays }
import ./stays { Entry, Stays }

pub fn add_routes(edit router: http.Router<Text>) {
  router.read("GET /interruptions", list_interruptions)
}

// ## Saving

data Record is Row {
  meter: Text,
  started_at: Moment?,
  ended_at: Moment?,
  start_estimated_from: Text?,
  end_estimated_from: Text?,
  minutes: Minutes?,
}

data Stored is Row { id: Int, record: Record }

// Says whether two columns of a row stand for this edge.
spec fn saved_as(edge: Edge, at: Moment?, estimated_from: Text?) -> Bool {
  match edge {
    :reported(time) => at == some(time) and estimated_from is none
    :estimated(time, neighbor) => at == some(time) and estimated_from == some(neighbor)
    :unknown => at is none and estimated_from is none
  }
}

fn Record.of(it: Interruption) -> Record {
  // An estimate keeps its mark when it's saved.
  claim saved_as(it.start, result.started_at, result.start_estimated_from)
  claim saved_as(it.end, result.ended_at, result.end_estimated_from)
  claim result.meter == it.meter and result.minutes == it.minutes()

  Record {
    meter: it.meter,
    started_at: it.start.time(),
    ended_at: it.end.time(),
    start_estimated_from: if it.start is :estimated(_, neighbor) { neighbor } else { none },
    end_estimated_from: if it.end is :estimated(_, neighbor) { neighbor } else { none },
    minutes: it.minutes(),
  }
}

// This many transformers are read at once, to save round trips. If their events don't fit in
// `bytes_per_step`, they're read one by one, so that only the longest history has to fit in memory.
const transformers_per_step = 20
const bytes_per_step = 8 << 20

// Works out these transformers' interruptions afresh from all of their events, so the result
// doesn't depend on the order in which those were loaded. It only writes the rows that differ.
pub fn refresh(turn: Turn, edit tx: Tx, transformers: Set<Text>) {
  ordered = transformers.keys().sorted()
  for step in ordered.chunks(transformers_per_step) {
    (events, has_more) = tx.all_up_to_bytes<EventOn>(events_on(turn, step), bytes_per_step)
    if has_more {
      for one in step.chunks(1) {
        refresh_step(turn, edit tx, one, tx.all<EventOn>(events_on(turn, one)))
      }
    } else {
      refresh_step(turn, edit tx, step, events)
    }
  }
}

data EventOn is Row { transformer: Text, event: Event }

// A pair may reach into another stay, so an event matters to a transformer if it's during one of
// the meter's entries there, or just before or after.
type EntryTime {}

fn entry_matters_from() -> sql.Fragment<EntryTime> {
  "((entry.since::timestamp at time zone 'Europe/Rome') - {longest_pair_across_stays})"
}

fn entry_matters_until() -> sql.Fragment<EntryTime> {
  "((entry.until::timestamp at time zone 'Europe/Rome') + {longest_pair_across_stays})"
}

fn events_on(turn: Turn, transformers: [Text]) -> sql.Statement<EventOn> {
  """
    select distinct entry.transformer, event.meter, event.at, event.kind
    from {turn.stored_entries()} entry join {turn.stored_events()} on event.meter = entry.meter
      and event.at between {entry_matters_from()} and {entry_matters_until()}
    where entry.transformer = any({transformers}) and entry.transformer is not null
    """
}

// Returns the transformers to which these meters' events at these times may matter.
pub fn affected_by(turn: Turn, edit tx: Tx, meters: [Text], times: [Moment]) -> Set<Text> {
  Set.of(tx.all<Text>("""
    select distinct transformer from {turn.stored_entries()} entry
    where meter = any({meters}) and transformer is not null
      and {entry_matters_from()} <= {times.max()} and {times.min()} <= {entry_matters_until()}
    """))
}

// Returns all the stays of the meters that have ever been on these transformers.
fn stays_around(turn: Turn, edit tx: Tx, transformers: [Text]) -> Stays {
  Stays(tx.all<Entry>("""
    select meter, from_day::timestamp at time zone 'Europe/Rome' as start, transformer
    from {turn.stored_entries()} where meter in (
      select meter from {turn.stored_entries()} ever where transformer = any({transformers}))
    """))
}

// `events` has to be all of those that matter to the transformers.
fn refresh_step(turn: Turn, edit tx: Tx, transformers: [Text], take events: List<EventOn>) {
  var by_transformer = Map<Text, List<Event>>()
  for it in take events {
    by_transformer.get_or_insert(it.transformer, []).push(it.event)
  }

  history = stays_around(turn, edit tx, transformers)
  var missing = Set<Record>()
  for transformer, of_one in by_transformer {
    // Any others were worked out from just a few of their own transformers' events.
    for it in reconstruction.reconstruct(history, of_one) {
      if it.stay(history)?.transformer == transformer { missing.add(Record.of(it)) }
    }
  }

  // These include any on a day that's now out of service, and so is no transformer's.
  stored = tx.all<Stored>("""
    select * from {turn.interruptions()}
    where meter in (
      select meter from {turn.stored_entries()} ever where transformer = any({transformers}))
    and not exists (
      select from {turn.stored_entries()} elsewhere
      where elsewhere.meter = interruption.meter and transformer <> all({transformers})
        and since <= interruption.day and interruption.day < until)
    """)
  var stale = List<Int>()
  for row in stored {
    if not missing.swap_remove(row.record) { stale.push(row.id) }
  }

  tx.execute("delete from {turn.interruptions()} where id = any({stale})")
  _ = tx.insert_all(turn.interruptions(), missing.keys())
}

// Refreshes the transformers whose interruptions were saved under older rules. Each step is saved
// as it's done, so a start that's cut short leaves just the rest for the next.
pub fn catch_up() {
  outdated = db.all<Text>("select transformer from {access.outdated()} order by transformer")
  if outdated.is_empty() { return }

  Log.line("working out the interruptions on {outdated.size} transformers again, before serving")
  for step in outdated.chunks(transformers_per_step) { access.take_turn(step, refresh_outdated) }
}

// Another copy of the server may have done some of these already.
fn refresh_outdated(turn: Turn, edit tx: Tx, transformers: [Text]) {
  left = tx.execute_all<Text>("""
    delete from {turn.outdated()} where transformer = any({transformers}) returning transformer
    """)
  refresh(turn, edit tx, Set.of(left))
}

// ## Listing

data Listed is Row {
  meter: Text,
  transformer: Text,
  day: Date,
  status: Status,
  is_planned: Bool,
  started_at: Moment?,
  ended_at: Moment?,
  minutes: Minutes?,
  start_estimated_from: Text?,
  end_estimated_from: Text?,
}

Listed is Json { writes_null = true }

// The id and `dated_at` only put the rows in order.
data InOrder is Row { id: Int, dated_at: Moment, listed: Listed }

data Filter {
  meter: Sought?,
  transformer: Sought?,
  from: Date?,
  to: Date?,
  status: Status?,
  longer_than_minutes: Minutes?,
}

Filter is http.Query { null_is_none = false }

fn list_interruptions(
  employee: Employee,
  filter: Filter,
  paging: Paging,
  _: Only<Filter, Paging>,
) -> Page<Listed> {
  var rows = joins.interruptions_of(joins.customers_of(employee.meter_entries()))
  if filter.meter is some(meter) { rows = rows.where("meter = {meter}") }
  if filter.transformer is some(transformer) { rows = rows.where("transformer = {transformer}") }
  if filter.from is some(first) { rows = rows.where("day >= {first}") }
  if filter.to is some(last) { rows = rows.where("day <= {last}") }
  if filter.status is some(status) { rows = rows.where("status = {status}") }
  if filter.longer_than_minutes is some(least) { rows = rows.where("minutes > {least}") }

  page = db.page<InOrder>(rows, "day, dated_at, id", paging.page())
  Page { items: page.items.map(row => row.listed), next: page.next }
}
