// The meters' own records of power going off and coming back.
import json { Json }
import sql { Row }
import server/db { Page, Tx }
import server/http
import server/verbs { Verbs }
import ./access { Employee, Engineer, Turn }
import ./batches { Code, Problems }
import ./interruptions
import ./pairing { Kind }
import ./queries { Only, Paging }

pub fn add_routes(edit router: http.Router<Text>) {
  router.with(batches.limits, group => {
    group.write("POST /events", (by: Engineer, new: NewEvents) => by.in_turn(new, load_events))
    group.write(
      "DELETE /events",
      (by: Engineer, one: OneEvent, _: Only<OneEvent>) => by.in_turn(one, withdraw_event),
    )
  })

  router.read("GET /events", list_events)
}

// A meter whose clock has been reset, or is far ahead, would add an interruption of many years.
// 2001-01-02, after the dates that clocks reset to
const earliest = Moment.from_seconds(978_393_600)
const most_ahead = 1h

fn is_plausible(at: Moment, now: Moment) -> Bool { earliest <= at <= now + most_ahead }

data Reading is Json, Row { meter: Code, at: Moment, kind: Kind }
data NewEvents is Json { events: List<Reading> }
data Loaded is Json { added: Int, repeated: Int, unknown: Int, unknown_meters: List<Text> }

fn load_events(turn: Turn, edit tx: Tx, new: NewEvents) -> Loaded {
  claim if succeeds {
    result.added + result.repeated + result.unknown == new.events.size
  }

  claim if succeeds {
    after access.Turn.events(_) returned _ { interruptions.refresh returned _ }
  }

  claim if succeeds {
    after save_events returned _ { interruptions.refresh returned _ }
  }

  check_times(new.events)

  ids = new.events.map(event => event.meter).filter(could_be_loaded)
  meters = batches.known(edit tx, turn.stored_meters(), ids)
  (known, unknown) = known_and_unknown(new.events, meters)

  // These count once their meter is loaded, so that the order of loads doesn't change the figures.
  _ = save_events(turn, edit tx, unknown.filter(event => could_be_loaded(event.meter)))

  added = save_events(turn, edit tx, known)
  affected = if added > 0 {
    interruptions.affected_by(turn, edit tx, meters.keys(), known.map(event => event.at))
  } else {
    Set<Text>()
  }

  interruptions.refresh(turn, edit tx, affected)
  Loaded {
    added,
    repeated: known.size - added,
    unknown: unknown.size,
    unknown_meters: Set<Text>.of(unknown.map(event => event.meter)).keys(),
  }
}

fn check_times(events: [Reading]) {
  now = Clock.now()
  var problems = Problems("events")
  for index, event in events {
    if not is_plausible(event.at, now) {
      problems.add(index, "at", "must be from {earliest} to an hour from now")
    }
  }

  problems.refuse_if_any()
}

fn known_and_unknown(events: [Reading], meters: Set<Text>) -> (List<Reading>, List<Reading>) {
  claim result.0.size + result.1.size == events.size

  (events.filter(it => meters.has(it.meter)), events.filter(it => not meters.has(it.meter)))
}

// Postgres refuses any statement that's given a NUL, so one such id would hold up its whole batch.
fn could_be_loaded(id: Code) -> Bool { not id.has(0) }

// Returns the number that weren't repeats.
fn save_events(turn: Turn, edit tx: Tx, events: [Reading]) -> Int {
  tx.insert_all(turn.events(), events, "(meter, at, kind) do nothing")
}

data OneEvent is http.Query { meter: Code, at: Moment, kind: Kind }

fn withdraw_event(turn: Turn, edit tx: Tx, event: OneEvent) {
  claim if succeeds {
    after access.Turn.events(_) returned _ { interruptions.refresh returned _ }
  }

  claim if succeeds {
    after db.Tx.must_change returned _ { interruptions.refresh returned _ }
  }

  tx.must_change("""
    delete from {turn.events()}
    where meter = {event.meter} and at = {event.at} and kind = {event.kind}
    """)
  affected = interruptions.affected_by(turn, edit tx, [event.meter], [event.at])
  interruptions.refresh(turn, edit tx, affected)
}

data OfMeter is http.Query { meter: Code }

fn list_events(
  employee: Employee,
  of: OfMeter,
  paging: Paging,
  _: Only<OfMeter, Paging>,
) -> Page<Reading> {
  events =
    employee.events().where("meter = (select id from {employee.meters()} where id = {of.meter})")
  db.page<Reading>(events, "at, kind", paging.page())
}
