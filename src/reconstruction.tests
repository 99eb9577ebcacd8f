import random
import ./plain
import ./samples { minute, off, on, undated_entries }
import ./stays { Entry }

const day = 1440

fn without_moves(events: [Event]) -> List<Interruption> {
  reconstruct(Stays(undated_entries(events)), events)
}

fn edges_of(meter: Str, events: [Event]) -> List<(Edge, Edge)> {
  without_moves(events).filter(it => it.meter == meter).map(it => (it.start, it.end))
}

fn reported(at: Int) -> Edge { :reported(minute(at)) }
fn estimated(at: Int, neighbor: Str) -> Edge { :estimated(minute(at), neighbor) }

test "a missing restoration is the median of the neighbors'" {
  events = [
    off("a1", 10),
    off("a2", 10),
    on("a2", 40),
    off("a3", 11),
    on("a3", 42),
    off("a4", 9),
    on("a4", 900),
  ]
  expect edges_of("a1", events) == [(reported(10), estimated(42, "a3"))]
  expect edges_of("a1", events[..5]) == [(reported(10), estimated(40, "a2"))]
}

test "a neighbor that keeps tripping doesn't outvote the others" {
  tripping = [off("a2", 10), on("a2", 11), off("a2", 12), on("a2", 13), off("a2", 14), on("a2", 15)]
  steady = [off("a1", 10), off("a3", 10), on("a3", 60), off("a4", 10), on("a4", 61)]
  expect edges_of("a1", tripping[..] + steady) == [(reported(10), estimated(60, "a3"))]

  // On its own, it gives the trip that began closest in time.
  expect edges_of("a1", tripping[..] + [off("a1", 12)]) == [(reported(12), estimated(13, "a2"))]
}

test "a missing loss is estimated in the same way" {
  events = [on("a1", 40), off("a2", 10), on("a2", 40), off("a3", 12), on("a3", 41)]
  expect edges_of("a1", events) == [(estimated(12, "a3"), reported(40))]
}

test "a meter on another transformer is no neighbor" {
  expect edges_of("a1", [off("a1", 10), off("b1", 10), on("b1", 40)]) == [(reported(10), :unknown)]
  expect edges_of("a1", [on("a1", 40), off("b1", 10), on("b1", 40)]) == [(:unknown, reported(40))]
}

test "a neighbor has to have lost power within five minutes" {
  apart = each(-6, -5, 5, 6)
  end = if apart.abs() <= 5 { estimated(40, "a2") } else { Edge.unknown }
  expect edges_of("a1", [off("a1", 10), off("a2", 10 + apart), on("a2", 40)])
    == [(reported(10), end)]
}

test "an estimate stops short of the meter's own next event" {
  events = [off("a1", 10), off("a1", 30), on("a1", 35), off("a2", 10), on("a2", 40)]
  expect edges_of("a1", events).has((reported(10), :unknown))
}

test "an estimate isn't taken from another estimate" {
  events = [off("a1", 10), on("a1", 40), off("a2", 14), off("a3", 18)]
  expect edges_of("a2", events) == [(reported(14), estimated(40, "a1"))]
  expect edges_of("a3", events) == [(reported(18), :unknown)]
}

test "two lost messages don't make one interruption of two that are weeks apart" {
  later = 30 * day
  events = [
    off("a1", 10),
    on("a1", later + 20),
    off("a2", 10),
    on("a2", 40),
    off("a2", later),
    on("a2", later + 20),
  ]
  expect edges_of("a1", events)
    == [(reported(10), estimated(40, "a2")), (estimated(later, "a2"), reported(later + 20))]
}

test "pairs of more than 14 days have no vote on whether a neighbor's pair is split" {
  long = ["a3", "a4"].flat_map(meter => [off(meter, 10), on(meter, 150 * day)])
  seen = [off("a2", 10), on("a2", 40), off("a2", 4 * day), on("a2", 4 * day + 20)]
  expect edges_of("a1", long + seen + [off("a1", 10), on("a1", 4 * day + 20)])
    == [(reported(10), estimated(40, "a2")), (estimated(4 * day, "a2"), reported(4 * day + 20))]
}

test "a meter that stays off for longer than its neighbors is believed" {
  first = [off("a1", 10), off("a2", 10), on("a2", 40)]
  expect edges_of("a1", first + [on("a1", 9 * day)]) == [(reported(10), reported(9 * day))]

  repair = [off("a2", 40 + day), on("a2", 100 + day), on("a1", 100 + day)]
  expect edges_of("a1", first[..] + repair) == [(reported(10), reported(100 + day))]
}

test "a length is rounded to a hundredth of a minute" {
  (length, hundredths) = each((1s, 2), (2s, 3), (299ms, 0), (300ms, 1), (90m, 9000))
  it = Interruption { meter: "a1", start: reported(0), end: :reported(minute(0) + length) }

  expect it.minutes() == some(Minutes.units(hundredths))
}

test "an estimate may be the first moment of a stay, but not the first of the next" {
  stays = Stays([
    Entry { meter: "a1", start: minute(day), transformer: "a" },
    Entry { meter: "a1", start: minute(2 * day), transformer: "b" },
    Entry { meter: "a2", start: none, transformer: "a" },
  ])
  (early, start, end) = each(
    (0s, estimated(day, "a2"), Edge.unknown),
    (1us, Edge.unknown, Edge.estimated(minute(2 * day) - 1us, "a2")),
  )
  found = reconstruct(stays, [
    Event { meter: "a2", at: minute(day) - early, kind: :off },
    on("a2", day + 9),
    on("a1", day + 9),
    off("a1", day + 90),
    off("a2", day + 90),
    Event { meter: "a2", at: minute(2 * day) - early, kind: :on },
  ])
  expect found.filter(it => it.meter == "a1").map(it => (it.start, it.end))
    == [(start, reported(day + 9)), (reported(day + 90), end)]
}

test "a neighbor's time outside a meter's stay votes on whether its pair is split" {
  seen = [off("a2", 10), on("a2", 40), off("a2", 3 * day), on("a2", 3 * day + 20)]
  outlasting = ["a3", "a4"].flat_map(meter => [off(meter, 10), on(meter, 6 * day)])
  (others, expected) = each((List<Event>(), 2), (outlasting, 1))
  events = others + seen + [off("a1", 10), on("a1", 3 * day + 20)]
  moved = Entry { meter: "a1", start: minute(4 * day), transformer: "b" }
  found = reconstruct(Stays(undated_entries(events) + [moved]), events)
  expect found.count(it => it.meter == "a1") == expected
}

// ## Generated records
// There are few meters and times, so that ties, repeats and neighbors are common.

type MeterId = a1 | a2 | a3 | b1
type Day = Int where 0 <= it <= 4
type Slot = Int where 0 <= it <= 5
type Lost = neither | off | on
data Outage { meters: List<(MeterId, Lost)>, from: (Day, Slot), to: (Day, Slot) }

fn events_of(outages: [Outage]) -> List<Event> {
  var events = List<Event>()
  for outage in outages {
    for (meter, lost) in outage.meters {
      if lost != :off {
        events.push(off(meter.name, outage.from.0 * day + outage.from.1 * 3))
      }

      if lost != :on {
        events.push(on(meter.name, outage.to.0 * day + outage.to.1 * 3))
      }
    }
  }

  events
}

test "a meter's interruptions never overlap" (outages: List<Outage>) {
  found = without_moves(events_of(outages))
  for i, a in found {
    for b in found[..i].filter(b => b.meter == a.meter) {
      (in_a, in_b) = (a.known_times(), b.known_times())
      expect in_a.all(t => in_b.all(u => t < u)) or in_a.all(t => in_b.all(u => t > u))
    }
  }
}

fn Interruption.known_times(self) -> List<Moment> { [@start, @end].filter_map(edge => edge.time()) }

test "each event is in exactly one interruption, unless it's canceled out" (outages: List<Outage>) {
  events = events_of(outages)
  found = without_moves(events)
  for event in events {
    is_canceled = events.any(
      other => other.meter == event.meter and other.at == event.at and other.kind != event.kind
    )
    uses = found.count(
      it => it.meter == event.meter
        and (if event.kind == :off { it.start } else { it.end }) == :reported(event.at)
    )
    expect uses == if is_canceled { 0 } else { 1 }
  }
}

test "order, repeats and other transformers change nothing" (outages: List<Outage>) {
  events = events_of(outages)
  expect without_moves(events.reversed() + events) == without_moves(events)
  expect without_moves(events.filter(event => event.meter.starts_with("a")))
    == without_moves(events).filter(it => it.meter.starts_with("a"))
}

test "the interruptions are those of the plain version" (outages: List<Outage>) {
  events = events_of(outages)
  expect Set.of(without_moves(events))
    == Set.of(plain.interruptions(undated_entries(events), events))
}

// Generated outages seldom have enough neighbors to need a median, or to split a pair.
test "they're still those when many neighbors disagree" (seed: u64) {
  var rng = random.new(seed), events = List<Event>()
  for _ in 0..4 {
    start = rng.below(5) * day / 2 + rng.below(3) * 10
    end = start + rng.below(40)
    for meter in ["a1", "a2", "a3", "a4", "a5", "a6", "b1"] {
      if rng.below(4) > 0 { events.push(off(meter, start + rng.below(8))) }
      if rng.below(4) > 0 { events.push(on(meter, end + rng.below(8))) }
    }
  }

  rng.shuffle(edit events)
  expect Set.of(without_moves(events))
    == Set.of(plain.interruptions(undated_entries(events), events))
}

// There are enough gaps here to be divided, and a meter often has several trips near each.
test "they're still those when many meters keep tripping" (seed: u64) {
  set_time_limit(2m)

  var rng = random.new(seed), events = List<Event>()
  for n in 0..14 {
    meter = if n < 12 { "a{n}" } else { "b{n}" }
    for start in [0, 2 * day] {
      for _ in 0..rng.below(8) {
        at = start + rng.below(14)
        events.push(if rng.below(2) == 0 { off(meter, at) } else { on(meter, at) })
      }
    }
  }

  expect Set.of(without_moves(events))
    == Set.of(plain.interruptions(undated_entries(events), events))
}

// The outages are whole weeks and a few minutes apart, so many pairs are near 14 days, and many
// neighbors' times are near the middle of a longer one.
test "they're still those when outages are weeks apart, or last for weeks" (seed: u64) {
  var rng = random.new(seed), events = List<Event>()
  for _ in 0..4 {
    start = rng.below(6) * 7 * day
    end = start + [3, 30, 7 * day, 14 * day, 21 * day][rng.below(5)]
    for meter in ["a1", "a2", "a3", "a4", "a5", "b1"] {
      if rng.below(2) > 0 { events.push(off(meter, start + rng.below(3))) }
      if rng.below(2) > 0 { events.push(on(meter, end + rng.below(3))) }
    }
  }

  rng.shuffle(edit events)
  expect Set.of(without_moves(events))
    == Set.of(plain.interruptions(undated_entries(events), events))
}

// Every event is near midnight, so many pairs and estimates just reach another stay, or just don't.
test "they're still those when meters move, retire and return" (seed: u64) {
  var rng = random.new(seed), events = List<Event>(), entries = List<Entry>()
  meters: List<Text> = ["m1", "m2", "m3", "m4", "m5", "m6"]
  places: List<Text?> = [some("a"), some("a"), some("b"), none]
  for meter in meters {
    if rng.below(4) > 0 { entries.push(Entry { meter, start: none, transformer: "a" }) }
    for n in 0..5 {
      if rng.below(3) == 0 {
        entries.push(Entry { meter, start: minute(n * day), transformer: places[rng.below(4)] })
      }
    }
  }

  for _ in 0..4 {
    start = rng.below(5) * day - [1, 11][rng.below(2)]
    end = start + [10, 10, day, 2 * day][rng.below(4)]
    for meter in meters {
      if rng.below(3) > 0 { events.push(off(meter, start + rng.below(3))) }
      if rng.below(3) > 0 { events.push(on(meter, end + rng.below(3))) }
    }
  }

  rng.shuffle(edit events)
  rng.shuffle(edit entries)
  expect Set.of(reconstruct(Stays(entries), events)) == Set.of(plain.interruptions(entries, events))
}
