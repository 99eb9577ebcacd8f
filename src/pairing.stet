// Pairs each meter's power-off events with its power-on events, and finds those with no partner.
import json { Json }
import sql { Row }

pub type Kind = off | on
pub Kind is Json
pub Kind is Row

pub data Event { transformer: Text, meter: Text, at: Moment, kind: Kind }
pub Event is Row

// An off, and the on that the same meter reported next.
pub data Pair { off: Event, on: Event }

// An event whose partner is missing. The missing time lies between the event and `limit`, which is
// the time of the meter's next event after an off, or of its last event before an on.
pub data Gap { event: Event, limit: Moment? }

pub data Paired { pairs: List<Pair>, gaps: List<Gap> }

pub spec fn is_pair_from(events: [Event], pair: Pair) -> Bool {
  events.has(pair.off)
    and events.has(pair.on)
    and pair.off.kind == :off
    and pair.on.kind == :on
    and pair.off.at < pair.on.at
    and pair.off.meter == pair.on.meter
    and pair.off.transformer == pair.on.transformer
}

fn is_same_meter(a: Event, b: Event) -> Bool {
  a.meter == b.meter and a.transformer == b.transformer
}

fn are_partners(off: Event, on: Event) -> Bool {
  off.kind == :off and on.kind == :on and off.at < on.at and is_same_meter(off, on)
}

fn cancel_out(a: Event, b: Event) -> Bool {
  a.at == b.at and a.kind != b.kind and is_same_meter(a, b)
}

// Returns each meter's events in order of time, without repeats. An off and an on at the same
// instant are left out, because nothing says which came first, and no time passed between them.
fn in_order(events: [Event]) -> List<Event> {
  claim every event in result { events.has(event) }

  var sorted = events.sorted_by(event => (event.meter[..], event.at, Int(event.kind)))
  sorted.dedup()

  var kept = List<Event>()
  for i, event in sorted {
    if sorted.get(i - 1) is some(last) and cancel_out(last, event) { continue }
    if sorted.get(i + 1) is some(next) and cancel_out(event, next) { continue }
    kept.push(event)
  }

  kept
}

// The events may be of any meters, in any order.
pub fn pair_up(events: [Event]) -> Paired {
  claim every pair in result.pairs { is_pair_from(events, pair) }
  claim every gap in result.gaps { events.has(gap.event) }

  ordered = in_order(events)
  var pairs = List<Pair>(), gaps = List<Gap>()
  for i, event in ordered {
    // This is where the event's partner should be.
    beside = ordered.get(if event.kind == :off { i + 1 } else { i - 1 })
    if beside is some(other) and is_same_meter(event, other) {
      if are_partners(event, other) {
        pairs.push(Pair { off: event, on: other })
      } else if not are_partners(other, event) {
        gaps.push(Gap { event, limit: other.at })
      }
    } else {
      gaps.push(Gap { event, limit: none })
    }
  }

  Paired { pairs, gaps }
}
