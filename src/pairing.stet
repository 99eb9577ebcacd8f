// Pairs each meter's power-off events with its power-on events, and finds those with no partner.
part proofs/pairing

import json { Json }
import sql { Row }

pub type Kind = off | on
pub Kind is Json
pub Kind is Row

pub data Event { meter: Text, at: Moment, kind: Kind }
pub Event is Row

// An off, and the on that the same meter reported next.
pub data Pair { off: Event, on: Event }

// An event whose partner is missing. The missing time lies between the event and `limit`, which is
// the time of the meter's next event after an off, or of its last event before an on.
pub data Gap { event: Event, limit: Moment? }

pub data Paired { pairs: List<Pair>, gaps: List<Gap> }

// ## What pairing has to do

// An event counts unless the same meter reported the opposite at the same instant.
pub spec fn counts(events: [Event], event: Event) -> Bool {
  events.has(event) and every other in events {
    if other.meter == event.meter and other.at == event.at { other.kind == event.kind }
  }
}

// Says whether `b` is the next event that counts after `a`, on the same meter.
pub spec fn is_next(events: [Event], a: Event, b: Event) -> Bool {
  counts(events, a)
    and counts(events, b)
    and b.meter == a.meter
    and a.at < b.at
    and every other in events {
      if other.meter == a.meter and a.at < other.at < b.at { not counts(events, other) }
    }
}

pub spec fn Pair.is_well_formed(self) -> Bool {
  @off.kind == :off and @on.kind == :on and @on.meter == @off.meter
}

pub spec fn is_pair_from(events: [Event], pair: Pair) -> Bool {
  pair.is_well_formed() and is_next(events, pair.off, pair.on)
}

// The limit is the time of an event of the same kind, with none between the two that counts.
pub spec fn is_gap_from(events: [Event], gap: Gap) -> Bool {
  own = gap.event
  counts(events, own)
    and if gap.limit is some(at) {
      match own.kind {
        :off => is_next(events, own, Event { ..own, at })
        :on => is_next(events, Event { ..own, at }, own)
      }
    } else {
      every other in events {
        if other.meter == own.meter and counts(events, other) {
          if own.kind == :off { other.at <= own.at } else { own.at <= other.at }
        }
      }
    }
}

// The number of pairs and gaps that this event is in.
pub spec fn uses_of(pairs: [Pair], gaps: [Gap], event: Event) -> Int {
  pairs.count(pair => pair.off == event)
    + pairs.count(pair => pair.on == event)
    + gaps.count(gap => gap.event == event)
}

pub spec fn Pair.spans(self, meter: Text, at: Moment) -> Bool {
  @off.meter == meter and @off.at <= at <= @on.at
}

// A gap spans its own event, and every time at which the missing one could have been.
pub spec fn Gap.spans(self, meter: Text, at: Moment) -> Bool {
  is_open = match @event.kind {
    :off => @event.at < at and if @limit is some(next) { at < next }
    :on => at < @event.at and if @limit is some(last) { last < at }
  }

  @event.meter == meter and (at == @event.at or is_open)
}

// The number of a meter's pairs and gaps that span this moment.
pub spec fn depth_at(pairs: [Pair], gaps: [Gap], meter: Text, at: Moment) -> Int {
  pairs.count(pair => pair.spans(meter, at)) + gaps.count(gap => gap.spans(meter, at))
}

// ## Pairing

fn is_same_meter(a: Event, b: Event) -> Bool { a.meter == b.meter }

fn are_partners(off: Event, on: Event) -> Bool {
  off.kind == :off and on.kind == :on and off.at < on.at and is_same_meter(off, on)
}

fn cancel_out(a: Event, b: Event) -> Bool {
  a.at == b.at and a.kind != b.kind and is_same_meter(a, b)
}

// Each meter's events are together, and in order of time.
spec fn is_in_order(events: [Event]) -> Bool {
  every k in 0..events.size {
    every i in 0..k {
      if is_same_meter(events[i], events[k]) {
        events[i].at < events[k].at and every j in i..k { is_same_meter(events[i], events[j]) }
      }
    }
  }
}

// Returns each meter's events in order of time, without repeats. An off and an on at the same
// instant are left out, because nothing says which came first, and no time passed between them.
fn in_order(events: [Event]) -> List<Event> {
  claim every event: Event { result.has(event) == counts(events, event) }
  claim is_in_order(result)

  var sorted = events.sorted_by(event => (event.meter[..], event.at, Int(event.kind)))
  sorted.dedup()
  prove every event: Event { sorted.has(event) == events.has(event) }

  var kept = List<Event>()
  for i, event in sorted {
    invariant every each: Event {
      kept.has(each) == (sorted[..i].has(each) and counts(events, each))
    }

    invariant is_ascending(kept)

    proof opposite_is_beside(events, sorted, i)
    if sorted.get(i - 1) is some(last) and cancel_out(last, event) { continue }
    if sorted.get(i + 1) is some(next) and cancel_out(event, next) { continue }
    kept.push(event)
  }

  proof ascending_is_in_order(events, kept)
  kept
}

// The events may be of any meters, in any order.
pub fn pair_up(events: [Event]) -> Paired {
  claim every pair in result.pairs { is_pair_from(events, pair) }
  claim every gap in result.gaps { is_gap_from(events, gap) }

  // No event is lost, or used twice.
  claim every event: Event {
    uses_of(result.pairs, result.gaps, event) == Int(counts(events, event))
  }

  // However its gaps are filled, a meter is never in two interruptions at once.
  claim every meter: Text, at: Moment { depth_at(result.pairs, result.gaps, meter, at) <= 1 }

  ordered = in_order(events)
  var pairs = List<Pair>(), gaps = List<Gap>()
  for i, event in ordered {
    invariant every each: Event {
      uses_of(pairs, gaps, each) == Int(ordered[..done(ordered, i)].has(each))
    }

    invariant every meter: Text, at: Moment {
      depth_at(pairs, gaps, meter, at) <= Int(is_passed(ordered, done(ordered, i), meter, at))
    }

    proof what_is_beside(events, ordered, i)

    // This is where the event's partner should be.
    beside = ordered.get(if event.kind == :off { i + 1 } else { i - 1 })
    if beside is some(other) and is_same_meter(event, other) {
      if are_partners(event, other) {
        pairs.push(Pair { off: event, on: other })
      } else if not are_partners(other, event) {
        gaps.push(Gap { event, limit: other.at })
      }
    } else {
      gaps.push(Gap { event, limit: none })
    }
  }

  Paired { pairs, gaps }
}
