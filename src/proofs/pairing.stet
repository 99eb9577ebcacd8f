// The lemmas behind pairing's claims.
part of pairing

spec fn is_before(a: Event, b: Event) -> Bool {
  (a.meter, a.at, Int(a.kind)) < (b.meter, b.at, Int(b.kind))
}

spec fn is_ascending(events: [Event]) -> Bool {
  every j in 0..events.size {
    every i in 0..j { is_before(events[i], events[j]) }
  }
}

// Once events are sorted, the one that cancels another out is next to it.
proof fn opposite_is_beside(events: [Event], sorted: [Event], i: Int) {
  require 0 <= i < sorted.size, is_ascending(sorted)
  require every event: Event { sorted.has(event) == events.has(event) }
  claim counts(events, sorted[i])
    == not ((i > 0 and cancel_out(sorted[i - 1], sorted[i]))
      or (i + 1 < sorted.size and cancel_out(sorted[i], sorted[i + 1])))
}

proof fn ascending_is_in_order(events: [Event], kept: [Event]) {
  require is_ascending(kept), every event in kept { counts(events, event) }
  claim is_in_order(kept)
}

proof fn what_is_beside(events: [Event], ordered: [Event], i: Int) {
  require 0 <= i < ordered.size, is_in_order(ordered)
  require every event: Event { ordered.has(event) == counts(events, event) }
  claim if i + 1 < ordered.size and is_same_meter(ordered[i], ordered[i + 1]) {
    is_next(events, ordered[i], ordered[i + 1])
  } else {
    every other in ordered {
      if is_same_meter(ordered[i], other) { other.at <= ordered[i].at }
    }
  }

  claim if i > 0 and is_same_meter(ordered[i - 1], ordered[i]) {
    is_next(events, ordered[i - 1], ordered[i])
  } else {
    every other in ordered {
      if is_same_meter(ordered[i], other) { ordered[i].at <= other.at }
    }
  }
}

// How many events have been used before the loop's pass `i`. An off takes its partner with it.
spec fn done(ordered: [Event], i: Int) -> Int {
  if 0 < i < ordered.size and are_partners(ordered[i - 1], ordered[i]) { i + 1 } else { i }
}

// Says whether this moment is behind a loop that has used the first `n` events.
spec fn is_passed(ordered: [Event], n: Int, meter: Text, at: Moment) -> Bool {
  require 0 <= n <= ordered.size

  (any event in ordered[..n] { event.meter == meter })
    and if n < ordered.size and ordered[n].meter == meter {
      if ordered[n].kind == :off { at < ordered[n].at } else { at <= ordered[n - 1].at }
    }
}
