// Works out interruptions from events, taking the times that are missing from neighboring meters.
// `pairing` pairs the events, `splitting` undoes the pairs that can't be believed, and `neighbors`
// finds the times that fill the gaps. The claims on `reconstruct` say what all that has to achieve.
part proofs/reconstruction

import ./neighbors { Neighbors, is_evidence }
import ./pairing { Event, Gap, Kind, Pair }
import ./splitting {
  fits_stays, has_quiet_time, is_pair_in_service, is_too_long, reaches_end_of_stay,
}
import ./stays { Stay, Stays, is_in_one_stay, stays_dont_overlap, transformer_of, within_stay }

// A time is estimated from a report by the meter that it names.
pub type Edge = reported(Moment) | estimated(Moment, Text) | unknown

pub fn Edge.time(self) -> Moment? {
  match self {
    :reported(at) | :estimated(at, _) => at
    :unknown => none
  }
}

pub data Interruption { meter: Text, start: Edge, end: Edge }

// Returns the stay that it belongs to, which goes by its start, or by its end if that's unknown.
pub fn Interruption.stay(self, stays: Stays) -> Stay? {
  stays.at(@meter, try (@start.time() else @end.time()))
}

pub type Minutes = Decimal(2)

// This is the only place where customer-minutes are rounded, so every total of them is exact.
pub fn Interruption.minutes(self) -> Minutes? {
  claim (result is none) == (@start is :unknown or @end is :unknown)
  claim if result is some(minutes) and @start.time() is some(start) and @end.time() is some(end) {
    -300_000 < minutes.units * 600_000 - (end - start).micros() <= 300_000
  }

  length = (try @end.time()) - (try @start.time())
  Minutes.units((length.micros() + 300_000).floor_div(600_000))
}

// A time that isn't marked as estimated is the meter's own report. One that is marked is the report
// of another meter.
pub spec fn is_backed(events: [Event], meter: Text, kind: Kind, edge: Edge) -> Bool {
  match edge {
    :reported(at) => events.has(Event { meter, at, kind })
    :estimated(at, neighbor) =>
      neighbor != meter and events.has(Event { meter: neighbor, at, kind })
    :unknown => true
  }
}

pub spec fn is_sound(events: [Event], it: Interruption) -> Bool {
  is_backed(events, it.meter, :off, it.start)
    and is_backed(events, it.meter, :on, it.end)
    and (it.start is :reported(_) or it.end is :reported(_))
    and if it.start.time() is some(start) and it.end.time() is some(end) { start < end }
}

// Says whether this event is the meter's own report of the interruption's start or end.
pub spec fn Interruption.rests_on(self, event: Event) -> Bool {
  event.meter == @meter and (if event.kind == :off { @start } else { @end }) == :reported(event.at)
}

// An interruption with an unknown time spans just the one that's known.
pub spec fn Interruption.spans(self, meter: Text, at: Moment) -> Bool {
  @meter == meter and match (@start.time(), @end.time()) {
    (some(start), some(end)) => start <= at <= end
    (start, end) => start == some(at) or end == some(at)
  }
}

// Says whether the meter was in service, and in the same stay, at each time that's known.
pub spec fn Interruption.is_in_one_stay(self, stays: Stays) -> Bool {
  @stay(stays) is some(stay) and if @end.time() is some(end) { stay.has(end) }
}

// Says whether `other` shows when `it` ended. It's a neighbor's, rests on two reports, and began
// within five minutes.
pub spec fn shows_end(stays: Stays, other: Interruption, it: Interruption) -> Bool {
  are_neighbors(stays, other, it)
    and (it.start, other.start, other.end) is (:reported(own), :reported(start), :reported(end))
    and -5m <= start - own <= 5m
    and own < end
}

pub spec fn shows_start(stays: Stays, other: Interruption, it: Interruption) -> Bool {
  are_neighbors(stays, other, it)
    and (it.end, other.start, other.end) is (:reported(own), :reported(start), :reported(end))
    and -5m <= end - own <= 5m
    and start < own
}

pub spec fn are_neighbors(stays: Stays, other: Interruption, it: Interruption) -> Bool {
  other.meter != it.meter
    and other.is_in_one_stay(stays)
    and other.stay(stays)?.transformer == it.stay(stays)?.transformer
}

pub spec fn is_unpaired(stays: Stays, events: [Event], event: Event) -> Bool {
  every pair: Pair {
    if pairing.is_pair_from(events, pair) and measured(pair).is_in_one_stay(stays) {
      pair.off != event and pair.on != event
    }
  }
}

// Says whether the meter has another event between this one and `at`, or its stay doesn't reach
// that far, so that an interruption can't be estimated to run from one to the other.
pub spec fn is_cut_off(stays: Stays, events: [Event], event: Event, at: Moment) -> Bool {
  not (stays.at(event.meter, event.at) is some(stay) and stay.has(at)) or any other in events {
    other.meter == event.meter
      and pairing.counts(events, other)
      and (event.at < other.at <= at or at <= other.at < event.at)
  }
}

// Says whether `other` shows a time that `it` has left unknown. This leaves out the halves of a
// pair that was split, which have to keep to their own sides of the quiet time.
pub spec fn could_supply(
  stays: Stays,
  events: [Event],
  other: Interruption,
  it: Interruption,
) -> Bool {
  any event in events {
    it.rests_on(event) and is_unpaired(stays, events, event) and match (it.start, it.end) {
      (_, :unknown) => shows_end(stays, other, it)
        and other.end is :reported(at)
        and not is_cut_off(stays, events, event, at)
      (:unknown, _) => shows_start(stays, other, it)
        and other.start is :reported(at)
        and not is_cut_off(stays, events, event, at)
      else => false
    }
  }
}

// One neighbor lost power with this meter and got it back, and over a day later one lost power and
// got it back with this meter.
pub spec fn looks_like_two(stays: Stays, events: [Event], pair: Pair) -> Bool {
  any first: Pair, second: Pair {
    pairing.is_pair_from(events, first)
      and pairing.is_pair_from(events, second)
      and are_neighbors(stays, measured(first), measured(pair))
      and are_neighbors(stays, measured(second), measured(pair))
      and -5m <= first.off.at - pair.off.at <= 5m
      and -5m <= second.on.at - pair.on.at <= 5m
      and pair.off.at < first.on.at
      and second.off.at < pair.on.at
      and second.off.at - first.on.at > 24h
  }
}

// The events may be of any meters, in any order.
pub fn reconstruct(stays: Stays, reported: [Event]) -> List<Interruption> {
  // An event on a day out of service counts for nothing.
  spec events = reported.filter(event => stays.at(event.meter, event.at) is not none)
  claim every interruption in result { is_sound(events, interruption) }

  // Each event that counts is in exactly one interruption, and no other is in any.
  claim every event: Event {
    result.count(it => it.rests_on(event)) == Int(pairing.counts(events, event))
  }

  // A meter is never in two interruptions at once, so no minute is counted twice.
  claim every meter: Text, at: Moment { result.count(it => it.spans(meter, at)) <= 1 }

  // No measured interruption is longer than 14 days. Estimates are taken from those alone (below).
  claim every it in result {
    if (it.start, it.end) is (:reported(start), :reported(end)) { end - start <= 336h }
  }

  // Whichever messages are lost, nobody is counted as off for longer, but for the clocks' drift.
  claim every it in result {
    if it.start.time() is some(start) and it.end.time() is some(end) { end - start <= 336h + 5m }
  }

  // Nobody is counted as off at a time when they weren't a customer.
  claim every it in result {
    every at: Moment {
      if it.spans(it.meter, at) { stays.at(it.meter, at) is not none }
    }
  }

  // Only a measured interruption of up to 24 hours reaches into another stay.
  claim every it in result {
    it.is_in_one_stay(stays)
      or ((it.start, it.end) is (:reported(start), :reported(end)) and end - start <= 24h)
  }

  // A meter's off and its next on within 24 hours are one interruption, if it stayed in service.
  claim every pair: Pair {
    if pairing.is_pair_from(events, pair)
        and pair.on.at - pair.off.at <= 24h
        and stays.serve_throughout(pair.off.meter, pair.off.at, pair.on.at) {
      any it in result { it.rests_on(pair.off) and it.rests_on(pair.on) }
    }
  }

  // So are those within 14 days and one stay, unless the neighbors show that they're two.
  claim every pair: Pair {
    if pairing.is_pair_from(events, pair)
        and measured(pair).is_in_one_stay(stays)
        and pair.on.at - pair.off.at <= 336h
        and not looks_like_two(stays, events, pair) {
      any it in result { it.rests_on(pair.off) and it.rests_on(pair.on) }
    }
  }

  // An estimate is taken from a neighbor that saw the same outage, and never from another estimate.
  claim every it in result {
    if it.end is :estimated(at, neighbor) {
      any other in result {
        shows_end(stays, other, it) and other.meter == neighbor and other.end == :reported(at)
      }
    }
  }

  claim every it in result {
    if it.start is :estimated(at, neighbor) {
      any other in result {
        shows_start(stays, other, it) and other.meter == neighbor and other.start == :reported(at)
      }
    }
  }

  // A lost message's time stays unknown only if no neighbor can supply it.
  claim every it in result, other in result { not could_supply(stays, events, other, it) }

  as_reported =
    pairing.pair_up(reported.filter(event => stays.at(event.meter, event.at) is not none))
  prove every pair: Pair {
    if pairing.is_pair_from(events, pair) { as_reported.pairs.has(pair) }
  } by {
    no_pair_is_missed(events, as_reported, pair)
  }

  prove every pair in as_reported.pairs { is_pair_in_service(stays, pair) }
  prove every pair in as_reported.pairs {
    if is_in_one_stay(stays, pair) and has_quiet_time(stays, as_reported.pairs, pair) {
      looks_like_two(stays, events, pair)
    }
  } by {
    quiet_time_shows_two(stays, events, as_reported.pairs, pair)
  }

  paired = splitting.split_false_pairs(stays, as_reported)
  prove every pair in paired.pairs { is_believed(stays, events, pair) }
  prove every gap in paired.gaps {
    events.has(gap.event) and stays.at(gap.event.meter, gap.event.at) is not none
  }

  prove every gap in paired.gaps { is_as_wide_as_allowed(stays, events, gap) }

  complete = paired.pairs.map(measured)
  filled = fill_gaps(stays, paired)
  proof pairs_carry_over(paired.pairs, complete)
  proof gaps_carry_over(paired.gaps, filled)

  prove every i, it in complete { is_plausible(stays, events, it) } by {
    measured_is_plausible(stays, events, paired.pairs[i])
  }

  prove every pair in paired.pairs { complete.has(measured(pair)) }
  prove every i, it in filled {
    is_plausible(stays, events, it) and is_shown_by(stays, complete, it)
  } by {
    filled_is_plausible(stays, events, paired.pairs, paired.gaps[i], it)
    filled_is_shown(stays, paired.pairs, complete, paired.gaps[i], it)
  }

  prove every i, it in filled, other in complete { not could_supply(stays, events, other, it) } by {
    unknown_is_forced(stays, events, paired.pairs, paired.gaps[i], it, other)
  }

  complete + filled
}

fn measured(pair: Pair) -> Interruption {
  Interruption { meter: pair.off.meter, start: :reported(pair.off.at), end: :reported(pair.on.at) }
}

fn fill_gaps(stays: Stays, paired: pairing.Paired) -> List<Interruption> {
  proved require every gap in paired.gaps { stays.at(gap.event.meter, gap.event.at) is not none }
  proved require every pair in paired.pairs { pair.is_well_formed() }
  claim result.size == paired.gaps.size
  claim every i, gap in paired.gaps { stays_within(result[i], gap) }
  claim every i, gap in paired.gaps { is_filled_from(stays, paired.pairs, gap, result[i]) }

  evidence = paired.pairs.filter(pair => is_in_one_stay(stays, pair))
  narrowed = paired.gaps.map(gap => within_stay(stays, gap))
  neighbors = Neighbors(stays, evidence, narrowed)
  filled = paired.gaps.map(gap => fill(stays, neighbors, gap))
  prove every i, gap in paired.gaps { is_filled_from(stays, paired.pairs, gap, filled[i]) } by {
    other_pairs_fill_nothing(stays, evidence, paired.pairs, gap, filled[i])
  }

  filled
}

fn fill(stays: Stays, neighbors: Neighbors, gap: Gap) -> Interruption {
  proved require stays.at(gap.event.meter, gap.event.at) is not none
  proved require neighbors.have_voted(stays), neighbors.gaps.has(within_stay(stays, gap))
  claim stays_within(result, gap)
  claim is_filled_from(stays, neighbors.pairs, gap, result)

  Event { meter, at, kind } = gap.event
  missing: Edge = if neighbors.witness(stays, within_stay(stays, gap)) is some(event) {
    :estimated(event.at, event.meter)
  } else {
    :unknown
  }

  match kind {
    :off => Interruption { meter, start: :reported(at), end: missing }
    :on => Interruption { meter, start: missing, end: :reported(at) }
  }
}
