// The lemmas behind reconstruction's claims.
part of reconstruction

// The interruption rests on the gap's event alone, and keeps to the time that the gap spans.
spec fn stays_within(it: Interruption, gap: Gap) -> Bool {
  (every event: Event { it.rests_on(event) == (gap.event == event) })
    and every meter: Text, at: Moment {
      if it.spans(meter, at) { gap.spans(meter, at) }
    }
}

spec fn could_estimate(stays: Stays, pair: Pair, gap: Gap) -> Bool {
  is_evidence(stays, pair, gap)
    and is_in_one_stay(stays, pair)
    and stays.at(gap.event.meter, gap.event.at) is some(stay)
    and stay.has(if gap.event.kind == :off { pair.on.at } else { pair.off.at })
}

spec fn is_filled_from(stays: Stays, pairs: [Pair], gap: Gap, it: Interruption) -> Bool {
  own = gap.event
  it.meter == own.meter
    and (if own.kind == :off { it.start } else { it.end }) == :reported(own.at)
    and match if own.kind == :off { it.end } else { it.start } {
      :reported(_) => false
      :unknown => every pair in pairs { not could_estimate(stays, pair, gap) }
      :estimated(at, neighbor) => any pair in pairs {
        could_estimate(stays, pair, gap)
          and if own.kind == :off {
            pair.on.at == at and pair.on.meter == neighbor
          } else {
            pair.off.at == at and pair.off.meter == neighbor
          }
      }
    }
}

proof fn other_pairs_fill_nothing(
  stays: Stays,
  few: [Pair],
  all: [Pair],
  gap: Gap,
  it: Interruption,
) {
  require every pair: Pair {
    few.has(pair) == (all.has(pair) and is_in_one_stay(stays, pair))
  }

  require is_filled_from(stays, few, gap, it)
  claim is_filled_from(stays, all, gap, it)
}

proof fn pairs_carry_over(pairs: [Pair], found: [Interruption]) {
  require found.size == pairs.size
  require every i, pair in pairs { pair.is_well_formed() and found[i] == measured(pair) }
  claim every event: Event {
    found.count(it => it.rests_on(event)) == pairing.uses_of(pairs, [], event)
  }

  claim every meter: Text, at: Moment {
    found.count(it => it.spans(meter, at)) == pairing.depth_at(pairs, [], meter, at)
  }

  if pairs.size > 0 {
    pairs_carry_over(pairs[..pairs.size - 1], found[..found.size - 1])
  }
}

proof fn gaps_carry_over(gaps: [Gap], found: [Interruption]) {
  require found.size == gaps.size, every i, gap in gaps { stays_within(found[i], gap) }
  claim every event: Event {
    found.count(it => it.rests_on(event)) == pairing.uses_of([], gaps, event)
  }

  claim every meter: Text, at: Moment {
    found.count(it => it.spans(meter, at)) <= pairing.depth_at([], gaps, meter, at)
  }

  if gaps.size > 0 {
    gaps_carry_over(gaps[..gaps.size - 1], found[..found.size - 1])
  }
}

// The pair's off is used somewhere, and only this pair fits it.
proof fn no_pair_is_missed(events: [Event], paired: pairing.Paired, pair: Pair) {
  require pairing.is_pair_from(events, pair),
    pairing.uses_of(paired.pairs, paired.gaps, pair.off) == 1
  require every other in paired.pairs { pairing.is_pair_from(events, other) }
  require every gap in paired.gaps { pairing.is_gap_from(events, gap) }
  claim paired.pairs.has(pair)
}

proof fn unknown_is_forced(
  stays: Stays,
  events: [Event],
  pairs: [Pair],
  gap: Gap,
  it: Interruption,
  other: Interruption,
) {
  require is_as_wide_as_allowed(stays, events, gap), is_filled_from(stays, pairs, gap, it)
  require any pair in pairs { pair.is_well_formed() and other == measured(pair) }
  claim not could_supply(stays, events, other, it)

  if other.start is :reported(start) { stays_dont_overlap(stays, other.meter, start) }
}

spec fn is_as_wide_as_allowed(stays: Stays, events: [Event], gap: Gap) -> Bool {
  if is_unpaired(stays, events, gap.event) {
    pairing.is_gap_from(events, gap) or reaches_end_of_stay(stays, gap)
  }
}

proof fn quiet_time_shows_two(stays: Stays, events: [Event], pairs: [Pair], pair: Pair) {
  require pair.is_well_formed(), is_in_one_stay(stays, pair), has_quiet_time(stays, pairs, pair)
  require every other in pairs { pairing.is_pair_from(events, other) }
  claim looks_like_two(stays, events, pair)

  stays_dont_overlap(stays, pair.off.meter, pair.off.at)
  prove every other in pairs {
    if is_in_one_stay(stays, other) {
      transformer_of(stays, other.on) == transformer_of(stays, other.off)
    }
  }
}

spec fn is_believed(stays: Stays, events: [Event], pair: Pair) -> Bool {
  events.has(pair.off)
    and events.has(pair.on)
    and is_pair_in_service(stays, pair)
    and not is_too_long(pair)
    and fits_stays(stays, pair)
}

// All that `reconstruct` claims of one interruption by itself.
spec fn is_plausible(stays: Stays, events: [Event], it: Interruption) -> Bool {
  is_sound(events, it)
    and (if it.start.time() is some(start) and it.end.time() is some(end) {
      end - start <= 336h + 5m
    })
    and (it.is_in_one_stay(stays)
      or ((it.start, it.end) is (:reported(start), :reported(end)) and end - start <= 24h))
    and every at: Moment {
      if it.spans(it.meter, at) { stays.at(it.meter, at) is not none }
    }
}

proof fn measured_is_plausible(stays: Stays, events: [Event], pair: Pair) {
  require is_believed(stays, events, pair)
  claim is_plausible(stays, events, measured(pair))
}

proof fn filled_is_plausible(
  stays: Stays,
  events: [Event],
  pairs: [Pair],
  gap: Gap,
  it: Interruption,
) {
  require events.has(gap.event), stays.at(gap.event.meter, gap.event.at) is not none
  require is_filled_from(stays, pairs, gap, it),
    every pair in pairs { is_believed(stays, events, pair) }
  claim is_plausible(stays, events, it)
}

// Says whether any estimate that `it` has is taken from one of `others`.
spec fn is_shown_by(stays: Stays, others: [Interruption], it: Interruption) -> Bool {
  (if it.end is :estimated(at, neighbor) {
    any other in others {
      shows_end(stays, other, it) and other.meter == neighbor and other.end == :reported(at)
    }
  })
    and if it.start is :estimated(at, neighbor) {
      any other in others {
        shows_start(stays, other, it) and other.meter == neighbor and other.start == :reported(at)
      }
    }
}

proof fn filled_is_shown(
  stays: Stays,
  pairs: [Pair],
  complete: [Interruption],
  gap: Gap,
  it: Interruption,
) {
  require is_filled_from(stays, pairs, gap, it)
  require every pair in pairs { pair.is_well_formed() and complete.has(measured(pair)) }
  claim is_shown_by(stays, complete, it)
}
