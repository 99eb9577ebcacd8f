// The lemmas behind reconstruction's claims.
part of reconstruction

// The interruption rests on the gap's event alone, and keeps to the time that the gap spans.
spec fn stays_within(it: Interruption, gap: Gap) -> Bool {
  (every event: Event { it.rests_on(event) == (gap.event == event) })
    and every meter: Text, at: Moment {
      if it.spans(meter, at) { gap.spans(meter, at) }
    }
}

// Says whether this pair could supply the gap's missing time.
spec fn is_evidence(stays: Stays, pair: Pair, gap: Gap) -> Bool {
  match gap.event.kind {
    :off => -5m <= pair.off.at - gap.event.at <= 5m and could_fill(stays, gap, pair.on)
    :on => -5m <= pair.on.at - gap.event.at <= 5m and could_fill(stays, gap, pair.off)
  }
}

spec fn is_witness(stays: Stays, pairs: [Pair], gap: Gap, event: Event) -> Bool {
  any pair in pairs {
    is_evidence(stays, pair, gap)
      and event == if gap.event.kind == :off { pair.on } else { pair.off }
  }
}

spec fn has_quiet_time(stays: Stays, pairs: [Pair], pair: Pair) -> Bool {
  any first in pairs, second in pairs {
    is_evidence(stays, first, Gap { event: pair.off, limit: none })
      and is_evidence(stays, second, Gap { event: pair.on, limit: none })
      and second.off.at - first.on.at > 24h
  }
}

spec fn is_filled_from(stays: Stays, pairs: [Pair], gap: Gap, it: Interruption) -> Bool {
  own = gap.event
  it.meter == own.meter
    and (if own.kind == :off { it.start } else { it.end }) == :reported(own.at)
    and match if own.kind == :off { it.end } else { it.start } {
      :reported(_) => false
      :unknown => every pair in pairs { not is_evidence(stays, pair, gap) }
      :estimated(at, neighbor) => any pair in pairs {
        is_evidence(stays, pair, gap)
          and if own.kind == :off {
            pair.on.at == at and pair.on.meter == neighbor
          } else {
            pair.off.at == at and pair.off.meter == neighbor
          }
      }
    }
}

proof fn pairs_carry_over(pairs: [Pair], found: [Interruption]) {
  require found.size == pairs.size
  require every i, pair in pairs { pair.is_well_formed() and found[i] == measured(pair) }
  claim every event: Event {
    found.count(it => it.rests_on(event)) == pairing.uses_of(pairs, [], event)
  }

  claim every meter: Text, at: Moment {
    found.count(it => it.spans(meter, at)) == pairing.depth_at(pairs, [], meter, at)
  }

  if pairs.size > 0 {
    pairs_carry_over(pairs[..pairs.size - 1], found[..found.size - 1])
  }
}

proof fn gaps_carry_over(gaps: [Gap], found: [Interruption]) {
  require found.size == gaps.size, every i, gap in gaps { stays_within(found[i], gap) }
  claim every event: Event {
    found.count(it => it.rests_on(event)) == pairing.uses_of([], gaps, event)
  }

  claim every meter: Text, at: Moment {
    found.count(it => it.spans(meter, at)) <= pairing.depth_at([], gaps, meter, at)
  }

  if gaps.size > 0 {
    gaps_carry_over(gaps[..gaps.size - 1], found[..found.size - 1])
  }
}

// The pair's off is used somewhere, and only this pair fits it.
proof fn no_pair_is_missed(events: [Event], paired: pairing.Paired, pair: Pair) {
  require pairing.is_pair_from(events, pair),
    pairing.uses_of(paired.pairs, paired.gaps, pair.off) == 1
  require every other in paired.pairs { pairing.is_pair_from(events, other) }
  require every gap in paired.gaps { pairing.is_gap_from(events, gap) }
  claim paired.pairs.has(pair)
}

proof fn unknown_is_forced(
  stays: Stays,
  events: [Event],
  pairs: [Pair],
  gap: Gap,
  it: Interruption,
  other: Interruption,
) {
  require if is_unpaired(stays, events, gap.event) { pairing.is_gap_from(events, gap) }
  require is_filled_from(stays, pairs, gap, it)
  require any pair in pairs { pair.is_well_formed() and other == measured(pair) }
  claim not could_supply(stays, events, other, it)
}
