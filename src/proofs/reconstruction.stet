// The lemmas behind reconstruction's claims.
part of reconstruction

// The interruption rests on the gap's event alone, and keeps to the time that the gap spans.
spec fn stays_within(it: Interruption, gap: Gap) -> Bool {
  (every event: Event { it.rests_on(event) == (gap.event == event) })
    and every transformer: Text, meter: Text, at: Moment {
      if it.spans(transformer, meter, at) { gap.spans(transformer, meter, at) }
    }
}

proof fn pairs_carry_over(pairs: [Pair], found: [Interruption]) {
  require found.size == pairs.size
  require every i, pair in pairs { pair.is_well_formed() and found[i] == measured(pair) }
  claim every event: Event {
    found.count(it => it.rests_on(event)) == pairing.uses_of(pairs, [], event)
  }

  claim every transformer: Text, meter: Text, at: Moment {
    found.count(it => it.spans(transformer, meter, at))
      == pairing.depth_at(pairs, [], transformer, meter, at)
  }

  if pairs.size > 0 {
    pairs_carry_over(pairs[..pairs.size - 1], found[..found.size - 1])
  }
}

proof fn gaps_carry_over(gaps: [Gap], found: [Interruption]) {
  require found.size == gaps.size, every i, gap in gaps { stays_within(found[i], gap) }
  claim every event: Event {
    found.count(it => it.rests_on(event)) == pairing.uses_of([], gaps, event)
  }

  claim every transformer: Text, meter: Text, at: Moment {
    found.count(it => it.spans(transformer, meter, at))
      <= pairing.depth_at([], gaps, transformer, meter, at)
  }

  if gaps.size > 0 {
    gaps_carry_over(gaps[..gaps.size - 1], found[..found.size - 1])
  }
}

// The pair's off is used somewhere, and only this pair fits it.
proof fn no_pair_is_missed(events: [Event], paired: pairing.Paired, pair: Pair) {
  require pairing.is_pair_from(events, pair),
    pairing.uses_of(paired.pairs, paired.gaps, pair.off) == 1
  require every other in paired.pairs { pairing.is_pair_from(events, other) }
  require every gap in paired.gaps { pairing.is_gap_from(events, gap) }
  claim paired.pairs.has(pair)

  prove every gap in paired.gaps { gap.event != pair.off }
  prove every other in paired.pairs { other.on != pair.off }
  prove every other in paired.pairs {
    if other.off == pair.off { other == pair }
  }
}
