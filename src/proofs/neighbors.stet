// The terms and lemmas behind neighbors' claims.
part of neighbors

spec fn could_fill(gap: Gap, event: Event) -> Bool {
  own = gap.event
  is_in_gap = match own.kind {
    :off => own.at < event.at and not (gap.limit is some(next) and event.at >= next)
    :on => event.at < own.at and not (gap.limit is some(last) and event.at <= last)
  }

  is_in_gap and event.meter != own.meter
}

// Says whether this pair could supply the gap's missing time.
pub spec fn is_evidence(stays: Stays, pair: Pair, gap: Gap) -> Bool {
  match gap.event.kind {
    :off => -5m <= pair.off.at - gap.event.at <= 5m
      and could_fill(gap, pair.on)
      and transformer_of(stays, pair.on) == transformer_of(stays, gap.event)
    :on => -5m <= pair.on.at - gap.event.at <= 5m
      and could_fill(gap, pair.off)
      and transformer_of(stays, pair.off) == transformer_of(stays, gap.event)
  }
}

pub spec fn is_witness(stays: Stays, pairs: [Pair], gap: Gap, event: Event) -> Bool {
  any pair in pairs {
    is_evidence(stays, pair, gap)
      and event == if gap.event.kind == :off { pair.on } else { pair.off }
  }
}

// Each gap has the trip of a pair that's evidence for it, if any is.
pub spec fn Neighbors.have_voted(self, stays: Stays) -> Bool {
  (every pair in @pairs {
    pair.is_well_formed() and is_in_one_stay(stays, pair) and @meters.has(pair.off.meter)
  })
    and every gap in @gaps {
      is_chosen_from(stays, @meters, @pairs, gap, @chosen_for(stays, gap))
    }
}

spec fn is_chosen_from(
  stays: Stays,
  meters: Set<Str>,
  pairs: [Pair],
  gap: Gap,
  chosen: Trip?,
) -> Bool {
  if chosen is some(trip) {
    any pair in pairs {
      is_evidence(stays, pair, gap) and trip == trip_of(meters, pair, gap.event.kind)
    }
  } else {
    every pair in pairs { not is_evidence(stays, pair, gap) }
  }
}

proof fn median_is_evidence(
  stays: Stays,
  meters: Set<Str>,
  pairs: [Pair],
  near: [Placed],
  trips: [Trip],
  gap: Gap,
  chosen: Trip?,
) {
  require every pair in pairs {
    pair.is_well_formed()
      and meters.has(pair.off.meter)
      and transformer_of(stays, pair.on) == transformer_of(stays, pair.off)
  }

  require every it in near {
    pairs.has(it.pair) and transformer_of(stays, it.pair.off) == transformer_of(stays, gap.event)
  }

  require every pair in pairs {
    if transformer_of(stays, pair.off) == transformer_of(stays, gap.event) {
      any it in near { it.pair == pair }
    }
  }

  require trips.size == near.size,
    every i, it in near { trips[i] == trip_of(meters, it.pair, gap.event.kind) }
  require if chosen is some(trip) {
    trips.has(trip) and medians.fits(trip, question_of(meters, gap))
  } else {
    every trip in trips { not medians.fits(trip, question_of(meters, gap)) }
  }

  claim is_chosen_from(stays, meters, pairs, gap, chosen)
}
