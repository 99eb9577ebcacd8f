// Splits the pairs that are really two interruptions, each of which lost a message.
part proofs/splitting

import ./neighbors { Neighbors, is_evidence }
import ./pairing { Event, Gap, Pair }
import ./stays { Stays, is_in_one_stay, within_stay }

// See `quiet_time_in`.
const shortest_quiet_time = 24h

// A pair that's any longer is taken for two interruptions, whatever the neighbors saw.
const longest_pair = 336h  // 14 days

// The same, for an off and an on that are in different stays.
pub const longest_pair_across_stays = 24h

// If one interruption's on is lost, and so is the next one's off, what's left looks like a pair
// that lasts for weeks. This makes two gaps of it again, which can't be filled so as to overlap.
// It does the same to a pair that can't be believed across a move or a retirement.
pub fn split_false_pairs(stays: Stays, take paired: pairing.Paired) -> pairing.Paired {
  proved require every pair in paired.pairs { is_pair_in_service(stays, pair) }
  claim every pair in result.pairs {
    (old paired).pairs.has(pair) and not is_too_long(pair) and fits_stays(stays, pair)
  }

  claim every gap in result.gaps {
    (old paired).gaps.has(gap) or any pair in (old paired).pairs { is_half_of(stays, gap, pair) }
  }

  claim every pair in (old paired).pairs {
    result.pairs.has(pair) or may_be_split(stays, (old paired).pairs, pair)
  }

  claim every event: Event {
    pairing.uses_of(result.pairs, result.gaps, event)
      == pairing.uses_of((old paired).pairs, (old paired).gaps, event)
  }

  claim every meter: Text, at: Moment {
    pairing.depth_at(result.pairs, result.gaps, meter, at)
      <= pairing.depth_at((old paired).pairs, (old paired).gaps, meter, at)
  }

  evidence = paired.pairs.filter(pair => is_in_one_stay(stays, pair) and not is_too_long(pair))
  ends = paired.pairs.flat_map(ends_in_doubt)
  neighbors = Neighbors(stays, evidence, ends)
  spec given = paired
  var pairs = List<Pair>(), gaps = take paired.gaps
  for i, pair in paired.pairs {
    invariant every seen in given.pairs[..i] {
      pairs.has(seen) or may_be_split(stays, given.pairs, seen)
    }

    invariant every event: Event {
      pairing.uses_of(pairs, gaps, event) == pairing.uses_of(given.pairs[..i], given.gaps, event)
    }

    invariant every meter: Text, at: Moment {
      pairing.depth_at(pairs, gaps, meter, at)
        <= pairing.depth_at(given.pairs[..i], given.gaps, meter, at)
    }

    proof quiet_time_remains(stays, evidence, given.pairs, pair)
    if not is_in_one_stay(stays, pair) and not may_cross_stays(stays, pair) {
      proof halves_keep_apart(stays, pair)
      gaps.push(within_stay(stays, Gap { event: pair.off, limit: none }))
      gaps.push(within_stay(stays, Gap { event: pair.on, limit: none }))
    } else if (quiet_time_in(stays, neighbors, pair) else halfway_if_too_long(pair))
        is some(middle) {
      gaps.push(Gap { event: pair.off, limit: middle })
      gaps.push(Gap { event: pair.on, limit: middle })
    } else {
      pairs.push(pair)
    }
  }

  pairing.Paired { pairs, gaps }
}

fn may_cross_stays(stays: Stays, pair: Pair) -> Bool {
  pair.on.at - pair.off.at <= longest_pair_across_stays
    and stays.is_in_service(pair.off.meter, pair.off.at, pair.on.at)
}

pub fn is_too_long(pair: Pair) -> Bool { pair.on.at - pair.off.at > longest_pair }

fn halfway_if_too_long(pair: Pair) -> Moment? {
  if is_too_long(pair) { pair.off.at + (pair.on.at - pair.off.at) / 2 } else { none }
}

// If the pair is long enough to have a quiet time, returns its off and its on as gaps.
fn ends_in_doubt(pair: Pair) -> List<Gap> {
  if pair.on.at - pair.off.at <= shortest_quiet_time { return [] }
  [Gap { event: pair.off, limit: none }, Gap { event: pair.on, limit: none }]
}

// If the neighbors show that the pair's off and on belong to two interruptions more than a day
// apart, returns a time between those. Any closer, and the meter may really have stayed off until
// the transformer was switched off to repair its cable.
fn quiet_time_in(stays: Stays, neighbors: Neighbors, pair: Pair) -> Moment? {
  proved require pair.is_well_formed(), neighbors.have_voted(stays)
  proved require every gap in ends_in_doubt(pair) { neighbors.gaps.has(gap) }
  claim if result is not none {
    pair.on.at - pair.off.at > 24h and has_quiet_time(stays, neighbors.pairs, pair)
  }

  claim if result is some(middle) { pair.off.at < middle < pair.on.at }

  [after_off, before_on] = ends_in_doubt(pair) else return none
  restored = try neighbors.witness(stays, after_off)
  lost_again = try neighbors.witness(stays, before_on)
  quiet = lost_again.at - restored.at
  if quiet > shortest_quiet_time { restored.at + quiet / 2 } else { none }
}
