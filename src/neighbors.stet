// Finds the neighbor's event that stands in for the one that a gap is missing. `medians` counts the
// votes, and knows nothing of events or transformers.
part proofs/neighbors

import ./medians { Question, Tie, Time, Trip }
import ./pairing { Event, Gap, Kind, Pair }
import ./stays { Stays, is_in_one_stay, transformer_of }

// What the pairs show about some gaps, whose votes are all counted at once. An estimate is never
// taken from another estimate.
pub type Neighbors {
  pub readonly pairs: [Pair],
  pub readonly gaps: [Gap],
  meters: Set<Str>,
  chosen: Map<Side, Map<Question, Trip>>,
}

// Gaps have the same neighbors if they're on one transformer, and their known events are of one
// kind.
data Side { transformer: Str?, known: Kind }

fn side_of(stays: Stays, event: Event) -> Side {
  Side { transformer: transformer_of(stays, event), known: event.kind }
}

// These let pairs and gaps be grouped without being copied.
data Placed { pair: read Pair }
data Asked { gap: read Gap }

pub fn Neighbors.new(stays: Stays, pairs: [Pair], gaps: [Gap]) -> Neighbors {
  proved require every pair in pairs { pair.is_well_formed() and is_in_one_stay(stays, pair) }
  claim result.pairs == pairs and result.gaps == gaps and result.have_voted(stays)

  meters = Set.of(pairs.map(pair => pair.off.meter[..]).sorted())
  placed = pairs.map(pair => Placed { pair }).group_by(it => transformer_of(stays, it.pair.off))
  asked = gaps.map(gap => Asked { gap }).group_by(it => side_of(stays, it.gap.event))
  prove every pair in pairs {
    placed.get(transformer_of(stays, pair.off)) is some(near) and any it in near { it.pair == pair }
  }

  prove every transformer, near in placed {
    every it in near {
      pairs.has(it.pair) and transformer_of(stays, it.pair.off) == transformer
    }
  }

  prove every gap in gaps {
    asked.get(side_of(stays, gap.event)) is some(own) and any it in own { it.gap == gap }
  }

  prove every pair in pairs {
    meters.has(pair.off.meter) and transformer_of(stays, pair.on) == transformer_of(stays, pair.off)
  }

  var chosen = Map<Side, Map<Question, Trip>>()
  for side, own in asked {
    invariant every gap in gaps {
      if chosen.get(side_of(stays, gap.event)) is some(trips) {
        is_chosen_from(stays, meters, pairs, gap, trips.get(question_of(meters, gap)))
      } else {
        _rest.has(side_of(stays, gap.event)) or not placed.has(transformer_of(stays, gap.event))
      }
    }

    near = placed.get(side.transformer) else continue
    trips = near.map(it => trip_of(meters, it.pair, side.known))
    questions = own.map(it => question_of(meters, it.gap))
    found = medians.choose(trips, questions, earlier_wins(side.known))
    prove every gap in gaps {
      if side_of(stays, gap.event) == side {
        is_chosen_from(stays, meters, pairs, gap, found.get(question_of(meters, gap)))
      }
    } by {
      median_is_evidence(
        stays,
        meters,
        pairs,
        near,
        trips,
        gap,
        found.get(question_of(meters, gap)),
      )
    }

    chosen[side] = found
  }

  Neighbors { pairs, gaps, meters, chosen }
}

// Returns the neighbor's event that stands in for the one that's missing. It's the median, so that
// one neighbor with a fault of its own doesn't decide, and of two it gives the shorter
// interruption.
pub fn Neighbors.witness(self, stays: Stays, gap: Gap) -> Event? {
  proved require @have_voted(stays), @gaps.has(gap)
  claim if result is some(event) {
    is_witness(stays, @pairs, gap, event)
  } else {
    every pair in @pairs { not is_evidence(stays, pair, gap) }
  }

  far_event(@meters, try @chosen_for(stays, gap), gap.event.kind)
}

fn Neighbors.chosen_for(self, stays: Stays, gap: Gap) -> Trip? {
  (try @chosen.get(side_of(stays, gap.event))).get(question_of(@meters, gap))
}

// ## Translating to and from `medians`

// `medians` only looks for a missing time that's later than the known one. So where the known event
// is an on, time runs backward: these negate each time on its way there, and again on its way back.
fn to_time(known: Kind, at: Moment) -> Time {
  if known == :off { at.micros() } else { -at.micros() }
}

fn from_time(known: Kind, time: Time) -> Moment {
  Moment.checked_from_micros(if known == :off { time } else { -time }) else panic("it was reported")
}

// Of a neighbor's two trips that are equally close, the earlier has its vote.
fn earlier_wins(known: Kind) -> Tie {
  if known == :off { :lower } else { :higher }
}

// A meter's number is its position in `meters`, which is in order of id. One that has no pair is
// nobody's neighbor, and needs no number.
fn number_of(meters: Set<Str>, event: Event) -> Int { meters.position(event.meter) else -1 }

fn question_of(meters: Set<Str>, gap: Gap) -> Question {
  known = gap.event.kind
  Question {
    meter: number_of(meters, gap.event),
    at: to_time(known, gap.event.at),
    limit: if gap.limit is some(at) { to_time(known, at) } else { Int.max_value() },
  }
}

fn trip_of(meters: Set<Str>, pair: Pair, known: Kind) -> Trip {
  (near, far) = if known == :off { (pair.off.at, pair.on.at) } else { (pair.on.at, pair.off.at) }
  Trip { meter: number_of(meters, pair.off), near: to_time(known, near), far: to_time(known, far) }
}

// Returns the neighbor's event at the far end of the trip.
fn far_event(meters: Set<Str>, trip: Trip, known: Kind) -> Event {
  Event {
    meter: meters.key_at(trip.meter),
    at: from_time(known, trip.far),
    kind: if known == :off { :on } else { :off },
  }
}
