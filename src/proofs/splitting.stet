// The terms and lemmas behind splitting's claims.
part of splitting

pub spec fn has_quiet_time(stays: Stays, pairs: [Pair], pair: Pair) -> Bool {
  any first in pairs, second in pairs {
    is_evidence(stays, first, Gap { event: pair.off, limit: none })
      and is_evidence(stays, second, Gap { event: pair.on, limit: none })
      and is_in_one_stay(stays, first)
      and is_in_one_stay(stays, second)
      and second.off.at - first.on.at > 24h
  }
}

pub spec fn is_pair_in_service(stays: Stays, pair: Pair) -> Bool {
  pair.is_well_formed()
    and pair.off.at < pair.on.at
    and stays.at(pair.off.meter, pair.off.at) is not none
    and stays.at(pair.on.meter, pair.on.at) is not none
}

pub spec fn fits_stays(stays: Stays, pair: Pair) -> Bool {
  is_in_one_stay(stays, pair)
    or (pair.on.at - pair.off.at <= 24h
      and stays.serve_throughout(pair.off.meter, pair.off.at, pair.on.at))
}

pub spec fn may_be_split(stays: Stays, pairs: [Pair], pair: Pair) -> Bool {
  not fits_stays(stays, pair)
    or is_too_long(pair)
    or (pair.on.at - pair.off.at > 24h and has_quiet_time(stays, pairs, pair))
}

// The half of a pair that crossed stays may be filled from anywhere in its own.
pub spec fn is_half_of(stays: Stays, gap: Gap, pair: Pair) -> Bool {
  (gap.event == pair.off or gap.event == pair.on)
    and (is_in_one_stay(stays, pair) or reaches_end_of_stay(stays, gap))
}

pub spec fn reaches_end_of_stay(stays: Stays, gap: Gap) -> Bool {
  gap == within_stay(stays, Gap { event: gap.event, limit: none })
}

proof fn halves_keep_apart(stays: Stays, pair: Pair) {
  require is_pair_in_service(stays, pair), not is_in_one_stay(stays, pair)

  spec first = within_stay(stays, Gap { event: pair.off, limit: none })
  spec second = within_stay(stays, Gap { event: pair.on, limit: none })
  claim every meter: Text, at: Moment {
    Int(first.spans(meter, at)) + Int(second.spans(meter, at)) <= Int(pair.spans(meter, at))
  }
}

proof fn quiet_time_remains(stays: Stays, few: [Pair], all: [Pair], pair: Pair) {
  require every other in few { all.has(other) }
  claim if has_quiet_time(stays, few, pair) { has_quiet_time(stays, all, pair) }
}
