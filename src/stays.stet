// A stay is a meter's unbroken run of days on one transformer.
import sql { Row }
import ./pairing { Event, Gap, Pair }

// A meter's entry, with the moment at which its first day begins. An undated one has no start, and
// a retirement has no transformer.
pub data Entry is Row { meter: Text, start: Moment?, transformer: Text? }

// It lasts from `start` until just before `end`.
pub data Stay { transformer: Str, start: Moment, end: Moment? }

pub fn Stay.has(self, at: Moment) -> Bool { @start <= at and not (@end is some(end) and end <= at) }

// A meter goes onto another transformer, or out of service.
data Change { at: Moment, transformer: Text? }

const earliest_moment = Moment.checked_from_micros(-(1 << 59)) else panic("it's in range")

pub type Stays { changes: Map<Text, List<Change>> }
  claim every _, own in @changes { own.sorted((a, b) => a.at < b.at) }

// The entries may be in any order, but have to be all of those of their meters.
pub fn Stays.new(entries: [Entry]) -> Stays {
  var changes = Map<Text, List<Change>>()
  for meter, of_one in entries.group_by(entry => entry.meter) {
    var own =
      of_one.map(it => Change { at: it.start else earliest_moment, transformer: it.transformer })
    own.sort_by(change => change.at)
    own.dedup_by(change => change.transformer)
    changes[meter] = own
  }

  Stays { changes }
}

// Returns none if the meter is out of service then.
pub fn Stays.at(self, meter: Text, at: Moment) -> Stay? {
  claim if result is some(stay) { stay.has(at) }

  own = try @changes.get(meter)
  next = own.partition_point(change => change.at <= at)
  last = try own.get(next - 1)
  Stay { transformer: try last.transformer, start: last.at, end: own.get(next)?.at }
}

// A meter is never on two transformers at once.
pub proof fn stays_dont_overlap(stays: Stays, meter: Text, at: Moment) {
  claim if stays.at(meter, at) is some(stay) {
    every other: Moment {
      if stay.has(other) { stays.at(meter, other) == some(stay) }
    }
  }
}

pub spec fn Stays.serve_throughout(self, meter: Text, from: Moment, to: Moment) -> Bool {
  every at: Moment {
    if from <= at <= to { @at(meter, at) is not none }
  }
}

// Says whether the meter is in service at both of these times, and at every one between them.
pub fn Stays.is_in_service(self, meter: Text, from: Moment, to: Moment) -> Bool {
  claim if from <= to { result == @serve_throughout(meter, from, to) }

  var reached = from
  loop {
    invariant from <= reached and (reached == from or reached <= to)
    invariant every at: Moment {
      if from <= at < reached { @at(meter, at) is not none }
    }

    stay = @at(meter, reached) else return false
    reached = stay.end else return true
    if reached > to { return true }
  }
}

// ## Events, pairs and gaps

pub fn transformer_of(stays: Stays, event: Event) -> Str? {
  stays.at(event.meter, event.at)?.transformer
}

pub fn is_in_one_stay(stays: Stays, pair: Pair) -> Bool {
  stays.at(pair.off.meter, pair.off.at) is some(stay) and stay.has(pair.on.at)
}

// Narrows the gap to the stay of its event. A limit is itself outside the gap.
pub fn within_stay(stays: Stays, gap: Gap) -> Gap {
  own = gap.event
  stay = stays.at(own.meter, own.at) else return gap
  match own.kind {
    :off => {
      end = stay.end else return gap
      Gap { event: own, limit: min(end, gap.limit else end) }
    }
    :on => {
      just_before = Moment.checked_from_micros(stay.start.micros() - 1) else return gap
      Gap { event: own, limit: max(just_before, gap.limit else just_before) }
    }
  }
}
