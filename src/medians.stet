// Finds the median of the neighbors' votes, for many gaps at once. A bad fault has so many gaps,
// each with so many neighbors, that counting every gap's votes could take hours.
//
// Times are in microseconds, and rise from the end of an interruption that's known to the end
// that's missing. Meters go by numbers, and equal votes are in the order of those.
part proofs/medians

// Meters whose events are no further apart than this saw the same loss or restoration.
const clock_tolerance = 5m.micros()

// Any Moment fits.
pub type Time = Int where -(1 << 60) <= it <= 1 << 60

// A neighbor's interruption.
pub data Trip { meter: Int, near: Time, far: Time }

// A gap. The missing time is after `at` and before `limit`.
pub data Question { meter: Int, at: Time, limit: Int }

pub spec fn fits(trip: Trip, question: Question) -> Bool {
  trip.meter != question.meter
    and -300_000_000 <= trip.near - question.at <= 300_000_000
    and question.at < trip.far < question.limit
}

// Which of a neighbor's trips has its vote, if two are equally close to a question.
pub type Tie = lower | higher

// Each neighbor votes for the `far` of its closest trip that fits. Returns the median for each
// question that has a vote, which is the lower of two. One meter's trips mustn't overlap.
pub fn choose(trips: [Trip], questions: [Question], tie: Tie) -> Map<Question, Trip> {
  claim every question, trip in result { trips.has(trip) and fits(trip, question) }
  claim every question in questions, trip in trips {
    if fits(trip, question) { result.has(question) }
  }

  in_turn = trips.sorted_by(it => (it.meter, it.near))
  var ballots = List.filled_by(trips.size, i => ballot_for(in_turn, i, tie))
  prove every question in questions, i in 0..trips.size {
    if fits(in_turn[i], question) { has_vote(ballots, question) }
  } by {
    closest_trip_votes(in_turn, ballots, tie, i, question)
  }

  ballots.sort_by_int(it => it.trip.far)

  Map.of_pairs(medians_of(ballots, questions, :at))
}

// A trip votes on the questions from `first` to `last`. But from `yields_from` on, the meter's next
// trip is closer, and votes instead unless `next_far` is beyond the question's limit.
data Ballot { trip: Trip, first: Int, last: Int, yields_from: Int, next_far: Int }

fn ballot_for(trips: [Trip], i: Int, tie: Tie) -> Ballot {
  trip = trips[i]
  var ballot = Ballot {
    trip,
    first: trip.near - clock_tolerance,
    last: min(trip.near + clock_tolerance, trip.far - 1),
    yields_from: Int.max_value(),
    next_far: Int.max_value(),
  }

  if trips.get(i - 1) is some(before) and is_followed_by(before, trip) {
    ballot.first = max(ballot.first, min(before.far, first_closer_to(trip, before, tie)))
  }

  if trips.get(i + 1) is some(next) and is_followed_by(trip, next) {
    ballot.yields_from = first_closer_to(next, trip, tie)
    ballot.next_far = next.far
  }

  ballot
}

fn is_followed_by(a: Trip, b: Trip) -> Bool {
  a.meter == b.meter and a.near < b.near and a.far <= b.far
}

fn first_closer_to(higher: Trip, lower: Trip, tie: Tie) -> Int {
  (lower.near + higher.near + if tie == :lower { 2 } else { 1 }).floor_div(2)
}

data Point { at: Int, limit: Int }

// The least and the greatest `at` and `limit` of some questions.
data Bounds { low: Point, high: Point }

// Says whether it votes on every question in the bounds, leaving aside its own meter's.
fn Ballot.votes_on_all(self, bounds: Bounds) -> Bool {
  Bounds { low, high } = bounds
  @first <= low.at
    and high.at <= @last
    and @trip.far < low.limit
    and not (@yields_from <= high.at and @next_far < high.limit)
}

// If this is false, it votes on no question in the bounds.
fn Ballot.may_vote_on_any(self, bounds: Bounds) -> Bool {
  Bounds { low, high } = bounds
  @first <= high.at
    and low.at <= @last
    and @trip.far < high.limit
    and not (@yields_from <= low.at and @next_far < low.limit)
}

fn Ballot.votes_on(self, question: Question) -> Bool {
  point = Point { at: question.at, limit: question.limit }
  @votes_on_all(Bounds { low: point, high: point }) and @trip.meter != question.meter
}

type Axis = at | limit

// This many questions, or ballots, aren't worth dividing.
const few = 8

// Returns each question that has a vote, with its median. The ballots are in order of their votes.
// Questions that are close together get nearly the same votes, so this halves them again and again,
// and each half keeps just the ballots that it needs.
fn medians_of(
  ballots: [Ballot],
  take questions: List<Question>,
  axis: Axis,
) -> List<(Question, Trip)> {
  claim every it in result {
    any ballot in ballots { ballot.trip == it.1 and ballot.votes_on(it.0) }
  }

  claim every question in old questions {
    if has_vote(ballots, question) {
      any it in result { it.0 == question }
    }
  }

  claim terminates
  decreases questions.size

  if questions.size <= few or ballots.size <= few {
    return questions.filter_map(question => (question, try median(ballots, question)))
  }

  needed = needed_for(ballots, questions)
  questions.sort_by_int(it => if axis == :at { it.at } else { it.limit })
  upper = questions.split_off(questions.size / 2)
  other = if axis == :at { Axis.limit } else { Axis.at }
  medians_of(needed, questions, other) + medians_of(needed, upper, other)
}

fn median(ballots: [Ballot], question: Question) -> Trip? {
  claim if result is some(trip) {
    any ballot in ballots { ballot.trip == trip and ballot.votes_on(question) }
  } else {
    not has_vote(ballots, question)
  }

  votes = ballots.filter(it => it.votes_on(question))
  votes.get((votes.size - 1) / 2)?.trip
}

// Leaves out the ballots that vote on none of these questions. Of those that vote on all, it leaves
// out equally many from each end, which moves no median so long as those are clear of the middle.
// They are if the rest of them outnumber the ballots that vote on just some.
fn needed_for(ballots: [Ballot], questions: [Question]) -> List<Ballot> {
  proved require not questions.is_empty()
  claim every ballot in result { ballots.has(ballot) }
  claim every question in questions {
    if has_vote(ballots, question) { has_vote(result, question) }
  }

  var low = Point { at: Int.max_value(), limit: Int.max_value() }
  var high = Point { at: Int.min_value(), limit: Int.min_value() }
  for i, it in questions {
    invariant every seen in questions[..i] {
      low.at <= seen.at <= high.at and low.limit <= seen.limit <= high.limit
    }

    low = Point { at: min(low.at, it.at), limit: min(low.limit, it.limit) }
    high = Point { at: max(high.at, it.at), limit: max(high.limit, it.limit) }
  }

  bounds = Bounds { low, high }
  askers = Set.of(questions.map(it => it.meter))
  is_sure = ballots.map(it => it.votes_on_all(bounds) and not askers.has(it.trip.meter))
  sure = is_sure.count(it => it)
  possible = ballots.count(it => it.may_vote_on_any(bounds))
  spare = max(0, sure - (possible - sure) - 1) / 2

  var needed = List<Ballot>(), seen = 0
  needed.reserve(possible - 2 * spare)
  for i, ballot in ballots {
    invariant seen == is_sure[..i].count(it => it) and every it in needed { ballots.has(it) }
    invariant every j in 0..i {
      if not is_sure[j] and ballots[j].may_vote_on_any(bounds) { needed.has(ballots[j]) }
    }

    invariant if seen > spare {
      any it in needed { it.votes_on_all(bounds) and not askers.has(it.trip.meter) }
    }

    if is_sure[i] {
      if spare <= seen < sure - spare { needed.push(ballot) }
      seen += 1
    } else if ballot.may_vote_on_any(bounds) {
      needed.push(ballot)
    }
  }

  needed
}
