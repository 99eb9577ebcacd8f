// The lemmas behind medians' claims.
part of medians

spec fn has_vote(ballots: [Ballot], question: Question) -> Bool {
  any ballot in ballots { ballot.votes_on(question) }
}

// A trip that fits only goes without a vote if a closer one fits too.
proof fn closest_trip_votes(
  trips: [Trip],
  ballots: [Ballot],
  tie: Tie,
  i: Int,
  question: Question,
) {
  require ballots.size == trips.size,
    every j, ballot in ballots { ballot == ballot_for(trips, j, tie) }
  require 0 <= i < trips.size, fits(trips[i], question)
  claim has_vote(ballots, question)
  decreases if question.at < ballots[i].first {
    i
  } else if question.at >= ballots[i].yields_from {
    trips.size - i
  } else {
    0
  }

  if question.at < ballots[i].first {
    closest_trip_votes(trips, ballots, tie, i - 1, question)
  } else if not ballots[i].votes_on(question) {
    closest_trip_votes(trips, ballots, tie, i + 1, question)
  }
}
