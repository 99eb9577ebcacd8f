import random

const minute = 1m.micros()

// Counts one question's votes, straight from the rule in NOTES.md.
fn counted_alone(trips: [Trip], question: Question, tie: Tie) -> Trip? {
  fitting = trips.filter(it => {
    it.meter != question.meter
      and (it.near - question.at).abs() <= 5 * minute
      and question.at < it.far < question.limit
  })

  votes = fitting
    .group_by(it => it.meter)
    .values()
    .filter_map(
      own => own.min_by(
        it => ((it.near - question.at).abs(), if tie == :lower { it.near } else { -it.near })
      )
    )
    .sorted_by(it => (it.far, it.meter))
  votes.get(votes.size.ceil_div(2) - 1)
}

// Times are on a grid, give or take a microsecond, so ties and near misses are common.
test "the medians are those of each question's own votes" (seed: u64) {
  var rng = random.new(seed), trips = List<Trip>()
  meters = List.filled_by(1 + rng.below(80), n => n)
  (step, spread) = ([minute / 6, minute][rng.below(2)], 1 + rng.below(20))
  for meter in meters {
    var far = rng.below(spread) * step - 5 * minute
    for _ in 0..rng.below(6) {
      near = far + rng.below(3) * step + 1
      far = near + rng.below(spread) * step + 1
      trips.push(Trip { meter, near, far })
      far = far.round_up(step) - rng.below(2)
    }
  }

  questions = List.filled_by(rng.below(200), _ => {
    at = rng.below(spread) * step / 2 + rng.below(3) - 1
    limit = if rng.below(3) == 0 {
      Int.max_value()
    } else {
      at + rng.below(3 * spread) * step + rng.below(3)
    }

    Question { meter: meters[rng.below(meters.size)], at, limit }
  })

  rng.shuffle(edit trips)
  tie = Tie.all[rng.below(2)]
  chosen = choose(trips, questions, tie)
  for question in questions {
    expect chosen.get(question) == counted_alone(trips, question, tie)
  }
}
