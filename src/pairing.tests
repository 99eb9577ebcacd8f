import ./samples { minute, off, on }

test "each meter's events are paired, whatever their order and however often they come" {
  paired = pair_up([on("a1", 30), off("a2", 11), off("a1", 10), on("a2", 20), on("a1", 30)])
  expect paired.pairs == [
    Pair { off: off("a1", 10), on: on("a1", 30) },
    Pair { off: off("a2", 11), on: on("a2", 20) },
  ]
  expect paired.gaps.is_empty()
}

test "two offs or two ons in a row leave a gap, which the other event bounds" {
  paired = pair_up([off("a1", 10), off("a1", 50), on("a1", 60), on("a1", 90)])
  expect paired.pairs == [Pair { off: off("a1", 50), on: on("a1", 60) }]
  expect paired.gaps == [
    Gap { event: off("a1", 10), limit: minute(50) },
    Gap { event: on("a1", 90), limit: minute(60) },
  ]
}

test "one meter's off isn't paired with another's on" {
  paired = pair_up([off("a1", 10), on("a2", 20)])
  expect paired.pairs.is_empty()
  expect paired.gaps
    == [Gap { event: off("a1", 10), limit: none }, Gap { event: on("a2", 20), limit: none }]
}

test "an off and an on at the same instant cancel out" {
  failed_reclosing = [off("a1", 10), on("a1", 20), off("a1", 20), on("a1", 30)]
  expect pair_up(failed_reclosing).pairs == [Pair { off: off("a1", 10), on: on("a1", 30) }]

  // A flicker weeks later doesn't end an interruption whose own on was lost.
  flicker = pair_up([off("a1", 10), off("a1", 50_000), on("a1", 50_000)])
  expect flicker == Paired { pairs: [], gaps: [Gap { event: off("a1", 10), limit: none }] }
}

expect pair_up([]) == Paired { pairs: [], gaps: [] }
