import ./samples { minute }

fn entry(start: Int, transformer: Text?) -> Entry {
  Entry { meter: "m", start: minute(start), transformer }
}

test "a stay runs through entries on one transformer, and ends at a move or a retirement" {
  stays = Stays([entry(50, "b"), entry(20, "a"), entry(10, "a"), entry(40, none), entry(30, "b")])
  first = Stay { transformer: "a", start: minute(10), end: minute(30) }
  expect [10, 20, 29].all(at => stays.at("m", minute(at)) == some(first))
  expect stays.at("m", minute(30))
    == some(Stay { transformer: "b", start: minute(30), end: minute(40) })
  expect stays.at("m", minute(50)) == some(Stay { transformer: "b", start: minute(50), end: none })
  expect [9, 40, 49].all(at => stays.at("m", minute(at)) is none)
  expect stays.at("other", minute(10)) is none

  expect stays.is_in_service("m", minute(10), minute(39))
  expect [(9, 10), (39, 40), (39, 50)].all(
    ((from, to)) => not stays.is_in_service("m", minute(from), minute(to))
  )
}

test "an undated entry holds until the first dated one" (at: Moment) {
  stays = Stays([entry(10, "b"), Entry { meter: "m", start: none, transformer: "a" }])
  expect stays.at("m", at)?.transformer == if at < minute(10) { "a" } else { "b" }
}
