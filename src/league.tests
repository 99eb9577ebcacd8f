import ./reconstruction { Minutes }

fn line(id: Str, customers: Int, interruptions: Int, customer_minutes: Minutes) -> Part {
  Part {
    area: Area { line: id },
    totals: Totals {
      customers,
      customer_days: customers,
      served: [Span { first: 0, last: 0 }],
      unplanned: Tally { interruptions, customer_minutes },
    },
  }
}

fn order(standings: [Standing]) -> Text {
  standings.map(it => "{it.rank}:{it.area.value.line else ""}").join(" ")
}

test "averages are rounded to four places, and there's none of nothing" {
  summary = Summary.of(line("L1", 3, 2, 100.00).totals)
  expect summary.unplanned.interruptions_per_customer == some(0.6667)
  expect summary.unplanned.minutes_per_customer == some(33.3333)
  expect summary.unplanned.minutes_per_interruption == some(50)
  expect summary.planned.minutes_per_customer == some(0)
  expect summary.planned.minutes_per_interruption is none
  expect Summary.of(Totals {}).unplanned.minutes_per_customer is none
}

test "averages divide by the average number of customers, before that's rounded" {
  summary = Summary.of(Totals {
    customer_days: 4,
    served: [Span { first: 9, last: 9 }, Span { first: 0, last: 1 }, Span { first: 1, last: 1 }],
    unplanned: Tally { interruptions: 2, customer_minutes: 1000 },
  })

  expect summary.average_customers == 1.3333
  expect summary.unplanned.interruptions_per_customer == some(1.5)
  expect summary.unplanned.minutes_per_customer == some(750)
  expect Summary.of(Totals {}).average_customers == 0
}

test "a million customers' minutes can be averaged over the longest period" {
  summary = Summary.of(Totals {
    customer_days: 1_000_000 * 3_652_059,
    served: [Span { first: -719_162, last: 2_932_896 }],
    unplanned: Tally { customer_minutes: 5_000_000_000 },
  })

  expect summary.unplanned.minutes_per_customer == some(5000)
}

test "the worst served per customer comes first, and ties share a rank" {
  rows = [line("D", 5, 0, 0), line("C", 100, 300, 1000), line("B", 1, 1, 10), line("A", 2, 1, 50)]
  expect order(rank(rows, :minutes)) == "1:A 2:B 2:C 4:D"
  expect order(rank(rows, :interruptions)) == "1:C 2:B 3:A 4:D"
}

type Small = Int where 1 <= it <= 4

test "an area's rank is one more than the number that are served worse" (
  lines: List<(Small, Small)>,
) {
  rows =
    List.filled_by(lines.size, i => line("{i}", lines[i].0, 1, Minutes.units(lines[i].1 * 100)))
  standings = rank(rows, :minutes)
  expect standings.size == lines.size and standings.map(it => it.rank).is_sorted()
  for i, (customers, minutes) in lines {
    worse = lines.count(
      ((other_customers, other_minutes)) => other_minutes * customers > minutes * other_customers
    )
    expect standings.any(it => it.area.value.line == "{i}" and it.rank == worse + 1)
  }
}
