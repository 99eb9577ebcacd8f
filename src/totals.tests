fn site(region: Str, line: Str, transformer: Str, town: Str, street: Str) -> Area {
  Area { region, line, transformer, town, street }
}

fn lost(area: Area, customers: Int, customer_minutes: Minutes) -> Part {
  Part { area, totals: Totals { customers, unplanned: Tally { customer_minutes } } }
}

fn sample() -> List<Part> {
  [
    lost(site("Umbria", "L1", "T1", "Todi", "Via Roma"), 3, 0.02),
    lost(site("Umbria", "L1", "T1", "Todi", "Via Verdi"), 1, 10.00),
    lost(site("Umbria", "L1", "T2", "Todi", "Via Verdi"), 2, 0),
    lost(site("Umbria", "L2", "T3", "Narni", "Via Roma"), 2, 0.33),
  ]
}

test "transformers add up to lines, and lines to regions" {
  expect roll_up(sample(), :transformers).map(row => row.totals.customers) == [4, 2, 2]
  expect roll_up(sample(), :lines) == [
    lost(Area { region: "Umbria", line: "L1" }, 6, 10.02),
    lost(Area { region: "Umbria", line: "L2" }, 2, 0.33),
  ]
  expect roll_up(sample(), :regions) == [lost(Area { region: "Umbria" }, 8, 10.35)]
}

test "a street may span transformers, and isn't mixed up with its namesake in another town" {
  expect roll_up(sample(), :streets) == [
    lost(Area { town: "Todi", street: "Via Roma" }, 3, 0.02),
    lost(Area { town: "Todi", street: "Via Verdi" }, 3, 10.00),
    lost(Area { town: "Narni", street: "Via Roma" }, 2, 0.33),
  ]
  expect roll_up(sample(), :towns).map(row => row.totals.customers) == [6, 2]
}

expect roll_up([], :lines).is_empty() and grand_total([]) == Totals {}
