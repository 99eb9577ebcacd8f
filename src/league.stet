// Turns totals into averages per customer, and ranks areas by them.
part proofs/league

import format { Flat }
import json { Json }
import ./spans { Span }
import ./totals { Area, Level, Measure, Part, Tally, Totals }

pub type Average = Decimal(4)

// Says whether `average` is `hundredths` divided by `count`, to the nearest ten-thousandth.
spec fn is_average(average: Average?, hundredths: Int, count: Int) -> Bool {
  value = average else return count <= 0
  count > 0 and -count < 2 * (value.units * count - hundredths * 100) <= count
}

// There's no average of nothing. Minutes times the days of a very long period don't fit in an Int.
fn average_of(hundredths: i128, count: Int) -> Average? {
  claim is_average(result, hundredths, count)

  if count <= 0 { return none }
  Average.units(Int((hundredths * 200 + count).floor_div(i128(count) * 2)))
}

pub data Figures {
  tally: Flat<Tally>,
  interruptions_per_customer: Average?,  // SAIFI
  minutes_per_customer: Average?,        // SAIDI
  minutes_per_interruption: Average?,    // CAIDI
}

pub Figures is Json { writes_null = true }

// The average number of customers is `customer_days / days`, which is divided by without rounding.
spec fn is_figures_of(figures: Figures, tally: Tally, customer_days: Int, days: Int) -> Bool {
  figures.tally.value == tally
    and is_average(
      figures.interruptions_per_customer,
      tally.interruptions * 100 * days,
      customer_days,
    )
    and is_average(figures.minutes_per_customer, tally.customer_minutes.units * days, customer_days)
    and is_average(
      figures.minutes_per_interruption, tally.customer_minutes.units, tally.interruptions,
    )
}

pub fn Figures.of(tally: Tally, customer_days: Int, days: Int) -> Figures {
  claim is_figures_of(result, tally, customer_days, days)

  Figures {
    tally: Flat(tally),
    interruptions_per_customer: average_of(tally.interruptions * 100 * days, customer_days),
    minutes_per_customer: average_of(tally.customer_minutes.units * days, customer_days),
    minutes_per_interruption: average_of(tally.customer_minutes.units, tally.interruptions),
  }
}

pub data Summary {
  customers: Int,
  customer_days: Int,
  average_customers: Average,
  served: List<Span> = [],
  unplanned: Figures,
  planned: Figures,
}

pub Summary is Json { skip served }

// Averages are over all of the customers, and not just those who lost power, on the days when there
// were any.
spec fn is_summary_of(summary: Summary, sums: Totals) -> Bool {
  days = spans.days_in(sums.served)
  summary.shown() == sums
    and is_figures_of(summary.unplanned, sums.unplanned, sums.customer_days, days)
    and is_figures_of(summary.planned, sums.planned, sums.customer_days, days)
    and if days > 0 {
      is_average(summary.average_customers, sums.customer_days * 100, days)
    } else {
      summary.average_customers == 0
    }
}

pub spec fn Summary.shown(self) -> Totals {
  Totals {
    customers: @customers,
    customer_days: @customer_days,
    served: @served,
    unplanned: @unplanned.tally.value,
    planned: @planned.tally.value,
  }
}

pub fn Summary.of(sums: Totals) -> Summary {
  claim is_summary_of(result, sums)

  days = spans.count_days(sums.served)
  Summary {
    customers: sums.customers,
    customer_days: sums.customer_days,
    average_customers: average_of(sums.customer_days * 100, days) else 0,
    served: sums.served,
    unplanned: Figures.of(sums.unplanned, sums.customer_days, days),
    planned: Figures.of(sums.planned, sums.customer_days, days),
  }
}

// Areas are ranked by their unplanned minutes, or interruptions, per customer.
pub type RankBy = minutes | interruptions

pub data Standing is Json { rank: Int, area: Flat<Area>, summary: Flat<Summary> }

fn Standing.score(self, by: RankBy) -> Average {
  unplanned = @summary.value.unplanned
  score = match by {
    :minutes => unplanned.minutes_per_customer
    :interruptions => unplanned.interruptions_per_customer
  }

  score else panic("a ranked area has a customer")
}

// The area and the totals that a row shows.
pub spec fn Standing.shown(self) -> Part {
  Part { area: @area.value, totals: @summary.value.shown() }
}

// In ten-thousandths, as it's shown.
pub spec fn Standing.badness(self, by: RankBy) -> Int {
  figures = @summary.value.unplanned
  average = if by == :minutes {
    figures.minutes_per_customer
  } else {
    figures.interruptions_per_customer
  }

  if average is some(value) { value.units } else { 0 }
}

// The worst served is first, and a rank is one more than the number that are served worse.
pub spec fn is_ranked(standings: [Standing], by: RankBy) -> Bool {
  standings.sorted((a, b) => a.badness(by) > b.badness(by)) and every it in standings {
    it.rank == 1 + standings.count(other => other.badness(by) > it.badness(by))
  }
}

// Areas with the same score share a rank, and are in order of name.
fn rank(rows: [Part], by: RankBy) -> List<Standing> {
  claim is_permutation(result.map(it => it.shown()), rows)
  claim every it in result { is_summary_of(it.summary.value, it.shown().totals) }
  claim is_ranked(result, by)

  var standings = rows.map(row => Standing {
    rank: 0,
    area: Flat(row.area),
    summary: Flat(Summary.of(row.totals)),
  })

  spec unsorted = standings
  prove unsorted.map(it => it.shown()) == rows
  standings.sort_by(it => name_of(it.area.value))

  // This keeps ties in their order. Subtracting from -1 can't overflow, as negating could.
  standings.sort_by_int(it => -1 - it.score(by).units)
  spec sorted = standings
  proof permutation_map(sorted, unsorted, it => it.shown())
  prove sorted.sorted((a, b) => a.badness(by) > b.badness(by))

  for i in 0..standings.size {
    invariant standings.size == sorted.size
    invariant every j in 0..sorted.size {
      standings[j].area == sorted[j].area and standings[j].summary == sorted[j].summary
    }

    invariant every j in 0..i { is_first_of_ties(sorted, by, j, standings[j].rank - 1) }

    is_tied = i > 0 and standings[i - 1].score(by) == standings[i].score(by)
    standings[i].rank = if is_tied { standings[i - 1].rank } else { i + 1 }
  }

  prove standings.map(it => it.shown()) == sorted.map(it => it.shown())
  prove every j in 0..standings.size {
    standings[j].rank == 1 + standings.count(other => other.badness(by) > standings[j].badness(by))
  } by {
    all_before_are_worse(standings, by, standings[j].badness(by), standings[j].rank - 1)
  }

  standings
}

fn name_of(area: Area) -> List<Text> {
  [area.transformer, area.line, area.region, area.town, area.street].filter_map(name => name)
}

// ## Whole tables

// Returns every row of the table of the areas at `level`.
fn table_of(parts: [Part], level: Level, by: RankBy) -> List<Standing> {
  // Each area has exactly one row, and there are no others.
  claim every area: Area {
    result.count(it => it.area.value == area)
      == Int(any part in parts { part.area.at(level) == area })
  }

  claim every it in result, measure: Measure {
    totals.amount(it.shown().totals, measure)
      == totals.amount_in(parts, level, it.area.value, measure)
  }

  // An area is averaged over the days on which any part of it had a customer, and no others.
  claim every it in result, span: Span {
    it.summary.value.served.has(span) == totals.is_served_in(parts, level, it.area.value, span)
  }

  claim every it in result { is_summary_of(it.summary.value, it.shown().totals) }
  claim is_ranked(result, by)

  claim every measure: Measure {
    result.sum(it => totals.amount(it.shown().totals, measure))
      == parts.sum(part => totals.amount(part.totals, measure))
  }

  claim every wide: Level, area: Area, measure: Measure {
    if totals.is_within(level, wide) {
      totals.amount_in(result.map(it => it.shown()), wide, area, measure)
        == totals.amount_in(parts, wide, area, measure)
    }
  }

  rows = totals.roll_up(parts, level)
  standings = rank(rows, by)
  prove every area: Area {
    standings.count(it => it.area.value == area) == rows.count(row => row.area == area)
  } by {
    same_count(standings, rows, area)
  }

  prove every measure: Measure {
    standings.sum(it => totals.amount(it.shown().totals, measure))
      == rows.sum(row => totals.amount(row.totals, measure))
  } by {
    same_sum(standings, rows, measure)
  }

  standings
}

// Each number in a line's row is exactly the sum of those in its transformers' rows, and each in a
// region's is that of its lines'. The same goes for a town and its streets.
pub proof fn levels_add_up(
  parts: [Part],
  narrow: Level,
  wide: Level,
  by: RankBy,
  measure: Measure,
) {
  require totals.is_within(narrow, wide)
  claim if table_of(parts, wide, by) returns wide_rows
      and table_of(parts, narrow, by) returns narrow_rows {
    every row in wide_rows {
      totals.amount(row.shown().totals, measure)
        == totals.amount_in(narrow_rows.map(it => it.shown()), wide, row.area.value, measure)
    }
  }
}

// `total` and `row_count` cover all of the rows, and not just those that are shown.
pub data Page is Json { total: Summary, row_count: Int, rows: List<Standing> }

pub fn page_of(parts: [Part], level: Level, by: RankBy, offset: Size, limit: Size) -> Page {
  claim result.row_count == table_of(parts, level, by).size
  claim result.rows.size == max(0, min(limit, result.row_count - offset))
  claim every i, row in result.rows { row == table_of(parts, level, by)[offset + i] }

  claim is_summary_of(result.total, result.total.shown())
  claim every span: Span {
    result.total.served.has(span) == any part in parts { part.totals.served.has(span) }
  }

  claim every measure: Measure {
    totals.amount(result.total.shown(), measure)
      == table_of(parts, level, by).sum(it => totals.amount(it.shown().totals, measure))
  }

  standings = table_of(parts, level, by)
  Page {
    total: Summary.of(totals.grand_total(parts)),
    row_count: standings.size,
    rows: standings[min(offset, standings.size)..].first_items(limit),
  }
}
