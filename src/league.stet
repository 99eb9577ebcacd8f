// Turns totals into averages per customer, and ranks areas by them.
import format { Flat }
import json { Json }
import ./totals { Area, Part, Tally, Totals }

pub type Average = Decimal(4)

// Says whether `average` is `hundredths` divided by `count`, to the nearest ten-thousandth.
spec fn is_average(average: Average?, hundredths: Int, count: Int) -> Bool {
  value = average else return count <= 0
  count > 0 and -count < 2 * (value.units * count - hundredths * 100) <= count
}

// There's no average of nothing.
fn average_of(hundredths: Int, count: Int) -> Average? {
  claim is_average(result, hundredths, count)

  if count <= 0 { return none }
  Average.units((hundredths * 200 + count).floor_div(count * 2))
}

pub data Figures {
  tally: Flat<Tally>,
  interruptions_per_customer: Average?,  // SAIFI
  minutes_per_customer: Average?,        // SAIDI
  minutes_per_interruption: Average?,    // CAIDI
}

pub Figures is Json { writes_null = true }

spec fn is_figures_of(figures: Figures, tally: Tally, customers: Int) -> Bool {
  figures.tally.value == tally
    and is_average(figures.interruptions_per_customer, tally.interruptions * 100, customers)
    and is_average(figures.minutes_per_customer, tally.customer_minutes.units, customers)
    and is_average(
      figures.minutes_per_interruption, tally.customer_minutes.units, tally.interruptions,
    )
}

pub fn Figures.of(tally: Tally, customers: Int) -> Figures {
  claim is_figures_of(result, tally, customers)

  Figures {
    tally: Flat(tally),
    interruptions_per_customer: average_of(tally.interruptions * 100, customers),
    minutes_per_customer: average_of(tally.customer_minutes.units, customers),
    minutes_per_interruption: average_of(tally.customer_minutes.units, tally.interruptions),
  }
}

pub data Summary is Json { customers: Int, unplanned: Figures, planned: Figures }

// Averages are over all of the customers, and not just those who lost power.
spec fn is_summary_of(summary: Summary, sums: Totals) -> Bool {
  summary.customers == sums.customers
    and is_figures_of(summary.unplanned, sums.unplanned, sums.customers)
    and is_figures_of(summary.planned, sums.planned, sums.customers)
}

pub fn Summary.of(sums: Totals) -> Summary {
  claim is_summary_of(result, sums)

  Summary {
    customers: sums.customers,
    unplanned: Figures.of(sums.unplanned, sums.customers),
    planned: Figures.of(sums.planned, sums.customers),
  }
}

// Areas are ranked by their unplanned minutes, or interruptions, per customer.
pub type RankBy = minutes | interruptions

pub data Standing is Json { rank: Int, area: Flat<Area>, summary: Flat<Summary> }

fn Standing.score(self, by: RankBy) -> Average {
  unplanned = @summary.value.unplanned
  score = match by {
    :minutes => unplanned.minutes_per_customer
    :interruptions => unplanned.interruptions_per_customer
  }

  score else panic("a ranked area has a customer")
}

// Puts the worst served first. Areas with the same score share a rank, and are in order of name.
pub fn rank(rows: [Part], by: RankBy) -> List<Standing> {
  claim result.size == rows.size
  claim every it in result {
    any row in rows {
      it.area.value == row.area and is_summary_of(it.summary.value, row.totals)
    }
  }

  var standings = rows.map(row => Standing {
    rank: 0,
    area: Flat(row.area),
    summary: Flat(Summary.of(row.totals)),
  })

  standings.sort_by(it => (-it.score(by).units, name_of(it.area.value)))
  for i in 0..standings.size {
    is_tied = i > 0 and standings[i - 1].score(by) == standings[i].score(by)
    standings[i].rank = if is_tied { standings[i - 1].rank } else { i + 1 }
  }

  standings
}

fn name_of(area: Area) -> List<Text> {
  [area.transformer, area.line, area.region, area.town, area.street].filter_map(name => name)
}
