// The routes that report figures. Each reads the database as it was at one moment.
import error
import json { Json }
import time { Date }
import server/db { Tx }
import server/http
import server/verbs { Verbs }
import ./access { Employee }
import ./counting { Period }
import ./league { RankBy, Standing, Summary }
import ./totals { Level }

pub fn add_routes(edit router: http.Router<Text>) {
  router.with(http.Options { cpu: 10s, time_limit: 5m }, group => {
    group.query("GET /league/:level", show_league)
  })
}

// ## League tables

type Limit = Int where 1 <= it <= 10_000

data LeagueQuery is http.Query {
  from: Date,
  to: Date,
  rank_by: RankBy = :minutes,
  region: Text?,
  line: Text?,
  town: Text?,
  limit: Limit = 100,
  offset: Size = 0,
}

// `total` and `row_count` cover all of the rows, and not just those that are shown.
data LeagueTable is Json {
  from: Date,
  to: Date,
  total: Summary,
  row_count: Int,
  rows: List<Standing>,
}

fn show_league(employee: Employee, edit tx: Tx, level: Str, query: LeagueQuery) -> LeagueTable {
  areas = error.found(Level.from_name(level))
  period = Period(query.from, query.to)

  var customers = employee.customers()
  if query.town is some(town) { customers = employee.customers_in(town) }
  if query.region is some(region) { customers = customers.where("region = {region}") }
  if query.line is some(line) { customers = customers.where("line = {line}") }

  parts = counting.parts(edit tx, customers, counting.interruptions_in(period, customers))
  standings = league.rank(totals.roll_up(parts, areas), query.rank_by)
  LeagueTable {
    from: period.from,
    to: period.to,
    total: Summary.of(totals.grand_total(parts)),
    row_count: standings.size,
    rows: standings[min(query.offset, standings.size)..].first_items(query.limit),
  }
}
