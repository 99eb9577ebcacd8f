// The routes that report figures. Each reads the database as it was at one moment.
import error
import format { Flat }
import json { Json }
import sql
import time { Date }
import server/db { Tx }
import server/http
import server/verbs { Verbs }
import ./access { Employee, Official }
import ./counting { Period }
import ./joins { Classified }
import ./league { Figures, RankBy, Summary }
import ./planner
import ./queries { Only, Sought }
import ./thresholds { Thresholds }
import ./totals { Level }

pub fn add_routes(edit router: http.Router<Text>) {
  // The memory is for a table of streets or towns, which takes about 2 KB for each street.
  router.with(http.Options { memory: 2 << 30, cpu: 10s, time_limit: 5m }, group => {
    group.query("GET /league/:level", show_league)
    group.query("GET /days", show_days)
    group.query("GET /town-totals", show_town_totals)
  })
}

// ## League tables

type Limit = Int where 1 <= it <= 10_000

type Storms = included | excluded | only
Storms is Json

data LeagueQuery {
  from: Date,
  to: Date,
  storms: Storms = :included,
  rank_by: RankBy = :minutes,
  region: Sought?,
  line: Sought?,
  town: Sought?,
  limit: Limit = 100,
  offset: Size = 0,
}

LeagueQuery is http.Query { null_is_none = false }

data LeagueTable is Json {
  from: Date,
  to: Date,
  thresholds: Thresholds,
  storms: Storms,
  storm_days: List<Date>,
  page: Flat<league.Page>,
}

fn show_league(
  employee: Employee,
  edit tx: Tx,
  level: Str,
  query: LeagueQuery,
  _: Only<LeagueQuery>,
) -> LeagueTable {
  // The reply has the page that was asked for, made from all that the database counted.
  claim if succeeds and Level.from_name(level) is some(asked) {
    last counting.parts returned counted
      and result.page.value
        == league.page_of(counted, asked, query.rank_by, query.offset, query.limit)
  }

  areas = error.found(Level.from_name(level))
  period = Period(query.from, query.to)
  own = thresholds.of(employee, edit tx)

  var storm_days = List<Date>()
  if own.storm_minutes_per_customer is not none {
    storm_days =
      counting.days(employee, edit tx, period, own).filter(it => it.is_storm).map(it => it.day)
  } else if query.storms != :included {
    fail error.conflict("you have no threshold for storm days", code: "no_storm_threshold")
  }

  var entries = employee.meter_entries()
  if query.town is some(town) {
    hashing = planner.join_by_hashing(edit tx)
    entries = employee.meter_entries_in(town, hashing)
  }

  var customers = joins.customers_of(entries)
  if query.region is some(region) { customers = customers.where("region = {region}") }
  if query.line is some(line) { customers = customers.where("line = {line}") }

  counted = query.storms.select(counting.interruptions_in(period, customers, own), storm_days)
  parts = counting.parts(edit tx, period, counting.grain_of(areas), customers, counted)
  LeagueTable {
    from: period.from,
    to: period.to,
    thresholds: own,
    storms: query.storms,
    storm_days,
    page: Flat(league.page_of(parts, areas, query.rank_by, query.offset, query.limit)),
  }
}

// A storm doesn't cause planned work, so that counts as on any other day.
fn Storms.select(self, all: sql.Rows<Classified>, storm_days: [Date]) -> sql.Rows<Classified> {
  match self {
    :included => all
    :excluded => all.where("day <> all({storm_days}::date[]) or is_planned")
    :only => all.where("day = any({storm_days}::date[]) and not is_planned")
  }
}

// ## Days

data PeriodQuery is http.Query { from: Date, to: Date }
data DayFigures is Json { day: Date, is_storm: Bool, unplanned: Figures }
data Days is Json { from: Date, to: Date, thresholds: Thresholds, days: List<DayFigures> }

fn show_days(employee: Employee, edit tx: Tx, query: PeriodQuery, _: Only<PeriodQuery>) -> Days {
  period = Period(query.from, query.to)
  own = thresholds.of(employee, edit tx)
  days = counting.days(employee, edit tx, period, own).map(it => {
    DayFigures {
      day: it.day,
      is_storm: it.is_storm,
      unplanned: Figures.of(it.unplanned, it.customers, days: 1),
    }
  })

  Days { from: period.from, to: period.to, thresholds: own, days }
}

// ## A town's totals

data TownTotals is Json { town: Text, from: Date, to: Date, summary: Flat<Summary> }

// No manager's thresholds apply, so a town is shown all that its people went through.
fn show_town_totals(
  official: Official,
  edit tx: Tx,
  query: PeriodQuery,
  _: Only<PeriodQuery>,
) -> TownTotals {
  period = Period(query.from, query.to)
  hashing = planner.join_by_hashing(edit tx)
  customers = joins.customers_of(official.meter_entries(hashing))
  parts = counting.parts(
    edit tx,
    period,
    :undivided,
    customers,
    counting.interruptions_in(period, customers, Thresholds {}),
  )
  TownTotals {
    town: official.town,
    from: period.from,
    to: period.to,
    summary: Flat(Summary.of(totals.grand_total(parts))),
  }
}
