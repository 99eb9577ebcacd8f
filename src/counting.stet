// Has the database count customers and interruptions, for each area or for each day.
import error
import sql { Row }
import time { Date, DayNumber }
import server/db { Tx }
import ./access { Employee }
import ./joins { Classified, Customer }
import ./planner
import ./spans { Span }
import ./thresholds { Thresholds }
import ./totals { Area, Level, Part, Tally, Totals }

// Days in Italian time, including both ends.
pub type Period { pub readonly from: Date, pub readonly to: Date }

pub fn Period.new(from: Date, to: Date) -> Period {
  if to < from {
    fail error.with_field(error.bad_request("can't be before from"), "to")
  }

  Period { from, to }
}

fn customers_during(period: Period, customers: sql.Rows<Customer>) -> sql.Rows<Customer> {
  during = planner.likely<Period>("since <= {period.to} and {period.from} < until")
  customers.where("{during}")
}

// Returns the interruptions that count. An unresolved one may have any length, so it always does.
pub fn interruptions_in(
  period: Period,
  customers: sql.Rows<Customer>,
  thresholds: Thresholds,
) -> sql.Rows<Classified> {
  all = joins.interruptions_of(customers).where("day between {period.from} and {period.to}")
  most = thresholds.ignore_up_to_minutes else return all
  all.where("minutes is null or minutes > {most}")
}

const tally_columns: Sql = """
  count(*) filter (where status <> 'unresolved') as interruptions,
  coalesce(sum(minutes), 0) as customer_minutes,
  count(*) filter (where status = 'estimated') as estimated_interruptions,
  coalesce(sum(minutes) filter (where status = 'estimated'), 0) as estimated_minutes,
  count(*) filter (where status = 'unresolved') as unresolved
  """

// The lists hold the ends of each run of days on which the area had a customer.
data Served is Row {
  area: Area,
  customers: Int,
  customer_days: Int,
  firsts: List<DayNumber>,
  lasts: List<DayNumber>,
}

fn Served.totals(self) -> Totals {
  served = List.filled_by(@firsts.size, i => Span { first: @firsts[i], last: @lasts[i] })
  Totals { customers: @customers, customer_days: @customer_days, served }
}

data Interrupted is Row { area: Area, is_planned: Bool, tally: Tally }

// What the counts are divided by. A report's memory goes by the number of parts.
pub type Grain = transformers | streets | undivided

pub table grain_of(level: Level) -> Grain {
  :transformers or :lines or :regions => :transformers
  :streets or :towns                  => :streets
}

// Levels that have to add up to each other are made from the same counts.
claim every narrow: Level, wide: Level {
  if totals.is_within(narrow, wide) { grain_of(narrow) == grain_of(wide) }
}

fn Grain.area_columns(self) -> sql.Fragment<Area> {
  match self {
    :transformers => "region, line, transformer, null as town, null as street"
    :streets => "null as region, null as line, null as transformer, town, street"
    :undivided => "null as region, null as line, null as transformer, null as town, null as street"
  }
}

// Customers are counted apart from interruptions, so those who never lost power are included.
pub fn parts(
  edit tx: Tx,
  period: Period,
  grain: Grain,
  customers: sql.Rows<Customer>,
  interruptions: sql.Rows<Classified>,
) -> List<Part> {
  served = tx.all<Served>("""
    select region, line, transformer, town, street,
      coalesce(sum(meters) filter (where last = {period.to}), 0)::bigint as customers,
      sum(meters * (last - first + 1))::bigint as customer_days,
      array_agg(first - date 'epoch') as firsts, array_agg(last - date 'epoch') as lasts
    from (
      select {grain.area_columns()}, greatest(since, {period.from}) as first,
        least(until - 1, {period.to}) as last, count(*) as meters
      from {customers_during(period, customers)} customer group by 1, 2, 3, 4, 5, first, last
    ) alike
    group by region, line, transformer, town, street
    """)
  interrupted = tx.all<Interrupted>("""
    select {grain.area_columns()}, is_planned, {tally_columns}
    from {interruptions} interruption group by 1, 2, 3, 4, 5, is_planned
    """)

  served.map(it => Part { area: it.area, totals: it.totals() })
    + interrupted.map(it => Part { area: it.area, totals: totals_of(it.is_planned, it.tally) })
}

fn totals_of(is_planned: Bool, tally: Tally) -> Totals {
  if is_planned { Totals { planned: tally } } else { Totals { unplanned: tally } }
}

data DayTally is Row { day: Date, tally: Tally }
pub data Day { day: Date, is_storm: Bool, customers: Size, unplanned: Tally }

// Returns the whole network's days that had an unplanned interruption, in order.
pub fn days(employee: Employee, edit tx: Tx, period: Period, thresholds: Thresholds) -> List<Day> {
  everyone = joins.customers_of(employee.meter_entries())
  headcounts = headcounts_in(employee, edit tx, period)
  tallies = tx.all<DayTally>("""
    select day, {tally_columns} from {interruptions_in(period, everyone, thresholds)} interruption
    where not is_planned group by day order by day
    """)
  tallies.map(it => {
    customers = headcounts[headcounts.partition_point(count => count.day <= it.day) - 1].customers
    Day {
      day: it.day,
      is_storm: thresholds.is_storm(it.tally.customer_minutes, customers),
      customers,
      unplanned: it.tally,
    }
  })
}

// The number of customers from this day until the next Headcount's.
data Headcount is Row { day: Date, customers: Size }

fn headcounts_in(employee: Employee, edit tx: Tx, period: Period) -> List<Headcount> {
  // The entries are enough to count the whole network's customers, and are quicker than their
  // joins.
  in_service = employee.meter_entries().where("transformer is not null")
  tx.all<Headcount>("""
    select day, coalesce(sum(sum(change)) over (order by day), 0)::bigint as customers
    from (
      select greatest(since, {period.from}) as first, until, count(*) as meters
      from {in_service} where {period.from} < until group by first, until
    ) alike,
    lateral (values (alike.first, alike.meters), (alike.until, -alike.meters)) changes (day, change)
    where day <= {period.to} group by day order by day
    """)
}
