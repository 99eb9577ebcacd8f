// Joins the tables into the customers and the interruptions that reports and lists are made from.
// Each join starts from meters' entries that `access` gave the caller, and has to return only the
// rows that go with those, or an official would see another town's.
import json { Json }
import sql { Row }
import time { Date }
import ./access { MeterEntries }
import ./planned_works { work_covers_interruption }
import ./planner
import ./reconstruction { Minutes }

// A meter, with its place in the network and its address on the days from `since` to just before
// `until`. It has one such row for any day in service. The dates may be infinite, so only compare
// them in SQL.
pub data Customer is Row {
  id: Text,
  transformer: Text,
  line: Text,
  region: Text,
  town: Text,
  street: Text,
  since: Date,
  until: Date,
}

type Overlap {}

pub fn customers_of(entries: sql.Rows<MeterEntries>) -> sql.Rows<Customer> {
  related = access.related()
  overlap = planner.likely<Overlap>("feed.since < place.until and place.since < feed.until")
  """
    select place.meter as id, place.transformer, feed.line, line.region, town.name as town,
      street.name as street, greatest(place.since, feed.since) as since,
      least(place.until, feed.until) as until
    from {entries} place
    join {related.transformer_entries()} feed on feed.transformer = place.transformer and {overlap}
    join {related.lines()} on line.id = feed.line
    join {related.towns()} on town.key = place.town_key
    join {related.streets()} on street.town_key = place.town_key and street.key = place.street_key
    """
}

// The database works this out from an interruption's times and their marks.
pub type Status = measured | estimated | unresolved
pub Status is Json
pub Status is Row

// An interruption, with where it happened and whether it was planned.
pub data Classified is Row {
  id: Int,
  meter: Text,
  transformer: Text,
  line: Text,
  region: Text,
  town: Text,
  street: Text,
  dated_at: Moment,
  day: Date,
  status: Status,
  is_planned: Bool,
  started_at: Moment?,
  ended_at: Moment?,
  minutes: Minutes?,
  start_estimated_from: Text?,
  end_estimated_from: Text?,
}

type OnItsDay {}

// Returns the interruptions of these customers' days in their places.
pub fn interruptions_of(customers: sql.Rows<Customer>) -> sql.Rows<Classified> {
  related = access.related()
  on_its_day = planner.likely<OnItsDay>("customer.since <= day and day < customer.until")
  """
    select interruption.*, customer.transformer, customer.line, customer.region, customer.town,
      customer.street,
      exists (
        select from {related.planned_works()}
        where planned_work.transformer = customer.transformer and {work_covers_interruption}
      ) or exists (
        select from {related.planned_works()}
        where planned_work.line = customer.line and {work_covers_interruption}
      ) as is_planned
    from {related.interruptions()} join {customers} customer on customer.id = interruption.meter
      and {on_its_day}
    """
}
