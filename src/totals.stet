// Adds customers and their interruptions up by area.
import json { Json }
import sql { Row }
import ./reconstruction { Minutes }
import ./spans { Span }

pub type Level = transformers | lines | regions | streets | towns

// A part of the network, or of the map. The fields that are none may be anything.
pub data Area is Json, Row {
  region: Text? = none,
  line: Text? = none,
  transformer: Text? = none,
  town: Text? = none,
  street: Text? = none,
}

// Returns the area at `level` that this one is in.
pub fn Area.at(self, level: Level) -> Area {
  match level {
    :transformers => Area { region: @region, line: @line, transformer: @transformer }
    :lines => Area { region: @region, line: @line }
    :regions => Area { region: @region }
    :streets => Area { town: @town, street: @street }
    :towns => Area { town: @town }
  }
}

// An interruption counts once for each customer who had it. The estimated ones are included in the
// first two fields. The unresolved ones have no known length, and aren't.
pub data Tally is Json, Row {
  interruptions: Int = 0,
  customer_minutes: Minutes = 0,
  estimated_interruptions: Int = 0,
  estimated_minutes: Minutes = 0,
  unresolved: Int = 0,
}

fn Tally.plus(self, other: Tally) -> Tally {
  Tally {
    interruptions: @interruptions + other.interruptions,
    customer_minutes: @customer_minutes + other.customer_minutes,
    estimated_interruptions: @estimated_interruptions + other.estimated_interruptions,
    estimated_minutes: @estimated_minutes + other.estimated_minutes,
    unresolved: @unresolved + other.unresolved,
  }
}

pub data Totals {
  customers: Int = 0,  // on the period's last day
  customer_days: Int = 0,
  served: List<Span> = [],  // the days on which there was any customer
  unplanned: Tally = Tally {},
  planned: Tally = Tally {},
}

fn Totals.add(edit self, other: Totals) {
  @customers += other.customers
  @customer_days += other.customer_days
  @served.extend(other.served)
  @unplanned = @unplanned.plus(other.unplanned)
  @planned = @planned.plus(other.planned)
}

// Some of an area's totals. An area may have any number of parts.
pub data Part { area: Area, totals: Totals }

// These name each number in a Totals, so that one claim can cover them all.
pub type Column =
  | interruptions
  | customer_minutes
  | estimated_interruptions
  | estimated_minutes
  | unresolved

pub type Measure = customers | customer_days | unplanned(Column) | planned(Column)

spec fn column_of(tally: Tally, column: Column) -> Int {
  match column {
    :interruptions => tally.interruptions
    :customer_minutes => tally.customer_minutes.units
    :estimated_interruptions => tally.estimated_interruptions
    :estimated_minutes => tally.estimated_minutes.units
    :unresolved => tally.unresolved
  }
}

pub spec fn amount(totals: Totals, measure: Measure) -> Int {
  match measure {
    :customers => totals.customers
    :customer_days => totals.customer_days
    :unplanned(column) => column_of(totals.unplanned, column)
    :planned(column) => column_of(totals.planned, column)
  }
}

// Adds up the parts that are in `area`, which is at `level`.
pub spec fn amount_in(parts: [Part], level: Level, area: Area, measure: Measure) -> Int {
  parts.sum(part => if part.area.at(level) == area { amount(part.totals, measure) } else { 0 })
}

// Says whether one of the parts that are in `area` was served for this span.
pub spec fn is_served_in(parts: [Part], level: Level, area: Area, span: Span) -> Bool {
  any part in parts { part.area.at(level) == area and part.totals.served.has(span) }
}

pub fn grand_total(parts: [Part]) -> Totals {
  claim every measure: Measure {
    amount(result, measure) == parts.sum(part => amount(part.totals, measure))
  }

  claim every span: Span {
    result.served.has(span) == any part in parts { part.totals.served.has(span) }
  }

  var total = Totals {}
  for part in parts { total.add(part.totals) }

  total
}

pub spec fn is_within(narrow: Level, wide: Level) -> Bool {
  (narrow, wide) is (:transformers, :lines | :regions) | (:lines, :regions) | (:streets, :towns)
}

// Returns one row for each area at `level`.
pub fn roll_up(parts: [Part], level: Level) -> List<Part> {
  claim every row in result {
    every measure: Measure {
      amount(row.totals, measure) == amount_in(parts, level, row.area, measure)
    }
  }

  claim every row in result {
    every span: Span {
      row.totals.served.has(span) == is_served_in(parts, level, row.area, span)
    }
  }

  // Nothing is left out, or counted twice.
  claim every part in parts {
    any row in result { row.area == part.area.at(level) }
  }

  claim every row in result {
    any part in parts { row.area == part.area.at(level) }
  }

  claim every area: Area { result.count(row => row.area == area) <= 1 }

  claim every measure: Measure {
    result.sum(row => amount(row.totals, measure))
      == parts.sum(part => amount(part.totals, measure))
  }

  claim every wide: Level, area: Area, measure: Measure {
    if is_within(level, wide) {
      amount_in(result, wide, area, measure) == amount_in(parts, wide, area, measure)
    }
  }

  var rows = List<Part>(), positions = Map<Area, Int>()
  for at, part in parts {
    invariant every area, position in positions {
      0 <= position < rows.size and rows[position].area == area
    }

    invariant every i in 0..rows.size { positions.get(rows[i].area) == some(i) }
    invariant every each: Area {
      rows.count(row => row.area == each) == Int(positions.has(each))
    }

    invariant every row in rows {
      any done in parts { row.area == done.area.at(level) }
    }

    invariant every done in parts[..at] { positions.has(done.area.at(level)) }
    invariant every area: Area, measure: Measure {
      amount_in(parts[..at], level, area, measure)
        == if positions.get(area) is some(i) { amount(rows[i].totals, measure) } else { 0 }
    }

    invariant every measure: Measure {
      rows.sum(row => amount(row.totals, measure))
        == parts[..at].sum(each => amount(each.totals, measure))
    }

    invariant every wide: Level, area: Area, measure: Measure {
      if is_within(level, wide) {
        amount_in(rows, wide, area, measure) == amount_in(parts[..at], wide, area, measure)
      }
    }

    area = part.area.at(level)
    if positions.get(area) is some(i) {
      rows[i].totals.add(part.totals)
    } else {
      positions[area] = rows.size
      rows.push(Part { area, totals: part.totals })
    }
  }

  rows
}
