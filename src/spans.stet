// Counts the days in runs of days that may overlap.
import time { DayNumber }

// It includes both ends.
pub data Span { first: DayNumber, last: DayNumber }

const first_day = -719_528
const last_day = 2_932_896

// The number of days that are in any of the spans.
pub spec fn days_in(spans: [Span]) -> Int { days_up_to(spans, last_day) }

spec fn days_up_to(spans: [Span], day: Int) -> Int {
  decreases day - first_day + 1

  if day < first_day { return 0 }
  days_up_to(spans, day - 1) + Int(any span in spans { span.first <= day <= span.last })
}

pub fn count_days(spans: [Span]) -> Int {
  claim result == days_in(spans)

  var count = 0, counted_to = first_day - 1
  for span in spans.sorted_by(it => it.first) {
    counted_to = max(counted_to, span.first - 1)
    if span.last > counted_to {
      count += span.last - counted_to
      counted_to = span.last
    }
  }

  count
}

type Near = Int where -10 <= it <= 10

test "a day counts once, however many spans it's in" (ends: List<(Near, Near)>) {
  days = List.filled_by(21, i => i - 10)
  expect count_days(ends.map(((first, last)) => Span { first, last }))
    == days.count(day => ends.any(((first, last)) => first <= day <= last))
}
