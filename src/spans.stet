// Counts the days in runs of days that may overlap.
import time { DayNumber }

// It includes both ends.
pub data Span { first: DayNumber, last: DayNumber }

const first_day = -719_528
const last_day = 2_932_896

// The number of days that are in any of the spans.
pub spec fn days_in(spans: [Span]) -> Int { days_up_to(spans, last_day) }

spec fn days_up_to(spans: [Span], day: Int) -> Int {
  decreases day - first_day + 1

  if day < first_day { return 0 }
  days_up_to(spans, day - 1) + Int(covers(spans, day))
}

spec fn covers(spans: [Span], day: Int) -> Bool {
  any span in spans { span.first <= day <= span.last }
}

// The days after `after`, up to and including `last`, are all covered, or else none of them is.
proof fn count_run(spans: [Span], after: Int, last: Int, is_covered: Bool) {
  require first_day - 1 <= after <= last
  require every day in after + 1..last + 1 { covers(spans, day) == is_covered }
  claim days_up_to(spans, last)
    == days_up_to(spans, after) + if is_covered { last - after } else { 0 }
  decreases last - after

  if after < last { count_run(spans, after, last - 1, is_covered) }
}

pub fn count_days(spans: [Span]) -> Int {
  claim result == days_in(spans)

  var count = 0, counted_to = first_day - 1
  ordered = spans.sorted_by(it => it.first)
  for i, span in ordered {
    invariant first_day - 1 <= counted_to <= last_day and count == days_up_to(spans, counted_to)
    invariant every seen in ordered[..i] { seen.last <= counted_to }

    proof count_run(spans, counted_to, max(counted_to, span.first - 1), false)
    counted_to = max(counted_to, span.first - 1)
    if span.last > counted_to {
      proof count_run(spans, counted_to, span.last, true)
      count += span.last - counted_to
      counted_to = span.last
    }
  }

  proof count_run(spans, counted_to, last_day, false)  // No later day is in any span.
  count
}

type Near = Int where -10 <= it <= 10

test "a day counts once, however many spans it's in" (ends: List<(Near, Near)>) {
  days = List.filled_by(21, i => i - 10)
  expect count_days(ends.map(((first, last)) => Span { first, last }))
    == days.count(day => ends.any(((first, last)) => first <= day <= last))
}
