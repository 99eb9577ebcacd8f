// A slow, obvious version of the rules in NOTES.md, for tests to compare the program with. It
// shares the program's types, and must share none of its code.
import ./pairing { Event, Kind }
import ./reconstruction { Edge, Interruption, Minutes }

// An off and an on of one meter.
data Span { off: Event, on: Event }

pub fn interruptions(reported: [Event]) -> List<Interruption> {
  events = Set.of(reported).keys().filter(event => {
    not reported.any(it => it.meter == event.meter and it.at == event.at and it.kind != event.kind)
  })

  spans = events.filter_map(off => {
    on = try beside(events, off)
    if off.kind == :off and on.kind == :on { Span { off, on } } else { none }
  })

  believed = spans.filter(span => middle_of(spans, span) is none)

  var found = believed.map(span => from(span.off, :reported(span.on.at)))
  for event in events {
    if believed.any(span => span.off == event or span.on == event) { continue }

    split = spans.first_where(span => span.off == event or span.on == event)
    limit = if split is some(span) { middle_of(spans, span) } else { beside(events, event)?.at }
    found.push(from(event, match estimate(believed, event, limit) {
      some(other) => :estimated(other.at, other.meter)
      none => :unknown
    }))
  }

  found
}

// The meter's next event after an off, or its last before an on.
fn beside(events: [Event], event: Event) -> Event? {
  copy events
    .filter(it => it.meter == event.meter and length(event, it.at) > 0s)
    .min_by(it => length(event, it.at))
}

// How long the interruption was, if it had this event at one end and `at` at the other.
fn length(event: Event, at: Moment) -> Duration {
  if event.kind == :off { at - event.at } else { event.at - at }
}

fn from(event: Event, other_end: Edge) -> Interruption {
  (start, end) = match event.kind {
    :off => (Edge.reported(event.at), other_end)
    :on => (other_end, Edge.reported(event.at))
  }

  Interruption { transformer: event.transformer, meter: event.meter, start, end }
}

fn Span.half(self, kind: Kind) -> Event {
  if kind == :off { @off } else { @on }
}

fn estimate(spans: [Span], event: Event, limit: Moment?) -> Event? {
  missing = if event.kind == :off { Kind.on } else { Kind.off }
  skew = spans.map(span => (span.half(event.kind).at - event.at).micros())
  var ballots = Map<Text, List<(Int, Int, Event)>>()
  for i, span in spans {
    vote = span.half(missing)
    if span.is_too_long() { continue }
    if vote.transformer != event.transformer or vote.meter == event.meter { continue }
    if skew[i].abs() > 300_000_000 or length(event, vote.at) <= 0s { continue }
    if limit is some(at) and length(event, vote.at) >= length(event, at) { continue }
    ballots.get_or_insert(vote.meter, []).push((skew[i].abs(), skew[i], vote))
  }

  votes = ballots.values()
    .map(own => own.sorted_by(it => (it.0, it.1))[0].2)
    .sorted_by(vote => (length(event, vote.at), vote.meter[..]))
  copy votes.get(votes.size.ceil_div(2) - 1)
}

fn Span.is_too_long(self) -> Bool { @on.at > @off.at + 24h * 14 }

// If the span is really two interruptions, returns the time that divides them.
fn middle_of(spans: [Span], span: Span) -> Moment? {
  if quiet_middle(spans, span) is some(middle) { return middle }
  if span.is_too_long() { span.off.at + length(span.off, span.on.at) / 2 } else { none }
}

fn quiet_middle(spans: [Span], span: Span) -> Moment? {
  restored = try estimate(spans, span.off, none)
  lost_again = try estimate(spans, span.on, none)
  quiet = lost_again.at - restored.at
  if quiet > 24h { restored.at + quiet / 2 } else { none }
}

// An edge's time, and the neighbor that it's from if it's an estimate.
pub fn columns(edge: Edge) -> (Moment?, Text?) {
  match edge {
    :reported(at) => (at, none)
    :estimated(at, neighbor) => (at, neighbor)
    :unknown => (none, none)
  }
}

pub fn minutes(start: Moment?, end: Moment?) -> Minutes? {
  Minutes.units(try ((try end) - (try start)).ms().mul_div(100, 60_000, :half_up))
}
