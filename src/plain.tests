// A slow, obvious version of the rules in NOTES.md, for tests to compare the program with. It
// shares the program's types, and must share none of its code.
import ./pairing { Kind }
import ./reconstruction { Edge, Interruption, Minutes }
import ./stays { Entry }

// An event, with all of its meter's entries.
data Event { meter: Text, at: Moment, kind: Kind, entries: List<Entry> }

// The transformer that the event's meter is on at some time, if it's in service.
fn Event.transformer_at(self, at: Moment) -> Text? {
  begun = @entries.filter(it => (it.start else at) <= at)
  (try begun.max_by(it => it.start?.micros() else Int.min_value())).transformer
}

// Everywhere that the meter is between the event and `at`, where none is out of service.
fn Event.places_as_far_as(self, at: Moment) -> Set<Text?> {
  times = [@at, at] + @entries.filter_map(it => it.start)
  Set.of(times.filter(it => min(@at, at) <= it <= max(@at, at)).map(it => @transformer_at(it)))
}

fn Event.is_in_stay_with(self, at: Moment) -> Bool { @places_as_far_as(at).size == 1 }

// An off and an on of one meter.
data Span { off: Event, on: Event }

pub fn interruptions(entries: [Entry], reported: [pairing.Event]) -> List<Interruption> {
  events = Set.of(reported)
    .map(it => Event {
      meter: it.meter,
      at: it.at,
      kind: it.kind,
      entries: entries.filter(entry => entry.meter == it.meter),
    })
    .filter(event => event.transformer_at(event.at) is not none)
    .filter(event => {
      not reported.any(
        it => it.meter == event.meter and it.at == event.at and it.kind != event.kind
      )
    })

  spans = events.filter_map(off => {
    on = try beside(events, off)
    may_pair = off.is_in_stay_with(on.at)
      or (length(off, on.at) <= 24h and not off.places_as_far_as(on.at).has(none))
    if off.kind == :off and on.kind == :on and may_pair { Span { off, on } } else { none }
  })

  believed = spans.filter(span => middle_of(spans, span) is none)

  var found = believed.map(span => from(span.off, :reported(span.on.at)))
  for event in events {
    if believed.any(span => span.off == event or span.on == event) { continue }

    split = spans.first_where(span => span.off == event or span.on == event)
    limit = if split is some(span) { middle_of(spans, span) } else { beside(events, event)?.at }
    in_stay = believed.filter(span => event.is_in_stay_with(span.half(missing_from(event)).at))
    found.push(from(event, match estimate(in_stay, event, limit) {
      some(other) => :estimated(other.at, other.meter)
      none => :unknown
    }))
  }

  found
}

// The meter's next event after an off, or its last before an on.
fn beside(events: [Event], event: Event) -> Event? {
  copy events
    .filter(it => it.meter == event.meter and length(event, it.at) > 0s)
    .min_by(it => length(event, it.at))
}

// How long the interruption was, if it had this event at one end and `at` at the other.
fn length(event: Event, at: Moment) -> Duration {
  if event.kind == :off { at - event.at } else { event.at - at }
}

fn from(event: Event, other_end: Edge) -> Interruption {
  (start, end) = match event.kind {
    :off => (Edge.reported(event.at), other_end)
    :on => (other_end, Edge.reported(event.at))
  }

  Interruption { meter: event.meter, start, end }
}

fn Span.half(self, kind: Kind) -> Event {
  if kind == :off { @off } else { @on }
}

fn missing_from(event: Event) -> Kind {
  if event.kind == :off { :on } else { :off }
}

fn estimate(spans: [Span], event: Event, limit: Moment?) -> Event? {
  skew = spans.map(span => (span.half(event.kind).at - event.at).micros())
  var ballots = Map<Text, List<(Int, Int, Event)>>()
  for i, span in spans {
    vote = span.half(missing_from(event))
    if span.is_too_long() { continue }
    if not span.off.is_in_stay_with(span.on.at) or vote.meter == event.meter { continue }
    if vote.transformer_at(vote.at) != event.transformer_at(event.at) { continue }
    if skew[i].abs() > 300_000_000 or length(event, vote.at) <= 0s { continue }
    if limit is some(at) and length(event, vote.at) >= length(event, at) { continue }
    ballots.get_or_insert(vote.meter, []).push((skew[i].abs(), skew[i], vote))
  }

  votes = ballots.values()
    .map(own => own.sorted_by(it => (it.0, it.1))[0].2)
    .sorted_by(vote => (length(event, vote.at), vote.meter[..]))
  copy votes.get(votes.size.ceil_div(2) - 1)
}

fn Span.is_too_long(self) -> Bool { @on.at > @off.at + 24h * 14 }

// If the span is really two interruptions, returns the time that divides them.
fn middle_of(spans: [Span], span: Span) -> Moment? {
  if quiet_middle(spans, span) is some(middle) { return middle }
  if span.is_too_long() { span.off.at + length(span.off, span.on.at) / 2 } else { none }
}

fn quiet_middle(spans: [Span], span: Span) -> Moment? {
  restored = try estimate(spans, span.off, none)
  lost_again = try estimate(spans, span.on, none)
  quiet = lost_again.at - restored.at
  if quiet > 24h { restored.at + quiet / 2 } else { none }
}

// An edge's time, and the neighbor that it's from if it's an estimate.
pub fn columns(edge: Edge) -> (Moment?, Text?) {
  match edge {
    :reported(at) => (at, none)
    :estimated(at, neighbor) => (at, neighbor)
    :unknown => (none, none)
  }
}

pub fn minutes(start: Moment?, end: Moment?) -> Minutes? {
  Minutes.units(try ((try end) - (try start)).ms().mul_div(100, 60_000, :half_up))
}
