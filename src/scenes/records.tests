// Writes the records that scenes load, as JSON. A day or a time that has no year is in 2025.
import json

// ## Days and times

// `at` is in UTC, as in "01-10 08:00", or with seconds.
fn time_of(at: Str) -> Text {
  if at.count(":") == 1 { "2025-{at}:00Z" } else { "2025-{at}Z" }
}

fn january_the(day: Int) -> Text { "2025-01-{day.zero_pad(2)}" }

// Returns the query for these days of January, when an Italian day begins at 23:00 UTC.
pub fn period(first: Int = 1, last: Int = 10) -> Text {
  "from={january_the(first)}&to={january_the(last)}"
}

pub const january: Text = period(1, 31)

// ## The network

pub fn line(id: Str, region: Str = "Umbria") -> Text {
  json.object().put("id", id).put("region", region).finish()
}

pub fn transformer(id: Str, fed_by: Str) -> Text {
  json.object().put("id", id).put("line", fed_by).finish()
}

pub fn meter(id: Str, fed_by: Str, town: Str = "Todi", street: Str = "Via Roma") -> Text {
  json.object()
    .put("id", id)
    .put("transformer", fed_by)
    .put("town", town)
    .put("street", street)
    .finish()
}

pub fn in_corso(id: Str, fed_by: Str = "T2") -> Text { meter(id, fed_by, "Narni", "Corso") }

pub fn retirement(id: Str) -> Text { json.object().put("id", id).put("retired", true).finish() }

// Gives a record a `from`, which is written in full.
pub fn dated(from: Str, record: Str) -> Text { "\{\"from\":\"{from}\",{record[1..]}" }

pub fn from_the(day: Int, record: Str) -> Text { dated(january_the(day), record) }

// ## Events
// These return lists, so that `+` makes a batch of them.

// `at` is written in full.
pub fn event(id: Str, kind: Str, at: Str) -> List<Text> {
  [json.object().put("meter", id).put("at", at).put("kind", kind).finish()]
}

pub fn off(id: Str, at: Str) -> List<Text> { event(id, "off", time_of(at)) }
pub fn on(id: Str, at: Str) -> List<Text> { event(id, "on", time_of(at)) }

// An off and an on for each of the meters, whose ids are separated by spaces.
pub fn outage(ids: Str, from: Str, to: Str) -> List<Text> {
  ids.words().list().flat_map(id => off(id, from) + on(id, to))
}

// ## Planned works

// `kind` is "line" or "transformer", and `part` is the id of one.
pub fn work(id: Str, kind: Str, part: Str, from: Str, to: Str) -> Text {
  json.object()
    .put("id", id)
    .put(kind, part)
    .put("starts_at", time_of(from))
    .put("ends_at", time_of(to))
    .finish()
}

// Work from 08:00 to 12:00 on 4 March, with the same id as its part.
pub fn march_work(kind: Str, part: Str) -> Text {
  work(part, kind, part, "03-04 08:00", "03-04 12:00")
}
