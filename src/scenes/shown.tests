// Reads the server's replies into short forms that a scene can compare.
import json
import server/scenarios { Reply, TestClient }
import ../world { Listed }
import ./records { period }

// ## Refusals

// Returns the fields that a refusal lists.
pub fn problems_of(reply: Reply) -> List<Text> {
  expect reply.status() == 400
  List.filled_by(reply.int_at("problems.size"), i => reply.text_at("problems.{i}.field"))
}

// ## Lists of interruptions

// `filter` is a query, with its "?".
pub fn interruptions_of(client: TestClient, filter: Str = "") -> List<Listed> {
  json.decode<List<Listed>>(client.get("/interruptions{filter}").json_at("items"))
}

// Returns each interruption's meter, day and length, and the neighbor that any estimate is from.
pub fn summaries(client: TestClient, filter: Str = "") -> List<Text> {
  interruptions_of(client, filter)
    .map(it => {
      var words = "{it.meter} {"{it.day}"[5..]} "
      words.add(if it.minutes is some(length) { "{length}" } else { "unresolved" })
      if (it.start_estimated_from else it.end_estimated_from) is some(id) {
        words.add(" from {id}")
      }

      if it.is_planned { words.add(" planned") }
      words
    })
    .sorted()
}

// Returns the meters that have had a planned interruption.
pub fn planned_meters(client: TestClient) -> Text {
  interruptions_of(client).filter(it => it.is_planned).map(it => it.meter).sorted().join(" ")
}

// ## Figures

// Returns the unplanned interruptions of 2025 and their minutes, the same for those that are
// estimated, and the number that are unresolved.
pub fn year_of(client: TestClient, filter: Str = "") -> Text {
  table = client.get("/league/lines?from=2025-01-01&to=2025-12-31{filter}")
  [
    "interruptions", "customer_minutes", "estimated_interruptions", "estimated_minutes",
    "unresolved",
  ]
    .map(figure => table.json_at("total.unplanned.{figure}"))
    .join(" ")
}

// Returns each row's rank, its name, and one of its unplanned figures.
pub fn standings(
  client: TestClient,
  path: Str,
  name: Str,
  figure: Str = "customer_minutes",
) -> Text {
  reply = client.get(path)
  List
    .filled_by(reply.int_at("rows.size"), i => {
      "{reply.int_at("rows.{i}.rank")} {reply.text_at("rows.{i}.{name}")} {reply.json_at("rows.{i}.unplanned.{figure}")}"
    })
    .join(", ")
}

// Returns the customers, customer-days and average customers, and then the unplanned minutes, in
// all and per customer. `at` is the path to those in the reply.
pub fn figures(reply: Reply, at: Str = "") -> Text {
  counts = ["customers", "customer_days", "average_customers"].map(it => reply.json_at("{at}{it}"))
  minutes =
    ["customer_minutes", "minutes_per_customer"].map(it => reply.json_at("{at}unplanned.{it}"))
  "{counts.join("/")} {minutes.join(" ")}"
}

// Returns each row's name and figures. `name` is the level, in the singular.
pub fn rows_of(client: TestClient, name: Str, first: Int = 1, last: Int = 10) -> List<Text> {
  table = client.get("/league/{name}s?{period(first, last)}")
  List.filled_by(table.int_at("rows.size"), i => {
    "{table.text_at("rows.{i}.{name}")} {figures(table, "rows.{i}.")}"
  })
}
