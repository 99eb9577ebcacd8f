// League tables, and managers' thresholds.
import server/scenarios { TestClient }
import ../main { with_server }
import ./records { event, january, line, outage, period }
import ./setup {
  add_account, admin, load_january, load_three_meters, manager_with, save, set_thresholds,
}
import ./shown { standings }

with main

// ## League tables

test "averages include the customers who never lost power" {
  with_server(() => {
    table = load_january().get("/league/lines?{january}")
    expect table.text_at("rows.1.line") == "L1" and table.int_at("rows.1.customers") == 6
    expect table.int_at("rows.1.customer_days") == 6 * 31
    expect table.json_at("rows.1.average_customers") == "6.0000"
    expect table.json_at("rows.1.unplanned")
      == [
        `{"interruptions":4,"customer_minutes":93.00,"estimated_interruptions":1,`,
        `"estimated_minutes":30.00,"unresolved":1,"interruptions_per_customer":0.6667,`,
        `"minutes_per_customer":15.5000,"minutes_per_interruption":23.2500}`,
      ].join("")
    expect table.json_at("rows.1.planned.minutes_per_customer") == "40.0000"
    expect table.text_at("rows.2.line") == "L3" and table.int_at("rows.2.customers") == 2
    expect table.json_at("rows.2.unplanned.minutes_per_interruption") == "null"
    expect table.json_at("total.unplanned.minutes_per_customer") == "69.3000"
  })
}

test "each level is ranked, worst first" {
  with_server(() => {
    elena = load_january()
    expect standings(elena, "/league/transformers?{january}", "transformer")
      == "1 T3 600.00, 2 T1 93.00, 3 T2 0.00, 3 T4 0.00"
    expect standings(elena, "/league/lines?{january}", "line")
      == "1 L2 600.00, 2 L1 93.00, 3 L3 0.00"
    expect standings(elena, "/league/regions?{january}", "region")
      == "1 Umbria 693.00, 2 Marche 0.00"
    expect standings(elena, "/league/towns?{january}", "town")
      == "1 Narni 600.00, 2 Todi 93.00, 3 Fano 0.00"
    expect standings(elena, "/league/streets?{january}", "street")
      == "1 Via Roma 600.00, 2 Via Roma 90.00, 3 Via Verdi 3.00, 4 Corso Italia 0.00"
    expect standings(
      elena,
      "/league/transformers?{january}&rank_by=interruptions&limit=2",
      "transformer",
      "interruptions",
    ) == "1 T1 4, 1 T3 2"
  })
}

test "a table can be narrowed and paged" {
  with_server(() => {
    elena = load_january()
    streets = "/league/streets?{january}"
    expect standings(elena, "{streets}&town=TODI", "street") == "1 Via Roma 90.00, 2 Via Verdi 3.00"
    expect standings(elena, "{streets}&line=L2", "town") == "1 Narni 600.00"
    expect standings(elena, "{streets}&region=Marche", "town") == "1 Fano 0.00"
    expect standings(elena, "{streets}&offset=2&limit=1", "street") == "3 Via Verdi 3.00"
    beyond = elena.get("{streets}&offset=9")
    expect beyond.int_at("rows.size") == 0 and beyond.int_at("row_count") == 4
    expect beyond.int_at("total.customers") == 10
    expect elena.get("{streets}&region=Molise").json_at("total.unplanned.minutes_per_customer")
      == "null"
  })
}

test "a table needs a level and a period" {
  with_server(() => {
    elena = load_january()
    expect elena.get("/league/planets?{january}").status() == 404
    expect elena.get("/league/lines").int_at("problem_count") == 2
    expect elena.get("/league/lines?from=2025-02-01&to=2025-01-31").status() == 400
    expect elena.get("/league/lines?from=0000-01-01&to=2025-01-31").status() == 400
    expect standings(elena, "/league/lines?from=2025-02-01&to=9999-12-31&limit=1", "line")
      == "1 L3 10.00"
  })
}

test "the day on which summer time ends has 25 hours" {
  with_server(() => {
    elena = load_three_meters()
    save(elena, "events", event("A", "off", "2025-10-26T02:30:00+02:00"))
    save(elena, "events", event("A", "on", "2025-10-26T02:30:00+01:00"))
    save(elena, "events", outage("B", "10-26 22:59", "10-26 23:09"))
    save(elena, "events", outage("C", "10-26 23:00", "10-26 23:20"))
    october = elena.get("/days?from=2025-10-01&to=2025-10-31")
    expect october.int_at("days.size") == 2
    for i, (day, minutes) in [("2025-10-26", "70.00"), ("2025-10-27", "20.00")] {
      expect october.text_at("days.{i}.day") == day
      expect october.json_at("days.{i}.unplanned.customer_minutes") == minutes
    }
  })
}

// ## Thresholds and storm days

test "lines are ranked with and without storm days" {
  with_server(() => {
    _ = load_january()
    marco = manager_with("marco", `{"storm_minutes_per_customer":20}`)
    lines = "/league/lines?{january}"
    expect standings(marco, lines, "line") == "1 L2 600.00, 2 L1 93.00, 3 L3 0.00"
    expect standings(marco, "{lines}&storms=excluded", "line") == "1 L1 93.00, 2 L2 0.00, 2 L3 0.00"
    expect standings(marco, "{lines}&storms=only", "line") == "1 L2 600.00, 2 L1 0.00, 2 L3 0.00"

    // The planned work on that day isn't the storm's.
    without = marco.get("{lines}&storms=excluded")
    expect without.json_at("storm_days") == `["2025-01-20"]`
    expect without.json_at("total.planned.customer_minutes") == "240.00"
    expect marco.get("{lines}&storms=only").json_at("total.planned.customer_minutes") == "0.00"

    // A storm day is the whole network's, whichever part is asked about.
    expect marco.get("{lines}&region=Marche").json_at("storm_days") == `["2025-01-20"]`
  })
}

test "a storm day is one whose unplanned minutes are over the threshold" {
  with_server(() => {
    _ = load_january()
    marco = manager_with("marco", `{"storm_minutes_per_customer":60}`)
    days = marco.get("/days?{january}")
    expect days.int_at("days.size") == 4 and days.text_at("days.3.day") == "2025-01-20"
    expect days.json_at("days.3.unplanned.minutes_per_customer") == "60.0000"
    expect days.json_at("days.3.is_storm") == "false"
    expect standings(marco, "/league/regions?{january}&storms=excluded&limit=1", "region")
      == "1 Umbria 693.00"

    set_thresholds(marco, `{"storm_minutes_per_customer":59.9999}`)
    expect marco.get("/days?{january}").json_at("days.3.is_storm") == "true"
  })
}

test "each manager has their own thresholds" {
  with_server(() => {
    elena = load_january()
    marco = manager_with("marco", `{"storm_minutes_per_customer":20,"ignore_up_to_minutes":3}`)
    maria = manager_with("maria", `{"storm_minutes_per_customer":5}`)
    without = "/league/regions?{january}&storms=excluded&limit=1"
    expect standings(marco, without, "region") == "1 Umbria 90.00"
    expect standings(marco, without, "region", "unresolved") == "1 Umbria 1"
    expect standings(maria, without, "region") == "1 Umbria 3.00"
    expect maria.get("/thresholds").body
      == `{"storm_minutes_per_customer":5.0000,"ignore_up_to_minutes":null}`
    expect elena.get(without).text_at("code") == "no_storm_threshold"
    expect elena.put("/thresholds", `{}`).status() == 403
    expect marco.put("/thresholds", `{"storm_minutes_per_customer":-1}`).status() == 400
    expect admin().delete("/accounts/2").status() == 204
  })
}

test "thresholds are replaced whole" {
  with_server(() => {
    _ = load_three_meters()
    marco = manager_with("marco", `{"storm_minutes_per_customer":25,"ignore_up_to_minutes":3}`)
    set_thresholds(marco, `{"ignore_up_to_minutes":3}`)
    expect marco.get("/thresholds").body
      == `{"storm_minutes_per_customer":null,"ignore_up_to_minutes":3.00}`
    expect marco.get("/league/lines?{period()}&storms=excluded").status() == 409
  })
}

test "a manager's thresholds change nothing that anyone else is sent" {
  with_server(() => {
    others = [
      load_january(),
      manager_with("maria", `{"storm_minutes_per_customer":20}`),
      add_account("mauro", "manager"),
      add_account("olga", "official", "Todi"),
    ]
    marco = add_account("marco", "manager")
    (before, own_before) = (others.map(fetch_reports), fetch_reports(marco))
    set_thresholds(marco, `{"storm_minutes_per_customer":1,"ignore_up_to_minutes":30}`)
    expect others.map(fetch_reports) == before
    expect fetch_reports(marco) != own_before
  })
}

fn fetch_reports(client: TestClient) -> List<Text> {
  tables = ["included", "excluded", "only"].map(storms => "/league/lines?{january}&storms={storms}")
  (tables + ["/days?{january}", "/town-totals?{january}", "/thresholds", "/interruptions"]).map(
    path => client.get(path).body
  )
}

test "storm days and thresholds don't bring in anything from outside the period" {
  with_server(() => {
    _ = load_january()
    marco = manager_with("marco", `{"storm_minutes_per_customer":20,"ignore_up_to_minutes":3}`)
    february = marco.get("/league/lines?from=2025-02-01&to=2025-02-28&storms=excluded")
    expect february.json_at("total.unplanned.customer_minutes") == "10.00"
    expect february.json_at("total.planned.customer_minutes") == "0.00"
    expect february.int_at("total.unplanned.unresolved") == 0
  })
}
