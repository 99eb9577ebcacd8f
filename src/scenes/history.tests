// Meters and transformers that move, retire and return.
import server/scenarios { TestClient, move_clock }
import ../main { with_server }
import ./records {
  dated, from_the, in_corso, line, meter, off, on, outage, period, retirement, transformer, work,
}
import ./setup { add_account, load, load_three_meters, load_two_lines, manager_with, save }
import ./shown { figures, problems_of, rows_of, standings, summaries, year_of }

with main

fn events_around_a_move() -> List<Text> {
  [
    outage("A", "01-03 09:00", "01-03 10:00"),
    off("B", "01-03 09:00"),
    outage("A", "01-08 09:00", "01-08 09:30"),
    off("B", "01-08 09:00"),
    off("C", "01-08 09:00"),
  ].flat_map(it => it)
}

pub fn expect_no_move(client: TestClient) {
  expect rows_of(client, "line") == ["L1 2/20/2.0000 180.00 90.0000", "L2 2/20/2.0000 0.00 0.0000"]
  expect year_of(client, "&line=L2") == "0 0.00 0 0.00 1"
  expect rows_of(client, "line", last: 5)[0] == "L1 2/10/2.0000 120.00 60.0000"
  history = client.get("/meter-history?id=A")
  expect history.int_at("items.size") == 1 and history.json_at("items.0.from") == "null"
}

pub fn expect_move(client: TestClient) {
  expect rows_of(client, "line")
    == ["L1 1/15/1.5000 120.00 80.0000", "L2 3/25/2.5000 60.00 24.0000"]
  expect year_of(client, "&line=L1") == "2 120.00 1 60.00 1"
  expect year_of(client, "&line=L2") == "2 60.00 1 30.00 0"
  expect rows_of(client, "region") == ["Umbria 4/40/4.0000 180.00 45.0000"]
  expect rows_of(client, "line", last: 5)[0] == "L1 2/10/2.0000 120.00 60.0000"
  expect summaries(client, "?transformer=T2") == ["A 01-08 30.00", "C 01-08 30.00 from A"]
}

test "a move changes nothing before its day" {
  with_server(() => {
    elena = load_two_lines()
    save(elena, "events", events_around_a_move())
    expect_no_move(elena)
    save(elena, "meters", [from_the(6, meter("A", "T2"))])
    expect_move(elena)
    expect elena.delete("/meter-history?id=A&from=2025-01-06").status() == 204
    expect_no_move(elena)
  })
}

test "a meter's entry can be withdrawn unless it's the only one with a place" {
  with_server(() => {
    elena = load_two_lines()
    save(elena, "meters", [from_the(6, meter("B", "T2")), from_the(8, retirement("B"))])
    for (query, status) in [
      ("id=A&from=always", 409),
      ("id=A&from=2025-01-06", 404),
      ("id=Z&from=always", 404),
      ("id=A", 400),
      ("id=B&from=always", 204),
      ("id=B&from=always", 404),
      ("id=B&from=2025-01-06", 409),
      ("id=B&from=2025-01-08", 204),
    ] {
      expect elena.delete("/meter-history?{query}").status() == status
    }

    expect rows_of(elena, "line") == ["L1 1/10/1.0000 0.00 0.0000", "L2 3/25/2.5000 0.00 0.0000"]
  })
}

test "a replaced meter is one customer, and its events out of service count for nothing" {
  with_server(() => {
    elena = load_two_lines()
    save(elena, "meters", [from_the(6, retirement("A")), from_the(6, meter("E", "T1"))])
    save(elena, "events", outage("A", "01-03 09:00", "01-03 10:00") + off("A", "01-06 08:00"))
    save(elena, "events", outage("E", "01-04 09:00", "01-04 09:20"))
    expect rows_of(elena, "transformer")[0] == "T1 2/20/2.0000 60.00 30.0000"
    expect summaries(elena) == ["A 01-03 60.00"]
    expect elena.get("/meters/A").body
      == `{"id":"A","transformer":null,"line":null,"region":null,"town":null,"street":null,"in_service":false}`
    expect elena.get("/meter-history?id=A").json_at("items.1")
      == `{"id":"A","from":"2025-01-06","retired":true,"transformer":null,"town":null,"street":null}`
    expect elena.get("/events?meter=A").int_at("items.size") == 3

    save(elena, "meters", [from_the(4, meter("E", "T1"))])
    expect rows_of(elena, "transformer")[0] == "T1 2/22/2.2000 80.00 36.3636"
  })
}

test "a retired meter can be removed with its history, unless it has any event" {
  with_server(() => {
    elena = load_three_meters()
    save(elena, "meters", ["B", "C"].map(id => from_the(2, retirement(id))))
    save(elena, "events", off("B", "01-03 09:00"))
    expect elena.delete("/meters/B").status() == 409
    expect elena.delete("/meters/C").status() == 204
    expect elena.get("/meter-history?id=C").status() == 404
    expect elena.get("/league/lines?{period()}").int_at("total.customer_days") == 11
  })
}

test "a new street and an emptied one are averaged over the days when they had customers" {
  with_server(() => {
    elena = load_two_lines()
    save(elena, "meters", ["E", "F"].map(id => from_the(9, meter(id, "T1", street: "Via Nuova"))))
    save(
      elena,
      "events",
      outage("E", "01-10 09:00", "01-10 10:00") + outage("C", "01-02 09:00", "01-02 09:30"),
    )
    save(elena, "meters", ["C", "D"].map(id => from_the(4, retirement(id))))
    expect rows_of(elena, "street")[..2]
      == ["Via Nuova 2/4/2.0000 60.00 30.0000", "Corso 0/6/2.0000 30.00 15.0000"]
    expect figures(elena.get("/league/streets?{period()}"), "total.") == "4/30/3.0000 90.00 30.0000"
    expect rows_of(elena, "street", 4, 8) == ["Via Roma 2/10/2.0000 0.00 0.0000"]
    narni = add_account("olga", "official", "Narni").get("/town-totals?{period(4, 8)}")
    expect figures(narni) == "0/0/0.0000 0.00 null"

    save(elena, "meters", [from_the(10, in_corso("C"))])
    expect rows_of(elena, "street")[1] == "Corso 1/7/1.7500 30.00 17.1429"
  })
}

// A scene begins on 1 March 2027, just after 10:00 in Italy.
test "an entry for a future day takes effect at midnight in Italy" {
  with_server(() => {
    elena = load_two_lines()
    tomorrow = [retirement("A"), meter("E", "T1"), transformer("T1", "L2")].map(
      record => dated("2027-03-02", record)
    )
    save(elena, "meters", tomorrow[..2])
    save(elena, "transformers", tomorrow[2..])
    move_clock(13h + 55m)
    expect ["A", "E"].map(id => elena.get("/meters/{id}").json_at("line")) == [`"L1"`, "null"]
    move_clock(10m)
    expect ["A", "E"].map(id => elena.get("/meters/{id}").json_at("line")) == ["null", `"L2"`]
  })
}

test "entries and periods may reach the first and last days of the calendar" {
  with_server(() => {
    elena = load_two_lines()
    save(elena, "events", outage("A", "01-03 09:00", "01-03 10:00"))
    save(elena, "meters", [
      dated("0001-01-01", in_corso("A")),
      dated("9999-12-31", retirement("A")),
    ])
    expect figures(elena.get("/league/lines?from=0001-01-01&to=9999-12-31"), "rows.0.")
      == "2/10956176/3.0000 60.00 20.0000"
  })
}

test "a batch with a bad entry names its field, and saves nothing" {
  with_server(() => {
    elena = load_two_lines()
    save(elena, "meters", [from_the(6, meter("E", "T1"))])
    good = from_the(6, meter("A", "T2"))
    cases: List<(Text, Text)> = [
      (from_the(6, meter("A", "T1")), "from"),
      (dated("2025-02-30", meter("A", "T2")), "from"),
      (dated("0000-01-06", meter("A", "T2")), "from"),
      (retirement("A"), "from"),
      (from_the(7, `{"id":"A","retired":true,"transformer":"T1"}`), "transformer"),
      (from_the(7, `{"id":"A","retired":true,"street":"Corso"}`), "street"),
      (from_the(7, `{"id":"A","retired":false,"transformer":"T1","street":"Corso"}`), "town"),
      (from_the(7, retirement("Z")), "id"),
      (from_the(6, retirement("E")), "id"),
    ]
    for (bad, field) in cases {
      expect problems_of(load(elena, "meters", [good, bad])) == ["meters[1].{field}"]
    }

    expect elena.get("/meter-history?id=A").int_at("items.size") == 1
    save(elena, "meters", [from_the(7, retirement("Z")), from_the(2, meter("Z", "T1"))])
  })
}

// A and B lose power half an hour before `entry` begins. One of them reports an on, and
// `expect_that` gets the interruptions on T1 and on T2, whichever of those was loaded last.
fn across(entry: Str, id: Str, restored_at: Str, expect_that: fn(List<Text>, List<Text>)) {
  loads = [
    ("meters", List.filled(1, from_the(6, entry))),
    ("events", off("A", "01-05 22:30") + off("B", "01-05 22:30")),
    ("events", on(id, restored_at)),
  ]
  first = each(0..3)
  with_server(() => {
    elena = load_two_lines()
    for (list, records) in loads[first..] + loads[..first] { save(elena, list, records) }
    expect_that(summaries(elena, "?transformer=T1"), summaries(elena, "?transformer=T2"))
  })
}

test "a pair of up to 24 hours across a move is measured, but is no evidence" {
  (restored_at, minutes) = each(("01-05 23:30", "60.00"), ("01-06 22:30", "1440.00"))
  across(meter("A", "T2"), "A", restored_at, (on_t1, on_t2) => {
    expect on_t1 == ["A 01-05 {minutes}", "B 01-05 unresolved"] and on_t2.is_empty()
  })
}

test "a longer pair across a move has lost both of its other halves" {
  across(meter("A", "T2"), "A", "01-06 22:30:01", (on_t1, on_t2) => {
    expect on_t1 == ["A 01-05 unresolved", "B 01-05 unresolved"] and on_t2 == ["A 01-06 unresolved"]
  })
}

test "an estimate doesn't reach past a move" {
  across(meter("A", "T2"), "B", "01-05 23:30", (on_t1, on_t2) => {
    expect on_t1 == ["A 01-05 unresolved", "B 01-05 60.00"] and on_t2.is_empty()
  })
}

test "an estimate does reach past a change of street" {
  with_server(() => {
    elena = load_two_lines()
    save(elena, "meters", [from_the(6, meter("A", "T1", street: "Via Nuova"))])
    save(elena, "events", off("A", "01-05 22:30"))
    save(elena, "events", outage("B", "01-05 22:30", "01-05 23:30"))
    expect summaries(elena, "?meter=A") == ["A 01-05 60.00 from B"]
    expect rows_of(elena, "street")[0] == "Via Roma 1/15/1.5000 120.00 80.0000"
  })
}

test "a transformer's customers and planned works are those of its line on each day" {
  with_server(() => {
    elena = load_two_lines()
    save(elena, "transformers", [from_the(6, transformer("T1", "L2"))])
    save(elena, "planned_works", [work("W1", "line", "L1", "01-02 00:00", "01-10 00:00")])
    save(
      elena,
      "events",
      outage("A", "01-03 09:00", "01-03 10:00") + outage("A", "01-08 09:00", "01-08 10:00"),
    )
    expect summaries(elena) == ["A 01-03 60.00 planned", "A 01-08 60.00"]
    expect rows_of(elena, "line") == ["L2 4/30/3.0000 60.00 20.0000", "L1 0/10/2.0000 0.00 0.0000"]
    expect elena.get("/league/lines?{period()}").json_at("rows.1.planned.minutes_per_customer")
      == "30.0000"

    transformers = "/league/transformers?{period()}"
    expect standings(elena, transformers, "transformer") == "1 T1 60.00, 2 T1 0.00, 2 T2 0.00"
    expect standings(elena, transformers, "line") == "1 L2 60.00, 2 L1 0.00, 2 L2 0.00"
    expect figures(elena.get("{transformers}&line=L2&town=Todi"), "total.")
      == "2/10/2.0000 60.00 30.0000"

    expect elena.get("/transformer-history?id=T1").json_at("items")
      == `[{"id":"T1","from":null,"line":"L1"},{"id":"T1","from":"2025-01-06","line":"L2"}]`
    expect elena.delete("/transformer-history?id=T1&from=2025-01-06").status() == 204
    expect summaries(elena) == ["A 01-03 60.00 planned", "A 01-08 60.00 planned"]
  })
}

test "storm days and towns' totals go by each day's own customers" {
  with_server(() => {
    elena = load_two_lines()
    save(elena, "meters", ["E", "F", "G", "H"].map(id => from_the(6, in_corso(id))))
    save(elena, "meters", [from_the(6, in_corso("A", "T1"))])
    save(
      elena,
      "events",
      outage("A", "01-03 09:00", "01-03 10:40") + outage("A", "01-08 09:00", "01-08 10:40"),
    )

    marco = manager_with("marco", `{"storm_minutes_per_customer":20}`)
    days = marco.get("/days?{period()}")
    for i, (is_storm, minutes) in [("true", "25.0000"), ("false", "12.5000")] {
      expect days.json_at("days.{i}.is_storm") == is_storm
      expect days.json_at("days.{i}.unplanned.minutes_per_customer") == minutes
    }

    expect marco.get("/league/lines?{period()}").json_at("storm_days") == `["2025-01-03"]`
    shown = ["Todi", "Narni"].map(town => {
      figures(add_account(town, "official", town).get("/town-totals?{period()}"))
    })

    expect shown == ["1/15/1.5000 100.00 66.6667", "7/45/4.5000 100.00 22.2222"]
  })
}

test "a transformer always has an undated entry" {
  with_server(() => {
    elena = load_two_lines()
    later = from_the(6, transformer("T3", "L1"))
    expect problems_of(load(elena, "transformers", [later])) == ["transformers[0].from"]
    expect problems_of(load(elena, "transformers", [transformer("T3", "L2"), later, later]))
      == ["transformers[2].from"]
    expect elena.get("/transformer-history?id=T3").status() == 404
    expect load(elena, "transformers", [later, transformer("T3", "L2")]).int_at("saved") == 2

    for (query, status) in [
      ("id=T1&from=always", 409),
      ("id=T3&from=always", 409),
      ("id=T9&from=always", 404),
      ("id=T3&from=2025-01-07", 404),
      ("id=T3&from=2025-02-30", 400),
      ("id=T3&from=", 400),
      ("id=T3", 400),
    ] {
      expect elena.delete("/transformer-history?{query}").status() == status
    }

    expect elena.get("/transformer-history?id=T3").int_at("items.size") == 2
  })
}
