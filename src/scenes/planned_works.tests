// Which interruptions a planned work covers.
import ../main { with_server }
import ./records { march_work, meter, off, on, outage, work }
import ./setup { load, load_network, save }
import ./shown { planned_meters, summaries, year_of }

with main

test "an interruption that runs into planned work may begin five minutes early" {
  (kind, part) = each(("transformer", "T1"), ("line", "L1"))
  with_server(() => {
    elena = load_network()
    save(elena, "meters", [meter("a5", "T1"), meter("a6", "T1")])
    save(elena, "planned_works", [march_work(kind, part)])
    save(
      elena,
      "events",
      [
        ("a1", "07:59:58", "12:00:00"),
        ("a2", "07:55:00", "12:00:00"),
        ("a3", "07:54:59", "12:00:00"),
        ("a4", "07:56:00", "08:00:00"),
        ("a5", "12:00:00", "12:10:00"),
        ("a6", "11:00:00", "15:00:00"),
      ].flat_map(((id, from, to)) => outage(id, "03-04 {from}", "03-04 {to}")),
    )

    expect summaries(elena) == [
      "a1 03-04 240.03 planned",
      "a2 03-04 245.00 planned",
      "a3 03-04 245.02",
      "a4 03-04 4.00",
      "a5 03-04 10.00",
      "a6 03-04 240.00 planned",
    ]
    expect year_of(elena) == "3 259.02 0 0.00 0"
  })
}

test "just before planned work, a lone off is planned, and a lone on isn't" {
  with_server(() => {
    elena = load_network()
    save(elena, "events", off("a1", "03-04 07:58") + on("b1", "03-04 07:58"))
    save(elena, "planned_works", [march_work("line", "L1")])
    expect summaries(elena) == ["a1 03-04 unresolved planned", "b1 03-04 unresolved"]
  })
}

test "an interruption is planned if it begins during work on its transformer or its line" {
  with_server(() => {
    elena = load_network()
    save(elena, "events", outage("a1 b1 c1", "01-10 08:00", "01-10 13:00"))
    save(elena, "events", outage("a2", "01-10 07:59", "01-10 09:00"))
    save(elena, "events", outage("a3", "01-10 12:00", "01-10 13:00"))
    save(elena, "events", outage("a4", "01-10 07:54", "01-10 09:00"))

    save(elena, "planned_works", [work("W1", "transformer", "T1", "01-10 08:00", "01-10 12:00")])
    expect planned_meters(elena) == "a1 a2"
    save(elena, "planned_works", [work("W1", "line", "L1", "01-10 08:00", "01-10 12:00")])
    expect planned_meters(elena) == "a1 a2 b1"
    expect elena.get("/planned-works").int_at("items.size") == 1
    expect elena.delete("/planned-works/W1").status() == 204
    expect planned_meters(elena) == ""
  })
}

test "planned work needs one known place, and has to end after it starts" {
  with_server(() => {
    elena = load_network()
    refused = load(elena, "planned_works", [
      work("W1", "line", "T1", "01-10 08:00", "01-10 12:00"),
      work("W2", "transformer", "L1", "01-10 08:00", "01-10 12:00"),
      work("W3", "line", "L1", "01-10 08:00", "01-10 08:00"),
      `{"id":"W4","starts_at":"2025-01-10T08:00:00Z","ends_at":"2025-01-10T12:00:00Z"}`,
      work("W5", "line", "L1", "01-10 08:00", "01-10 12:00"),
    ])
    expect refused.status() == 400 and refused.int_at("problem_count") == 4
    expect elena.get("/planned-works").int_at("items.size") == 0
  })
}
