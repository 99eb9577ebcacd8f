// Events of meters that haven't been loaded.
import tasks
import server/scenarios { TestClient }
import ../main { with_server }
import ./records { event, from_the, line, meter, off, on, outage, retirement }
import ./setup { load, load_two_lines, save }
import ./shown { problems_of, rows_of, summaries, year_of }

with main

// Loads the events, and returns the reply's `added`, `repeated`, `unknown` and `unknown_meters`.
fn counts_of(engineer: TestClient, events: [Text]) -> Text {
  reply = load(engineer, "events", events)
  expect reply.status() == 200
  ["added", "repeated", "unknown", "unknown_meters"].map(it => reply.json_at(it)).join(" ")
}

test "an unknown meter's events are passed over, and the rest are taken" {
  with_server(() => {
    elena = load_two_lines()
    mixed = outage("A", "01-03 09:00", "01-03 10:00") + outage("X", "01-03 09:00", "01-03 09:30")
    for counts in [`2 0 2 ["X"]`, `0 2 2 ["X"]`] {
      expect counts_of(elena, mixed) == counts
      expect rows_of(elena, "line")[0] == "L1 2/20/2.0000 60.00 30.0000"
      expect year_of(elena) == "1 60.00 0 0.00 0"
      expect elena.get("/meters/X").status() == 404 and elena.delete("/meters/X").status() == 404
      expect elena.get("/events?meter=X").int_at("items.size") == 0
    }
  })
}

test "an unknown meter is no evidence for a neighbor" {
  with_server(() => {
    elena = load_two_lines()
    expect counts_of(elena, off("B", "01-03 09:00") + outage("X", "01-03 09:00", "01-03 09:30"))
      == `1 0 2 ["X"]`
    expect year_of(elena, "&line=L1") == "0 0.00 0 0.00 1"
    expect summaries(elena) == ["B 01-03 unresolved"]
  })
}

test "a batch may have only unknown meters, which are listed once each, in order" {
  with_server(() => {
    elena = load_two_lines()
    offs = ["Y", "X", "Y", "a"].flat_map(id => off(id, "01-03 09:00"))
    expect counts_of(elena, offs) == `0 0 4 ["Y","X","a"]`
    expect summaries(elena).is_empty()
  })
}

test "a garbled id is just another unknown meter" {
  with_server(() => {
    elena = load_two_lines()
    offs = ["A\u{0}", "A ", "A", "NULL", `{"A",\}`].flat_map(id => off(id, "01-03 09:00"))
    expect counts_of(elena, offs) == `1 0 4 ["A\u0000","A ","NULL","{\"A\",\\}"]`
    expect summaries(elena) == ["A 01-03 unresolved"]
  })
}

test "a meter that's out of service is known" {
  with_server(() => {
    elena = load_two_lines()
    save(elena, "meters", [from_the(2, retirement("B")), from_the(6, meter("E", "T1"))])
    expect counts_of(elena, off("B", "01-03 09:00") + off("E", "01-03 09:00")) == "2 0 0 []"
    expect counts_of(elena, []) == "0 0 0 []"
  })
}

test "anything else that's wrong with an unknown meter's event refuses the batch" {
  with_server(() => {
    elena = load_two_lines()
    good = outage("A", "01-03 09:00", "01-03 10:00")
    reset = event("X", "off", "2000-01-01T09:00:00Z")
    expect problems_of(load(elena, "events", good + reset)) == ["events[2].at"]
    expect problems_of(load(elena, "events", good + off("", "01-03 09:00"))) == ["events[2].meter"]
    expect elena.get("/events?meter=A").int_at("items.size") == 0
    expect problems_of(load(elena, "meters", [meter("X", "T9")])) == ["meters[0].transformer"]
  })
}

test "the figures are the same whether a meter or its events are loaded first" {
  entry = each(meter("X", "T1"), from_the(3, meter("X", "T1")))
  loads = [
    ("meters", List.filled(1, entry)),
    ("events", off("B", "01-03 09:00") + off("X", "01-03 09:00")),
    ("events", on("X", "01-03 09:30")),
  ]
  first = each(0..3)
  with_server(() => {
    elena = load_two_lines()
    for (list, records) in loads[first..] + loads[..first] { save(elena, list, records) }
    expect summaries(elena) == ["B 01-03 30.00 from X", "X 01-03 30.00"]
    expect counts_of(elena, outage("X", "01-03 09:00", "01-03 09:30")) == "0 2 0 []"
    expect year_of(elena) == "2 60.00 1 30.00 0"
    expect elena.delete("/meters/X").status() == 409
  })
}

test "a meter and its events may be loaded at the same time" {
  with_server(() => {
    elena = load_two_lines()
    _ = simulate(only: [], () => tasks.map_index(3, i => match i {
      0 => save(elena, "events", off("X", "01-03 09:00") + off("B", "01-03 09:00"))
      1 => save(elena, "meters", [meter("X", "T1")])
      else => save(elena, "events", on("X", "01-03 09:30"))
    }))

    expect summaries(elena) == ["B 01-03 30.00 from X", "X 01-03 30.00"]
  })
}

test "an event that was withdrawn or refused doesn't count when its meter is loaded" {
  with_server(() => {
    elena = load_two_lines()
    save(elena, "events", off("X", "01-03 09:00"))
    expect elena.delete("/events?meter=X&kind=off&at=2025-01-03T09:00:00Z").status() == 204
    reset = event("A", "off", "2000-01-01T09:00:00Z")
    expect problems_of(load(elena, "events", off("X", "01-04 09:00") + reset)) == ["events[1].at"]
    save(elena, "meters", [meter("X", "T1")])
    expect summaries(elena).is_empty()
  })
}
