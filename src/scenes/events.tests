// Loading events, and the interruptions that they make.
import tasks
import server/scenarios { set_peer, wait }
import ../main { with_server }
import ./records { event, january, meter, off, on, outage }
import ./setup { load, load_district, load_network, load_three_meters, save }
import ./shown { problems_of, summaries, year_of }

with main

test "an estimate is marked, and gives way to the meter's own report" {
  with_server(() => {
    elena = load_network()
    save(elena, "events", off("a1", "01-10 08:00"))
    save(elena, "events", outage("b1", "01-10 08:00", "01-10 08:10"))
    unresolved = elena.get("/interruptions?meter=a1")
    expect unresolved.text_at("items.0.status") == "unresolved"
      and unresolved.json_at("items.0.minutes") == "null"

    save(elena, "events", outage("a2", "01-10 08:00", "01-10 08:30"))
    estimated = elena.get("/interruptions?status=estimated")
    expect estimated.int_at("items.size") == 1 and estimated.text_at("items.0.meter") == "a1"
    expect estimated.text_at("items.0.ended_at") == "2025-01-10T08:30:00.000Z"
    expect estimated.text_at("items.0.end_estimated_from") == "a2"
    expect estimated.json_at("items.0.minutes") == "30.00"

    save(elena, "events", on("a1", "01-10 08:45"))
    measured = elena.get("/interruptions?meter=a1")
    expect measured.int_at("items.size") == 1 and measured.text_at("items.0.status") == "measured"
    expect measured.json_at("items.0.minutes") == "45.00"
    expect measured.json_at("items.0.end_estimated_from") == "null"
  })
}

test "of a neighbor's two trips that are equally close, the earlier has its vote" {
  with_server(() => {
    elena = load_three_meters()
    save(elena, "events", outage("B", "01-03 09:00", "01-03 09:03"))
    save(elena, "events", outage("B", "01-03 09:04", "01-03 09:30") + off("A", "01-03 09:02"))
    expect summaries(elena, "?meter=A") == ["A 01-03 1.00 from B"]

    save(elena, "events", outage("B", "01-03 15:00", "01-03 15:08"))
    save(elena, "events", outage("B", "01-03 15:09", "01-03 15:12") + on("C", "01-03 15:10"))
    expect summaries(elena, "?meter=C") == ["C 01-03 10.00 from B"]
  })
}

test "a meter that moves takes its evidence from one transformer to the other" {
  with_server(() => {
    elena = load_network()
    save(elena, "events", off("a1", "01-10 08:00") + off("b1", "01-10 08:00"))
    save(elena, "events", outage("a2", "01-10 08:00", "01-10 08:30"))
    save(elena, "meters", [meter("a2", "T2")])
    expect elena.get("/interruptions?meter=a1").text_at("items.0.status") == "unresolved"
    expect elena.get("/interruptions?meter=b1").text_at("items.0.end_estimated_from") == "a2"
  })
}

test "an event counts once, however it's repeated" {
  with_server(() => {
    elena = load_network()
    (lost, restored) = (off("a1", "01-10 08:00"), on("a1", "01-10 08:30"))
    expect load(elena, "events", restored + lost + restored).body
      == `{"added":2,"repeated":1,"unknown":0,"unknown_meters":[]}`
    in_local_time = event("a1", "off", "2025-01-10T09:00:00+01:00")
    expect load(elena, "events", in_local_time).body
      == `{"added":0,"repeated":1,"unknown":0,"unknown_meters":[]}`
    expect elena.get("/events?meter=a1").int_at("items.size") == 2
    expect elena.get("/interruptions").int_at("items.size") == 1
  })
}

test "a batch with an impossible time is refused" {
  with_server(() => {
    elena = load_network()
    good = off("a1", "01-10 08:00")
    for at in [
      "1970-01-01T00:00:00Z", "2000-01-01T00:00:00Z", "2027-03-01T11:00:00Z", "2025-01-10T08:30:00",
    ] {
      expect load(elena, "events", good + event("a1", "on", at)).text_at("problems.0.field")
        == "events[1].at"
    }

    expect elena.get("/events?meter=a1").int_at("items.size") == 0
  })
}

test "a refusal lists the first thousand problems, and counts them all" {
  with_server(() => {
    elena = load_three_meters()
    resets = List.filled(1001, event("A", "on", "1970-01-01T00:00:00Z")).flat_map(it => it)
    refused = load(elena, "events", off("A", "01-03 09:00") + resets)
    expect problems_of(refused) == List.filled_by(1000, i => "events[{i + 1}].at")
    expect refused.int_at("problem_count") == 1001
    expect elena.get("/events?meter=A").int_at("items.size") == 0
  })
}

test "interruptions are listed in order, by the Italian day on which they began" {
  with_server(() => {
    elena = load_network()
    save(elena, "events", outage("a1", "07-01 22:00", "07-01 22:10"))  // midnight in summer

    // just before midnight in winter
    save(elena, "events", outage("b1", "01-10 22:59", "01-11 02:00"))
    first = elena.get("/interruptions?limit=1")
    expect first.text_at("items.0.day") == "2025-01-10"
    expect elena.get("/interruptions?after={first.text_at("next")}").text_at("items.0.day")
      == "2025-07-02"
    for filter in ["from=2025-07-02", "to=2025-01-10", "transformer=T2", "longer_than_minutes=10"] {
      expect elena.get("/interruptions?{filter}").int_at("items.size") == 1
    }
  })
}

test "engineers who load one outage's events at the same time all count" {
  with_server(() => {
    elena = load_network()
    batches = [
      off("a1", "01-10 08:00"),
      off("a2", "01-10 08:00"),
      on("a2", "01-10 08:30"),
      on("a3", "01-10 08:30"),
    ]
    expect tasks
      .map_index(4, i => load(elena, "events", batches[i]).status())
      .all(status => status == 200)
    expect elena.get("/interruptions").int_at("items.size") == 3
    expect elena.get("/interruptions?status=estimated").int_at("items.size") == 2
  })
}

// The load has to refresh whichever transformer a2 is on when it commits.
test "a load, a move and a withdrawal at the same time leave no stale estimate" {
  with_server(() => {
    elena = load_network()
    save(elena, "events", ["a1", "a2", "b1"].flat_map(id => off(id, "01-10 08:00")))
    save(elena, "events", outage("b2", "01-10 08:00", "01-10 08:10"))
    statuses = simulate(only: [], () => tasks.map_index(3, i => match i {
      0 => load(elena, "events", on("a2", "01-10 08:30")).status()
      1 => load(elena, "meters", [meter("a2", "T2")]).status()
      else => elena.delete("/events?meter=b2&kind=on&at=2025-01-10T08:10:00Z").status()
    }))

    expect statuses == [200, 200, 204]
    expect elena.get("/interruptions").int_at("items.size") == 4
    expect elena.get("/interruptions?meter=a1").text_at("items.0.status") == "unresolved"
    for id in ["b1", "b2"] {
      expect elena.get("/interruptions?meter={id}").json_at("items.0.end_estimated_from") == `"a2"`
    }
  })
}

// The slow database makes this batch take seconds, as a full one does.
test "a long load is saved while other events keep arriving" {
  with_server(() => {
    elena = load_network()
    storm = load_district(elena).flat_map(id => off(id, "01-10 08:00"))

    set_peer("sql", :slow(100ms))
    statuses = tasks.map_index(2, i => match i {
      0 => List.filled(1, load(elena, "events", storm).status())
      else => List.filled_by(100, n => {
        load(elena, "events", off("S99", "02-01 1{n / 60}:{(n % 60).zero_pad(2)}")).status()
      })
    })

    expect statuses[0] == [200] and statuses[1].all(status => status == 200)
    expect elena.get("/interruptions?limit=1000").int_at("items.size") == 300
  })
}

// There are more of these changes than the server has connections to the database.
test "changes that wait for a long load don't hold up a report" {
  with_server(() => {
    elena = load_network()
    storm = load_district(elena).flat_map(id => off(id, "01-10 08:00"))
    set_peer("sql", :slow(100ms))
    _ = tasks.map_index(42, i => match i {
      0 => save(elena, "events", storm)
      1 => {
        wait(2s)
        expect elena.get("/league/lines?{january}").int_at("total.unplanned.unresolved") == 0
      }
      else => {
        wait(1s)
        save(elena, "events", off("S0", "02-01 08:{i.zero_pad(2)}"))
      }
    })
  })
}

// This runs many times, and loses a different reply each time.
test "a batch that's sent again after a lost reply counts once" {
  with_server(() => {
    elena = load_network()
    records = outage("a1", "01-10 08:00", "01-10 08:30")
    _ = simulate(only: [:lost_reply], () => load(elena, "events", records))
    save(elena, "events", records)
    expect elena.get("/interruptions?status=measured").int_at("items.size") == 1
    expect elena.get("/interruptions").int_at("items.size") == 1
  })
}

// ## Pairs of more than 14 days

fn long_pair(ids: Str) -> List<Text> { outage(ids, "01-10 09:00", "06-10 09:30") }

test "two lost messages aren't an outage of months, for the meter or its neighbor" {
  with_server(() => {
    elena = load_network()
    save(elena, "events", long_pair("a1") + off("a2", "01-10 09:00"))
    expect summaries(elena) == ["a1 01-10 unresolved", "a1 06-10 unresolved", "a2 01-10 unresolved"]
    expect year_of(elena) == "0 0.00 0 0.00 3"
  })
}

test "each half of a long pair is estimated by itself" {
  with_server(() => {
    elena = load_network()
    save(elena, "events", long_pair("a1") + outage("a2", "01-10 09:00", "01-10 09:40"))
    expect summaries(elena) == ["a1 01-10 40.00 from a2", "a1 06-10 unresolved", "a2 01-10 40.00"]
    expect year_of(elena) == "2 80.00 1 40.00 1"
  })
}

test "long pairs don't outvote a neighbor that saw two interruptions" {
  with_server(() => {
    elena = load_network()
    save(
      elena,
      "events",
      long_pair("a1 a3 a4")
        + outage("a2", "01-10 09:00", "01-10 09:40")
        + outage("a2", "06-10 09:00", "06-10 09:30"),
    )
    for id in ["a1", "a3", "a4"] {
      expect summaries(elena, "?meter={id}")
        == ["{id} 01-10 40.00 from a2", "{id} 06-10 30.00 from a2"]
    }

    expect year_of(elena) == "8 280.00 6 210.00 0"
  })
}

test "a pair of exactly 14 days is measured, and one of a second more is divided halfway" {
  with_server(() => {
    elena = load_network()
    save(
      elena,
      "events",
      outage("a1", "01-10 09:00", "01-24 09:00") + outage("a2", "01-10 09:00", "01-24 09:00:01"),
    )
    expect summaries(elena) == ["a1 01-10 20160.00", "a2 01-10 unresolved", "a2 01-24 unresolved"]
  })
}

test "a long pair is divided in its quiet time, if the neighbors show one" {
  with_server(() => {
    elena = load_network()
    save(
      elena,
      "events",
      outage("a1", "01-01 09:00", "01-16 09:00")
        + outage("a2", "01-01 09:00", "01-11 09:00")
        + outage("a2", "01-16 08:00", "01-16 09:00"),
    )
    expect summaries(elena, "?meter=a1") == ["a1 01-01 14400.00 from a2", "a1 01-16 60.00 from a2"]
  })
}
