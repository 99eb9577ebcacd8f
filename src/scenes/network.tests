// Loading the network, and withdrawing wrong records.
import random
import server/scenarios { TestClient }
import ../main { with_server }
import ./records { january, meter, off, on, outage, transformer, work }
import ./setup { load, load_january, load_network, save }

with main

test "a meter follows its transformer to another line" {
  with_server(() => {
    elena = load_network()
    expect elena.get("/meters/a4").body
      == `{"id":"a4","transformer":"T1","line":"L1","region":"Umbria","town":"Todi","street":"Via Verdi","in_service":true}`
    save(elena, "transformers", [transformer("T1", "L3")])
    expect elena.get("/meters/a4").text_at("region") == "Marche"
    expect elena.get("/meters/z9").status() == 404
  })
}

test "a bad batch saves nothing, and the reply lists its problems" {
  with_server(() => {
    elena = load_network()
    refused = load(elena, "meters", [meter("e1", "T1"), meter("e2", "T9"), meter("e1", "T2")])
    expect refused.status() == 400 and refused.int_at("problem_count") == 2
    expect refused.json_at("problems.0")
      == `{"field":"meters[2].id","reason":"is in this batch twice"}`
    expect refused.text_at("problems.1.field") == "meters[1].transformer"
    expect elena.get("/meters/e1").status() == 404

    expect load(elena, "transformers", [transformer("T5", "L9")]).text_at("problems.0.field")
      == "transformers[0].line"
    expect load(elena, "meters", [meter("e1", "T1", street: " ")]).text_at("problems.0.field")
      == "meters[0].street"
    expect load(elena, "meters", []).int_at("saved") == 0
  })
}

test "a street is one street however it's capitalized, and an id may have a slash" {
  with_server(() => {
    elena = load_network()
    save(elena, "meters", [meter("e/1", "T1", "todi", " VIA ROMA ")])
    expect elena.get("/meters/e%2F1").text_at("street") == "VIA ROMA"
    expect elena.get("/meters/a1").text_at("street") == "VIA ROMA"
  })
}

test "a record with no date is one undated entry, which the next one replaces" {
  with_server(() => {
    elena = load_network()
    save(elena, "meters", [meter("a1", "T2")])
    expect elena.get("/meter-history?id=a1").json_at("items")
      == `[{"id":"a1","from":null,"retired":false,"transformer":"T2","town":"Todi","street":"Via Roma"}]`
    save(elena, "transformers", [transformer("T1", "L3")])
    expect elena.get("/transformer-history?id=T1").json_at("items")
      == `[{"id":"T1","from":null,"line":"L3"}]`
    for path in ["/meter-history?id=z9", "/transformer-history?id=T9"] {
      expect elena.get(path).status() == 404
    }
  })
}

// ## Corrections

test "withdrawing an event also withdraws the estimates that were taken from it" {
  with_server(() => {
    elena = load_network()
    save(elena, "events", outage("a1", "01-10 08:00", "01-10 08:30"))
    save(elena, "events", off("a2", "01-10 08:00"))
    wrong = "/events?meter=a1&kind=on&at=2025-01-10T08:30:00Z"
    expect elena.delete(wrong).status() == 204
    expect elena.delete(wrong).status() == 404
    expect elena.get("/interruptions?status=unresolved").int_at("items.size") == 2

    expect elena.delete("/events?meter=a1&kind=off&at=2025-01-10T08:00:00Z").status() == 204
    expect elena.get("/interruptions?meter=a1").int_at("items.size") == 0
  })
}

test "a meter can be removed only if it has no events" {
  with_server(() => {
    elena = load_january()
    expect elena.delete("/meters/d1").text_at("code") == "has_events"
    expect elena.delete("/meters/d2").status() == 204
    expect elena.delete("/meters/d2").status() == 404
    expect elena.get("/league/lines?{january}").int_at("total.customers") == 9
  })
}

// Loads a meter and a planned work with this id, and then withdraws them.
fn expect_withdrawable(engineer: TestClient, id: Str) {
  save(engineer, "meters", [meter(id, "T1")])
  save(engineer, "planned_works", [work(id, "line", "L1", "01-10 08:00", "01-10 12:00")])

  named = "?id={id.percent_encode()}"
  expect engineer.get("/meters{named}").text_at("id") == id
  expect engineer.delete("/meters{named}").status() == 204
  expect engineer.delete("/planned-works{named}").status() == 204
  expect engineer.get("/league/lines?{january}").int_at("total.customers") == 10
  expect engineer.get("/planned-works").int_at("items.size") == 0
}

test "a record can be withdrawn if its id was loaded with a stray carriage return" {
  with_server(() => expect_withdrawable(load_network(), "a1\r"))
}

test "whatever id a record was loaded with, it can be withdrawn" (seed: u64) {
  with_server(() => {
    elena = load_network()
    pieces: List<Text> = [
      ".", "..", "/", "\\", ";", "%", "%2F", "+", "&", "=", "#", "?", " ", "\t", "\n", "x", "è",
    ]
    var rng = random.new(seed)
    for _ in 0..20 {
      id = List.filled_by(1 + rng.below(4), _ => pieces[rng.below(pieces.size)]).join("")
      expect_withdrawable(elena, id)
    }
  })
}
