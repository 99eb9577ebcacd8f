// Slips in a query.
import random
import server/scenarios { anonymous }
import ../main { with_server }
import ./records { from_the, january, line, march_work, meter, off, period, transformer }
import ./setup {
  add_account, admin, load_network, load_one_hour, load_three_meters, manager_with, save,
}
import ./shown { problems_of }

with main

test "a name that a route doesn't take is refused" {
  with_server(() => {
    elena = load_one_hour([meter("A", "T1"), meter("B", "T1")])
    marco = manager_with("marco", `{"storm_minutes_per_customer":25}`)
    lines = "/league/lines?{period()}"
    expect marco.get("{lines}&storms=excluded").json_at("total.unplanned.customer_minutes")
      == "0.00"
    expect problems_of(marco.get("{lines}&storm=excluded&twon=Todi")) == ["storm", "twon"]
    for path in ["/days", "/interruptions"] {
      expect problems_of(marco.get("{path}?{period()}&town=Todi")) == ["town"]
    }

    olga = add_account("olga", "official", "Todi")
    expect problems_of(olga.get("/town-totals?{period()}&storms=excluded")) == ["storms"]

    withdrawal = "/events?meter=A&kind=off&at=2025-01-03T09:00:00Z&dry_run=true"
    expect problems_of(elena.delete(withdrawal)) == ["dry_run"]
    expect elena.get("/events?meter=A").int_at("items.size") == 2
    expect marco.delete(withdrawal).status() == 403
    expect anonymous().delete(withdrawal).status() == 401
  })
}

test "a repeated filter is refused, and a route that reads no query ignores one" {
  with_server(() => {
    elena = load_three_meters()
    expect problems_of(elena.get("/league/lines?{period()}&town=Todi&town=Narni")) == ["town"]
    expect elena.get("/meters/A?x=1").status() == 200
    expect problems_of(elena.get("/meters?id=A&x=1")) == ["x"]
  })
}

test "an unknown name is listed once, as in a body, beside the query's other problems" {
  with_server(() => {
    elena = load_network()
    expect elena.get("/days?{january}&x=1&x=2").json_at("problems")
      == elena.post("/lines", `{"lines":[],"x":1}`).json_at("problems")
    expect problems_of(elena.get("/days?form=2025-01-01&to=2025-01-31")).sorted()
      == ["form", "from"]
    expect problems_of(elena.get("/interruptions?limit=0&status=x&y")).sorted()
      == ["limit", "status", "y"]
  })
}

test "an empty filter is refused, and one that matches nothing gives an empty table" {
  with_server(() => {
    elena = load_one_hour([meter("A", "T1"), meter("B", "T1")])
    for name in ["town", "line", "region"] {
      expect problems_of(elena.get("/league/lines?{period()}&{name}=")) == [name]
    }

    for name in ["meter", "transformer"] {
      expect problems_of(elena.get("/interruptions?{name}=")) == [name]
    }

    for town in ["Narni", "%20", "x".repeat(101)] {
      expect elena.get("/league/lines?{period()}&town={town}").json_at("rows") == "[]"
    }
  })
}

// Each route that reads a query, with a caller and every name that it takes, apart from `after`.
const queries_taken: [(Str, Str, Str)] = [
  ("admin", "GET /accounts", "limit=5"),
  ("engineer", "GET /meters", "id=A"),
  ("engineer", "GET /meter-history", "id=A"),
  ("engineer", "GET /transformer-history", "id=T1"),
  ("engineer", "GET /events", "meter=A&limit=5"),
  ("engineer", "GET /planned-works", "limit=5"),
  (
    "engineer",
    "GET /interruptions",
    "meter=A&transformer=T1&from=2025-01-01&to=2025-01-10&status=measured&longer_than_minutes=1&limit=5",
  ),
  (
    "engineer",
    "GET /league/lines",
    "from=2025-01-01&to=2025-01-10&storms=included&rank_by=minutes&region=Umbria&line=L1&town=Todi&limit=5&offset=0",
  ),
  ("engineer", "GET /days", "from=2025-01-01&to=2025-01-10"),
  ("official", "GET /town-totals", "from=2025-01-01&to=2025-01-10"),
  ("engineer", "DELETE /events", "meter=A&at=2025-01-03T09:00:00Z&kind=off"),
  ("engineer", "DELETE /meter-history", "id=A&from=2025-01-06"),
  ("engineer", "DELETE /transformer-history", "id=T1&from=2025-01-06"),
  ("engineer", "DELETE /meters", "id=B"),
  ("engineer", "DELETE /planned-works", "id=L1"),
]

fn names_in(query: Str) -> List<Text> { query.split('&').map(pair => copy pair.cut('=').0) }

// The right request comes last, so a withdrawal would get 404 if a refused one had been carried
// out.
test "no route answers as if part of its query hadn't been sent" (seed: u64) {
  set_time_limit(5m)

  with_server(() => {
    elena = load_one_hour([meter("A", "T1"), meter("B", "T1"), from_the(6, meter("A", "T1"))])
    save(elena, "transformers", [from_the(6, transformer("T1", "L1"))])
    save(elena, "planned_works", [march_work("line", "L1")])
    olga = add_account("olga", "official", "Todi")

    var rng = random.new(seed)
    others = queries_taken.flat_map(it => names_in(it.2)) + ["after", "dry_run", "", "città"]
    for (role, route, query) in queries_taken {
      client = match role {
        "admin" => admin()
        "official" => olga
        else => elena
      }

      [method, path] = route.words().list() else panic("it's a route")
      own = names_in(query)
      taken = if own.has("limit") and not own.has("offset") { own + ["after"] } else { own }

      near = own.flat_map(it => [it.upper_ascii(), "{it}s", it[1..], " {it}", "{it}[]"])
      wrong = [others, near].flat_map(names => {
        var slips = Set.of(names).keys().filter(name => not taken.has(name))
        rng.shuffle(edit slips)
        copy slips.first_items(rng.below(3))
      })

      if not wrong.is_empty() {
        extra = wrong.map(name => name.percent_encode() + ["=x", "=1", "="][rng.below(3)]).join("&")
        expect Set.of(problems_of(client.call(method, "{path}?{extra}&{query}", "")))
          == Set.of(wrong)
      }

      empty = own[rng.below(own.size)]
      rest = query.split('&').filter(pair => not pair.starts_with("{empty}=")).join("&")
      expect problems_of(client.call(method, "{path}?{rest}&{empty}=", "")) == [empty]

      first_page = if taken.has("after") { "&after=" } else { "" }
      expect client.call(method, "{path}?{query}{first_page}", "").status()
        == if method == "GET" { 200 } else { 204 }
    }
  })
}
