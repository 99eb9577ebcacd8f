// Accounts, and what each kind of caller may do and see.
import server/access_test { Customer }
import server/scenarios { anonymous }
import server/two_worlds
import ../main { with_server }
import ./records { from_the, january, line, meter, outage, retirement, transformer, work }
import ./setup { add_account, admin, load, load_january, load_network, manager_with, save }
import ./shown { problems_of }

with main

// ## Accounts

test "only the administrator manages accounts" {
  with_server(() => {
    elena = add_account("elena", "engineer")
    expect admin().get("/accounts").json_at("items")
      == `[{"id":1,"name":"elena","role":"engineer"}]`
    expect admin().post("/accounts", `{"name":"elena","role":"manager"}`).status() == 409
    expect admin().post("/accounts", `{"name":"root","role":"admin"}`).status() == 400
    expect anonymous().get("/accounts").status() == 401
    expect elena.get("/accounts").status() == 403
    expect elena.post("/accounts/1/token", "").status() == 403
  })
}

test "a token ends when it's replaced, or its account is removed" {
  with_server(() => {
    (elena, marco) = (add_account("elena", "engineer"), add_account("marco", "manager"))
    expect admin().post("/accounts/1/token", "").status() == 201
    expect admin().delete("/accounts/2").status() == 204
    expect admin().delete("/accounts/2").status() == 404
    expect elena.get("/accounts").status() == 401 and marco.get("/accounts").status() == 401
  })
}

// ## Town officials

test "an official sees their own town's totals, whatever the managers' thresholds" {
  with_server(() => {
    _ = load_january()
    _ = manager_with("marco", `{"storm_minutes_per_customer":0,"ignore_up_to_minutes":3}`)
    olga = add_account("olga", "official", "TODI")
    expect problems_of(olga.get("/town-totals?{january}&town=Narni")) == ["town"]
    todi = olga.get("/town-totals?{january}")
    expect todi.text_at("town") == "Todi" and todi.int_at("customers") == 6
    expect todi.json_at("unplanned.customer_minutes") == "93.00"
    expect todi.json_at("unplanned.estimated_minutes") == "30.00"
    expect todi.json_at("planned.customer_minutes") == "240.00"
    expect not todi.contains("Via") and not todi.contains("Narni")

    fano = add_account("oreste", "official", "Fano").get("/town-totals?{january}")
    expect fano.int_at("customers") == 2 and fano.json_at("unplanned.customer_minutes") == "0.00"
    expect admin().get("/accounts").text_at("items.3.town") == "Fano"
  })
}

test "an official needs a town that has been loaded, and nobody else has one" {
  with_server(() => {
    _ = load_network()
    for body in [
      `{"name":"olga","role":"official"}`,
      `{"name":"olga","role":"official","town":"Atlantis"}`,
      `{"name":"marco","role":"manager","town":"Todi"}`,
    ] {
      expect admin().post("/accounts", body).text_at("problems.0.field") == "town"
    }
  })
}

// ## Who may do what

// Each route, with the callers whom it doesn't turn away.
const allowed: [(Str, Str, Str)] = [
  ("GET", "/accounts", "admin"),
  ("POST", "/accounts", "admin"),
  ("POST", "/accounts/99/token", "admin"),
  ("DELETE", "/accounts/99", "admin"),
  ("POST", "/lines", "engineer"),
  ("POST", "/transformers", "engineer"),
  ("POST", "/meters", "engineer"),
  ("POST", "/events", "engineer"),
  ("POST", "/planned-works", "engineer"),
  ("DELETE", "/meters/z9", "engineer"),
  ("DELETE", "/meters", "engineer"),
  ("DELETE", "/meter-history", "engineer"),
  ("DELETE", "/transformer-history", "engineer"),
  ("DELETE", "/events", "engineer"),
  ("DELETE", "/planned-works", "engineer"),
  ("DELETE", "/planned-works/W9", "engineer"),
  ("GET", "/meters/a1", "engineer manager"),
  ("GET", "/meters", "engineer manager"),
  ("GET", "/meter-history?id=a1", "engineer manager"),
  ("GET", "/transformer-history?id=T1", "engineer manager"),
  ("GET", "/events", "engineer manager"),
  ("GET", "/planned-works", "engineer manager"),
  ("GET", "/interruptions", "engineer manager"),
  ("GET", "/league/streets", "engineer manager"),
  ("GET", "/days", "engineer manager"),
  ("GET", "/thresholds", "engineer manager"),
  ("PUT", "/thresholds", "manager"),
  ("GET", "/town-totals", "official"),
]

test "each route admits just its own roles" {
  with_server(() => {
    engineer = load_network()
    callers = [
      ("admin", admin()),
      ("engineer", engineer),
      ("manager", add_account("marco", "manager")),
      ("official", add_account("olga", "official", "Todi")),
    ]
    for (method, path, roles) in allowed {
      expect anonymous().call(method, path, "").status() == 401
      admitted = callers.filter(((_, client)) => client.call(method, path, "").status() != 403)
      expect admitted.map(((role, _)) => role).join(" ") == roles
    }
  })
}

fn set_up_town(name: Str) -> Customer {
  engineer = add_account("engineer of {name}", "engineer")
  save(engineer, "lines", [line(name, name)])
  save(engineer, "transformers", [transformer(name, name), from_the(6, transformer(name, name))])
  save(engineer, "meters", [
    meter(name, name, town: name),
    from_the(6, meter(name, name, town: name)),
  ])
  save(engineer, "meters", [from_the(2, retirement(name))])
  save(engineer, "events", outage(name, "01-10 08:00", "01-10 08:30"))
  save(engineer, "planned_works", [work(name, "transformer", name, "01-11 08:00", "01-11 12:00")])

  official = add_account(name, "official", name)
  expect official.get("/town-totals?{january}").int_at("customers") == 1
  Customer {
    people: [official],
    staff: [
      engineer,
      manager_with("manager of {name}", `{"storm_minutes_per_customer":5}`),
      admin(),
    ],
    staff_only: ["/* except /town-totals /healthz"],
  }
}

// This finds each route by itself, including any that's added later.
test "no route shows an official more than their own town's totals" {
  set_time_limit(5m)

  // These end the tokens that the test signs in with. The table of roles above covers them.
  access_test.run(with_server, set_up_town, [:untested("/accounts/:id/*")])
}

// This runs with and without the other town, and compares all that the official is sent. It tries
// each word of the scene in each input, so the scene has as few as it can.
test "an official can't tell what happens in another town" {
  set_time_limit(5m)

  two_worlds.run(with_server, worlds => {
    elena = add_account("elena", "engineer")
    save(elena, "lines", [line("Todi", "Todi")])
    save(elena, "transformers", [transformer("Todi", "Todi")])
    save(elena, "meters", [meter("Todi", "Todi", "Todi", "Todi")])
    save(elena, "events", outage("Todi", "01-10 08:00", "01-10 08:30"))
    olga = add_account("olga", "official", "Todi")
    _ = worlds.secretly(owner: elena, outsiders: [olga], () => {
      save(elena, "meters", [meter("Narni", "Todi", "Narni", "Todi")])
      load(elena, "events", outage("Narni", "01-10 08:00", "01-10 08:30"))
    })

    expect olga.delete("/meters/Narni").status() == 403
    expect olga.delete("/meters?id=Narni").status() == 403
    expect olga.delete("/meter-history?id=Narni&from=always").status() == 403
    worlds.also_get(["/town-totals?{january}", "/town-totals?{january}&town=Narni"])
  })
}
