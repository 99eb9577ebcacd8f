// Gives scenes their callers, and the records that they start with.
import json
import server/scenarios { Reply, TestClient, as_user }
import ../main { admin_token }
import ./records { in_corso, line, meter, off, outage, transformer, work }

// ## Callers

pub fn with_token(name: Str, token: Str) -> TestClient {
  as_user(name).with_header("authorization", "Bearer {token}")
}

pub fn admin() -> TestClient { with_token("admin", admin_token) }

pub fn add_account(name: Str, role: Str, town: Text? = none) -> TestClient {
  body = json.object().put("name", name).put("role", role).put("town", town).finish()
  id = admin().post("/accounts", body).int_at("id")
  with_token(name, admin().post("/accounts/{id}/token", "").text_at("token"))
}

pub fn manager_with(name: Str, own: Str) -> TestClient {
  manager = add_account(name, "manager")
  set_thresholds(manager, own)
  manager
}

pub fn set_thresholds(manager: TestClient, own: Str) {
  expect manager.put("/thresholds", own).status() == 200
}

// ## Batches

// Sends a batch that has to be taken.
pub fn save(engineer: TestClient, list: Str, records: [Text]) {
  expect load(engineer, list, records).status() == 200
}

// Sends a batch, for a test that looks at the reply. Any other uses `save`.
pub fn load(client: TestClient, list: Str, records: [Text]) -> Reply {
  client.post("/{list.replace("_", "-")}", "\{\"{list}\":[{records.join(",")}]}")
}

// ## Networks

// Loads ten customers, and returns the engineer who did so.
//
//     Umbria  L1  T1  a1 a2 a3 in Via Roma, Todi, and a4 in Via Verdi, Todi
//                 T2  b1 b2 in Via Verdi, Todi
//             L2  T3  c1 c2 in Via Roma, Narni
//     Marche  L3  T4  d1 d2 in Corso Italia, Fano
pub fn load_network() -> TestClient {
  elena = add_account("elena", "engineer")
  save(elena, "lines", [line("L1"), line("L2"), line("L3", "Marche")])

  transformers = [("T1", "L1"), ("T2", "L1"), ("T3", "L2"), ("T4", "L3")]
  save(elena, "transformers", transformers.map(((id, fed_by)) => transformer(id, fed_by)))

  meters = [
    ("a1 a2 a3", "T1", "Todi", "Via Roma"),
    ("a4", "T1", "Todi", "Via Verdi"),
    ("b1 b2", "T2", "Todi", "Via Verdi"),
    ("c1 c2", "T3", "Narni", "Via Roma"),
    ("d1 d2", "T4", "Fano", "Corso Italia"),
  ].flat_map(
    ((ids, fed_by, town, street)) => ids.words().map(id => meter(id, fed_by, town, street))
  )
  expect load(elena, "meters", meters).int_at("saved") == 10
  elena
}

// Loads the network and a month of outages, and returns the engineer.
pub fn load_january() -> TestClient {
  elena = load_network()
  save(elena, "events", outage("a1 a2", "01-10 08:00", "01-10 08:30"))
  save(elena, "events", off("a3", "01-10 08:00") + off("b1", "01-12 08:00"))
  save(elena, "events", outage("a4", "01-15 08:00", "01-15 08:03"))
  save(elena, "events", outage("c1 c2", "01-20 22:00", "01-21 03:00"))
  save(elena, "events", outage("b1 b2", "01-20 09:00", "01-20 11:00"))
  save(elena, "planned_works", [work("W1", "transformer", "T2", "01-20 09:00", "01-20 12:00")])
  save(elena, "events", outage("d1", "01-31 23:00", "01-31 23:10"))  // It's February in Italy.
  elena
}

// Adds 200 transformers to L1, each with a meter of the same id, and returns those.
pub fn load_district(engineer: TestClient) -> List<Text> {
  ids = List.filled_by(200, i => "S{i}")
  save(engineer, "transformers", ids.map(id => transformer(id, "L1")))
  save(engineer, "meters", ids.map(id => meter(id, id)))
  ids
}

// Loads four customers, all undated, and returns the engineer who did so.
//
//     Umbria  L1  T1  A B in Via Roma, Todi
//             L2  T2  C D in Corso, Narni
pub fn load_two_lines() -> TestClient {
  elena = add_account("elena", "engineer")
  save(elena, "lines", [line("L1"), line("L2")])
  save(elena, "transformers", [transformer("T1", "L1"), transformer("T2", "L2")])
  save(elena, "meters", [meter("A", "T1"), meter("B", "T1"), in_corso("C"), in_corso("D")])
  elena
}

// Loads T1, on L1 in Umbria, and then these meters, one at a time. Returns the engineer.
pub fn load_one_transformer(meters: [Text]) -> TestClient {
  elena = add_account("elena", "engineer")
  save(elena, "lines", [line("L1")])
  save(elena, "transformers", [transformer("T1", "L1")])
  for it in meters { save(elena, "meters", [it]) }
  elena
}

// The same, with A, B and C in Via Roma, Todi.
pub fn load_three_meters() -> TestClient {
  load_one_transformer(["A", "B", "C"].map(id => meter(id, "T1")))
}

// Loads these meters, on T1, and an hour without power for A. Returns the engineer.
pub fn load_one_hour(meters: [Text]) -> TestClient {
  elena = load_one_transformer(meters)
  save(elena, "events", outage("A", "01-03 09:00", "01-03 10:00"))
  elena
}
