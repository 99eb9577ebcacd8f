// These tests run the real server beside an empty database, on a simulated network and clock.
import json
import keys { FakeKeys }
import server/db { Schema }
import server/scenarios { Reply, TestClient, anonymous, as_user }
import server/test_db

with scenarios

const admin_token: Str = "the admin's token for tests"

// The test database accepts any client, so its password is empty.
with Keys, KeyChecks =
  FakeKeys.with_keys([("DATABASE_URL", "".bytes), ("ADMIN_TOKEN", admin_token.bytes)])

fn with_server(scene: fn()) { test_db.run(main, database.Migrations.steps, scene) }

// ## Accounts

fn with_token(name: Str, token: Str) -> TestClient {
  as_user(name).with_header("authorization", "Bearer {token}")
}

fn admin() -> TestClient { with_token("admin", admin_token) }

fn add_account(name: Str, role: Str) -> TestClient {
  id = admin()
    .post("/accounts", json.object().put("name", name).put("role", role).finish())
    .int_at("id")
  with_token(name, admin().post("/accounts/{id}/token", "").text_at("token"))
}

test "only the administrator manages accounts" {
  with_server(() => {
    elena = add_account("elena", "engineer")
    expect admin().get("/accounts").json_at("items")
      == `[{"id":1,"name":"elena","role":"engineer"}]`
    expect admin().post("/accounts", `{"name":"elena","role":"manager"}`).status() == 409
    expect admin().post("/accounts", `{"name":"root","role":"admin"}`).status() == 400
    expect anonymous().get("/accounts").status() == 401
    expect elena.get("/accounts").status() == 403
    expect elena.post("/accounts/1/token", "").status() == 403
  })
}

test "a token ends when it's replaced, or its account is removed" {
  with_server(() => {
    (elena, marco) = (add_account("elena", "engineer"), add_account("marco", "manager"))
    expect admin().post("/accounts/1/token", "").status() == 201
    expect admin().delete("/accounts/2").status() == 204
    expect admin().delete("/accounts/2").status() == 404
    expect elena.get("/accounts").status() == 401 and marco.get("/accounts").status() == 401
  })
}

// ## The network

// Loads ten customers, and returns the engineer who did so.
//
//     Umbria  L1  T1  a1 a2 a3 in Via Roma, Todi, and a4 in Via Verdi, Todi
//                 T2  b1 b2 in Via Verdi, Todi
//             L2  T3  c1 c2 in Via Roma, Narni
//     Marche  L3  T4  d1 d2 in Corso Italia, Fano
fn load_network() -> TestClient {
  elena = add_account("elena", "engineer")
  lines = [("L1", "Umbria"), ("L2", "Umbria"), ("L3", "Marche")]
  expect load(
    elena,
    "lines",
    lines.map(((id, region)) => json.object().put("id", id).put("region", region).finish()),
  ).status() == 200

  transformers = [("T1", "L1"), ("T2", "L1"), ("T3", "L2"), ("T4", "L3")]
  expect load(elena, "transformers", transformers.map(((id, line)) => transformer(id, line)))
      .status()
    == 200

  meters = [
    ("a1 a2 a3", "T1", "Todi", "Via Roma"),
    ("a4", "T1", "Todi", "Via Verdi"),
    ("b1 b2", "T2", "Todi", "Via Verdi"),
    ("c1 c2", "T3", "Narni", "Via Roma"),
    ("d1 d2", "T4", "Fano", "Corso Italia"),
  ].flat_map(((ids, on, town, street)) => ids.words().map(id => meter(id, on, town, street)))
  expect load(elena, "meters", meters).int_at("saved") == 10
  elena
}

fn load(client: TestClient, list: Str, records: [Text]) -> Reply {
  client.post("/{list.replace("_", "-")}", "\{\"{list}\":[{records.join(",")}]}")
}

fn transformer(id: Str, line: Str) -> Text {
  json.object().put("id", id).put("line", line).finish()
}

fn meter(id: Str, on: Str, town: Str = "Todi", street: Str = "Via Roma") -> Text {
  json.object()
    .put("id", id)
    .put("transformer", on)
    .put("town", town)
    .put("street", street)
    .finish()
}

test "a meter follows its transformer to another line" {
  with_server(() => {
    elena = load_network()
    expect elena.get("/meters/a4").body
      == `{"id":"a4","transformer":"T1","line":"L1","region":"Umbria","town":"Todi","street":"Via Verdi"}`
    expect load(elena, "transformers", [transformer("T1", "L3")]).status() == 200
    expect elena.get("/meters/a4").text_at("region") == "Marche"
    expect elena.get("/meters/z9").status() == 404
  })
}

test "a bad batch saves nothing, and the reply lists its problems" {
  with_server(() => {
    elena = load_network()
    refused = load(elena, "meters", [meter("e1", "T1"), meter("e2", "T9"), meter("e1", "T2")])
    expect refused.status() == 400 and refused.int_at("problem_count") == 2
    expect refused.json_at("problems.0")
      == `{"field":"meters[2].id","reason":"is in this batch twice"}`
    expect refused.text_at("problems.1.field") == "meters[1].transformer"
    expect elena.get("/meters/e1").status() == 404

    expect load(elena, "transformers", [transformer("T5", "L9")]).text_at("problems.0.field")
      == "transformers[0].line"
    expect load(elena, "meters", [meter("e1", "T1", street: " ")]).text_at("problems.0.field")
      == "meters[0].street"
    expect load(elena, "meters", []).int_at("saved") == 0
  })
}

test "a street is one street however it's capitalized, and an id may have a slash" {
  with_server(() => {
    elena = load_network()
    expect load(elena, "meters", [meter("e/1", "T1", "todi", " VIA ROMA ")]).status() == 200
    expect elena.get("/meters/e%2F1").text_at("street") == "VIA ROMA"
    expect elena.get("/meters/a1").text_at("street") == "VIA ROMA"
  })
}
