// These tests run the real server beside an empty database, on a simulated network and clock.
import json
import keys { FakeKeys }
import server/db { Schema }
import server/scenarios { TestClient, anonymous, as_user }
import server/test_db

with scenarios

const admin_token: Str = "the admin's token for tests"

// The test database accepts any client, so its password is empty.
with Keys, KeyChecks =
  FakeKeys.with_keys([("DATABASE_URL", "".bytes), ("ADMIN_TOKEN", admin_token.bytes)])

fn with_server(scene: fn()) { test_db.run(main, database.Migrations.steps, scene) }

// ## Accounts

fn with_token(name: Str, token: Str) -> TestClient {
  as_user(name).with_header("authorization", "Bearer {token}")
}

fn admin() -> TestClient { with_token("admin", admin_token) }

fn add_account(name: Str, role: Str) -> TestClient {
  id = admin()
    .post("/accounts", json.object().put("name", name).put("role", role).finish())
    .int_at("id")
  with_token(name, admin().post("/accounts/{id}/token", "").text_at("token"))
}

test "only the administrator manages accounts" {
  with_server(() => {
    elena = add_account("elena", "engineer")
    expect admin().get("/accounts").json_at("items")
      == `[{"id":1,"name":"elena","role":"engineer"}]`
    expect admin().post("/accounts", `{"name":"elena","role":"manager"}`).status() == 409
    expect admin().post("/accounts", `{"name":"root","role":"admin"}`).status() == 400
    expect anonymous().get("/accounts").status() == 401
    expect elena.get("/accounts").status() == 403
    expect elena.post("/accounts/1/token", "").status() == 403
  })
}

test "a token ends when it's replaced, or its account is removed" {
  with_server(() => {
    (elena, marco) = (add_account("elena", "engineer"), add_account("marco", "manager"))
    expect admin().post("/accounts/1/token", "").status() == 201
    expect admin().delete("/accounts/2").status() == 204
    expect admin().delete("/accounts/2").status() == 404
    expect elena.get("/accounts").status() == 401 and marco.get("/accounts").status() == 401
  })
}
