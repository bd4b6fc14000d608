// These tests run the real server beside an empty database, on a simulated network and clock.
import json
import keys { FakeKeys }
import server/db { Schema }
import server/scenarios { TestClient, anonymous, as_user }
import server/test_db

with scenarios

const admin_token: Str = "the admin's token for tests"

// The test database accepts any client, so its password is empty.
with Keys, KeyChecks =
  FakeKeys.with_keys([("DATABASE_URL", "".bytes), ("ADMIN_TOKEN", admin_token.bytes)])

fn with_server(scene: fn()) { test_db.run(main, database.Migrations.steps, scene) }

fn with_token(name: Str, token: Str) -> TestClient {
  as_user(name).with_header("authorization", "Bearer {token}")
}

fn admin() -> TestClient { with_token("admin", admin_token) }

fn hire(name: Str, role: Role) -> TestClient {
  body = json.object().text("name", name).text("role", role.name).finish()
  id = admin().post("/accounts", body).int_at("id")
  with_token(name, admin().post("/accounts/{id}/token", "").text_at("token"))
}

test "only admins manage accounts" {
  with_server(() => {
    ada = hire("ada", :engineer)
    expect anonymous().get("/accounts").status() == 401
    expect ada.get("/accounts").status() == 403
    expect ada.post("/accounts", `{"name":"eve","role":"admin"}`).status() == 403
    expect ada.post("/accounts/1/token", "").status() == 403
    expect ada.delete("/accounts/1").status() == 403
    expect admin().get("/accounts").json_at("items") == `[{"id":1,"name":"ada","role":"engineer"}]`
  })
}

test "a token ends when it's replaced, or its account is removed" {
  with_server(() => {
    (ada, bola) = (hire("ada", :admin), hire("bola", :admin))
    expect ada.get("/accounts").status() == 200 and bola.get("/accounts").status() == 200
    expect admin().post("/accounts/1/token", "").status() == 201
    expect admin().delete("/accounts/2").status() == 204
    expect ada.get("/accounts").status() == 401 and bola.get("/accounts").status() == 401
  })
}
