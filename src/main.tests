// These tests run the real server beside an empty database, on a simulated network and clock.
import json
import keys { FakeKeys }
import server/db { Schema }
import server/scenarios { Reply, TestClient, anonymous, as_user }
import server/test_db

with scenarios

const admin_token: Str = "the admin's token for tests"

// The test database accepts any client, so its password is empty.
with Keys, KeyChecks =
  FakeKeys.with_keys([("DATABASE_URL", "".bytes), ("ADMIN_TOKEN", admin_token.bytes)])

fn with_server(scene: fn()) { test_db.run(main, database.Migrations.steps, scene) }

fn with_token(name: Str, token: Str) -> TestClient {
  as_user(name).with_header("authorization", "Bearer {token}")
}

fn admin() -> TestClient { with_token("admin", admin_token) }

fn add_account(name: Str, role: Str = "rider") -> TestClient {
  body = json.object().put("name", name).put("role", role).finish()
  id = admin().post("/accounts", body).int_at("id")
  with_token(name, admin().post("/accounts/{id}/token", "").text_at("token"))
}

// ## Accounts

test "only an admin hands out tokens, and a new token ends the last one" {
  with_server(() => {
    (ani, vera) = (add_account("ani"), add_account("vera", "volunteer"))
    expect anonymous().post("/accounts/2/token", "").status() == 401
    for caller in [ani, vera] {
      expect caller.post("/accounts/2/token", "").status() == 403
      expect caller.post("/accounts", `{"name":"eve","role":"admin"}`).status() == 403
    }

    expect admin().post("/accounts/2/token", "").status() == 201
    expect ani.post("/accounts/2/token", "").status() == 401
  })
}

// ## Districts

test "volunteers list the districts, each in one spelling" {
  with_server(() => {
    (ani, vera) = (add_account("ani"), add_account("vera", "volunteer"))
    expect ani.post("/districts", `{"name":"tebet"}`).status() == 403
    for _ in 0..2 {
      expect vera.post("/districts", `{"name":"tebet"}`).status() == 204
    }

    expect vera.post("/districts", `{"name":"Tebet"}`).status() == 400
    expect ani.get("/districts").json_at("items") == `[{"name":"tebet"}]`
  })
}
