// A test that says `with main` can run the real server beside an empty database, on a simulated
// network and clock.
import json
import keys { FakeKeys }
import sql
import server/db { Schema }
import server/scenarios { TestClient, as_user }
import server/test_db

with scenarios

const admin_token: Str = "the admin's token for tests"

// The test database accepts any client, so its password is empty.
with Keys, KeyChecks =
  FakeKeys.with_keys([("DATABASE_URL", "".bytes), ("ADMIN_TOKEN", admin_token.bytes)])

pub fn with_server(scene: fn()) { test_db.run(main, database.Migrations.steps, scene) }

// The scene starts with two districts and a rider.
pub fn with_rider(scene: fn(TestClient)) {
  with_server(() => {
    for name in ["tebet", "menteng"] {
      expect admin().post("/districts", json.object().put("name", name).finish()).status() == 204
    }

    scene(sign_up("ani"))
  })
}

// The scene starts from an older database, which has these rows. It has had the migrations before
// the first one whose SQL has the words `before`, and the server runs the rest.
pub fn with_saved_rows(rows: [Sql], before: Str, scene: fn()) {
  steps = database.Migrations.steps
  first = steps.find_where(step => step.statement().with_placeholders().contains(before))
    else panic("no migration has those words")
  test_db.run(main, steps[..first], inserts: rows, scene)
}

fn with_token(name: Str, token: Str) -> TestClient {
  as_user(name).with_header("authorization", "Bearer {token}")
}

pub fn admin() -> TestClient { with_token("admin", admin_token) }

pub fn sign_up(name: Str, role: Str = "rider") -> TestClient {
  body = json.object().put("name", name).put("role", role).finish()
  id = admin().post("/accounts", body).int_at("id")
  with_token(name, admin().post("/accounts/{id}/token", "").text_at("token"))
}

// Writes straight to the database, and says whether it accepted that.
pub fn is_saved(write: sql.Statement) -> Bool {
  with db.Pool = db.new_pool(), db.Db = test_db.of_scene() {
    db.transaction(tx => tx.execute(write)) catch _ { return false }
  }

  true
}
