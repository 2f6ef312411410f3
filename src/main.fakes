// Runs the real server beside a database, on a simulated network and clock. A file of scenes says
// `with main` to get these providers.
import keys { FakeKeys }
import sql
import server/db { Schema }
import server/scenarios
import server/test_db
import ./client { admin_token }

with scenarios

// The test database accepts any client, so its password is empty.
with Keys, KeyChecks =
  FakeKeys.with_keys([("DATABASE_URL", "".bytes), ("ADMIN_TOKEN", admin_token.bytes)])

pub fn with_server(scene: fn()) { test_db.run(main, database.Migrations.steps, scene) }

// The database has run just these steps, and has these rows, when the server starts on it.
pub fn with_stored(rows: Sql, steps: [db.Step], scene: fn()) {
  test_db.run(main, steps, inserts: [rows], scene)
}
