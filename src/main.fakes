// Runs the real server beside a database, on a simulated network and clock. A file of scenes says
// `with main` to get these providers.
import keys { FakeKeys }
import sql
import server/db { Schema }
import server/scenarios
import server/test_db
import ./client { admin_token }

with scenarios

// The test database accepts any client, so its password is empty.
with Keys, KeyChecks =
  FakeKeys.with_keys([("DATABASE_URL", "".bytes), ("ADMIN_TOKEN", admin_token.bytes)])

pub fn with_server(scene: fn()) { test_db.run(main, database.Migrations.steps, scene) }

// The database already has these rows when the server starts on it.
pub fn with_stored(rows: Sql, scene: fn()) {
  test_db.run(main, database.Migrations.steps, inserts: [rows], scene)
}

// The rows were stored before the migration whose statement has these words. The server runs that
// one and the rest as it starts.
pub fn with_stored_before(words: Str, rows: Sql, scene: fn()) {
  steps = database.Migrations.steps
  at = steps.find_where(step => step.statement().with_placeholders().contains(words))
    else panic("a migration has those words")
  test_db.run(main, steps[..at], inserts: [rows], scene)
}
