// Runs the real server beside a database, on a simulated network and clock, for the tests in
// scenes/.
import sql
import server/db { Schema }
import server/scenarios { anonymous, becomes_true, start }
import server/test_db

pub fn with_server(scene: fn()) { test_db.run(main, database.Migrations.steps, scene) }

// The builds whose databases are tried, each with the number of migrations that it had.
pub table OlderBuild | migrations: Int {
  before_14_day_rule | 8
  before_entries     | 10
  before_spellings   | 12
}

// The database is as that build left it, with these rows. The server isn't started.
pub fn with_older_database(build: OlderBuild, inserts: [Sql], scene: fn()) {
  steps = database.Migrations.steps[..build.migrations]
  test_db.run(main, steps, autostart: false, inserts: inserts, scene)
}

// Starts the server, and returns as soon as it answers.
pub fn upgrade() {
  start([])
  expect becomes_true(5m, () => anonymous().get("/healthz").end is :status(200))
}
