// Starts the real server for a scene, beside a database and on a simulated network and clock. The
// scenes are in scenes/, one file for each subject, and their helpers are in charity.tests.
import sql
import server/db { Schema }
import server/test_db

// Runs a scene on an empty database.
pub fn with_server(scene: fn()) { after_upgrade(database.Migrations.steps.size, [], scene) }

// Runs a scene on these rows, as left by a version that had only the first `migrations` steps.
pub fn after_upgrade(migrations: Size, rows: [Sql], scene: fn()) {
  test_db.run(main, database.Migrations.steps[..migrations], inserts: rows, scene)
}
