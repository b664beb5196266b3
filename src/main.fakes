// Starts the real server for the tests in scenes/. Each gets a database of its own, and a simulated
// network and clock. A file of such tests says `with main`.
import keys { FakeKeys }
import sql
import server/db { Schema }
import server/scenarios
import server/test_db

with scenarios

// The test database accepts any client, so its password is empty.
with Keys, KeyChecks = FakeKeys.with_keys([("DATABASE_URL", "".bytes)])

const first_admin: [Str; 2] = ["ADMIN_NAME=admin", "ADMIN_PASSWORD=admin's password"]

pub fn with_server(scene: fn()) {
  test_db.run(main, database.Migrations.steps, settings: first_admin, scene)
}

// The migrations that tests upgrade through, by their names and places in database.stet. A new one
// goes at the end there, so the places never change.
pub table Migration       | place: Size {
  random_search_ids       | 10
  add_museum_is_outdated  | 11
  outdate_overlaps        | 15
  add_artwork_made        | 17
  add_holding_possibly    | 19
  outdate_possible_owners | 20
}

// Starts the server on the rows of an older build, which had only the migrations before this one.
pub fn with_upgrade(saved_before: Migration, inserts: [sql.Sql], scene: fn()) {
  older_steps = database.Migrations.steps[..saved_before.place]
  test_db.run(main, older_steps, settings: first_admin, inserts: inserts, scene)
}
