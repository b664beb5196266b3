// These tests run the real server beside an empty database, on a simulated network and clock.
import json
import keys { FakeKeys }
import server/db { Schema }
import server/scenarios { Reply, TestClient, anonymous, as_user }
import server/test_db

with scenarios

// The test database accepts any client, so its password is empty.
with Keys, KeyChecks = FakeKeys.with_keys([("DATABASE_URL", "".bytes)])

fn with_server(scene: fn()) {
  test_db.run(
    main,
    database.Migrations.steps,
    settings: ["ADMIN_NAME=admin", "ADMIN_PASSWORD=admin's password"],
    scene,
  )
}

fn log_in(name: Str, password: Str) -> Reply {
  anonymous().post("/session", json.object().text("name", name).text("password", password).finish())
}

test "the first admin signs in, but only with their password" {
  with_server(() => {
    expect log_in("admin", "a wrong password").status() == 401
    expect log_in("nobody", "admin's password").status() == 401
    expect not log_in("admin", "admin's password").text_at("token").is_empty()
  })
}
