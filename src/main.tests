// These tests run the real server beside an empty database, on a simulated network and clock.
import json
import keys { FakeKeys }
import server/db { Schema }
import server/scenarios { Reply, TestClient, anonymous, as_user }
import server/test_db

with scenarios

// The test database accepts any client, so its password is empty.
with Keys, KeyChecks = FakeKeys.with_keys([("DATABASE_URL", "".bytes)])

fn with_server(scene: fn()) {
  test_db.run(
    main,
    database.Migrations.steps,
    settings: ["ADMIN_NAME=admin", "ADMIN_PASSWORD=admin's password"],
    scene,
  )
}

fn log_in(name: Str, password: Str) -> Reply {
  anonymous().post("/session", json.object().text("name", name).text("password", password).finish())
}

test "the first admin signs in, but only with their password" {
  with_server(() => {
    expect log_in("admin", "a wrong password").status() == 401
    expect log_in("nobody", "admin's password").status() == 401
    expect not log_in("admin", "admin's password").text_at("token").is_empty()
  })
}

fn signed_in(name: Str) -> TestClient {
  as_user(name).with_login(log_in(name, "{name}'s password"))
}

// ## Museums

fn add_museum(admin: TestClient, name: Str, circa_years: Int = 5) -> Reply {
  admin.post("/museums", json.object().text("name", name).int("circa_years", circa_years).finish())
}

test "the admin adds museums, each with its own name and circa years" {
  with_server(() => {
    admin = signed_in("admin")
    expect add_museum(admin, "Belvedere", 10).status() == 201
    expect add_museum(admin, "Belvedere").status() == 409
    expect add_museum(admin, " ").status() == 400
    expect add_museum(admin, "Louvre", -1).status() == 400
    expect admin.get("/museums").json_at("items")
      == `[{"id":1,"name":"Belvedere","circa_years":10}]`
    expect anonymous().get("/museums").status() == 401
  })
}
