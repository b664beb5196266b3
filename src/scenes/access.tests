// Who may call each route.
import json
import server/access_test { Customer }
import server/scenarios { TestClient, as_user }
import server/test_db
import ../main { with_server }
import ./helpers {
  add_work, named, new_curator, new_researcher, set_circa, set_made, signed_in, war, war_klimts,
}

with main

// Sets the password that they already have, and returns them with the session that follows.
fn renew_password(person: TestClient) -> TestClient {
  password = "{person.name}'s password"
  change = json.object().text("old_password", password).text("new_password", password)
  as_user(person.name).with_login(person.put("/password", change.finish()))
}

fn set_up_museum(name: Str) -> Customer {
  curator = renew_password(new_curator(name))
  researcher = renew_password(new_researcher("{name}-reader"))
  for title in ["{name}'s portrait", "{name}'s landscape"] {
    path = add_work(curator, title, ["{name} / 1907 / 1938", "{name}'s heir / 1941"])
    _ = set_made(curator, path, "circa 1905")
    search = named(title, `{"filter":"days > 1"}`)
    _ = curator.put("/searches/{curator.post("/searches", search).int_at("id")}", search)
  }

  museum_id = curator.get("/artworks?title={name}").int_at("items.0.museum_id")
  _ = set_circa(curator, 3, museum_id)
  search_id = curator.get("/searches").int_at("items.0.id")
  for list in [
    "/artworks",
    "/findings",
    "/searches/{search_id}/artworks",
    "/searches/{search_id}/findings",
  ] {
    filter = if list.starts_with("/searches") { "" } else { "&filter=days%3E1" }
    first = curator.get("{list}?sort=title&limit=1{filter}")
    _ = curator.get("{list}?sort=title&after={first.text_at("next")}")
  }

  _ = curator.get("/findings/report.csv?filter=days%3E1")
  of_period = curator.post("/searches", named("{name}'s war", war_klimts)).int_at("id")
  narrowed = "{war}&artist=klimt&title={name}&museum_id={museum_id}&min_days=1&max_days=9999"
  for list in ["/unaccounted?{narrowed}&", "/searches/{of_period}/unaccounted?"] {
    first = curator.get("{list}sort=title&limit=1")
    _ = curator.get("{list}sort=title&limit=1&after={first.text_at("next")}")
  }

  _ = curator.get("/unaccounted/report.csv?{narrowed}")
  _ = curator.get("/searches/{of_period}/unaccounted/report.csv")
  admin = signed_in("admin")
  Customer {
    people: [curator, researcher],
    staff: [admin],
    staff_only: ["/accounts/*", "POST /museums"],
    never_changes: [
      ([researcher], "select * from museum"),
      ([researcher, admin], "select * from artwork"),
      ([researcher, admin], "select * from holding"),
      ([researcher, admin], "select * from finding"),
      ([researcher, curator], "select * from curator"),
    ],
  }
}

// This finds each route by itself, including any that are added later.
test "no route changes another museum's records, or shows another person's searches" {
  set_time_limit(10m)
  access_test.run(with_server, set_up_museum, read_rows: test_db.rows, [
    :shared("GET /museums"),
    :shared("GET /artworks/*"),
    :shared("GET /findings/*"),
    :shared("GET /unaccounted/*"),
    :shared_reply("GET /searches/:id/findings"),
    :shared_reply("GET /searches/:id/artworks"),
    :shared_reply("GET /searches/:id/report.csv"),
    :shared_reply("GET /searches/:id/unaccounted/*"),
  ])
}
