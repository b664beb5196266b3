// Saved searches, and who can see them.
import tasks
import server/scenarios { anonymous }
import server/two_worlds
import ../main { with_server, with_upgrade }
import ./helpers {
  add_collection, add_work, chain, fields, found, named, new_curator, new_researcher, run_sql,
  save_search, signed_in, titles, war, war_gaps, war_klimts,
}

with main

test "a saved search follows the records, and can be changed or deleted" {
  with_server(() => {
    add_collection()
    rita = new_researcher("rita")
    path = save_search(rita, "War", war_gaps)
    expect rita.get(path).json_at("search") == war_gaps
    expect found(rita, "{path}/findings") == "Adele gap 732, Bathers gap 6575"

    expect signed_in("cora").put("/artworks/1/chain", chain([], 1)).status() == 200
    expect titles(rita, "{path}/artworks") == "Bathers"

    expect rita.put(path, named("Klimt", `{"artist":"klimt"}`)).status() == 200
    expect titles(rita, "{path}/artworks") == "Adele, Birches"
    expect rita.get("/searches").text_at("items.0.name") == "Klimt"
    expect rita.delete(path).status() == 204 and rita.get(path).status() == 404
  })
}

test "a saved search lists unaccounted works if it has a period, and no kind or filter" {
  with_server(() => {
    add_collection()
    (rita, rex) = (new_researcher("rita"), new_researcher("rex"))
    saved = save_search(rita, "War", war_klimts)
    expect titles(rita, "{saved}/unaccounted") == "Adele, Birches"
    parts = ["/unaccounted", "/unaccounted/report.csv"]
    for part in parts {
      expect rita.get(saved + part).body == rita.get("{part}?{war}&artist=klimt").body
    }

    for (search, name) in [
      (`{"to":"1945"}`, "from"),
      (`{"from":"1933"}`, "to"),
      (war_gaps, "kind"),
      (`{"from":"1933","to":"1945","filter":"days > 1"}`, "filter"),
    ] {
      expect rita.put(saved, named("War", search)).status() == 200
      expect rita.get("{saved}/findings").status() == 200
      for part in parts {
        refusal = rita.get(saved + part)
        expect refusal.status() == 400 and refusal.text_at("field") == name
        expect rex.get(saved + part).status() == 404
      }
    }
  })
}

test "a search that couldn't be run isn't saved" {
  with_server(() => {
    rita = new_researcher("rita")
    path = save_search(rita, "War", war_gaps)
    for search in [`{"filter":"colour = 1"}`, `{"from":"1945","to":"1933"}`, `{"artsit":"x"}`] {
      expect rita.post("/searches", named("Bad", search)).status() == 400
      expect rita.put(path, named("Bad", search)).status() == 400
    }
  })
}

test "nobody else sees or changes a saved search, not even the admin" {
  with_server(() => {
    rita = new_researcher("rita")
    path = save_search(rita, "War", war_gaps)
    for other in [new_researcher("rex"), signed_in("admin")] {
      expect other.get("/searches").int_at("items.size") == 0
      for part in ["", "/findings", "/artworks", "/unaccounted", "/unaccounted/report.csv"] {
        expect other.get(path + part).status() == 404
      }

      expect other.put(path, named("Mine", war_gaps)).status() == 404
      expect other.delete(path).status() == 404
    }
  })
}

test "nobody else can tell that a search was saved" {
  set_time_limit(5m)
  two_worlds.run(with_server, worlds => {
    (rita, rex, cora) = (new_researcher("rita"), new_researcher("rex"), new_curator("cora"))
    _ = add_work(cora, "Adele", ["Bloch / 1907 / 1938", "Belvedere / 1941"])
    expect rex.post("/searches", named("First", war_gaps)).status() == 201
    _ = worlds.secretly(
      owner: rita,
      outsiders: [rex, cora, signed_in("admin"), anonymous()],
      () => rita.with_header("idempotency-key", "k").post("/searches", named("War", war_gaps)),
    )

    // Neither the same name and key, nor a later search's id or place in a page, gives it away.
    expect rex.with_header("idempotency-key", "k")
        .post("/searches", named("War", war_gaps))
        .status()
      == 201
    expect rex.post("/searches", named("Last", war_gaps)).status() == 201
    for path in ["/unaccounted", "/unaccounted/report.csv"] {
      expect rex.get("{path}?{war}").status() == 200
    }

    worlds.also_get(["/searches?limit=2", "/unaccounted?{war}", "/unaccounted/report.csv?{war}"])
  })
}

test "searches are listed in the order they were saved, and those with counted ids keep them" {
  with_upgrade(
    saved_before: :random_search_ids,
    inserts: [
      "insert into st_member (id, name, login_name, stamp) values ('m', 'rita', 'rita', '')",
      "insert into saved_search (member_id, name, search) values ('m', 'A', '\{}'), ('m', 'B', '\{}')",
    ],
    () => {
      admin = signed_in("admin")
      _ = run_sql(
        "update saved_search set member_id = (select id from st_member where name = 'admin')"
      )

      for name in ["C", "D", "E", "F"] {
        expect admin.post("/searches", named(name, war_gaps)).status() == 201
      }

      first = admin.get("/searches?limit=4")
      rest = admin.get("/searches?after={first.text_at("next")}")
      expect (fields(first, "items", ["name"]) + fields(rest, "items", ["name"]))
          .map(cells => cells[0])
          .join("")
        == "ABCDEF"
      expect admin.get("/searches/2").text_at("name") == "B"
    },
  )
}

test "two requests can't both take a person's last place for a search" {
  with_server(() => {
    rita = new_researcher("rita")
    _ = run_sql("""
      insert into saved_search (member_id, name, search)
      select id, 'All', '\{}' from st_member, generate_series(1, 999) where name = 'rita'
      """)

    statuses = tasks.map_index(2, _ => rita.post("/searches", named("War", war_gaps)).status())
    expect statuses.sorted() == [201, 409]
  })
}
