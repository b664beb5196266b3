// Changing a museum's circa years.
import json
import tasks
import server/scenarios { TestClient }
import ../main { with_server }
import ./helpers {
  set_made, war, add_work, chain, circa_chain, found, new_curator, new_researcher, run_sql,
  set_circa,
}

with main

test "new circa years change that museum's findings, and no other's" {
  with_server(() => {
    (cora, carl) = (new_curator("cora"), new_curator("carl"))
    _ = add_work(cora, "Birches", circa_chain)
    _ = add_work(carl, "Poppies", circa_chain)
    expect set_circa(cora, 2).int_at("circa_years") == 2 and found(cora) == "Birches gap 366"
    expect set_circa(carl, 0, 2).status() == 200
    expect found(cora) == "Birches gap 366, Poppies gap 1096"
    expect set_circa(cora, 4).status() == 200 and found(cora) == "Poppies gap 1096"

    expect set_circa(carl, 0).status() == 404
    expect set_circa(new_researcher("rita"), 0).status() == 403
  })
}

test "circa years that would make a chain impossible are refused, and nothing changes" {
  with_server(() => {
    cora = new_curator("cora")
    _ = add_work(cora, "Birches", circa_chain)
    _ = add_work(cora, "Adele", ["Bloch / circa 1945 / 1942"])
    refusal = set_circa(cora, 2)
    expect refusal.status() == 409 and refusal.contains("artwork 2")
    expect found(cora) == "" and cora.get("/museums").int_at("items.0.circa_years") == 5
    expect set_circa(cora, 3).status() == 200 and found(cora) == "Birches gap 1"
  })
}

test "in one batch of works, an impossible chain is named ahead of one that predates its work" {
  with_server(() => {
    cora = new_curator("cora")
    expect set_made(cora, add_work(cora, "Adele", ["A / 1938"]), "circa 1942").status() == 200
    _ = add_work(cora, "Birches", ["Bloch / circa 1945 / 1942"])
    expect set_circa(cora, 2).text_at("error") == "the chain of artwork 2 couldn't then be true"
  })
}

// Each listed work's unaccounted days.
fn days_in_the_war(reader: TestClient) -> List<Int> {
  json.parse(reader.get("/unaccounted?{war}").body)
    .at("items")
    .list(f: item => item.at("days").int())
}

test "circa years that the last of 61 works rules out change none of them, until it's removed" {
  set_time_limit(120s)
  with_server(() => {
    cora = new_curator("cora")
    for n in 0..60 { _ = add_work(cora, "Work {n}", circa_chain) }
    last = add_work(cora, "Last", ["A / 1938"])
    expect set_made(cora, last, "circa 1942").status() == 200

    refusal = set_circa(cora, 2)
    expect refusal.status() == 409 and refusal.text_at("code") == "impossible_chain"
    expect refusal.contains("artwork 61") and found(cora) == ""
    expect days_in_the_war(cora) == List.filled(60, 3652) + [729]

    expect cora.delete("{last}?version=1").status() == 204 and set_circa(cora, 2).status() == 200
    expect found(cora) == List.filled_by(60, n => "Work {n} gap 366").join(", ")
    expect days_in_the_war(cora) == List.filled(60, 2556)
  })
}

test "a chain keeps its order, however Postgres has stored its rows" {
  with_server(() => {
    cora = new_curator("cora")
    path = add_work(cora, "Birches", circa_chain)

    // This writes the first holding again, after the second.
    _ = run_sql(
      "with first as (delete from holding where position = 0 returning *) insert into holding select * from first"
    )

    expect cora.get("{path}/chain").text_at("holdings.0.owner") == "Bloch"
    expect set_circa(cora, 2).status() == 200 and found(cora) == "Birches gap 366"
  })
}

test "a chain that's saved while the circa years change ends up with the new findings" {
  with_server(() => {
    cora = new_curator("cora")
    path = "{add_work(cora, "Birches", [])}/chain"
    statuses = simulate(only: [], () => tasks.map_index(2, i => {
      if i == 0 {
        cora.put(path, chain(circa_chain, 1)).status()
      } else {
        set_circa(cora, 2).status()
      }
    }))

    expect statuses == [200, 200] and found(cora) == "Birches gap 366"
  })
}

test "of a chain and circa years that rule each other out, just one is saved" {
  with_server(() => {
    cora = new_curator("cora")
    path = "{add_work(cora, "Adele", [])}/chain"
    statuses = simulate(only: [], () => tasks.map_index(2, i => match i {
      0 => cora.put(path, chain(["Bloch / circa 1945 / 1942"], 1)).status()
      else => set_circa(cora, 2).status()
    }))

    shown = cora.get(path)
    saved = (shown.int_at("holdings.size"), shown.int_at("circa_years"))
    expect (statuses == [200, 409] and saved == (1, 5))
      or (statuses == [400, 200] and saved == (0, 2))
  })
}

test "two edits, a removal and new circa years at once leave just the winner's findings" {
  with_server(() => {
    cora = new_curator("cora")
    (kept, removed) = (add_work(cora, "Birches", circa_chain), add_work(cora, "Adele", circa_chain))
    edits = [["A / 1903 / circa 1930", "B / 1944"], ["C / 1903 / circa 1920", "D / 1944"]]
    statuses = simulate(only: [], () => tasks.map_index(4, i => match i {
      0 | 1 => cora.put("{kept}/chain", chain(edits[i], 1)).status()
      2 => cora.delete("{removed}?version=1").status()
      else => set_circa(cora, 2).status()
    }))

    expect statuses[..2].sorted() == [200, 409] and statuses[2..] == [204, 200]
    expect found(cora) == if statuses[0] == 200 { "Birches gap 4018" } else { "Birches gap 7671" }
    expect cora.get("{kept}/chain").int_at("version") == 2
  })
}

test "a search during a change of circa years has all the old findings, or all the new" {
  with_server(() => {
    cora = new_curator("cora")
    for title in ["Adele", "Birches"] {
      _ = add_work(cora, title, ["A / 1903 / circa 1930", "B / 1944"])
    }

    seen = simulate(only: [], () => tasks.map_index(2, i => match i {
      0 => found(cora)
      else => "{set_circa(cora, 2).status()}"
    }))

    expect seen[0] is "Adele gap 2923, Birches gap 2923" | "Adele gap 4018, Birches gap 4018"
    expect seen[1] == "200"
  })
}
