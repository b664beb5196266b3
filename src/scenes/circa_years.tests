// Changing a museum's circa years.
import tasks
import ../main { with_server }
import ./helpers {
  add_work, chain, circa_chain, found, new_curator, new_researcher, run_sql, set_circa,
}

with main

test "new circa years change that museum's findings, and no other's" {
  with_server(() => {
    (cora, carl) = (new_curator("cora"), new_curator("carl"))
    _ = add_work(cora, "Birches", circa_chain)
    _ = add_work(carl, "Poppies", circa_chain)
    expect set_circa(cora, 2).int_at("circa_years") == 2 and found(cora) == "Birches gap 366"
    expect set_circa(carl, 0, 2).status() == 200
    expect found(cora) == "Birches gap 366, Poppies gap 1096"
    expect set_circa(cora, 4).status() == 200 and found(cora) == "Poppies gap 1096"

    expect set_circa(carl, 0).status() == 404
    expect set_circa(new_researcher("rita"), 0).status() == 403
  })
}

test "circa years that would make a chain impossible are refused, and nothing changes" {
  with_server(() => {
    cora = new_curator("cora")
    _ = add_work(cora, "Birches", circa_chain)
    _ = add_work(cora, "Adele", ["Bloch / circa 1945 / 1942"])
    refusal = set_circa(cora, 2)
    expect refusal.status() == 409 and refusal.contains("artwork 2")
    expect found(cora) == "" and cora.get("/museums").int_at("items.0.circa_years") == 5
    expect set_circa(cora, 3).status() == 200 and found(cora) == "Birches gap 1"
  })
}

test "a chain keeps its order, however Postgres has stored its rows" {
  with_server(() => {
    cora = new_curator("cora")
    path = add_work(cora, "Birches", circa_chain)

    // This writes the first holding again, after the second.
    _ = run_sql(
      "with first as (delete from holding where position = 0 returning *) insert into holding select * from first"
    )

    expect cora.get("{path}/chain").text_at("holdings.0.owner") == "Bloch"
    expect set_circa(cora, 2).status() == 200 and found(cora) == "Birches gap 366"
  })
}

test "a chain that's saved while the circa years change ends up with the new findings" {
  with_server(() => {
    cora = new_curator("cora")
    path = "{add_work(cora, "Birches", [])}/chain"
    statuses = simulate(only: [], () => tasks.map_index(2, i => {
      if i == 0 {
        cora.put(path, chain(circa_chain, 1)).status()
      } else {
        set_circa(cora, 2).status()
      }
    }))

    expect statuses == [200, 200] and found(cora) == "Birches gap 366"
  })
}

test "of a chain and circa years that rule each other out, just one is saved" {
  with_server(() => {
    cora = new_curator("cora")
    path = "{add_work(cora, "Adele", [])}/chain"
    statuses = simulate(only: [], () => tasks.map_index(2, i => match i {
      0 => cora.put(path, chain(["Bloch / circa 1945 / 1942"], 1)).status()
      else => set_circa(cora, 2).status()
    }))

    shown = cora.get(path)
    saved = (shown.int_at("holdings.size"), shown.int_at("circa_years"))
    expect (statuses == [200, 409] and saved == (1, 5))
      or (statuses == [400, 200] and saved == (0, 2))
  })
}

test "two edits, a removal and new circa years at once leave just the winner's findings" {
  with_server(() => {
    cora = new_curator("cora")
    (kept, removed) = (add_work(cora, "Birches", circa_chain), add_work(cora, "Adele", circa_chain))
    edits = [["A / 1903 / circa 1930", "B / 1944"], ["C / 1903 / circa 1920", "D / 1944"]]
    statuses = simulate(only: [], () => tasks.map_index(4, i => match i {
      0 | 1 => cora.put("{kept}/chain", chain(edits[i], 1)).status()
      2 => cora.delete("{removed}?version=1").status()
      else => set_circa(cora, 2).status()
    }))

    expect statuses[..2].sorted() == [200, 409] and statuses[2..] == [204, 200]
    expect found(cora) == if statuses[0] == 200 { "Birches gap 4018" } else { "Birches gap 7671" }
    expect cora.get("{kept}/chain").int_at("version") == 2
  })
}

test "a search during a change of circa years has all the old findings, or all the new" {
  with_server(() => {
    cora = new_curator("cora")
    for title in ["Adele", "Birches"] {
      _ = add_work(cora, title, ["A / 1903 / circa 1930", "B / 1944"])
    }

    seen = simulate(only: [], () => tasks.map_index(2, i => match i {
      0 => found(cora)
      else => "{set_circa(cora, 2).status()}"
    }))

    expect seen[0] is "Adele gap 2923, Birches gap 2923" | "Adele gap 4018, Birches gap 4018"
    expect seen[1] == "200"
  })
}
