// The list of works that have no sure owner for some of a period.
import tasks
import server/scenarios { anonymous }
import ../main { with_server, with_upgrade }
import ./helpers {
  add_work, chain, details, found, new_curator, new_researcher, set_circa, set_made, signed_in,
  titles, unaccounted, war,
}

with main

const listed_of_seven: List<Text> = [
  "Late: 1933-01-01 to 1945-12-31: 4748",
  "Early: 1933-01-01 to 1945-12-31: 4748",
  "Blank: 1933-01-01 to 1945-12-31: 4748",
  "Lost: 1938-01-01 to 1945-12-31: 2922",
  "Gap: 1936-01-01 to 1945-12-31: 3653",
  "Vague: 1933-01-01 to 1945-12-31: 4748",
]

test "works with no sure owner in a period are listed, though only one of them has a gap" {
  with_server(() => {
    (cora, rita) = (new_curator("cora"), new_researcher("rita"))
    _ = add_work(cora, "Late", ["A / 1955"])
    _ = add_work(cora, "Early", ["A / 1907 / 1930"])
    expect cora.post("/artworks", details("Blank")).status() == 201
    _ = add_work(cora, "Lost", ["A / 1907 / 1938"])
    _ = add_work(cora, "Gap", ["A / 1907 / 1936", "B / 1947"])
    _ = add_work(cora, "Kept", ["A / 1920"])
    _ = add_work(cora, "Vague", ["A / 1907 / 1930", "B / by 1950"])

    expect unaccounted(rita) == listed_of_seven and titles(rita, "/findings") == "Gap"
    expect rita.get("/unaccounted?{war}&title=lost").json_at("items.0")
      == `{"id":4,"museum_id":1,"accession_number":"no. of Lost","title":"Lost","artist":"Gustav Klimt","stretches":[{"first_day":"1938-01-01","last_day":"1945-12-31"}],"days":2922}`
    expect anonymous().get("/unaccounted?{war}").status() == 401

    for (sort, expected) in [
      ("-days", "Vague, Blank, Early, Late, Gap, Lost"),
      ("days,title", "Lost, Gap, Blank, Early, Late, Vague"),
      ("findings.days,-id", "Gap, Vague, Lost, Blank, Early, Late"),
    ] {
      path = "/unaccounted?{war}&sort={sort}&limit=3"
      next = rita.get(path).text_at("next")
      expect "{titles(rita, path)}, {titles(rita, "{path}&after={next}")}" == expected
    }

    // Every work is listed for 1900, and ties fall as they do among artworks.
    for sort in ["", "-artist", "museum_id", "-title", "-accession_number", "-findings.days"] {
      expect titles(rita, "/unaccounted?from=1900&to=1900&sort={sort}")
        == titles(rita, "/artworks?sort={sort}")
    }
  })
}

test "an upgrade lists the unaccounted works that were saved before there was such a list" {
  with_upgrade(
    saved_before: :add_artwork_made,
    inserts: [
      "insert into museum (name, circa_years) values ('Belvedere', 5)",
      """
        insert into artwork
          (museum_id, accession_number, accession_key, title, title_key, artist, artist_key)
        select 1, title, title, title, lower(title), 'Klimt', 'klimt'
        from unnest(array['Late', 'Early', 'Blank', 'Lost', 'Gap', 'Kept']) title
        """,
      """
        insert into holding (artwork_id, position, owner, owner_key, acquired, transferred, sources)
        select id, position, 'A', 'a', acquired, transferred, '\{}' from (values
          (1, 0, '1955', null), (2, 0, '1907', '1930'), (4, 0, '1907', '1938'),
          (5, 0, '1907', '1936'), (5, 1, '1947', null), (6, 0, '1920', null)
        ) chain (id, position, acquired, transferred)
        """,
    ],
    () => {
      expect unaccounted(signed_in("admin")) == listed_of_seven[..5]
    },
  )
}

test "a handover is unaccounted for as long as its dates leave it open, even with no gap" {
  with_server(() => {
    cora = new_curator("cora")
    _ = add_work(cora, "Same day", ["A / 1907 / 1938-05-14", "B / 1938-05-14"])
    _ = add_work(cora, "Same week", ["A / 1907 / 1938-05-14", "B / 1938-05-20"])
    _ = add_work(cora, "Same year", ["A / 1907 / 1938", "B / 1938"])
    _ = add_work(cora, "Outlasted", ["A / 1900 / 1960", "B / 1910 / 1920", "C / 1950 / 1970"])
    _ = add_work(cora, "Undated", ["A / 1907 / unknown", "B / unknown / unknown", "C / by 1944"])
    _ = add_work(cora, "Gone", ["A / 1920 / unknown"])
    expect unaccounted(cora) == [
      "Same week: 1938-05-14 to 1938-05-19: 6",
      "Same year: 1938-01-01 to 1938-12-30: 364",
      "Undated: 1933-01-01 to 1944-12-30: 4382",
      "Gone: 1933-01-01 to 1945-12-31: 4748",
    ]
    expect titles(cora, "/unaccounted?{war}&min_days=365") == "Undated, Gone"
    expect found(cora) == "Same week gap 6, Outlasted overlap 3288, Outlasted overlap 3288"
  })
}

test "a work is listed once, with its stretches cut to the period, and goes by their total" {
  with_server(() => {
    cora = new_curator("cora")
    _ = add_work(cora, "Adele", ["A / 1907 / 1935", "B / 1935 / 1941-06", "C / 1943"])
    both = "Adele: 1935-01-01 to 1935-12-30, 1941-06-01 to 1943-12-30: 1307"
    searches: List<(Text, Text)> = [
      (war, both),
      ("{war}&min_days=1307&max_days=1307&artist=KLIMT&museum_id=1", both),
      ("{war}&max_days=1306", ""),
      ("{war}&museum_id=2", ""),
      ("from=1942-11-09&to=1942-11-09", "Adele: 1942-11-09 to 1942-11-09: 1"),
      ("from=1935-12-31&to=1941-05&min_days=0", ""),
    ]
    for (query, expected) in searches { expect unaccounted(cora, query).join("; ") == expected }

    expect cora.put("/artworks/1/chain", chain([], 1)).status() == 200
    expect unaccounted(cora, "from=0001&to=9999") == ["Adele: 0001-01-01 to 9999-12-31: 3652059"]
  })
}

test "the days before a work can have been made aren't unaccounted" {
  with_server(() => {
    cora = new_curator("cora")
    path = add_work(cora, "Adele", ["A / 1955"])
    expect set_made(cora, path, "1950").status() == 200 and unaccounted(cora).is_empty()
    expect set_made(cora, path, "circa 1942").status() == 200
    expect unaccounted(cora) == ["Adele: 1937-01-01 to 1945-12-31: 3287"]
    expect set_circa(cora, 2).status() == 200
    expect unaccounted(cora) == ["Adele: 1940-01-01 to 1945-12-31: 2192"]
    expect set_made(cora, path, none).status() == 200
    expect unaccounted(cora) == ["Adele: 1933-01-01 to 1945-12-31: 4748"]
  })
}

test "a work that's added with a date of making has no unaccounted day before it, chain or not" {
  with_server(() => {
    cora = new_curator("cora")
    expect cora.post("/artworks", details("Adele", made: "circa 1942")).status() == 201
    expect unaccounted(cora) == ["Adele: 1937-01-01 to 1945-12-31: 3287"]
    expect cora.put("/artworks/1/chain", chain(["A / 1938"])).status() == 200
    expect unaccounted(cora) == ["Adele: 1937-01-01 to 1938-12-30: 729"]
    expect set_circa(cora, 4).status() == 200
    expect unaccounted(cora) == ["Adele: 1938-01-01 to 1938-12-30: 364"]
  })
}

test "a chain, a date of making and circa years saved at once all show in the unaccounted days" {
  with_server(() => {
    cora = new_curator("cora")
    path = add_work(cora, "Adele", [])
    statuses = simulate(only: [], () => tasks.map_index(3, i => match i {
      0 => cora.put("{path}/chain", chain(["A / circa 1941"], 1)).status()
      1 => cora.put(path, details("Adele", made: "circa 1940")).status()
      else => set_circa(cora, 2).status()
    }))

    expect statuses == [200, 200, 200]
    expect unaccounted(cora) == ["Adele: 1938-01-01 to 1943-12-30: 2190"]
  })
}

test "the list of unaccounted works needs a period, and refuses by name what it doesn't take" {
  with_server(() => {
    rita = new_researcher("rita")
    refused: List<(Text, Text)> = [
      ("from=1933", "to"),
      ("from=1933&to=", "to"),
      ("to=1945", "from"),
      ("from=&to=1945", "from"),
      ("", "from"),
      ("from=unknown&to=1945", "from"),
      ("{war}&kind=gap", "kind"),
      ("{war}&kind=", "kind"),
      ("{war}&filter=days%3E1", "filter"),
      ("{war}&artsit=klimt", "artsit"),
    ]
    for (query, name) in refused {
      refusal = rita.get("/unaccounted?{query}")
      expect refusal.status() == 400 and refusal.text_at("field") == name
      expect refusal.text_at("error").contains(name)
    }

    expect rita.get("/unaccounted?from=1945&to=1933").status() == 400
    for rest in ["min_days=2&max_days=1", "sort=made", "sort=-stretches", "sort=kind"] {
      expect rita.get("/unaccounted?{war}&{rest}").status() == 400
    }
  })
}
