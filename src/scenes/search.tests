// Searching the findings and the artworks.
import json
import server/scenarios { TestClient, anonymous }
import ../fuzzy
import ../main { with_server }
import ./helpers {
  add_collection, add_work, chain, details, found, named, new_curator, new_researcher, set_made,
  signed_in, titles,
}

with main

test "findings are listed across museums, in any order and a page at a time" {
  with_server(() => {
    add_collection()
    rita = new_researcher("rita")
    expect found(rita) == "Adele gap 732, Adele overlap 1614, Bathers gap 366, Bathers gap 6575"
    first = rita.get("/findings?sort=-days&limit=3")
    expect first.text_at("items.0.earlier_owner") == "Cassirer"
    expect first.text_at("items.0.later_owner") == "Bührle"
    expect found(rita, "/findings?sort=-days&after={first.text_at("next")}") == "Bathers gap 366"
    expect rita.get("/findings?sort=colour").status() == 400
    expect anonymous().get("/findings").status() == 401
  })
}

test "findings follow a chain as it's corrected, and go with its artwork" {
  with_server(() => {
    cora = new_curator("cora")
    path = add_work(cora, "Adele", ["Bloch / 1907 / 1938", "Belvedere / 1941"])
    _ = cora.put(
      "{path}/chain",
      chain(["Bloch / 1907 / 1938", "Führer / 1938", "Belvedere / 1941"], 1),
    )
    expect found(cora) == "Adele gap 732"  // That one was refused.
    _ = cora.put("{path}/chain", chain(["Bloch / 1907 / 1939", "Belvedere / 1941"], 1))
    expect found(cora) == "Adele gap 367"
    _ = cora.delete("{path}?version=2")
    expect found(cora) == ""
  })
}

test "the calendar's first and last days can be saved and searched" {
  with_server(() => {
    cora = new_curator("cora")
    _ = add_work(cora, "Venus", ["A / 0001 / before 0001-01-02", "B / after 9999-12-30"])
    expect found(cora) == "Venus gap 3652058"
    expect cora.get("/findings").text_at("items.0.starts_on") == "0001-01-01"
  })
}

test "findings are searched by artist, period and length" {
  with_server(() => {
    add_collection()
    rita = new_researcher("rita")
    for (query, expected) in [
      ("artist=CEZANNE", "Bathers gap 366, Bathers gap 6575"),
      ("artist=%25", ""),
      ("title=del&kind=overlap", "Adele overlap 1614"),
      ("museum_id=1&kind=gap", "Adele gap 732"),
      ("kind=gap&from=1933&to=1945", "Adele gap 732, Bathers gap 6575"),
      ("to=1910", "Bathers gap 366"),
      ("to=1910-12-30", ""),
      ("from=1951-01", "Bathers gap 6575"),
      ("from=1951-01-02", ""),
      ("min_days=732&max_days=1614", "Adele gap 732, Adele overlap 1614"),
      ("min_days=733&max_days=1613", ""),
      (
        "kind=gap&filter={`later_owner = "Führer" or days < 400`.percent_encode()}",
        "Adele gap 732, Bathers gap 366",
      ),
    ] {
      expect found(rita, "/findings?{query}") == expected
    }
  })
}

test "an artwork is found once, if one of its findings matches the whole search" {
  with_server(() => {
    add_collection()
    rita = new_researcher("rita")
    expect titles(rita, "/artworks?sort=title") == "Adele, Bathers, Birches"
    expect titles(rita, "/artworks?artist=klimt") == "Adele, Birches"
    expect titles(rita, "/artworks?kind=gap") == "Adele, Bathers"
    expect titles(rita, "/artworks?kind=gap&min_days=1000") == "Bathers"

    expect signed_in("cora").put("/artworks/2", details("Birches", "Egon Schiele")).status() == 200
    expect titles(rita, "/artworks?artist=schiele") == "Birches"
  })
}

test "a search that makes no sense is refused" {
  with_server(() => {
    rita = new_researcher("rita")
    for query in [
      "from=1945&to=1933", "from=circa+1933", "min_days=-1", "min_days=2&max_days=1", "kind=hole",
      "filter=days+%3E", "filter=colour", "filter=days%3D%22x%22", "artist=%00",
    ] {
      expect rita.get("/findings?{query}").status() == 400
      expect rita.get("/artworks?{query}").status() == 400
    }
  })
}

// ## Filters

// Adds a work that has a gap, and was made circa 1500.
fn add_old_master(curator: TestClient) {
  path = add_work(curator, "Venus", ["A / 1900 / 1930", "B / 1950"])
  expect set_made(curator, path, "circa 1500").status() == 200
}

fn filtered(list: Str, filter: Str) -> Text { "{list}?filter={filter.percent_encode()}" }

test "a filter finds a kind in any case" {
  with_server(() => {
    cora = new_curator("cora")
    add_old_master(cora)
    for list in ["/findings", "/artworks"] {
      expect titles(cora, filtered(list, `kind = "Gap"`)) == "Venus"
      expect titles(cora, filtered(list, `kind in ("GAP", "overlap")`)) == "Venus"
      expect titles(cora, filtered(list, `kind != "Gap"`)) == ""
    }
  })
}

test "a filter that names made is refused" {
  with_server(() => {
    cora = new_curator("cora")
    add_old_master(cora)
    for filter in [
      `^made > "1900"`,
      `^made < "1900"`,
      `made = "1900"`,
      "days > 1 and not (^made = null)",
      `^made in ("1900")`,
      "title < ^`made`",
    ] {
      search = named("Made", json.object().text("filter", filter).finish())
      for refusal in [
        cora.get(filtered("/artworks", filter)),
        cora.get(filtered("/findings", filter)),
        cora.post("/searches", search),
      ] {
        expect refusal.status() == 400 and refusal.text_at("error").contains("made")
      }
    }

    expect titles(cora, filtered("/artworks", `^title != "^made"`)) == "Venus"
  })
}

// This finds each field that a list shows as text, including any that are added later.
test "a filter on any text but an accession number either ignores case or is refused by name" {
  with_server(() => {
    cora = new_curator("cora")
    add_old_master(cora)
    (list, prefix) = each(("/findings", ""), ("/artworks", "^"))
    first = json.parse(cora.get(list).json_at("items.0"))
    for field in first.root().entries() {
      shown = field.value.as_text() else continue
      if field.name == "accession_number" { continue }

      // Compared as text, a date would mislead.
      path = filtered(list, "{prefix}{field.name} = \"{shown.upper_ascii()}\"")
      if fuzzy.FuzzyDate.read(shown) is none {
        expect titles(cora, path) == "Venus"
      } else {
        expect cora.get(path).status() == 400 and cora.get(path).contains(field.name)
      }
    }
  })
}
