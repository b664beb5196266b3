// Saving and showing a chain, and its versions.
import json
import tasks
import ../main { with_server }
import ./helpers {
  add_account, add_work, chain, details, found, new_curator, new_researcher, signed_in,
}

with main

test "a chain shows its ranges, and what they prove" {
  with_server(() => {
    holdings = ["Bloch / 1907 / circa 1933", "Führer / after 1940 / 1948-06", "Belvedere / 1943"]
    path = add_work(new_curator("cora"), "Adele", holdings)
    shown = new_researcher("rita").get("{path}/chain")
    expect shown.json_at("holdings.0")
      == `{"owner":"Bloch","acquired":"1907","transferred":"circa 1933","sources":["Bloch papers"]}`
    expect shown.json_at("ranges.0.transferred")
      == `{"earliest":"1928-01-01","latest":"1938-12-31"}`
    expect shown.int_at("findings.size") == 2
    expect shown.json_at("findings.0")
      == `{"kind":"gap","earlier":0,"later":1,"starts_on":"1938-12-31","ends_on":"1941-01-01","days":732}`
    expect shown.json_at("findings.1")
      == `{"kind":"overlap","earlier":1,"later":2,"starts_on":"1943-12-31","ends_on":"1948-06-01","days":1614}`
  })
}

test "a chain that can't be true is refused, and the old one is kept" {
  with_server(() => {
    cora = new_curator("cora")
    path = "{add_work(cora, "Adele", ["Bloch / 1907"])}/chain"
    for (second, field) in [
      ("B / 1950 / 1940", "holdings[1]"),
      ("B / 1890 / 1940", "holdings[1]"),
      ("B / 1940", "holdings[1]"),
      ("B / 1940-02-30 / 1950", "holdings[1].acquired"),
      (" / 1940 / 1950", "holdings[1].owner"),
    ] {
      refusal = cora.put(path, chain(["A / 1900 / 1910", second, "C / 1960"], 1))
      expect refusal.status() == 400 and refusal.text_at("field") == field
    }

    expect cora.get(path).text_at("holdings.0.owner") == "Bloch"
  })
}

test "a holding's dates may be unknown or by a date, and those prove no gap" {
  with_server(() => {
    cora = new_curator("cora")
    holdings = ["A / 1907 / unknown", "B / unknown / unknown", "C / by 1940-02"]
    path = "{add_work(cora, "Adele", holdings)}/chain"
    shown = cora.get(path)
    expect shown.text_at("holdings.1.acquired") == "unknown" and shown.int_at("findings.size") == 0
    expect shown.json_at("ranges.0.transferred")
      == `{"earliest":"0001-01-01","latest":"9999-12-31"}`
    expect shown.json_at("ranges.2.acquired") == `{"earliest":"0001-01-01","latest":"1940-02-29"}`

    for date in ["by circa 1940", "before unknown", "between unknown and 1940"] {
      expect cora.put(path, chain(["A / {date}"], 1)).status() == 400
    }
  })
}

test "only the artwork's museum changes its chain" {
  with_server(() => {
    cora = new_curator("cora")
    path = "{add_work(cora, "Adele", ["Bloch / 1907"])}/chain"
    expect new_curator("carl").put(path, chain([], 1)).status() == 404
    expect new_researcher("rita").put(path, chain([], 1)).status() == 403
    expect cora.put(path, chain([], 1)).int_at("version") == 2
    expect cora.get(path).int_at("holdings.size") == 0
  })
}

test "when two curators edit a chain at once, one is told to read it again" {
  with_server(() => {
    cora = new_curator("cora")
    expect add_account(signed_in("admin"), "cleo", 1).status() == 201
    (curators, path) = ([cora, signed_in("cleo")], "{add_work(cora, "Adele", [])}/chain")
    statuses =
      tasks.map_index(2, i => curators[i].put(path, chain(["owner {i} / 1907"], 1)).status())
    expect statuses.sorted() == [200, 409]
    expect cora.get(path).text_at("holdings.0.owner") == "owner {statuses.find(200) else -1}"
  })
}

test "removing an artwork takes its chain's current version" {
  with_server(() => {
    (cora, carl, rita) = (new_curator("cora"), new_curator("carl"), new_researcher("rita"))
    path = add_work(cora, "Adele", ["Bloch / 1907"])
    expect cora.put("{path}/chain", chain(["Bloch / 1907 / 1938", "Belvedere / 1941"], 1)).status()
      == 200
    for (query, status) in [
      ("?version=1", 409),
      ("?version=3", 409),
      ("?version=-1", 409),
      ("", 400),
      ("?version=", 400),
      ("?version=two", 400),
    ] {
      expect cora.delete(path + query).status() == status
    }

    for (other, refusal) in [(carl, 404), (rita, 403), (signed_in("admin"), 403)] {
      for query in ["?version=1", "?version=2", "", "?version=two"] {
        expect other.delete(path + query).status() == refusal
      }
    }

    expect cora.get("{path}/chain").int_at("holdings.size") == 2 and found(cora) == "Adele gap 732"
    expect cora.delete("{path}?version=2").status() == 204 and cora.get(path).status() == 404

    never_saved = cora.post("/artworks", details("Birches")).int_at("id")
    expect cora.delete("/artworks/{never_saved}?version=0").status() == 204
  })
}

test "of an edit and a removal of the same version at once, just one is carried out" {
  with_server(() => {
    cora = new_curator("cora")
    expect add_account(signed_in("admin"), "cleo", 1).status() == 201
    (cleo, path) = (signed_in("cleo"), add_work(cora, "Adele", []))
    statuses = simulate(only: [], () => tasks.map_index(2, i => match i {
      0 => cleo.put("{path}/chain", chain(["Bloch / 1907"], 1)).status()
      else => cora.delete("{path}?version=1").status()
    }))

    shown = cora.get("{path}/chain")
    expect (statuses == [200, 409] and shown.text_at("holdings.0.owner") == "Bloch")
      or (statuses == [404, 204] and shown.status() == 404)
  })
}

test "a holding has up to 100 sources, each of up to 2,000 characters and not blank" {
  with_server(() => {
    cora = new_curator("cora")
    tries: List<(List<Text>, Int)> = [
      (List.filled_by(100, i => "Letter {i}"), 200),
      (List.filled_by(101, i => "Letter {i}"), 400),
      (["é".repeat(2000)], 200),
      (["é".repeat(2001)], 400),
      ([" "], 400),
    ]
    for at, (sources, status) in tries {
      holding = json.object().text("owner", "A").text("acquired", "1900").put("sources", sources)
      body = `{"version":1,"holdings":[` + holding.finish() + "]}"
      path = "{add_work(cora, "Work {at}", [])}/chain"
      expect cora.put(path, body).status() == status
      if status == 200 {
        expect cora.get(path).json_at("holdings.0.sources") == json.encode(sources)
      }
    }
  })
}
