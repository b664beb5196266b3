// When a work was made, and the chains that its date rules out.
import tasks
import ../main { with_server }
import ./helpers {
  add_work, chain, circa_chain, details, new_curator, saved_records, set_circa, set_made,
}

with main

test "a work's date of making is shown with it, and a correction that leaves it out clears it" {
  with_server(() => {
    cora = new_curator("cora")
    expect cora.post("/artworks", details("Adele", made: "Circa 1907")).text_at("made")
      == "circa 1907"
    expect cora.get("/artworks").text_at("items.0.made") == "circa 1907"
    expect cora.get("/artworks?sort=made").status() == 400

    for made in ["by 1907-06", "unknown"] {
      expect set_made(cora, "/artworks/1", made).text_at("made") == made
      expect cora.get("/artworks/1").text_at("made") == made
    }

    for made in ["", "07", "by circa 1907"] {
      expect set_made(cora, "/artworks/1", made).text_at("field") == "made"
      expect cora.post("/artworks", details("Birches", made: made)).status() == 400
    }

    expect set_made(cora, "/artworks/1", none).status() == 200
    expect cora.get("/artworks/1").body
      == `{"id":1,"museum_id":1,"accession_number":"no. of Adele","title":"Adele","artist":"Gustav Klimt"}`
  })
}

test "a chain with a date before the work was made is refused at its first holding at fault" {
  with_server(() => {
    cora = new_curator("cora")
    expect cora.post("/artworks", details("Adele", made: "circa 1942")).status() == 201
    refused: List<(List<Str>, Int)> = [
      (["A / 1936"], 0),
      (["A / unknown / 1936"], 0),
      (["A / unknown / unknown", "B / by 1936-12-31 / 1950", "C / by 1930"], 1),
      (["A / 1936 / 1940", "B / 1950", "C / 1945"], 0),
      (["A / 1950 / 1940", "B / by 1936"], 0),
    ]
    for (holdings, at) in refused {
      refusal = cora.put("/artworks/1/chain", chain(holdings))
      expect refusal.status() == 400 and refusal.text_at("field") == "holdings[{at}]"
    }

    expect cora.put("/artworks/1/chain", chain(["A / by 1937-01-01 / 1937-01-01"])).status() == 200
  })
}

test "a chain with two faults is refused for a missing transfer, then impossible dates, then made" {
  with_server(() => {
    cora = new_curator("cora")
    expect cora.post("/artworks", details("Adele", made: "1900")).status() == 201
    refused: List<(List<Str>, Int, Str)> = [
      (["A / 1950 / 1940", "B / 1960", "C / 1970"], 1, "needs a transfer"),
      (["A / 1890 / 1880"], 0, "was transferred before it was acquired"),
      // The chain is taken to end at A, who then needs no transfer.
      (["A / 1890", "B / 1950"], 0, "was acquired or transferred before the work was made"),
    ]
    for (holdings, at, why) in refused {
      refusal = cora.put("/artworks/1/chain", chain(holdings))
      expect refusal.status() == 400 and refusal.text_at("field") == "holdings[{at}]"
      expect refusal.text_at("error").contains(why)
    }
  })
}

test "a correction or circa years that would have a work held before it was made change nothing" {
  with_server(() => {
    cora = new_curator("cora")
    _ = add_work(cora, "Birches", circa_chain)
    path = add_work(cora, "Adele", ["A / 1938"])
    expect set_made(cora, path, "circa 1942").status() == 200

    before = saved_records()
    for refusal in [cora.put(path, details("Renamed", made: "1939")), set_circa(cora, 3)] {
      expect refusal.status() == 409 and refusal.contains("artwork 2")
    }

    expect saved_records() == before
    expect set_circa(cora, 4).status() == 200
  })
}

test "of a date of making and a chain or circa years that rule it out, just one is saved" {
  with_server(() => {
    cora = new_curator("cora")
    (path, is_chain) = (add_work(cora, "Adele", ["A / 1938"]), each(true, false))
    statuses = simulate(only: [], () => tasks.map_index(2, i => match i {
      0 => cora.put(path, details("Adele", made: "circa 1942")).status()
      _ if is_chain => cora.put("{path}/chain", chain(["A / 1936"], 1)).status()
      else => set_circa(cora, 3).status()
    }))

    expect statuses == [200, if is_chain { 400 } else { 409 }] or statuses == [409, 200]
    expect cora.get(path).contains("circa 1942") == (statuses[0] == 200)
  })
}
