// Holdings that are marked `possibly`.
import json
import server/scenarios { Reply, TestClient }
import ../main { with_server, with_upgrade }
import ./helpers {
  add_work, chain, details, fields, finding_fields, found, new_curator, report_rows, restart_after,
  save_search, saved_records, set_circa, set_made, signed_in, titles, unaccounted, war,
}

with main

const first_of_usual: Str = `{"owner":"A","acquired":"1907","transferred":"1930","sources":[]}`

const kann: Str = `{"owner":"Alphonse Kann","possibly":true,"acquired":"1950","transferred":"1955","sources":["Dealer's note"]}`

const last_of_usual: Str = `{"owner":"C","acquired":"1960","sources":[]}`

fn usual_holdings(second: Str = kann) -> Text { "[{first_of_usual},{second},{last_of_usual}]" }

fn put_holdings(curator: TestClient, holdings: Str, version: Int) -> Reply {
  curator.put("/artworks/1/chain", "\{\"version\":{version},\"holdings\":{holdings}}")
}

// Adds work 1, and leaves its chain at version 1.
fn add_usual_work(curator: TestClient) {
  expect curator.post("/artworks", details("Adele")).status() == 201
  expect put_holdings(curator, usual_holdings(), 0).status() == 200
}

test "only a marked holding shows possibly, and saving the chain again keeps or clears the mark" {
  with_server(() => {
    cora = new_curator("cora")
    add_usual_work(cora)
    shown = cora.get("/artworks/1/chain").json_at("holdings")
    expect shown == usual_holdings()
    expect put_holdings(cora, shown, 1).status() == 200
    expect cora.get("/artworks/1/chain").json_at("holdings") == shown

    unmarked = shown.replace(`"possibly":true,`, "")
    cleared = if each(true, false) { shown.replace("true", "false") } else { unmarked }
    expect put_holdings(cora, cleared, 2).status() == 200
    expect cora.get("/artworks/1/chain").json_at("holdings") == unmarked
  })
}

test "a mark is true or false, and a marked holding's dates are checked like any other's" {
  with_server(() => {
    cora = new_curator("cora")
    add_usual_work(cora)
    expect set_made(cora, "/artworks/1", "1905").status() == 200
    before = saved_records()
    for value in [`"yes"`, `"true"`, "1", "0", "null"] {
      refusal = put_holdings(cora, usual_holdings(kann.replace("true", value)), 1)
      expect refusal.status() == 400 and refusal.text_at("field") == "holdings[1].possibly"
    }

    for (right, wrong) in [("1950", "1956"), (`"transferred":"1955",`, ""), ("1950", "1904")] {
      holdings = usual_holdings(kann.replace(right, wrong))
      refusal = put_holdings(cora, holdings, 1)
      expect refusal.status() == 400 and refusal.text_at("field") == "holdings[1]"
      expect refusal.body == put_holdings(cora, holdings.replace("true", "false"), 1).body
    }

    expect saved_records() == before
  })
}

test "a work that only a possible owner had in the war is unaccounted for, until they're sure" {
  with_server(() => {
    cora = new_curator("cora")
    path = add_work(cora, "Adele", ["A / 1907 / 1930", "Kann? / 1930 / 1950", "C / 1950"])
    listed: List<Text> = ["Adele: 1933-01-01 to 1945-12-31: 4748"]
    expect unaccounted(cora) == listed and found(cora) == ""

    // Each of these works the days out again, from the saved holdings.
    expect set_made(cora, path, "1905").status() == 200 and unaccounted(cora) == listed
    expect set_circa(cora, 2).status() == 200 and unaccounted(cora) == listed
    restart_after("update museum set is_outdated = true")
    expect unaccounted(cora) == listed

    sure = chain(["A / 1907 / 1930", "Kann / 1930 / 1950", "C / 1950"], 1)
    expect cora.put("{path}/chain", sure).status() == 200 and unaccounted(cora).is_empty()
  })
}

test "two sure owners at once overlap, two possible ones are unaccounted, and one of each is neither" {
  with_server(() => {
    cora = new_curator("cora")
    _ = add_work(cora, "Both", ["A / 1907 / 1950", "B / 1930 / 1960"])
    _ = add_work(cora, "Earlier", ["A / 1907 / 1950", "B? / 1930 / 1960"])
    _ = add_work(cora, "Later", ["A? / 1907 / 1950", "B / 1930 / 1960"])
    _ = add_work(cora, "Neither", ["A? / 1907 / 1950", "B? / 1930 / 1960"])
    expect unaccounted(cora) == ["Neither: 1933-01-01 to 1945-12-31: 4748"]
    expect titles(cora, "/findings?{war}&kind=overlap") == "Both"
  })
}

// Chains with possible owners, each with its findings.
const doubtful_chains: List<(List<Str>, List<Str>)> = [
  (["A / 1900 / 1930", "B? / 1930 / 1950", "C? / 1930 / 1950", "D / 1950"], []),
  (["A / 1900 / after 1925", "B? / 1930 / 1935", "C / 1950"], []),
  (["A / 1900 / 1930", "B? / 1940 / 1950", "C / by 1960"], []),
  (["A / 1900 / 1910", "B? / 1910 / between 1915 and 1960", "C? / 1920 / 1925", "D / 1950"], []),
  (["A? / 1900 / 1930", "B / 1950"], []),
  (["A / 1900 / 1930", "B? / 1950"], []),
  (
    ["A / 1900 / 1960", "Kann? / 1910 / 1960", "C / 1935 / 1950"],
    ["overlap|1935-12-31|1950-01-01|5115|0|2"],
  ),
  (["A / 1900 / 1960", "B? / 1910 / 1920", "C / 1960"], []),
  (
    ["A / 1900 / 1930", "B? / 1940 / 1950", "C / between 1935 and 1960"],
    ["gap|1930-12-31|1935-01-01|1462|0|2"],
  ),
  (
    ["A / 1900 / between 1905 and 1940", "B? / 1910 / 1925", "C / 1950"],
    ["gap|1940-12-31|1950-01-01|3288|0|2"],
  ),
  (
    ["A / 1907 / 1930", "Kann? / 1950 / 1955", "C / 1960"],
    ["gap|1930-12-31|1950-01-01|6941|0|1", "gap|1955-12-31|1960-01-01|1462|1|2"],
  ),
]

// Checks the works that have those chains, whose ids count from 1.
fn expect_doubtful_findings(reader: TestClient) {
  for at, (_, expected) in doubtful_chains {
    of_work = "filter=artwork_id%3D{at + 1}"
    listed = fields(reader.get("/findings?{of_work}"), "items", finding_fields)
    expect listed.map(cells => cells.join("|")).join(", ") == expected.join(", ")
    expect fields(reader.get("/artworks/{at + 1}/chain"), "findings", finding_fields) == listed
    expect report_rows(reader.get("/findings/report.csv?{of_work}"))
        .map(row => row.split('|').list()[5..9].join("|"))
      == listed.map(cells => cells[..4].join("|"))
  }
}

test "no finding rests on a possible owner, and none is hidden by one" {
  with_server(() => {
    cora = new_curator("cora")
    for at, (holdings, _) in doubtful_chains { _ = add_work(cora, "Work {at + 1}", holdings) }
    expect_doubtful_findings(cora)

    expect unaccounted(cora)[..6]
      == List.filled_by(6, at => "Work {at + 1}: 1933-01-01 to 1945-12-31: 4748")
    expect unaccounted(cora, "from=1910&to=1920&title=8").is_empty()
    by_owners = `earlier_owner = "a" and later_owner = "c"`.percent_encode()
    expect found(cora, "/findings?title=7&filter={by_owners}") == "Work 7 overlap 5115"
  })
}

test "no finding rests on a possible owner after an upgrade, with nothing saved again" {
  with_upgrade(
    saved_before: :outdate_possible_owners,
    inserts: [
      "insert into museum (name, circa_years) values ('Belvedere', 5)",
      """
        insert into artwork
          (museum_id, accession_number, accession_key, title, title_key, artist, artist_key)
        select 1, id, id, id, id, 'Klimt', 'klimt' from generate_series(1, 11) id
        """,
      """
        insert into holding
          (artwork_id, position, owner, owner_key, possibly, acquired, transferred, sources)
        select id, position - 1, 'A', 'a', dates ^@ '?', ltrim(split_part(dates, '/', 1), '?'),
          nullif(split_part(dates, '/', 2), ''), '\{}'
        from unnest(array[
          '1900/1930, ?1930/1950, ?1930/1950, 1950',
          '1900/after 1925, ?1930/1935, 1950',
          '1900/1930, ?1940/1950, by 1960',
          '1900/1910, ?1910/between 1915 and 1960, ?1920/1925, 1950',
          '?1900/1930, 1950',
          '1900/1930, ?1950',
          '1900/1960, ?1910/1960, 1935/1950',
          '1900/1960, ?1910/1920, 1960',
          '1900/1930, ?1940/1950, between 1935 and 1960',
          '1900/between 1905 and 1940, ?1910/1925, 1950',
          '1907/1930, ?1950/1955, 1960'
        ]) with ordinality work (chain, id),
          string_to_table(chain, ', ') with ordinality held (dates, position)
        """,
      """
        insert into finding (artwork_id, earlier, later, kind, starts_on, ends_on, days)
        select *, ends_on - starts_on from (values
          (1, 1, 2, 'overlap', date '1930-12-31', date '1950-01-01'),
          (2, 1, 2, 'gap', '1935-12-31', '1950-01-01'),
          (3, 0, 1, 'gap', '1930-12-31', '1940-01-01'),
          (4, 2, 3, 'gap', '1925-12-31', '1950-01-01'),
          (5, 0, 1, 'gap', '1930-12-31', '1950-01-01'),
          (6, 0, 1, 'gap', '1930-12-31', '1950-01-01'),
          (7, 0, 1, 'overlap', '1910-12-31', '1960-01-01'),
          (7, 1, 2, 'overlap', '1935-12-31', '1950-01-01'),
          (8, 0, 1, 'overlap', '1910-12-31', '1920-01-01'),
          (9, 0, 1, 'gap', '1930-12-31', '1940-01-01'),
          (10, 1, 2, 'gap', '1925-12-31', '1950-01-01'),
          (11, 0, 1, 'gap', '1930-12-31', '1950-01-01'),
          (11, 1, 2, 'gap', '1955-12-31', '1960-01-01')
        ) saved (id, earlier, later, kind, starts_on, ends_on)
        """,
    ],
    () => expect_doubtful_findings(signed_in("admin")),
  )
}

test "of possible owners whose dates bound a gap alike, it cites the nearest" {
  with_server(() => {
    cora = new_curator("cora")
    _ = add_work(cora, "Tied transfers", [
      "A / 1900 / between 1905 and 1940",
      "B? / 1910 / between 1912 and 1940",
      "C? / 1915 / 1925",
      "D / 1950",
    ])
    _ = add_work(cora, "Tied acquisitions", [
      "A / 1900 / 1930",
      "B? / 1950 / 1955",
      "C? / between 1940 and 1960 / 1965",
      "D / between 1940 and 1970",
    ])
    expect fields(cora.get("/findings"), "items", ["title"] + finding_fields) == [
      ["Tied transfers", "gap", "1940-12-31", "1950-01-01", "3288", "1", "3"],
      ["Tied acquisitions", "gap", "1930-12-31", "1940-01-01", "3288", "0", "2"],
    ]
  })
}

const gap_before: Str = "gap|6941|1930-12-31|1950-01-01|A|false|Alphonse Kann|true"

const gap_after: Str = "gap|1462|1955-12-31|1960-01-01|Alphonse Kann|true|C|false"

fn found_with_marks(client: TestClient, path: Str) -> List<Text> {
  names: List<Str> = [
    "kind", "days", "starts_on", "ends_on", "earlier_owner", "earlier_possibly", "later_owner",
    "later_possibly",
  ]
  fields(client.get(path), "items", names).map(cells => cells.join("|"))
}

test "a finding says which of its owners are only possible, and a filter can ask" {
  with_server(() => {
    cora = new_curator("cora")
    add_usual_work(cora)
    expect found_with_marks(cora, "/findings") == [gap_before, gap_after]
    searches: List<(Text, List<Text>)> = [
      (`later_owner = "alphonse kann"`, [gap_before]),
      ("later_possibly = true", [gap_before]),
      ("earlier_possibly = true", [gap_after]),
      ("earlier_possibly = false and later_possibly = false", []),
      (`later_owner contains "possibly"`, []),
    ]
    for (filter, expected) in searches {
      query = "filter={filter.percent_encode()}"
      expect found_with_marks(cora, "/findings?{query}") == expected
      expect titles(cora, "/artworks?{query}") == if expected.is_empty() { "" } else { "Adele" }

      saved = save_search(cora, "Marks", json.object().text("filter", filter).finish())
      expect found_with_marks(cora, "{saved}/findings") == expected
    }

    expect cora.get("/findings?filter={`later_possibly = "yes"`.percent_encode()}").status() == 400
  })
}

test "findings are sorted by an owner's plain name, or by the mark" {
  with_server(() => {
    cora = new_curator("cora")
    add_usual_work(cora)
    for (sort, first, second) in [
      ("later_owner", gap_before, gap_after),
      ("later_possibly", gap_after, gap_before),
      ("-earlier_possibly", gap_after, gap_before),
    ] {
      path = "/findings?sort={sort}&limit=1"
      expect found_with_marks(cora, path) == [first]
      expect found_with_marks(cora, "{path}&after={cora.get(path).text_at("next")}") == [second]
    }

    _ = add_work(cora, "Birches", ["A / 1907 / 1930", "B / 1950"])
    for list in ["/artworks?", "/unaccounted?{war}&"] {
      expect titles(cora, "{list}sort=findings.earlier_possibly,-id") == "Birches, Adele"
      expect titles(cora, "{list}sort=-findings.later_possibly") == "Adele, Birches"
    }
  })
}

// Checks both reports of the usual chain, whose second owner should be written as `second`.
fn expect_usual_reports(reader: TestClient, second: Str) {
  work = "1|cora's museum|no. of Adele|Adele|Gustav Klimt"
  findings = reader.get("/findings/report.csv")
  expect findings.body.lines()[0].trim_prefix("\u{feff}")
    == "artwork_id,museum,accession_number,title,artist,kind,starts_on,ends_on,days,earlier_owner,earlier_acquired,earlier_transferred,earlier_sources,later_owner,later_acquired,later_transferred,later_sources,circa_years"
  expect report_rows(findings) == [
    "{work}|gap|1930-12-31|1950-01-01|6941|A|1907|1930||{second}|1950|1955|Dealer's note|5",
    "{work}|gap|1955-12-31|1960-01-01|1462|{second}|1950|1955|Dealer's note|C|1960|||5",
  ]

  lines = "A, 1907 to 1930\n{second}, 1950 to 1955 [Dealer's note]\nC, 1960 to present"
  expect report_rows(reader.get("/unaccounted/report.csv?{war}"))
    == ["{work}||4748|1933-01-01 to 1945-12-31|{lines}|5"]
}

test "both reports have possibly before a marked owner's name" {
  with_server(() => {
    cora = new_curator("cora")
    add_usual_work(cora)
    expect_usual_reports(cora, "possibly Alphonse Kann")
  })
}

test "a holding that was saved before there was a mark has none, whatever its name" {
  with_upgrade(
    saved_before: :add_holding_possibly,
    inserts: [
      "insert into museum (name, circa_years) values ('cora''s museum', 5)",
      """
        insert into artwork (museum_id, accession_number, accession_key, title, title_key, artist,
          artist_key, chain_version, unaccounted)
        values (1, 'no. of Adele', 'no. of Adele', 'Adele', 'adele', 'Gustav Klimt', 'gustav klimt', 1,
          '\{[0001-01-01,1907-12-30],[1930-01-01,1950-12-30],[1955-01-01,1960-12-30]}')
        """,
      """
        insert into holding (artwork_id, position, owner, owner_key, acquired, transferred, sources)
        values (1, 0, 'A', 'a', '1907', '1930', '\{}'),
          (1, 1, 'Possibly Alphonse Kann', 'possibly alphonse kann', '1950', '1955',
            array['Dealer''s note']),
          (1, 2, 'C', 'c', '1960', null, '\{}')
        """,
      """
        insert into finding (artwork_id, later, earlier, kind, starts_on, ends_on, days)
        values (1, 1, 0, 'gap', '1930-12-31', '1950-01-01', 6941),
          (1, 2, 1, 'gap', '1955-12-31', '1960-01-01', 1462)
        """,
    ],
    () => {
      admin = signed_in("admin")
      second = `{"owner":"Possibly Alphonse Kann","acquired":"1950","transferred":"1955","sources":["Dealer's note"]}`
      expect admin.get("/artworks/1/chain").json_at("holdings") == usual_holdings(second)
      expect found_with_marks(admin, "/findings") == [
        "gap|6941|1930-12-31|1950-01-01|A|false|Possibly Alphonse Kann|false",
        "gap|1462|1955-12-31|1960-01-01|Possibly Alphonse Kann|false|C|false",
      ]
      expect_usual_reports(admin, "Possibly Alphonse Kann")
      expect unaccounted(admin, "from=1951&to=1954").is_empty()
    },
  )
}
