// The reports of findings and of unaccounted works.
import server/scenarios { TestClient, anonymous }
import ../main { with_server, with_upgrade }
import ./helpers {
  add_collection, add_work, details, fields, found, new_curator, new_researcher, report_rows,
  save_search, signed_in, war, war_gaps,
}

with main

test "a report has each finding of a search, with both holdings' dates and sources" {
  with_server(() => {
    add_collection()
    rita = new_researcher("rita")
    expect report_rows(rita.get("/findings/report.csv?artist=klimt")) == [
      "1|cora's museum|no. of Adele|Adele|Gustav Klimt|gap|1938-12-31|1941-01-01|732|Bloch|1907|1938|Bloch papers|Führer|1941|'1948-06|Führer papers|5",
      "1|cora's museum|no. of Adele|Adele|Gustav Klimt|overlap|1943-12-31|1948-06-01|1614|Führer|1941|'1948-06|Führer papers|Belvedere|1943||Belvedere papers|5",
    ]
    expect report_rows(rita.get("/findings/report.csv?artist=nobody")).is_empty()

    path = save_search(rita, "War", war_gaps) + "/report.csv"
    expect report_rows(rita.get(path)).size == 2
    expect signed_in("cora").get(path).status() == 404
    expect anonymous().get("/findings/report.csv").status() == 401
  })
}

test "with no works, each report is a named attachment that has just its header row" {
  with_server(() => {
    cora = new_curator("cora")
    saved = save_search(cora, "War", `{"from":"1933","to":"1945"}`)
    reports: List<(List<Text>, Str, Str)> = [
      (
        ["/findings/report.csv", "{saved}/report.csv"],
        "provenance-report.csv",
        "artwork_id,museum,accession_number,title,artist,kind,starts_on,ends_on,days,earlier_owner,earlier_acquired,earlier_transferred,earlier_sources,later_owner,later_acquired,later_transferred,later_sources,circa_years",
      ),
      (
        ["/unaccounted/report.csv?{war}", "{saved}/unaccounted/report.csv"],
        "unaccounted-report.csv",
        "artwork_id,museum,accession_number,title,artist,made,days,stretches,chain,circa_years",
      ),
    ]
    for (paths, file_name, header) in reports {
      for path in paths {
        report = cora.get(path)
        expect report.header("content-disposition")
          == "attachment; filename=\"{file_name}\"; filename*=UTF-8''{file_name}"
        expect report.body == "\u{feff}{header}\r\n"
      }
    }
  })
}

test "a report cites the owner whose transfer bounds the gap" {
  with_server(() => {
    cora = new_curator("cora")
    _ = add_work(cora, "Adele", ["A / 1900 / 1930", "B / 1910 / 1920", "C / 1950"])
    [gap] = report_rows(cora.get("/findings/report.csv?kind=gap")) else panic("it has one gap")
    expect gap.contains("|1930-12-31|1950-01-01|6941|A|1900|1930|A papers|C|")
  })
}

// A still had the work when C did. B, between them, had let go by then.
fn expect_overlap_in_the_war(reader: TestClient) {
  expect found(reader) == "Adele overlap 3288, Adele overlap 2193"
  expect fields(reader.get("/findings?from=1933&to=1945"), "items", [
    "earlier", "earlier_owner", "later", "later_owner",
  ]) == [["0", "A", "2", "C"]]
  [row] = report_rows(reader.get("/findings/report.csv?from=1933&to=1945")) else panic("it has one")
  expect row.ends_with("|1938-12-31|1945-01-01|2193|A|1900|1960|A papers|C|1938|1945|C papers|5")
}

test "an overlap of holdings that aren't neighbours is found, and its report cites those two" {
  with_server(() => {
    cora = new_curator("cora")
    _ = add_work(cora, "Adele", ["A / 1900 / 1960", "B / 1910 / 1920", "C / 1938 / 1945"])
    expect_overlap_in_the_war(cora)
  })
}

test "an upgrade finds the overlaps in a chain that was saved while only neighbours were compared" {
  with_upgrade(
    saved_before: :outdate_overlaps,
    inserts: [
      "insert into museum (name, circa_years) values ('Belvedere', 5)",
      """
        insert into artwork (museum_id, accession_number, title, title_key, artist, artist_key)
        values (1, '1', 'Adele', 'adele', 'Klimt', 'klimt')
        """,
      """
        insert into holding (artwork_id, position, owner, owner_key, acquired, transferred, sources)
        values (1, 0, 'A', 'a', '1900', '1960', array['A papers']),
          (1, 1, 'B', 'b', '1910', '1920', array['B papers']),
          (1, 2, 'C', 'c', '1938', '1945', array['C papers'])
        """,
      """
        insert into finding (artwork_id, later, earlier, kind, starts_on, ends_on, days)
        values (1, 1, 0, 'overlap', '1910-12-31', '1920-01-01', 3288)
        """,
    ],
    () => expect_overlap_in_the_war(signed_in("admin")),
  )
}

test "a report of findings keeps every source whole, and no cell can run as a formula" {
  with_server(() => {
    cora = new_curator("cora")
    path = add_work(cora, "Adele", [])
    first = `{"owner":"=1+1","acquired":"1900","transferred":"1910","sources":["Sale, \"lot 4\"","{a}\\"]}`
    body = `{"version":1,"holdings":[` + first + `,{"owner":"B","acquired":"1920"}]}`
    expect cora.put("{path}/chain", body).status() == 200
    [gap] = report_rows(cora.get("/findings/report.csv")) else panic("it has one gap")
    expect gap.ends_with("|'=1+1|1900|1910|Sale, \"lot 4\"\n\{a}\\|B|1920|||5")
  })
}

test "a report of unaccounted works has a row for each, with its stretches and its whole chain" {
  with_server(() => {
    cora = new_curator("cora")
    expect cora.post("/artworks", details("Adele", made: "1903")).status() == 201
    expect cora.post("/artworks", details("Blank", "Egon Schiele")).status() == 201
    _ = add_work(cora, "Kept", ["A / 1920"])
    holdings: List<Str> = [
      `{"owner":"A","acquired":"1907","transferred":"1935","sources":["Family letters","Lot 4"]}`,
      `{"owner":"B","acquired":"1935","transferred":"1941-06"}`,
      `{"owner":"C","acquired":"1943","sources":["Accession book"]}`,
    ]
    body = `{"version":0,"holdings":[` + holdings.join(",") + "]}"
    expect cora.put("/artworks/1/chain", body).status() == 200

    report = cora.get("/unaccounted/report.csv?{war}")
    expect report.body.lines()[0].trim_prefix("\u{feff}")
      == "artwork_id,museum,accession_number,title,artist,made,days,stretches,chain,circa_years"
    expect report_rows(report) == [
      """
        1|cora's museum|no. of Adele|Adele|Gustav Klimt|1903|1307|1935-01-01 to 1935-12-30
        1941-06-01 to 1943-12-30|A, 1907 to 1935 [Family letters; Lot 4]
        B, 1935 to 1941-06
        C, 1943 to present [Accession book]|5
        """,
      "2|cora's museum|no. of Blank|Blank|Egon Schiele||4748|1933-01-01 to 1945-12-31||5",
    ]
    expect cora.get("/unaccounted/report.csv?from=1933").text_at("field") == "to"
    expect anonymous().get("/unaccounted/report.csv?{war}").status() == 401
  })
}

test "a report of unaccounted works keeps a holding to one line, and no cell can run as a formula" {
  with_server(() => {
    cora = new_curator("cora")
    expect cora.post("/artworks", details("=1+1", made: "1903-05")).status() == 201
    holding = `{"owner":"@A\nB","acquired":"1920","transferred":"unknown","sources":["Sale,\r\n\"lot 4\"","a\u2028\\"]}`
    expect cora.put("/artworks/1/chain", `{"version":0,"holdings":[` + holding + "]}").status()
      == 200
    [row] = report_rows(cora.get("/unaccounted/report.csv?{war}")) else panic("it has one work")
    expect row.contains("|'=1+1|Gustav Klimt|'1903-05|")
    expect row.ends_with(`|'@A B, 1920 to unknown [Sale, "lot 4"; a \]|5`)
  })
}
