// Compares the server with the plain model in model.tests, after each of many drawn changes.
import json
import random { Rng }
import time { Date }
import server/scenarios { TestClient }
import ../model
import ../main { with_server }
import ./helpers {
  chain, details, fields, finding_fields, named, new_curator, new_researcher, report_rows,
  save_search, set_circa, unaccounted, war_klimts,
}

with main

// What the server should have. `circa_years` is by museum, and `saved` is the researcher's search.
data Records { circa_years: List<Int>, works: List<model.Work>, saved: model.Search }

fn Records.circa_of(self, work: model.Work) -> Int { @circa_years[work.museum_id - 1] }

fn chain_body(holdings: [model.Holding], version: Int) -> Text {
  lines: List<Text> = holdings.map(holding => {
    transfer = holding.transferred.map(date => " / {date.text}") else ""
    mark = if holding.possibly { "?" } else { "" }
    "{holding.owner}{mark} / {holding.acquired.text}{transfer}"
  })

  chain(lines.map(line => line[..]), version)
}

// ## Drawn changes

// Each is drawn in proportion to its weight.
table Action  | weight: Size {
  addition    | 1
  correction  | 3
  removal     | 1
  circa_years | 3
  new_chain   | 6
}

fn draw_action(edit rng: Rng) -> Action {
  weighted = Action.all.flat_map(action => List.filled(action.weight, action))
  weighted[rng.below(weighted.size)]
}

// A curator who tries to change the work at `at` in the records, or that work's museum.
data Attempt { curator: TestClient, at: Int, is_theirs: Bool }

fn draw_attempt(edit rng: Rng, records: Records, curators: [TestClient]) -> Attempt {
  at = rng.below(records.works.size)
  (home, is_theirs) = (records.works[at].museum_id - 1, rng.below(6) != 0)
  Attempt { curator: curators[if is_theirs { home } else { 1 - home }], at, is_theirs }
}

// Has a curator of either museum try a drawn change, and makes it in the model if it should work.
fn take_step(edit rng: Rng, edit records: Records, curators: [TestClient]) {
  if records.works.size < 3 { return add_drawn_work(edit rng, edit records, curators) }

  attempt = draw_attempt(edit rng, records, curators)
  match draw_action(edit rng) {
    :addition => add_drawn_work(edit rng, edit records, curators)
    :correction => try_correction(edit rng, edit records, attempt)
    :removal => try_removal(edit rng, edit records, attempt)
    :circa_years => try_circa_years(edit rng, edit records, attempt)
    :new_chain => try_new_chain(edit rng, edit records, attempt)
  }
}

// Returns a title, an artist and a date of making.
fn draw_details(edit rng: Rng) -> (Text, Text, model.Written?) {
  ("Work {rng.below(1 << 40)}", model.artists[rng.below(2)], model.draw_made(edit rng))
}

fn add_drawn_work(edit rng: Rng, edit records: Records, curators: [TestClient]) {
  (title, artist, made) = draw_details(edit rng)
  adder = rng.below(2)
  id = curators[adder].post("/artworks", details(title, artist, made?.text)).int_at("id")
  records.works.push(model.Work { id, museum_id: adder + 1, title, artist, made })
}

fn try_correction(edit rng: Rng, edit records: Records, attempt: Attempt) {
  (title, artist, made) = draw_details(edit rng)
  circa_years = records.circa_of(records.works[attempt.at])
  edit work = records.works[attempt.at]
  fits = model.is_made_in_time(made, work.chain, circa_years)
  expected = if not attempt.is_theirs { 404 } else if not fits { 409 } else { 200 }
  body = details(title, artist, made?.text)
  expect attempt.curator.put("/artworks/{work.id}", body).status() == expected
  if expected == 200 { (work.title, work.artist, work.made) = (title, artist, made) }
}

fn try_removal(edit rng: Rng, edit records: Records, attempt: Attempt) {
  (id, current) = (records.works[attempt.at].id, records.works[attempt.at].version)
  version = current + [-1, 1, 0][min(rng.below(5), 2)]
  expected = if not attempt.is_theirs { 404 } else if version != current { 409 } else { 204 }
  expect attempt.curator.delete("/artworks/{id}?version={version}").status() == expected
  if expected == 204 { records.works.remove(attempt.at) }
}

fn try_circa_years(edit rng: Rng, edit records: Records, attempt: Attempt) {
  (museum_id, years) = (records.works[attempt.at].museum_id, rng.below(6))
  fits = records.works.filter(work => work.museum_id == museum_id).all(work => {
    model.can_be_true(work.chain, years) and model.is_made_in_time(work.made, work.chain, years)
  })

  expected = if not attempt.is_theirs { 404 } else if not fits { 409 } else { 200 }
  expect set_circa(attempt.curator, years, museum_id).status() == expected
  if expected == 200 { records.circa_years[museum_id - 1] = years }
}

fn try_new_chain(edit rng: Rng, edit records: Records, attempt: Attempt) {
  holdings = model.draw_chain(edit rng)
  circa_years = records.circa_of(records.works[attempt.at])
  edit work = records.works[attempt.at]
  fits = model.can_be_true(holdings, circa_years)
    and model.is_made_in_time(work.made, holdings, circa_years)
  version = work.version + [-1, 1, 0][min(rng.below(12), 2)]
  expected = if not attempt.is_theirs {
    404
  } else if version != work.version {
    409
  } else if not fits {
    400
  } else {
    200
  }

  reply = attempt.curator.put("/artworks/{work.id}/chain", chain_body(holdings, version))
  expect reply.status() == expected
  if expected == 200 {
    (work.chain, work.version) = (holdings, version + 1)
    expect reply.int_at("version") == work.version
    expect fields(reply, "findings", finding_fields)
      == model.findings(work.chain, circa_years).map(finding_cells)
  }
}

// ## Comparing the replies

fn finding_cells(found: model.Finding) -> List<Text> {
  (from, to) = (Date.from_day_number(found.from), Date.from_day_number(found.to))
  [found.kind, "{from}", "{to}", "{found.to - found.from}", "{found.earlier}", "{found.later}"]
}

fn check_chains(reader: TestClient, records: Records) {
  for work in records.works {
    shown = reader.get("/artworks/{work.id}/chain")
    expect shown.int_at("version") == work.version
      and shown.int_at("circa_years") == records.circa_of(work)
    expect fields(shown, "holdings", ["owner", "acquired"]).map(cells => cells.join("|"))
      == work.chain.map(holding => "{holding.owner}|{holding.acquired.text}")
    expect json.parse(shown.body).at("holdings").list(f: item => item.at("possibly").opt_bool())
      == work.chain.map(holding => if holding.possibly { some(true) } else { none })
    expect fields(shown, "findings", finding_fields)
      == model.findings(work.chain, records.circa_of(work)).map(finding_cells)
  }
}

// A spreadsheet would convert a day or a month, so those begin with '.
fn date_cell(date: Str) -> Text {
  if date.find('-') == 4 { "'{date}" } else { date }
}

fn reported_owner(holding: model.Holding) -> Text {
  (if holding.possibly { "possibly " } else { "" }) + holding.owner
}

// A holding's cells in a report.
fn holding_cells(holding: model.Holding) -> List<Text> {
  dates: List<Text> = [holding.acquired.text, holding.transferred?.text else ""]
  [reported_owner(holding)] + dates.map(date => date_cell(date)) + ["{holding.owner} papers"]
}

// `paths` are those of the search's findings, its artworks and its report.
fn check_search(reader: TestClient, records: Records, wanted: model.Search, paths: [Str; 3]) {
  var listed = List<List<Text>>(), works = List<List<Text>>(), report = List<Text>()
  for work in records.works.filter(work => wanted.fits_work(work)) {
    matches =
      model.findings(work.chain, records.circa_of(work)).filter(found => wanted.fits_finding(found))
    about: List<Text> = ["no. of {work.title}", work.title, work.artist]
    if not matches.is_empty() or not wanted.is_about_findings() {
      works.push(["{work.id}"] + about)
    }

    for found in matches {
      (earlier, later) = (work.chain[found.earlier], work.chain[found.later])
      owners: List<Text> = [earlier.owner, "{earlier.possibly}", later.owner, "{later.possibly}"]
      listed.push(["{work.id}"] + about + finding_cells(found) + owners)
      cells = ["{work.id}", "{["cora", "carl"][work.museum_id - 1]}'s museum"]
        + about
        + finding_cells(found)[..4]
        + holding_cells(earlier)
        + holding_cells(later)
      report.push("{cells.join("|")}|{records.circa_of(work)}")
    }
  }

  work_fields: List<Str> = ["accession_number", "title", "artist"]
  owner_fields: List<Str> = ["earlier_owner", "earlier_possibly", "later_owner", "later_possibly"]
  names = ["artwork_id"] + work_fields + finding_fields + owner_fields
  expect fields(reader.get(paths[0]), "items", names) == listed
  expect fields(reader.get(paths[1]), "items", ["id"] + work_fields) == works
  expect report_rows(reader.get(paths[2])) == report
}

fn holding_line(holding: model.Holding) -> Text {
  end = holding.transferred?.text else "present"
  "{reported_owner(holding)}, {holding.acquired.text} to {end} [{holding.owner} papers]"
}

// `path` is that of the list, and `query` has the search unless that's a saved one.
fn check_unaccounted(
  reader: TestClient,
  records: Records,
  wanted: model.Search,
  path: Str,
  query: Str = "",
) {
  (from, to) =
    (wanted.from?.first else panic("it has one"), wanted.to?.last else panic("it has one"))
  var listed = List<Text>(), report = List<Text>()
  for work in records.works.filter(work => wanted.fits_work(work)) {
    stretches = model.unaccounted(work, records.circa_of(work), from, to)
    days = stretches.sum(((first, last)) => last - first + 1)
    if days == 0 or not wanted.fits_days(days) { continue }

    lines: List<Text> = stretches.map(((first, last)) => {
      "{Date.from_day_number(first)} to {Date.from_day_number(last)}"
    })

    listed.push("{work.title}: {lines.join(", ")}: {days}")
    cells: List<Text> = [
      "{work.id}|{["cora", "carl"][work.museum_id - 1]}'s museum|no. of {work.title}",
      "{work.title}|{work.artist}|{date_cell(work.made?.text else "")}|{days}",
      lines.join("\n"),
      work.chain.map(holding_line).join("\n"),
      "{records.circa_of(work)}",
    ]
    report.push(cells.join("|"))
  }

  expect unaccounted(reader, query, path) == listed
  expect report_rows(reader.get("{path}/report.csv?{query}")) == report
}

data SentSearch is json.Json {
  artist: Text?,
  museum_id: Int?,
  kind: Text?,
  from: Text?,
  to: Text?,
  min_days: Int?,
  max_days: Int?,
}

fn search_body(wanted: model.Search) -> Text {
  named("Drawn", json.encode(SentSearch {
    artist: wanted.artist,
    museum_id: wanted.museum_id,
    kind: wanted.kind,
    from: wanted.from?.text,
    to: wanted.to?.text,
    min_days: wanted.min_days,
    max_days: wanted.max_days,
  }))
}

test "chains, searches and reports agree with a model after each drawn change" (seed: u64) {
  set_time_limit(120s)
  with_server(() => {
    (curators, rita) = ([new_curator("cora"), new_curator("carl")], new_researcher("rita"))
    var rng = random.new(seed)
    var records = Records { circa_years: [5, 5], works: [], saved: model.Search {} }
    saved = "/searches/{rita.post("/searches", search_body(records.saved)).int_at("id")}"
    of_period = save_search(rita, "Drawn", war_klimts)
    for _ in 0..40 {
      if rng.below(2) == 0 {
        records.saved = model.draw_search(edit rng)
        expect rita.put(saved, search_body(records.saved)).status() == 200
      }

      take_step(edit rng, edit records, curators)
      check_chains(rita, records)
      check_search(rita, records, model.Search {}, [
        "/findings", "/artworks", "/findings/report.csv",
      ])
      check_search(rita, records, records.saved, [
        "{saved}/findings",
        "{saved}/artworks",
        "{saved}/report.csv",
      ])

      check_unaccounted(rita, records, model.every_year(), "/unaccounted", "from=1880&to=1990")
      wanted = model.draw_search_of_period(edit rng)
      expect rita.put(of_period, search_body(wanted)).status() == 200
      check_unaccounted(rita, records, wanted, "{of_period}/unaccounted")
    }
  })
}
