// These tests run the real server beside an empty database, on a simulated network and clock.
import json
import random { Rng }
import sql
import tasks
import time { Date }
import server/access_test { Customer }
import server/scenarios { Reply, TestClient, as_user, wait }
import server/test_db
import ./model
import ./scenes/helpers {
  add_account, add_collection, add_work, chain, circa_chain, details, fields, finding_fields, found,
  log_in, named, new_curator, new_researcher, report_rows, run_sql, save_search, set_circa,
  set_made, signed_in, titles, unaccounted, war, war_gaps, war_klimts,
}

with main

// ## Sharing the server

// Holds a lock in the database, which stands for any slow work, and calls `f` a second into that.
fn while_locked(lock: sql.Statement, time: Duration, f: fn() -> List<Int>) -> List<Int> {
  var holder = test_db.of_scene()
  holder.idle_transaction_timeout = none
  with db.Pool = db.new_pool(), db.Db = holder {
    (statuses, _) = tasks.all(
      () => {
        wait(1s)
        f()
      },
      () => db.transaction_no_retry(tx => {
        _ = tx.execute_and_count(lock)
        tasks.sleep(time)
      }),
    )

    statuses
  }
}

// Sends 20 requests that need the lock, which is more than the server has connections. They must
// all succeed in the end, and `others` mustn't be kept waiting.
fn crowd(lock: sql.Statement, send: concurrent fn(Int) -> Reply, others: fn()) {
  statuses = while_locked(lock, 10s, () => {
    (_, sent) = tasks.all(
      () => {
        wait(1s)
        began = Clock.now()
        others()
        expect Clock.now() - began < 5s
      },
      () => tasks.map_index(20, i => send(i).status()),
    )

    sent
  })

  expect statuses.all(status => status is 200 | 201 | 204)
}

type Write = addition | correction | new_chain | removal | circa_years

// Sends the `i`th of several such writes. Each needs a work of its own, at version 1.
fn Write.send(self, curator: TestClient, paths: [Text], i: Int) -> Reply {
  match self {
    :addition => curator.post("/artworks", details("New {i}"))
    :correction => curator.put(paths[i], details("New {i}"))
    :new_chain => curator.put("{paths[i]}/chain", chain(circa_chain, 1))
    :removal => curator.delete("{paths[i]}?version=1")
    :circa_years => set_circa(curator, i)
  }
}

test "writes that wait for a change of circa years don't hold up anyone else" {
  with_server(() => {
    (cora, carl, rita) = (new_curator("cora"), new_curator("carl"), new_researcher("rita"))
    crowd(
      "update museum set name = name where id = 1",
      i => if i == 0 {
        set_circa(cora, 2)
      } else {
        wait(100ms)
        cora.post("/artworks", details("Work {i}"))
      },
      () => {
        expect carl.post("/artworks", details("Adele")).status() == 201
        expect titles(rita, "/artworks?museum_id=2") == "Adele"
        expect log_in("rita", "rita's password").status() == 200
      },
    )
  })
}

test "waiting writes from twenty curators of one museum don't hold up anyone else" {
  set_time_limit(120s)
  with_server(() => {
    (cora, carl, admin) = (new_curator("cora"), new_curator("carl"), signed_in("admin"))
    paths = List.filled_by(20, i => add_work(cora, "Work {i}", []))
    curators = List.filled_by(20, i => {
      wait(1m)  // The server limits how fast passwords are checked.
      expect add_account(admin, "curator{i}", 1).status() == 201
      signed_in("curator{i}")
    })

    write = each(Write.all)
    crowd(
      "select * from museum, artwork where museum.id = 1 for update",
      i => write.send(curators[i], paths, i),
      () => {
        expect carl.post("/artworks", details("Adele")).status() == 201
        expect curators[0].get("/findings").status() == 200
        expect curators[0].post("/searches", named("War", war_gaps)).status() == 201
      },
    )
  })
}

test "a write that runs out of time as it waits gets 503, and isn't saved later" {
  with_server(() => {
    cora = new_curator("cora")
    statuses = while_locked("lock table artwork", 60s, () => {
      tasks.map_index(8, i => cora.post("/artworks", details("Work {i}")).status())
    })

    expect statuses.all(status => status == 503)
    wait(60s)
    expect titles(cora, "/artworks") == ""
  })
}

test "one person's slow searches don't hold up anyone else" {
  with_server(() => {
    (cora, rita, rex) = (new_curator("cora"), new_researcher("rita"), new_researcher("rex"))
    saved = save_search(rita, "War", war_gaps)
    path = each(
      "/findings",
      "/artworks?kind=gap",
      "/findings/report.csv",
      "{saved}/findings",
      "{saved}/artworks",
      "{saved}/report.csv",
      "/unaccounted?{war}&sort=findings.days",
      "/unaccounted/report.csv?{war}",
    )
    crowd(
      "lock table finding, holding",
      _ => rita.get(path),
      () => {
        expect cora.post("/artworks", details("Adele")).status() == 201
        expect titles(rex, "/artworks") == "Adele"
      },
    )
  })
}

// From now on, reading one of museum 1's works waits for the lock that this returns.
fn slow_down_first_museum() -> sql.Statement {
  _ = run_sql("alter table artwork enable row level security, force row level security")
  _ = run_sql("""
    create function wait_for_lock() returns boolean language plpgsql
    as 'begin perform pg_advisory_xact_lock_shared(1); return true; end'
    """)
  _ = run_sql("create policy slow on artwork using (museum_id <> 1 or wait_for_lock())")

  "select pg_advisory_xact_lock(1)"
}

test "reports on an empty museum come before any of another person's eight slow ones" {
  with_server(() => {
    add_collection()
    (rita, rex, _) = (new_researcher("rita"), new_researcher("rex"), new_curator("cleo"))
    whole = rita.get("/findings/report.csv").body
    statuses = while_locked(slow_down_first_museum(), 50s, () => {
      (reports, _) = tasks.all(
        () => tasks.map_index(8, _ => rita.get("/findings/report.csv")),
        () => {
          wait(1s)
          began = Clock.now()
          expect report_rows(rex.get("/findings/report.csv?museum_id=3")).is_empty()
          expect report_rows(rex.get("/unaccounted/report.csv?{war}&museum_id=3")).is_empty()
          expect Clock.now() - began < 2s
        },
      )

      expect reports.all(report => report.body == whole)
      reports.map(report => report.status())
    })

    expect statuses == [200; 8]
  })
}

// Every route that runs a search, for one of this person's about one museum.
fn search_paths(person: TestClient, museum_id: Int) -> List<Text> {
  search = json.object().text("from", "1933").text("to", "1945").int("museum_id", museum_id)
  saved = save_search(person, "War", search.finish())
  parts: List<Str> = ["/findings", "/artworks", "/unaccounted", "/unaccounted/report.csv"]
  direct: List<Text> =
    (parts + ["/findings/report.csv"]).map(part => "{part}?{war}&museum_id={museum_id}")
  direct + (parts + ["/report.csv"]).map(part => saved + part)
}

test "whichever search or report is slow for one person, every kind is quick for another" {
  set_time_limit(120s)
  with_server(() => {
    add_collection()
    (rita, rex) = (new_researcher("rita"), new_researcher("rex"))
    (slow, quick) = (search_paths(rita, 1), search_paths(rex, 2))
    path = slow[each(0..slow.size)]
    crowd(
      slow_down_first_museum(),
      _ => {
        began = Clock.now()
        reply = rita.get(path)
        expect Clock.now() - began > 5s
        reply
      },
      () => {
        for other in quick { expect rex.get(other).status() == 200 }
      },
    )
  })
}

// ## Ending a busy session

type Ending = removal | sign_out | new_password

// Someone's first session, and what it takes to end it in each way.
data Target { id: Text, first: TestClient, second: TestClient, admin: TestClient }

fn Target.new(take first: TestClient) -> Target {
  login = log_in(first.name, "{first.name}'s password")
  second = as_user(first.name).with_login(login)
  Target { id: login.text_at("id"), first, second, admin: signed_in("admin") }
}

fn Target.expect_to_end_at_once(self, ending: Ending) {
  began = Clock.now()
  match ending {
    :removal => { expect @admin.delete("/accounts/{@id}").status() == 204 }
    :sign_out => { expect @first.delete("/session").status() == 204 }
    :new_password => {
      change = json.object()
        .text("old_password", "{@first.name}'s password")
        .text("new_password", "nobody else knows")
      expect @second.put("/password", change.finish()).status() == 200
    }
  }

  expect @first.get("/museums").status() == 401
  expect Clock.now() - began < 3s
}

test "a session ends beside its changes of circa years, and those that wait change nothing" {
  with_server(() => {
    (cora, ending) = (Target(new_curator("cora")), each(Ending.all))
    _ = add_work(cora.first, "Birches", circa_chain)
    statuses = while_locked("lock table finding", 40s, () => {
      (sent, _) = tasks.all(
        () => tasks.map_index(4, i => {
          wait(100ms * i)
          set_circa(cora.first, [2, 0, 1, 3][i]).status()
        }),
        () => {
          wait(1s)
          cora.expect_to_end_at_once(ending)
        },
      )

      sent
    })

    expect statuses == [200, 401, 401, 401]
    expect cora.admin.get("/museums").int_at("items.0.circa_years") == 2
    expect found(cora.admin) == "Birches gap 366"
  })
}

type SlowRequest = own_write(Write) | own_read(Text) | admins_read(Text)

fn slow_requests() -> List<SlowRequest> {
  reads: List<Text> = ["/findings", "/findings/report.csv"]
  Write.all.map(write => SlowRequest.own_write(write))
    + reads.map(path => SlowRequest.own_read(path))
    + reads.map(path => SlowRequest.admins_read(path))
}

test "a session ends at once in every way, whatever it or the admin is kept waiting for" {
  set_time_limit(120s)
  with_server(() => {
    (cora, ending, slow) = (Target(new_curator("cora")), each(Ending.all), each(slow_requests()))
    paths = List.filled_by(8, i => add_work(cora.first, "Work {i}", []))
    statuses = while_locked("lock table artwork, holding, finding", 20s, () => {
      (sent, _) = tasks.all(
        () => tasks.map_index(8, i => match slow {
          :own_write(write) => write.send(cora.first, paths, i)
          :own_read(path) => cora.first.get(path)
          :admins_read(path) => cora.admin.get(path)
        }),
        () => {
          wait(1s)
          cora.expect_to_end_at_once(ending)
        },
      )

      sent.map(reply => reply.status())
    })

    // Of the writes, only the one that was running is carried out.
    if slow is :own_write(_) { expect statuses.count(status => status == 401) == 7 }
  })
}

test "a removed curator's write that waits for another copy of the server changes nothing" {
  with_server(() => {
    cora = Target(new_curator("cora"))
    statuses = while_locked("lock table finding", 20s, () => {
      (_, status, _) = tasks.all(
        () => {
          with db.Pool = db.new_pool(), db.Db = test_db.of_scene() {
            outdated.update_museum(1, true)
          }
        },
        () => {
          wait(1s)
          cora.first.post("/artworks", details("Adele")).status()
        },
        () => {
          wait(2s)
          cora.expect_to_end_at_once(:removal)
        },
      )

      [status]
    })

    expect statuses == [403] and titles(cora.admin, "/artworks") == ""
  })
}

// ## Every route

// Sets the password that they already have, and returns them with the session that follows.
fn renew_password(person: TestClient) -> TestClient {
  password = "{person.name}'s password"
  change = json.object().text("old_password", password).text("new_password", password)
  as_user(person.name).with_login(person.put("/password", change.finish()))
}

fn set_up_museum(name: Str) -> Customer {
  curator = renew_password(new_curator(name))
  researcher = renew_password(new_researcher("{name}-reader"))
  for title in ["{name}'s portrait", "{name}'s landscape"] {
    path = add_work(curator, title, ["{name} / 1907 / 1938", "{name}'s heir / 1941"])
    _ = set_made(curator, path, "circa 1905")
    search = named(title, `{"filter":"days > 1"}`)
    _ = curator.put("/searches/{curator.post("/searches", search).int_at("id")}", search)
  }

  museum_id = curator.get("/artworks?title={name}").int_at("items.0.museum_id")
  _ = set_circa(curator, 3, museum_id)
  search_id = curator.get("/searches").int_at("items.0.id")
  for list in [
    "/artworks",
    "/findings",
    "/searches/{search_id}/artworks",
    "/searches/{search_id}/findings",
  ] {
    filter = if list.starts_with("/searches") { "" } else { "&filter=days%3E1" }
    first = curator.get("{list}?sort=title&limit=1{filter}")
    _ = curator.get("{list}?sort=title&after={first.text_at("next")}")
  }

  _ = curator.get("/findings/report.csv?filter=days%3E1")
  of_period = curator.post("/searches", named("{name}'s war", war_klimts)).int_at("id")
  narrowed = "{war}&artist=klimt&title={name}&museum_id={museum_id}&min_days=1&max_days=9999"
  for list in ["/unaccounted?{narrowed}&", "/searches/{of_period}/unaccounted?"] {
    first = curator.get("{list}sort=title&limit=1")
    _ = curator.get("{list}sort=title&limit=1&after={first.text_at("next")}")
  }

  _ = curator.get("/unaccounted/report.csv?{narrowed}")
  _ = curator.get("/searches/{of_period}/unaccounted/report.csv")
  admin = signed_in("admin")
  Customer {
    people: [curator, researcher],
    staff: [admin],
    staff_only: ["/accounts/*", "POST /museums"],
    never_changes: [
      ([researcher], "select * from museum"),
      ([researcher, admin], "select * from artwork"),
      ([researcher, admin], "select * from holding"),
      ([researcher, admin], "select * from finding"),
      ([researcher, curator], "select * from curator"),
    ],
  }
}

// This finds each route by itself, including any that are added later.
test "no route changes another museum's records, or shows another person's searches" {
  set_time_limit(10m)
  access_test.run(with_server, set_up_museum, read_rows: test_db.rows, [
    :shared("GET /museums"),
    :shared("GET /artworks/*"),
    :shared("GET /findings/*"),
    :shared("GET /unaccounted/*"),
    :shared_reply("GET /searches/:id/findings"),
    :shared_reply("GET /searches/:id/artworks"),
    :shared_reply("GET /searches/:id/report.csv"),
    :shared_reply("GET /searches/:id/unaccounted/*"),
  ])
}

// ## Against a plain model

// What the server should have. `circa_years` is by museum, and `saved` is the researcher's search.
data Records { circa_years: List<Int>, works: List<model.Work>, saved: model.Search }

fn Records.circa_of(self, work: model.Work) -> Int { @circa_years[work.museum_id - 1] }

fn chain_body(holdings: [model.Holding], version: Int) -> Text {
  lines: List<Text> = holdings.map(holding => {
    transfer = holding.transferred.map(date => " / {date.text}") else ""
    mark = if holding.possibly { "?" } else { "" }
    "{holding.owner}{mark} / {holding.acquired.text}{transfer}"
  })

  chain(lines.map(line => line[..]), version)
}

data SentSearch is json.Json {
  artist: Text?,
  museum_id: Int?,
  kind: Text?,
  from: Text?,
  to: Text?,
  min_days: Int?,
  max_days: Int?,
}

fn search_body(wanted: model.Search) -> Text {
  named("Drawn", json.encode(SentSearch {
    artist: wanted.artist,
    museum_id: wanted.museum_id,
    kind: wanted.kind,
    from: wanted.from?.text,
    to: wanted.to?.text,
    min_days: wanted.min_days,
    max_days: wanted.max_days,
  }))
}

// Each is drawn in proportion to its weight.
table Action  | weight: Size {
  addition    | 1
  correction  | 3
  removal     | 1
  circa_years | 3
  new_chain   | 6
}

fn draw_action(edit rng: Rng) -> Action {
  weighted = Action.all.flat_map(action => List.filled(action.weight, action))
  weighted[rng.below(weighted.size)]
}

// A curator who tries to change the work at `at` in the records, or that work's museum.
data Attempt { curator: TestClient, at: Int, is_theirs: Bool }

fn draw_attempt(edit rng: Rng, records: Records, curators: [TestClient]) -> Attempt {
  at = rng.below(records.works.size)
  (home, is_theirs) = (records.works[at].museum_id - 1, rng.below(6) != 0)
  Attempt { curator: curators[if is_theirs { home } else { 1 - home }], at, is_theirs }
}

// Has a curator of either museum try a drawn change, and makes it in the model if it should work.
fn take_step(edit rng: Rng, edit records: Records, curators: [TestClient]) {
  if records.works.size < 3 { return add_drawn_work(edit rng, edit records, curators) }

  attempt = draw_attempt(edit rng, records, curators)
  match draw_action(edit rng) {
    :addition => add_drawn_work(edit rng, edit records, curators)
    :correction => try_correction(edit rng, edit records, attempt)
    :removal => try_removal(edit rng, edit records, attempt)
    :circa_years => try_circa_years(edit rng, edit records, attempt)
    :new_chain => try_new_chain(edit rng, edit records, attempt)
  }
}

// Returns a title, an artist and a date of making.
fn draw_details(edit rng: Rng) -> (Text, Text, model.Written?) {
  ("Work {rng.below(1 << 40)}", model.artists[rng.below(2)], model.draw_made(edit rng))
}

fn add_drawn_work(edit rng: Rng, edit records: Records, curators: [TestClient]) {
  (title, artist, made) = draw_details(edit rng)
  adder = rng.below(2)
  id = curators[adder].post("/artworks", details(title, artist, made?.text)).int_at("id")
  records.works.push(model.Work { id, museum_id: adder + 1, title, artist, made })
}

fn try_correction(edit rng: Rng, edit records: Records, attempt: Attempt) {
  (title, artist, made) = draw_details(edit rng)
  circa_years = records.circa_of(records.works[attempt.at])
  edit work = records.works[attempt.at]
  fits = model.is_made_in_time(made, work.chain, circa_years)
  expected = if not attempt.is_theirs { 404 } else if not fits { 409 } else { 200 }
  body = details(title, artist, made?.text)
  expect attempt.curator.put("/artworks/{work.id}", body).status() == expected
  if expected == 200 { (work.title, work.artist, work.made) = (title, artist, made) }
}

fn try_removal(edit rng: Rng, edit records: Records, attempt: Attempt) {
  (id, current) = (records.works[attempt.at].id, records.works[attempt.at].version)
  version = current + [-1, 1, 0][min(rng.below(5), 2)]
  expected = if not attempt.is_theirs { 404 } else if version != current { 409 } else { 204 }
  expect attempt.curator.delete("/artworks/{id}?version={version}").status() == expected
  if expected == 204 { records.works.remove(attempt.at) }
}

fn try_circa_years(edit rng: Rng, edit records: Records, attempt: Attempt) {
  (museum_id, years) = (records.works[attempt.at].museum_id, rng.below(6))
  fits = records.works.filter(work => work.museum_id == museum_id).all(work => {
    model.can_be_true(work.chain, years) and model.is_made_in_time(work.made, work.chain, years)
  })

  expected = if not attempt.is_theirs { 404 } else if not fits { 409 } else { 200 }
  expect set_circa(attempt.curator, years, museum_id).status() == expected
  if expected == 200 { records.circa_years[museum_id - 1] = years }
}

fn try_new_chain(edit rng: Rng, edit records: Records, attempt: Attempt) {
  holdings = model.draw_chain(edit rng)
  circa_years = records.circa_of(records.works[attempt.at])
  edit work = records.works[attempt.at]
  fits = model.can_be_true(holdings, circa_years)
    and model.is_made_in_time(work.made, holdings, circa_years)
  version = work.version + [-1, 1, 0][min(rng.below(12), 2)]
  expected = if not attempt.is_theirs {
    404
  } else if version != work.version {
    409
  } else if not fits {
    400
  } else {
    200
  }

  reply = attempt.curator.put("/artworks/{work.id}/chain", chain_body(holdings, version))
  expect reply.status() == expected
  if expected == 200 {
    (work.chain, work.version) = (holdings, version + 1)
    expect reply.int_at("version") == work.version
    expect fields(reply, "findings", finding_fields)
      == model.findings(work.chain, circa_years).map(finding_cells)
  }
}

fn finding_cells(found: model.Finding) -> List<Text> {
  (from, to) = (Date.from_day_number(found.from), Date.from_day_number(found.to))
  [found.kind, "{from}", "{to}", "{found.to - found.from}", "{found.earlier}", "{found.later}"]
}

fn check_chains(reader: TestClient, records: Records) {
  for work in records.works {
    shown = reader.get("/artworks/{work.id}/chain")
    expect shown.int_at("version") == work.version
      and shown.int_at("circa_years") == records.circa_of(work)
    expect fields(shown, "holdings", ["owner", "acquired"]).map(cells => cells.join("|"))
      == work.chain.map(holding => "{holding.owner}|{holding.acquired.text}")
    expect json.parse(shown.body).at("holdings").list(f: item => item.at("possibly").opt_bool())
      == work.chain.map(holding => if holding.possibly { some(true) } else { none })
    expect fields(shown, "findings", finding_fields)
      == model.findings(work.chain, records.circa_of(work)).map(finding_cells)
  }
}

// A spreadsheet would convert a day or a month, so those begin with '.
fn date_cell(date: Str) -> Text {
  if date.find('-') == 4 { "'{date}" } else { date }
}

fn reported_owner(holding: model.Holding) -> Text {
  (if holding.possibly { "possibly " } else { "" }) + holding.owner
}

// A holding's cells in a report.
fn holding_cells(holding: model.Holding) -> List<Text> {
  dates: List<Text> = [holding.acquired.text, holding.transferred?.text else ""]
  [reported_owner(holding)] + dates.map(date => date_cell(date)) + ["{holding.owner} papers"]
}

// `paths` are those of the search's findings, its artworks and its report.
fn check_search(reader: TestClient, records: Records, wanted: model.Search, paths: [Str; 3]) {
  var listed = List<List<Text>>(), works = List<List<Text>>(), report = List<Text>()
  for work in records.works.filter(work => wanted.fits_work(work)) {
    matches =
      model.findings(work.chain, records.circa_of(work)).filter(found => wanted.fits_finding(found))
    about: List<Text> = ["no. of {work.title}", work.title, work.artist]
    if not matches.is_empty() or not wanted.is_about_findings() {
      works.push(["{work.id}"] + about)
    }

    for found in matches {
      (earlier, later) = (work.chain[found.earlier], work.chain[found.later])
      owners: List<Text> = [earlier.owner, "{earlier.possibly}", later.owner, "{later.possibly}"]
      listed.push(["{work.id}"] + about + finding_cells(found) + owners)
      cells = ["{work.id}", "{["cora", "carl"][work.museum_id - 1]}'s museum"]
        + about
        + finding_cells(found)[..4]
        + holding_cells(earlier)
        + holding_cells(later)
      report.push("{cells.join("|")}|{records.circa_of(work)}")
    }
  }

  work_fields: List<Str> = ["accession_number", "title", "artist"]
  owner_fields: List<Str> = ["earlier_owner", "earlier_possibly", "later_owner", "later_possibly"]
  names = ["artwork_id"] + work_fields + finding_fields + owner_fields
  expect fields(reader.get(paths[0]), "items", names) == listed
  expect fields(reader.get(paths[1]), "items", ["id"] + work_fields) == works
  expect report_rows(reader.get(paths[2])) == report
}

fn holding_line(holding: model.Holding) -> Text {
  end = holding.transferred?.text else "present"
  "{reported_owner(holding)}, {holding.acquired.text} to {end} [{holding.owner} papers]"
}

// `path` is that of the list, and `query` has the search unless that's a saved one.
fn check_unaccounted(
  reader: TestClient,
  records: Records,
  wanted: model.Search,
  path: Str,
  query: Str = "",
) {
  (from, to) =
    (wanted.from?.first else panic("it has one"), wanted.to?.last else panic("it has one"))
  var listed = List<Text>(), report = List<Text>()
  for work in records.works.filter(work => wanted.fits_work(work)) {
    stretches = model.unaccounted(work, records.circa_of(work), from, to)
    days = stretches.sum(((first, last)) => last - first + 1)
    if days == 0 or not wanted.fits_days(days) { continue }

    lines: List<Text> = stretches.map(((first, last)) => {
      "{Date.from_day_number(first)} to {Date.from_day_number(last)}"
    })

    listed.push("{work.title}: {lines.join(", ")}: {days}")
    cells: List<Text> = [
      "{work.id}|{["cora", "carl"][work.museum_id - 1]}'s museum|no. of {work.title}",
      "{work.title}|{work.artist}|{date_cell(work.made?.text else "")}|{days}",
      lines.join("\n"),
      work.chain.map(holding_line).join("\n"),
      "{records.circa_of(work)}",
    ]
    report.push(cells.join("|"))
  }

  expect unaccounted(reader, query, path) == listed
  expect report_rows(reader.get("{path}/report.csv?{query}")) == report
}

test "chains, searches and reports agree with a model after each drawn change" (seed: u64) {
  set_time_limit(120s)
  with_server(() => {
    (curators, rita) = ([new_curator("cora"), new_curator("carl")], new_researcher("rita"))
    var rng = random.new(seed)
    var records = Records { circa_years: [5, 5], works: [], saved: model.Search {} }
    saved = "/searches/{rita.post("/searches", search_body(records.saved)).int_at("id")}"
    of_period = save_search(rita, "Drawn", war_klimts)
    for _ in 0..40 {
      if rng.below(2) == 0 {
        records.saved = model.draw_search(edit rng)
        expect rita.put(saved, search_body(records.saved)).status() == 200
      }

      take_step(edit rng, edit records, curators)
      check_chains(rita, records)
      check_search(rita, records, model.Search {}, [
        "/findings", "/artworks", "/findings/report.csv",
      ])
      check_search(rita, records, records.saved, [
        "{saved}/findings",
        "{saved}/artworks",
        "{saved}/report.csv",
      ])

      check_unaccounted(rita, records, model.every_year(), "/unaccounted", "from=1880&to=1990")
      wanted = model.draw_search_of_period(edit rng)
      expect rita.put(of_period, search_body(wanted)).status() == 200
      check_unaccounted(rita, records, wanted, "{of_period}/unaccounted")
    }
  })
}
