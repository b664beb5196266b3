// What the tests in this folder share. main.fakes has the helpers that start the server.
import csv
import json
import sql
import server/db
import server/scenarios { Reply, TestClient, anonymous, as_user, kill, start }
import server/test_db

// ## People

pub fn log_in(name: Str, password: Str) -> Reply {
  anonymous().post("/session", json.object().text("name", name).text("password", password).finish())
}

// Everyone's first password is their name, followed by "'s password".
pub fn signed_in(name: Str) -> TestClient {
  as_user(name).with_login(log_in(name, "{name}'s password"))
}

pub fn add_museum(admin: TestClient, name: Str, circa_years: Int = 5) -> Reply {
  admin.post("/museums", json.object().text("name", name).int("circa_years", circa_years).finish())
}

pub fn add_account(admin: TestClient, name: Str, museum_id: Int? = none) -> Reply {
  var body = json.object().text("name", name).text("password", "{name}'s password")
  if museum_id is some(id) { body = body.int("museum_id", id) }
  admin.post("/accounts", body.finish())
}

pub fn new_researcher(name: Str) -> TestClient {
  expect add_account(signed_in("admin"), name).status() == 201
  signed_in(name)
}

// Each gets a museum of their own, whose circa reaches 5 years.
pub fn new_curator(name: Str) -> TestClient {
  admin = signed_in("admin")
  expect add_account(admin, name, add_museum(admin, "{name}'s museum").int_at("id")).status() == 201
  signed_in(name)
}

// ## Works and their chains

// The body that adds or corrects a work.
pub fn details(title: Str, artist: Str = "Gustav Klimt", made: Str? = none) -> Text {
  var body = json.object()
    .text("accession_number", "no. of {title}")
    .text("title", title)
    .text("artist", artist)
  if made is some(date) { body = body.text("made", date) }
  body.finish()
}

// The body of a work that has this accession number.
pub fn numbered(accession_number: Str) -> Text {
  json.object()
    .text("accession_number", accession_number)
    .text("title", "Adele")
    .text("artist", "Klimt")
    .finish()
}

data SentHolding is json.Json {
  owner: Text,
  possibly: Bool?,
  acquired: Text,
  transferred: Text?,
  sources: List<Text>,
}

// Each holding is written as "owner / acquired / transferred", and cites its owner's papers. A "?"
// after the owner marks them as only possible.
pub fn chain(holdings: [Str], version: Int = 0) -> Text {
  sent = holdings.map(holding => {
    parts = holding.split('/').map(part => copy part.trim())
    owner = parts[0].trim_suffix("?")
    SentHolding {
      owner,
      possibly: if parts[0].ends_with("?") { some(true) } else { none },
      acquired: parts[1],
      transferred: parts.get(2),
      sources: ["{owner} papers"],
    }
  })

  json.object().int("version", version).put("holdings", sent).finish()
}

// Returns the artwork's path.
pub fn add_work(
  curator: TestClient,
  title: Str,
  holdings: [Str],
  artist: Str = "Gustav Klimt",
) -> Text {
  path = "/artworks/{curator.post("/artworks", details(title, artist)).int_at("id")}"
  expect curator.put("{path}/chain", chain(holdings)).status() == 200
  path
}

// Two museums' works, with three gaps and an overlap among them. Their curators are cora and carl.
pub fn add_collection() {
  (cora, carl) = (new_curator("cora"), new_curator("carl"))
  _ = add_work(cora, "Adele", [
    "Bloch / 1907 / 1938",
    "Führer / 1941 / 1948-06",
    "Belvedere / 1943",
  ])
  _ = add_work(cora, "Birches", ["Bloch / 1903 / circa 1940", "Belvedere / 1944"])
  _ = add_work(
    carl,
    "Bathers",
    ["Vollard / 1899 / 1910", "Cassirer / 1912 / 1932", "Bührle / 1951"],
    artist: "Paul Cézanne",
  )
}

// It has a gap if circa reaches 3 years or fewer.
pub const circa_chain: [Str; 2] = ["Bloch / 1903 / circa 1940", "Belvedere / 1944"]

pub fn set_circa(curator: TestClient, years: Int, museum_id: Int = 1) -> Reply {
  curator.put("/museums/{museum_id}/circa_years", json.object().int("circa_years", years).finish())
}

pub fn set_made(curator: TestClient, path: Str, made: Str?) -> Reply {
  curator.put(path, details(curator.get(path).text_at("title"), made: made))
}

// ## Searches

pub const war: Str = "from=1933&to=1945"

pub const war_gaps: Str = `{"kind":"gap","from":"1933","to":"1945","min_days":700}`

pub const war_klimts: Str = `{"artist":"klimt","from":"1933","to":"1945"}`

// The body that saves a search.
pub fn named(name: Str, search: Str) -> Text {
  `{"name":` + json.quote(name) + `,"search":` + search + "}"
}

// Returns the saved search's path.
pub fn save_search(person: TestClient, name: Str, search: Str) -> Text {
  "/searches/{person.post("/searches", named(name, search)).int_at("id")}"
}

// ## Reading replies

// Returns these fields of each item in one of a reply's lists.
pub fn fields(reply: Reply, list: Str, names: [Str]) -> List<List<Text>> {
  expect reply.status() == 200
  body = json.parse(reply.body)
  body.at(list)
    .list(f: item => names.map(name => item.at(name).as_text() else item.at(name).json()))
}

pub const finding_fields: [Str; 6] = ["kind", "starts_on", "ends_on", "days", "earlier", "later"]

pub fn titles(client: TestClient, path: Str) -> Text {
  page = client.get(path)
  List.filled_by(page.int_at("items.size"), i => page.text_at("items.{i}.title")).join(", ")
}

// Returns each finding as its title, its kind and its days.
pub fn found(client: TestClient, path: Str = "/findings") -> Text {
  page = client.get(path)
  List
    .filled_by(page.int_at("items.size"), i => {
      "{page.text_at("items.{i}.title")} {page.text_at("items.{i}.kind")} {page.int_at("items.{i}.days")}"
    })
    .join(", ")
}

// Returns each listed work as its title, its stretches and its days.
pub fn unaccounted(client: TestClient, query: Str = war, path: Str = "/unaccounted") -> List<Text> {
  reply = client.get("{path}?{query}")
  expect reply.status() == 200
  json.parse(reply.body).at("items").list(f: item => {
    runs: List<Text> = item.at("stretches")
      .list(f: run => "{run.at("first_day").text()} to {run.at("last_day").text()}")
    "{item.at("title").text()}: {runs.join(", ")}: {item.at("days").int()}"
  })
}

// Returns the report's rows after its header, each with its cells joined by bars.
pub fn report_rows(reply: Reply) -> List<Text> {
  expect reply.status() == 200 and reply.header("content-type") == "text/csv; charset=utf-8"
  csv.rows(reply.body, ',')[1..].map(cells => cells.join("|"))
}

// ## The database

pub fn saved_records() -> List<List<Text?>> {
  test_db.rows("select * from museum order by id")
    + test_db.rows("select * from artwork order by id")
    + test_db.rows("select * from holding order by artwork_id, position")
    + test_db.rows("select * from finding order by artwork_id, later")
}

// Runs a statement behind the server's back, and returns how many rows it changed.
pub fn run_sql(statement: sql.Statement) -> Int {
  with db.Pool = db.new_pool(), db.Db = test_db.of_scene() { db.execute(statement) }
}

// Leaves the rows as a build that worked keys out differently would have, and starts this one on
// them. No migration tells it of the difference.
pub fn restart_after(change: sql.Statement) {
  kill()
  expect run_sql(change) > 0
  start([])
}
