// A search's findings or unaccounted works as a spreadsheet, with the dates as they were recorded
// and their sources.
import csv
import error
import json
import sql { Row }
import server/db
import server/http { Response, SignedIn }
import server/sheets
import server/verbs { Verbs }
import ./access
import ./chains { Holding }
import ./fuzzy { FuzzyDate }
import ./saved_searches
import ./search { ListedFinding, Search, Unaccounted }
import ./turns

const findings_route = "GET /findings/report.csv"
const saved_findings_route = "GET /searches/:id/report.csv"
const unaccounted_route = "GET /unaccounted/report.csv"
const saved_unaccounted_route = "GET /searches/:id/unaccounted/report.csv"

// These may wait for minutes, so they take their turns in `turns.report`, under their time limit.
pub const queues: List<(Text, turns.Queue)> = [
  (findings_route, :unqueued),
  (saved_findings_route, :unqueued),
  (unaccounted_route, :unqueued),
  (saved_unaccounted_route, :unqueued),
]

pub fn add_routes(edit router: http.Router<Text>) {
  router.with(http.Options { time_limit: 5m, priority: :low }, group => {
    group.read(findings_route, report_findings)
    group.read(saved_findings_route, report_saved_findings)
    group.read(unaccounted_route, report_unaccounted)
    group.read(saved_unaccounted_route, report_saved_unaccounted)
  })
}

// ## Any report

// A report is built in memory.
const max_report_bytes = 64 << 20

data Heading { name: Text, format: csv.ColumnFormat }

// Returns a file that has a row of headings, and then a row for each of the query's.
fn download<Line: Row>(
  file_name: Str,
  headings: [Heading],
  query: sql.Statement<Line>,
  cells_of: fn(Line) -> List<Text>,
) -> Response {
  var sheet = csv.Writer.for_people(',', headings.map(heading => heading.format))
  sheet.write_row(headings.map(heading => heading.name))
  db.each_batch(query, (lines: List<Line>) => {
    for line in lines { sheet.write_row(cells_of(line)) }
    if sheet.pending_bytes() > max_report_bytes {
      fail error.new(422, "the report is too large, so narrow the search", code: "too_large")
    }
  })

  sheets.download(file_name, sheet)
}

// A report has no column for the mark, so it goes before the name, as in a catalogue.
fn owner_label(owner: Str, possibly: Bool) -> Text {
  if possibly { "possibly {owner}" } else { owner }
}

// ## Findings

fn report_findings(user: SignedIn<Text>, request: http.Request, wanted: Search) -> Response {
  search.check_parameters(request, search.search_parameters)
  turns.report(user, () => download_findings(wanted))
}

fn report_saved_findings(user: SignedIn<Text>, request: http.Request, id: Int) -> Response {
  wanted = db.snapshot(tx => saved_searches.load(user, edit tx, id))
  search.check_parameters(request, [])
  turns.report(user, () => download_findings(wanted))
}

data FindingLine is Row {
  finding: ListedFinding,
  museum: Text,
  circa_years: Int,
  earlier_acquired: FuzzyDate,
  earlier_transferred: FuzzyDate?,
  earlier_sources: List<Text>,
  later_acquired: FuzzyDate,
  later_transferred: FuzzyDate?,
  later_sources: List<Text>,
}

fn download_findings(wanted: Search) -> Response {
  download(
    "provenance-report.csv",
    FindingColumn.all.map(column => Heading { name: column.name, format: column.format }),
    select_findings(wanted),
    line => FindingColumn.all.map(column => line.cell(column)),
  )
}

// It's one statement, so that the findings, the dates and the circa years are all of one moment.
// Each `limit 1` keeps Postgres from first pairing up all of an artwork's holdings.
fn select_findings(wanted: Search) -> sql.Statement<FindingLine> {
  """
    select found.*, museum.name as museum, museum.circa_years,
      giver.acquired as earlier_acquired, giver.transferred as earlier_transferred,
      giver.sources as earlier_sources,
      taker.acquired as later_acquired, taker.transferred as later_transferred,
      taker.sources as later_sources
    from (select * from {wanted.findings().rows<ListedFinding>()}) found
    join {access.museums()} on museum.id = found.museum_id
    cross join lateral (select * from {access.holdings()}
      where artwork_id = found.artwork_id and position = found.earlier limit 1) giver
    cross join lateral (select * from {access.holdings()}
      where artwork_id = found.artwork_id and position = found.later limit 1) taker
    order by found.artwork_id, found.later
    """
}

table FindingColumn   | format: csv.ColumnFormat {
  artwork_id          | :general
  museum              | :words
  accession_number    | :words
  title               | :words
  artist              | :words
  kind                | :general
  starts_on           | :general
  ends_on             | :general
  days                | :general
  earlier_owner       | :words
  earlier_acquired    | :words
  earlier_transferred | :words
  earlier_sources     | :words
  later_owner         | :words
  later_acquired      | :words
  later_transferred   | :words
  later_sources       | :words
  circa_years         | :general
}

fn FindingLine.cell(self, column: FindingColumn) -> Text {
  match column {
    :artwork_id => "{@finding.artwork_id}"
    :museum => @museum
    :accession_number => @finding.accession_number
    :title => @finding.title
    :artist => @finding.artist
    :kind => @finding.kind.name
    :starts_on => "{@finding.starts_on}"
    :ends_on => "{@finding.ends_on}"
    :days => "{@finding.days}"
    :earlier_owner => owner_label(@finding.earlier_owner, @finding.earlier_possibly)
    :earlier_acquired => "{@earlier_acquired}"
    :earlier_transferred => transfer_cell(@earlier_transferred)
    :earlier_sources => @earlier_sources.join("\n")
    :later_owner => owner_label(@finding.later_owner, @finding.later_possibly)
    :later_acquired => "{@later_acquired}"
    :later_transferred => transfer_cell(@later_transferred)
    :later_sources => @later_sources.join("\n")
    :circa_years => "{@circa_years}"
  }
}

// It's blank for the present owner.
fn transfer_cell(transferred: FuzzyDate?) -> Text { transferred.map(date => "{date}") else "" }

// ## Unaccounted works

fn report_unaccounted(user: SignedIn<Text>, request: http.Request, wanted: Search) -> Response {
  search.check_parameters(request, search.unaccounted_parameters)
  turns.report(user, () => download_unaccounted(wanted))
}

fn report_saved_unaccounted(user: SignedIn<Text>, request: http.Request, id: Int) -> Response {
  wanted = db.snapshot(tx => saved_searches.load(user, edit tx, id))
  search.check_parameters(request, [])
  turns.report(user, () => download_unaccounted(wanted))
}

data UnaccountedLine is Row {
  work: Unaccounted,
  museum: Text,
  circa_years: Int,
  chain: json.AsText<List<Holding>>,
}

fn download_unaccounted(wanted: Search) -> Response {
  download(
    "unaccounted-report.csv",
    UnaccountedColumn.all.map(column => Heading { name: column.name, format: column.format }),
    select_unaccounted(wanted),
    line => UnaccountedColumn.all.map(column => line.cell(column)),
  )
}

// It's one statement, so that the stretches, the chains and the circa years are all of one moment.
fn select_unaccounted(wanted: Search) -> sql.Statement<UnaccountedLine> {
  """
    select work.*, museum.name as museum, museum.circa_years,
      array_to_json(array(
        select json_build_object('owner', owner, 'possibly', possibly,
          'acquired', acquired, 'transferred', transferred, 'sources', sources)
        from {access.holdings()} where artwork_id = work.id order by position)) as chain
    from (select * from {wanted.unaccounted().rows<Unaccounted>()}) work
    join {access.museums()} on museum.id = work.museum_id
    order by work.id
    """
}

table UnaccountedColumn | format: csv.ColumnFormat {
  artwork_id            | :general
  museum                | :words
  accession_number      | :words
  title                 | :words
  artist                | :words
  made                  | :words
  days                  | :general
  stretches             | :general
  chain                 | :words
  circa_years           | :general
}

fn UnaccountedLine.cell(self, column: UnaccountedColumn) -> Text {
  artwork = @work.artwork.value
  match column {
    :artwork_id => "{artwork.id.value}"
    :museum => @museum
    :accession_number => artwork.accession_number
    :title => artwork.title
    :artist => artwork.artist
    :made => artwork.made.map(date => "{date}") else ""
    :days => "{@work.days}"
    :stretches => @work.stretches.value.map(run => "{run.first_day} to {run.last_day}").join("\n")
    :chain => @chain.value.map(holding_line).join("\n")
    :circa_years => "{@circa_years}"
  }
}

const line_breaks: [Str; 8] = [
  "\r\n",
  "\n",
  "\r",
  "\u{b}",
  "\u{c}",
  "\u{85}",
  "\u{2028}",
  "\u{2029}",
]

fn holding_line(holding: Holding) -> Text {
  end = holding.transferred.map(date => "{date}") else "present"
  var line = "{owner_label(holding.owner, holding.possibly)}, {holding.acquired} to {end}"
  if not holding.sources.is_empty() { line.add(" [{holding.sources.join("; ")}]") }

  // What came after a break in an owner or a source would pass for another holding.
  for line_break in line_breaks { line = line.replace(line_break, " ") }
  line
}
