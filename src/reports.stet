// A search's findings as a spreadsheet, with the dates as they were recorded and their sources.
import csv
import error
import sql { Row }
import server/db
import server/http { Response, SignedIn }
import server/sheets
import server/verbs { Verbs }
import ./access
import ./fuzzy { FuzzyDate }
import ./saved_searches
import ./search { Found, Search }

pub fn add_routes(edit router: http.Router<Text>) {
  router.with(http.Options { time_limit: 5m, priority: :low }, group => {
    group.read("GET /findings/report.csv", report)
    group.read("GET /searches/:id/report.csv", report_saved)
  })
}

// A report is built in memory.
const max_report_bytes = 64 << 20

fn report(_: SignedIn<Text>, request: http.Request, wanted: Search) -> Response {
  search.check_parameters(request, search.search_parameters)
  download(wanted)
}

fn report_saved(user: SignedIn<Text>, request: http.Request, id: Int) -> Response {
  wanted = db.snapshot(tx => saved_searches.load(user, edit tx, id))
  search.check_parameters(request, [])
  download(wanted)
}

fn download(wanted: Search) -> Response {
  sheets.download("provenance-report.csv", sheet_of(wanted))
}

data Line is Row {
  found: Found,
  museum: Text,
  circa_years: Int,
  earlier_acquired: FuzzyDate,
  earlier_transferred: FuzzyDate?,
  earlier_sources: List<Text>,
  later_acquired: FuzzyDate,
  later_transferred: FuzzyDate?,
  later_sources: List<Text>,
}

// It's one statement, so that the findings, the dates and the circa years are all of one moment.
// Each `limit 1` keeps Postgres from first pairing up all of an artwork's holdings.
fn sheet_of(wanted: Search) -> csv.Writer {
  var sheet = csv.Writer.for_people(',', Column.all.map(column => column.format))
  sheet.write_row(Column.all.map(column => column.name))
  db.each_batch(
    """
      select found.*, museum.name as museum, museum.circa_years,
        giver.acquired as earlier_acquired, giver.transferred as earlier_transferred,
        giver.sources as earlier_sources,
        taker.acquired as later_acquired, taker.transferred as later_transferred,
        taker.sources as later_sources
      from (select * from {wanted.findings().rows<Found>()}) found
      join {access.museums()} on museum.id = found.museum_id
      cross join lateral (select * from {access.holdings()}
        where artwork_id = found.artwork_id and position = found.earlier limit 1) giver
      cross join lateral (select * from {access.holdings()}
        where artwork_id = found.artwork_id and position = found.later limit 1) taker
      order by found.artwork_id, found.later
      """,
    (lines: List<Line>) => {
      for line in lines { sheet.write_row(Column.all.map(column => line.cell(column))) }
      if sheet.pending_bytes() > max_report_bytes {
        fail error.new(422, "the report is too large, so narrow the search", code: "too_large")
      }
    },
  )

  sheet
}

table Column          | format: csv.ColumnFormat {
  artwork_id          | :general
  museum              | :words
  accession_number    | :words
  title               | :words
  artist              | :words
  kind                | :general
  starts_on           | :general
  ends_on             | :general
  days                | :general
  earlier_owner       | :words
  earlier_acquired    | :words
  earlier_transferred | :words
  earlier_sources     | :words
  later_owner         | :words
  later_acquired      | :words
  later_transferred   | :words
  later_sources       | :words
  circa_years         | :general
}

fn Line.cell(self, column: Column) -> Text {
  match column {
    :artwork_id => "{@found.artwork_id}"
    :museum => @museum
    :accession_number => @found.accession_number
    :title => @found.title
    :artist => @found.artist
    :kind => @found.kind.name
    :starts_on => "{@found.starts_on}"
    :ends_on => "{@found.ends_on}"
    :days => "{@found.days}"
    :earlier_owner => @found.earlier_owner
    :earlier_acquired => "{@earlier_acquired}"
    :earlier_transferred => transfer_cell(@earlier_transferred)
    :earlier_sources => @earlier_sources.join("\n")
    :later_owner => @found.later_owner
    :later_acquired => "{@later_acquired}"
    :later_transferred => transfer_cell(@later_transferred)
    :later_sources => @later_sources.join("\n")
    :circa_years => "{@circa_years}"
  }
}

// It's blank for the present owner.
fn transfer_cell(transferred: FuzzyDate?) -> Text { transferred.map(date => "{date}") else "" }
