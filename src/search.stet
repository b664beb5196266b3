// Searching the gaps and overlaps of every museum.
import error
import filters { Filter }
import json { Json }
import sql { Row }
import time { Date }
import server/db { Page, Tx }
import server/db_query { column }
import server/http { SignedIn }
import server/owned
import server/verbs { Verbs }
import ./access
import ./reasoning { Kind }

pub fn add_routes(edit router: http.Router<Text>) { router.query("GET /findings", list_findings) }

// A gap or an overlap, with its artwork and the two owners whose dates prove it.
pub data Found is Json, Row {
  artwork_id: Int,
  museum_id: Int,
  accession_number: Text,
  title: Text,
  artist: Text,
  kind: Kind,
  starts_on: Date,
  ends_on: Date,
  days: Int,
  earlier: Int,
  earlier_owner: Text,
  later: Int,
  later_owner: Text,
}

fn findings_table() -> db_query.Table {
  from constants

  rows: sql.Rows<Found> = """
    select finding.*, artwork.museum_id, artwork.accession_number, artwork.title, artwork.artist,
      giver.owner as earlier_owner, taker.owner as later_owner
    from {access.findings()}
    join {access.artworks()} on artwork.id = finding.artwork_id
    join (select * from {access.holdings()}) giver
      on giver.artwork_id = finding.artwork_id and giver.position = finding.earlier
    join (select * from {access.holdings()}) taker
      on taker.artwork_id = finding.artwork_id and taker.position = finding.later
    """
  db_query.table(
    rows,
    fields: [
      column("artwork_id", :int),
      column("museum_id", :int),
      column("accession_number", :text),
      column("title", :text),
      column("artist", :text),
      column("kind", :text),
      column("starts_on", :date),
      column("ends_on", :date),
      column("days", :int),
      column("earlier", :int),
      column("earlier_owner", :text),
      column("later", :int),
      column("later_owner", :text),
    ],
    rule: filters.everything(),
    key: ["artwork_id", "later"],
  )
}

fn table_for(name: Str) -> db_query.Table {
  from constants

  match name {
    "findings" => findings_table()
    else => fail error.not_found()
  }
}

pub data Sorting is http.Query { sort: Text = "" }
pub type Paging = owned.Wanted<100>

fn list_findings(_: SignedIn<Text>, edit tx: Tx, sorting: Sorting, paging: Paging) -> Page<Found> {
  query =
    db_query.build("findings", filters.everything(), filters.parse_sort(sorting.sort), table_for)
  query.page_in<Found>(edit tx, paging.page())
}
