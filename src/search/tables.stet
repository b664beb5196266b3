// The three things that can be searched, each with its SQL and the fields that a search can name.
part of search

type Searched = findings | artworks | unaccounted(from: Date, to: Date)

fn Searched.table(self) -> db_query.Table {
  from constants

  match self {
    :findings => findings_table()
    :artworks => table_of_works(access.artworks(), [])
    :unaccounted(from, to) => unaccounted_table(from, to)
  }
}

fn Searched.query(self, take terms: List<Filter>, order: [filters.Sort]) -> db_query.Query {
  from constants

  // The only relation between the tables leads from a work to its findings.
  db_query.build(@name, :all_of(terms), order, name => {
    if name == "findings" { findings_table() } else { @table() }
  })
}

// A text field that's compared and sorted by the column `key`, and so ignores case and accents.
fn folded<T>(name: sql.ColumnOf<T>, key: sql.ColumnOf<T>) -> db_query.FieldOf<T> {
  column(name, :text).compared_by(column(key, :text), key_of)
}

fn key_of(value: filters.Value) -> filters.Value {
  if value is :text(text) { :text(words.fold(text)) } else { value }
}

// A gap or an overlap as a search lists it. That's the `FindingView` that a chain shows, along with
// its artwork and the two owners whose dates prove it.
pub data ListedFinding is Json, Row {
  artwork_id: Int,
  museum_id: Int,
  accession_number: Text,
  title: Text,
  artist: Text,
  kind: Kind,
  starts_on: Date,
  ends_on: Date,
  days: Int,
  earlier: Int,
  earlier_owner: Text,
  earlier_possibly: Bool,
  later: Int,
  later_owner: Text,
  later_possibly: Bool,
}

data KeyedFinding is Row {
  finding: ListedFinding,
  title_key: Text,
  artist_key: Text,
  earlier_owner_key: Text,
  later_owner_key: Text,
}

fn findings_table() -> db_query.Table {
  from constants

  // Foreign keys see to it that both holdings exist. But with inner joins Postgres may first pair
  // up all of an artwork's holdings, as it does while its statistics are stale.
  rows: sql.Rows<KeyedFinding> = """
    select finding.*, artwork.museum_id, artwork.accession_number, artwork.title, artwork.artist,
      artwork.title_key, artwork.artist_key,
      coalesce(giver.owner, '') as earlier_owner, coalesce(giver.owner_key, '') as earlier_owner_key,
      coalesce(taker.owner, '') as later_owner, coalesce(taker.owner_key, '') as later_owner_key,
      coalesce(giver.possibly, false) as earlier_possibly,
      coalesce(taker.possibly, false) as later_possibly
    from {access.findings()}
    join {access.artworks()} on artwork.id = finding.artwork_id
    left join (select * from {access.holdings()}) giver
      on giver.artwork_id = finding.artwork_id and giver.position = finding.earlier
    left join (select * from {access.holdings()}) taker
      on taker.artwork_id = finding.artwork_id and taker.position = finding.later
    """
  db_query.table(
    rows,
    fields: [
      column("artwork_id", :int),
      column("museum_id", :int),
      column("accession_number", :text),
      folded("title", "title_key"),
      folded("artist", "artist_key"),
      folded("kind", "kind"),
      column("starts_on", :date),
      column("ends_on", :date),
      column("days", :int),
      column("earlier", :int),
      folded("earlier_owner", "earlier_owner_key"),
      column("earlier_possibly", :bool),
      column("later", :int),
      folded("later_owner", "later_owner_key"),
      column("later_possibly", :bool),
    ],
    rule: filters.everything(),
    key: ["artwork_id", "later"],
  )
}

// Describes rows that have an artwork's fields, and `more` after those.
fn table_of_works<T: sql.Named>(
  take rows: sql.Rows<T>,
  take more: List<db_query.FieldOf<T>>,
) -> db_query.Table {
  from rows, more

  of_artwork: List<db_query.FieldOf<T>> = [
    column("id", :int),
    column("museum_id", :int),
    column("accession_number", :text),
    folded("title", "title_key"),
    folded("artist", "artist_key"),
    column("made", :text),
  ]
  db_query.table(rows, fields: of_artwork + more, rule: filters.everything(), relations: [
    db_query.relation("findings", "id", "findings", "artwork_id"),
  ])
}

// An unbroken run of days, with both of its ends.
pub data Stretch is Json { first_day: Date, last_day: Date }

// A work, with its unaccounted days in a period and their total.
pub data Unaccounted is Json, Row {
  artwork: format.Flat<Artwork>,
  stretches: json.AsText<List<Stretch>>,
  days: Int,
}

data KeyedUnaccounted is Row { work: Unaccounted, title_key: Text, artist_key: Text }

fn unaccounted_table(from: Date, to: Date) -> db_query.Table {
  from constants

  // A range's `upper` is the day after its last.
  rows: sql.Rows<KeyedUnaccounted> = """
    select artwork.id, artwork.museum_id, artwork.accession_number, artwork.title, artwork.artist,
      artwork.made, artwork.title_key, artwork.artist_key, total.days,
      array_to_json(array(
        select json_build_object('first_day', lower(run), 'last_day', upper(run) - 1)
        from unnest(artwork.unaccounted * period.days) run order by run))::text as stretches
    from {access.artworks()}
    cross join (select datemultirange(daterange({from}, {to}, '[]')) as days) period
    cross join lateral (select coalesce(sum(upper(run) - lower(run)), 0) as days
      from unnest(artwork.unaccounted * period.days) run) total
    where artwork.unaccounted && period.days
    """
  table_of_works(rows, [column("stretches", :text), column("days", :int)])
}
