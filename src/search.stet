// Searching the artworks, gaps, overlaps and unaccounted days of every museum.
import error
import filters { Filter }
import format
import json { Json }
import sql { Row }
import time { Date }
import unicode
import url
import server/db { Page, Tx }
import server/db_query { column }
import server/http { SignedIn }
import server/owned
import server/verbs { Verbs }
import ./access { Artworks }
import ./artworks { Artwork }
import ./fuzzy { Period }
import ./reasoning { Kind }
import ./words { Name }

pub fn add_routes(edit router: http.Router<Text>) {
  router.query("GET /findings", list_findings)
  router.query("GET /artworks", list_artworks)
  router.query("GET /unaccounted", list_unaccounted)
}

// ## What a researcher asks for

type Days = Int where it >= 0
type FilterText = Text where it.size <= 8000

// Whatever is given has to match. The first three are about the artwork, and the rest are about one
// of its findings, or about its unaccounted days.
pub data Search is Json, http.Query {
  artist: Name?,
  title: Name?,
  museum_id: Int?,
  kind: Kind?,
  from: Period?,
  to: Period?,
  min_days: Days?,
  max_days: Days?,
  filter: FilterText?,
}

fn Search.artwork_terms(self) -> List<Filter> {
  var terms = List<Filter>()
  if @artist is some(artist) {
    terms.push(filters.compare("artist", :contains, :text(unicode.trim(artist))))
  }

  if @title is some(title) {
    terms.push(filters.compare("title", :contains, :text(unicode.trim(title))))
  }

  if @museum_id is some(id) { terms.push(filters.compare("museum_id", :equal, :int(id))) }
  terms
}

fn Search.check_bounds(self) {
  if @from is some(from) and @to is some(to) {
    error.check(from.first <= to.last(), "the period ends before it begins")
  }

  if @min_days is some(least) and @max_days is some(most) {
    error.check(least <= most, "min_days is more than max_days")
  }
}

fn Search.length_terms(self) -> List<Filter> {
  var terms = List<Filter>()
  if @min_days is some(days) { terms.push(filters.compare("days", :at_least, :int(days))) }
  if @max_days is some(days) { terms.push(filters.compare("days", :at_most, :int(days))) }
  terms
}

fn Search.finding_terms(self) -> List<Filter> {
  @check_bounds()
  var terms = List<Filter>()
  if @kind is some(kind) {
    terms.push(filters.compare("kind", :equal, :text(kind.name)))
  }

  // A finding only has to touch the period, since a gap of 1920 to 1960 covers all of the war.
  if @from is some(from) {
    terms.push(filters.compare("ends_on", :at_least, :date(from.first)))
  }

  if @to is some(to) {
    terms.push(filters.compare("starts_on", :at_most, :date(to.last())))
  }

  terms.append(@length_terms())
  if @filter is some(text) { terms.push(parse_filter(text)) }
  terms
}

fn has_finding(take filter: Filter) -> Filter { :exists(filters.Name { text: "findings" }, filter) }

pub fn Search.findings(self, sort: Str = "") -> db_query.Query {
  from constants

  Searched.findings.query(@artwork_terms() + @finding_terms(), filters.parse_sort(sort))
}

pub fn Search.artworks(self, sort: Str) -> db_query.Query {
  from constants

  var terms = @artwork_terms()
  of_finding = @finding_terms()
  if not of_finding.is_empty() { terms.push(has_finding(:all_of(of_finding))) }

  Searched.artworks.query(terms, order_of_artworks(sort))
}

pub fn Search.unaccounted(self, sort: Str = "") -> db_query.Query {
  from constants

  @refuse_finding_only_fields()
  from = error.check_field("from", @from, "is needed")
  to = error.check_field("to", @to, "is needed")
  @check_bounds()
  Searched.unaccounted(from.first, to.last())
    .query(@artwork_terms() + @length_terms(), order_of_artworks(sort))
}

// Fails with 400 if the search can't be run.
pub fn Search.check(self) {
  _ = @findings()
  _ = @artworks("")
}

// ## Fields that a filter or a sort can't name

// A query can use any field that it shows, but these dates are only text to it, and so "circa 1500"
// would come after "1900". Each argument has the paths of the fields that were named.
fn refuse_dates_as_text(filtered: [List<Text>] = [], sorted: [List<Text>] = []) {
  error.check(not filtered.has(["made"]), "a filter can't name made")
  error.check(not sorted.has(["made"]), "a list can't be sorted by made")
  error.check(not sorted.has(["stretches"]), "a list can't be sorted by stretches")
}

// A filter is about a finding, but `^made` would reach its artwork's field. One that steps out any
// further has no paths, and `db_query.build` refuses it.
fn parse_filter(text: Str) -> Filter {
  filter = filters.parse(text)
  if has_finding(filter).paths() is some(paths) { refuse_dates_as_text(filtered: paths) }
  filter
}

fn order_of_artworks(sort: Str) -> List<filters.Sort> {
  order = filters.parse_sort(sort)
  refuse_dates_as_text(sorted: order.map(key => key.path))
  order
}

// ## Fields that a search for unaccounted works can't have

type FindingOnlyField = kind | filter

pub const unaccounted_parameters: List<Str> =
  search_parameters.filter(name => FindingOnlyField.from_name(name) is none)

// Only a saved search can get this far with one, since it didn't come from a query string.
fn Search.refuse_finding_only_fields(self) {
  for field in FindingOnlyField.all {
    is_given = match field {
      :kind => @kind is not none
      :filter => @filter is not none
    }

    if is_given { fail not_taken(field.name) }
  }
}

// ## What can be searched

type Searched = findings | artworks | unaccounted(from: Date, to: Date)

fn Searched.table(self) -> db_query.Table {
  from constants

  match self {
    :findings => findings_table()
    :artworks => table_of_works(access.artworks(), [])
    :unaccounted(from, to) => unaccounted_table(from, to)
  }
}

fn Searched.query(self, take terms: List<Filter>, order: [filters.Sort]) -> db_query.Query {
  from constants

  // The only relation between the tables leads from a work to its findings.
  db_query.build(@name, :all_of(terms), order, name => {
    if name == "findings" { findings_table() } else { @table() }
  })
}

// A text field that's compared and sorted by the column `key`, and so ignores case and accents.
fn folded<T>(name: sql.ColumnOf<T>, key: sql.ColumnOf<T>) -> db_query.FieldOf<T> {
  column(name, :text).compared_by(column(key, :text), key_of)
}

fn key_of(value: filters.Value) -> filters.Value {
  if value is :text(text) { :text(words.fold(text)) } else { value }
}

// A gap or an overlap as a search lists it. That's the `FindingView` that a chain shows, along with
// its artwork and the two owners whose dates prove it.
pub data ListedFinding is Json, Row {
  artwork_id: Int,
  museum_id: Int,
  accession_number: Text,
  title: Text,
  artist: Text,
  kind: Kind,
  starts_on: Date,
  ends_on: Date,
  days: Int,
  earlier: Int,
  earlier_owner: Text,
  earlier_possibly: Bool,
  later: Int,
  later_owner: Text,
  later_possibly: Bool,
}

data KeyedFinding is Row {
  finding: ListedFinding,
  title_key: Text,
  artist_key: Text,
  earlier_owner_key: Text,
  later_owner_key: Text,
}

fn findings_table() -> db_query.Table {
  from constants

  // Foreign keys see to it that both holdings exist. But with inner joins Postgres may first pair
  // up all of an artwork's holdings, as it does while its statistics are stale.
  rows: sql.Rows<KeyedFinding> = """
    select finding.*, artwork.museum_id, artwork.accession_number, artwork.title, artwork.artist,
      artwork.title_key, artwork.artist_key,
      coalesce(giver.owner, '') as earlier_owner, coalesce(giver.owner_key, '') as earlier_owner_key,
      coalesce(taker.owner, '') as later_owner, coalesce(taker.owner_key, '') as later_owner_key,
      coalesce(giver.possibly, false) as earlier_possibly,
      coalesce(taker.possibly, false) as later_possibly
    from {access.findings()}
    join {access.artworks()} on artwork.id = finding.artwork_id
    left join (select * from {access.holdings()}) giver
      on giver.artwork_id = finding.artwork_id and giver.position = finding.earlier
    left join (select * from {access.holdings()}) taker
      on taker.artwork_id = finding.artwork_id and taker.position = finding.later
    """
  db_query.table(
    rows,
    fields: [
      column("artwork_id", :int),
      column("museum_id", :int),
      column("accession_number", :text),
      folded("title", "title_key"),
      folded("artist", "artist_key"),
      folded("kind", "kind"),
      column("starts_on", :date),
      column("ends_on", :date),
      column("days", :int),
      column("earlier", :int),
      folded("earlier_owner", "earlier_owner_key"),
      column("earlier_possibly", :bool),
      column("later", :int),
      folded("later_owner", "later_owner_key"),
      column("later_possibly", :bool),
    ],
    rule: filters.everything(),
    key: ["artwork_id", "later"],
  )
}

// Describes rows that have an artwork's fields, and `more` after those.
fn table_of_works<T: sql.Named>(
  take rows: sql.Rows<T>,
  take more: List<db_query.FieldOf<T>>,
) -> db_query.Table {
  from rows, more

  of_artwork: List<db_query.FieldOf<T>> = [
    column("id", :int),
    column("museum_id", :int),
    column("accession_number", :text),
    folded("title", "title_key"),
    folded("artist", "artist_key"),
    column("made", :text),
  ]
  db_query.table(rows, fields: of_artwork + more, rule: filters.everything(), relations: [
    db_query.relation("findings", "id", "findings", "artwork_id"),
  ])
}

// An unbroken run of days, with both of its ends.
pub data Stretch is Json { first_day: Date, last_day: Date }

// A work, with its unaccounted days in a period and their total.
pub data Unaccounted is Json, Row {
  artwork: format.Flat<Artwork>,
  stretches: json.AsText<List<Stretch>>,
  days: Int,
}

data KeyedUnaccounted is Row { work: Unaccounted, title_key: Text, artist_key: Text }

fn unaccounted_table(from: Date, to: Date) -> db_query.Table {
  from constants

  // A range's `upper` is the day after its last.
  rows: sql.Rows<KeyedUnaccounted> = """
    select artwork.id, artwork.museum_id, artwork.accession_number, artwork.title, artwork.artist,
      artwork.made, artwork.title_key, artwork.artist_key, total.days,
      array_to_json(array(
        select json_build_object('first_day', lower(run), 'last_day', upper(run) - 1)
        from unnest(artwork.unaccounted * period.days) run order by run))::text as stretches
    from {access.artworks()}
    cross join (select datemultirange(daterange({from}, {to}, '[]')) as days) period
    cross join lateral (select coalesce(sum(upper(run) - lower(run)), 0) as days
      from unnest(artwork.unaccounted * period.days) run) total
    where artwork.unaccounted && period.days
    """
  table_of_works(rows, [column("stretches", :text), column("days", :int)])
}

// ## The query string

pub data Sorting is http.Query { sort: Text = "" }
pub type Paging = owned.Wanted<100>

pub const search_parameters: List<Str> = format.names_of<Search, http.InQuery>()

pub const list_parameters: List<Str> =
  format.names_of<Sorting, http.InQuery>() + format.names_of<Paging, http.InQuery>()

// The library skips a parameter that a handler doesn't read, and the results would then pass for
// narrowed ones. So each route that runs a search calls this.
pub fn check_parameters(request: http.Request, taken: [Str]) {
  (_, query) = request.target().cut('?')
  for parameter in url.parse_query(query else "") {
    if not taken.has(parameter.name) { fail not_taken(parameter.name) }
  }
}

fn not_taken(name: Str) -> error.Error {
  refusal = error.bad_request("isn't a parameter that this search takes", code: "unknown_name")
  error.with_field(refusal, name)
}

// ## Results

fn list_findings(
  _: SignedIn<Text>,
  edit tx: Tx,
  request: http.Request,
  search: Search,
  sorting: Sorting,
  paging: Paging,
) -> Page<ListedFinding> {
  check_parameters(request, search_parameters + list_parameters)
  search.findings(sorting.sort).page_in<ListedFinding>(edit tx, paging.page())
}

fn list_artworks(
  _: SignedIn<Text>,
  edit tx: Tx,
  request: http.Request,
  search: Search,
  sorting: Sorting,
  paging: Paging,
) -> Page<Artwork> {
  check_parameters(request, search_parameters + list_parameters)
  search.artworks(sorting.sort).page_in<Artwork>(edit tx, paging.page())
}

fn list_unaccounted(
  _: SignedIn<Text>,
  edit tx: Tx,
  request: http.Request,
  search: Search,
  sorting: Sorting,
  paging: Paging,
) -> Page<Unaccounted> {
  check_parameters(request, unaccounted_parameters + list_parameters)
  search.unaccounted(sorting.sort).page_in<Unaccounted>(edit tx, paging.page())
}
