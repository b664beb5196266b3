// Searching the artworks, gaps, overlaps and unaccounted days of every museum. This file turns a
// search into a query. The parts in search/ have the SQL tables, the query string and the routes.
import error
import filters { Filter }
import format
import json { Json }
import sql { Row }
import time { Date }
import unicode
import url
import server/db { Page, Tx }
import server/db_query { column }
import server/http { SignedIn }
import server/owned
import server/verbs { Verbs }
import ./access { Artworks }
import ./artworks { Artwork }
import ./fuzzy { Period }
import ./reasoning { Kind }
import ./words { Name }

part search/tables, search/parameters, search/routes

// ## What a researcher asks for

type Days = Int where it >= 0
type FilterText = Text where it.size <= 8000

// Whatever is given has to match. The first three are about the artwork, and the rest are about one
// of its findings, or about its unaccounted days.
pub data Search is Json, http.Query {
  artist: Name?,
  title: Name?,
  museum_id: Int?,
  kind: Kind?,
  from: Period?,
  to: Period?,
  min_days: Days?,
  max_days: Days?,
  filter: FilterText?,
}

fn Search.artwork_terms(self) -> List<Filter> {
  var terms = List<Filter>()
  if @artist is some(artist) {
    terms.push(filters.compare("artist", :contains, :text(unicode.trim(artist))))
  }

  if @title is some(title) {
    terms.push(filters.compare("title", :contains, :text(unicode.trim(title))))
  }

  if @museum_id is some(id) { terms.push(filters.compare("museum_id", :equal, :int(id))) }
  terms
}

fn Search.check_bounds(self) {
  if @from is some(from) and @to is some(to) {
    error.check(from.first <= to.last(), "the period ends before it begins")
  }

  if @min_days is some(least) and @max_days is some(most) {
    error.check(least <= most, "min_days is more than max_days")
  }
}

fn Search.length_terms(self) -> List<Filter> {
  var terms = List<Filter>()
  if @min_days is some(days) { terms.push(filters.compare("days", :at_least, :int(days))) }
  if @max_days is some(days) { terms.push(filters.compare("days", :at_most, :int(days))) }
  terms
}

fn Search.finding_terms(self) -> List<Filter> {
  @check_bounds()
  var terms = List<Filter>()
  if @kind is some(kind) {
    terms.push(filters.compare("kind", :equal, :text(kind.name)))
  }

  // A finding only has to touch the period, since a gap of 1920 to 1960 covers all of the war.
  if @from is some(from) {
    terms.push(filters.compare("ends_on", :at_least, :date(from.first)))
  }

  if @to is some(to) {
    terms.push(filters.compare("starts_on", :at_most, :date(to.last())))
  }

  terms.append(@length_terms())
  if @filter is some(text) { terms.push(parse_filter(text)) }
  terms
}

fn has_finding(take filter: Filter) -> Filter { :exists(filters.Name { text: "findings" }, filter) }

pub fn Search.findings(self, sort: Str = "") -> db_query.Query {
  from constants

  Searched.findings.query(@artwork_terms() + @finding_terms(), filters.parse_sort(sort))
}

pub fn Search.artworks(self, sort: Str) -> db_query.Query {
  from constants

  var terms = @artwork_terms()
  of_finding = @finding_terms()
  if not of_finding.is_empty() { terms.push(has_finding(:all_of(of_finding))) }

  Searched.artworks.query(terms, order_of_artworks(sort))
}

pub fn Search.unaccounted(self, sort: Str = "") -> db_query.Query {
  from constants

  @refuse_finding_only_fields()
  from = error.check_field("from", @from, "is needed")
  to = error.check_field("to", @to, "is needed")
  @check_bounds()
  Searched.unaccounted(from.first, to.last())
    .query(@artwork_terms() + @length_terms(), order_of_artworks(sort))
}

// Fails with 400 if the search can't be run.
pub fn Search.check(self) {
  _ = @findings()
  _ = @artworks("")
}

// ## Fields that a filter or a sort can't name

// A query can use any field that it shows, but these dates are only text to it, and so "circa 1500"
// would come after "1900". Each argument has the paths of the fields that were named.
fn refuse_dates_as_text(filtered: [List<Text>] = [], sorted: [List<Text>] = []) {
  error.check(not filtered.has(["made"]), "a filter can't name made")
  error.check(not sorted.has(["made"]), "a list can't be sorted by made")
  error.check(not sorted.has(["stretches"]), "a list can't be sorted by stretches")
}

// A filter is about a finding, but `^made` would reach its artwork's field. One that steps out any
// further has no paths, and `db_query.build` refuses it.
fn parse_filter(text: Str) -> Filter {
  filter = filters.parse(text)
  if has_finding(filter).paths() is some(paths) { refuse_dates_as_text(filtered: paths) }
  filter
}

fn order_of_artworks(sort: Str) -> List<filters.Sort> {
  order = filters.parse_sort(sort)
  refuse_dates_as_text(sorted: order.map(key => key.path))
  order
}

// ## Fields that a search for unaccounted works can't have

type FindingOnlyField = kind | filter

pub const unaccounted_parameters: List<Str> =
  search_parameters.filter(name => FindingOnlyField.from_name(name) is none)

// Only a saved search can get this far with one, since it didn't come from a query string.
fn Search.refuse_finding_only_fields(self) {
  for field in FindingOnlyField.all {
    is_given = match field {
      :kind => @kind is not none
      :filter => @filter is not none
    }

    if is_given { fail not_taken(field.name) }
  }
}
