// Searches that a person keeps. Only the search is saved, so its results follow the records.
import error
import json { Json }
import sql { Row }
import server/db { Page, Tx }
import server/http { Created, SignedIn }
import server/row
import server/row_ids { Id }
import server/verbs { Verbs }
import ./access { SavedSearches }
import ./artworks { Artwork }
import ./search { ListedFinding, Paging, Search, Sorting, Unaccounted }
import ./words { Name }

pub fn add_routes(edit router: http.Router<Text>) {
  router.change("POST /searches", add)
  router.query("GET /searches", list)
  router.query("GET /searches/:id", show)
  router.change("PUT /searches/:id", revise)
  router.change("DELETE /searches/:id", remove)
  router.query("GET /searches/:id/findings", list_findings)
  router.query("GET /searches/:id/artworks", list_artworks)
  router.query("GET /searches/:id/unaccounted", list_unaccounted)
}

const max_saved_searches = 1000

data Saved is Json, Row {
  id: Id<SavedSearches>,
  name: Text,
  search: json.AsText<Search>,
  saved_at: Moment,
}

Saved is row_ids.Searchable { skip search }  // Its text is part of this same row.

data NewSaved is Json { name: Name, search: Search }

fn add(user: SignedIn<Text>, edit tx: Tx, new: NewSaved) -> Created<Saved> {
  new.search.check()
  tx.lock(user.owner())  // so that the count stays true
  searches = access.own_searches(user)
  if row.required(tx.one<Int>("select count(*) from {searches}")) >= max_saved_searches {
    fail error.conflict("you already have {max_saved_searches} saved searches", code: "too_many")
  }

  Created(row.required(tx.execute_one<Saved>("""
    insert into {searches} (name, search) values ({new.name}, {json.AsText(new.search)}) returning *
    """)))
}

fn list(user: SignedIn<Text>, edit tx: Tx, paging: Paging) -> Page<Saved> {
  tx.page<Saved>(access.own_searches(user), "saved_at, id", paging.page())
}

fn show(user: SignedIn<Text>, edit tx: Tx, id: Int) -> Saved {
  error.found(tx.find<Saved>(access.own_searches(user), id))
}

fn revise(user: SignedIn<Text>, edit tx: Tx, id: Int, new: NewSaved) -> Saved {
  new.search.check()
  error.found(tx.execute_one<Saved>("""
    update {access.own_searches(user)} set name = {new.name}, search = {json.AsText(new.search)}
    where id = {id} returning *
    """))
}

fn remove(user: SignedIn<Text>, edit tx: Tx, id: Int) {
  tx.must_change("delete from {access.own_searches(user)} where id = {id}")
}

// Someone else's gets 404, as if it didn't exist.
pub fn load(user: SignedIn<Text>, edit tx: Tx, id: Int) -> Search {
  show(user, edit tx, id).search.value
}

fn list_findings(
  user: SignedIn<Text>,
  edit tx: Tx,
  request: http.Request,
  id: Int,
  sorting: Sorting,
  paging: Paging,
) -> Page<ListedFinding> {
  wanted = load(user, edit tx, id)
  search.check_parameters(request, search.list_parameters)
  wanted.findings(sorting.sort).page_in<ListedFinding>(edit tx, paging.page())
}

fn list_artworks(
  user: SignedIn<Text>,
  edit tx: Tx,
  request: http.Request,
  id: Int,
  sorting: Sorting,
  paging: Paging,
) -> Page<Artwork> {
  wanted = load(user, edit tx, id)
  search.check_parameters(request, search.list_parameters)
  wanted.artworks(sorting.sort).page_in<Artwork>(edit tx, paging.page())
}

fn list_unaccounted(
  user: SignedIn<Text>,
  edit tx: Tx,
  request: http.Request,
  id: Int,
  sorting: Sorting,
  paging: Paging,
) -> Page<Unaccounted> {
  wanted = load(user, edit tx, id)
  search.check_parameters(request, search.list_parameters)
  wanted.unaccounted(sorting.sort).page_in<Unaccounted>(edit tx, paging.page())
}
