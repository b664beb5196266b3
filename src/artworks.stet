// Each museum's catalogue of artworks.
import error
import json { Json }
import sql { Row }
import unicode
import server/db { Tx }
import server/http { Created, SignedIn }
import server/row
import server/row_ids { Id }
import server/verbs { Verbs }
import ./access { Artworks, Curator }
import ./chains { ChainHead }
import ./fuzzy { FuzzyDate }
import ./words { Name, search_key }
import ./turns

const add_route = "POST /artworks"
const correct_route = "PUT /artworks/:id"
const remove_route = "DELETE /artworks/:id"

pub const queues: List<(Text, turns.Queue)> = [
  (add_route, :edits),
  (correct_route, :edits),
  (remove_route, :edits),
]

pub fn add_routes(edit router: http.Router<Text>) {
  turns.change(edit router, add_route, add)
  router.query("GET /artworks/:id", show)
  turns.change(edit router, correct_route, correct)
  turns.change(edit router, remove_route, remove)
}

pub data Artwork is Json, Row {
  id: Id<Artworks>,
  museum_id: Int,
  accession_number: Text,
  title: Text,
  artist: Text,
  made: FuzzyDate?,
}

data Details is Json { accession_number: Name, title: Name, artist: Name, made: FuzzyDate? }

// What accession numbers are compared by. A work that an older build saved may have spaces at the
// ends of its own, and so share this with another.
fn accession_key(number: Str) -> Text { unicode.trim(number) }

// Returns the number as it's to be saved, or fails with 409 if a work other than `own_id` has it.
// The museum's lock keeps it free until the commit.
fn free_number(edit tx: Tx, curator: Curator, sent: Str, own_id: Int? = none) -> Text {
  number = accession_key(sent)
  ids = tx.all<Int>("select id from {access.own_artworks(curator)} where accession_key = {number}")
  if ids.any(id => id != own_id) {
    fail error.conflict("that accession number is in use", code: "taken")
  }

  number
}

fn add(curator: Curator, edit tx: Tx, new: Details) -> Created<Artwork> {
  claim if succeeds and new.made is not none {
    any Tx.execute_one<Artwork>(_, _) returned some(saved) {
      chains.reconsider_made(id: saved.id.value) returned _
    }
  }

  number = free_number(edit tx, curator, new.accession_number)
  added = row.required(tx.execute_one<Artwork>("""
    insert into {access.own_artworks(curator)}
      (museum_id, accession_number, accession_key, title, title_key, artist, artist_key, made)
    values ({curator.museum_id}, {number}, {number}, {new.title}, {search_key(new.title)},
      {new.artist}, {search_key(new.artist)}, {new.made})
    returning *
    """))

  // Otherwise every day is unaccounted, as it is by the column's default.
  if new.made is not none { chains.reconsider_made(edit tx, curator, added.id.value) }
  Created(added)
}

fn show(_: SignedIn<Text>, edit tx: Tx, id: Int) -> Artwork {
  error.found(tx.find<Artwork>(access.artworks(), id))
}

fn correct(curator: Curator, edit tx: Tx, id: Int, new: Details) -> Artwork {
  // The chain is looked at again, once the new date of making is there to be read.
  claim if succeeds {
    Tx.execute_one<Artwork> returned some(_)
      and after Tx.execute_one<Artwork> returned _ { chains.reconsider_made(id: id) returned _ }
  }

  artworks = access.own_artworks(curator)
  _ = error.found(tx.find<Artwork>(artworks, id))  // A 404 comes before a 409.
  number = free_number(edit tx, curator, new.accession_number, id)
  corrected = row.required(tx.execute_one<Artwork>("""
    update {artworks}
    set accession_number = {number}, accession_key = {number},
      title = {new.title}, title_key = {search_key(new.title)},
      artist = {new.artist}, artist_key = {search_key(new.artist)}, made = {new.made}
    where id = {id} returning *
    """))
  chains.reconsider_made(edit tx, curator, id)
  corrected
}

// `version` is that of the chain which the curator read.
data Removal is http.Query { version: Int }

// The version is read late, so that another museum's artwork gets 404 whatever is sent.
fn remove(curator: Curator, edit tx: Tx, id: Int, removal: http.Later<Removal>) {
  // It deletes nothing unless the curator sent the version that it has just read.
  claim before Tx.must_change(_, _) {
    any http.Later<Removal>.read(_) returned sent {
      last Tx.find<ChainHead> returned some(head) and head.chain_version == sent.version
    }
  }

  artworks = access.own_artworks(curator)
  head = error.found(tx.find<ChainHead>(artworks, id))
  head.check_seen(removal.read().version)
  tx.must_change("delete from {artworks} where id = {id}")
}

data SavedKeys is Row { artwork: Artwork, accession_key: Text, title_key: Text, artist_key: Text }

// The museums that have an artwork whose keys this build would work out differently.
pub fn museums_with_stale_keys() -> Set<Int> {
  var stale = Set<Int>()
  db.each_batch("select * from {access.artworks()}", (batch: List<SavedKeys>) => {
    for saved in batch {
      if saved.accession_key != accession_key(saved.artwork.accession_number)
          or saved.title_key != search_key(saved.artwork.title)
          or saved.artist_key != search_key(saved.artwork.artist) {
        stale.add(saved.artwork.museum_id)
      }
    }
  })

  stale
}

// Works out these artworks' keys again.
pub fn renew_keys(edit tx: Tx, curator: Curator, ids: [Int]) {
  artworks = access.own_artworks(curator)
  for artwork in tx.all<Artwork>("select * from {artworks} where id = any({ids})") {
    tx.must_change("""
      update {artworks}
      set accession_key = {accession_key(artwork.accession_number)},
        title_key = {search_key(artwork.title)}, artist_key = {search_key(artwork.artist)}
      where id = {artwork.id}
      """)
  }
}
