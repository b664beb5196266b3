// Each museum's catalogue of artworks.
import error
import json { Json }
import sql { Row }
import server/db { Tx }
import server/http { Created, SignedIn }
import server/row_ids { Id }
import server/verbs { Verbs }
import ./access { Artworks, Curator }
import ./chains { ChainHead }
import ./words { Name, search_key }

pub fn add_routes(edit router: http.Router<Text>) {
  router.change("POST /artworks", add)
  router.query("GET /artworks/:id", show)
  router.change("PUT /artworks/:id", correct)
  router.change("DELETE /artworks/:id", remove)
}

pub data Artwork is Json, Row {
  id: Id<Artworks>,
  museum_id: Int,
  accession_number: Text,
  title: Text,
  artist: Text,
}

data Details is Json { accession_number: Name, title: Name, artist: Name }

fn add(curator: Curator, edit tx: Tx, new: Details) -> Created<Artwork> {
  added = tx.execute_one<Artwork>("""
    insert into {access.own_artworks(curator)}
      (museum_id, accession_number, title, title_key, artist, artist_key)
    values ({curator.museum_id}, {new.accession_number}, {new.title}, {search_key(new.title)},
      {new.artist}, {search_key(new.artist)})
    on conflict (museum_id, accession_number) do nothing returning *
    """)
  Created(added else fail error.conflict("that accession number is in use", code: "taken"))
}

fn show(_: SignedIn<Text>, edit tx: Tx, id: Int) -> Artwork {
  error.found(tx.find<Artwork>(access.artworks(), id))
}

fn correct(curator: Curator, edit tx: Tx, id: Int, new: Details) -> Artwork {
  error.found(tx.execute_one<Artwork>("""
    update {access.own_artworks(curator)}
    set accession_number = {new.accession_number},
      title = {new.title}, title_key = {search_key(new.title)},
      artist = {new.artist}, artist_key = {search_key(new.artist)}
    where id = {id} returning *
    """))
}

// `version` is that of the chain which the curator read.
data Removal is http.Query { version: Int }

// The version is read late, so that another museum's artwork gets 404 whatever is sent.
fn remove(curator: Curator, edit tx: Tx, id: Int, removal: http.Later<Removal>) {
  // It deletes nothing unless the curator sent the version that it has just read.
  claim before Tx.must_change(_, _) {
    any http.Later<Removal>.read(_) returned sent {
      last Tx.find<ChainHead> returned some(head) and head.chain_version == sent.version
    }
  }

  artworks = access.own_artworks(curator)
  head = error.found(tx.find<ChainHead>(artworks, id))
  head.check_seen(removal.read().version)
  tx.must_change("delete from {artworks} where id = {id}")
}

// Works out these artworks' search keys again.
pub fn renew_keys(edit tx: Tx, curator: Curator, ids: [Int]) {
  artworks = access.own_artworks(curator)
  for artwork in tx.all<Artwork>("select * from {artworks} where id = any({ids})") {
    tx.must_change("""
      update {artworks}
      set title_key = {search_key(artwork.title)}, artist_key = {search_key(artwork.artist)}
      where id = {artwork.id}
      """)
  }
}
