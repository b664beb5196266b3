// Findings, unaccounted days and keys are saved, so they go out of date when a release changes how
// they're worked out. For the first two, that release needs a migration that sets every museum's
// `is_outdated`. Keys can change with a new Stet and no edit at all, so every start compares them
// with this build's.
import server/db
import ./access
import ./artworks
import ./chains

// Call this before serving. If it's cut short, the next start does the museums that are left.
pub fn update_all() {
  stale = artworks.museums_with_stale_keys().union(chains.museums_with_stale_keys()).keys()
  outdated = db.all<Int>(
    "select id from {access.museums()} where is_outdated or id = any({stale}) order by id"
  )
  for id in outdated { update_museum(id, stale.has(id)) }
}

pub fn update_museum(id: Int, has_stale_keys: Bool) {
  db.transaction(tx => {
    curator = access.stand_in_if_outdated(edit tx, id, has_stale_keys) else return
    artwork_ids = tx.all<Int>("select id from {access.own_artworks(curator)} order by id")
    for batch in artwork_ids.chunks(chains.works_in_a_batch) {
      artworks.renew_keys(edit tx, curator, batch)
      chains.renew_keys(edit tx, curator, batch)
    }

    chains.reconsider_all(edit tx, curator)
    tx.must_change("update {access.own_museum(curator)} set is_outdated = false")
    tx.log_after_commit("brought museum {id} up to date")
  })
}
