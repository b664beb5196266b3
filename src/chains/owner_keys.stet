// Keeping the owners' saved search keys up to date, for outdated.stet.
part of chains

data OwnerKey is Row { museum_id: Int, owner: Text, owner_key: Text }

// The museums that have an owner whose search key this build would work out differently.
pub fn museums_with_stale_keys() -> Set<Int> {
  var stale = Set<Int>()
  db.each_batch(
    """
      select museum_id, owner, owner_key
      from {access.holdings()} join {access.artworks()} on artwork.id = holding.artwork_id
      """,
    (batch: List<OwnerKey>) => {
      for saved in batch {
        if saved.owner_key != search_key(saved.owner) { stale.add(saved.museum_id) }
      }
    },
  )

  stale
}

data HoldingOwner is Row { artwork_id: Int, position: Int, owner: Text }

// Works out the search keys of these artworks' owners again.
pub fn renew_keys(edit tx: Tx, curator: Curator, artwork_ids: [Int]) {
  own_holdings = access.own_holdings(curator)
  saved = tx.all<HoldingOwner>(
    "select artwork_id, position, owner from {own_holdings} where artwork_id = any({artwork_ids})"
  )
  for holding in saved {
    tx.must_change("""
      update {own_holdings} set owner_key = {search_key(holding.owner)}
      where artwork_id = {holding.artwork_id} and position = {holding.position}
      """)
  }
}
