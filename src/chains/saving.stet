// Checking and saving the chain that a curator sent.
part of chains

type Holdings = List<Holding> where it.size <= 500

// `version` is that of the chain which the curator read, and is 0 for a new artwork.
data NewChain is Json { version: Int, holdings: Holdings }
data HoldingRow is Row { artwork_id: Int, position: Int, holding: Holding, owner_key: Text }
data Recorded is Json { version: Int, findings: List<FindingView> }

fn record(curator: Curator, edit tx: Tx, id: Int, new: NewChain) -> Recorded {
  // It doesn't touch the chain unless the curator sent the version that it has just read.
  claim before access.own_holdings(_) {
    last Tx.find<ChainHead> returned some(head) and head.chain_version == new.version
  }

  claim if succeeds { result.version == new.version + 1 }

  // Unless the database fails, it only refuses a missing artwork, a stale version or a bad chain.
  claim if fails
      and not (Tx.find<ChainHead> failed _ or circa_years_of failed _ or Tx.insert_all failed _) {
    (any Tx.find<ChainHead>(_, _, _) returned head { head?.chain_version != new.version })
      or any check_chain(dates, _, _) failed _ { dates == dates_of(new.holdings) }
  }

  // It saves the chain that was sent, and no other.
  claim before Tx.insert_all<access.Holdings, sql.Everyone, HoldingRow>(_, _, items, _) {
    items.size == new.holdings.size and every at, item in items {
      item.artwork_id == id and item.position == at and item.holding == new.holdings[at]
    }
  }

  // It saves that chain's findings, by the circa years that it read for the curator's museum.
  claim before Tx.insert_all<access.Findings, sql.Everyone, FindingRow>(_, _, items, _) {
    any circa_years_of(_, museum_id) returned years {
      museum_id == curator.museum_id
        and (last Tx.find<ChainHead> returned some(head)
          and check_chain(dates_of(new.holdings), head.made, years) succeeds)
        and are_rows_of(items, id, holdings.findings(dates_of(new.holdings), years))
    }
  }

  // It leaves neither out, and replies with the findings that it saved.
  claim if succeeds {
    Tx.insert_all<access.Holdings, sql.Everyone, HoldingRow> returned _
      and any Tx.insert_all<access.Findings, sql.Everyone, FindingRow>(_, _, items, _) returned _ {
        are_rows_of(items, id, result.findings)
      }
  }

  // It saves that chain's unaccounted days, by the same circa years and the work's date of making.
  claim if succeeds { save_unaccounted called }
  claim before save_unaccounted(_, _, works) {
    last Tx.find<ChainHead> returned some(head)
      and last circa_years_of returned years
      and works.size == 1
      and works[0].artwork_id == id
      and works[0].runs == holdings.unaccounted(dates_of(new.holdings), head.made, years)
  }

  artworks = access.own_artworks(curator)
  head = error.found(tx.find<ChainHead>(artworks, id))
  head.check_seen(new.version)

  chain = dates_of(new.holdings)
  circa_years = circa_years_of(edit tx, curator.museum_id)
  check_chain(chain, head.made, circa_years)

  // Deleting the old holdings deletes their findings too.
  own_holdings = access.own_holdings(curator)
  tx.execute("delete from {own_holdings} where artwork_id = {id}")
  _ = tx.insert_all(own_holdings, List.filled_by(new.holdings.size, position => {
    holding = new.holdings[position]
    HoldingRow { artwork_id: id, position, holding, owner_key: search_key(holding.owner) }
  }))

  findings = holdings.findings(chain, circa_years)
  _ = tx.insert_all(
    access.own_findings(curator),
    findings.map(finding => FindingRow { artwork_id: id, finding }),
  )

  runs = holdings.unaccounted(chain, head.made, circa_years)
  save_unaccounted(edit tx, curator, [UnaccountedDays { artwork_id: id, runs }])

  version = head.chain_version + 1
  tx.must_change("update {artworks} set chain_version = {version} where id = {id}")
  Recorded { version, findings }
}

// Fails with 400 for the first of these three faults that the chain has.
fn check_chain(chain: [Dates], made: FuzzyDate?, circa_years: CircaYears) {
  claim succeeds
    == (holdings.missing_transfer(chain) is none
      and holdings.contradiction(chain, circa_years) is none
      and holdings.first_before_made(chain, made, circa_years) is none)

  // No refusal names a holding beyond the first that's from before the work was made.
  before_made = holdings.first_before_made(chain, made, circa_years)
  checked = if before_made is some(at) { chain[..at + 1] } else { chain }

  if holdings.missing_transfer(checked) is some(at) {
    fail bad_holding(at, "needs a transfer, since it isn't the last")
  }

  if holdings.contradiction(checked, circa_years) is some(contradiction) {
    fail match contradiction {
      :ends_before_it_begins(at) => bad_holding(at, "was transferred before it was acquired")
      :out_of_order(at) => bad_holding(at, "was acquired before a holding that's listed earlier")
    }
  }

  if before_made is some(at) {
    fail bad_holding(at, "was acquired or transferred before the work was made")
  }
}

fn bad_holding(at: Size, take why: error.Sentence) -> error.Error {
  error.with_field(error.bad_request(why), "holdings[{at}]")
}
