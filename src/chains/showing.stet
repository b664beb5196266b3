// Showing a chain, with its ranges and findings.
part of chains

// It leaves out `possibly` unless that's true. A Holding that did so would drop empty `sources`
// too.
data HoldingView {
  owner: Name,
  possibly: Bool = false,
  acquired: FuzzyDate,
  transferred: FuzzyDate?,
  sources: Sources,
}

HoldingView is Json { omits_defaults = true }

spec fn HoldingView.shows(self, holding: Holding) -> Bool {
  @owner == holding.owner
    and @possibly == holding.possibly
    and @acquired == holding.acquired
    and @transferred == holding.transferred
    and @sources == holding.sources
}

fn Holding.view(self) -> HoldingView {
  HoldingView {
    owner: @owner,
    possibly: @possibly,
    acquired: @acquired,
    transferred: @transferred,
    sources: @sources,
  }
}

// `holdings` can be edited and sent back as it is, so each one's ranges are kept apart.
data ChainView is Json {
  version: Int,
  circa_years: CircaYears,
  holdings: List<HoldingView>,
  ranges: List<TenureView>,
  findings: List<FindingView>,
}

fn show(_: SignedIn<Text>, edit tx: Tx, id: Int) -> ChainView {
  // It shows the holdings that it read, with their ranges and findings.
  claim if succeeds {
    any Tx.all<Holding>(_, _) returned found {
      result.holdings.size == found.size
        and (every at, holding in found { result.holdings[at].shows(holding) })
        and result.ranges == holdings.ranges(dates_of(found), result.circa_years)
        and result.findings == holdings.findings(dates_of(found), result.circa_years)
    }
  }

  // It goes by the circa years of the artwork's museum, whoever is asking.
  claim if succeeds {
    any Tx.find<ChainHead>(_, _, _) returned some(head) {
      result.version == head.chain_version and any circa_years_of(_, museum_id) returned years {
        museum_id == head.museum_id and years == result.circa_years
      }
    }
  }

  head = error.found(tx.find<ChainHead>(access.artworks(), id))
  circa_years = circa_years_of(edit tx, head.museum_id)
  saved =
    tx.all<Holding>("select * from {access.holdings()} where artwork_id = {id} order by position")
  chain = dates_of(saved)
  ChainView {
    version: head.chain_version,
    circa_years,
    holdings: saved.map(holding => holding.view()),
    ranges: holdings.ranges(chain, circa_years),
    findings: holdings.findings(chain, circa_years),
  }
}
