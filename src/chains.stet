// Recording an artwork's chain of owners. What a chain proves is saved with it, in the same
// transaction, so that searches can be run in SQL. If the reasoning ever changes, the saved
// findings have to be worked out again.
import error
import json { Json }
import sql { Row }
import server/db { Tx }
import server/http { SignedIn }
import server/row
import server/verbs { Verbs }
import ./access { Curator }
import ./fuzzy { CircaYears, FuzzyDate }
import ./holdings { Dates, FindingView, TenureView }
import ./words { Citation, Name }

pub fn add_routes(edit router: http.Router<Text>) {
  router.query("GET /artworks/:id/chain", show)
  router.with(http.Options { max_body: 1 << 20 }, group => {
    group.change("PUT /artworks/:id/chain", record)
  })
}

type Sources = List<Citation> where it.size <= 100

data Holding is Json, Row {
  owner: Name,
  acquired: FuzzyDate,
  transferred: FuzzyDate?,
  sources: Sources = [],
}

fn dates_of(chain: [Holding]) -> List<Dates> {
  claim result.size == chain.size
  claim every at, holding in chain {
    result[at].acquired == holding.acquired and result[at].transferred == holding.transferred
  }

  chain.map(holding => Dates { acquired: holding.acquired, transferred: holding.transferred })
}

fn circa_years_of(edit tx: Tx, museum_id: Int) -> CircaYears {
  row.required(
    tx.one<CircaYears>("select circa_years from {access.museums()} where id = {museum_id}")
  )
}

data ChainHead is Row { id: Int, museum_id: Int, chain_version: Int }

// ## Writing a chain

type Holdings = List<Holding> where it.size <= 500

// `version` is that of the chain which the curator read, and is 0 for a new artwork.
data NewChain is Json { version: Int, holdings: Holdings }
data HoldingRow is Row { artwork_id: Int, position: Int, holding: Holding }
data FindingRow is Row { artwork_id: Int, finding: FindingView }
data Recorded is Json { version: Int, findings: List<FindingView> }

fn record(curator: Curator, edit tx: Tx, id: Int, new: NewChain) -> Recorded {
  artworks = access.own_artworks(curator)
  head = error.found(tx.find<ChainHead>(artworks, id))
  if new.version != head.chain_version {
    fail error.conflict("the chain has changed since it was read", code: "stale")
  }

  chain = dates_of(new.holdings)
  circa_years = circa_years_of(edit tx, curator.museum_id)
  check_chain(chain, circa_years)

  // Deleting the old holdings deletes their findings too.
  own_holdings = access.own_holdings(curator)
  tx.execute("delete from {own_holdings} where artwork_id = {id}")
  _ = tx.insert_all(own_holdings, List.filled_by(new.holdings.size, position => {
    HoldingRow { artwork_id: id, position, holding: new.holdings[position] }
  }))

  findings = holdings.findings(chain, circa_years)
  _ = tx.insert_all(
    access.own_findings(curator),
    findings.map(finding => FindingRow { artwork_id: id, finding }),
  )

  version = head.chain_version + 1
  tx.must_change("update {artworks} set chain_version = {version} where id = {id}")
  Recorded { version, findings }
}

fn check_chain(chain: [Dates], circa_years: CircaYears) {
  claim succeeds
    == (holdings.missing_transfer(chain) is none
      and holdings.contradiction(chain, circa_years) is none)

  if holdings.missing_transfer(chain) is some(at) {
    fail bad_holding(at, "needs a transfer, since it isn't the last")
  }

  match holdings.contradiction(chain, circa_years) else return {
    :ends_before_it_begins(at) => fail bad_holding(at, "was transferred before it was acquired")
    :out_of_order(at) => fail bad_holding(at, "was acquired before a holding that's listed earlier")
  }
}

fn bad_holding(at: Size, take why: error.Sentence) -> error.Error {
  error.with_field(error.bad_request(why), "holdings[{at}]")
}

// ## When a museum's circa years change

data HoldingDates is Row { artwork_id: Int, dates: Dates }

// Works out the findings of all the museum's chains again. It fails with 409 if a narrower circa
// has left a chain that can't be true.
pub fn reconsider_all(edit tx: Tx, curator: Curator) {
  circa_years = circa_years_of(edit tx, curator.museum_id)
  artwork_ids = tx.all<Int>("select id from {access.own_artworks(curator)} order by id")
  findings = access.own_findings(curator)
  tx.execute("delete from {findings} where artwork_id = any({artwork_ids})")

  // A batch is small enough that even the longest chains don't hold up other requests.
  for batch in artwork_ids.chunks(25) {
    rows = findings_of(edit tx, batch, circa_years)
    _ = tx.insert_all(findings, rows)
  }
}

fn findings_of(edit tx: Tx, artwork_ids: [Int], circa_years: CircaYears) -> List<FindingRow> {
  saved = tx.all<HoldingDates>("""
    select artwork_id, acquired, transferred from {access.holdings()}
    where artwork_id = any({artwork_ids}) order by artwork_id, position
    """)

  var rows = List<FindingRow>()
  for of_artwork in saved.chunks_by(holding => holding.artwork_id) {
    artwork_id = of_artwork[0].artwork_id
    chain = of_artwork.map(holding => holding.dates)
    if holdings.contradiction(chain, circa_years) is not none {
      fail error.conflict(
        "the chain of artwork {artwork_id} couldn't then be true",
        code: "impossible_chain",
      )
    }

    for finding in holdings.findings(chain, circa_years) {
      rows.push(FindingRow { artwork_id, finding })
    }
  }

  rows
}

// ## Reading a chain

// `holdings` can be edited and sent back as it is, so each one's ranges are kept apart.
data ChainView is Json {
  version: Int,
  circa_years: CircaYears,
  holdings: List<Holding>,
  ranges: List<TenureView>,
  findings: List<FindingView>,
}

fn show(_: SignedIn<Text>, edit tx: Tx, id: Int) -> ChainView {
  head = error.found(tx.find<ChainHead>(access.artworks(), id))
  circa_years = circa_years_of(edit tx, head.museum_id)
  saved =
    tx.all<Holding>("select * from {access.holdings()} where artwork_id = {id} order by position")
  chain = dates_of(saved)
  ChainView {
    version: head.chain_version,
    circa_years,
    holdings: saved,
    ranges: holdings.ranges(chain, circa_years),
    findings: holdings.findings(chain, circa_years),
  }
}
