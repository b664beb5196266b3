// An artwork's chain of owners. What a chain proves is saved with it, in the same transaction, so
// that searches can be run in SQL. If the reasoning ever changes, outdated.stet has to work the
// saved findings and unaccounted days out again. This file has what the parts in chains/ share.
import error
import json { Json }
import sql { Row }
import time { Date }
import server/db { Tx }
import server/http { SignedIn }
import server/row
import server/verbs { Verbs }
import ./access { Curator }
import ./fuzzy { CircaYears, FuzzyDate, Range }
import ./holdings { Dates, FindingView, TenureView }
import ./words { Citation, Name, search_key }
import ./turns

part chains/saving, chains/showing, chains/reworking, chains/owner_keys

const record_route = "PUT /artworks/:id/chain"

pub const queues: List<(Text, turns.Queue)> = [(record_route, :edits)]

pub fn add_routes(edit router: http.Router<Text>) {
  router.query("GET /artworks/:id/chain", show)
  router.with(http.Options { max_body: 1 << 20 }, group => {
    turns.change(edit group, record_route, record)
  })
}

pub type Sources = List<Citation> where it.size <= 100

// `possibly` means that a source suggests this owner, but doesn't establish that they had the work.
pub data Holding is Json, Row {
  owner: Name,
  possibly: Bool = false,
  acquired: FuzzyDate,
  transferred: FuzzyDate?,
  sources: Sources = [],
}

fn dates_of(chain: [Holding]) -> List<Dates> {
  claim result.size == chain.size
  claim every at, holding in chain {
    result[at].acquired == holding.acquired
      and result[at].transferred == holding.transferred
      and result[at].possibly == holding.possibly
  }

  chain.map(holding => Dates {
    acquired: holding.acquired,
    transferred: holding.transferred,
    possibly: holding.possibly,
  })
}

fn circa_years_of(edit tx: Tx, museum_id: Int) -> CircaYears {
  row.required(
    tx.one<CircaYears>("select circa_years from {access.museums()} where id = {museum_id}")
  )
}

pub data ChainHead is Row { id: Int, museum_id: Int, chain_version: Int, made: FuzzyDate? }

// Fails with 409 unless the curator read the chain as it is now.
pub fn ChainHead.check_seen(self, version: Int) {
  if version != @chain_version {
    fail error.conflict("the chain has changed since it was read", code: "stale")
  }
}

// ## What's saved beside a chain

data FindingRow is Row { artwork_id: Int, finding: FindingView }

spec fn are_rows_of(rows: [FindingRow], artwork_id: Int, findings: [FindingView]) -> Bool {
  rows.size == findings.size
    and every at, row in rows { row.artwork_id == artwork_id and row.finding == findings[at] }
}

data UnaccountedDays { artwork_id: Int, runs: List<Range> }

// A statement for each work would make a change of circa years take several times as long.
fn save_unaccounted(edit tx: Tx, curator: Curator, works: [UnaccountedDays]) {
  (ids, texts) = (works.map(work => work.artwork_id), works.map(work => multirange(work.runs)))
  tx.execute("""
    update {access.own_artworks(curator)}
    set unaccounted = ({texts}::text[])[array_position({ids}::bigint[], id)]::datemultirange
    where id = any({ids})
    """)
}

fn multirange(runs: [Range]) -> Text {
  ranges: List<Text> =
    runs.map(run => "[{Date.from_day_number(run.earliest)},{Date.from_day_number(run.latest)}]")
  "\{{ranges.join(",")}}"
}
