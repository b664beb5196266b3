// Recording an artwork's chain of owners. What a chain proves is saved with it, in the same
// transaction, so that searches can be run in SQL. If the reasoning ever changes, outdated.stet
// has to work the saved findings and unaccounted days out again.
import error
import json { Json }
import sql { Row }
import time { Date }
import server/db { Tx }
import server/http { SignedIn }
import server/row
import server/verbs { Verbs }
import ./access { Curator }
import ./fuzzy { CircaYears, FuzzyDate, Range }
import ./holdings { Dates, FindingView, TenureView }
import ./words { Citation, Name, search_key }
import ./turns

part chains/showing, chains/owner_keys

pub fn add_routes(edit router: http.Router<Text>) {
  router.query("GET /artworks/:id/chain", show)
  router.with(http.Options { max_body: 1 << 20 }, group => {
    turns.change(edit group, "PUT /artworks/:id/chain", record)
  })
}

pub type Sources = List<Citation> where it.size <= 100

// `possibly` means that a source suggests this owner, but doesn't establish that they had the work.
pub data Holding is Json, Row {
  owner: Name,
  possibly: Bool = false,
  acquired: FuzzyDate,
  transferred: FuzzyDate?,
  sources: Sources = [],
}

fn dates_of(chain: [Holding]) -> List<Dates> {
  claim result.size == chain.size
  claim every at, holding in chain {
    result[at].acquired == holding.acquired
      and result[at].transferred == holding.transferred
      and result[at].possibly == holding.possibly
  }

  chain.map(holding => Dates {
    acquired: holding.acquired,
    transferred: holding.transferred,
    possibly: holding.possibly,
  })
}

fn circa_years_of(edit tx: Tx, museum_id: Int) -> CircaYears {
  row.required(
    tx.one<CircaYears>("select circa_years from {access.museums()} where id = {museum_id}")
  )
}

pub data ChainHead is Row { id: Int, museum_id: Int, chain_version: Int, made: FuzzyDate? }

// Fails with 409 unless the curator read the chain as it is now.
pub fn ChainHead.check_seen(self, version: Int) {
  if version != @chain_version {
    fail error.conflict("the chain has changed since it was read", code: "stale")
  }
}

// ## Writing a chain

type Holdings = List<Holding> where it.size <= 500

// `version` is that of the chain which the curator read, and is 0 for a new artwork.
data NewChain is Json { version: Int, holdings: Holdings }
data HoldingRow is Row { artwork_id: Int, position: Int, holding: Holding, owner_key: Text }
data FindingRow is Row { artwork_id: Int, finding: FindingView }
data Recorded is Json { version: Int, findings: List<FindingView> }

spec fn are_rows_of(rows: [FindingRow], artwork_id: Int, findings: [FindingView]) -> Bool {
  rows.size == findings.size
    and every at, row in rows { row.artwork_id == artwork_id and row.finding == findings[at] }
}

fn record(curator: Curator, edit tx: Tx, id: Int, new: NewChain) -> Recorded {
  // It doesn't touch the chain unless the curator sent the version that it has just read.
  claim before access.own_holdings(_) {
    last Tx.find<ChainHead> returned some(head) and head.chain_version == new.version
  }

  claim if succeeds { result.version == new.version + 1 }

  // Unless the database fails, it only refuses a missing artwork, a stale version or a bad chain.
  claim if fails
      and not (Tx.find<ChainHead> failed _ or circa_years_of failed _ or Tx.insert_all failed _) {
    (any Tx.find<ChainHead>(_, _, _) returned head { head?.chain_version != new.version })
      or any check_chain(dates, _, _) failed _ { dates == dates_of(new.holdings) }
  }

  // It saves the chain that was sent, and no other.
  claim before Tx.insert_all<access.Holdings, sql.Everyone, HoldingRow>(_, _, items, _) {
    items.size == new.holdings.size and every at, item in items {
      item.artwork_id == id and item.position == at and item.holding == new.holdings[at]
    }
  }

  // It saves that chain's findings, by the circa years that it read for the curator's museum.
  claim before Tx.insert_all<access.Findings, sql.Everyone, FindingRow>(_, _, items, _) {
    any circa_years_of(_, museum_id) returned years {
      museum_id == curator.museum_id
        and (last Tx.find<ChainHead> returned some(head)
          and check_chain(dates_of(new.holdings), head.made, years) succeeds)
        and are_rows_of(items, id, holdings.findings(dates_of(new.holdings), years))
    }
  }

  // It leaves neither out, and replies with the findings that it saved.
  claim if succeeds {
    Tx.insert_all<access.Holdings, sql.Everyone, HoldingRow> returned _
      and any Tx.insert_all<access.Findings, sql.Everyone, FindingRow>(_, _, items, _) returned _ {
        are_rows_of(items, id, result.findings)
      }
  }

  // It saves that chain's unaccounted days, by the same circa years and the work's date of making.
  claim if succeeds { save_unaccounted called }
  claim before save_unaccounted(_, _, works) {
    last Tx.find<ChainHead> returned some(head)
      and last circa_years_of returned years
      and works.size == 1
      and works[0].artwork_id == id
      and works[0].runs == holdings.unaccounted(dates_of(new.holdings), head.made, years)
  }

  artworks = access.own_artworks(curator)
  head = error.found(tx.find<ChainHead>(artworks, id))
  head.check_seen(new.version)

  chain = dates_of(new.holdings)
  circa_years = circa_years_of(edit tx, curator.museum_id)
  check_chain(chain, head.made, circa_years)

  // Deleting the old holdings deletes their findings too.
  own_holdings = access.own_holdings(curator)
  tx.execute("delete from {own_holdings} where artwork_id = {id}")
  _ = tx.insert_all(own_holdings, List.filled_by(new.holdings.size, position => {
    holding = new.holdings[position]
    HoldingRow { artwork_id: id, position, holding, owner_key: search_key(holding.owner) }
  }))

  findings = holdings.findings(chain, circa_years)
  _ = tx.insert_all(
    access.own_findings(curator),
    findings.map(finding => FindingRow { artwork_id: id, finding }),
  )

  runs = holdings.unaccounted(chain, head.made, circa_years)
  save_unaccounted(edit tx, curator, [UnaccountedDays { artwork_id: id, runs }])

  version = head.chain_version + 1
  tx.must_change("update {artworks} set chain_version = {version} where id = {id}")
  Recorded { version, findings }
}

// Fails with 400 for the first of these three faults that the chain has.
fn check_chain(chain: [Dates], made: FuzzyDate?, circa_years: CircaYears) {
  claim succeeds
    == (holdings.missing_transfer(chain) is none
      and holdings.contradiction(chain, circa_years) is none
      and holdings.first_before_made(chain, made, circa_years) is none)

  // No refusal names a holding beyond the first that's from before the work was made.
  before_made = holdings.first_before_made(chain, made, circa_years)
  checked = if before_made is some(at) { chain[..at + 1] } else { chain }

  if holdings.missing_transfer(checked) is some(at) {
    fail bad_holding(at, "needs a transfer, since it isn't the last")
  }

  if holdings.contradiction(checked, circa_years) is some(contradiction) {
    fail match contradiction {
      :ends_before_it_begins(at) => bad_holding(at, "was transferred before it was acquired")
      :out_of_order(at) => bad_holding(at, "was acquired before a holding that's listed earlier")
    }
  }

  if before_made is some(at) {
    fail bad_holding(at, "was acquired or transferred before the work was made")
  }
}

fn bad_holding(at: Size, take why: error.Sentence) -> error.Error {
  error.with_field(error.bad_request(why), "holdings[{at}]")
}

data UnaccountedDays { artwork_id: Int, runs: List<Range> }

// A statement for each work would make a change of circa years take several times as long.
fn save_unaccounted(edit tx: Tx, curator: Curator, works: [UnaccountedDays]) {
  (ids, texts) = (works.map(work => work.artwork_id), works.map(work => multirange(work.runs)))
  tx.execute("""
    update {access.own_artworks(curator)}
    set unaccounted = ({texts}::text[])[array_position({ids}::bigint[], id)]::datemultirange
    where id = any({ids})
    """)
}

fn multirange(runs: [Range]) -> Text {
  ranges: List<Text> =
    runs.map(run => "[{Date.from_day_number(run.earliest)},{Date.from_day_number(run.latest)}]")
  "\{{ranges.join(",")}}"
}

// ## Reading saved works

// How many works are read at once when going through a whole museum. It's few enough that even the
// longest chains take little memory, and don't hold up other requests.
pub const works_in_a_batch = 25

// All that a work's findings and unaccounted days depend on, besides the circa years.
data DatedWork { id: Int, made: FuzzyDate?, chain: List<Dates> }
data HoldingDates is Row { artwork_id: Int, dates: Dates }

fn read_works(edit tx: Tx, curator: Curator, artwork_ids: [Int]) -> List<DatedWork> {
  // It has each work that it read, with just that work's holdings, in their order.
  claim if succeeds {
    last Tx.all<ChainHead> returned read
      and last Tx.all<HoldingDates> returned found
      and result.size == read.size
      and every at, head in read {
        spec own = found.filter(holding => holding.artwork_id == head.id)
        result[at].id == head.id
          and result[at].made == head.made
          and result[at].chain == own.map(holding => holding.dates)
      }
  }

  heads = tx.all<ChainHead>("""
    select id, museum_id, chain_version, made from {access.own_artworks(curator)}
    where id = any({artwork_ids}) order by id
    """)
  saved = tx.all<HoldingDates>("""
    select artwork_id, acquired, transferred, possibly from {access.holdings()}
    where artwork_id = any({artwork_ids}) order by artwork_id, position
    """)
  heads.map(head => DatedWork {
    id: head.id,
    made: head.made,
    chain: saved.filter(holding => holding.artwork_id == head.id).map(holding => holding.dates),
  })
}

// ## When a museum's circa years change

// Works out the findings and unaccounted days of all the museum's works again. It fails with 409 if
// a narrower circa has left a chain that can't be true.
pub fn reconsider_all(edit tx: Tx, curator: Curator) {
  // Each batch goes by the museum's circa years, and what's saved is what was just worked out.
  claim before findings_of(works, years) {
    (last read_works returned batch and identical(batch, works))
      and any circa_years_of(_, museum_id) returned read {
        museum_id == curator.museum_id and read == years
      }
  }

  claim before renew_unaccounted(_, _, works, years) {
    (last read_works returned batch and identical(batch, works))
      and any circa_years_of(_, museum_id) returned read {
        museum_id == curator.museum_id and read == years
      }
  }

  claim before Tx.insert_all<access.Findings, sql.Everyone, FindingRow>(_, _, items, _) {
    last findings_of returned rows and identical(rows, items)
  }

  // No artwork is left out, and no batch is left unsaved.
  claim if succeeds {
    any Tx.all<Int>(_, _) returned ids {
      every id in ids {
        any read_works(_, _, batch) returned _ { batch.has(id) }
      }
    }
  }

  claim after read_works(_, _, _) returned batch {
    fails or (findings_of(works: batch) returned _ and renew_unaccounted(works: batch) returned _)
  }

  claim if succeeds {
    Tx.insert_all<access.Findings, sql.Everyone, FindingRow>.calls.size == findings_of.calls.size
  }

  circa_years = circa_years_of(edit tx, curator.museum_id)
  artwork_ids = tx.all<Int>("select id from {access.own_artworks(curator)} order by id")
  findings = access.own_findings(curator)
  tx.execute("delete from {findings} where artwork_id = any({artwork_ids})")

  for batch in artwork_ids.chunks(works_in_a_batch) {
    invariant every id in artwork_ids {
      (any read_works(_, _, done) returned _ { done.has(id) })
        or any left in _rest.remaining() { left.has(id) }
    }

    works = read_works(edit tx, curator, batch)
    _ = tx.insert_all(findings, findings_of(works, circa_years))
    renew_unaccounted(edit tx, curator, works, circa_years)
  }
}

fn findings_of(works: [DatedWork], circa_years: CircaYears) -> List<FindingRow> {
  // It has the rows of each work's chain, and no others, and those chains can all be true.
  claim if succeeds {
    result == works.flat_map(work => rows_of(work, circa_years))
      and every work in works { holdings.contradiction(work.chain, circa_years) is none }
  }

  for work in works {
    if holdings.contradiction(work.chain, circa_years) is not none {
      fail error.conflict(
        "the chain of artwork {work.id} couldn't then be true",
        code: "impossible_chain",
      )
    }
  }

  works.flat_map(work => rows_of(work, circa_years))
}

fn rows_of(work: DatedWork, circa_years: CircaYears) -> List<FindingRow> {
  claim are_rows_of(result, work.id, holdings.findings(work.chain, circa_years))

  holdings.findings(work.chain, circa_years)
    .map(finding => FindingRow { artwork_id: work.id, finding })
}

// ## When a date of making changes

// Call this once an artwork's `made` has been saved.
pub fn reconsider_made(edit tx: Tx, curator: Curator, id: Int) {
  claim if succeeds {
    any renew_unaccounted(_, _, renewed, years) returned _ {
      (any read_works(_, _, ids) returned found { ids.has(id) and identical(found, renewed) })
        and any circa_years_of(_, museum_id) returned read {
          museum_id == curator.museum_id and read == years
        }
    }
  }

  circa_years = circa_years_of(edit tx, curator.museum_id)
  works = read_works(edit tx, curator, [id])
  renew_unaccounted(edit tx, curator, works, circa_years)
}

// Works out these works' unaccounted days again. It fails with 409 if one of them now has a holding
// from before it was made.
fn renew_unaccounted(edit tx: Tx, curator: Curator, works: [DatedWork], circa_years: CircaYears) {
  // It saves the days of each work, and none of those was held before it was made.
  claim if succeeds { save_unaccounted called }
  claim before save_unaccounted(_, _, saved) {
    saved.size == works.size and every at, work in works {
      saved[at].artwork_id == work.id
        and saved[at].runs == holdings.unaccounted(work.chain, work.made, circa_years)
        and holdings.first_before_made(work.chain, work.made, circa_years) is none
    }
  }

  for work in works {
    if holdings.first_before_made(work.chain, work.made, circa_years) is not none {
      fail error.conflict(
        "artwork {work.id} would then have been acquired or transferred before it was made",
        code: "impossible_chain",
      )
    }
  }

  save_unaccounted(edit tx, curator, works.map(work => UnaccountedDays {
    artwork_id: work.id,
    runs: holdings.unaccounted(work.chain, work.made, circa_years),
  }))
}
