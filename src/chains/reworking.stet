// Working out again what saved chains prove, after a change to something else that it depends on.
part of chains

// ## Reading saved works

// How many works are read at once when going through a whole museum. It's few enough that even the
// longest chains take little memory, and don't hold up other requests.
pub const works_in_a_batch = 25

// All that a work's findings and unaccounted days depend on, besides the circa years.
data DatedWork { id: Int, made: FuzzyDate?, chain: List<Dates> }
data HoldingDates is Row { artwork_id: Int, dates: Dates }

fn read_works(edit tx: Tx, curator: Curator, artwork_ids: [Int]) -> List<DatedWork> {
  // It has each work that it read, with just that work's holdings, in their order.
  claim if succeeds {
    last Tx.all<ChainHead> returned read
      and last Tx.all<HoldingDates> returned found
      and result.size == read.size
      and every at, head in read {
        spec own = found.filter(holding => holding.artwork_id == head.id)
        result[at].id == head.id
          and result[at].made == head.made
          and result[at].chain == own.map(holding => holding.dates)
      }
  }

  heads = tx.all<ChainHead>("""
    select id, museum_id, chain_version, made from {access.own_artworks(curator)}
    where id = any({artwork_ids}) order by id
    """)
  saved = tx.all<HoldingDates>("""
    select artwork_id, acquired, transferred, possibly from {access.holdings()}
    where artwork_id = any({artwork_ids}) order by artwork_id, position
    """)
  heads.map(head => DatedWork {
    id: head.id,
    made: head.made,
    chain: saved.filter(holding => holding.artwork_id == head.id).map(holding => holding.dates),
  })
}

// ## When a museum's circa years change

// Works out the findings and unaccounted days of all the museum's works again. It fails with 409 if
// a narrower circa has left a chain that can't be true.
pub fn reconsider_all(edit tx: Tx, curator: Curator) {
  // Each batch goes by the museum's circa years, and what's saved is what was just worked out.
  claim before findings_of(works, years) {
    (last read_works returned batch and identical(batch, works))
      and any circa_years_of(_, museum_id) returned read {
        museum_id == curator.museum_id and read == years
      }
  }

  claim before renew_unaccounted(_, _, works, years) {
    (last read_works returned batch and identical(batch, works))
      and any circa_years_of(_, museum_id) returned read {
        museum_id == curator.museum_id and read == years
      }
  }

  claim before Tx.insert_all<access.Findings, sql.Everyone, FindingRow>(_, _, items, _) {
    last findings_of returned rows and identical(rows, items)
  }

  // No artwork is left out, and no batch is left unsaved.
  claim if succeeds {
    any Tx.all<Int>(_, _) returned ids {
      every id in ids {
        any read_works(_, _, batch) returned _ { batch.has(id) }
      }
    }
  }

  claim after read_works(_, _, _) returned batch {
    fails or (findings_of(works: batch) returned _ and renew_unaccounted(works: batch) returned _)
  }

  claim if succeeds {
    Tx.insert_all<access.Findings, sql.Everyone, FindingRow>.calls.size == findings_of.calls.size
  }

  circa_years = circa_years_of(edit tx, curator.museum_id)
  artwork_ids = tx.all<Int>("select id from {access.own_artworks(curator)} order by id")
  findings = access.own_findings(curator)
  tx.execute("delete from {findings} where artwork_id = any({artwork_ids})")

  for batch in artwork_ids.chunks(works_in_a_batch) {
    invariant every id in artwork_ids {
      (any read_works(_, _, done) returned _ { done.has(id) })
        or any left in _rest.remaining() { left.has(id) }
    }

    works = read_works(edit tx, curator, batch)
    _ = tx.insert_all(findings, findings_of(works, circa_years))
    renew_unaccounted(edit tx, curator, works, circa_years)
  }
}

fn findings_of(works: [DatedWork], circa_years: CircaYears) -> List<FindingRow> {
  // It has the rows of each work's chain, and no others, and those chains can all be true.
  claim if succeeds {
    result == works.flat_map(work => rows_of(work, circa_years))
      and every work in works { holdings.contradiction(work.chain, circa_years) is none }
  }

  for work in works {
    if holdings.contradiction(work.chain, circa_years) is not none {
      fail error.conflict(
        "the chain of artwork {work.id} couldn't then be true",
        code: "impossible_chain",
      )
    }
  }

  works.flat_map(work => rows_of(work, circa_years))
}

fn rows_of(work: DatedWork, circa_years: CircaYears) -> List<FindingRow> {
  claim are_rows_of(result, work.id, holdings.findings(work.chain, circa_years))

  holdings.findings(work.chain, circa_years)
    .map(finding => FindingRow { artwork_id: work.id, finding })
}

// ## When a date of making changes

// Call this once an artwork's `made` has been saved.
pub fn reconsider_made(edit tx: Tx, curator: Curator, id: Int) {
  claim if succeeds {
    any renew_unaccounted(_, _, renewed, years) returned _ {
      (any read_works(_, _, ids) returned found { ids.has(id) and identical(found, renewed) })
        and any circa_years_of(_, museum_id) returned read {
          museum_id == curator.museum_id and read == years
        }
    }
  }

  circa_years = circa_years_of(edit tx, curator.museum_id)
  works = read_works(edit tx, curator, [id])
  renew_unaccounted(edit tx, curator, works, circa_years)
}

// Works out these works' unaccounted days again. It fails with 409 if one of them now has a holding
// from before it was made.
fn renew_unaccounted(edit tx: Tx, curator: Curator, works: [DatedWork], circa_years: CircaYears) {
  // It saves the days of each work, and none of those was held before it was made.
  claim if succeeds { save_unaccounted called }
  claim before save_unaccounted(_, _, saved) {
    saved.size == works.size and every at, work in works {
      saved[at].artwork_id == work.id
        and saved[at].runs == holdings.unaccounted(work.chain, work.made, circa_years)
        and holdings.first_before_made(work.chain, work.made, circa_years) is none
    }
  }

  for work in works {
    if holdings.first_before_made(work.chain, work.made, circa_years) is not none {
      fail error.conflict(
        "artwork {work.id} would then have been acquired or transferred before it was made",
        code: "impossible_chain",
      )
    }
  }

  save_unaccounted(edit tx, curator, works.map(work => UnaccountedDays {
    artwork_id: work.id,
    runs: holdings.unaccounted(work.chain, work.made, circa_years),
  }))
}
