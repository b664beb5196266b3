# Reviews

## 2027-01-07, of 4bc3dc6

One bug was found. No wrong answer, lost data or way into another's records was.

### Bug: one person's slow reports keep everyone else's reports waiting

- **Input.** Use the default settings, and the collection of slow/collection.py with 0 circa years.
  Add a second, small museum. One researcher sends four of `GET /findings/report.csv?filter=F` at
  once. F looks for 100 dealers, as in `later_owner contains "dealer 0" or earlier_owner contains
  "dealer 0" or …`. A second later, another researcher asks for `/findings/report.csv?museum_id=2`,
  which has no rows, and for `/unaccounted/report.csv?from=1933&to=1945&museum_id=2`.
- **Right answer.** Those two come at once, as they do in 0.01 s on an idle server. Rule 8 in NOTES.md
  says that no one person's slow requests keep everyone else waiting. README.md says that it takes
  four such people.
- **What it did.** Both took 19 s, and came only as the first researcher's reports ended. It isn't
  the load: with three slow reports they took 0.03 s, and with four a list still took 0.1 s. Four
  plain reports of `?from=1900` held them up for 5 s.

### For the owner to decide

README.md or NOTES.md names each of these, so they aren't counted as bugs. Each was seen.

1. **A search by owner, or for sure owners, can miss a sure overlap.** Take A 1900-1960, possibly
   Kann 1910-1960 and C 1935-1950. The overlap of A and C is sure, but it's reported as Kann's and
   C's. So `not earlier_possibly and not later_possibly` finds nothing, nor does
   `earlier_owner = "a" and later_owner = "c"`, and the work isn't unaccounted for in 1933-45.
2. **A gap is flagged that an earlier owner's dates could explain.** A 1900 to "between 1905 and
   1960", B 1910-1925 and C 1950-1970 have a gap of 8,767 days ("Who let go last"). It's the same if
   B is only possible, though without B there's no gap.
3. **A report can't tell a mark from a name.** An unmarked "possibly Kann" and a marked "Kann" both
   read `possibly Kann`. Curators had to write the first until now.
4. **A possible owner, or an open transfer, hides a gap.** A 1900-1930, possibly Kann 1930-1950 and C
   from 1950 have no finding. A 1900 to "after 1915", B 1910-1920 and C from 1950 have no gap. Both
   works are on `/unaccounted` for all of 1933-45.
5. **An overlap of two possible owners is on both lists,** though the ticket has an overlap's days
   stay off `/unaccounted`. That seems the safer way.
6. **A correction takes no version, and clears a `made` that it leaves out.** So a curator who mends a
   title from an old copy wipes a colleague's `made`, with no warning.
7. **Four people's slow searches stop everyone's reads.** While four researchers each ran four
   searches for 20 dealers, reading one chain took 17 s.

Two more aren't written down. The filter `kind = "Gap"` finds nothing and gives no warning, though
`kind=GAP` gets 400. And a NUL in a source gets a 400 that doesn't name the holding.

### What was tried

All of it was on the built server, with Postgres.
- 1,500 drawn chains with marks and dates of making, from the year 1 to 9999, under three settings of
  circa years. Findings, unaccounted days and both reports were compared with a model written for
  this review. Findings were paged by every field, both ways, with ties and 500-character titles.
- Odd dates, mistyped and repeated fields, quotes, braces, line breaks and formulas in owners and
  sources, names in several scripts, and about 75 odd filters and query strings.
- A stranger, a researcher, another museum and the admin on a work, a museum and a saved search.
  Sessions after a new password and a removal. Repeats with an `Idempotency-Key`.
- Two edits and a removal at once, and three additions of one accession number at once.
- On 50,000 works: 600 writes queued behind a change of circa years, and `kill -9` during another.
  After the restart, the circa years, findings and unaccounted days were as before.

An upgrade from an older build wasn't tried.
