# Reviews

## 2027-01-07, of 1761860

This looked where the review below didn't. It found one bug in removing accounts, and a small one in
reports. No wrong finding or lost data was seen. The bug of the review below is still open.

### Bug: a curator can keep the admin from removing their account

- **Input.** Use the default settings, and the collection of slow/collection.py, on which new circa
  years take about 20 s. A curator sends three of `PUT /museums/1/circa_years` at once. A second
  later, the admin sends `DELETE /accounts/:id` for that curator.
- **Right answer.** 204, and the curator's later requests get 401. README.md says that the admin
  removes accounts, and that's the only way to shut someone out, so it can't be up to that person.
  Removing an idle curator of the same museum took 0.03 s meanwhile.
- **What it did.** The admin waited 30 s and got 503 "it can't be done now". The account stayed, and
  the curator then removed an artwork. While the curator kept four such changes going, five removals
  in a row failed, over 150 s. One worked only after the curator had stopped.
- **The same wait stops the other ways to end a session.** While one session kept four changes going,
  `PUT /password` from another got 503 after 60 s, and the first token still worked. So whoever has
  stolen a curator's token can keep it. On 150,000 works it takes no ill will: during one change of
  53 s, both the removal and `DELETE /session` got 503.

### Small bug: a date in words isn't guarded from a spreadsheet

- **Input.** A work with the title `March 1918`, and a gap whose holdings have the sources `May 1940`
  and `1940-05`. Ask for `/findings/report.csv`.
- **Right answer.** All three cells begin with ', as NOTES.md says of any that a spreadsheet would
  convert. Excel in English reads each as a date.
- **What it did.** Only `'1940-05` did. `14 July` and `May 5` aren't guarded either. The cells were
  seen, but there was no spreadsheet here to open them in.

### For the owner to decide

These aren't counted as bugs. Each was seen.

1. **Both lists can pass a period in which the records prove two owners.** Take A 1900-1960, B "after
   1905" to "after 1950", and C 1930-1931. B is listed before C, so had the work by 1930, and in every
   history A and B both had it through 1931-50. For 1933-45, `/findings` and `/unaccounted` are both
   empty, though README.md calls those a full check. The one finding is an overlap of B and C, of 1
   day. That follows from going by two holdings' own dates, as README.md says it does.
2. **A report that's given up on goes on in Postgres, outside its person's four turns.** One researcher
   who dropped a slow report every 0.3 s had 61 statements running at once, though SQL_POOL is 16.
   Others still got replies in under a second, but a database that allows fewer connections than the
   100 here could run out. A dropped list stops at once.
3. **Spaces inside a name have to match.** `artist=van gogh` doesn't find a name that was pasted with
   two spaces between its words, nor does `title` find one with a line break there.

### What was tried

All of it was on the built server, with Postgres.
- Upgrades from five older builds, back to the first, each with 200 works and drawn chains, and through
  all five in turn. Two copies started at once. Lists and both reports matched the same records entered
  afresh. Sessions, saved searches and an `Idempotency-Key` carried over, and the old build then refused
  to start. `kill -9` during the update of 150,000 works, which the next start did in 131 s.
- Database connections cut during a report and a change of circa years. A dump and a restore. Another
  date style and time zone in Postgres. README.md's examples. A curator's name as ADMIN_NAME.
- Removals, new passwords and signing in and out beside waiting writes. Reports that are never read.
- The accented letters of Latin, Greek and Cyrillic. Filters that compare two fields, or have huge
  numbers. Sorts by `findings.days`, and one order's `after` in another. Saved searches at each limit,
  four at a time. Chains of 50,000 sources, and reports whose rows grow from tiny to 800 KB.

A session's end after 14 or 30 days wasn't tried.

## 2027-01-07, of 4bc3dc6

One bug was found. No wrong answer, lost data or way into another's records was.

### Bug: one person's slow reports keep everyone else's reports waiting

- **Input.** Use the default settings, and the collection of slow/collection.py with 0 circa years.
  Add a second, small museum. One researcher sends four of `GET /findings/report.csv?filter=F` at
  once. F looks for 100 dealers, as in `later_owner contains "dealer 0" or earlier_owner contains
  "dealer 0" or …`. A second later, another researcher asks for `/findings/report.csv?museum_id=2`,
  which has no rows, and for `/unaccounted/report.csv?from=1933&to=1945&museum_id=2`.
- **Right answer.** Those two come at once, as they do in 0.01 s on an idle server. Rule 8 in NOTES.md
  says that no one person's slow requests keep everyone else waiting. README.md says that it takes
  four such people.
- **What it did.** Both took 19 s, and came only as the first researcher's reports ended. It isn't
  the load: with three slow reports they took 0.03 s, and with four a list still took 0.1 s. Four
  plain reports of `?from=1900` held them up for 5 s.

### For the owner to decide

README.md or NOTES.md names each of these, so they aren't counted as bugs. Each was seen.

1. **A search by owner, or for sure owners, can miss a sure overlap.** Take A 1900-1960, possibly
   Kann 1910-1960 and C 1935-1950. The overlap of A and C is sure, but it's reported as Kann's and
   C's. So `not earlier_possibly and not later_possibly` finds nothing, nor does
   `earlier_owner = "a" and later_owner = "c"`, and the work isn't unaccounted for in 1933-45.
2. **A gap is flagged that an earlier owner's dates could explain.** A 1900 to "between 1905 and
   1960", B 1910-1925 and C 1950-1970 have a gap of 8,767 days ("Who let go last"). It's the same if
   B is only possible, though without B there's no gap.
3. **A report can't tell a mark from a name.** An unmarked "possibly Kann" and a marked "Kann" both
   read `possibly Kann`. Curators had to write the first until now.
4. **A possible owner, or an open transfer, hides a gap.** A 1900-1930, possibly Kann 1930-1950 and C
   from 1950 have no finding. A 1900 to "after 1915", B 1910-1920 and C from 1950 have no gap. Both
   works are on `/unaccounted` for all of 1933-45.
5. **An overlap of two possible owners is on both lists,** though the ticket has an overlap's days
   stay off `/unaccounted`. That seems the safer way.
6. **A correction takes no version, and clears a `made` that it leaves out.** So a curator who mends a
   title from an old copy wipes a colleague's `made`, with no warning.
7. **Four people's slow searches stop everyone's reads.** While four researchers each ran four
   searches for 20 dealers, reading one chain took 17 s.

Two more aren't written down. The filter `kind = "Gap"` finds nothing and gives no warning, though
`kind=GAP` gets 400. And a NUL in a source gets a 400 that doesn't name the holding.

### What was tried

All of it was on the built server, with Postgres.
- 1,500 drawn chains with marks and dates of making, from the year 1 to 9999, under three settings of
  circa years. Findings, unaccounted days and both reports were compared with a model written for
  this review. Findings were paged by every field, both ways, with ties and 500-character titles.
- Odd dates, mistyped and repeated fields, quotes, braces, line breaks and formulas in owners and
  sources, names in several scripts, and about 75 odd filters and query strings.
- A stranger, a researcher, another museum and the admin on a work, a museum and a saved search.
  Sessions after a new password and a removal. Repeats with an `Idempotency-Key`.
- Two edits and a removal at once, and three additions of one accession number at once.
- On 50,000 works: 600 writes queued behind a change of circa years, and `kill -9` during another.
  After the restart, the circa years, findings and unaccounted days were as before.

An upgrade from an older build wasn't tried.
