# Provenance Gap Finder

An HTTP service on Postgres. Curators record who owned each artwork, with dates as vague as their
sources. Researchers search for the gaps and overlaps that those dates prove, and list the works
that have no sure owner for some of a period.

## Running it

Build it with `stet build`, and give it a database (Postgres 14 or later) and a first admin:

    DATABASE_URL=postgres://localhost/provenance ADMIN_NAME=admin ADMIN_PASSWORD='a long secret' tmp/main

It listens on 127.0.0.1:8080, unless HOST and PORT say otherwise. In another shell:

    api() { curl -s "127.0.0.1:8080$1" -H "Authorization: Bearer $TOKEN" "${@:2}"; echo; }
    sign_in() { TOKEN=$(curl -s 127.0.0.1:8080/session --json "$1" | sed 's/.*"token":"\([^"]*\)".*/\1/'); }

    sign_in '{"name": "admin", "password": "a long secret"}'
    api /museums --json '{"name": "Belvedere", "circa_years": 5}'
    api /accounts --json '{"name": "cora", "password": "her first password", "museum_id": 1}'

    sign_in '{"name": "cora", "password": "her first password"}'
    api /artworks --json '{"accession_number": "B.1", "title": "Birches", "artist": "Gustav Klimt"}'
    api /artworks/1/chain -X PUT --json '{"version": 0, "holdings": [
      {"owner": "A. Bloch", "acquired": "1907", "transferred": "circa 1933", "sources": ["Family letters"]},
      {"owner": "Belvedere", "acquired": "after 1940", "sources": ["Accession book, p. 12"]}]}'

    ID=$(api /searches --json '{"name": "War", "search": {"artist": "klimt", "from": "1933", "to": "1945", "min_days": 365}}' |
      sed 's/.*"id":\([0-9]*\).*/\1/')
    api /searches/$ID/report.csv

The report has one gap, of at least 732 days, from 1938-12-31 to 1941-01-01.

To upgrade, stop the old build first. If the new one works out findings or unaccounted days, or
compares names, differently, it brings the saved records up to date before it listens. To tell
whether it compares names differently, every start reads them all.

## Which works have no sure owner for some of 1933-45?

    api /artworks --json '{"accession_number": "B.2", "title": "Poppies", "artist": "Gustav Klimt", "made": "1907"}'
    api /artworks/2/chain -X PUT --json '{"version": 0, "holdings": [{"owner": "Belvedere", "acquired": "1955"}]}'

    api '/unaccounted?from=1933&to=1945&sort=-days'
    api '/unaccounted/report.csv?from=1933&to=1945'

Both works are listed for all 4,748 days, though Poppies has no gap, and Birches one of 732.

A *gap* is a time when the records prove that nobody in the chain had the work, so vaguer dates make
it shorter. A day is *unaccounted* when they don't prove that anybody did, so vaguer dates make more
of those. So does a chain that begins late, ends early or was never entered. Every gap is
unaccounted time, but unaccounted time is never itself a finding.

A holding accounts for each day from the latest day of its acquisition up to, but not including, the
earliest day of its transfer, by its own two dates alone. A present owner's accounts for every day
from then on, and a possible owner's for none. Any other day is unaccounted, unless it's before the
earliest day of `made`.

**A full check of a period takes both lists,** `/unaccounted` and `/findings`. An overlap's days
aren't unaccounted if a holding accounts for them, so only `/findings` shows that the records name
two owners at once.

An item has the artwork's fields, its `stretches` and their total `days`. A stretch is an unbroken
run of unaccounted days, cut to the period, from its `first_day` to its `last_day`, both included.
The report has a row for each work, in order of id. Its `chain` cell has a line for every holding,
as in `A. Bloch, 1907 to circa 1933 [Family letters]`.

## An owner who is only possible

    api /artworks/2/chain -X PUT --json '{"version": 1, "holdings": [
      {"owner": "Alphonse Kann", "possibly": true, "acquired": "1930", "transferred": "1950"},
      {"owner": "Belvedere", "acquired": "1955"}]}'

`"possibly": true` means that a source suggests this owner, but doesn't establish that they ever had
the work. Leaving it out means false, whatever the name begins with. Saving the chain again sets or
clears the mark, and a chain shows it only on the holdings that have it.

- A marked holding accounts for no day, so Poppies is still listed for all of 1933-45.
- Its dates are checked like any other's, but it's never part of an overlap. So **a possible owner
  during a sure owner's time is on neither list.** Only the chain shows them.
- A gap has only the days that are in a gap whichever possible owners are struck out: none, some or
  all. So it needs a sure owner somewhere on each side, and Poppies has no gap. It cites the holdings
  whose dates bound it, which may be marked.
- An item of `/findings` has `earlier_possibly` and `later_possibly`, for a `filter` such as
  `later_possibly = true`. `earlier_owner` and `later_owner` are the plain names, and filters and
  sorts go by those.
- Both reports write the owner as `possibly Alphonse Kann`.

## Dates

| Written | Earliest day | Latest day |
|-|-|-|
| `1940-05-14` | 1940-05-14 | 1940-05-14 |
| `1940-05` | 1940-05-01 | 1940-05-31 |
| `1940` | 1940-01-01 | 1940-12-31 |
| `circa 1940`, if the museum's circa years are 5 | 1935-01-01 | 1945-12-31 |
| `before 1940` | 0001-01-01 | 1939-12-31 |
| `after 1940-05` | 1940-06-01 | 9999-12-31 |
| `by 1940` | 0001-01-01 | 1940-12-31 |
| `between 1938 and 1940-05` | 1938-01-01 | 1940-05-31 |
| `unknown` | 0001-01-01 | 9999-12-31 |

A chain lists its holdings in the order that they were acquired. The last may leave out
`transferred`, which means that its owner still has the work. One that was transferred `unknown`
has left that owner.

An artwork's `made` is written in the same ways. Nobody can have acquired or transferred a work
before it was made, so a change is refused if it would put the latest day of any of a chain's dates
before the earliest day of `made`. A chain gets 400, and a correction or new circa years 409.

A *finding* is a gap or an overlap. It has `starts_on`, `ends_on`, and `days`, which is the least
that it can have lasted. `earlier` and `later` are the holdings that prove it, counted from 0.

## Routes

Everyone who is signed in can read and search every museum's records. An account with a `museum_id`
is a curator's, and can also change that museum's. Errors are JSON, as in `{"error": "…"}`.

| Route | Who | What it does |
|-|-|-|
| `POST /session` | anyone | Takes `name` and `password`, and returns a bearer `token` |
| `DELETE /session` | signed in | Signs out |
| `PUT /password` | signed in | Takes `old_password` and `new_password`, and returns a new `token` |
| `POST /accounts`, `GET /accounts`, `DELETE /accounts/:id` | admin | Adds, lists and removes accounts |
| `POST /museums` | admin | Adds a museum |
| `GET /museums` | signed in | Lists the museums |
| `PUT /museums/:id/circa_years` | curator | Takes `circa_years`, and works out the museum's findings and unaccounted days again |
| `POST /artworks`, `PUT /artworks/:id` | curator | Adds and corrects an artwork, which may have `made`. A correction that leaves that out clears it |
| `DELETE /artworks/:id?version=N` | curator | Removes it. It's 409 unless N is its chain's current `version`, and 400 without a number |
| `GET /artworks/:id` | signed in | Shows an artwork |
| `GET /artworks/:id/chain` | signed in | Shows its `version`, `holdings`, `ranges` and `findings` |
| `PUT /artworks/:id/chain` | curator | Replaces the `holdings`. It's 409 unless `version` is the current one |
| `GET /findings`, `GET /artworks`, `GET /findings/report.csv` | signed in | Runs the search in the query string |
| `GET /unaccounted`, `GET /unaccounted/report.csv` | signed in | Lists the works that have unaccounted days in the search's period |
| `POST /searches`, `GET /searches` | signed in | Saves a `name` and a `search`, and lists your own |
| `GET`, `PUT` and `DELETE /searches/:id` | its owner | Shows, changes and deletes one |
| `GET /searches/:id/findings`, `…/artworks`, `…/report.csv`, `…/unaccounted`, `…/unaccounted/report.csv` | its owner | Runs it on the records as they are now |
| `GET /healthz` | anyone | Says whether the server is ready |

A search has any of these, and all that it has must match:

| Field | Matches |
|-|-|
| `artist`, `title` | Any part of it, ignoring case and accents |
| `museum_id` | That museum's works |
| `kind` | `gap` or `overlap` |
| `from`, `to` | A finding that touches this period. Each is a day, a month or a year |
| `min_days`, `max_days` | A finding's `days` |
| `filter` | A condition on any of a finding's fields, as in `later_owner contains "gurlitt" or days > 3650` |

A search for artworks that has any of the last four rows lists those with a finding that matches.
A list has up to 100 `items`, or its `limit`. Pass its `next` as `after` for the following page. A
search's results also take a `sort`, as in `sort=-days,artist`. A `filter` and a `sort` ignore case
and accents in artists, titles and owners. Inside those names, whether saved or asked for, any run of
spaces, tabs, line breaks and no-break spaces counts as one space. Names are shown as they were entered.
A `filter` also ignores the case of a `kind`, and gets 400 if it names `made`.

A search for unaccounted works needs both `from` and `to`, and can't have a `kind` or a `filter`,
even if it's a saved one. Its `min_days` and `max_days` go by a work's total, and so does `sort=days`.

Any other parameter gets 400, with its name in the error. A report takes no `sort`, `limit` or
`after`, and the routes that run a saved search take none of a search's fields.

## What's proved, and what's tested

### Dates and findings

These are proved for every date and every chain, from the dates as they were read to the ranges and
findings that a chain shows. Lists and reports read saved copies, which is only tested.

A *history* is any exact dates that the records allow, with the owners acquiring the work in the
order listed, and a present owner keeping it to the end of 9999. It has every holding, even that of
an owner who is only possible. *Surely* means by two holdings' own dates, and leaves out whatever
more the order of the others may prove.
- A date's range has exactly the days that its wording allows, from the year 1 to 9999.
- A chain is refused as impossible just when no history fits it. It's also refused if a holding
  other than the last has no transfer.
- A chain is refused if one of its dates is wholly before the earliest day of `made`. That never
  refuses one with a history in which the work was made before anyone acquired it.
- In a chain that has no mark and isn't refused, there's a gap before a holding just when the
  previous one surely ended before it began. If an owner further back surely overlaps a later
  holding, they too must surely have let go by then. The gap runs from the latest of those ends to
  the holding's earliest start, and in some history it lasted exactly its `days`. Where there's no
  gap, some history has one of those owners keep the work until it began.
- In one that has marks, a day is in a gap just when that rule puts it in one whichever possible
  owners are struck out. The dates of the two holdings that a gap cites bound it, and do so by that
  rule for some way of striking out. Which holdings it cites on a tie is only tested.
- Nobody in the chain held the work during a gap, so it lasted at least its `days`. That's so in
  every history in which the other owners further back had each let go when the next one acquired it
  (NOTES.md, "Who let go last").
- A holding has an overlap just when it's unmarked, and surely began before some earlier unmarked one
  ended. It runs from the last day on which the holding can have begun. If there are several, only
  the longest is reported, and on a tie the nearest. Those two holdings overlap for just as long
  whichever possible owners are struck out.
- In every history, an overlap's later owner acquired the work while the earlier still had it, and
  they both had it for at least its `days`. Their own two holdings allow it to be exactly that long.
- If any two unmarked owners surely both had the work for a time, a reported overlap covers all of
  that time. It names the later of the two, but may name a third unmarked one in place of the earlier.
- A chain's findings are in its order, and no two have the same `later`.

### Unaccounted days

These are proved for every chain and date of making, of the stretches that are worked out for the
whole calendar. Saving those and cutting them to a period are only tested.
- They have exactly the unaccounted days. They're in order, with at least a day between any two.
- On any other day, either the work can't yet have been made, or in every history it was with an
  owner who isn't marked `possibly`. Any two histories agree on such an owner.
- The same days are unaccounted if the possible owners are struck out of the chain.
- In a chain that isn't refused, each day of a gap is in a stretch, from its `starts_on` to the day
  before its `ends_on`.

### Saving, and who may do what

These are proved of the calls that the code makes, or checked by the compiler, for every route. A
proof can't see what a SQL statement does, so each stops where a statement is sent.
- Short of removing the artwork, no route but `PUT /artworks/:id/chain` can change its holdings, and
  only if the curator sent the version that it has just read. It inserts the chain that was sent,
  and that chain's findings by the circa years that it read for the museum. Once a curator's request
  has been read, it refuses only a missing artwork, a stale version or a bad chain, unless a
  statement fails, as one does for text with a NUL.
- `DELETE /artworks/:id` only sends its `delete` if the curator sent the version that it has just read.
- Apart from the admin's route for adding museums, only `PUT /museums/:id/circa_years` can change
  one. It then works out and inserts the findings of each artwork that its query lists, by the circa
  years that it reads back, and doesn't succeed if one of those chains is impossible.
- Findings can only be inserted by saving a chain, by new circa years, or as the server starts.
- Saving a chain checks it against the `made` that was read, and sends its unaccounted days to be
  saved. A correction, an addition that has `made`, and new circa years each work out the days of
  the works that their query lists, and don't succeed if one was held before it was made.
  Picking out each work's holdings for that is only tested.
- `GET /artworks/:id/chain` shows the holdings that it read, with their marks, ranges and findings.
- A museum's rows are only opened for writing for a curator who was let in during that request, and
  took that museum's lock. The exceptions are the admin's route for adding museums, and the first
  start after an upgrade, which takes the lock too.
- Saved searches are only opened as the signed-in caller's own, apart from the library's check that
  an id still exists.

### Only tested

- Reading a date from its text, and printing it, which is also how it's saved.
- Every SQL statement. That includes the conditions that keep a curator to their museum and a person
  to their searches, raising a chain's version, and deleting old findings.
- That searches, saved searches, unaccounted works and reports agree with the chains and the dates
  of making, and that `made` changes no finding. They're compared with a plain model after each of
  40 drawn additions, edits, removals and changes of circa years, in many runs. The rest of a
  `filter`, sorting, paging, a search in a query string, and which holding a refusal names have only
  examples.
- That a possible owner is shown as one in a chain's JSON, in findings and in both reports. The same
  model's chains have drawn marks.
- That each parameter of a search takes effect or is refused. All ten routes are sent each one, as
  it's spelled or with a drawn slip.
- That names are found whatever their case, accents and spacing. Drawn ones are tried in every field.
- That no addition or correction gives a work another's accession number. Drawn numbers and spaces
  are compared with a model.
- That the first start after an upgrade brings what's saved up to date. It mends the keys that names
  are compared by with no migration. Nothing catches a change to the reasoning that lacks one.
- That curators who write at the same time are kept apart, in a few orders of each race. Between two
  copies of the server that's the lock's job, which is only tried beside one that's starting.
- That one museum's waiting writes, or one person's slow searches and reports, don't hold up others.
  Four such people at once still can, unless SQL_POOL is raised from 16. Reports get a quarter of
  that, so with under 8, one person's hold up the others'.
- That a removal, signing out and a new password each end a session at once, beside each kind of slow
  write, search and report, or after it has used up its guesses at the password. Its waiting writes
  then change nothing.
- That no route lets another museum, a researcher or the admin change a museum's artworks and
  chains. The test finds each route by itself.
- That no reply tells anyone else of a saved search. A scene is played with it and without it, and
  others have to get the same replies. That doesn't compare how long they take.
- Signing in, accounts, and the largest chain and report.

The reasoning is also compared with a model that tries every history, on chains of up to six
holdings, and with one that strikes out possible owners in every way, on chains of up to seven. At run
time, Postgres checks that a saved finding's `days` fits its dates and that its holdings exist.

slow/collection.py times a museum of 50,000 works with ten holdings each. On four cores a search
took up to 1.5 seconds, a page of unaccounted works under 1, a report of 250,000 gaps or of every
work 5, and a change of circa years up to 25. A start that had to bring the records up to date took
about a minute, and any other half a second.
