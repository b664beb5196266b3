# Provenance Gap Finder

This service helps restitution researchers find artworks whose ownership can't be accounted for.
Museum curators record who owned each work, with dates as vague as their sources, such as "circa
1933" or "after 1940". The service works out what those dates prove, and researchers search the
results and export them with their sources. It's an HTTP API that keeps its data in Postgres.

## The words that it uses

- A **holding** is one owner's time with a work. It has the owner's name, the dates on which they
  acquired and transferred it, and the sources that say so.
- A work's **chain** is its holdings, in the order that they were acquired.
- A curator **marks** a holding as `possibly` if a source suggests that owner, but doesn't establish
  that they ever had the work. Such an owner is a **possible** one, and any other is **sure**.
- A museum's **circa years** say how far "circa" reaches on each side of a year in its records.
- A **gap** is a time when the records prove that nobody in the chain had the work, and an
  **overlap** is one when they prove that two owners had it at once. Either is a **finding**. Vaguer
  dates make a finding shorter, or remove it.
- A day is **unaccounted** if the records don't prove that anybody had the work then. Vaguer dates
  make more of those days, and so does a chain that begins late, ends early or was never entered.
  Every gap is unaccounted time, but unaccounted time is never itself a finding.

## Trying it

You need Stet, Postgres 14 or later, and curl 7.82 or later. This builds the server, and starts it
on a new database for development, with a first admin:

    stet build
    ADMIN_NAME=admin ADMIN_PASSWORD='a long secret' kit/bin/with-database tmp/main

It listens on 127.0.0.1:8080. In another bash shell, have the admin add a museum and a curator:

    api() { curl -s "127.0.0.1:8080$1" -H "Authorization: Bearer $TOKEN" "${@:2}"; echo; }
    sign_in() { TOKEN=$(curl -s 127.0.0.1:8080/session --json "$1" | sed 's/.*"token":"\([^"]*\)".*/\1/'); }

    sign_in '{"name": "admin", "password": "a long secret"}'
    api /museums --json '{"name": "Belvedere", "circa_years": 5}'
    api /accounts --json '{"name": "cora", "password": "her first password", "museum_id": 1}'

The curator then records two works and their chains. The first owner of Poppies is only possible.

    sign_in '{"name": "cora", "password": "her first password"}'
    api /artworks --json '{"accession_number": "B.1", "title": "Birches", "artist": "Gustav Klimt"}'
    api /artworks/1/chain -X PUT --json '{"version": 0, "holdings": [
      {"owner": "A. Bloch", "acquired": "1907", "transferred": "circa 1933", "sources": ["Family letters"]},
      {"owner": "Belvedere", "acquired": "after 1940", "sources": ["Accession book, p. 12"]}]}'

    api /artworks --json '{"accession_number": "B.2", "title": "Poppies", "artist": "Gustav Klimt", "made": "1907"}'
    api /artworks/2/chain -X PUT --json '{"version": 0, "holdings": [
      {"owner": "Alphonse Kann", "possibly": true, "acquired": "1930", "transferred": "1950"},
      {"owner": "Belvedere", "acquired": "1955"}]}'

Anyone who is signed in can now ask two questions about 1933-45: what do the records prove, and
what do they leave open?

    api '/findings?from=1933&to=1945'
    api '/unaccounted?from=1933&to=1945'

The first list has one gap, in the chain of Birches. Bloch had let go by 1938-12-31, and the
Belvedere can't have had it before 1941-01-01, so the gap lasted at least 732 days. The second list
has both works for all 4,748 days, since neither has a sure owner on any of them.

You can also save a search, and export either list as CSV, with the sources:

    ID=$(api /searches --json '{"name": "War", "search": {"artist": "klimt", "from": "1933", "to": "1945", "min_days": 365}}' |
      sed 's/.*"id":\([0-9]*\).*/\1/')
    api /searches/$ID/report.csv
    api /searches/$ID/unaccounted/report.csv

To use a database of your own, set DATABASE_URL, as in `postgres://localhost/provenance`, and run
`tmp/main` by itself. HOST and PORT say where it listens. To upgrade, stop the old build first. The
new one brings the saved records up to date, if they need it, before it listens.

## How it reads the records

### Dates

Each date stands for a range of days.

| Written | Earliest day | Latest day |
|-|-|-|
| `1940-05-14` | 1940-05-14 | 1940-05-14 |
| `1940-05` | 1940-05-01 | 1940-05-31 |
| `1940` | 1940-01-01 | 1940-12-31 |
| `circa 1940`, if the museum's circa years are 5 | 1935-01-01 | 1945-12-31 |
| `before 1940` | 0001-01-01 | 1939-12-31 |
| `after 1940-05` | 1940-06-01 | 9999-12-31 |
| `by 1940` | 0001-01-01 | 1940-12-31 |
| `between 1938 and 1940-05` | 1938-01-01 | 1940-05-31 |
| `unknown` | 0001-01-01 | 9999-12-31 |

The last holding of a chain may leave out `transferred`, which means that its owner still has the
work. One that was transferred `unknown` has left that owner. A chain that no exact dates could fit
is refused.

An artwork may have a `made` date, which is written in the same ways, and is shown only if it has
one. A change is refused if it would have the work acquired or transferred before it can have been
made.

### Findings

There's a gap if one holding must have ended before the next can have begun. There's an overlap if a
holding must have begun before an earlier one can have ended, whether or not they're neighbours. A
finding has `starts_on`, `ends_on`, and `days`, which is the least that it can have lasted. Its
`earlier` and `later` are the two holdings that prove it, counted from 0.

### Unaccounted days

A holding accounts for each day from the latest day of its acquisition up to, but not including, the
earliest day of its transfer, by its own two dates alone. A present owner's accounts for every day
from then on, and a possible owner's for none. Any other day is unaccounted, unless it's before the
earliest day of `made`.

Each item of `/unaccounted` has the artwork's fields, its `stretches` and their total `days`. A
stretch is an unbroken run of unaccounted days, cut to the period, from its `first_day` to its
`last_day`, both included. The report has a row for each work, and its `chain` cell has a line for
every holding, as in `A. Bloch, 1907 to circa 1933 [Family letters]`.

Read both lists when you check a period. An overlap's days aren't unaccounted if a holding accounts
for them, so only `/findings` shows that the records name two owners at once.

### Possible owners

A holding is marked by `"possibly": true`, and never by its owner's name. Saving the chain again
sets or clears the mark, and a chain shows it only on the holdings that have it. Both reports write
such an owner as `possibly Alphonse Kann`.

A marked holding's dates are checked like any other's, but it's never part of an overlap. A gap has
only the days that are in a gap whichever possible owners are struck out: none, some or all. So a
gap needs a sure owner somewhere on each side, which is why Poppies has none in 1950-55. It cites
the holdings whose dates bound it, which may be marked.

## Routes

Everyone who is signed in can read and search every museum's records. An account with a `museum_id`
is a curator's, and can also change that museum's. Errors are JSON, as in `{"error": "…"}`.

| Route | Who | What it does |
|-|-|-|
| `POST /session` | anyone | Takes `name` and `password`, and returns a bearer `token` |
| `DELETE /session` | signed in | Signs out |
| `PUT /password` | signed in | Takes `old_password` and `new_password`, and returns a new `token` |
| `POST /accounts`, `GET /accounts`, `DELETE /accounts/:id` | admin | Adds, lists and removes accounts |
| `POST /museums` | admin | Adds a museum |
| `GET /museums` | signed in | Lists the museums |
| `PUT /museums/:id/circa_years` | curator | Takes `circa_years`, and works out the museum's findings and unaccounted days again |
| `POST /artworks`, `PUT /artworks/:id` | curator | Adds and corrects an artwork, which may have `made`. A correction that leaves that out clears it |
| `DELETE /artworks/:id?version=N` | curator | Removes it. It's 409 unless N is its chain's current `version`, and 400 without a number |
| `GET /artworks/:id` | signed in | Shows an artwork |
| `GET /artworks/:id/chain` | signed in | Shows its `version`, `holdings`, `ranges` and `findings` |
| `PUT /artworks/:id/chain` | curator | Replaces the `holdings`. It's 409 unless `version` is the current one |
| `GET /findings`, `GET /artworks`, `GET /findings/report.csv` | signed in | Runs the search in the query string |
| `GET /unaccounted`, `GET /unaccounted/report.csv` | signed in | Lists the works that have unaccounted days in the search's period |
| `POST /searches`, `GET /searches` | signed in | Saves a `name` and a `search`, and lists your own |
| `GET`, `PUT` and `DELETE /searches/:id` | its owner | Shows, changes and deletes one |
| `GET /searches/:id/findings`, `…/artworks`, `…/report.csv`, `…/unaccounted`, `…/unaccounted/report.csv` | its owner | Runs it on the records as they are now |
| `GET /healthz` | anyone | Says whether the server is ready |

### Searches

A search has any of these fields, and all that it has must match.

| Field | Matches |
|-|-|
| `artist`, `title` | Any part of it, ignoring case and accents |
| `museum_id` | That museum's works |
| `kind` | `gap` or `overlap` |
| `from`, `to` | A finding that touches this period. Each is a day, a month or a year |
| `min_days`, `max_days` | A finding's `days` |
| `filter` | A condition on any of a finding's fields, as in `later_owner contains "gurlitt" or days > 3650` |

A search for artworks that has any of the last four rows lists those with a finding that matches.
A listed finding has its owners' plain names in `earlier_owner` and `later_owner`, and their marks
in `earlier_possibly` and `later_possibly`.

A list has up to 100 `items`, or its `limit`. Pass its `next` as `after` for the following page. A
search's results also take a `sort`, as in `sort=-days,artist`. A `filter` and a `sort` ignore case
and accents in artists, titles and owners.

A search for unaccounted works needs both `from` and `to`, and can't have a `kind` or a `filter`,
even if it's a saved one. Its `min_days` and `max_days` go by a work's total, and so does `sort=days`.

Any other parameter gets 400, with its name in the error. A report takes no `sort`, `limit` or
`after`, and the routes that run a saved search take none of a search's fields.

NOTES.md has the finer rules, and the limits on sizes and waiting.

## Known limits

- **The two lists together can miss two owners at once.** An overlap goes by two holdings' own dates,
  and not by what the order of the chain adds. Take A, 1900 to 1960; B, "after 1905" to "after
  1950"; and C, 1930 to 1931. B is listed before C, so A and B both had the work through 1933-45.
  Only the order proves that, and both lists pass that period.
- A possible owner during a sure owner's time is on neither list. Only the chain shows them.
- In a report, a sure owner whose name begins with "possibly " reads as a marked one.
- A correction of an artwork takes no version, so it can overwrite a colleague's correction.
- A NUL character in a source gets a 400 that doesn't name the holding.
- Two stolen sessions can use up an account's tries at a new password, so that its owner can't end
  them that way. The admin can still remove the account.
- Four people who all send slow requests can hold up the others, unless SQL_POOL, the number of
  database connections, is raised from 16. Reports get a quarter of those, so with under 8, one
  person's reports hold up the others'.

## What's proved, and what's only tested

The reasoning about dates is proved for every chain. So is much of what the code asks the database
to save, and for whom. What the SQL then does is only tested, and that includes every search and
report. `stet prove` checks the proofs, and `stet test --scripts` runs the tests.

### Proved: dates and findings

These are proved for every date and every chain, from the dates as they were read to the ranges and
findings that a chain shows. Lists and reports read saved copies, which is only tested.

A *history* is any exact dates that the records allow, with the owners acquiring the work in the
order listed, and a present owner keeping it to the end of 9999. It has every holding, even that of
an owner who is only possible. *Surely* means by two holdings' own dates, and leaves out whatever
more the order of the others may prove.
- A date's range has exactly the days that its wording allows, from the year 1 to 9999.
- A chain is refused as impossible just when no history fits it. It's also refused if a holding
  other than the last has no transfer.
- A chain is refused if one of its dates is wholly before the earliest day of `made`. That never
  refuses one with a history in which the work was made before anyone acquired it.
- In a chain that has no mark and isn't refused, there's a gap before a holding just when the
  previous one surely ended before it began. If an owner further back surely overlaps a later
  holding, they too must surely have let go by then. The gap runs from the latest of those ends to
  the holding's earliest start, and in some history it lasted exactly its `days`. Where there's no
  gap, some history has one of those owners keep the work until it began.
- In a chain that has marks, a day is in a gap just when that rule puts it in one whichever possible
  owners are struck out. The dates of the two holdings that a gap cites bound it, and do so by that
  rule for some way of striking out. Which holdings it cites on a tie is only tested.
- Nobody in the chain held the work during a gap, so it lasted at least its `days`. That's so in
  every history in which the other owners further back had each let go when the next one acquired it
  (NOTES.md, "Who let go last").
- A holding has an overlap just when it's unmarked, and surely began before some earlier unmarked one
  ended. It runs from the last day on which the holding can have begun. If there are several, only
  the longest is reported, and on a tie the nearest. Those two holdings overlap for just as long
  whichever possible owners are struck out.
- In every history, an overlap's later owner acquired the work while the earlier still had it, and
  they both had it for at least its `days`. Their own two holdings allow it to be exactly that long.
- If any two unmarked owners surely both had the work for a time, a reported overlap covers all of
  that time. It names the later of the two, but may name a third unmarked one in place of the earlier.
- A chain's findings are in its order, and no two have the same `later`.

### Proved: unaccounted days

These are proved for every chain and date of making, of the stretches that are worked out for the
whole calendar. Saving those and cutting them to a period are only tested.
- The stretches have exactly the unaccounted days. They're in order, with at least a day between
  any two.
- On any other day, either the work can't yet have been made, or in every history it was with an
  owner who isn't marked `possibly`. Any two histories agree on such an owner.
- The same days are unaccounted if the possible owners are struck out of the chain.
- In a chain that isn't refused, each day of a gap is in a stretch, from its `starts_on` to the day
  before its `ends_on`.

### Proved: saving, and who may do what

These are proved of the calls that the code makes, or checked by the compiler, for every route. A
proof can't see what a SQL statement does, so each stops where a statement is sent.
- Short of removing the artwork, no route but `PUT /artworks/:id/chain` can change its holdings, and
  only if the curator sent the version that it has just read. It inserts the chain that was sent,
  and that chain's findings by the circa years that it read for the museum. Once a curator's request
  has been read, it refuses only a missing artwork, a stale version or a bad chain, unless a
  statement fails, as one does for text with a NUL.
- `DELETE /artworks/:id` only sends its `delete` if the curator sent the version that it has just read.
- Apart from the admin's route for adding museums, only `PUT /museums/:id/circa_years` can change
  a museum. It then works out and inserts the findings of each artwork that its queries list, by the
  circa years that it reads back, and doesn't succeed if one of those chains is impossible.
- Findings can only be inserted by saving a chain, by new circa years, or as the server starts.
- Saving a chain checks it against the `made` that was read, and sends its unaccounted days to be
  saved. A correction, an addition that has `made`, and new circa years each work out the days of
  the works that their query lists, each from its own holdings, and don't succeed if one was held
  before it was made.
- `GET /artworks/:id/chain` shows the holdings that it read, with their marks, ranges and findings.
- A museum's rows are only opened for writing for a curator who was let in during that request, and
  took that museum's lock. The exceptions are the admin's route for adding museums, and the first
  start after an upgrade, which takes the lock too.
- Saved searches are only opened as the signed-in caller's own, apart from the library's check that
  an id still exists.

### Only tested

A *model* here is a slow, plain version of the rules that shares no code with the service.

- A date is read from its text, and printed, correctly. That's also how it's saved.
- Each SQL statement does what it should. That includes keeping a curator to their museum and a
  person to their searches, raising a chain's version, and deleting old findings.
- Searches, saved searches, unaccounted works and reports agree with the chains and the dates of
  making, a possible owner is shown as one, and `made` changes no finding. They're compared with a
  model after each of 40 random additions, edits, removals and changes of circa years, in many runs.
  The rest of a `filter`, sorting, paging, a search in a query string, and which fault and holding a
  refusal names have only examples.
- Each parameter of a search takes effect or is refused. All ten routes are sent each one, as it's
  spelled or with a random slip.
- Names are found whatever their case, accents and spacing. Random ones are tried in every field.
- No addition or correction gives a work another's accession number. Random numbers and spaces are
  compared with a model.
- The first start after an upgrade brings what's saved up to date. Every start notices a change to
  how names are compared, but a change to the reasoning needs a migration, and nothing catches one
  that lacks it.
- Curators who write at the same time are kept apart, in a few orders of each race. Between two
  copies of the server that's a lock's job, which is only tried beside a copy that's starting.
- One museum's waiting writes, or one person's slow searches and reports, don't hold up others.
- The removal of an account, signing out and a new password each end a session at once, beside each
  kind of slow write, search and report, or after it has used up its guesses at the password. Its
  waiting writes then change nothing.
- No route lets another museum, a researcher or the admin change a museum's artworks and chains. The
  test finds each route by itself.
- No reply tells anyone else of a saved search. A test runs with the search and without it, and
  others have to get the same replies. It doesn't compare how long they take.
- Signing in, accounts, and the largest chain and report are tested by examples.

The reasoning is also compared with a model that tries every history, on chains of up to six
holdings, and with one that strikes out possible owners in every way, on chains of up to seven. At run
time, Postgres checks that a saved finding's `days` fits its dates and that its holdings exist.

## How fast it is

slow/collection.py times a museum of 50,000 works with ten holdings each. On four cores a search
took up to 1.5 seconds, a page of unaccounted works under 1, a report of 250,000 gaps or of every
work 5, and a change of circa years up to 25. A start that had to bring the records up to date took
about a minute, and any other half a second.

## Finding your way in the code

Begin with src/fuzzy.stet, which turns a date into a range of days, and src/reasoning.stet, which
finds the gaps and overlaps. src/holdings.stet joins those two, and works out the unaccounted days.
src/chains.stet saves the results, and src/search.stet and src/reports.stet read them. The tests of
the whole server are in src/scenes/, with a file for each subject. AGENTS.md has the conventions for
changing the code.
