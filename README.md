# Provenance Gap Finder

An HTTP service on Postgres. Curators record who owned each artwork, with dates as vague as their
sources, and researchers search for the gaps and overlaps that those dates prove.

## Running it

Build it with `stet build`, and give it a database (Postgres 14 or later) and a first admin:

    DATABASE_URL=postgres://localhost/provenance ADMIN_NAME=admin ADMIN_PASSWORD='a long secret' tmp/main

It listens on 127.0.0.1:8080, unless HOST and PORT say otherwise. In another shell:

    api() { curl -s "127.0.0.1:8080$1" -H "Authorization: Bearer $TOKEN" "${@:2}"; echo; }
    sign_in() { TOKEN=$(curl -s 127.0.0.1:8080/session --json "$1" | sed 's/.*"token":"\([^"]*\)".*/\1/'); }

    sign_in '{"name": "admin", "password": "a long secret"}'
    api /museums --json '{"name": "Belvedere", "circa_years": 5}'
    api /accounts --json '{"name": "cora", "password": "her first password", "museum_id": 1}'

    sign_in '{"name": "cora", "password": "her first password"}'
    api /artworks --json '{"accession_number": "B.1", "title": "Birches", "artist": "Gustav Klimt"}'
    api /artworks/1/chain -X PUT --json '{"version": 0, "holdings": [
      {"owner": "A. Bloch", "acquired": "1907", "transferred": "circa 1933", "sources": ["Family letters"]},
      {"owner": "Belvedere", "acquired": "after 1940", "sources": ["Accession book, p. 12"]}]}'

    ID=$(api /searches --json '{"name": "War", "search": {"artist": "klimt", "from": "1933", "to": "1945", "min_days": 365}}' |
      sed 's/.*"id":\([0-9]*\).*/\1/')
    api /searches/$ID/report.csv

The report has one gap, of at least 732 days, from 1938-12-31 to 1941-01-01.

## Dates

| Written | Earliest day | Latest day |
|-|-|-|
| `1940-05-14` | 1940-05-14 | 1940-05-14 |
| `1940-05` | 1940-05-01 | 1940-05-31 |
| `1940` | 1940-01-01 | 1940-12-31 |
| `circa 1940`, if the museum's circa years are 5 | 1935-01-01 | 1945-12-31 |
| `before 1940` | 0001-01-01 | 1939-12-31 |
| `after 1940-05` | 1940-06-01 | 9999-12-31 |
| `between 1938 and 1940-05` | 1938-01-01 | 1940-05-31 |

A chain lists its holdings in the order that they were acquired. The last may leave out
`transferred`, which means that its owner still has the work.

A *finding* is a gap or an overlap. It has `starts_on`, `ends_on`, and `days`, which is the least
that it can have lasted. `earlier` and `later` are the holdings that prove it, counted from 0.

## Routes

Everyone who is signed in can read and search every museum's records. An account with a `museum_id`
is a curator's, and can also change that museum's. Errors are JSON, as in `{"error": "…"}`.

| Route | Who | What it does |
|-|-|-|
| `POST /session` | anyone | Takes `name` and `password`, and returns a bearer `token` |
| `DELETE /session` | signed in | Signs out |
| `PUT /password` | signed in | Takes `old_password` and `new_password`, and returns a new `token` |
| `POST /accounts`, `GET /accounts`, `DELETE /accounts/:id` | admin | Adds, lists and removes accounts |
| `POST /museums` | admin | Adds a museum |
| `GET /museums` | signed in | Lists the museums |
| `PUT /museums/:id/circa_years` | curator | Takes `circa_years`, and works out the museum's findings again |
| `POST /artworks`, `PUT /artworks/:id`, `DELETE /artworks/:id` | curator | Adds, corrects and removes an artwork |
| `GET /artworks/:id` | signed in | Shows an artwork |
| `GET /artworks/:id/chain` | signed in | Shows its `version`, `holdings`, `ranges` and `findings` |
| `PUT /artworks/:id/chain` | curator | Replaces the `holdings`. It's 409 unless `version` is the current one |
| `GET /findings`, `GET /artworks`, `GET /findings/report.csv` | signed in | Runs the search in the query string |
| `POST /searches`, `GET /searches` | signed in | Saves a `name` and a `search`, and lists your own |
| `GET`, `PUT` and `DELETE /searches/:id` | its owner | Shows, changes and deletes one |
| `GET /searches/:id/findings`, `…/artworks`, `…/report.csv` | its owner | Runs it on the records as they are now |
| `GET /healthz` | anyone | Says whether the server is ready |

A search has any of these, and all that it has must match:

| Field | Matches |
|-|-|
| `artist`, `title` | Any part of it, ignoring case and accents |
| `museum_id` | That museum's works |
| `kind` | `gap` or `overlap` |
| `from`, `to` | A finding that touches this period. Each is a day, a month or a year |
| `min_days`, `max_days` | A finding's `days` |
| `filter` | A condition on any of a finding's fields, as in `later_owner contains "gurlitt" or days > 3650` |

A search for artworks that has any of the last four rows lists those with a finding that matches.
A list has up to 100 `items`, or its `limit`. Pass its `next` as `after` for the following page. A
search's results also take a `sort`, as in `sort=-days,artist`.

## What's proved, and what's tested

Proved, for every date and every chain:
- A date's range has exactly the days that its wording allows, from the year 1 to 9999.
- Whatever the exact dates were, nobody in the chain held the work during a gap, so the gap lasted
  at least its `days`. That takes the chain's word that owners acquired the work in the order
  listed, and that earlier owners let go in their turn, unless the dates show that they didn't.
- Whatever the exact dates were, an overlap's later owner acquired the work while the earlier still
  had it, and they both had it for at least its `days`. That too takes the listed order as true.
- Neighbours have an overlap just when the later one surely began before the earlier one ended.
- Neighbours have a gap only if the earlier one surely ended before the later one began. Then they
  do have one, from that latest end to that earliest start, unless the chain is impossible or a
  holding further back surely overlaps the earlier one (NOTES.md, question 3).
- A chain counts as impossible just when some holding surely began after it ended, or surely began
  or ended before one that's listed earlier began.

Only tested:
- Reading a date from its text, and printing it.
- That the dates really allow a gap to be as short as its `days`. A model tries every exact history
  of small chains.
- All that's between the reasoning and the caller: saving chains and findings, keeping them in step
  with the circa years, searches, reports, signing in and who may do what. That includes curators
  who write at the same time, and the largest chain and report.

slow/collection.py times a museum of 50,000 works with ten holdings each. On four cores a search
took up to a second, a report of 250,000 gaps 2 seconds, and a change of circa years up to 13.
