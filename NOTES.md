# Notes

README.md explains the words that are used here.

## Rules that must always hold

1. A date's range has every day that the curator's words allow, and no other.
2. No gap or overlap is reported that the uncertainty in the dates could explain. A finding holds
   whichever of the possible owners really had the work. A gap is never shorter than its reported
   length, and the dates allow it to be just that long.
3. A gap that neighbouring holdings prove, whichever possible owners are struck out, is reported. If
   two sure owners' own dates prove that both had the work at once, an overlap is reported that covers
   that time, and no possible owner hides it. Findings are in the chain's order, and a handover has
   one at most.
4. No day is passed as accounted for unless the records prove who had the work then, or that it
   wasn't yet made. An owner who is only possible proves nothing of that.
5. Unaccounted time is never itself flagged as a gap or an overlap, and `made` changes no finding.
6. No date in a saved chain has its latest day before the earliest day of the work's `made`.
7. Searches, lists and reports always agree with the chains, the dates of making and the circa years
   as they are now, even after an upgrade.
8. A search never silently ignores part of what was asked.
9. Wherever a holding's owner is shown, a reader can tell whether they're only possible.
10. Only a museum's curators change its records, and none overwrites or removes a chain that they
    haven't seen.
11. A saved search is seen only by the person who saved it. No reply tells anyone else of it.
12. No one person's slow requests, reports included, keep anyone else waiting, and nor do one
    museum's. Only a museum's own writes wait for each other. They run one at a time, so its other
    writes wait while its circa years change.
13. Nobody can keep their account or session from being ended.

## Other rules

### Dates

- A year has four digits, from 0001 to 9999, in the Gregorian calendar. `before`, `after`, `by` and
  `between` take days, months and years, but not `circa` or `unknown`.

### Gaps and overlaps

- A transfer on one day and an acquisition on the next are a gap, whose length is the difference
  between the two days. So "1939" followed by "1940" is a gap of 1 day, which `min_days=2` leaves out.
- **Who let go last.** An owner who provably overlaps a later holding may have kept the work for as
  long as their own dates allow, which shortens or removes any gap in that time. So 1900-1960,
  1910-1920 and 1950-1970 have no gap. If their transfer is as open as "after 1915", that's every
  later gap, until a curator settles the overlap. Any other owner is taken to have let go in their
  turn, as the chain says. So 1900 to "between 1905 and 1960", 1910-1925 and 1950-1970 have a gap of
  1925-1950, though the first owner's dates alone would let them cover it.
- **Which holdings a gap cites.** If several owners let go equally late, a gap cites the one just
  before it, or else the first of them in the chain. With marks, it cites the one that it would if
  none were marked, or else the nearest to the gap of those whose dates bound it.
- **An overlap's length** goes by its two holdings alone, even if the order of the others proves that
  it was longer. A holding's "latest possible start" is no later than its transfer, so one of
  "after 1905" to "1930" overlaps an earlier one that ended in 1950. If the later owner may have
  passed the work on the day they got it, `days` is 0, and both of the overlap's dates are the last
  day on which it can have begun.

### Chains and artworks

- A chain that's refused for its dates gets 400 for one fault, and the error names that holding. The
  chain is taken to end at the first holding that has a date before the work was made. A missing
  transfer comes first, then the first holding that no exact dates could fit, and last the date
  before the work was made.
- Circa years that would make a saved chain impossible, or put one of its dates before the work was
  made, get 409, which names the artwork. So does a correction of `made` that would.
- A holding's `possibly` can't be null. That gets 400, as a text or a number does.
- An accession number is saved without the spaces at its ends, which include tabs, line breaks and
  no-break spaces. It gets 409 if another of the museum's works has it, with or without such spaces.
  Case counts. If an older build saved two that differ only by those spaces, any correction of either
  gets 409 unless it gives that work a new number.

### Museums, accounts and sessions

- Museums' names are unique, and are compared exactly. A museum can't be removed.
- A curator who tries to change or remove another museum's records gets 404, and a researcher or the
  admin 403.
- Nobody signs up by themselves. The admin chooses an account's first password, and can't reset it.
- Removing an account deletes its saved searches. An admin can't remove their own.
- A session lasts 30 days, or 14 without use. A new password ends the account's other sessions.
- A session may try `PUT /password` eight times in five minutes, and then gets 429. So one session
  can't use up the tries that the account's others need to end it.
- When a session ends, a curator's write that's already running may still be saved, whole. Those
  that are waiting change nothing, and get 401 when their turn comes. One that has had its turn, but
  waits for another copy of the server, counts as running, unless the account was removed: it then
  gets 403.

### Waiting

- A person's reports run one at a time, and one that has begun keeps its turn until it ends, even if
  its client hangs up. Their other requests run four at a time, not counting those that wait for
  their museum (rule 12). The rest wait their turn, and get 503 if their time runs out. That's 30 s,
  or 5 minutes for a report and 10 for new circa years. Signing out, a new password and the removal
  of an account wait for no turn.

### Searches and reports

- A search's parameter with an empty value, as in `artist=`, asks for nothing, though the list of
  unaccounted works refuses even an empty `kind` or `filter`. One that's sent twice gets 400.
- If a search for unaccounted works lacks both `from` and `to`, the error names `from`.
- Searches ignore spaces at the ends of a saved name, and of `artist` and `title`. Those between a
  `filter`'s quotes count. Inside a name or those quotes, any run of spaces, tabs, line breaks and
  no-break spaces counts as one space. Names are shown as they were entered.
- A `filter` ignores the case of a `kind`, and gets 400 if it names `made`. No list can be sorted by
  `made` or by `stretches`.
- A new saved search gets a random id below 2^52. A person's are listed in order of `saved_at`.
  Someone else's gets 404, even with a parameter that it doesn't take.
- A report is in order of artwork and then of chain. In a report of findings, a holding's sources
  share a cell, one to a line. In a `chain` cell, a line break in an owner or a source becomes a
  space, so that each holding has one line.
- A cell begins with ' if a spreadsheet would run it, as with `=1+1`, or would convert its figures,
  as with `1940-05`. A date in words, such as `May 1940`, gets no ', so a spreadsheet may convert it.

### Sizes

- A name or a title has up to 500 characters, and a source 2,000. None of them can be blank. A
  holding has up to 100 sources, and a chain up to 500 holdings, in a request of up to 1 MiB.
- A person has up to 1,000 saved searches, and a `filter` up to 8,000 bytes. A report of over 64 MiB
  gets 422, and is never cut short.
