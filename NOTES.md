# Notes

## Open questions about the spec

1. Should a museum's other curators be able to write while its circa years are being changed? Rule 8
   says that nobody waits for another's slow request, but by rule 5 a chain has to be saved under the
   years that it will be read by. Rule 5 is kept, so those writes wait.

## Rules that must always hold

1. A date's range has every day that the curator's words allow, and no other.
2. No gap or overlap is reported that the uncertainty in the dates could explain. A finding holds
   whichever of the possible owners really had the work.
3. A gap is never shorter than its reported length, and the dates allow it to be just that long.
4. A gap that neighbouring holdings prove, whichever possible owners are struck out, is reported. If
   two sure owners' own dates prove that both had the work at once, an overlap is reported that covers
   that time, and no possible owner hides it. Findings are in the chain's order, and a handover has
   one at most.
5. Searches, lists and reports always agree with the chains, the dates of making and the circa years
   as they are now, even after an upgrade.
6. Only a museum's curators change its records, and none overwrites or removes a chain that they
   haven't seen.
7. A saved search is seen only by the person who saved it. No reply tells anyone else of it.
8. No one person's slow requests, reports included, keep anyone else waiting, and nor do one
   museum's. Only a museum's own writes wait for each other.
9. A search never silently ignores part of what was asked.
10. No day is passed as accounted for unless the records prove who had the work then, or that it
    wasn't yet made. An owner who is only possible proves nothing of that.
11. Unaccounted time is never itself flagged as a gap or an overlap, and `made` changes no finding.
12. No date in a saved chain has its latest day before the earliest day of the work's `made`.
13. Wherever a holding's owner is shown, a reader can tell whether they're only possible.
14. Nobody can keep their account or session from being ended.

## Other rules

- A year has four digits, from 0001 to 9999, in the Gregorian calendar. `before`, `after`, `by` and
  `between` take days, months and years, but not `circa` or `unknown`.
- "Before 1940" ends on 1939-12-31, "by 1940" ends on 1940-12-31, and "after 1940" begins on
  1941-01-01.
- A transfer on one day and an acquisition on the next are a gap, whose length is the difference
  between the two days. So "1939" followed by "1940" is a gap of 1 day, which `min_days=2` leaves out.
- **Who let go last.** An owner who provably overlaps a later holding may have kept the work for as
  long as their own dates allow, which shortens or removes any gap in that time. So 1900-1960,
  1910-1920 and 1950-1970 have no gap. If their transfer is as open as "after 1915", that's every
  later gap, until a curator settles the overlap. Any other owner is taken to have let go in their
  turn, as the chain says. So 1900 to "between 1905 and 1960", 1910-1925 and 1950-1970 have a gap of
  1925-1950, though the first owner's dates alone would let them cover it.
- An unmarked holding is compared with every earlier unmarked one, and not just its neighbour as in
  the spec. If several overlap it, the overlap with the most `days` is reported, and on a tie the one
  with the nearest.
- If several holdings' dates bound a gap alike, it cites the one that it would if none were marked, or
  else the nearest to the gap.
- **An overlap's length** goes by its two holdings alone, even if the order of the others proves that
  it was longer. A holding's "latest possible start" is no later than its transfer, so one of
  "after 1905" to "1930" overlaps an earlier one that ended in 1950.
- A chain that no exact dates could fit gets 400, with the holding at fault. So does one in which a
  holding other than the last has no transfer.
- A chain with a date before the work was made gets 400, with the first holding that has one. If the
  chain would also be refused for an earlier holding, that one is named.
- A holding's `possibly` can't be null. That gets 400, as a text or a number does.
- Circa years that would make a saved chain impossible, or put one of its dates before the work was
  made, get 409, which names the artwork. So does a correction of `made` that would.
- An artwork with no `made` is shown without that field. No list can be sorted by `made` or by
  `stretches`.
- The list of unaccounted works refuses `kind` and `filter` even if they're empty. If it lacks both
  `from` and `to`, the error names `from`.
- While a museum's circa years are being changed, its curators' other writes wait.
- A museum's writes run one at a time, and so do a person's reports. Their other requests run four at
  a time. The rest wait their turn, and get 503 if their time runs out. That's 30 s, or 5 minutes for
  a report and 10 for new circa years. Signing out, a new password and a removal wait for no turn.
- A report that has begun keeps its turn until it ends, even if its client hangs up.
- When a session ends, a curator's write that's already running may still be saved, whole. Those
  that are waiting change nothing, and get 401 when their turn comes. One that has had its turn, but
  waits for another copy of the server, counts as running, unless the account was removed: it then
  gets 403.
- An overlap's `days` is 0 if the later owner may have passed the work on the day they got it. Its
  two dates are then the last day on which it can have begun.
- There are many museums, each with its own circa years and its own curators. Whoever is signed in
  reads every museum's records.
- A curator who tries to change another museum's records gets 404, and a researcher or the admin 403.
  That's so of a removal whatever its `version`, and with none.
- Museums' names are unique, and are compared exactly. A museum can't be removed.
- An accession number is saved without the spaces at its ends, which include tabs, line breaks and
  no-break spaces. It gets 409 if another of the museum's works has it, with or without such spaces.
  Case counts.
- A work that was saved with such spaces keeps them until it's corrected. If two differ only by
  those, any correction of either gets 409 unless it gives that work a new number.
- Nobody signs up by themselves. The admin chooses an account's first password, and can't reset it.
- A new saved search gets a random id below 2^52. A person's are listed in order of `saved_at`.
- Removing an account deletes its saved searches. An admin can't remove their own.
- A session lasts 30 days, or 14 without use. A new password ends the account's other sessions.
- A session may try `PUT /password` eight times in five minutes, and then gets 429. That leaves the
  account's other sessions enough tries to end it.
- A search's parameter with an empty value, as in `artist=`, asks for nothing. One that's sent twice
  gets 400. Someone else's saved search gets 404, even with a parameter that it doesn't take.
- Searches ignore spaces at the ends of a saved name, and of `artist` and `title`. Those between a
  `filter`'s quotes count, and a run of them there counts as one.
- A report is in order of artwork and then of chain. A holding's sources share a cell, one to a line,
  and a cell that a spreadsheet would run or convert begins with '.
- In a report, an unmarked owner whose name begins with "possibly " is written as it is, and so reads
  as a marked one.
- In a report's `chain` cell, a line break in an owner or a source becomes a space, so that each
  holding has one line.
- A name or a title has up to 500 characters, and a source 2,000. A holding has up to 100 sources,
  and a chain up to 500 holdings, in a request of up to 1 MiB.
- A person has up to 1,000 saved searches, and a `filter` up to 8,000 bytes. A report of over 64 MiB
  gets 422, and is never cut short.
