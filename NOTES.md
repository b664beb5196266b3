# Notes

## Open questions about the spec

1. **Is a transfer on one day and an acquisition on the next a gap?** The spec says "strictly
   before", so it is, and its length is the difference between the two days. So "1939" followed by
   "1940" is a gap of 1 day. A search with `min_days=2` leaves those out.
2. **Does "before 1940" allow a day in 1940?** We read it as plain English, so it ends on
   1939-12-31, and "after 1940" begins on 1941-01-01. A source's "by 1940" is "before 1941".
3. **What if the spec's rule finds a gap while an earlier owner may still have had the work?** With
   holdings of 1900-1960, 1910-1920 and 1950-1970, the rule alone gives a gap of 1920-1950, which
   isn't "a period when nobody can have held" it. So an earlier holding that provably overlaps the
   one before a gap shortens the gap, or removes it. Any other earlier holding is taken to have ended
   in its turn, as the chain says, even if its transfer is as open as "after 1900".
4. **Can holdings that aren't neighbours overlap?** The spec speaks only of "the next holding", so
   only neighbours are reported.
5. **One museum or many?** Many, each with its own circa years and its own curators. Whoever is
   signed in reads every museum's records, since a researcher's work crosses collections.

## Rules that must always hold

1. A date's range has every day that the curator's words allow, and no other.
2. No gap or overlap is reported that the uncertainty in the dates could explain.
3. A gap is never shorter than its reported length, and the dates allow it to be just that long.
4. A gap or an overlap that the records prove is reported.
5. Searches and reports always agree with the chains and the circa years as they are now.
6. Only a museum's curators change its records, and none overwrites a chain that they haven't seen.
7. A saved search is seen only by the person who saved it.
