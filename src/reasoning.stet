// What a chain of holdings proves. This works on ranges of days alone, in the chain's order.
//
// Two things can be in doubt, and each has its own words:
// - The dates. A *history* is exact dates that *fit* the ranges. What *must* be so follows from
//   the holdings' own ranges, and what *may* be so is allowed by them.
// - Whether an owner had the work at all. Such a holding is *marked* `possibly`. A *reading* is the
//   chain with none, some or all of its marked holdings struck out.
//
// At a handover, the *giver* lets the work go, and the *taker* acquires it.
import json { Json }
import sql { Row }
import time { DayNumber }
import ./fuzzy { Range }

// When one holding may have begun and ended. If `possibly`, its owner may never have had the work.
pub data Tenure { acquired: Range, transferred: Range, possibly: Bool = false }

// A holding can't begin after it ends, so "after 1905" with a transfer in 1930 began by 1930.
fn Tenure.latest_start(self) -> DayNumber { min(@acquired.latest, @transferred.latest) }

fn dates_prove_overlap(earlier: Tenure, later: Tenure) -> Bool {
  later.latest_start() < earlier.transferred.earliest
}

// ## Chains that can't be true

// The position of the holding at fault.
pub type Contradiction = ends_before_it_begins(Size) | out_of_order(Size)

// Anything would follow from a chain that no history fits, so nothing should be found from one.
pub fn contradiction(chain: [Tenure]) -> Contradiction? {
  claim (result is none) == every later in 0..chain.size {
    every earlier in 0..=later {
      chain[earlier].acquired.earliest <= chain[later].acquired.latest
        and chain[earlier].acquired.earliest <= chain[later].transferred.latest
    }
  }

  var not_before = Int.min_value()  // The earliest that the holdings so far can all have begun.
  for at, tenure in chain {
    invariant every earlier in 0..at { chain[earlier].acquired.earliest <= not_before }
    invariant not_before == Int.min_value()
      or any earlier in 0..at { chain[earlier].acquired.earliest == not_before }

    if tenure.transferred.latest < tenure.acquired.earliest { return :ends_before_it_begins(at) }
    if tenure.latest_start() < not_before { return :out_of_order(at) }
    not_before = max(not_before, tenure.acquired.earliest)
  }

  none
}

// ## Findings

pub type Kind = gap | overlap
pub Kind is Json
pub Kind is Row

// `earlier` and `later` are the positions of the two holdings whose dates prove it.
pub data Finding { kind: Kind, earlier: Size, later: Size, from: DayNumber, to: DayNumber }
  where from <= to

// The least that it can have lasted.
pub fn Finding.days(self) -> Int { @to - @from }

pub fn findings(chain: [Tenure]) -> List<Finding> {
  // Nothing is added to what's found at each handover, and nothing is dropped.
  claim every found in result {
    1 <= found.later < chain.size and at_handover(chain, found.later) == found
  }

  claim every later in 1..chain.size {
    if at_handover(chain, later) is some(found) { result.has(found) }
  }

  // They're in the chain's order, and no handover has two.
  claim every second in 0..result.size {
    every first in 0..second { result[first].later < result[second].later }
  }

  var all = List<Finding>()
  for later in 1..chain.size {
    if at_handover(chain, later) is some(found) { all.push(found) }
  }

  all
}

// Returns what's proved about the handover to the holding at `later`.
fn at_handover(chain: [Tenure], later: Size) -> Finding? {
  require 1 <= later < chain.size

  longest_overlap(chain, later) else gap_before(chain, later)
}

// ## Overlaps

// All of a holding's overlaps with earlier ones begin on the same day, so the longest covers the
// rest. On a tie it cites the nearest holding.
fn longest_overlap(chain: [Tenure], later: Size) -> Finding? {
  require later < chain.size

  claim is_longest_overlap(result, chain, later, later)

  taker = chain[later]
  from = taker.latest_start()
  var longest: Finding? = none
  for earlier in 0..later {
    // It's the one to report of the holdings so far.
    invariant is_longest_overlap(longest, chain, earlier, later)

    if chain[earlier].possibly or taker.possibly { continue }
    if not dates_prove_overlap(chain[earlier], taker) { continue }

    // If the taker may have passed it on at once, no whole day of the overlap is certain.
    to = max(from, min(chain[earlier].transferred.earliest, taker.transferred.earliest))
    if longest is some(found) and found.to > to { continue }
    longest = Finding { kind: :overlap, earlier, later, from, to }
  }

  longest
}

// ## Gaps

// Returns the gap that the holding at `later` ends. It has only the days that are in a gap in every
// reading. So there's one if all three of these hold:
// 1. Of those who may have taken the work from some giver, `later` can have acquired it first.
// 2. Someone had the work before it in every reading. Of those who may have been the last,
//    `earlier` can have let go latest.
// 3. That day is before the first on which `later` can have acquired it.
//
// With no marks, the giver is the holding just before `later`. With no overlaps either, that's also
// `earlier`, as in SPEC.md.
fn gap_before(chain: [Tenure], later: Size) -> Finding? {
  require later < chain.size

  giver = try giver_of_gap_ended_by(chain, later)
  earlier = try last_to_let_go_in_any_reading(chain, giver)
  (from, to) = (chain[earlier].transferred.latest, chain[later].acquired.earliest)
  if from < to { Finding { kind: :gap, earlier, later, from, to } } else { none }
}

// Anyone after a giver, up to the next unmarked owner, may have been the taker. The first of them
// who can have acquired the work ends the gap, so this is none if that's never the one at `later`.
fn giver_of_gap_ended_by(chain: [Tenure], later: Size) -> Size? {
  require later < chain.size

  claim if result is some(giver) { ends_gap_after(chain, giver, later) }
  claim every giver in 0..later {
    if ends_gap_after(chain, giver, later) { result == giver }
  }

  start = chain[later].acquired.earliest
  var unmarked = later
  while chain[unmarked].possibly {
    unmarked += 1
    if unmarked == chain.size or chain[unmarked].acquired.earliest < start { return none }
  }

  for giver in reverse 0..later {
    if not chain[giver].possibly or chain[giver].acquired.earliest <= start { return giver }
  }

  none
}

// If `giver` is struck out, anyone back to the last unmarked owner may take their place. It's none
// if there's no such owner. On a tie it cites whoever let go last ignoring marks, or else the
// nearest.
fn last_to_let_go_in_any_reading(chain: [Tenure], giver: Size) -> Size? {
  require giver < chain.size

  claim if result is some(last) {
    (may_be_last_before(chain, last, giver + 1) or are_marked(chain, last + 1, giver + 1))
      and let_go_back_to_unmarked(chain, giver + 1, chain[last].transferred.latest)
  }

  claim every day: Int {
    if let_go_back_to_unmarked(chain, giver + 1, day) {
      result is some(last) and chain[last].transferred.latest <= day
    }
  }

  claim if not chain[giver].possibly { result == last_to_let_go_ignoring_marks(chain, giver) }

  var last = last_to_let_go_ignoring_marks(chain, giver)
  spec usual = last
  for at in reverse 0..giver + 1 {
    invariant chain[usual].transferred.latest <= chain[last].transferred.latest
    invariant every other in at..=giver {
      chain[other].transferred.latest <= chain[last].transferred.latest
    }

    if chain[at].transferred.latest > chain[last].transferred.latest { last = at }
    if not chain[at].possibly { return last }
  }

  none
}

// That's normally the giver. But an owner who must still have had the work when a later one
// acquired it didn't let go in their turn, and may have kept it for as long as their own dates
// allow.
fn last_to_let_go_ignoring_marks(chain: [Tenure], giver: Size) -> Size {
  require giver < chain.size

  claim may_be_last_before(chain, result, giver + 1)
  claim every owner in 0..=giver {
    if may_be_last_before(chain, owner, giver + 1) {
      chain[owner].transferred.latest <= chain[result].transferred.latest
    }
  }

  var last = giver
  var first_begun = giver  // Of the holdings after `at`, the one whose latest start is earliest.
  for at in reverse 0..giver {
    invariant at <= first_begun <= giver and every after in at..=giver {
      chain[first_begun].latest_start() <= chain[after].latest_start()
    }

    // On a tie it cites the giver, or else the first in the chain.
    end = chain[at].transferred.latest
    if dates_prove_overlap(chain[at], chain[first_begun])
        and end > chain[giver].transferred.latest
        and end >= chain[last].transferred.latest {
      last = at
    }

    if chain[at].latest_start() < chain[first_begun].latest_start() { first_begun = at }
  }

  last
}

// ## The spec's rules

pub proof fn gaps_follow_the_spec(chain: [Tenure], later: Size) {
  require 1 <= later < chain.size and has_no_mark(chain)

  spec end = chain[later - 1].transferred.latest
  spec start = chain[later].acquired.earliest

  claim if at_handover(chain, later) is some(found) and found.kind is :gap {
    end < start
      and found.earlier < later
      and found.days() == start - chain[found.earlier].transferred.latest
  }

  // The rule is all there is to it, unless two of the holdings before the gap overlap.
  claim if end < start and contradiction(chain) is none and every second in 0..later {
    every first in 0..second { not must_overlap(chain[first], chain[second]) }
  } {
    at_handover(chain, later) is some(found)
      and found.kind is :gap
      and found.from == end
      and found.to == start
  }

  // If any do, there's still a gap just when they must all have ended before `start` too.
  claim if contradiction(chain) is none {
    (at_handover(chain, later) is some(found) and found.kind is :gap) == every owner in 0..later {
      if may_be_last_before(chain, owner, later) { chain[owner].transferred.latest < start }
    }
  }

  // It runs from the latest of those ends, and cites the holding that has it.
  claim if at_handover(chain, later) is some(found) and found.kind is :gap {
    may_be_last_before(chain, found.earlier, later)
      and found.from == chain[found.earlier].transferred.latest
      and found.to == start
      and every owner in 0..later {
        if may_be_last_before(chain, owner, later) { chain[owner].transferred.latest <= found.from }
      }
  }
}

spec fn has_no_mark(chain: [Tenure]) -> Bool {
  every tenure in chain { not tenure.possibly }
}

// The owners who may have been the last to let go before `later` (NOTES.md, "Who let go last").
spec fn may_be_last_before(chain: [Tenure], owner: Int, later: Int) -> Bool {
  0 <= owner < later <= chain.size
    and (owner == later - 1
      or any after in owner + 1..later { must_overlap(chain[owner], chain[after]) })
}

spec fn must_overlap(earlier: Tenure, later: Tenure) -> Bool {
  later.acquired.latest < earlier.transferred.earliest
    or later.transferred.latest < earlier.transferred.earliest
}

pub proof fn overlaps_follow_the_spec(chain: [Tenure], later: Size) {
  require 1 <= later < chain.size

  claim if at_handover(chain, later) is some(found) and found.kind is :overlap {
    is_longest_overlap(found, chain, later, later)
  } else {
    is_longest_overlap(none, chain, later, later)
  }
}

// What's to be reported of the overlaps between the first `count` holdings and the one at `later`.
spec fn is_longest_overlap(reported: Finding?, chain: [Tenure], count: Int, later: Int) -> Bool {
  require 0 <= count <= later < chain.size

  taker = chain[later]
  found = reported
    else return every other in 0..count { not is_unmarked_overlap(chain[other], taker) }

  // It runs from the last day on which it can have begun to the first on which it can have ended.
  // No other is longer, and none that's nearer is as long.
  found.kind is :overlap
    and found.earlier < count
    and found.later == later
    and is_unmarked_overlap(chain[found.earlier], taker)
    and found.from == min(taker.acquired.latest, taker.transferred.latest)
    and found.days() == overlap_days(chain[found.earlier], taker)
    and every other in 0..count {
      if is_unmarked_overlap(chain[other], taker) {
        days = overlap_days(chain[other], taker)
        days < found.days() or (days == found.days() and other <= found.earlier)
      }
    }
}

spec fn overlap_days(earlier: Tenure, later: Tenure) -> Int {
  end = min(earlier.transferred.earliest, later.transferred.earliest)
  max(0, end - min(later.acquired.latest, later.transferred.latest))
}

spec fn is_unmarked_overlap(earlier: Tenure, later: Tenure) -> Bool {
  not earlier.possibly and not later.possibly and must_overlap(earlier, later)
}

// ## No false flags
// These are about what really happened: any exact dates that agree with the records.

pub data Held { start: Int, end: Int }

pub spec fn fits(history: [Held], chain: [Tenure]) -> Bool {
  history.size == chain.size and every at in 0..chain.size {
    chain[at].acquired.earliest <= history[at].start <= chain[at].acquired.latest
      and chain[at].transferred.earliest <= history[at].end <= chain[at].transferred.latest
      and history[at].start <= history[at].end
      and every before in 0..at { history[before].start <= history[at].start }
  }
}

pub proof fn nobody_held_it_in_a_gap(chain: [Tenure], history: [Held], later: Size, owner: Size) {
  require 1 <= later < chain.size and owner < chain.size and fits(history, chain)

  // The chain says that each owner let go by the time the next one acquired the work. We believe it
  // unless their dates prove that they still had it when someone after them did.
  require if owner < later - 1
      and every after in owner + 1..chain.size { not must_overlap(chain[owner], chain[after]) } {
    history[owner].end <= history[owner + 1].start
  }

  // A gap may cite a holding beyond the marked owners who follow it.
  spec is_before = owner < later
    and not (are_marked(chain, owner, later)
      and chain[later].acquired.earliest <= chain[owner].acquired.earliest)

  claim if at_handover(chain, later) is some(found) and found.kind is :gap {
    if is_before { history[owner].end <= found.from } else { found.to <= history[owner].start }
  }

  claim if at_handover(chain, later) is some(found) and found.kind is :gap and is_before {
    history[later].start - history[owner].end >= found.days()
  }
}

// This needs no belief about turns, and holds even of a chain that no history fits. Each holding
// before the one that ends a gap may have ended by its start, or is marked and must have begun
// after it.
pub proof fn earlier_holdings_leave_room_for_a_gap(chain: [Tenure], later: Size, owner: Size) {
  require 1 <= later < chain.size and owner < later

  claim if at_handover(chain, later) is some(found) and found.kind is :gap {
    chain[owner].transferred.earliest <= found.from
      or (are_marked(chain, owner, later) and found.to <= chain[owner].acquired.earliest)
  }
}

// This covers the holdings after the gap too, but needs a chain that can be true, and says less of
// each: only that it may have ended before the gap or begun after it.
// `holdings.a_gap_is_unaccounted` rests on it.
pub proof fn no_holding_accounts_for_a_gap(chain: [Tenure], found: Finding) {
  claim if contradiction(chain) is none and findings(chain).has(found) and found.kind is :gap {
    (any tenure in chain { tenure.transferred.latest == found.from }) and every tenure in chain {
      tenure.transferred.earliest <= found.from or found.to <= tenure.acquired.latest
    }
  }
}

pub proof fn both_held_it_in_an_overlap(chain: [Tenure], history: [Held], later: Size) {
  require 1 <= later < chain.size and fits(history, chain)

  claim if at_handover(chain, later) is some(found) and found.kind is :overlap {
    found.earlier < later
      and history[found.earlier].start <= history[later].start < history[found.earlier].end
      and history[later].start <= found.from
      and (found.days() == 0 or found.to <= min(history[found.earlier].end, history[later].end))
  }

  claim if at_handover(chain, later) is some(found) and found.kind is :overlap {
    min(history[found.earlier].end, history[later].end) - history[later].start >= found.days()
  }
}

// ## No overlap is missed

spec fn is_unmarked_and_covers(tenure: Tenure, from: Int, to: Int) -> Bool {
  not tenure.possibly and tenure.acquired.latest <= from < to <= tenure.transferred.earliest
}

// Whichever two unmarked owners must both have had the work for a time, a reported overlap covers
// that time.
pub proof fn no_overlap_is_missed(chain: [Tenure], one: Size, other: Size, from: Int, to: Int) {
  require one < other < chain.size
  require is_unmarked_and_covers(chain[one], from, to)
    and is_unmarked_and_covers(chain[other], from, to)

  claim any found in findings(chain) {
    found.kind is :overlap and found.later == other and found.from <= from and to <= found.to
  }
}

// ## Nothing is understated
// Each of these gives a history that agrees with the records, so no more could have been reported.

// The earliest that the holding at `at` can have begun, given those before it.
spec fn earliest_start(chain: [Tenure], at: Int) -> Int {
  require 0 <= at < chain.size
  decreases at

  claim every before in 0..=at { chain[before].acquired.earliest <= result }
  claim any before in 0..=at { chain[before].acquired.earliest == result }

  if at == 0 { return chain[0].acquired.earliest }
  max(earliest_start(chain, at - 1), chain[at].acquired.earliest)
}

// Everyone had the work for as long as they can have.
spec fn fullest_history(chain: [Tenure]) -> [Held] {
  range_list(0, chain.size)
    .map(at => Held { start: earliest_start(chain, at), end: chain[at].transferred.latest })
}

pub proof fn impossible_means_no_history_fits(chain: [Tenure], history: [Held]) {
  claim if contradiction(chain) is none { fits(fullest_history(chain), chain) }
  claim if fits(history, chain) { contradiction(chain) is none }
}

pub proof fn no_gap_is_missed(chain: [Tenure], later: Size) {
  require 1 <= later < chain.size and contradiction(chain) is none and has_no_mark(chain)

  spec history = fullest_history(chain)

  claim if not (at_handover(chain, later) is some(found) and found.kind is :gap) {
    any owner in 0..later {
      may_be_last_before(chain, owner, later) and history[later].start <= history[owner].end
    }
  }
}

// Like `fullest_history`, but the owners before a gap let go in their turn wherever their dates
// allow it.
spec fn history_in_turn(chain: [Tenure], later: Int) -> [Held] {
  require 1 <= later < chain.size

  giver = chain[later - 1]
  turn = min(giver.acquired.latest, giver.transferred.latest)
  range_list(0, chain.size).map(at => Held {
    start: if at == later - 1 { turn } else { earliest_start(chain, at) },
    end: if at < later and not may_be_last_before(chain, at, later) {
      min(chain[at].transferred.latest, turn)
    } else {
      chain[at].transferred.latest
    },
  })
}

pub proof fn a_gap_can_be_that_short(chain: [Tenure], later: Size) {
  require 1 <= later < chain.size and contradiction(chain) is none and has_no_mark(chain)

  spec history = history_in_turn(chain, later)

  claim if at_handover(chain, later) is some(found) and found.kind is :gap {
    fits(history, chain)
      and (every owner in 0..later {
        may_be_last_before(chain, owner, later) or history[owner].end <= history[later - 1].start
      })
      and history[later].start - history[found.earlier].end == found.days()
  }
}

// This goes by the two holdings' own dates, as the overlap does (NOTES.md, "An overlap's length").
pub proof fn an_overlap_can_be_that_short(chain: [Tenure], earlier: Size, later: Size) {
  require earlier < later < chain.size and contradiction(chain) is none

  spec holder = chain[earlier]
  spec taker = chain[later]
  spec start = min(taker.acquired.latest, taker.transferred.latest)
  spec first = Held {
    start: holder.acquired.earliest,
    end: max(holder.acquired.earliest, holder.transferred.earliest),
  }

  spec second = Held { start, end: max(start, taker.transferred.earliest) }

  claim fits([first, second], [holder, taker])
  claim if at_handover(chain, later) is some(found) and found.kind is :overlap {
    if found.earlier == earlier { min(first.end, second.end) - second.start == found.days() }
  } else {
    holder.possibly or taker.possibly or first.end <= second.start
  }
}

// ## Whichever marked owners had the work

// `real` is what's left when none, some or all of the marked owners are struck out, and the rest
// lose their marks. `places` has the position in `chain` of each of its holdings.
spec fn is_reading(real: [Tenure], places: [Size], chain: [Tenure]) -> Bool {
  real.size == places.size
    and has_no_mark(real)
    and (every place in 0..chain.size { chain[place].possibly or places.has(place) })
    and every at, place in places {
      place < chain.size
        and real[at].acquired == chain[place].acquired
        and real[at].transferred == chain[place].transferred
        and every before in 0..at { places[before] < place }
    }
}

pub proof fn an_overlap_is_in_every_reading(
  chain: [Tenure],
  real: [Tenure],
  places: [Size],
  found: Finding,
) {
  require is_reading(real, places, chain)
  require findings(chain).has(found) and found.kind is :overlap

  claim places.find(found.earlier) is some(one)
    and places.find(found.later) is some(other)
    and one < other
    and must_overlap(real[one], real[other])
    and overlap_days(real[one], real[other]) == found.days()
}

spec fn are_marked(chain: [Tenure], start: Int, end: Int) -> Bool {
  0 <= start <= end <= chain.size and every at in start..end { chain[at].possibly }
}

// If every owner had the work, those before `taker` had all let go of it by this day.
spec fn all_let_go_by(chain: [Tenure], taker: Int, day: Int) -> Bool {
  1 <= taker <= chain.size and every owner in 0..taker {
    if may_be_last_before(chain, owner, taker) { chain[owner].transferred.latest <= day }
  }
}

// So had everyone back to an unmarked owner.
spec fn let_go_back_to_unmarked(chain: [Tenure], taker: Int, day: Int) -> Bool {
  all_let_go_by(chain, taker, day) and any unmarked in 0..taker {
    not chain[unmarked].possibly
      and every at in unmarked..taker { chain[at].transferred.latest <= day }
  }
}

// Nobody from `taker` up to an unmarked owner can have acquired the work before this day.
spec fn not_taken_up_to_unmarked(chain: [Tenure], taker: Int, day: Int) -> Bool {
  0 <= taker and any unmarked in taker..chain.size {
    not chain[unmarked].possibly
      and every at in taker..=unmarked { day <= chain[at].acquired.earliest }
  }
}

// Of the holdings after `giver` up to an unmarked one, `later` can have begun first, and on a tie
// it's the nearest.
spec fn ends_gap_after(chain: [Tenure], giver: Int, later: Int) -> Bool {
  if not (0 <= giver < later < chain.size) { return false }

  start = chain[later].acquired.earliest
  (not chain[giver].possibly or chain[giver].acquired.earliest <= start)
    and not_taken_up_to_unmarked(chain, later, start)
    and every at in giver + 1..later { chain[at].possibly and start < chain[at].acquired.earliest }
}

pub proof fn a_gap_is_in_every_reading(
  chain: [Tenure],
  real: [Tenure],
  places: [Size],
  found: Finding,
) {
  require contradiction(chain) is none and is_reading(real, places, chain)
  require findings(chain).has(found) and found.kind is :gap

  claim any gap in findings(real) {
    gap.kind is :gap and gap.from <= found.from and found.to <= gap.to
  }

  giver = giver_of_gap_ended_by(chain, found.later) else return
  a_reading_keeps_the_gap(chain, real, places, giver, found.from, found.to)
}

proof fn a_reading_keeps_the_gap(
  chain: [Tenure],
  real: [Tenure],
  places: [Size],
  giver: Size,
  from: Int,
  to: Int,
) {
  require contradiction(chain) is none and is_reading(real, places, chain) and from < to
  require let_go_back_to_unmarked(chain, giver + 1, from)
    and not_taken_up_to_unmarked(chain, giver + 1, to)

  claim any gap in findings(real) { gap.kind is :gap and gap.from <= from and to <= gap.to }

  // The gap is before the first owner after the giver who isn't struck out.
  taker = places.find_where(place => place > giver) else return
  prove all_let_go_by(real, taker, from)
  gaps_follow_the_spec(real, taker)
}

// This takes every owner to have had the work, as `gaps_follow_the_spec` does.
spec fn has_gap_on(chain: [Tenure], day: Int) -> Bool {
  any taker in 1..chain.size {
    all_let_go_by(chain, taker, day) and day < chain[taker].acquired.earliest
  }
}

spec fn without(chain: [Tenure], start: Int, end: Int) -> [Tenure] {
  require 0 <= start <= end <= chain.size

  chain[..start] + chain[end..]
}

// With one run of marked owners struck out, or none, the two holdings that a gap cites bound it
// by the usual rule. So `a_gap_can_be_that_short` applies to that reading.
pub proof fn some_reading_has_no_longer_gap(chain: [Tenure], found: Finding) {
  require findings(chain).has(found) and found.kind is :gap

  claim found.from == chain[found.earlier].transferred.latest
    and found.to == chain[found.later].acquired.earliest
    and any start in 0..=found.later {
      are_marked(chain, start, found.later) and may_be_last_before(chain, found.earlier, start)
    }
}

// A day that's in a gap in every reading is reported. It's even enough to try those that strike out
// one run of marked owners, or none.
pub proof fn no_day_of_every_reading_is_missed(chain: [Tenure], taker: Size, day: Int) {
  require contradiction(chain) is none and taker < chain.size
  require all_let_go_by(chain, taker, day) and day < chain[taker].acquired.earliest
  require every start in 0..=chain.size {
    every end in start..=chain.size {
      if are_marked(chain, start, end) { has_gap_on(without(chain, start, end), day) }
    }
  }

  claim any gap in findings(chain) { gap.kind is :gap and gap.from <= day < gap.to }

  prove every at in 0..taker { chain[at].acquired.earliest <= day }
  prove every at in taker..chain.size { day < chain[at].transferred.latest }

  // Striking out the marked owners on either side of the gap shows that the next is clear of it.
  prove every start in 0..=taker {
    if are_marked(chain, start, taker) { start > 0 and chain[start - 1].transferred.latest <= day }
  }

  prove every end in taker..=chain.size {
    if are_marked(chain, taker, end) { end < chain.size and day < chain[end].acquired.earliest }
  } by {
    prove has_gap_on(without(chain, taker, end), day)
  }

  // So everyone back to an unmarked owner had let go.
  start = (chain[..taker].find_last_where(tenure => not tenure.possibly) else -1) + 1
  prove are_marked(chain, start, taker)
  prove let_go_back_to_unmarked(chain, taker, day)

  // The gap is reported at the holding that ends it, which has no overlap to take its place.
  later = first_to_acquire(chain, taker)
  prove ends_gap_after(chain, taker - 1, later)
  prove longest_overlap(chain, later) is none
}

// Of the holdings from `taker` up to an unmarked one, the nearest of those that can have begun
// first.
spec fn first_to_acquire(chain: [Tenure], taker: Int) -> Int {
  require 0 <= taker < chain.size and not are_marked(chain, taker, chain.size)
  decreases chain.size - taker

  claim result < chain.size and are_marked(chain, taker, result)
  claim not_taken_up_to_unmarked(chain, taker, chain[result].acquired.earliest)
  claim every at in taker..result {
    chain[result].acquired.earliest < chain[at].acquired.earliest
  }

  if not chain[taker].possibly { return taker }
  next = first_to_acquire(chain, taker + 1)
  if chain[next].acquired.earliest < chain[taker].acquired.earliest { next } else { taker }
}
