// From the dates that a curator wrote to the ranges and findings that are saved and shown.
import json { Json }
import sql { Row }
import time { Date }
import ./fuzzy { CircaYears, FuzzyDate, Range }
import ./reasoning { Contradiction, Finding, Held, Kind, Tenure }
import ./stretches

// A holding with no transfer is the present owner's. If `possibly`, its owner may never have had
// the work. Its dates are still checked like any other's, but prove nothing by themselves.
pub data Dates is Row { acquired: FuzzyDate, transferred: FuzzyDate?, possibly: Bool }

// The present owner is taken to keep the work to the end of the calendar.
spec fn Dates.allows_end(self, date: Date, circa_years: Int) -> Bool {
  match @transferred {
    some(transferred) => transferred.allows(date, circa_years)
    none => date.year == 9999 and date.month == 12 and date.day == 31
  }
}

fn Dates.tenure(self, circa_years: CircaYears) -> Tenure {
  claim result.possibly == @possibly
  claim every date: Date {
    if date.year >= 1 {
      result.acquired.has(date) == @acquired.allows(date, circa_years)
        and result.transferred.has(date) == @allows_end(date, circa_years)
    }
  }

  still_held = Range { earliest: fuzzy.last_day, latest: fuzzy.last_day }
  Tenure {
    acquired: @acquired.range(circa_years),
    transferred: @transferred?.range(circa_years) else still_held,
    possibly: @possibly,
  }
}

fn tenures(chain: [Dates], circa_years: CircaYears) -> List<Tenure> {
  claim result.size == chain.size
  claim every at in 0..chain.size { result[at] == chain[at].tenure(circa_years) }

  chain.map(dates => dates.tenure(circa_years))
}

// ## Chains that are refused

// Returns the first holding that has no transfer and isn't the last.
pub fn missing_transfer(chain: [Dates]) -> Size? {
  claim (result is none) == every at in 0..chain.size - 1 { chain[at].transferred is not none }
  claim if result is some(at) { at < chain.size - 1 and chain[at].transferred is none }

  at = try chain.find_where(dates => dates.transferred is none)
  if at < chain.size - 1 { at } else { none }
}

pub fn contradiction(chain: [Dates], circa_years: CircaYears) -> Contradiction? {
  claim result == reasoning.contradiction(tenures(chain, circa_years))

  reasoning.contradiction(tenures(chain, circa_years))
}

// Returns the first holding that was surely acquired or transferred before the work was made.
pub fn first_before_made(chain: [Dates], made: FuzzyDate?, circa_years: CircaYears) -> Size? {
  claim (result is none) == every dates in chain { not dates.precedes(made, circa_years) }
  claim if result is some(at) {
    at < chain.size
      and chain[at].precedes(made, circa_years)
      and every before in 0..at { not chain[before].precedes(made, circa_years) }
  }

  earliest = (try made).range(circa_years).earliest
  chain.find_where(dates => {
    tenure = dates.tenure(circa_years)
    min(tenure.acquired.latest, tenure.transferred.latest) < earliest
  })
}

spec fn Dates.precedes(self, made: FuzzyDate?, circa_years: CircaYears) -> Bool {
  making = made else return false
  earliest = making.range(circa_years).earliest
  @acquired.range(circa_years).latest < earliest
    or (@transferred is some(date) and date.range(circa_years).latest < earliest)
}

// ## Ranges

data RangeView is Json { earliest: Date, latest: Date }
pub data TenureView is Json { acquired: RangeView, transferred: RangeView? }

spec fn RangeView.shows(self, written: FuzzyDate, circa_years: Int) -> Bool {
  every date: Date {
    if date.year >= 1 {
      written.allows(date, circa_years)
        == (@earliest.day_number() <= date.day_number() <= @latest.day_number())
    }
  }
}

pub fn ranges(chain: [Dates], circa_years: CircaYears) -> List<TenureView> {
  claim result.size == chain.size
  claim every at, dates in chain {
    result[at].acquired.shows(dates.acquired, circa_years) and match dates.transferred {
      some(date) => result[at].transferred is some(range) and range.shows(date, circa_years)
      none => result[at].transferred is none
    }
  }

  chain.map(dates => TenureView {
    acquired: range_view(dates.acquired, circa_years),
    transferred: dates.transferred.map(date => range_view(date, circa_years)),
  })
}

fn range_view(date: FuzzyDate, circa_years: CircaYears) -> RangeView {
  claim result.shows(date, circa_years)

  range = date.range(circa_years)
  RangeView {
    earliest: Date.from_day_number(range.earliest),
    latest: Date.from_day_number(range.latest),
  }
}

// ## Findings

// A `Finding` as it's saved and as a chain shows it, with dates in place of day numbers. `earlier`
// and `later` count the holdings from 0.
pub data FindingView is Json, Row {
  kind: Kind,
  earlier: Int,
  later: Int,
  starts_on: Date,
  ends_on: Date,
  days: Int,
}

spec fn FindingView.shows(self, found: Finding) -> Bool {
  @kind == found.kind
    and @earlier == found.earlier
    and @later == found.later
    and @starts_on.day_number() == found.from
    and @ends_on.day_number() == found.to
    and @days == found.to - found.from
}

pub fn findings(chain: [Dates], circa_years: CircaYears) -> List<FindingView> {
  spec proved = reasoning.findings(tenures(chain, circa_years))

  claim result.size == proved.size
  claim every at in 0..proved.size { result[at].shows(proved[at]) }

  reasoning.findings(tenures(chain, circa_years)).map(found => FindingView {
    kind: found.kind,
    earlier: found.earlier,
    later: found.later,
    starts_on: Date.from_day_number(found.from),
    ends_on: Date.from_day_number(found.to),
    days: found.days(),
  })
}

// ## Unaccounted days

// The days on which this owner surely had the work, by the holding's own two dates.
fn Dates.accounted(self, circa_years: CircaYears) -> Range? {
  if @possibly { return none }

  earliest = @acquired.range(circa_years).latest
  latest = match @transferred {
    some(date) => date.range(circa_years).earliest - 1
    none => fuzzy.last_day
  }

  if earliest <= latest { Range { earliest, latest } } else { none }
}

// Returns the unbroken runs of days, in the whole calendar, that no holding accounts for.
pub fn unaccounted(chain: [Dates], made: FuzzyDate?, circa_years: CircaYears) -> List<Range> {
  claim every day in fuzzy.first_day..=fuzzy.last_day {
    stretches.any_has(result, day) == is_unaccounted(day, chain, made, circa_years)
  }

  claim stretches.are_in_order_and_apart(result)

  from = made?.range(circa_years).earliest else fuzzy.first_day
  stretches.uncovered(chain.filter_map(dates => dates.accounted(circa_years)), from)
}

spec fn is_unaccounted(
  day: Int,
  chain: [Dates],
  made: FuzzyDate?,
  circa_years: CircaYears,
) -> Bool {
  not (made is some(date) and day < date.range(circa_years).earliest)
    and every dates in chain { not dates.accounts_for(day, circa_years) }
}

spec fn Dates.accounts_for(self, day: Int, circa_years: CircaYears) -> Bool {
  not @possibly and @acquired.range(circa_years).latest <= day and match @transferred {
    some(date) => day < date.range(circa_years).earliest
    none => true
  }
}

// ## No false flags, in the curator's own words
// These go from the words to what's shown, and say nothing of ranges.

// The days on which an owner really got the work and passed it on.
pub data Ownership { from: Date, to: Date }

spec fn fits(history: [Ownership], chain: [Dates], circa_years: Int) -> Bool {
  history.size == chain.size and every at, owned in history {
    owned.from.year >= 1
      and owned.to.year >= 1
      and chain[at].acquired.allows(owned.from, circa_years)
      and chain[at].allows_end(owned.to, circa_years)
      and owned.from.day_number() <= owned.to.day_number()
      and every before in 0..at { history[before].from.day_number() <= owned.from.day_number() }
  }
}

spec fn in_days(history: [Ownership]) -> [Held] {
  history.map(owned => Held { start: owned.from.day_number(), end: owned.to.day_number() })
}

spec fn FindingView.is_true_of(self, history: [Held], chain: [Dates]) -> Bool {
  if not (0 <= @earlier < @later < min(history.size, chain.size)) { return false }
  (earlier, giver, taker) = (history[@earlier], history[@later - 1], history[@later])
  (starts_on, ends_on) = (@starts_on.day_number(), @ends_on.day_number())
  @days == ends_on - starts_on and match @kind {
    :gap => earlier.end <= starts_on < ends_on <= taker.start
      and (giver.end <= starts_on or (chain[@later - 1].possibly and ends_on <= giver.start))
    :overlap => not chain[@earlier].possibly
      and not chain[@later].possibly
      and earlier.start <= taker.start <= starts_on < earlier.end
      and (@days == 0 or ends_on <= min(earlier.end, taker.end))
  }
}

pub proof fn what_happened_bears_it_out(
  chain: [Dates],
  circa_years: CircaYears,
  history: [Ownership],
) {
  require fits(history, chain, circa_years)

  claim contradiction(chain, circa_years) is none
  claim every shown in findings(chain, circa_years) { shown.is_true_of(in_days(history), chain) }

  prove reasoning.fits(in_days(history), tenures(chain, circa_years))
}

// ## No day is passed without proof

// Whatever the records allow to have happened, each day that isn't in a stretch is one on which the
// work wasn't yet made, or an owner had it. It's the same owner in any two such histories, and one
// who isn't only possible.
pub proof fn no_day_is_passed_without_proof(
  chain: [Dates],
  made: FuzzyDate?,
  circa_years: CircaYears,
  histories: (List<Ownership>, List<Ownership>),
  made_on: Date,
  day: Date,
) {
  require fits(histories.0, chain, circa_years) and fits(histories.1, chain, circa_years)
  require day.year >= 1 and can_be_made_on(made_on, made, circa_years)

  claim stretches.any_has(unaccounted(chain, made, circa_years), day.day_number())
    or day.day_number() < made_on.day_number()
    or any at, dates in chain {
      not dates.possibly
        and histories.0[at].includes(day, dates)
        and histories.1[at].includes(day, dates)
    }
}

spec fn can_be_made_on(day: Date, made: FuzzyDate?, circa_years: Int) -> Bool {
  day.year >= 1 and if made is some(date) { date.allows(day, circa_years) }
}

spec fn Ownership.includes(self, day: Date, dates: Dates) -> Bool {
  @from.day_number() <= day.day_number()
    and (dates.transferred is none or day.day_number() < @to.day_number())
}

// A history has every holding, but a possible owner may never have had the work. The same days are
// unaccounted with those struck out, so the proof above holds of that shorter chain's histories
// too.
pub proof fn a_possible_owner_hides_no_day(
  chain: [Dates],
  made: FuzzyDate?,
  circa_years: CircaYears,
  day: Int,
) {
  require fuzzy.first_day <= day <= fuzzy.last_day

  spec sure = chain.filter(dates => not dates.possibly)

  claim stretches.any_has(unaccounted(chain, made, circa_years), day)
    == stretches.any_has(unaccounted(sure, made, circa_years), day)
}

pub proof fn true_records_are_never_too_early(
  chain: [Dates],
  made: FuzzyDate?,
  circa_years: CircaYears,
  history: [Ownership],
  made_on: Date,
) {
  require fits(history, chain, circa_years) and can_be_made_on(made_on, made, circa_years)
  require every owned in history { made_on.day_number() <= owned.from.day_number() }

  claim first_before_made(chain, made, circa_years) is none
}

// So a researcher who reads the list misses no gap.
pub proof fn a_gap_is_unaccounted(
  chain: [Dates],
  made: FuzzyDate?,
  circa_years: CircaYears,
  day: Int,
) {
  require contradiction(chain, circa_years) is none
  require first_before_made(chain, made, circa_years) is none

  claim every shown in findings(chain, circa_years) {
    if shown.kind is :gap and shown.starts_on.day_number() <= day < shown.ends_on.day_number() {
      stretches.any_has(unaccounted(chain, made, circa_years), day)
    }
  }

  spec held = tenures(chain, circa_years)
  prove every tenure in held { fuzzy.first_day <= tenure.transferred.latest }
  prove every found in reasoning.findings(held) {
    if found.kind is :gap and found.from <= day < found.to {
      is_unaccounted(day, chain, made, circa_years)
    }
  } by {
    reasoning.no_holding_accounts_for_a_gap(held, found)
  }
}
