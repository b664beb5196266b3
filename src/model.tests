// A plain model of the records, which scenes/against_model.tests compares with the server.
// It's written from SPEC.md, NOTES.md and README.md, saves no findings, and calls none of the
// service's code.
import random { Rng }
import time { Date }

// ## Dates

// A date as it's sent. Only a circa date has a `circa_year`, and its days depend on the museum.
pub data Written { text: Text, first: Int, last: Int, circa_year: Int? = none }

fn day(year: Int, month: Int, day_of_month: Int) -> Int {
  (Date.of(year, month, day_of_month) else panic("that isn't a date")).day_number()
}

fn Written.earliest(self, circa: Int) -> Int {
  if @circa_year is some(year) { day(year - circa, 1, 1) } else { @first }
}

fn Written.latest(self, circa: Int) -> Int {
  if @circa_year is some(year) { day(year + circa, 12, 31) } else { @last }
}

fn draw_period(edit rng: Rng, year: Int) -> Written {
  match rng.below(4) {
    0 => Written { text: "{year}-06-15", first: day(year, 6, 15), last: day(year, 6, 15) }
    1 => Written { text: "{year}-06", first: day(year, 6, 1), last: day(year, 6, 30) }
    else => Written { text: "{year}", first: day(year, 1, 1), last: day(year, 12, 31) }
  }
}

fn draw_date(edit rng: Rng, year: Int) -> Written {
  period = draw_period(edit rng, year)
  match rng.below(12) {
    0 => Written { text: "before {period.text}", first: day(1, 1, 1), last: period.first - 1 }
    1 => Written { text: "after {period.text}", first: period.last + 1, last: day(9999, 12, 31) }
    2 => Written {
      ..period,
      text: "between {period.text} and {year + 2}",
      last: day(year + 2, 12, 31),
    }
    3..=6 => Written { ..period, text: "circa {year}", circa_year: year }
    7 => Written { text: "by {period.text}", first: day(1, 1, 1), last: period.last }
    8 => Written { text: "unknown", first: day(1, 1, 1), last: day(9999, 12, 31) }
    else => period
  }
}

// ## Chains

pub data Holding { owner: Text, possibly: Bool, acquired: Written, transferred: Written? }

// Most of these can be true, though some only while the circa years are wide enough.
pub fn draw_chain(edit rng: Rng) -> List<Holding> {
  var chain = List<Holding>(), year = 1900
  size = rng.below(6)
  for at in 0..size {
    acquired = draw_date(edit rng, year)
    transferred = draw_date(edit rng, year + rng.below(if rng.below(3) == 0 { 30 } else { 8 }) - 1)
    still_has_it = rng.below(if at == size - 1 { 2 } else { 30 }) == 0
    chain.push(Holding {
      owner: "Owner {rng.below(100)}",
      possibly: rng.below(4) == 0,
      acquired,
      transferred: if still_has_it { none } else { transferred },
    })

    year += rng.below(14)
  }

  chain
}

// Its dates are only days apart, so that many of them tie, and half of its owners are only
// possible.
pub fn draw_close_chain(edit rng: Rng) -> List<Holding> {
  var chain = List<Holding>(), start = 1
  for _ in 0..rng.below(8) {
    end = start + rng.below(if rng.below(3) == 0 { 8 } else { 2 })
    chain.push(Holding {
      owner: "Owner",
      possibly: rng.below(2) == 0,
      acquired: draw_days_around(edit rng, start),
      transferred: draw_days_around(edit rng, end),
    })

    start += rng.below(6)
  }

  chain
}

fn draw_days_around(edit rng: Rng, middle: Int) -> Written {
  reach = if rng.below(3) == 0 { 8 } else { 2 }
  (first, last) = (middle - rng.below(reach), middle + rng.below(reach))
  Written {
    text: "between {Date.from_day_number(first)} and {Date.from_day_number(last)}",
    first,
    last,
  }
}

fn Holding.earliest_end(self, circa: Int) -> Int {
  @transferred?.earliest(circa) else day(9999, 12, 31)
}

fn Holding.latest_end(self, circa: Int) -> Int {
  @transferred?.latest(circa) else day(9999, 12, 31)
}

fn Holding.latest_start(self, circa: Int) -> Int {
  min(@acquired.latest(circa), @latest_end(circa))
}

pub fn can_be_true(chain: [Holding], circa: Int) -> Bool {
  for at, holding in chain {
    if holding.transferred is none and at < chain.size - 1 { return false }
    if chain[at..].any(later => later.latest_start(circa) < holding.acquired.earliest(circa)) {
      return false
    }
  }

  true
}

pub data Finding { kind: Text, earlier: Int, later: Int, from: Int, to: Int }

pub fn findings(chain: [Holding], circa: Int) -> List<Finding> {
  (overlaps(chain, circa) + sure_gaps(chain, circa)).sorted_by(found => found.later)
}

fn overlaps(chain: [Holding], circa: Int) -> List<Finding> {
  var all = List<Finding>()
  for later, taker in chain {
    begun = taker.latest_start(circa)
    var with_taker = List<Finding>()
    for earlier, other in chain[..later] {
      if not other.possibly and not taker.possibly and begun < other.earliest_end(circa) {
        to = max(begun, min(other.earliest_end(circa), taker.earliest_end(circa)))
        with_taker.push(Finding { kind: "overlap", earlier, later, from: begun, to })
      }
    }

    // The one with the most days is reported, and on a tie the one with the nearest holding.
    if with_taker.max_by(found => (found.to - found.from, found.earlier)) is some(found) {
      all.push(found)
    }
  }

  all
}

// The gaps that there are if every one of these owners had the work.
fn gaps(chain: [Holding], circa: Int) -> List<Finding> {
  var all = List<Finding>()
  for later in 1..chain.size {
    // Of those who let go equally late, it cites the giver, or else the first.
    var candidates: List<Int> = [later - 1]
    for at in 0..later - 1 {
      end = chain[at].earliest_end(circa)
      if chain[at + 1..later].any(after => after.latest_start(circa) < end) { candidates.push(at) }
    }

    candidates.sort_by(at => -chain[at].latest_end(circa))
    (from, to) = (chain[candidates[0]].latest_end(circa), chain[later].acquired.earliest(circa))
    if from < to {
      all.push(Finding { kind: "gap", earlier: candidates[0], later, from, to })
    }
  }

  all
}

// The chain with none, some or all of its possible owners struck out, in every way.
fn readings(chain: [Holding]) -> List<List<Holding>> {
  var all: List<List<Holding>> = [[]]
  for holding in chain {
    longer = all.map(reading => reading + [holding])
    all = if holding.possibly { all + longer } else { longer }
  }

  all
}

// Cuts each gap down to the days that every reading has in a gap.
fn sure_gaps(chain: [Holding], circa: Int) -> List<Finding> {
  var left = gaps(chain, circa)
  for reading in readings(chain) {
    others = gaps(reading, circa)
    left = left.flat_map(gap => others.map(other => {
      Finding { ..gap, from: max(gap.from, other.from), to: min(gap.to, other.to) }
    }))

    left.retain(gap => gap.from < gap.to)
  }

  // If a holding's date no longer bounds it, it cites the nearest whose date does.
  for edit gap in left {
    if chain[gap.earlier].latest_end(circa) != gap.from {
      gap.earlier = gap.later - 1
      while chain[gap.earlier].latest_end(circa) != gap.from { gap.earlier -= 1 }
    }

    while chain[gap.later].acquired.earliest(circa) != gap.to { gap.later += 1 }
  }

  left
}

// ## Unaccounted days

// It's often late enough to rule out a drawn chain, or to do so only for narrow circa years.
pub fn draw_made(edit rng: Rng) -> Written? {
  if rng.below(3) == 0 { none } else { draw_date(edit rng, 1893 + rng.below(14)) }
}

pub fn is_made_in_time(made: Written?, chain: [Holding], circa: Int) -> Bool {
  earliest = made?.earliest(circa) else return true
  chain.all(holding => {
    holding.acquired.latest(circa) >= earliest and holding.latest_end(circa) >= earliest
  })
}

// It goes through the period a day at a time, and returns each stretch's first and last.
pub fn unaccounted(work: Work, circa: Int, from: Int, to: Int) -> List<(Int, Int)> {
  made = work.made?.earliest(circa)
  sure = work.chain.filter(holding => not holding.possibly).map(holding => {
    (holding.acquired.latest(circa), holding.transferred?.earliest(circa))
  })

  var stretches = List<(Int, Int)>()
  for today in from..=to {
    if made is some(earliest) and today < earliest { continue }
    if sure.any(((start, end)) => start <= today and today < (end else today + 1)) { continue }
    if stretches.last()?.1 == today - 1 {
      stretches[stretches.size - 1].1 = today
    } else {
      stretches.push((today, today))
    }
  }

  stretches
}

// ## Artworks and searches

pub const artists: [Str; 2] = ["Gustav Klimt", "Egon Schiele"]

pub data Work {
  id: Int,
  museum_id: Int,
  title: Text,
  artist: Text,
  made: Written?,
  version: Int = 0,
  chain: List<Holding> = [],
}

pub data Search {
  artist: Text? = none,
  museum_id: Int? = none,
  kind: Text? = none,
  from: Written? = none,
  to: Written? = none,
  min_days: Int? = none,
  max_days: Int? = none,
}

// The lengths are those of whole years, so that a finding is often right at a limit.
pub fn draw_search(edit rng: Rng) -> Search {
  var search = Search {}
  (year, days) = (1900 + rng.below(30), [0, 1, 366, 367, 731][rng.below(5)])
  if rng.below(4) == 0 { search.artist = ["KLIMT", "egon"][rng.below(2)] }
  if rng.below(4) == 0 { search.museum_id = 1 + rng.below(2) }
  if rng.below(3) == 0 { search.kind = ["gap", "overlap"][rng.below(2)] }
  if rng.below(3) == 0 { search.from = draw_period(edit rng, year) }
  if rng.below(3) == 0 { search.to = draw_period(edit rng, year + 1 + rng.below(5)) }
  if rng.below(3) == 0 { search.min_days = days }
  if rng.below(3) == 0 { search.max_days = days + 365 * rng.below(4) }
  search
}

// From 1880 to 1990, which has all that a drawn chain or date of making is about.
pub fn every_year() -> Search {
  years = Written { text: "", first: day(1880, 1, 1), last: day(1990, 12, 31) }
  Search { from: years, to: years }
}

// A search that the list of unaccounted works takes.
pub fn draw_search_of_period(edit rng: Rng) -> Search {
  year = 1885 + rng.below(40)
  (from, to) = (draw_period(edit rng, year), draw_period(edit rng, year + 1 + rng.below(30)))
  Search { ..draw_search(edit rng), kind: none, from, to }
}

pub fn Search.fits_days(self, days: Int) -> Bool {
  (@min_days else days) <= days <= (@max_days else days)
}

pub fn Search.fits_work(self, work: Work) -> Bool {
  work.artist.lower_ascii().contains(@artist?.lower_ascii() else "")
    and work.museum_id == (@museum_id else work.museum_id)
}

pub fn Search.fits_finding(self, found: Finding) -> Bool {
  (@kind is none or @kind == found.kind)
    and (@from?.first else found.to) <= found.to
    and found.from <= (@to?.last else found.from)
    and @fits_days(found.to - found.from)
}

pub fn Search.is_about_findings(self) -> Bool {
  Search { ..self, artist: none, museum_id: none } != Search {}
}
