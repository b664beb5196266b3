import random
import time { Date }
import ./fuzzy { FuzzyDate }

fn range(text: Str) -> Range {
  (FuzzyDate.read(text) else panic("that isn't a date")).range(5)
}

// Each holding is written as "acquired / transferred".
fn chain_of(holdings: [Str]) -> List<Tenure> {
  holdings.map(holding => {
    (acquired, transferred) = holding.cut('/')
    Tenure { acquired: range(acquired), transferred: range(transferred else "") }
  })
}

fn found_in(holdings: [Str]) -> Text {
  chain = chain_of(holdings)
  expect contradiction(chain) is none
  findings(chain)
    .map(found => {
      (from, to) = (Date.from_day_number(found.from), Date.from_day_number(found.to))
      "{found.kind.name} {found.earlier}-{found.later} {from} {to} {found.days()}"
    })
    .join("; ")
}

test "a gap is the shortest that the dates allow" {
  expect found_in(["1900 / 1933", "1946 / 1960"]) == "gap 0-1 1933-12-31 1946-01-01 4384"
  expect found_in(["1900 / circa 1933", "circa 1946 / 1960"]) == "gap 0-1 1938-12-31 1941-01-01 732"
  expect found_in(["1900 / before 1933", "after 1933 / 1960"])
    == "gap 0-1 1932-12-31 1934-01-01 366"
}

test "a handover on one day is no gap or overlap, and a day either way is" {
  expect found_in(["1900 / 1940-05-14", "1940-05-14 / 1960"]) == ""
  expect found_in(["1900 / 1940-05-14", "1940-05-15 / 1960"]) == "gap 0-1 1940-05-14 1940-05-15 1"
  expect found_in(["1900 / 1940-05-14", "1940-05-13 / 1960"])
    == "overlap 0-1 1940-05-13 1940-05-14 1"
}

test "what uncertainty could explain isn't flagged" {
  expect found_in(["1900 / circa 1935", "circa 1945 / 1960"]) == ""
  expect found_in(["1900 / circa 1945", "circa 1935 / 1960"]) == ""
  expect found_in(["1900 / after 1910", "1950 / 1960"]) == ""
  expect found_in(["1900 / 1910", "before 1950 / 1960"]) == ""
  expect found_in(["1900 / 1940", "1940 / 1960"]) == ""
  expect found_in(["1900 / 1940"]) == "" and found_in([]) == ""
}

test "an owner who outlasts the next one shortens the gap after them, or removes it" {
  expect found_in(["1900 / 1960", "1910 / 1920", "1950 / 1970"])
    == "overlap 0-1 1910-12-31 1920-01-01 3288; overlap 0-2 1950-12-31 1960-01-01 3288"
  expect found_in(["1900 / 1930", "1910 / 1920", "1950 / 1970"])
    == "overlap 0-1 1910-12-31 1920-01-01 3288; gap 0-2 1930-12-31 1950-01-01 6941"
}

test "of several owners who outlast the giver, the gap runs from the last to let go" {
  expect found_in(["1900 / 1940", "1905 / 1930", "1910 / 1920", "1950 / 1970"])
    .ends_with("; gap 0-3 1940-12-31 1950-01-01 3288")
  expect found_in(["1900 / 1930", "1905 / 1940", "1910 / 1920", "1950 / 1970"])
    .ends_with("; gap 1-3 1940-12-31 1950-01-01 3288")
}

test "of owners who let go equally late, a gap cites the giver, or else the first" {
  for (givers_transfer, cited) in [("1920", 0), ("1940", 2)] {
    found =
      found_in(["1900 / 1940", "1905 / 1940", "1910 / {givers_transfer}", "1950 / 9999-12-31"])
    expect found.count("gap") == 1 and found.ends_with("; gap {cited}-3 1940-12-31 1950-01-01 3288")
  }
}

test "an owner who outlasts the next one may still have the work several owners later" {
  expect found_in(["1900 / between 1915 and 1960", "1910 / 1920", "1920 / 1925", "1950 / 1970"])
    == "overlap 0-1 1910-12-31 1915-01-01 1462"
  expect found_in(["1900 / between 1915 and 1940", "1910 / 1920", "1920 / 1925", "1950 / 1970"])
    == "overlap 0-1 1910-12-31 1915-01-01 1462; gap 0-3 1940-12-31 1950-01-01 3288"
}

test "a holding is compared with every earlier one" {
  expect found_in(["1900 / 1940", "after 1905 / after 1910", "1920 / 1930"])
    == "overlap 0-2 1920-12-31 1930-01-01 3288"
  expect found_in(["1900 / 1940", "after 1905 / after 1910", "1920 / 1930", "1938 / 9999-12-31"])
    == "overlap 0-2 1920-12-31 1930-01-01 3288; overlap 0-3 1938-12-31 1940-01-01 366"
  expect found_in(["1900 / between 1915 and 1960", "1910 / 1920", "1938 / 1945"])
    == "overlap 0-1 1910-12-31 1915-01-01 1462"
}

test "of several overlaps with one holding, the longest is reported, and then the nearest" {
  expect found_in(["1900 / 1960", "1910 / 1931", "1930 / 1950"])
    .ends_with("; overlap 0-2 1930-12-31 1950-01-01 6941")
  expect found_in(["1900 / 1960", "1910 / 1955", "1930 / 1950"])
    .ends_with("; overlap 1-2 1930-12-31 1950-01-01 6941")
}

test "a holding's transfer limits how late it began" {
  expect found_in(["1900 / 1950", "after 1905 / 1930", "1940 / 1970"])
    == "overlap 0-1 1930-12-31 1930-12-31 0; overlap 0-2 1940-12-31 1950-01-01 3288"
}

test "open dates elsewhere in the chain don't hide a gap" {
  expect found_in(["1890 / after 1900", "1910 / 1920", "1950 / 1960", "before 1980 / 1990"])
    == "gap 1-2 1920-12-31 1950-01-01 10593"
}

test "a chain that can't be true says which holding is at fault" {
  expect contradiction(chain_of(["1900 / 1910", "1950 / 1940"])) == :ends_before_it_begins(1)
  expect contradiction(chain_of(["1950 / 1960", "1930 / 1940"])) == :out_of_order(1)
  expect contradiction(chain_of(["1950 / 1960", "before 1970 / 1980", "1930 / 1990"]))
    == :out_of_order(2)
}

// ## Against every history
// The model tries all exact dates of a small chain, and knows nothing of earliest and latest days.

type SmallDay = Int where 0 <= it <= 5
data SmallTenure { acquired: (SmallDay, SmallDay), transferred: (SmallDay, SmallDay) }

fn small_range(ends: (SmallDay, SmallDay), shift: Int) -> Range {
  Range { earliest: min(ends.0, ends.1) + shift, latest: max(ends.0, ends.1) + shift }
}

fn histories(chain: [Tenure]) -> List<List<Held>> {
  var all: List<List<Held>> = [[]]
  for tenure in chain {
    var longer = List<List<Held>>()
    for history in all {
      for start in tenure.acquired.earliest..=tenure.acquired.latest {
        for end in tenure.transferred.earliest..=tenure.transferred.latest {
          if start <= end and history.all(held => held.start <= start) {
            longer.push(history + [Held { start, end }])
          }
        }
      }
    }

    all = longer
  }

  all
}

// How long nobody held the work before the holding at `later` began. It's 0 or less if there was no
// such time.
fn days_unheld(history: [Held], later: Size) -> Int {
  history[later].start - (history[..later].map(held => held.end).max() else panic("later > 0"))
}

// An owner is believed to have let go by the time the next one acquired the work, if they can have.
fn believed_histories(possible: [List<Held>], giver: Size) -> List<List<Held>> {
  var believed = copy possible
  for owner in 0..giver {
    if possible.any(history => history[owner].end <= history[owner + 1].start) {
      believed.retain(history => history[owner].end <= history[owner + 1].start)
    }
  }

  believed
}

fn least(days: [Int]) -> Int { days.min() else panic("there's a history") }
fn most(days: [Int]) -> Int { days.max() else panic("there's a history") }

// The first day and the length of the overlap that all of two holdings' own histories have.
fn agreed_overlap(earlier: Tenure, later: Tenure) -> (Int, Int)? {
  pairs = histories([earlier, later])
  if not pairs.all(pair => pair[1].start < pair[0].end) { return none }
  days = least(pairs.map(pair => min(pair[0].end, pair[1].end) - pair[1].start))
  (most(pairs.map(pair => pair[1].start)), days)
}

// Returns the kind, the first day and the length of what all the histories have at this handover.
fn agreed_on(chain: [Tenure], possible: [List<Held>], later: Size) -> (Kind, Int, Int)? {
  overlaps = chain[..later].filter_map(earlier => agreed_overlap(earlier, chain[later]))
  if overlaps.max_by(overlap => overlap.1) is some((from, days)) { return (:overlap, from, days) }

  believed = believed_histories(possible, later - 1)
  days = least(believed.map(history => days_unheld(history, later)))
  if days <= 0 { return none }
  (:gap, least(believed.map(history => history[later].start)) - days, days)
}

fn check_against_histories(chain: [Tenure]) {
  possible = histories(chain)
  expect possible.is_empty() == (contradiction(chain) is not none)
  if possible.is_empty() { return }

  var expected = List<(Int, (Kind, Int, Int))>()
  for later in 1..chain.size {
    if agreed_on(chain, possible, later) is some(agreed) { expected.push((later, agreed)) }
  }

  expect findings(chain)
      .map(found => (Int(found.later), (found.kind, Int(found.from), found.days())))
    == expected
}

test "three holdings have the findings that all of their histories agree on" (
  small: [SmallTenure; 3],
) {
  // The shifts make most chains run forward in time.
  check_against_histories(List.filled_by(3, at => Tenure {
    acquired: small_range(small[at].acquired, 2 * at),
    transferred: small_range(small[at].transferred, 2 * at + 1),
  }))
}

// The ranges are narrower, to keep the histories few, and a holding may outlast several others. One
// transfer is vague enough that it may or may not have.
fn draw_chain(edit rng: random.Rng) -> List<Tenure> {
  var chain = List<Tenure>(), start = 0
  (size, vague) = (rng.below(7), rng.below(4))
  for at in 0..size {
    start += rng.below(5)
    end = start + rng.below(if rng.below(3) == 0 { 12 } else { 3 })
    leeway = rng.below(if at == vague { 16 } else { 2 })
    chain.push(Tenure {
      acquired: Range { earliest: start - rng.below(2), latest: start + rng.below(2) },
      transferred: Range { earliest: end - rng.below(2), latest: end + leeway },
    })
  }

  chain
}

test "chains of up to six have the findings that all of their histories agree on" (seed: u64) {
  var rng = random.new(seed)
  for _ in 0..10 { check_against_histories(draw_chain(edit rng)) }
}
