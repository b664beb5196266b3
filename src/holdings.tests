import random
import ./model

fn date(text: Str) -> FuzzyDate { FuzzyDate.read(text) else panic("that isn't a date") }

// Each holding is written as "acquired / transferred", or for a present owner as "acquired". A
// possible owner's begins with "?".
fn unaccounted_in(holdings: [Str], made: Str = "1900") -> Text {
  chain = holdings.map(holding => {
    (acquired, transferred) = holding.trim_prefix("?").cut('/')
    Dates {
      acquired: date(acquired),
      transferred: transferred.map(text => date(text)),
      possibly: holding.starts_with("?"),
    }
  })

  unaccounted(chain, date(made), 5)
    .map(run => "{Date.from_day_number(run.earliest)} to {Date.from_day_number(run.latest)}")
    .join("; ")
}

test "with no chain, every day since the work can have been made is unaccounted" {
  expect unaccounted_in([], "circa 1942") == "1937-01-01 to 9999-12-31"
  expect unaccounted([], none, 5) == [Range { earliest: fuzzy.first_day, latest: fuzzy.last_day }]
}

test "a holding accounts for the day of its acquisition, and not for that of its transfer" {
  expect unaccounted_in(["1900-01-01 / 1938-05-14", "1938-05-14"]) == ""
  expect unaccounted_in(["1900-01-01 / 1938-05-14", "1938-05-15"]) == "1938-05-14 to 1938-05-14"
  expect unaccounted_in(["1900 / 1938", "1938"])
    == "1900-01-01 to 1900-12-30; 1938-01-01 to 1938-12-30"
}

test "a holding that's sure of no day doesn't break a stretch" {
  middle = each("1940 / 1940", "1940-05-14 / 1940-05-14", "unknown / unknown", "after 1938 / 1941")
  expect unaccounted_in(["1900-01-01 / 1938", middle, "by 1944"]) == "1938-01-01 to 1944-12-30"
}

test "holdings that overlap, or whose sure days are out of order, each account for their own" {
  expect unaccounted_in(["1900-01-01 / 1960", "1910 / 1920", "1950 / 1970"])
    == "1970-01-01 to 9999-12-31"
  expect unaccounted_in(["by 1950 / 1960", "1900-01-01 / 1920", "1970"])
    == "1920-01-01 to 1950-12-30; 1960-01-01 to 1970-12-30"
}

test "only a present owner accounts for the calendar's last day" {
  expect unaccounted_in(["1900-01-01"]) == ""
  expect unaccounted_in(["1900-01-01 / 9999-12-31"]) == "9999-12-31 to 9999-12-31"
  expect unaccounted_in(["1900-01-01 / unknown"]) == "1900-01-01 to 9999-12-31"
  expect unaccounted_in(["unknown"]) == "1900-01-01 to 9999-12-30"
}

test "a possible owner accounts for no day, and takes none from a sure one" {
  expect unaccounted_in(["1900-01-01 / 1930", "?1930-01-01 / 1950-01-01", "1950-01-01"])
    == "1930-01-01 to 1949-12-31"
  expect unaccounted_in(["?1900-01-01"]) == "1900-01-01 to 9999-12-31"
  expect unaccounted_in(["1900-01-01 / 1940", "?1930 / 1950"]) == "1940-01-01 to 9999-12-31"
  expect unaccounted_in(["?1900 / 1960", "?1910 / 1950"]) == "1900-01-01 to 9999-12-31"
}

// ## Against striking out possible owners in every way

test "findings have just what holds whichever possible owners had the work" (seed: u64) {
  var rng = random.new(seed)
  for _ in 0..100 {
    drawn = model.draw_close_chain(edit rng)
    if not model.can_be_true(drawn, 0) { continue }

    chain = drawn.map(holding => Dates {
      acquired: date(holding.acquired.text),
      transferred: holding.transferred.map(written => date(written.text)),
      possibly: holding.possibly,
    })

    shown = findings(chain, 0).map(found => model.Finding {
      kind: found.kind.name,
      earlier: found.earlier,
      later: found.later,
      from: found.starts_on.day_number(),
      to: found.ends_on.day_number(),
    })

    expect shown == model.findings(drawn, 0)
  }
}
