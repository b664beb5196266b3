// Dates as sources give them, and the range of days that each one allows.
import time { Date, DayNumber, YearMonth }

// An open end, as in "before 1940", reaches to an end of the calendar.
pub const first_day: DayNumber = -719_162  // 0001-01-01
pub const last_day: DayNumber = 2_932_896  // 9999-12-31

type Year = Int where 1 <= it <= 9999

// How many years "circa" reaches on each side of its year.
pub type CircaYears = Int where 0 <= it <= 9999

// A closed range, so both ends are in it.
pub data Range { earliest: DayNumber, latest: DayNumber } where earliest <= latest

pub spec fn Range.has(self, date: Date) -> Bool { @earliest <= date.day_number() <= @latest }

// ## A day, a month or a year

type Precision = day | month | year

// The day, the month or the year that `first` begins.
pub type Period { pub readonly first: Date, precision: Precision }
  where first.year >= 1,
    precision is :day or first.day == 1,
    precision is not :year or first.month == 1

pub fn Period.last(self) -> Date {
  match @precision {
    :day => @first
    :month => Date { ..@first, day: time.days_in_month(@first.year, @first.month) }
    :year => Date { year: @first.year, month: 12, day: 31 }
  }
}

pub Period is Shown {
  fn text(self) -> Text {
    match @precision {
      :day => "{@first}"
      :month => "{@first.year_month()}"
      :year => @first.year.zero_pad(4)
    }
  }
}

pub Period is FromText {
  misfit = "must be a day, a month or a year, as in 1940-05-14, 1940-05 or 1940"

  fn read(text: Str) -> Period? {
    year = try read_year(text.cut('-').0)
    match text.count("-") {
      0 => Period { first: Date { year, month: 1, day: 1 }, precision: :year }
      1 => Period { first: (try YearMonth.parse(text)).first_day(), precision: :month }
      else => Period { first: try Date.parse(text), precision: :day }
    }
  }
}

// It takes four digits, so that "38" isn't saved as a year of the first century.
fn read_year(text: Str) -> Year? {
  if text.size != 4 { return none }
  Year.of(try text.parse_digits(10))
}

// ## Fuzzy dates

type Wording =
  | during(Period)
  | circa(Year)
  | before(Period)
  | after(Period)
  | between(Period, Period)
  | by(Period)
  | unknown

pub type FuzzyDate { wording: Wording } where wording.allows_some_day()

fn Wording.allows_some_day(self) -> Bool {
  match self {
    :during(_) | :circa(_) | :by(_) | :unknown => true
    :before(period) => period.first.day_number() > first_day
    :after(period) => period.last().day_number() < last_day
    :between(start, end) => start.first.day_number() <= end.last().day_number()
  }
}

pub fn FuzzyDate.range(self, circa_years: CircaYears) -> Range {
  claim every date: Date {
    if date.year >= 1 { @allows(date, circa_years) == result.has(date) }
  }

  match @wording {
    :during(period) => range_of(period.first, period.last())
    :circa(year) => range_of(
      Date { year: max(year - circa_years, 1), month: 1, day: 1 },
      Date { year: min(year + circa_years, 9999), month: 12, day: 31 },
    )
    :before(period) => Range { earliest: first_day, latest: period.first.day_number() - 1 }
    :after(period) => Range { earliest: period.last().day_number() + 1, latest: last_day }
    :between(start, end) => range_of(start.first, end.last())
    :by(period) => Range { earliest: first_day, latest: period.last().day_number() }
    :unknown => Range { earliest: first_day, latest: last_day }
  }
}

fn range_of(first: Date, last: Date) -> Range {
  Range { earliest: first.day_number(), latest: last.day_number() }
}

pub FuzzyDate is Shown {
  fn text(self) -> Text {
    match @wording {
      :during(period) => "{period}"
      :circa(year) => "circa {year.zero_pad(4)}"
      :before(period) => "before {period}"
      :after(period) => "after {period}"
      :between(start, end) => "between {start} and {end}"
      :by(period) => "by {period}"
      :unknown => "unknown"
    }
  }
}

pub FuzzyDate is FromText {
  misfit = "must be a date such as 1940-05-14, 1940-05, 1940, circa 1940, before 1940, after 1940, by 1940, between 1938 and 1940 or unknown"

  fn read(text: Str) -> FuzzyDate? {
    lower = text.lower_ascii()
    wording: Wording = match lower.words().list() {
      ["unknown"] => :unknown
      [period] => :during(try Period.read(period))
      ["circa", year] => :circa(try read_year(year))
      ["before", period] => :before(try Period.read(period))
      ["after", period] => :after(try Period.read(period))
      ["by", period] => :by(try Period.read(period))
      ["between", start, "and", end] => :between(try Period.read(start), try Period.read(end))
      else => return none
    }

    if wording.allows_some_day() { FuzzyDate { wording } } else { none }
  }
}

// ## What the words mean
// These speak only of the calendar's years, months and days, and share nothing with the ranges.

pub spec fn FuzzyDate.allows(self, date: Date, circa_years: Int) -> Bool {
  match @wording {
    :during(period) => period.place_of(date) == 0
    :circa(year) => year - circa_years <= date.year <= year + circa_years
    :before(period) => period.place_of(date) < 0
    :after(period) => period.place_of(date) > 0
    :between(start, end) => start.place_of(date) >= 0 and end.place_of(date) <= 0
    :by(period) => period.place_of(date) <= 0
    :unknown => true
  }
}

// This is negative for a date before the period, 0 for one in it, and positive for one after it.
spec fn Period.place_of(self, date: Date) -> Int {
  if date.year != @first.year or @precision is :year { return date.year - @first.year }
  if date.month != @first.month or @precision is :month { return date.month - @first.month }
  date.day - @first.day
}
