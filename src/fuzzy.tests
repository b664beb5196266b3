fn days(text: Str, circa_years: CircaYears = 5) -> Text {
  range = (FuzzyDate.read(text) else panic("that isn't a date")).range(circa_years)
  "{Date.from_day_number(range.earliest)} to {Date.from_day_number(range.latest)}"
}

test "a day, a month or a year covers all of its days" {
  expect days("1940-05-14") == "1940-05-14 to 1940-05-14"
  expect days("1940-02") == "1940-02-01 to 1940-02-29"
  expect days("1900-02") == "1900-02-01 to 1900-02-28"
  expect days("1940") == "1940-01-01 to 1940-12-31"
}

test "circa widens by whole years, as far as the calendar goes" {
  expect days("circa 1940") == "1935-01-01 to 1945-12-31"
  expect days("circa 1940", 0) == "1940-01-01 to 1940-12-31"
  expect days("circa 0003") == "0001-01-01 to 0008-12-31"
  expect days("circa 9998") == "9993-01-01 to 9999-12-31"
}

test "before and after leave out their date, and between includes both of its" {
  expect days("before 1940") == "0001-01-01 to 1939-12-31"
  expect days("before 1940-03-01") == "0001-01-01 to 1940-02-29"
  expect days("after 1940-05") == "1940-06-01 to 9999-12-31"
  expect days("between 1938-11 and 1940") == "1938-11-01 to 1940-12-31"
  expect days("between 1940-05 and 1940") == "1940-05-01 to 1940-12-31"
}

test "by includes its date, and unknown allows every day" {
  expect days("by 1940") == "0001-01-01 to 1940-12-31"
  expect days("by 1940-02") == "0001-01-01 to 1940-02-29"
  expect days("By 0001-01-01") == "0001-01-01 to 0001-01-01"
  expect days(" Unknown ") == "0001-01-01 to 9999-12-31"
}

test "capitals and spaces don't matter" {
  expect days("  Between 1938   AND 1940 ") == days("between 1938 and 1940")
}

test "text that isn't a date is refused" {
  text = each(
    "",
    "38",
    "19400",
    "+940",
    "0000",
    "0000-01",
    "0000-01-01",
    "1940-5",
    "1940-13",
    "1900-02-29",
    "1940-05-14-1",
    "circa",
    "circa 1940-05",
    "before circa 1940",
    "between 1938",
    "1940 or so",
    "by",
    "by circa 1940",
    "by unknown",
    "before unknown",
    "between unknown and 1940",
    "unknown 1940",
  )
  expect FuzzyDate.read(text) is none
}

test "a date that allows no day is refused" {
  expect FuzzyDate.read(each("between 1941 and 1940", "before 0001", "after 9999-12")) is none
}

// Dates are saved as their text.
test "a date reads back from its text" (date: FuzzyDate) { expect FuzzyDate.read("{date}") == date }

test "any text is read or refused" (text: Text) {
  if FuzzyDate.read(text) is some(date) { expect FuzzyDate.read("{date}") == date }
}
