import ./helpers { date, terms_with }

fn spans(start: Str, year_count: Size) -> List<Text> {
  terms = Terms { ..terms_with(List.filled(year_count, 0)), start: date(start) }
  terms.years().map(year => "{year.first_day} {year.last_day} {year.day_count()}")
}

test "years run from anniversary to anniversary" {
  expect spans("2026-10-01", 2) == ["2026-10-01 2027-09-30 365", "2027-10-01 2028-09-30 366"]
}

test "February 29's anniversary is the 28th, until it comes again" {
  years = spans("2024-02-29", 5)
  expect years[0] == "2024-02-29 2025-02-27 365"
  expect years[3..] == ["2027-02-28 2028-02-28 366", "2028-02-29 2029-02-27 365"]
}

test "terms that can't be kept are refused" {
  expect terms_with([]).years() fails :no_years
  expect spans("9998-12-31", 1) == ["9998-12-31 9999-12-30 365"]
  expect spans("9999-01-01", 1) fails :ends_too_late
  expect terms_with([54_750, 54_751]).years() fails :minimum_out_of_reach(2, 54_750)
}

test "the days' shares differ by one unit at most" (minimum: u32) {
  shares = Year { first_day: date("2025-01-01"), last_day: date("2025-12-31"), minimum }.shares()
  expect shares.all(share => share == minimum / 365 or share == minimum / 365 + 1)
  expect shares.sum() == minimum
}
