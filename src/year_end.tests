import time { Date }

fn last_date(year_end: YearEnd, year: Year) -> Text {
  "{Date.from_day_number(year_end.last_day(year))}"
}

const nrf = YearEnd { rule: :nearest, weekday: :saturday, month: 1 }
const apple = YearEnd { rule: :last, weekday: :saturday, month: 9 }

// These come from published calendars and annual reports.
test last_date {
  nrf, 2018   => "2018-02-03"
  nrf, 2023   => "2023-01-28"
  nrf, 2024   => "2024-02-03"
  nrf, 2026   => "2026-01-31"
  apple, 2022 => "2022-09-24"
  apple, 2023 => "2023-09-30"
}

test "the extra week turns up in the published years, and 71 times in 400" {
  var long_years = List<Int>()
  for year in 2001..=2400 {
    if nrf.week_count(year) == 53 { long_years.push(year) }
  }

  expect long_years[..6] == [2001, 2007, 2013, 2018, 2024, 2029]
  expect long_years.size == 71
}

test "a year that ends on the Sunday nearest December 31 is the ISO year" (day: DayNumber) {
  iso = YearEnd { rule: :nearest, weekday: :sunday, month: 12 }
  expect iso.year_of(day) == Date.from_day_number(day).iso_week().0
}
