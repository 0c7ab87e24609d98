import ./samples { date, span }

test "every month ends when the standard library says" {
  for year in 0..=9999 {
    for month in 1..=12 {
      expect month_end(year, month) == time.YearMonth { year, month }.last_day().day_number()
    }
  }
}

test "weekdays agree with the standard library's" (day: DayNumber) {
  expect Int(weekday_of(day)) + 1 == Date.from_day_number(day).weekday()
}

test "a span has its dates in order, and within the years 0 to 9999" {
  expect Span.of(date("2024-03-02"), date("2024-03-01")) is none
  expect Span.of_days(0, 0) == span("1970-01-01", "1970-01-01")
  expect Span.of_days(-719_528, 2_932_896) == span("0000-01-01", "9999-12-31")
  expect Span.of_days(-719_529, 0) is none
  expect Span.of_days(0, 2_932_897) is none
}
