import ./calendar_rules { Naming }
import ./samples { AnyCalendar, date, nrf, nrf_rules, span }
import ./year_end { YearEnd }

test "the NRF's 2023 has its extra week in January" {
  year = nrf().year(2023)
  expect year.dates == span("2023-01-29", "2024-02-03")
  expect year.week_count == 53
  expect year.periods.map(period => period.week_count) == [4, 5, 4, 4, 5, 4, 4, 5, 4, 4, 5, 5]
  expect year.periods[10].dates == span("2023-11-26", "2023-12-30")
}

test "an extra week in an earlier period moves the later ones" {
  calendar = Calendar.new(Rules { ..nrf_rules(), extra_week_period: 1 })
  expect calendar.year(2023).periods[1].dates == span("2023-03-05", "2023-04-08")
  expect calendar.year(2024).periods[0].week_count == 4
}

test "a year is named for the calendar year of its first or last month" {
  expect Calendar.new(Rules { ..nrf_rules(), named_for: :end }).year(2024).dates
    == span("2023-01-29", "2024-02-03")

  year_end = YearEnd { rule: :nearest, weekday: :saturday, month: 12 }
  calendar = Calendar.new(Rules { ..nrf_rules(), year_end, named_for: each(Naming.all) })
  expect calendar.year(2020).dates == span("2019-12-29", "2021-01-02")
}

fn locate(text: Str) -> (Int, Int, Int, Int) {
  position = nrf().locate(date(text))
  (position.year, position.period, position.week, position.day_of_week)
}

test locate {
  "2023-01-29" => (2023, 1, 1, 1)
  "2024-02-03" => (2023, 12, 53, 7)
  "2024-02-04" => (2024, 1, 1, 1)
  "2024-02-29" => (2024, 1, 4, 5)
  "0000-01-01" => (-1, 11, 48, 7)
  "9999-12-31" => (9999, 11, 48, 6)
}

test "a pattern has to fill 52 weeks" {
  pattern: List<Weeks> = each([], [4, 4, 4], [52, 1], [4, 5, 4, 4])
  expect Calendar.new(Rules { ..nrf_rules(), pattern }) fails :bad_pattern
}

test "the extra week needs a period that exists" {
  number = each(0, 13, Int.min_value())
  expect Calendar.new(Rules { ..nrf_rules(), extra_week_period: number }) fails :no_such_period(_)
}

test "a year that needs dates outside 0 to 9999 is refused" {
  expect nrf().year(each(-1, 9999, Int.max_value())) fails :year_out_of_range(_)
  expect nrf().year(each(0, 9998)) succeeds
}

type InnerYear = Int where 2 <= it <= 9997

test "counting off days by the pattern agrees with the calendar" (
  sample: AnyCalendar,
  name: InnerYear,
) {
  calendar = sample.build()
  year = calendar.year(name)
  expect year.periods.size == sample.period_weeks().size

  var today = calendar.year(name - 1).dates.last, week = 0
  for index, usual_weeks in sample.period_weeks() {
    period = index + 1
    is_long = year.week_count == 53 and period == sample.extra_week_period()
    week_count = if is_long { usual_weeks + 1 } else { usual_weeks }
    first = today.plus_days(1) else panic("in range")
    for _ in 0..week_count {
      week += 1
      for day_of_week in 1..=7 {
        today = today.plus_days(1) else panic("in range")
        expect calendar.locate(today) == Position { year: name, period, week, day_of_week }
      }
    }

    expect year.periods[index]
      == Period { number: period, dates: Span { first, last: today }, week_count }
  }

  expect year.dates == Span { first: year.periods[0].dates.first, last: today }
}
