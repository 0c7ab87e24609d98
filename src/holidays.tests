import ./samples { date, span }
import ./slow_models { falls_on }

fn dates_in(on: Rule, offset: Offset, year: time.Year) -> Text {
  whole_year = Span {
    first: Date { year, month: 1, day: 1 },
    last: Date { year, month: 12, day: 31 },
  }

  found = Holiday { name: "it", on, offset }.days_within(whole_year)
  found.map(day => "{Date.from_day_number(day)}").join(" ")
}

fn fixed(month: time.Month, day: time.Day) -> Rule { :fixed(MonthDay { month, day }) }

fn nth(nth: Nth, weekday: Weekday, month: time.Month) -> Rule {
  :weekday(NthWeekday { nth, weekday, month })
}

// An Islamic year is 11 days short, so this falls twice in 2033.
fn eid() -> Rule {
  :listed(Listed { dates: [date("2032-01-14"), date("2033-01-02"), date("2033-12-23")] })
}

test dates_in {
  :easter, 0, 2024                     => "2024-03-31"
  :easter, -2, 2024                    => "2024-03-29"
  :easter, 0, 2285                     => "2285-03-22"
  :easter, 0, 2038                     => "2038-04-25"
  :easter, 0, 1954                     => "1954-04-18"
  :easter, 0, 1981                     => "1981-04-19"
  :orthodox_easter, 0, 2024            => "2024-05-05"
  :orthodox_easter, 0, 2025            => "2025-04-20"
  :orthodox_easter, 0, 2100            => "2100-05-02"
  nth(:fourth, :thursday, 11), 1, 2024 => "2024-11-29"
  nth(:fourth, :thursday, 11), 4, 2024 => "2024-12-02"
  nth(:last, :monday, 5), 0, 2021      => "2021-05-31"
  nth(:first, :monday, 9), 0, 2025     => "2025-09-01"
  fixed(2, 29), 0, 2024                => "2024-02-29"
  fixed(2, 29), 0, 2100                => ""
  fixed(1, 1), -1, 9999                => "9999-12-31"
  fixed(12, 31), 1, 0                  => "0000-01-01"
  eid(), 0, 2033                       => "2033-01-02 2033-12-23"
  eid(), -2, 2032                      => "2032-01-12 2032-12-31"
  eid(), 0, 2034                       => ""
}

test "an nth weekday agrees with a search of the month" (rule: NthWeekday, year: time.Year) {
  month = time.YearMonth { year, month: rule.month }
  found = month.first_day()
    .through(month.last_day())
    .filter(date => date.weekday() == Int(rule.weekday) + 1)
  index = if rule.nth == :last { found.size - 1 } else { Int(rule.nth) }
  expect rule.day_in(year) == found[index].day_number()
}

type InnerDay = Int where -719_000 <= it <= 2_930_000

test "any holiday agrees with asking about each date" (on: Rule, offset: Offset, first: InnerDay) {
  holiday = Holiday { name: "it", on, offset }
  dates = Span.of_days(first, first + 400) else panic("it's in range")
  expect holiday.days_within(dates).map(day => Date.from_day_number(day))
    == dates.first.through(dates.last).filter(day => falls_on(holiday, day))
}

test "a span's first and last days count" {
  christmas = Holiday { name: "Christmas", on: fixed(12, 25) }
  expect christmas.days_within(span("2023-12-25", "2024-12-25")).size == 2
  expect christmas.days_within(span("2023-12-26", "2024-12-24")).is_empty()
}
