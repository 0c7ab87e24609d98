// Where one fiscal year stops and the next starts. Here a year is known by the calendar year of
// the month that it ends at, whatever the business calls it.
import json { Json }
import time { DayNumber }
import ./days { Day, Weekday, Year, month_end }

pub type Rule =
  | last     // the last such weekday in the month
  | nearest  // the one nearest to the month's last day, which may be early in the next month

// For example, "the Saturday nearest to the end of January".
pub data YearEnd is Json { rule: Rule, weekday: Weekday, month: time.Month }

internal fn YearEnd.last_day(self, year: Year) -> Day {
  spec days_late = result - month_end(year, @month)

  claim days.weekday_of(result) == @weekday
  claim if @rule == :last { -6 <= days_late <= 0 } else { -3 <= days_late <= 3 }

  leeway = match @rule {
    :last => 0
    :nearest => 3
  }

  @weekday.on_or_before(month_end(year, @month) + leeway)
}

internal fn YearEnd.week_count(self, year: Year) -> Int {
  require year > -10
  claim result == 52 or result == 53
  claim @last_day(year) == @last_day(year - 1) + 7 * result

  (@last_day(year) - @last_day(year - 1)) / 7
}

internal fn YearEnd.year_of(self, day: DayNumber) -> Year {
  claim -2 <= result <= 10_002
  claim @last_day(result - 1) < day <= @last_day(result)

  // 400 years have 146,097 days, so this starts at the answer or just before it.
  var year = (day + 719_528) * 400 / 146_097 - 1
  while @last_day(year) < day { year += 1 }

  year
}

// With `year_of`, this shows that a day is in exactly one year.
pub proof fn years_are_in_order(year_end: YearEnd, earlier: Year, later: Year) {
  claim if earlier <= later { year_end.last_day(earlier) <= year_end.last_day(later) }
}
