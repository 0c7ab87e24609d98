// The churches' formulas for the day of Easter.
import ./days { Weekday, Year, day_of_month, month_end }

// Easter is the Sunday after the church's full moon, which its tables put on March 21 or up to 28
// days later. The tables repeat every 19 years, apart from a correction in some centuries.
internal fn easter(year: Year) -> Int {
  // It's a Sunday from March 22 to April 25.
  claim day_of_month(result, year, 3) >= 22
    and day_of_month(result, year, 4) <= 25
    and days.weekday_of(result) == :sunday

  cycle_year = year.floor_mod(19)
  century = year.floor_div(100)
  correction = century - century.floor_div(4) - (8 * century + 13).floor_div(25)
  moon = (19 * cycle_year + 15 + correction).floor_mod(30)
  is_a_day_early = moon == 29 or (moon == 28 and cycle_year > 10)
  sunday_after(month_end(year, 2) + 21 + if is_a_day_early { moon - 1 } else { moon })
}

// The Orthodox churches use the uncorrected tables, and the Julian calendar's March 21.
internal fn orthodox_easter(year: Year) -> Int {
  // It's a Sunday from March to July, since the Julian calendar drifts.
  claim month_end(year, 2) < result <= month_end(year, 7) and days.weekday_of(result) == :sunday

  julian_lag = year.floor_div(100) - year.floor_div(400) - 2
  moon = (19 * year.floor_mod(19) + 15) % 30
  sunday_after(month_end(year, 2) + 21 + julian_lag + moon)
}

fn sunday_after(day: days.Day) -> Int { Weekday.sunday.on_or_before(day + 7) }
