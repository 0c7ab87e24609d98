// Slow models that several modules' tests compare the code with. They say again what it does on
// purpose, so they mustn't share its helpers or constants.
import time { Date }
import ./calendar { Calendar }
import ./comparison { Alignment }
import ./holidays { Holiday }
import ./schedule { Schedule }

// Butcher's formula, which works in months and days.
pub fn butchers_easter(year: time.Year) -> Date? {
  (a, b, c) = (year % 19, year / 100, year % 100)
  h = (19 * a + b - b / 4 - (b - (b + 8) / 25 + 1) / 3 + 15) % 30
  l = (32 + 2 * (b % 4) + 2 * (c / 4) - h - c % 4) % 7
  n = h + l - 7 * ((a + 11 * h + 22 * l) / 451) + 114
  Date.of(year, n / 31, n % 31 + 1)
}

// Meeus's formula gives a date in the Julian calendar, whose March 1 of the year 0 was
// day -719,470.
pub fn meeus_orthodox_easter(year: time.Year) -> Date {
  d = (19 * (year % 19) + 15) % 30
  e = (2 * (year % 4) + 4 * (year % 7) - d + 34) % 7
  Date.from_day_number(-719_470 + 365 * year + year / 4 + 21 + d + e)
}

// This and the next two model a schedule, by asking about one date at a time.
pub fn falls_on(holiday: Holiday, day: Date) -> Bool {
  base = day.plus_days(-holiday.offset) else panic("the model needs a year of dates on each side")
  match holiday.on {
    :fixed(rule) => base.month == rule.month and base.day == rule.day
    :weekday(rule) => {
      is_last = base.day + 7 > base.year_month().last_day().day
      is_nth = if rule.nth == :last { is_last } else { (base.day - 1) / 7 == Int(rule.nth) }
      base.month == rule.month and base.weekday() == Int(rule.weekday) + 1 and is_nth
    }
    :easter => base == butchers_easter(base.year)
    :orthodox_easter => base == meeus_orthodox_easter(base.year)
    :listed(listed) => listed.dates.has(base)
  }
}

pub fn trades_on(schedule: Schedule, day: Date) -> Bool {
  schedule.closed_weekdays.all(weekday => Int(weekday) + 1 != day.weekday())
    and schedule.closures.all(closure => day < closure.first or day > closure.last)
    and not schedule.holidays.any(holiday => holiday.closed and falls_on(holiday, day))
}

pub fn holiday_on(schedule: Schedule, day: Date) -> Text? {
  schedule.holidays.first_where(holiday => falls_on(holiday, day)).map(holiday => holiday.name)
}

pub fn usual_partner(day: Date, calendar: Calendar, alignment: Alignment) -> Date {
  if alignment == :same_date {
    return Date.of(day.year - 1, day.month, day.day)
      else Date.of(day.year - 1, 2, 28)
      else panic("in range")
  }

  follows_long_year = calendar.year(calendar.locate(day).year - 1).week_count == 53
  days_back = if alignment == :same_week and follows_long_year { 371 } else { 364 }
  day.plus_days(-days_back) else panic("in range")
}
