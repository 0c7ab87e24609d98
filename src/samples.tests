// Helpers that several modules' tests share.
import time { Date }
import ./calendar { Calendar }
import ./calendar_rules { Naming, Rules, Weeks }
import ./comparison { Alignment }
import ./days { Span, Weekday }
import ./holiday_lists { Listed }
import ./holidays { Holiday, MonthDay, Name, NthWeekday }
import ./schedule { Schedule }
import ./year_end { YearEnd }

pub fn date(text: Str) -> Date { Date.parse(text) else panic("a test has a bad date") }

pub fn span(first: Str, last: Str) -> Span { Span { first: date(first), last: date(last) } }

// The National Retail Federation's 4-5-4 calendar.
pub fn nrf_rules() -> Rules {
  Rules {
    year_end: YearEnd { rule: :nearest, weekday: :saturday, month: 1 },
    named_for: :start,
    pattern: [4, 5, 4],
  }
}

pub fn nrf() -> Calendar { Calendar.new(nrf_rules()) }

pub type Pattern = four_four_five | five_four_four | thirteen_fours | uneven

// Generated Rules would seldom be valid, so tests generate one of these.
pub data AnyCalendar { year_end: YearEnd, named_for: Naming, pattern: Pattern, long_period: u8 }

pub fn AnyCalendar.period_weeks(self) -> List<Weeks> {
  match @pattern {
    :four_four_five => [4, 4, 5, 4, 4, 5, 4, 4, 5, 4, 4, 5]
    :five_four_four => [5, 4, 4, 5, 4, 4, 5, 4, 4, 5, 4, 4]
    :thirteen_fours => [4, 4, 4, 4, 4, 4, 4, 4, 4, 4, 4, 4, 4]
    :uneven => [1, 50, 1]
  }
}

pub fn AnyCalendar.extra_week_period(self) -> Int { Int(@long_period) % @period_weeks().size + 1 }

pub fn AnyCalendar.build(self) -> Calendar {
  Calendar.new(Rules {
    year_end: @year_end,
    named_for: @named_for,
    pattern: @period_weeks(),
    extra_week_period: @extra_week_period(),
  })
}

pub fn fixed_holiday(name: Name, month: time.Month, day: time.Day) -> Holiday {
  Holiday { name, on: :fixed(MonthDay { month, day }) }
}

// A listed holiday that has ended, so that it never runs out.
pub fn ended_holiday(name: Name, dates: [Date]) -> Holiday {
  Holiday { name, on: :listed(Listed { dates, through: date("9999-12-31") }) }
}

pub fn closed(holiday: Holiday) -> Holiday { Holiday { ..holiday, closed: true } }

// These are close together, so that they often land on each other, or on each other's partners.
pub type HolidayKind =
  | easter
  | good_friday
  | orthodox_easter
  | april_fools
  | march_31
  | first_monday
  | new_year
  | new_years_eve
  | leap_day

fn HolidayKind.holiday(self) -> Holiday {
  name = Name.of(@name) else panic("a case has a name")
  match self {
    :easter => Holiday { name, on: :easter }
    :good_friday => Holiday { name, on: :easter, offset: -2 }
    :orthodox_easter => Holiday { name, on: :orthodox_easter }
    :april_fools => fixed_holiday(name, 4, 1)
    :march_31 => fixed_holiday(name, 3, 31)
    :first_monday => Holiday {
      name,
      on: :weekday(NthWeekday { nth: :first, weekday: :monday, month: 4 }),
    }
    :new_year => fixed_holiday(name, 1, 1)
    :new_years_eve => fixed_holiday(name, 12, 31)
    :leap_day => fixed_holiday(name, 2, 29)
  }
}

// Spans that are generated freely would seldom meet, so these are all within a few years.
pub data NearSpan { start: NearDay, extra_days: u8 }
pub type NearDay = Int where 0 <= it <= 1200

pub fn NearSpan.build(self) -> Span {
  first = date("2022-01-01").day_number() + @start
  Span.of_days(first, first + Int(@extra_days)) else panic("it's in range")
}

pub data AnySchedule {
  holidays: List<(HolidayKind, Bool)>,
  closed_weekday: Weekday?,
  closures: List<NearSpan>,
}

pub fn AnySchedule.build(self) -> Schedule {
  var holidays = List<Holiday>()
  for (kind, is_closed) in @holidays {
    if holidays.any(holiday => holiday.name == kind.name) { continue }
    holidays.push(Holiday { ..kind.holiday(), closed: is_closed })
  }

  Schedule {
    holidays,
    closed_weekdays: if @closed_weekday is some(weekday) { [weekday] } else { [] },
    closures: @closures.first_items(3).map(closure => closure.build()),
  }
}

// Butcher's formula, which works in months and days.
pub fn butchers_easter(year: time.Year) -> Date? {
  (a, b, c) = (year % 19, year / 100, year % 100)
  h = (19 * a + b - b / 4 - (b - (b + 8) / 25 + 1) / 3 + 15) % 30
  l = (32 + 2 * (b % 4) + 2 * (c / 4) - h - c % 4) % 7
  n = h + l - 7 * ((a + 11 * h + 22 * l) / 451) + 114
  Date.of(year, n / 31, n % 31 + 1)
}

// Meeus's formula gives a date in the Julian calendar, whose March 1 of the year 0 was
// day -719,470.
pub fn meeus_orthodox_easter(year: time.Year) -> Date {
  d = (19 * (year % 19) + 15) % 30
  e = (2 * (year % 4) + 4 * (year % 7) - d + 34) % 7
  Date.from_day_number(-719_470 + 365 * year + year / 4 + 21 + d + e)
}

// A slow model of a schedule, which asks about one date at a time and shares none of its code.
pub fn falls_on(holiday: Holiday, day: Date) -> Bool {
  base = day.plus_days(-holiday.offset) else panic("the model needs a year of dates on each side")
  match holiday.on {
    :fixed(rule) => base.month == rule.month and base.day == rule.day
    :weekday(rule) => {
      is_last = base.day + 7 > base.year_month().last_day().day
      is_nth = if rule.nth == :last { is_last } else { (base.day - 1) / 7 == Int(rule.nth) }
      base.month == rule.month and base.weekday() == Int(rule.weekday) + 1 and is_nth
    }
    :easter => base == butchers_easter(base.year)
    :orthodox_easter => base == meeus_orthodox_easter(base.year)
    :listed(listed) => listed.dates.has(base)
  }
}

pub fn trades_on(schedule: Schedule, day: Date) -> Bool {
  schedule.closed_weekdays.all(weekday => Int(weekday) + 1 != day.weekday())
    and schedule.closures.all(closure => day < closure.first or day > closure.last)
    and not schedule.holidays.any(holiday => holiday.closed and falls_on(holiday, day))
}

// A slow model of a day's usual partner.
pub fn usual_partner(day: Date, calendar: Calendar, alignment: Alignment) -> Date {
  if alignment == :same_date {
    return Date.of(day.year - 1, day.month, day.day)
      else Date.of(day.year - 1, 2, 28)
      else panic("in range")
  }

  follows_long_year = calendar.year(calendar.locate(day).year - 1).week_count == 53
  days_back = if alignment == :same_week and follows_long_year { 371 } else { 364 }
  day.plus_days(-days_back) else panic("in range")
}
