// Sample values that several modules' tests share, both fixed and generated.
import time { Date }
import ./calendar { Calendar }
import ./calendar_rules { Naming, Rules, Weeks }
import ./days { Span, Weekday }
import ./holiday_lists { Listed }
import ./holidays { Holiday, MonthDay, Name, NthWeekday }
import ./schedule { Schedule }
import ./year_end { YearEnd }

pub fn date(text: Str) -> Date { Date.parse(text) else panic("a test has a bad date") }

pub fn span(first: Str, last: Str) -> Span { Span { first: date(first), last: date(last) } }

// The National Retail Federation's 4-5-4 calendar.
pub fn nrf_rules() -> Rules {
  Rules {
    year_end: YearEnd { rule: :nearest, weekday: :saturday, month: 1 },
    named_for: :start,
    pattern: [4, 5, 4],
  }
}

pub fn nrf() -> Calendar { Calendar.new(nrf_rules()) }

pub type Pattern = four_four_five | five_four_four | thirteen_fours | uneven

// Generated Rules would seldom be valid, so tests generate one of these.
pub data AnyCalendar { year_end: YearEnd, named_for: Naming, pattern: Pattern, long_period: u8 }

pub fn AnyCalendar.period_weeks(self) -> List<Weeks> {
  match @pattern {
    :four_four_five => [4, 4, 5, 4, 4, 5, 4, 4, 5, 4, 4, 5]
    :five_four_four => [5, 4, 4, 5, 4, 4, 5, 4, 4, 5, 4, 4]
    :thirteen_fours => [4, 4, 4, 4, 4, 4, 4, 4, 4, 4, 4, 4, 4]
    :uneven => [1, 50, 1]
  }
}

pub fn AnyCalendar.extra_week_period(self) -> Int { Int(@long_period) % @period_weeks().size + 1 }

pub fn AnyCalendar.build(self) -> Calendar {
  Calendar.new(Rules {
    year_end: @year_end,
    named_for: @named_for,
    pattern: @period_weeks(),
    extra_week_period: @extra_week_period(),
  })
}

pub fn fixed_holiday(name: Name, month: time.Month, day: time.Day) -> Holiday {
  Holiday { name, on: :fixed(MonthDay { month, day }) }
}

// A listed holiday that has ended, so that it never runs out.
pub fn ended_holiday(name: Name, dates: [Date]) -> Holiday {
  Holiday { name, on: :listed(Listed { dates, through: date("9999-12-31") }) }
}

pub fn closed(holiday: Holiday) -> Holiday { Holiday { ..holiday, closed: true } }

// These are close together, so that they often land on each other, or on each other's partners.
pub type HolidayKind =
  | easter
  | good_friday
  | orthodox_easter
  | april_fools
  | march_31
  | first_monday
  | new_year
  | new_years_eve
  | leap_day

fn HolidayKind.holiday(self) -> Holiday {
  name = Name.of(@name) else panic("a case has a name")
  match self {
    :easter => Holiday { name, on: :easter }
    :good_friday => Holiday { name, on: :easter, offset: -2 }
    :orthodox_easter => Holiday { name, on: :orthodox_easter }
    :april_fools => fixed_holiday(name, 4, 1)
    :march_31 => fixed_holiday(name, 3, 31)
    :first_monday => Holiday {
      name,
      on: :weekday(NthWeekday { nth: :first, weekday: :monday, month: 4 }),
    }
    :new_year => fixed_holiday(name, 1, 1)
    :new_years_eve => fixed_holiday(name, 12, 31)
    :leap_day => fixed_holiday(name, 2, 29)
  }
}

// Spans that are generated freely would seldom meet, so these are all within a few years.
pub data NearSpan { start: NearDay, extra_days: u8 }
pub type NearDay = Int where 0 <= it <= 1200

pub fn NearSpan.build(self) -> Span {
  first = date("2022-01-01").day_number() + @start
  Span.of_days(first, first + Int(@extra_days)) else panic("it's in range")
}

pub data AnySchedule {
  holidays: List<(HolidayKind, Bool)>,
  closed_weekday: Weekday?,
  closures: List<NearSpan>,
}

pub fn AnySchedule.build(self) -> Schedule {
  var holidays = List<Holiday>()
  for (kind, is_closed) in @holidays {
    if holidays.any(holiday => holiday.name == kind.name) { continue }
    holidays.push(Holiday { ..kind.holiday(), closed: is_closed })
  }

  Schedule {
    holidays,
    closed_weekdays: if @closed_weekday is some(weekday) { [weekday] } else { [] },
    closures: @closures.first_items(3).map(closure => closure.build()),
  }
}
