// Helpers that several modules' tests share.
import time { Date }
import ./calendar { Calendar, Naming, Rules, Weeks }
import ./days { Span }
import ./year_end { YearEnd }

pub fn date(text: Str) -> Date { Date.parse(text) else panic("a test has a bad date") }

pub fn span(first: Str, last: Str) -> Span { Span { first: date(first), last: date(last) } }

// The National Retail Federation's 4-5-4 calendar.
pub fn nrf_rules() -> Rules {
  Rules {
    year_end: YearEnd { rule: :nearest, weekday: :saturday, month: 1 },
    named_for: :start,
    pattern: [4, 5, 4],
  }
}

pub fn nrf() -> Calendar { Calendar.new(nrf_rules()) }

pub type Pattern = four_four_five | five_four_four | thirteen_fours | uneven

// Generated Rules would seldom be valid, so tests generate one of these.
pub data AnyCalendar { year_end: YearEnd, named_for: Naming, pattern: Pattern, long_period: u8 }

pub fn AnyCalendar.period_weeks(self) -> List<Weeks> {
  match @pattern {
    :four_four_five => [4, 4, 5, 4, 4, 5, 4, 4, 5, 4, 4, 5]
    :five_four_four => [5, 4, 4, 5, 4, 4, 5, 4, 4, 5, 4, 4]
    :thirteen_fours => [4, 4, 4, 4, 4, 4, 4, 4, 4, 4, 4, 4, 4]
    :uneven => [1, 50, 1]
  }
}

pub fn AnyCalendar.extra_week_period(self) -> Int { Int(@long_period) % @period_weeks().size + 1 }

pub fn AnyCalendar.build(self) -> Calendar {
  Calendar.new(Rules {
    year_end: @year_end,
    named_for: @named_for,
    pattern: @period_weeks(),
    extra_week_period: @extra_week_period(),
  })
}
