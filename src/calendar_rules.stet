// The rules that a business gives for its calendar, and what they mean. A Calendar's claims are
// stated in these words, so they mustn't share its code, apart from the year end. Years go by their
// names here, and periods count from 1.
import ./days { Span }
import ./year_end { YearEnd }

// Whether a year from February 2023 to January 2024 is called 2023 or 2024.
pub type Naming = start | end

pub type Weeks = Int where 1 <= it <= 52

pub data Rules {
  year_end: YearEnd,
  named_for: Naming,
  pattern: List<Weeks>,            // weeks in each period, repeated to fill 52, such as [4, 5, 4]
  extra_week_period: Int? = none,  // the period that grows in a 53-week year, or else the last
}

pub spec fn Rules.pattern_fits(self) -> Bool { @pattern.sum() > 0 and 52 % @pattern.sum() == 0 }

pub spec fn Rules.period_count(self) -> Int {
  if @pattern_fits() { 52 / @pattern.sum() * @pattern.size } else { 0 }
}

pub spec fn Rules.long_period(self) -> Int { @extra_week_period else @period_count() }

// The fiscal years that can hold a Date, with a margin.
pub spec fn is_year(name: Int) -> Bool { -3 <= name <= 10_002 }

// The claims of `YearEnd.last_day` leave it just one day to return.
pub spec fn Rules.last_day(self, year: Int) -> Int {
  require -10 <= year < 10_010

  // A year that's named for its first month ends eleven months after that one.
  first_month = @year_end.month % 12 + 1
  ends_next_year = @named_for == :start and first_month + 11 > 12
  @year_end.last_day(if ends_next_year { year + 1 } else { year })
}

pub spec fn Rules.first_day(self, year: Int) -> Int {
  require is_year(year)

  @last_day(year - 1) + 1
}

pub spec fn Rules.has_extra_week(self, year: Int) -> Bool {
  require is_year(year)

  @last_day(year) - @last_day(year - 1) == 7 * 53
}

pub proof fn years_are_whole_weeks(rules: Rules, year: Int) {
  require is_year(year)

  claim (rules.last_day(year) - rules.last_day(year - 1)) is 364 | 371

  prove rules.year_end.week_count(year) is 52 | 53
  prove rules.year_end.week_count(year + 1) is 52 | 53
}

pub spec fn Rules.weeks_in(self, year: Int, period: Int) -> Int {
  require is_year(year), @pattern.size > 0, period >= 1

  usual = @pattern[(period - 1) % @pattern.size]
  if period == @long_period() and @has_extra_week(year) { usual + 1 } else { usual }
}

// A period's last day. For period 0, that's the day before the year starts.
pub spec fn Rules.period_end(self, year: Int, period: Int) -> Int {
  require is_year(year), @pattern.size > 0

  if period <= 0 { return @last_day(year - 1) }
  @period_end(year, period - 1) + 7 * @weeks_in(year, period)
}

pub spec fn Rules.has_period(self, year: Int, period: Int) -> Bool {
  is_year(year) and @pattern.size > 0 and 1 <= period <= @period_count()
}

pub spec fn Rules.is_in_period(self, day: Int, year: Int, period: Int) -> Bool {
  @has_period(year, period) and @period_end(year, period - 1) < day <= @period_end(year, period)
}

// Whether a year, and that many days before it, are all in the years 0 to 9999.
pub spec fn Rules.has_dates(self, year: Int, days_before: Int) -> Bool {
  0 <= year <= 9999
    and days.is_date(@first_day(year) - days_before)
    and days.is_date(@last_day(year))
}

// The part of a span that's in one period.
pub data Part { year: Int, period: Int, dates: Span }

// Whether a part is all that the span has of the period that it names.
pub spec fn Rules.is_part_of(self, part: Part, span: Span) -> Bool {
  @has_period(part.year, part.period)
    and part.dates.first.day_number()
      == max(span.first.day_number(), @period_end(part.year, part.period - 1) + 1)
    and part.dates.last.day_number()
      == min(span.last.day_number(), @period_end(part.year, part.period))
}

// Whether the parts follow each other through the span, with no day left out or in two of them.
pub spec fn parts_fill(parts: [Part], span: Span) -> Bool {
  parts.size > 0
    and parts[0].dates.first.day_number() == span.first.day_number()
    and parts[parts.size - 1].dates.last.day_number() == span.last.day_number()
    and every i in 1..parts.size {
      parts[i].dates.first.day_number() == parts[i - 1].dates.last.day_number() + 1
    }
}
