// A fiscal calendar: years of whole weeks, which a pattern divides into periods.
import time { Date, DayNumber }
import ./calendar_rules { Naming, Part, Rules, Weeks }
import ./days { Span, Year }
import ./year_end { YearEnd }

pub type Problem = bad_pattern | no_such_period(Int) | year_out_of_range(Int)

Problem is Shown {
  fn text(self) -> Text {
    match self {
      :bad_pattern => "the pattern has to fill 52 weeks when it's repeated, as 4, 5, 4 does"
      :no_such_period(number) => "there's no period {number}"
      :year_out_of_range(year) => "fiscal year {year} needs dates outside the years 0 to 9999"
    }
  }
}

// Inside a Calendar, years are numbered as YearEnd numbers them, and periods from 0.
pub type Calendar {
  year_end: YearEnd,
  named_for: Naming,
  period_weeks: List<Weeks>,
  long_period: Size,
}
  claim @period_weeks.sum() == 52
  claim @long_period < @period_weeks.size

pub fn Calendar.new(rules: Rules) -> Calendar fails Problem {
  var period_weeks = List<Weeks>()
  while not rules.pattern.is_empty() and period_weeks.sum() < 52 {
    period_weeks.extend(rules.pattern)
  }

  if period_weeks.sum() != 52 { fail Problem.bad_pattern }

  number = rules.extra_week_period else period_weeks.size
  if not (1 <= number <= period_weeks.size) { fail Problem.no_such_period(number) }
  Calendar {
    year_end: rules.year_end,
    named_for: rules.named_for,
    period_weeks,
    long_period: number - 1,
  }
}

// How far a year's name is behind the calendar year of the month that it ends at.
fn Calendar.name_lag(self) -> Int {
  if @named_for == :start and @year_end.month != 12 { 1 } else { 0 }
}

// How many of the year's weeks come before a period. After the last period, that's all of them.
fn Calendar.weeks_before(self, year: Year, period: Size) -> Int {
  require year > -10, period <= @period_weeks.size
  claim 0 <= result <= 53

  extra_weeks = if period > @long_period { @year_end.week_count(year) - 52 } else { 0 }
  @period_weeks[..period].sum() + extra_weeks
}

fn Calendar.period_start(self, year: Year, period: Size) -> Int {
  require year > -10, period <= @period_weeks.size

  @year_end.last_day(year - 1) + 1 + 7 * @weeks_before(year, period)
}

// Where a date falls. Periods, weeks and days count from 1, and weeks run through the year.
pub data Position { year: Int, period: Int, week: Int, day_of_week: Int }

pub fn Calendar.locate(self, date: Date) -> Position {
  spec day = date.day_number()
  spec year = result.year + @name_lag()

  claim -2 <= year <= 10_002
  claim @year_end.last_day(year - 1) < day <= @year_end.last_day(year)
  claim 1 <= result.period <= @period_weeks.size
  claim @period_start(year, result.period - 1) <= day < @period_start(year, result.period)
  claim 1 <= result.week <= @year_end.week_count(year) and 1 <= result.day_of_week <= 7
  claim day == @year_end.last_day(year - 1) + 7 * (result.week - 1) + result.day_of_week

  @locate_day(date.day_number())
}

fn Calendar.locate_day(self, day: DayNumber) -> Position {
  year = @year_end.year_of(day)
  days_before = day - @year_end.last_day(year - 1) - 1
  var period = 1
  while @period_start(year, period) <= day {
    invariant 1 <= period <= @period_weeks.size and @period_start(year, period - 1) <= day

    period += 1
  }

  Position {
    year: year - @name_lag(),
    period,
    week: days_before / 7 + 1,
    day_of_week: days_before % 7 + 1,
  }
}

// With `locate`, this shows that a day is in exactly one period: each starts where the one before
// it stops, none is empty, and together they fill the year.
pub proof fn periods_fill_the_year(calendar: Calendar, year: Year, earlier: Size, later: Size) {
  spec count = calendar.period_weeks.size

  require year > -10, earlier < later <= count

  claim calendar.period_start(year, 0) == calendar.year_end.last_day(year - 1) + 1
  claim calendar.period_start(year, count) == calendar.year_end.last_day(year) + 1
  claim calendar.period_start(year, earlier) < calendar.period_start(year, later)
}

pub data FiscalYear { name: Int, dates: Span, week_count: Int, periods: List<Period> }
pub data Period { number: Int, dates: Span, week_count: Int }

pub fn Calendar.year(self, name: Int) -> FiscalYear fails Problem {
  // These are the same bounds that `locate` goes by.
  claim if succeeds {
    result.dates.first.day_number() == @year_end.last_day(name + @name_lag() - 1) + 1
      and result.dates.last.day_number() == @year_end.last_day(name + @name_lag())
      and result.dates.day_count() == 7 * result.week_count
      and result.periods.size == @period_weeks.size
  }

  claim if succeeds {
    every i, period in result.periods {
      period.number == i + 1
        and period.dates.first.day_number() == @period_start(name + @name_lag(), i)
        and period.dates.last.day_number() == @period_start(name + @name_lag(), i + 1) - 1
    }
  }

  too_far = Problem.year_out_of_range(name)
  year = (time.Year.of(name) else fail too_far) + @name_lag()
  dates = Span.of_days(@year_end.last_day(year - 1) + 1, @year_end.last_day(year)) else fail too_far

  var periods = List<Period>()
  for period in 0..@period_weeks.size {
    first = @period_start(year, period)
    next = @period_start(year, period + 1)
    periods.push(Period {
      number: period + 1,
      dates: Span.of_days(first, next - 1) else panic("a period is inside its year"),
      week_count: (next - first) / 7,
    })
  }

  FiscalYear { name, dates, week_count: @year_end.week_count(year), periods }
}

internal spec fn Calendar.holds(self, part: Part) -> Bool {
  year = part.year + @name_lag()
  -2 <= year <= 10_002
    and 1 <= part.period <= @period_weeks.size
    and @period_start(year, part.period - 1) <= part.dates.first.day_number()
    and part.dates.last.day_number() < @period_start(year, part.period)
}

// Cuts a span wherever a period ends.
pub fn Calendar.cut(self, span: Span) -> List<Part> {
  claim every part in result { @holds(part) }
  claim every part in result { span.covers(part.dates) }

  // No day is left out, or is in two parts.
  claim result.size > 0
  claim result[0].dates.first.day_number() == span.first.day_number()
  claim result[result.size - 1].dates.last.day_number() == span.last.day_number()
  claim every i in 1..result.size {
    result[i].dates.first.day_number() == result[i - 1].dates.last.day_number() + 1
  }

  var parts = List<Part>(), first: Int = span.first.day_number()
  while first <= span.last.day_number() {
    invariant if parts.is_empty() {
      first == span.first.day_number()
    } else {
      parts[0].dates.first.day_number() == span.first.day_number()
        and first == parts[parts.size - 1].dates.last.day_number() + 1
    }

    at = @locate_day(first)
    next = min(@period_start(at.year + @name_lag(), at.period), span.last.day_number() + 1)
    dates = Span.of_days(first, next - 1) else panic("a part is inside its span")
    parts.push(Part { year: at.year, period: at.period, dates })
    first = next
  }

  parts
}
