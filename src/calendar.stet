// A fiscal calendar: years of whole weeks, which a pattern divides into periods.
import time { Date, DayNumber }
import ./calendar_rules { Part, Rules, Weeks, parts_fill }
import ./days { Span, Year }
import ./year_end

pub type Problem = bad_pattern | no_such_period(Int) | year_out_of_range(Int)

Problem is Shown {
  fn text(self) -> Text {
    match self {
      :bad_pattern => "the pattern has to fill 52 weeks when it's repeated, as 4, 5, 4 does"
      :no_such_period(number) => "there's no period {number}"
      :year_out_of_range(year) => "fiscal year {year} needs dates outside the years 0 to 9999"
    }
  }
}

// Inside a Calendar, years are numbered as YearEnd numbers them, and periods from 0.
pub type Calendar { pub readonly rules: Rules, period_weeks: List<Weeks>, long_period: Size }
  claim @period_weeks.sum() == 52
  claim @long_period < @period_weeks.size
  // They're worked out from the rules.
  claim @period_weeks.size == @rules.period_count()
  claim repeats(@period_weeks, @rules.pattern)
  claim @long_period + 1 == @rules.long_period()

spec fn repeats(weeks: [Weeks], pattern: [Weeks]) -> Bool {
  pattern.size > 0 and every i in 0..weeks.size { weeks[i] == pattern[i % pattern.size] }
}

pub fn Calendar.new(rules: Rules) -> Calendar fails Problem {
  claim never panics
  claim terminates
  claim if not rules.pattern_fits() {
    fails :bad_pattern
  } else if not (1 <= rules.long_period() <= rules.period_count()) {
    fails :no_such_period(_)
  } else {
    succeeds and result.rules == rules
  }

  spec var rounds = 0
  var period_weeks = List<Weeks>()
  while not rules.pattern.is_empty() and period_weeks.sum() < 52 {
    invariant rounds >= 0 and period_weeks.size == rounds * rules.pattern.size
    invariant period_weeks.sum() == rounds * rules.pattern.sum()
    invariant rounds == 0 or period_weeks.sum() < 52 + rules.pattern.sum()
    invariant rules.pattern.is_empty() or repeats(period_weeks, rules.pattern)

    period_weeks.extend(rules.pattern)
    spec rounds += 1
  }

  if period_weeks.sum() != 52 { fail Problem.bad_pattern }

  number = rules.extra_week_period else period_weeks.size
  if not (1 <= number <= period_weeks.size) { fail Problem.no_such_period(number) }
  Calendar { rules, period_weeks, long_period: number - 1 }
}

// How far a year's name is behind the calendar year of the month that it ends at.
fn Calendar.name_lag(self) -> Int {
  if @rules.named_for == :start and @rules.year_end.month != 12 { 1 } else { 0 }
}

// How many of the year's weeks come before a period. After the last period, that's all of them.
fn Calendar.weeks_before(self, year: Year, period: Size) -> Int {
  require year > -10, period <= @period_weeks.size
  claim 0 <= result <= 53

  extra_weeks = if period > @long_period { @rules.year_end.week_count(year) - 52 } else { 0 }
  @period_weeks[..period].sum() + extra_weeks
}

fn Calendar.period_start(self, year: Year, period: Size) -> Int {
  require year > -10, period <= @period_weeks.size
  claim if calendar_rules.is_year(year - @name_lag()) {
    result == @rules.period_end(year - @name_lag(), period) + 1
  } by {
    periods_follow_the_rules(self, year, period)
  }

  @rules.year_end.last_day(year - 1) + 1 + 7 * @weeks_before(year, period)
}

proof fn periods_follow_the_rules(calendar: Calendar, year: Year, period: Size) {
  spec name = year - calendar.name_lag()

  require calendar_rules.is_year(name), period <= calendar.period_weeks.size

  claim calendar.rules.period_end(name, period)
    == calendar.rules.year_end.last_day(year - 1) + 7 * calendar.weeks_before(year, period)

  if period > 0 { periods_follow_the_rules(calendar, year, period - 1) }
}

// Where a date falls. Periods, weeks and days count from 1, and weeks run through the year.
pub data Position { year: Int, period: Int, week: Int, day_of_week: Int }

pub spec fn Position.is_of(self, day: Int, rules: Rules) -> Bool {
  rules.is_in_period(day, @year, @period)
    and rules.first_day(@year) <= day <= rules.last_day(@year)
    and 1 <= @week <= (if rules.has_extra_week(@year) { 53 } else { 52 })
    and 1 <= @day_of_week <= 7
    and day == rules.last_day(@year - 1) + 7 * (@week - 1) + @day_of_week
}

pub fn Calendar.locate(self, date: Date) -> Position {
  claim never panics
  claim terminates
  claim result.is_of(date.day_number(), @rules)

  @locate_day(date.day_number())
}

fn Calendar.locate_day(self, day: DayNumber) -> Position {
  claim result.is_of(day, @rules)

  year = @rules.year_end.year_of(day)
  days_before = day - @rules.year_end.last_day(year - 1) - 1
  var period = 1
  while @period_start(year, period) <= day {
    invariant 1 <= period <= @period_weeks.size and @period_start(year, period - 1) <= day

    period += 1
  }

  prove @rules.last_day(year - @name_lag()) == @rules.year_end.last_day(year)
  prove @rules.last_day(year - @name_lag() - 1) == @rules.year_end.last_day(year - 1)
  prove @rules.has_extra_week(year - @name_lag()) == (@rules.year_end.week_count(year) == 53)
  Position {
    year: year - @name_lag(),
    period,
    week: days_before / 7 + 1,
    day_of_week: days_before % 7 + 1,
  }
}

// Each period starts where the one before it stops, none is empty, and together they fill the year.
pub proof fn periods_fill_the_year(calendar: Calendar, year: Year, earlier: Size, later: Size) {
  spec count = calendar.period_weeks.size

  require year > -10, earlier < later <= count

  claim calendar.period_start(year, 0) == calendar.rules.year_end.last_day(year - 1) + 1
  claim calendar.period_start(year, count) == calendar.rules.year_end.last_day(year) + 1
  claim calendar.period_start(year, earlier) < calendar.period_start(year, later)
}

// A period ends with one of its year's weeks, and the last period with the last week.
pub proof fn period_is_whole_weeks(calendar: Calendar, year: Int, period: Int) {
  spec rules = calendar.rules

  require calendar_rules.is_year(year), 0 <= period <= rules.period_count()

  claim rules.last_day(year - 1) <= rules.period_end(year, period) <= rules.last_day(year)
  claim (rules.period_end(year, period) - rules.last_day(year - 1)) % 7 == 0
  claim if period == rules.period_count() { rules.period_end(year, period) == rules.last_day(year) }

  periods_follow_the_rules(calendar, year + calendar.name_lag(), period)
}

// With `locate`, this shows that a day is in exactly one year, period and week.
pub proof fn no_day_has_two_positions(calendar: Calendar, day: Int, a: Position, b: Position) {
  claim if a.is_of(day, calendar.rules) and b.is_of(day, calendar.rules) { a == b }

  no_day_is_in_two_periods(calendar, day, (a.year, a.period), (b.year, b.period))
}

proof fn no_day_is_in_two_periods(calendar: Calendar, day: Int, a: (Int, Int), b: (Int, Int)) {
  spec rules = calendar.rules

  claim if rules.is_in_period(day, a.0, a.1) and rules.is_in_period(day, b.0, b.1) { a == b }

  if rules.has_period(a.0, a.1) and rules.has_period(b.0, b.1) {
    periods_are_in_order(calendar, a.0, a.1, b.0, b.1)

    // Either of them may be the earlier.
    periods_are_in_order(calendar, b.0, b.1, a.0, a.1)
  }
}

proof fn periods_are_in_order(
  calendar: Calendar,
  year: Int,
  period: Int,
  later_year: Int,
  later_period: Int,
) {
  spec rules = calendar.rules
  spec lag = calendar.name_lag()

  require rules.has_period(year, period), rules.has_period(later_year, later_period)

  claim if year < later_year or (year == later_year and period < later_period) {
    rules.period_end(year, period) <= rules.period_end(later_year, later_period - 1)
  }

  periods_follow_the_rules(calendar, year + lag, period)
  periods_follow_the_rules(calendar, later_year + lag, later_period - 1)
  year_end.years_are_in_order(rules.year_end, year + lag, later_year + lag - 1)
}

pub data FiscalYear { name: Int, dates: Span, week_count: Int, periods: List<Period> }
pub data Period { number: Int, dates: Span, week_count: Int }

pub fn Calendar.year(self, name: Int) -> FiscalYear fails Problem {
  claim never panics
  claim terminates
  claim succeeds == @rules.has_dates(name, 0)

  // These are the same bounds that `locate` goes by.
  claim if succeeds {
    result.name == name
      and result.dates.first.day_number() == @rules.first_day(name)
      and result.dates.last.day_number() == @rules.last_day(name)
      and result.dates.day_count() == 7 * result.week_count
      and result.week_count is 52 | 53
      and result.periods.size == @rules.period_count()
  }

  claim if succeeds {
    every i, period in result.periods {
      period.number == i + 1
        and period.dates.first.day_number() == @rules.period_end(name, i) + 1
        and period.dates.last.day_number() == @rules.period_end(name, i + 1)
        and period.week_count == @rules.weeks_in(name, i + 1)
    }
  }

  too_far = Problem.year_out_of_range(name)
  year = (time.Year.of(name) else fail too_far) + @name_lag()
  dates = Span.of_days(@rules.year_end.last_day(year - 1) + 1, @rules.year_end.last_day(year))
    else fail too_far

  var periods = List<Period>()
  for period in 0..@period_weeks.size {
    first = @period_start(year, period)
    next = @period_start(year, period + 1)
    proof periods_fill_the_year(self, year, period, period + 1)
    prove @weeks_before(year, period + 1) <= @rules.year_end.week_count(year)
    prove dates.first.day_number() <= first < next <= dates.last.day_number() + 1
    periods.push(Period {
      number: period + 1,
      dates: Span.of_days(first, next - 1) else panic("a period is inside its year"),
      week_count: (next - first) / 7,
    })
  }

  FiscalYear { name, dates, week_count: @rules.year_end.week_count(year), periods }
}

// Cuts a span wherever a period ends, and nowhere else.
pub fn Calendar.cut(self, span: Span) -> List<Part> {
  claim every part in result { @rules.is_part_of(part, span) }
  claim every part in result { span.covers(part.dates) }
  claim parts_fill(result, span)

  var parts = List<Part>(), first: Int = span.first.day_number()
  while first <= span.last.day_number() {
    invariant if parts.is_empty() {
      first == span.first.day_number()
    } else {
      parts[0].dates.first.day_number() == span.first.day_number()
        and first == parts[parts.size - 1].dates.last.day_number() + 1
    }

    invariant every part in parts { @rules.is_part_of(part, span) }

    at = @locate_day(first)
    proof if parts.last() is some(previous) {
      no_day_is_in_two_periods(
        self,
        first - 1,
        (previous.year, previous.period),
        (at.year, at.period),
      )
    }

    next = min(@period_start(at.year + @name_lag(), at.period), span.last.day_number() + 1)
    dates = Span.of_days(first, next - 1) else panic("a part is inside its span")
    parts.push(Part { year: at.year, period: at.period, dates })
    first = next
  }

  parts
}
