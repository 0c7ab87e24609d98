// Holidays, and the days that they fall on.
part running_out

import json { Json }
import time { Date, DayNumber }
import ./days { Span, Weekday, Year, day_of_month, month_end }
import ./easter { easter, orthodox_easter }
import ./holiday_lists { Listed }
import ./yearly { shortest_year }

pub data Holiday is Json {
  name: Name,
  on: Rule,
  offset: Offset = 0,    // days after the rule's date: Good Friday is Easter's with -2
  closed: Bool = false,  // whether the store shuts for it
}

pub type Name = Text where not it.is_blank(), "can't be blank"
pub type Offset = Int where -365 <= it <= 365

pub type Rule =
  | fixed(MonthDay)      // such as December 25
  | weekday(NthWeekday)  // such as the fourth Thursday in November
  | easter
  | orthodox_easter
  | listed(Listed)  // for one that no rule here gives, such as Diwali

pub Rule is Json { tag = :member("rule") }

// February 29 is allowed, and only takes place in leap years.
pub data MonthDay { month: time.Month, day: time.Day }
  where day <= time.days_in_month(2000, month), "that month has no such day"

pub type Nth = first | second | third | fourth | last
pub data NthWeekday { nth: Nth, weekday: Weekday, month: time.Month }

// Whether the holiday takes place on a day. The claims about trading days and comparisons go by
// this, so it mustn't use `days_within` or its helpers. It does share the formulas for Easter.
pub spec fn Holiday.falls_on(self, day: Int) -> Bool {
  opaque

  any year: Year { @on.gives(day - @offset, year) }
}

// Whether a day is the rule's date in a calendar year.
spec fn Rule.gives(self, day: Int, year: Year) -> Bool {
  opaque

  match self {
    :fixed(date) =>
      day_of_month(day, year, date.month) == date.day and day <= month_end(year, date.month)
    :weekday(rule) => {
      number = day_of_month(day, year, rule.month)
      last = time.days_in_month(year, rule.month)
      1 <= number <= last and days.weekday_of(day) == rule.weekday and match rule.nth {
        :first => number <= 7
        :second => 8 <= number <= 14
        :third => 15 <= number <= 21
        :fourth => 22 <= number <= 28
        :last => number + 7 > last
      }
    }
    :easter => day == easter(year)
    :orthodox_easter => day == orthodox_easter(year)
    :listed(listed) => any date in listed.dates { date.year == year and date.day_number() == day }
  }
}

// `falls_on` counts in day numbers. This says the same by a date's own month, day and weekday.
pub proof fn falls_on_its_date(holiday: Holiday, date: Date) {
  spec falls = holiday.falls_on(date.day_number() + holiday.offset)

  claim if holiday.on is :fixed(rule) {
    falls == (date.month == rule.month and date.day == rule.day)
  }

  claim if holiday.on is :listed(listed) { falls == listed.dates.has(date) }
  claim if holiday.on is :weekday(rule) {
    is_nth = if rule.nth == :last {
      date.day + 7 > time.days_in_month(date.year, date.month)
    } else {
      (date.day - 1) / 7 == Int(rule.nth)
    }

    falls == (date.month == rule.month and date.weekday() == Int(rule.weekday) + 1 and is_nth)
  }

  days.agrees_with_dates(date)
  prove every year: Year {
    if holiday.on.gives(date.day_number(), year) { year == date.year }
  } by {
    gives_a_day_of_the_year(holiday.on, date.day_number(), year)
    days.years_apart(date, year)
  }

  prove falls == holiday.on.gives(date.day_number(), date.year)
}

// Returns the days in a span on which the holiday falls, in order.
internal fn Holiday.days_within(self, span: Span) -> List<Int> {
  claim every day in result {
    span.first.day_number() <= day <= span.last.day_number() and @falls_on(day)
  }

  claim every day in span.first.day_number()..=span.last.day_number() {
    if @falls_on(day) { result.has(day) }
  }

  // The offset can bring in a date from the year before or after.
  first = span.first.day_number()
  last = span.last.day_number()
  prove every day in first..=last {
    every year: Year {
      if @on.gives(day - @offset, year) { span.first.year - 1 <= year <= span.last.year + 1 }
    }
  } by {
    gives_a_day_of_the_year(@on, day - @offset, year)
    days.years_apart(span.first, year)
    days.years_apart(span.last, year)
  }

  @on.days_in_years(span.first.year - 1, span.last.year + 1)
    .map(day => day + @offset)
    .filter(day => first <= day <= last)
}

proof fn gives_a_day_of_the_year(rule: Rule, day: Int, year: Year) {
  claim if rule.gives(day, year) { month_end(year, 1) - 30 <= day <= month_end(year, 12) }
}

fn Rule.days_in_years(self, first: Year, last: Year) -> List<Int> {
  claim every day in result {
    any year: Year { @gives(day, year) }
  }

  claim every year in first..=last {
    every day: Int {
      if @gives(day, year) { result.has(day) }
    }
  }

  match self {
    :fixed(date) => each_year(first, last, year => date.day_in(year))
    :weekday(rule) => each_year(first, last, year => rule.day_in(year))
    :easter => each_year(first, last, year => easter(year))
    :orthodox_easter => each_year(first, last, year => orthodox_easter(year))
    :listed(listed) =>
      listed.dates.filter(date => first <= date.year <= last).map(date => date.day_number())
  }
}

fn each_year(first: Year, last: Year, day_in: fn(Year) -> Int?) -> List<Int> {
  var found = List<Int>()
  for year in first..=last {
    if day_in(year) is some(day) { found.push(day) }
  }

  found
}

fn MonthDay.day_in(self, year: Year) -> Int? {
  claim if result is some(day) { Rule.fixed(self).gives(day, year) }
  claim every day: Int {
    if Rule.fixed(self).gives(day, year) { result == day }
  }

  days_left = time.days_in_month(year, @month) - @day
  if days_left >= 0 { month_end(year, @month) - days_left } else { none }
}

fn NthWeekday.day_in(self, year: Year) -> Int {
  claim Rule.weekday(self).gives(result, year)
  claim every day: Int {
    if Rule.weekday(self).gives(day, year) { result == day }
  }

  end = month_end(year, @month)
  if @nth == :last { return @weekday.on_or_before(end) }

  // The first such weekday is in the month's first seven days, the second in the next seven.
  @weekday.on_or_before(end - time.days_in_month(year, @month) + 7 * (Int(@nth) + 1))
}
