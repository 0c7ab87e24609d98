// Days as numbers, counted from January 1, 1970, and the weekdays and spans made of them.
import time { Date, DayNumber }

pub type Weekday = monday | tuesday | wednesday | thursday | friday | saturday | sunday

// A year of the Gregorian calendar. The fiscal years that hold the first and last Dates reach
// beyond them, so this has a margin around a Date's 0 to 9999.
pub type Year = Int where -10 <= it <= 10_010

// A day in such a year.
pub type Day = Int where -730_000 <= it <= 2_940_000

// Whether a day is in the years 0 to 9999.
pub spec fn is_date(day: Int) -> Bool { -719_528 <= day <= 2_932_896 }

// The dates from `first` to `last`, including both.
pub data Span { first: Date, last: Date }
  where first.day_number() <= last.day_number(), "ends before it starts"

// Returns none if `last` is before `first`.
pub fn Span.of(first: Date, last: Date) -> Span? {
  if first.day_number() <= last.day_number() { Span { first, last } } else { none }
}

// Returns none unless the days are in order, and in the years 0 to 9999.
internal fn Span.of_days(first: Int, last: Int) -> Span? {
  claim (result is not none) == (-719_528 <= first <= last <= 2_932_896)
  claim if result is some(span) {
    span.first.day_number() == first and span.last.day_number() == last
  }

  Span.of(
    Date.from_day_number(try DayNumber.of(first)),
    Date.from_day_number(try DayNumber.of(last)),
  )
}

pub fn Span.day_count(self) -> Size {
  claim result == time.days_between(@first, @last) + 1

  @last.day_number() - @first.day_number() + 1
}

// Returns the date that's `index` days into the span.
pub fn Span.date_at(self, index: Size) -> Date {
  require index < @day_count()
  claim result.day_number() == @first.day_number() + index

  Date.from_day_number(@first.day_number() + index)
}

internal fn Span.has(self, date: Date) -> Bool { @first <= date <= @last }

pub fn Span.covers(self, other: Span) -> Bool {
  @first.day_number() <= other.first.day_number() and other.last.day_number() <= @last.day_number()
}

pub fn weekday_of(day: Day) -> Weekday { Weekday.all[(day + 3).floor_mod(7)] }

// Returns the last `weekday` that isn't after `day`.
internal fn Weekday.on_or_before(self, day: Day) -> Int {
  claim day - 6 <= result <= day
  claim (result + 3).floor_mod(7) == Int(self)

  day - (day + 3 - Int(self)).floor_mod(7)
}

// Returns the last day of a month.
pub fn month_end(year: Year, month: time.Month) -> Day {
  // Counting from March puts each leap day at the end of its year.
  (years, months) = if month == 1 { (year - 1, 11) } else { (year, month - 2) }
  leap_days = years.floor_div(4) - years.floor_div(100) + years.floor_div(400)
  365 * years + leap_days + (153 * months + 2) / 5 - 719_469
}

// A day's number in a month, which is outside the month's own if the day is.
internal spec fn day_of_month(day: Int, year: Year, month: time.Month) -> Int {
  day - month_end(year, month) + time.days_in_month(year, month)
}

// Year ends and holidays are stated by `weekday_of` and `month_end`, so this ties those to the
// standard library's calendar.
pub proof fn agrees_with_dates(date: Date) {
  spec days_left = time.days_in_month(date.year, date.month) - date.day

  claim Int(weekday_of(date.day_number())) + 1 == date.weekday()
  claim month_end(date.year, date.month) == date.day_number() + days_left

  time.day_number_matches_epoch_day(date)
}

// The calendar repeats every 400 years, which carries that over to the years that no Date has.
pub proof fn month_ends_repeat(year: Year, month: time.Month) {
  claim if year <= 9610 {
    month_end(year + 400, month) == month_end(year, month) + 146_097
  }
}

// A date is in no year but its own, and only the two beside that are within 365 days of it.
internal proof fn years_apart(date: Date, year: Year) {
  claim if year < date.year { month_end(year, 12) < date.day_number() }
  claim if year > date.year { date.day_number() < month_end(year, 1) - 30 }
  claim if year < date.year - 1 { month_end(year, 12) + 365 < date.day_number() }
  claim if year > date.year + 1 { date.day_number() + 365 < month_end(year, 1) - 30 }

  agrees_with_dates(date)
}
