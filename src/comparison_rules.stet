// What a comparison has to give, in terms of dates, the calendar's rules and the store's schedule.
// The claims of `compare` are stated in these words, so they mustn't share its code or constants.
import time { Date }
import ./calendar_rules { Rules, is_year }
import ./comparison { Alignment, ComparedDay }
import ./matching { Match, Outcome }
import ./schedule { Schedule }
import ./days

// What's being compared, with its days as numbers.
pub spec data Terms {
  schedule: Schedule,
  last_years_first: Int,
  first: Int,  // this fiscal year's first and last days
  last: Int,
  alignment: Alignment,
}

pub spec fn Terms.of(year: Int, rules: Rules, schedule: Schedule, alignment: Alignment) -> Terms {
  require is_year(year), is_year(year - 1)
  claim (result.first - result.last_years_first) is 364 | 371 by {
    calendar_rules.years_are_whole_weeks(rules, year - 1)
  }

  Terms {
    schedule,
    last_years_first: rules.first_day(year - 1),
    first: rules.first_day(year),
    last: rules.last_day(year),
    alignment,
  }
}

// A day's usual partner, whichever fiscal year that's in.
pub spec fn Terms.usual(self, day: Int) -> Int {
  match @alignment {
    :restated => day - 364
    :same_week => day - (@first - @last_years_first)
    :same_date => a_year_before(day)
  }
}

// The same date a year earlier, or the last day of that month if it has no such date.
pub spec fn a_year_before(day: Int) -> Int {
  opaque

  claim (day - result) is 365 | 366

  if not days.is_date(day) { return day - 365 }
  date = Date.from_day_number(day)
  proof days.agrees_with_dates(date)
  days_left = time.days_in_month(date.year - 1, date.month) - date.day
  days.month_end(date.year - 1, date.month) - max(days_left, 0)
}

internal spec fn Terms.is_in_last_year(self, day: Int) -> Bool { @last_years_first <= day < @first }

// The days are all of the fiscal year's, in order.
pub spec fn Terms.is_whole_year(self, days: [ComparedDay]) -> Bool {
  days.size == @last - @first + 1 and every i, day in days { day.date.day_number() == @first + i }
}

pub spec fn uses_no_day_twice(days: [ComparedDay]) -> Bool {
  every j in 0..days.size {
    every i in 0..j {
      if days[i].outcome is :paired(_, a) and days[j].outcome is :paired(_, b) { a != b }
    }
  }
}

// No pair may mislead, however it was chosen. The store traded on both days, they're the same
// holiday or else both ordinary, and the partner is from last year. An ordinary day's is within
// four weeks of its usual one, and a match by date is in the same month of the year before.
pub spec fn Terms.is_fair(self, day: ComparedDay) -> Bool {
  opaque

  :paired(how, partner) = day.outcome else return true
  (today, earlier) = (day.date.day_number(), partner.day_number())
  @schedule.trades_on(today)
    and @schedule.trades_on(earlier)
    and @schedule.holiday_on(earlier) == @schedule.holiday_on(today)
    and (how == :holiday) == (day.holiday is not none)
    and (if how == :holiday {
      @is_from_last_year(earlier, today)
    } else {
      @is_in_last_year(earlier) and -7 * 4 <= earlier - @usual(today) <= 7 * 4
    })
    and (how != :weekday or (today - earlier) is 364 | 371)
    and (how != :date or (partner.year == day.date.year - 1 and partner.month == day.date.month))
}

// Giving way mustn't cost a payday its match. If last year has a day's date, it's never said to
// have none. February 29 is the one day whose usual partner isn't its own date.
pub spec fn Terms.loses_no_date(self, day: ComparedDay) -> Bool {
  opaque

  if day.outcome is not :left_out(:no_date_last_year) { return true }
  is_leap_day = day.date.month == 2 and day.date.day == 29
  @alignment == :same_date and (is_leap_day or day.usual_partner.day_number() < @last_years_first)
}

// What a holiday may count as last year: the last fiscal year, or else 50 to 55 weeks ago.
internal spec fn Terms.is_from_last_year(self, earlier: Int, today: Int) -> Bool {
  @is_in_last_year(earlier) or 7 * 50 <= today - earlier <= 7 * 55
}

// The day has its holiday's name, its usual partner, and the one outcome that the rules give it.
pub spec fn Terms.is_right(self, day: ComparedDay) -> Bool {
  opaque

  today = day.date.day_number()
  holiday = @schedule.holiday_on(today)
  day.holiday == holiday.map(index => @schedule.holidays[index].name)
    and day.usual_partner.day_number() == @usual(today)
    and if not @schedule.trades_on(today) {
      day.outcome is :left_out(:closed)
    } else if holiday is not none {
      @suits_holiday(today, day.outcome)
    } else {
      @suits_ordinary_day(today, day.outcome)
    }
}

// A holiday meets the last time that it took place, if that was last year. It never falls back on
// its weekday.
internal spec fn Terms.suits_holiday(self, today: Int, outcome: Outcome<Date>) -> Bool {
  if outcome is :left_out(:no_holiday_last_year) {
    every earlier in today - 546..today {
      not (@is_last_time(earlier, today) and @is_from_last_year(earlier, today))
    }
  } else {
    any earlier: Int {
      @is_last_time(earlier, today)
        and @is_from_last_year(earlier, today)
        and @offers(outcome, :holiday, earlier)
    }
  }
}

// An ordinary day meets its usual partner, unless that was a holiday. Then it meets the day that
// was left free, unless that's more than 28 days off. It may have to give way to another day.
internal spec fn Terms.suits_ordinary_day(self, today: Int, outcome: Outcome<Date>) -> Bool {
  usual = @usual(today)
  if not @is_in_last_year(usual) {
    is_week_53 = today - @first >= 7 * 52
    return outcome == :left_out(if is_week_53 { :extra_week } else { :no_date_last_year })
  }

  if not @needs_swap(today) {
    if @gives_way(today, usual) { return outcome is :left_out(:no_date_last_year) }
    return @offers(outcome, if @alignment == :same_date { :date } else { :weekday }, usual)
  }

  free = @near_free_day(today) else return outcome is :left_out(:holiday_last_year)
  if @gives_way(today, free) { return outcome is :left_out(:holiday_last_year) }
  @offers(outcome, :swap, free)
}

internal spec fn Terms.needs_swap(self, day: Int) -> Bool {
  @schedule.holiday_on(@usual(day)) is not none
}

internal spec fn Terms.near_free_day(self, day: Int) -> Int? {
  free = try @free_day(day, @step_limit())
  if -28 <= free - @usual(day) <= 28 { free } else { none }
}

// Only with `same_date` can two days want one partner, since February 28 and 29 have the same usual
// one. No day is used twice, so one of them has to give way.
internal spec fn Terms.gives_way(self, today: Int, partner: Int) -> Bool {
  @alignment == :same_date
    and @schedule.trades_on(partner)
    and any other in @first..@last + 1 { @wants(other, partner) and @goes_before(other, today) }
}

// A day that needs no swap goes first, and otherwise the earlier day does.
internal spec fn Terms.goes_before(self, a: Int, b: Int) -> Bool {
  if @needs_swap(a) == @needs_swap(b) { a < b } else { @needs_swap(b) }
}

// Whether an ordinary day would be paired with `partner`, if no other day wanted it.
internal spec fn Terms.wants(self, day: Int, partner: Int) -> Bool {
  opaque

  @schedule.holiday_on(day) is none
    and @near_free_day(day) == partner
    and @schedule.trades_on(day)
    and @schedule.trades_on(partner)
}

// The outcome pairs a day with `partner`, unless the store was closed then.
spec fn Terms.offers(self, outcome: Outcome<Date>, how: Match, partner: Int) -> Bool {
  if @schedule.trades_on(partner) {
    outcome is :paired(used, date) and used == how and date.day_number() == partner
  } else {
    outcome is :left_out(:closed_last_year)
  }
}

// Whether `earlier` is the last time that `later`'s holiday took place, within a year and a half,
// and wasn't hidden by another holiday.
internal spec fn Terms.is_last_time(self, earlier: Int, later: Int) -> Bool {
  opaque

  index = @schedule.holiday_on(later) else return false
  0 < later - earlier <= 546
    and @schedule.holiday_on(earlier) == index
    and every between in earlier + 1..later { not @schedule.holidays[index].falls_on(between) }
}

// A day's usual partner, if that's ordinary. If it's a holiday, then the day of this year that
// takes it has no need of its own usual partner, so the search goes on from there.
internal spec fn Terms.free_day(self, day: Int, limit: Int) -> Int? {
  decreases limit

  usual = @usual(day)
  if limit <= 0 or not @is_in_last_year(usual) { return none }
  if @schedule.holiday_on(usual) is none { return usual }
  @free_day(try @taker_of(usual), limit - 1)
}

// The day of this year whose holiday was last on `earlier`.
internal spec fn Terms.taker_of(self, earlier: Int) -> Int? {
  opaque

  claim if result is some(later) { @first <= later <= @last and @is_last_time(earlier, later) }
  claim if result is none {
    every later in @first..@last + 1 { not @is_last_time(earlier, later) }
  }

  for later in @first..@last + 1 {
    invariant every other in @first..later { not @is_last_time(earlier, other) }

    if @is_last_time(earlier, later) { return later }
  }

  none
}

// A search that takes this many steps has come to a day twice, and would never end.
internal spec fn Terms.step_limit(self) -> Int { 546 + @last - @first + 1 }
