// Shows that an answer stays right, whatever a listed holiday does after its last known day.
import ./calendar_rules { Rules }
import ./comparison { ComparedDay }
import ./comparison_rules { Terms }
import ./days { Span }
import ./schedule { Schedule }
import ./spreading { Spread }

// Whether `actual` is the `planned` schedule, but for its holidays' days that weren't known.
pub spec fn may_turn_out_as(planned: Schedule, actual: Schedule) -> Bool {
  actual.closed_weekdays == planned.closed_weekdays
    and actual.closures == planned.closures
    and actual.holidays.size == planned.holidays.size
    and every i, holiday in planned.holidays {
      actual.holidays[i].name == holiday.name
        and actual.holidays[i].closed == holiday.closed
        and every day: Int {
          if holiday.is_known_through(day) {
            actual.holidays[i].falls_on(day) == holiday.falls_on(day)
          }
        }
    }
}

proof fn days_agree(planned: Schedule, actual: Schedule, day: Int, last: Int) {
  require may_turn_out_as(planned, actual), day <= last

  claim if planned.knows_trading_days_through(last) {
    actual.trades_on(day) == planned.trades_on(day)
  }

  claim if planned.knows_holidays_through(last) {
    actual.holiday_on(day) == planned.holiday_on(day)
  }
}

proof fn counts_agree(planned: Schedule, actual: Schedule, dates: Span, last: Int) {
  require may_turn_out_as(planned, actual),
    planned.knows_trading_days_through(last),
    dates.last.day_number() <= last

  claim actual.trading_days_in(dates) == planned.trading_days_in(dates)

  prove every day in dates.first.day_number()..=last {
    actual.trades_on(day) == planned.trades_on(day)
  }
}

pub proof fn spread_stays_right(
  answer: Spread,
  dates: Span,
  rules: Rules,
  planned: Schedule,
  actual: Schedule,
) {
  require may_turn_out_as(planned, actual),
    planned.knows_trading_days_through(dates.last.day_number())
  require answer.has_a_piece_per_period(dates, rules), answer.counts_trading_days(dates, planned)

  claim answer.counts_trading_days(dates, actual)

  counts_agree(planned, actual, dates, dates.last.day_number())
}

// Whether two comparisons' terms only differ in what happens after the year.
spec fn agree(a: Terms, b: Terms) -> Bool {
  (a.last_years_first, a.first, a.last) == (b.last_years_first, b.first, b.last)
    and a.alignment == b.alignment
    and (a.first - a.last_years_first) is 364 | 371
    and days.is_date(a.first)
    and days.is_date(a.last)
    and may_turn_out_as(a.schedule, b.schedule)
    and a.schedule.knows_holidays_through(a.last)
}

proof fn last_times_agree(a: Terms, b: Terms, earlier: Int, later: Int) {
  require agree(a, b), later <= a.last

  claim a.is_last_time(earlier, later) == b.is_last_time(earlier, later)

  days_agree(a.schedule, b.schedule, later, a.last)
  if earlier < later { days_agree(a.schedule, b.schedule, earlier, a.last) }
}

proof fn takers_agree(a: Terms, b: Terms, earlier: Int) {
  require agree(a, b)

  claim a.taker_of(earlier) == b.taker_of(earlier)

  prove every later in a.first..a.last + 1 {
    a.is_last_time(earlier, later) == b.is_last_time(earlier, later)
  } by {
    last_times_agree(a, b, earlier, later)
  }
}

proof fn free_days_agree(a: Terms, b: Terms, day: Int, limit: Int) {
  require agree(a, b), a.first <= day <= a.last
  decreases limit

  claim a.free_day(day, limit) == b.free_day(day, limit)
  claim if a.free_day(day, limit) is some(free) { free <= a.last }

  days_agree(a.schedule, b.schedule, a.usual(day), a.last)
  takers_agree(a, b, a.usual(day))
  if limit > 0 and a.taker_of(a.usual(day)) is some(taker) {
    free_days_agree(a, b, taker, limit - 1)
  }
}

proof fn rivals_agree(a: Terms, b: Terms, day: Int, partner: Int) {
  require agree(a, b), a.first <= day <= a.last

  claim a.wants(day, partner) == b.wants(day, partner)
  claim a.needs_swap(day) == b.needs_swap(day)

  free_days_agree(a, b, day, a.step_limit())
  days_agree(a.schedule, b.schedule, day, a.last)
  days_agree(a.schedule, b.schedule, a.usual(day), a.last)
  if partner <= a.last { days_agree(a.schedule, b.schedule, partner, a.last) }
}

proof fn giving_way_agrees(a: Terms, b: Terms, today: Int, partner: Int) {
  require agree(a, b), a.first <= today <= a.last, partner <= a.last

  claim a.gives_way(today, partner) == b.gives_way(today, partner)

  prove every day in a.first..a.last + 1 {
    a.wants(day, partner) == b.wants(day, partner) and a.needs_swap(day) == b.needs_swap(day)
  } by {
    rivals_agree(a, b, day, partner)
  }
}

pub proof fn comparison_stays_right(day: ComparedDay, a: Terms, b: Terms) {
  spec today = day.date.day_number()

  require agree(a, b), a.first <= today <= a.last, a.is_right(day)

  claim b.is_right(day)

  prove every earlier: Int {
    if earlier <= a.last {
      a.schedule.trades_on(earlier) == b.schedule.trades_on(earlier)
        and a.schedule.holiday_on(earlier) == b.schedule.holiday_on(earlier)
    }
  } by {
    days_agree(a.schedule, b.schedule, earlier, a.last)
  }

  free_days_agree(a, b, today, a.step_limit())
  if a.near_free_day(today) is some(free) { giving_way_agrees(a, b, today, free) }
}
