// When one store trades, and which of its days are holidays.
import time { Date }
import ./days { Span, Weekday }
import ./holidays { Holiday, RanOut }

pub data Schedule {
  holidays: Holidays = [],  // a day that has two counts as the one that's listed first
  closed_weekdays: List<Weekday> = [],
  closures: List<Span> = [],
}

pub type Holidays = List<Holiday> where have_own_names(it), "two holidays have the same name"

fn have_own_names(holidays: [Holiday]) -> Bool {
  Set.of(holidays.map(holiday => holiday.name)).size == holidays.size
}

// `holiday` is an index into the schedule's holidays.
pub data StoreDay { is_open: Bool, holiday: Size? }

// The store trades unless a weekday, a closure or a holiday that's marked closed shuts it.
pub spec fn Schedule.trades_on(self, day: Int) -> Bool {
  opaque

  days.is_date(day)
    and not @closed_weekdays.has(days.weekday_of(day))
    and not @closures.any(closure => closure.first.day_number() <= day <= closure.last.day_number())
    and not @holidays.any(holiday => holiday.closed and holiday.falls_on(day))
}

pub spec fn Schedule.trading_days_in(self, span: Span) -> Int {
  range_list(span.first.day_number(), span.last.day_number() + 1).count(day => @trades_on(day))
}

// The index of the holiday that a day counts as.
pub spec fn Schedule.holiday_on(self, day: Int) -> Int? {
  opaque

  claim if result is some(index) { 0 <= index < @holidays.size }

  if not days.is_date(day) { return none }
  @holidays.find_where(holiday => holiday.falls_on(day))
}

// Whether no holiday's list has run out by a day.
pub spec fn Schedule.knows_holidays_through(self, day: Int) -> Bool {
  every holiday in @holidays { holiday.is_known_through(day) }
}

// The same, for just the holidays that shut the store.
pub spec fn Schedule.knows_trading_days_through(self, day: Int) -> Bool {
  every holiday in @holidays { not holiday.closed or holiday.is_known_through(day) }
}

// Fails with the first holiday whose list runs out before the date.
pub fn Schedule.check_holidays_through(self, date: Date) fails RanOut {
  claim succeeds == @knows_holidays_through(date.day_number())

  for holiday in @holidays { holiday.check_known_through(date) }
}

// The same, for just the holidays that shut the store.
pub fn Schedule.check_trading_days_through(self, date: Date) fails RanOut {
  claim succeeds == @knows_trading_days_through(date.day_number())

  for holiday in @holidays {
    if holiday.closed { holiday.check_known_through(date) }
  }
}

// Describes each day of a span, in order. It goes by the listed dates, even if a list has run out.
pub fn Schedule.days(self, span: Span) -> List<StoreDay> {
  spec start = span.first.day_number()

  claim result.size == span.last.day_number() - start + 1
  claim every at, day in result { day.is_open == @trades_on(start + at) }
  claim every at, day in result { day.holiday == @holiday_on(start + at) }

  first = span.first.day_number()
  last = span.last.day_number()
  var found = List.filled_by(last - first + 1, at => StoreDay {
    is_open: not @closed_weekdays.has(days.weekday_of(first + at)),
    holiday: none,
  })

  for done, closure in @closures {
    invariant every at, store_day in found {
      store_day.is_open
        == (not @closed_weekdays.has(days.weekday_of(first + at))
          and not @closures[..done].any(
            other => other.first.day_number() <= first + at <= other.last.day_number()
          ))
    }

    for day in max(closure.first.day_number(), first)..min(closure.last.day_number(), last) + 1 {
      found[day - first].is_open = false
    }
  }

  spec without_holidays = found
  for index, holiday in @holidays {
    invariant every at, store_day in found {
      store_day.is_open
        == (without_holidays[at].is_open
          and not @holidays[..index].any(other => other.closed and other.falls_on(first + at)))
    }

    invariant every at, store_day in found {
      store_day.holiday == @holidays[..index].find_where(other => other.falls_on(first + at))
    }

    spec before = found
    holiday_days = holiday.days_within(span)
    for done, day in holiday_days {
      invariant every at, now in found {
        if holiday_days[..done].has(first + at) {
          now.is_open == (before[at].is_open and not holiday.closed)
            and now.holiday == (before[at].holiday else index)
        } else {
          now == before[at]
        }
      }

      edit store_day = found[day - first]
      if holiday.closed { store_day.is_open = false }
      if store_day.holiday is none { store_day.holiday = index }
    }
  }

  found
}
