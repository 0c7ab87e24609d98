// When one store trades, and which of its days are holidays.
import ./days { Span, Weekday }
import ./holidays { Holiday }

pub data Schedule {
  holidays: Holidays = [],  // a day that has two counts as the one that's listed first
  closed_weekdays: List<Weekday> = [],
  closures: List<Span> = [],
}

pub type Holidays = List<Holiday> where have_own_names(it), "two holidays have the same name"

fn have_own_names(holidays: [Holiday]) -> Bool {
  Set.of(holidays.map(holiday => holiday.name)).size == holidays.size
}

// `holiday` is an index into the schedule's holidays.
pub data StoreDay { is_open: Bool, holiday: Size? }

// Whether the store is shut, leaving holidays aside.
internal spec fn Schedule.is_shut(self, day: days.Day) -> Bool {
  @closed_weekdays.has(days.weekday_of(day)) or any closure in @closures {
    closure.first.day_number() <= day <= closure.last.day_number()
  }
}

// Describes each day of a span, in order.
pub fn Schedule.days(self, span: Span) -> List<StoreDay> {
  spec start = span.first.day_number()

  claim result.size == span.last.day_number() - start + 1
  claim every at, day in result {
    if @is_shut(start + at) { not day.is_open }
  }

  claim every at, day in result {
    day.is_open or @is_shut(start + at) or day.holiday is not none
  }

  claim every holiday in @holidays {
    every day in holiday.days_within(span) {
      if holiday.closed { not result[day - start].is_open }
    }
  }

  claim every day in result {
    if day.holiday is some(index) { index < @holidays.size }
  }

  first = span.first.day_number()
  last = span.last.day_number()
  var found = List.filled_by(last - first + 1, at => StoreDay {
    is_open: not @closed_weekdays.has(days.weekday_of(first + at)),
    holiday: none,
  })

  for closure in @closures {
    for day in max(closure.first.day_number(), first)..min(closure.last.day_number(), last) + 1 {
      found[day - first].is_open = false
    }
  }

  for index, holiday in @holidays {
    for day in holiday.days_within(span) {
      edit store_day = found[day - first]
      if holiday.closed { store_day.is_open = false }
      if store_day.holiday is none { store_day.holiday = index }
    }
  }

  found
}
