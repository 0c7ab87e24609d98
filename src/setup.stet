// The setup file, in which a business describes its calendar and a store's schedule as JSON.
import json { Json }
import ./calendar { Calendar }
import ./calendar_rules { Naming, Rules, Weeks }
import ./days { Span, Weekday }
import ./schedule { Holidays, Schedule }
import ./year_end { YearEnd }

data SetupFile is Json {
  year_end: YearEnd,
  named_for: Naming,
  pattern: List<Weeks>,
  extra_week_period: Int?,
  holidays: Holidays = [],
  closed_weekdays: List<Weekday> = [],
  closures: List<Span> = [],
}

pub data Setup { calendar: Calendar, schedule: Schedule }

pub fn Setup.parse(source: [u8]) -> Setup {
  // A misspelled name is refused, since skipping it would quietly give a different calendar.
  file = json.decode_strict<SetupFile>(source)
  Setup {
    calendar: Calendar.new(Rules {
      year_end: file.year_end,
      named_for: file.named_for,
      pattern: file.pattern,
      extra_week_period: file.extra_week_period,
    }),
    schedule: Schedule {
      holidays: file.holidays,
      closed_weekdays: file.closed_weekdays,
      closures: file.closures,
    },
  }
}
