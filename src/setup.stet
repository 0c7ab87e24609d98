// The setup file, in which a business describes its calendar as JSON.
import json { Json }
import ./calendar { Calendar, Naming, Rules, Weeks }
import ./year_end { YearEnd }

data SetupFile is Json {
  year_end: YearEnd,
  named_for: Naming,
  pattern: List<Weeks>,
  extra_week_period: Int?,
}

pub data Setup { calendar: Calendar }

pub fn Setup.parse(source: [u8]) -> Setup {
  // A misspelled name is refused, since skipping it would quietly give a different calendar.
  file = json.decode_strict<SetupFile>(source)
  Setup {
    calendar: Calendar.new(Rules {
      year_end: file.year_end,
      named_for: file.named_for,
      pattern: file.pattern,
      extra_week_period: file.extra_week_period,
    }),
  }
}
