// The setup file, in which a business describes its calendar and its stores as JSON.
import json { Json }
import ./calendar { Calendar }
import ./calendar_rules { Naming, Rules, Weeks }
import ./days { Span, Weekday }
import ./schedule { Holidays, Schedule }
import ./stores { Chain, SettlingDays, Stores }
import ./year_end { YearEnd }

data SetupFile is Json {
  year_end: YearEnd,
  named_for: Naming,
  pattern: List<Weeks>,
  extra_week_period: Int?,
  holidays: Holidays = [],
  closed_weekdays: List<Weekday> = [],
  closures: List<Span> = [],
  stores: Stores = [],
  settling_days: SettlingDays = 0,
}

pub data Setup { calendar: Calendar, chain: Chain }

pub fn Setup.parse(source: [u8]) -> Setup {
  // A misspelled name is refused, since skipping it would quietly give a different calendar.
  file = json.decode_strict<SetupFile>(source)
  Setup {
    calendar: Calendar.new(Rules {
      year_end: file.year_end,
      named_for: file.named_for,
      pattern: file.pattern,
      extra_week_period: file.extra_week_period,
    }),
    chain: Chain {
      schedule: Schedule {
        holidays: file.holidays,
        closed_weekdays: file.closed_weekdays,
        closures: file.closures,
      },
      stores: file.stores,
      settling_days: file.settling_days,
    },
  }
}

// The schedule of the store with this name, or with no name the one that they all share.
pub fn Setup.schedule(self, store: Text?) -> Schedule {
  name = store else return @chain.schedule
  @chain.schedule_of(@chain.store(name))
}
