// A chain's stores, and when each of them trades.
import json { Json }
import time { Date }
import ./days { Span, Weekday }
import ./schedule { Schedule }

pub data Chain {
  schedule: Schedule = Schedule {},  // what all of the stores share
  stores: Stores = [],
  settling_days: SettlingDays = 0,  // how long a new store's sales aren't typical
}

// A store's closed weekdays and closures add to the chain's.
pub data Store is Json {
  name: Name,
  opened: Date? = none,  // it's closed before this day
  closed_weekdays: List<Weekday> = [],
  closures: List<Span> = [],
}

pub type Name = Text where not it.is_blank(), "can't be blank"
pub type SettlingDays = Int where 0 <= it <= 3650
pub type Stores = List<Store> where have_own_names(it), "two stores have the same name"

// What tells one store's name from another's. A CSV file's cells lose the spaces and tabs around
// them, so those don't count. Nor do line breaks at either end, which a quoted cell keeps.
pub fn name_key(name: Str) -> Str { name.trim() }

fn have_own_names(stores: [Store]) -> Bool {
  Set.of(stores.map(store => Text(name_key(store.name)))).size == stores.size
}

pub data NoSuchStore { name: Text }

NoSuchStore is Shown {
  fn text(self) -> Text { "there's no store called \"{@name}\"" }
}

pub fn Chain.store(self, name: Str) -> Store fails NoSuchStore {
  claim succeeds == @stores.any(store => store.name == name)
  claim if succeeds { result.name == name and @stores.has(result) }

  @stores.first_where(store => store.name == name) else fail NoSuchStore { name }
}

// A store trades when the chain does, unless it hasn't opened yet or is closed itself.
pub spec fn Chain.trades_on(self, store: Store, day: Int) -> Bool {
  @schedule.trades_on(day)
    and (if store.opened is some(opened) { opened.day_number() <= day })
    and not store.closed_weekdays.has(days.weekday_of(day))
    and not store.closures.any(
      closure => closure.first.day_number() <= day <= closure.last.day_number()
    )
}

// The schedule to give `spread` or `compare`, so that they go by one store's trading days.
pub fn Chain.schedule_of(self, store: Store) -> Schedule {
  claim never panics
  claim terminates
  claim result.holidays == @schedule.holidays
  claim every day: Int { result.trades_on(day) == @trades_on(store, day) }

  var closures = @schedule.closures + store.closures
  if store.days_before_opening() is some(span) { closures.push(span) }

  Schedule {
    holidays: @schedule.holidays,
    closed_weekdays: @schedule.closed_weekdays + store.closed_weekdays,
    closures,
  }
}

internal fn Store.is_settled(self, day: Int, settling_days: SettlingDays) -> Bool {
  opened = @opened else return true
  day >= opened.day_number() + settling_days
}

const earliest_day = -719_528  // January 1 of the year 0

fn Store.days_before_opening(self) -> Span? {
  Span.of_days(earliest_day, (try @opened).day_number() - 1)
}
