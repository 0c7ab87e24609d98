import random
import time { Date }
import ./comparison { ComparedDay }
import ./days { Weekday }
import ./figures { Column }
import ./holiday_lists { Listed }
import ./holidays { Holiday, RanOut }
import ./money { Money }
import ./samples { AnyCalendar, AnySchedule, NearDay, NearSpan, date, nrf, span }
import ./schedule { Schedule }
import ./slow_models { trades_on, usual_partner }
import ./stores { Store }

fn two_stores() -> Chain {
  Chain { stores: [Store { name: "North" }, Store { name: "South" }] }
}

fn sale(store: Str, day: Str, amount: Money) -> Sale { Sale { store, date: date(day), amount } }

test "a report has every week or period, or the year" {
  weeks = report(2023, nrf(), two_stores(), [], :week)
  expect weeks.map(week => week.number) == List.filled_by(53, i => i + 1)
  expect weeks[52].dates == span("2024-01-28", "2024-02-03")
  expect report(2023, nrf(), two_stores(), []).map(period => (period.number, period.dates))
    == nrf().year(2023).periods.map(period => (period.number, period.dates))
  expect report(2023, nrf(), two_stores(), [], :year) == [
    Section {
      number: 2023,
      dates: span("2023-01-29", "2024-02-03"),
      stores: [
        StoreFigures { name: "North", figures: none },
        StoreFigures { name: "South", figures: none },
      ],
      chain: none,
    },
  ]
}

test "one store's sales are never another's last year" {
  sold = [
    sale("South", "2025-02-03", 3),
    sale("North", "2025-02-03", 2),
    sale("North", "2024-02-05", 1),
  ]
  first = report(2025, nrf(), two_stores(), sold)[0]
  expect first.stores.map(store => store.figures?.unknown_last_year) == [0, 3]
  expect (first.chain?.sales, first.chain?.like_for_like, first.chain?.last_year) == (5, 2, 1)
}

test "a sale from any year has to name one of the chain's stores" {
  sold = [sale("North", "2025-02-03", 1), sale("East", "2019-01-01", 5)]
  expect report(2025, nrf(), two_stores(), sold) fails NoSuchStore { name: "East" }
}

test "a year that can't be compared is refused, even with no stores" {
  fair = Holiday { name: "Fair", on: :listed(Listed { dates: [date("2023-06-10")] }) }
  chain = Chain { schedule: Schedule { holidays: [fair] } }
  expect report(2024, nrf(), chain, []) fails RanOut { holiday: "Fair", .. }
  expect report(1, nrf(), chain, []) fails :year_out_of_range(1)
  expect report(Int.max_value(), nrf(), chain, []) fails :year_out_of_range(_)
}

test "the chain's sum can be too large when no store's is" {
  most = Money.units(Int.max_value())
  sold = [sale("North", "2025-02-03", most), sale("South", "2025-02-10", 0.01)]
  expect report(2025, nrf(), two_stores(), sold, :week) succeeds
  expect report(2025, nrf(), two_stores(), sold) fails TooLarge {
    store: none,
    dates: span("2025-02-02", "2025-03-01"),
  }
}

data AnyStore { opened: NearDay?, closed_weekday: Weekday?, closure: NearSpan }

fn AnyStore.build(self, name: Name) -> Store {
  Store {
    name,
    opened: @opened.map(start => NearSpan { start, extra_days: 0 }.build().first),
    closed_weekdays: if @closed_weekday is some(weekday) { [weekday] } else { [] },
    closures: [@closure.build()],
  }
}

// Sales that are generated freely would seldom be on each other's partners, so this fills three
// years, with some days missing and some there twice.
fn random_sales(chain: Chain, year: FiscalYear, seed: u64) -> List<Sale> {
  var rng = random.new(seed), sold = List<Sale>()
  for store in chain.stores {
    for day in year.dates.first.day_number() - 600..year.dates.last.day_number() + 30 {
      for _ in 0..rng.below(3) {
        amount = Money.units(rng.below(1000) - 100)
        sold.push(Sale { store: store.name, date: Date.from_day_number(day), amount })
      }
    }
  }

  rng.shuffle(edit sold)
  sold
}

// A slow model of "Like-for-like sales" in README.md, which takes one sale at a time. It returns
// the cents in each column, by the section's number and the store's name, which is empty for the
// chain.
fn model(
  year: Int,
  calendar: Calendar,
  chain: Chain,
  sold: [Sale],
  by: Grouping,
  alignment: Alignment,
) -> Map<(Int, Text, Column), Int> {
  var cents = Map<(Int, Text, Column), Int>()
  for store in chain.stores {
    compared = compare(year, calendar, chain.schedule_of(store), alignment)
    own = sold.filter(one => one.store == store.name)
    var seen = Set<Date>()
    for one in own {
      at = calendar.locate(one.date)
      if at.year != year { continue }

      partner = partner_of(compared[7 * (at.week - 1) + at.day_of_week - 1])
      last_year = own.filter(other => other.date == partner).map(other => other.amount.units)
      usual = usual_partner(one.date, calendar, alignment)
      column = model_column(chain, store, one.date, usual, partner, not last_year.is_empty())
      number = [at.week, at.period, at.year][Int(by)]
      is_first_of_its_day = seen.add(one.date)
      for name in [Text(store.name), ""] {
        for any_column in Column.all { _ = cents.get_or_insert((number, name, any_column), 0) }
        cents[(number, name, :sales)] += one.amount.units
        cents[(number, name, column)] += one.amount.units
        if column == :like_for_like and is_first_of_its_day {
          cents[(number, name, :last_year)] += last_year.sum()
        }
      }
    }
  }

  cents
}

fn partner_of(day: ComparedDay) -> Date? {
  if day.outcome is :paired(_, partner) { partner } else { none }
}

fn model_column(
  chain: Chain,
  store: Store,
  day: Date,
  usual: Date,
  partner: Date?,
  is_partner_known: Bool,
) -> Column {
  own = Schedule { closed_weekdays: store.closed_weekdays, closures: store.closures }
  if not trades_on(chain.schedule, day) or not trades_on(own, day) { return :closed }
  if store.opened is some(opened) {
    if day < opened { return :closed }
    year_ago = partner else usual
    if time.days_between(opened, year_ago) < chain.settling_days { return :new_store }
  }

  if partner is none {
    :no_partner
  } else if is_partner_known {
    :like_for_like
  } else {
    :unknown_last_year
  }
}

type NearYear = Int where 2023 <= it <= 2025

test "a report agrees with counting one sale at a time" (
  any_calendar: AnyCalendar,
  any_schedule: AnySchedule,
  north: AnyStore,
  south: AnyStore,
  settling_days: u8,
  year: NearYear,
  alignment: Alignment,
  by: Grouping,
  seed: u64,
) {
  calendar = any_calendar.build()
  chain = Chain {
    schedule: any_schedule.build(),
    stores: [north.build("North"), south.build("South")],
    settling_days: Int(settling_days),
  }

  sold = random_sales(chain, calendar.year(year), seed)
  var cents = Map<(Int, Text, Column), Int>()
  for part in report(year, calendar, chain, sold, by, alignment) {
    rows = part.stores.map(store => (Text(store.name), store.figures)) + [(Text(""), part.chain)]
    for (name, known) in rows {
      row = known else continue
      for column in Column.all { cents[(part.number, name, column)] = row.get(column).units }
    }
  }

  expect cents == model(year, calendar, chain, sold, by, alignment)
}
