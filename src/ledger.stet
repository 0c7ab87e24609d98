// One store's sales in a fiscal year, day by day, each sorted into its column of the report.
import time { Date }
import ./comparison { ComparedDay }
import ./days { Span }
import ./figures { Column, Figures }
import ./spreading { Money }
import ./stores { Name, SettlingDays, Store }

// Sales for the same store and date add up. A day with none is unknown, not zero.
pub data Sale { store: Text, date: Date, amount: Money }

pub type Ledger { pub readonly store: Name, days: List<KnownDay> }

// Sums are kept wider than Money, so that only one that's reported can be too large.
data KnownDay { date: Date, column: Column, cents: i128, last_years_cents: i128 = 0 }

// `compared` is the store's comparison of the year, and `sales` are its own, from any years.
internal fn Ledger.new(
  store: Store,
  settling_days: SettlingDays,
  compared: [ComparedDay],
  sales: [Sale],
) -> Ledger {
  totals = daily_totals(sales)
  Ledger {
    store: store.name,
    days: compared.filter_map(day => known_day(day, store, settling_days, totals)),
  }
}

fn daily_totals(sales: [Sale]) -> Map<Date, i128> {
  var totals = Map<Date, i128>()
  for sale in sales { totals.get_or_insert(sale.date, 0) += sale.amount.units }

  totals
}

// A day with no partner is new if the store wasn't settled this long before it, in either
// alignment.
const days_in_52_weeks = 364

fn known_day(
  day: ComparedDay,
  store: Store,
  settling_days: SettlingDays,
  totals: Map<Date, i128>,
) -> KnownDay? {
  date = day.date
  cents = try totals.get(date)
  if day.outcome is :left_out(:closed) { return KnownDay { date, column: :closed, cents } }

  year_ago = match day.outcome {
    :paired(_, partner) => partner.day_number()
    :left_out(_) => date.day_number() - days_in_52_weeks
  }

  if not store.is_settled(year_ago, settling_days) {
    return KnownDay { date, column: :new_store, cents }
  }

  :paired(_, partner) = day.outcome else return KnownDay { date, column: :no_partner, cents }
  last_years_cents = totals.get(partner)
    else return KnownDay { date, column: :unknown_last_year, cents }
  KnownDay { date, column: :like_for_like, cents, last_years_cents }
}

fn KnownDay.cents_in(self, column: Column) -> i128 {
  if column == :last_year { return @last_years_cents }
  if column == :sales or column == @column { @cents } else { 0 }
}

// The refusal of a sum that Money can't hold. `store` is none if it's the whole chain's.
pub data TooLarge { store: Name?, dates: Span }

TooLarge is Shown {
  fn text(self) -> Text {
    whose = @store.map(name => "\"{name}\"") else "the chain"
    "a sum for {whose} from {@dates.first} to {@dates.last} is too large to give exactly"
  }
}

// Returns none if none of the dates is known.
internal fn Ledger.figures(self, dates: Span) -> Figures? fails TooLarge {
  days = @days.filter(day => dates.first <= day.date <= dates.last)
  if days.is_empty() { return none }

  Figures.of(column => days.sum(day => day.cents_in(column)))
    else fail TooLarge { store: @store, dates }
}
