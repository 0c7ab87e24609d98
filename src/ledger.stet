// One store's sales in a fiscal year, day by day, each sorted into its column of the report.
import time { Date }
import ./comparison { ComparedDay }
import ./days { Span }
import ./figures { Column, Figures }
import ./money { Money }
import ./sales_rules { Books, is_in }
import ./stores { Name, SettlingDays, Store }

// Sales for the same store and date add up. A day with none is unknown, not zero.
pub data Sale { store: Text, date: Date, amount: Money }

pub type Ledger { pub readonly store: Name, days: List<KnownDay> }
  claim @days.size <= 7 * 53

// Sums are kept wider than Money, so that only one that's reported can be too large.
data KnownDay { date: Date, column: Column, cents: Cents, last_years_cents: Cents = 0 }

// No list is long enough for its amounts to add up to more.
type Cents = i128 where -(1 << 111) <= it <= 1 << 111

// Whether the ledger gives the same totals as the books, for any dates.
internal spec fn Ledger.follows(self, books: Books) -> Bool {
  @store == books.store.name
    and (every dates: Span { knows_a_day(@days, dates) == books.knows_a_day(dates) })
    and every dates: Span {
      every column: Column { total(@days, dates, column) == books.total(dates, column) }
    }
}

spec fn knows_a_day(days: [KnownDay], dates: Span) -> Bool {
  days.any(day => is_in(day.date, dates))
}

spec fn total(days: [KnownDay], dates: Span, column: Column) -> Int {
  days.sum(day => if is_in(day.date, dates) { day.cents_in(column) } else { 0 })
}

// `compared` is the store's comparison of the year, and `sales` are its own, from any years.
internal fn Ledger.new(
  store: Store,
  settling_days: SettlingDays,
  compared: [ComparedDay],
  sales: [Sale],
) -> Ledger {
  spec books = Books { store, settling_days, days: compared, sales }

  require compared.size <= 7 * 53
  claim never panics
  claim result.follows(books)

  totals = daily_totals(sales)
  var days = List<KnownDay>()
  for done, day in compared {
    invariant every dates: Span {
      knows_a_day(days, dates)
        == compared[..done].any(other => is_in(other.date, dates) and books.is_known(other.date))
    }

    invariant every dates: Span {
      every column: Column {
        total(days, dates, column) == compared[..done].sum(other => if is_in(other.date, dates) {
          books.cents(other, column)
        } else {
          0
        })
      }
    }

    found = known_day(day, store, settling_days, totals)
    prove (found is not none) == books.is_known(day.date)
    prove every column: Column {
      books.cents(day, column) == if found is some(known) { known.cents_in(column) } else { 0 }
    }

    if found is some(known) { days.push(known) }
  }

  Ledger { store: store.name, days }
}

fn daily_totals(sales: [Sale]) -> Map<Date, Cents> {
  claim never panics
  claim every date: Date { result.has(date) == sales.any(sale => sale.date == date) }
  claim every date, cents in result {
    cents == sales.sum(sale => if sale.date == date { sale.amount.units } else { 0 })
  }

  var totals = Map<Date, Cents>()
  for done, sale in sales {
    invariant every date: Date {
      totals.has(date) == sales[..done].any(other => other.date == date)
    }

    invariant every date, cents in totals {
      cents == sales[..done].sum(other => if other.date == date { other.amount.units } else { 0 })
    }

    invariant every _, cents in totals { -done * (1 << 63) <= cents <= done * (1 << 63) }

    totals.get_or_insert(sale.date, 0) += sale.amount.units
  }

  totals
}

fn known_day(
  day: ComparedDay,
  store: Store,
  settling_days: SettlingDays,
  totals: Map<Date, Cents>,
) -> KnownDay? {
  date = day.date
  cents = try totals.get(date)
  if day.outcome is :left_out(:closed) { return KnownDay { date, column: :closed, cents } }

  year_ago = match day.outcome {
    :paired(_, partner) => partner.day_number()
    :left_out(_) => day.usual_partner.day_number()
  }

  if not store.is_settled(year_ago, settling_days) {
    return KnownDay { date, column: :new_store, cents }
  }

  :paired(_, partner) = day.outcome else return KnownDay { date, column: :no_partner, cents }
  last_years_cents = totals.get(partner)
    else return KnownDay { date, column: :unknown_last_year, cents }
  KnownDay { date, column: :like_for_like, cents, last_years_cents }
}

fn KnownDay.cents_in(self, column: Column) -> Cents {
  if column == :last_year { return @last_years_cents }
  if column == :sales or column == @column { @cents } else { 0 }
}

fn Ledger.cents_in(self, dates: Span, column: Column) -> i128 {
  claim never panics
  claim result == total(@days, dates, column)

  var cents: i128 = 0
  for done, day in @days {
    invariant -done * (1 << 111) <= cents <= done * (1 << 111)

    if dates.has(day.date) { cents += day.cents_in(column) }
  }

  cents
}

// The refusal of a sum that Money can't hold. `store` is none if it's the whole chain's.
pub data TooLarge { store: Name?, dates: Span }

TooLarge is Shown {
  fn text(self) -> Text {
    whose = @store.map(name => "\"{name}\"") else "the chain"
    "a sum for {whose} from {@dates.first} to {@dates.last} is too large to give exactly"
  }
}

// Returns none if none of the dates is known.
internal fn Ledger.figures(self, dates: Span) -> Figures? fails TooLarge {
  claim never panics
  claim if fails TooLarge(e) { e.dates == dates }
  claim every books: Books {
    if @follows(books) {
      if succeeds { books.is_reported(dates, result) } else { books.is_too_large(dates) }
    }
  }

  if not @days.any(day => dates.has(day.date)) { return none }

  Figures.of(column => @cents_in(dates, column)) else fail TooLarge { store: @store, dates }
}
