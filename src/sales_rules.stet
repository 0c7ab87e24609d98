// What a sales report has to give, in terms of a store's sales and its comparison. The report's
// claims are stated in these words, so they mustn't share its code or constants.
import time { Date }
import ./comparison { ComparedDay }
import ./days { Span }
import ./figures { Column, Figures, fits }
import ./ledger { Sale }
import ./stores { Chain, Store }

// All that one store's rows depend on.
pub spec data Books {
  store: Store,
  settling_days: Int,
  days: [ComparedDay],  // its comparison of the year
  sales: [Sale],        // its own, from any years
}

pub spec fn Books.of(store: Store, chain: Chain, days: [ComparedDay], sales: [Sale]) -> Books {
  Books {
    store,
    settling_days: chain.settling_days,
    days,
    sales: sales.filter(sale => sale.store == store.name),
  }
}

pub spec fn is_in(date: Date, dates: Span) -> Bool {
  dates.first.day_number() <= date.day_number() <= dates.last.day_number()
}

pub spec fn Books.is_known(self, date: Date) -> Bool { @sales.any(sale => sale.date == date) }

pub spec fn Books.sold_on(self, date: Date) -> Int {
  @sales.sum(sale => if sale.date == date { sale.amount.units } else { 0 })
}

pub spec fn Books.is_settled(self, day: Int) -> Bool {
  if @store.opened is some(opened) { day - opened.day_number() >= @settling_days } else { true }
}

// The first of the five columns that fits a day's sales.
pub spec fn Books.column_of(self, day: ComparedDay) -> Column {
  match day.outcome {
    :left_out(:closed) => :closed
    :left_out(_) => if @is_settled(day.date.day_number() - 364) { :no_partner } else { :new_store }
    :paired(_, partner) if not @is_settled(partner.day_number()) => :new_store
    :paired(_, partner) => if @is_known(partner) { :like_for_like } else { :unknown_last_year }
  }
}

// What a day of this year adds to a column.
pub spec fn Books.cents(self, day: ComparedDay, column: Column) -> Int {
  opaque

  if not @is_known(day.date) { return 0 }
  if column == :last_year {
    if @column_of(day) == :like_for_like and day.outcome is :paired(_, partner) {
      @sold_on(partner)
    } else {
      0
    }
  } else if column == :sales or column == @column_of(day) {
    @sold_on(day.date)
  } else {
    0
  }
}

pub spec fn Books.total(self, dates: Span, column: Column) -> Int {
  @days.sum(day => if is_in(day.date, dates) { @cents(day, column) } else { 0 })
}

pub spec fn Books.knows_a_day(self, dates: Span) -> Bool {
  @days.any(day => is_in(day.date, dates) and @is_known(day.date))
}

// What a row has in a column, if a missing row counts as zeros.
pub spec fn cents_in(row: Figures?, column: Column) -> Int {
  if row is some(known) { known.get(column).units } else { 0 }
}

// The store has a row for the dates if one of them is known, and each column has its total.
pub spec fn Books.is_reported(self, dates: Span, row: Figures?) -> Bool {
  (row is not none) == @knows_a_day(dates)
    and every column: Column { cents_in(row, column) == @total(dates, column) }
}

pub spec fn Books.is_too_large(self, dates: Span) -> Bool {
  any column: Column { not fits(@total(dates, column)) }
}
