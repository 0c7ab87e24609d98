// What a sales report has to give, in terms of a store's sales and its comparison. The report's
// claims are stated in these words, so they mustn't share its code or constants.
import time { Date }
import ./calendar { Calendar }
import ./comparison { Alignment, ComparedDay, compare }
import ./days { Span }
import ./figures { Column, Figures, fits }
import ./ledger { Sale }
import ./sales { Grouping, Section }
import ./stores { Chain, Store }

// All that one store's rows depend on.
pub spec data Books {
  store: Store,
  settling_days: Int,
  days: [ComparedDay],  // its comparison of the year
  sales: [Sale],        // its own, from any years
}

pub spec fn is_in(date: Date, dates: Span) -> Bool {
  dates.first.day_number() <= date.day_number() <= dates.last.day_number()
}

pub spec fn Books.is_known(self, date: Date) -> Bool { @sales.any(sale => sale.date == date) }

pub spec fn Books.sold_on(self, date: Date) -> Int {
  @sales.sum(sale => if sale.date == date { sale.amount.units } else { 0 })
}

pub spec fn Books.is_settled(self, day: Int) -> Bool {
  if @store.opened is some(opened) { day - opened.day_number() >= @settling_days } else { true }
}

// The first of the five columns that fits a day's sales.
pub spec fn Books.column_of(self, day: ComparedDay) -> Column {
  match day.outcome {
    :left_out(:closed) => :closed
    :left_out(_) => if @is_settled(day.usual_partner.day_number()) {
      :no_partner
    } else {
      :new_store
    }
    :paired(_, partner) if not @is_settled(partner.day_number()) => :new_store
    :paired(_, partner) => if @is_known(partner) { :like_for_like } else { :unknown_last_year }
  }
}

// What a day of this year adds to a column.
pub spec fn Books.cents(self, day: ComparedDay, column: Column) -> Int {
  opaque

  if not @is_known(day.date) { return 0 }
  if column == :last_year {
    if @column_of(day) == :like_for_like and day.outcome is :paired(_, partner) {
      @sold_on(partner)
    } else {
      0
    }
  } else if column == :sales or column == @column_of(day) {
    @sold_on(day.date)
  } else {
    0
  }
}

pub spec fn Books.total(self, dates: Span, column: Column) -> Int {
  @days.sum(day => if is_in(day.date, dates) { @cents(day, column) } else { 0 })
}

pub spec fn Books.knows_a_day(self, dates: Span) -> Bool {
  @days.any(day => is_in(day.date, dates) and @is_known(day.date))
}

// What a row has in a column, if a missing row counts as zeros.
pub spec fn cents_in(row: Figures?, column: Column) -> Int {
  if row is some(known) { known.get(column).units } else { 0 }
}

// The store has a row for the dates if one of them is known, and each column has its total.
pub spec fn Books.is_reported(self, dates: Span, row: Figures?) -> Bool {
  (row is not none) == @knows_a_day(dates)
    and every column: Column { cents_in(row, column) == @total(dates, column) }
}

pub spec fn Books.is_too_large(self, dates: Span) -> Bool {
  any column: Column { not fits(@total(dates, column)) }
}

// What a report is asked for.
pub spec data Request {
  year: Int,
  calendar: Calendar,
  chain: Chain,
  sales: [Sale],
  alignment: Alignment,
}

pub spec fn Request.books(self, store: Store) -> Books {
  opaque

  Books {
    store,
    settling_days: @chain.settling_days,
    days: @comparison(store),
    sales: @sales.filter(sale => sale.store == store.name),
  }
}

// What `compare` gives for a store, or no days if it refuses the year.
pub spec fn Request.comparison(self, store: Store) -> [ComparedDay] {
  opaque

  if not (0 <= @year <= 9999) { return [] }
  compare(@year, @calendar, @chain.schedule_of(store), @alignment) catch _ { [] }
}

pub spec fn Request.knows_every_store(self) -> Bool {
  every sale in @sales { @chain.stores.any(store => store.name == sale.store) }
}

pub spec fn Request.can_be_compared(self) -> Bool {
  @calendar.rules.has_dates(@year, 546)
    and @chain.schedule.knows_holidays_through(@calendar.rules.last_day(@year))
}

// The store's comparison has each day of the year, and it traded on both days of every pair.
pub spec fn Request.is_compared(self, store: Store) -> Bool {
  opaque

  days = @comparison(store)
  @can_be_compared()
    and days.size == @calendar.rules.last_day(@year) - @calendar.rules.first_day(@year) + 1
    and every i, day in days {
      day.date.day_number() == @calendar.rules.first_day(@year) + i
        and if day.outcome is :paired(_, partner) {
          partner.day_number() < day.date.day_number()
            and @chain.trades_on(store, day.date.day_number())
            and @chain.trades_on(store, partner.day_number())
        }
    }
}

pub spec fn Request.section_count(self, by: Grouping) -> Int {
  require @can_be_compared()

  match by {
    :week => if @calendar.rules.has_extra_week(@year) { 53 } else { 52 }
    :period => @calendar.rules.period_count()
    :year => 1
  }
}

// The last day of the first `count` sections.
pub spec fn Request.section_end(self, by: Grouping, count: Int) -> Int {
  require @can_be_compared()

  match by {
    :week => @calendar.rules.first_day(@year) + 7 * count - 1
    :period => @calendar.rules.period_end(@year, count)
    :year => @calendar.rules.last_day(if count == 0 { @year - 1 } else { @year })
  }
}

// Whether these are the dates of the section at an index.
pub spec fn Request.is_section(self, by: Grouping, index: Int, dates: Span) -> Bool {
  @can_be_compared()
    and 0 <= index < @section_count(by)
    and dates.first.day_number() == @section_end(by, index) + 1
    and dates.last.day_number() == @section_end(by, index + 1)
}

// The report has each section in order, and each has the right figures for every store.
pub spec fn Request.is_answered(self, by: Grouping, report: [Section]) -> Bool {
  @can_be_compared()
    and (every store in @chain.stores { @is_compared(store) })
    and report.size == @section_count(by)
    and every i, section in report {
      section.number == (if by == :year { @year } else { i + 1 })
        and @is_section(by, i, section.dates)
        and @has_its_rows(section)
    }
}

pub spec fn Request.has_its_rows(self, section: Section) -> Bool {
  section.stores.size == @chain.stores.size
    and (every i, store in @chain.stores {
      section.stores[i].name == store.name
        and @books(store).is_reported(section.dates, section.stores[i].figures)
    })
    and stores_add_up(section)
}

// The chain has a row if any store does, and each column is the sum of theirs.
pub spec fn stores_add_up(section: Section) -> Bool {
  (section.chain is not none) == section.stores.any(row => row.figures is not none)
    and every column: Column {
      cents_in(section.chain, column) == section.stores.sum(row => cents_in(row.figures, column))
    }
}

pub spec fn Request.chain_total(self, dates: Span, column: Column) -> Int {
  @chain.stores.sum(store => @books(store).total(dates, column))
}

// Whether a store or the chain has a sum for these dates that Money can't hold.
pub spec fn Request.is_too_large(self, dates: Span) -> Bool {
  (any store in @chain.stores { @books(store).is_too_large(dates) })
    or any column: Column { not fits(@chain_total(dates, column)) }
}
