// Shows that a report loses no sale, counts none twice and compares like with like. What must hold
// is stated here in terms of the sales themselves, and not by the rule that chooses a column.
import time { Date }
import ./calendar
import ./calendar_rules
import ./comparison { ComparedDay }
import ./days { Span }
import ./figures { Column, Figures }
import ./ledger { Sale }
import ./sales { Grouping, Section }
import ./sales_rules { Books, Request, cents_in, is_in }
import ./stores { Store }

pub spec fn columns_add_up(row: Figures?) -> Bool {
  cents_in(row, :sales)
    == cents_in(row, :closed)
      + cents_in(row, :new_store)
      + cents_in(row, :no_partner)
      + cents_in(row, :unknown_last_year)
      + cents_in(row, :like_for_like)
}

pub spec fn sold_in(sales: [Sale], dates: Span) -> Int {
  sales.sum(sale => if is_in(sale.date, dates) { sale.amount.units } else { 0 })
}

// Each row's `sales` is all that its store, or the chain, sold on the section's dates. Its five
// columns add up to that.
pub spec fn counts_each_sale_once(section: Section, sales: [Sale]) -> Bool {
  cents_in(section.chain, :sales) == sold_in(sales, section.dates)
    and columns_add_up(section.chain)
    and every row in section.stores {
      cents_in(row.figures, :sales)
          == sold_in(sales.filter(sale => sale.store == row.name), section.dates)
        and columns_add_up(row.figures)
    }
}

// Whether the days follow each other from `first`.
spec fn run_from(days: [ComparedDay], first: Int) -> Bool {
  every i, day in days { day.date.day_number() == first + i }
}

proof fn section_is_in_the_year(request: Request, by: Grouping, index: Int, dates: Span) {
  spec rules = request.calendar.rules

  require request.is_section(by, index, dates)

  claim rules.first_day(request.year) <= dates.first.day_number()
  claim dates.last.day_number() <= rules.last_day(request.year)

  calendar_rules.years_are_whole_weeks(rules, request.year)
  if by == :period {
    calendar.period_is_whole_weeks(request.calendar, request.year, index)
    calendar.period_is_whole_weeks(request.calendar, request.year, index + 1)
  }
}

proof fn totals_add_up(books: Books, dates: Span) {
  claim books.total(dates, :sales)
    == books.total(dates, :closed)
      + books.total(dates, :new_store)
      + books.total(dates, :no_partner)
      + books.total(dates, :unknown_last_year)
      + books.total(dates, :like_for_like)

  prove every day in books.days {
    books.cents(day, :sales)
      == books.cents(day, :closed)
        + books.cents(day, :new_store)
        + books.cents(day, :no_partner)
        + books.cents(day, :unknown_last_year)
        + books.cents(day, :like_for_like)
  }
}

spec fn on_day(sale: Sale, day: ComparedDay, dates: Span) -> Int {
  if is_in(day.date, dates) and sale.date == day.date { sale.amount.units } else { 0 }
}

proof fn sale_has_one_day(sale: Sale, days: [ComparedDay], first: Int, dates: Span, count: Int) {
  require run_from(days, first), 0 <= count <= days.size

  claim days[..count].sum(day => on_day(sale, day, dates))
    == if is_in(sale.date, dates) and first <= sale.date.day_number() < first + count {
      sale.amount.units
    } else {
      0
    }

  if count > 0 { sale_has_one_day(sale, days, first, dates, count - 1) }
}

proof fn days_have_every_sale(books: Books, first: Int, dates: Span) {
  require run_from(books.days, first)
  require first <= dates.first.day_number(), dates.last.day_number() < first + books.days.size

  claim books.total(dates, :sales) == sold_in(books.sales, dates)

  prove every sale in books.sales {
    books.days.sum(day => on_day(sale, day, dates))
      == if is_in(sale.date, dates) { sale.amount.units } else { 0 }
  } by {
    sale_has_one_day(sale, books.days, first, dates, books.days.size)
  }

  sum_by_rows_or_columns(
    books.sales,
    books.days,
    (sale, day) => on_day(sale, day, dates),
    sale => if is_in(sale.date, dates) { sale.amount.units } else { 0 },
    day => if is_in(day.date, dates) { books.cents(day, :sales) } else { 0 },
  )
}

spec fn at_store(sale: Sale, store: Store, dates: Span) -> Int {
  if sale.store == store.name and is_in(sale.date, dates) { sale.amount.units } else { 0 }
}

proof fn stores_have_every_sale(request: Request, dates: Span) {
  spec stores = request.chain.stores

  require request.knows_every_store()

  claim stores.sum(store => sold_in(request.books(store).sales, dates))
    == sold_in(request.sales, dates)

  // Each sale has a store, and this is why it has only one.
  prove stores.all_distinct(store => store.name)
  sum_by_rows_or_columns(
    request.sales,
    stores,
    (sale, store) => at_store(sale, store, dates),
    sale => if is_in(sale.date, dates) { sale.amount.units } else { 0 },
    store => sold_in(request.books(store).sales, dates),
  )
}

pub proof fn each_sale_counts_once(request: Request, by: Grouping, index: Int, section: Section) {
  spec stores = request.chain.stores
  spec dates = section.dates

  require request.knows_every_store(),
    request.is_section(by, index, dates),
    request.has_its_rows(section)
  require every store in stores { request.is_compared(store) }

  claim counts_each_sale_once(section, request.sales)

  section_is_in_the_year(request, by, index, dates)
  prove every i, store in stores {
    cents_in(section.stores[i].figures, :sales) == sold_in(request.books(store).sales, dates)
      and columns_add_up(section.stores[i].figures)
  } by {
    prove request.is_compared(store)
    days_have_every_sale(
      request.books(store),
      request.calendar.rules.first_day(request.year),
      dates,
    )
    totals_add_up(request.books(store), dates)
  }

  prove every row in section.stores { columns_add_up(row.figures) }
  prove columns_add_up(section.chain)
  stores_have_every_sale(request, dates)
  prove section.stores.map(row => cents_in(row.figures, :sales))
    == stores.map(store => sold_in(request.books(store).sales, dates))
  prove cents_in(section.chain, :sales) == sold_in(request.sales, dates)
}

// Whether the store was open and settled on a date, and its sales are known.
spec fn can_count(request: Request, store: Store, date: Date) -> Bool {
  request.chain.trades_on(store, date.day_number())
    and request.books(store).is_settled(date.day_number())
    and request.books(store).is_known(date)
}

// The store's days in the dates, each with its partner, where both can count.
pub spec fn fair_pairs(request: Request, store: Store, dates: Span) -> [ComparedDay] {
  request.comparison(store).filter(day => is_fair_pair(request, store, dates, day))
}

spec fn is_fair_pair(request: Request, store: Store, dates: Span, day: ComparedDay) -> Bool {
  is_in(day.date, dates)
    and day.outcome is :paired(_, partner)
    and can_count(request, store, day.date)
    and can_count(request, store, partner)
}

spec fn sold_on_partner(books: Books, day: ComparedDay) -> Int {
  if day.outcome is :paired(_, partner) { books.sold_on(partner) } else { 0 }
}

// A store's `like_for_like` and `last_year` are the two sides of the same pairs of days.
pub spec fn compares_like_with_like(
  request: Request,
  store: Store,
  dates: Span,
  row: Figures?,
) -> Bool {
  books = request.books(store)
  pairs = fair_pairs(request, store, dates)
  cents_in(row, :like_for_like) == pairs.sum(day => books.sold_on(day.date))
    and cents_in(row, :last_year) == pairs.sum(day => sold_on_partner(books, day))
}

pub proof fn pairs_are_fair(request: Request, store: Store, dates: Span, row: Figures?) {
  spec books = request.books(store)

  require request.is_compared(store), books.is_reported(dates, row)

  claim compares_like_with_like(request, store, dates, row)

  prove books.days == request.comparison(store)
  prove every day in books.days {
    is_fair_pair(request, store, dates, day)
      == (is_in(day.date, dates)
        and books.is_known(day.date)
        and books.column_of(day) == :like_for_like)
  }

  filter_sum(
    books.days,
    day => is_fair_pair(request, store, dates, day),
    day => books.sold_on(day.date),
  )
  filter_sum(
    books.days,
    day => is_fair_pair(request, store, dates, day),
    day => sold_on_partner(books, day),
  )
  prove books.total(dates, :like_for_like)
    == books.days.sum(day => if is_fair_pair(request, store, dates, day) {
      books.sold_on(day.date)
    } else {
      0
    })

  prove books.total(dates, :last_year)
    == books.days.sum(day => if is_fair_pair(request, store, dates, day) {
      sold_on_partner(books, day)
    } else {
      0
    })
}
