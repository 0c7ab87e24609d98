// The like-for-like sales report for a chain of stores.
import ./calendar { Calendar, FiscalYear }
import ./comparison { Alignment, compare }
import ./days { Span }
import ./figures { Column, Figures, fits }
import ./ledger { Ledger, Sale, TooLarge }
import ./sales_rules { Books, Request, cents_in }
import ./stores { Chain, Name, NoSuchStore }

pub type Grouping = week | period | year

// One week or period, or the whole year. Figures are none where no day is known.
pub data Section {
  number: Int,  // the week's or period's number, or the year's name
  dates: Span,
  stores: List<StoreFigures>,  // all of the chain's, in its order
  chain: Figures?,
}

pub data StoreFigures { name: Name, figures: Figures? }

// Returns a section for each week or period of the year in order, or one for all of it.
pub fn report(
  year: Int,
  calendar: Calendar,
  chain: Chain,
  sales: [Sale],
  by: Grouping = :period,
  alignment: Alignment = :restated,
) -> List<Section> {
  spec request = Request { year, calendar, chain, sales, alignment }

  claim never panics
  claim terminates
  claim (fails NoSuchStore(_)) == not request.knows_every_store()
  claim if succeeds { request.is_answered(by, result) }
  claim if fails and request.knows_every_store() and request.can_be_compared() {
    fails TooLarge(e)
      and request.is_too_large(e.dates)
      and any i: Int { request.is_section(by, i, e.dates) }
  }

  names = Set.of(chain.stores.map(store => Text(store.name)))
  if sales.first_where(sale => not names.has(sale.store)) is some(stray) {
    fail NoSuchStore { name: stray.store }
  }

  // A year that can't be compared is refused even if the chain has no stores.
  _ = compare(year, calendar, chain.schedule, alignment)

  ledgers = store_ledgers(year, calendar, chain, sales, alignment)
  parts = divide(calendar.year(year), by)
  prove parts.size == request.section_count(by)
  prove every i, part in parts {
    part.0 == (if by == :year { year } else { i + 1 }) and request.is_section(by, i, part.1)
  }

  var sections = List<Section>()
  for done, (number, dates) in parts {
    invariant sections.size == done
    invariant every i in 0..done {
      sections[i].number == parts[i].0
        and sections[i].dates == parts[i].1
        and request.has_its_rows(sections[i])
    }

    prove request.is_section(by, done, dates)
    sections.push(section(number, dates, ledgers))
  }

  sections
}

fn store_ledgers(
  year: Int,
  calendar: Calendar,
  chain: Chain,
  sales: [Sale],
  alignment: Alignment,
) -> List<Ledger> {
  spec request = Request { year, calendar, chain, sales, alignment }

  claim never panics
  claim terminates
  claim if request.can_be_compared() { succeeds and follow(result, request) }
  claim if succeeds {
    every store in chain.stores { request.is_compared(store) }
  }

  sales_by_store = sales.group_by(sale => sale.store)
  var ledgers = List<Ledger>()
  for done, store in chain.stores {
    invariant ledgers.size == done
    invariant every i in 0..done { request.is_compared(chain.stores[i]) }
    invariant every i in 0..done { ledgers[i].follows(request.books(chain.stores[i])) }

    compared = compare(year, calendar, chain.schedule_of(store), alignment)
    own_sales = sales_by_store.get(store.name) else []
    prove compared == request.comparison(store)
    prove request.is_compared(store)
    prove own_sales == sales.filter(sale => sale.store == store.name)
    prove request.books(store)
      == Books { store, settling_days: chain.settling_days, days: compared, sales: own_sales }
    ledgers.push(Ledger.new(store, chain.settling_days, compared, own_sales))
  }

  ledgers
}

// Returns each section's number and dates.
fn divide(year: FiscalYear, by: Grouping) -> List<(Int, Span)> {
  match by {
    :week => List.filled_by(
      year.week_count,
      i => (i + 1, Span { first: year.dates.date_at(7 * i), last: year.dates.date_at(7 * i + 6) }),
    )
    :period => year.periods.map(period => (period.number, period.dates))
    :year => [(year.name, year.dates)]
  }
}

spec fn follow(ledgers: [Ledger], request: Request) -> Bool {
  ledgers.size == request.chain.stores.size
    and every i, store in request.chain.stores { ledgers[i].follows(request.books(store)) }
}

fn section(number: Int, dates: Span, ledgers: [Ledger]) -> Section {
  claim never panics
  claim if succeeds { result.number == number and result.dates == dates }
  claim every request: Request {
    if follow(ledgers, request) {
      if succeeds {
        request.has_its_rows(result)
      } else {
        fails TooLarge(e) and e.dates == dates and request.is_too_large(dates)
      }
    }
  }

  rows = ledgers.map(store => StoreFigures { name: store.store, figures: store.figures(dates) })
  prove every request: Request {
    every column: Column {
      if follow(ledgers, request) {
        rows.sum(row => cents_in(row.figures, column)) == request.chain_total(dates, column)
      }
    }
  } by {
    if follow(ledgers, request) {
      prove rows.map(row => cents_in(row.figures, column))
        == request.chain.stores.map(store => request.books(store).total(dates, column))
    }
  }

  Section { number, dates, stores: rows, chain: chain_figures(rows, dates) }
}

fn chain_figures(rows: [StoreFigures], dates: Span) -> Figures? fails TooLarge {
  claim never panics
  claim if succeeds {
    (result is not none) == rows.any(row => row.figures is not none)
  }

  claim if succeeds {
    every column: Column {
      cents_in(result, column) == rows.sum(row => cents_in(row.figures, column))
    }
  }

  claim if fails TooLarge(e) {
    e.dates == dates
      and any column: Column { not fits(rows.sum(row => cents_in(row.figures, column))) }
  }

  if rows.all(row => row.figures is none) { return none }
  Figures.of(column => chain_cents(rows, column)) else fail TooLarge { store: none, dates }
}

fn chain_cents(rows: [StoreFigures], column: Column) -> i128 {
  claim never panics
  claim result == rows.sum(row => cents_in(row.figures, column))

  var cents: i128 = 0
  for row in rows {
    if row.figures is some(known) { cents += known.get(column).units }
  }

  cents
}
