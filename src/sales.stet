// The like-for-like sales report for a chain of stores.
import ./calendar { Calendar, FiscalYear }
import ./comparison { Alignment, compare }
import ./days { Span }
import ./figures { Figures }
import ./ledger { Ledger, Sale, TooLarge }
import ./stores { Chain, Name, NoSuchStore }

pub type Grouping = week | period | year

// One week or period, or the whole year. Figures are none where no day is known.
pub data Section {
  number: Int,  // the week's or period's number, or the year's name
  dates: Span,
  stores: List<StoreFigures>,  // all of the chain's, in its order
  chain: Figures?,
}

pub data StoreFigures { name: Name, figures: Figures? }

// Returns a section for each week or period of the year in order, or one for all of it.
pub fn report(
  year: Int,
  calendar: Calendar,
  chain: Chain,
  sales: [Sale],
  by: Grouping = :period,
  alignment: Alignment = :restated,
) -> List<Section> {
  names = Set.of(chain.stores.map(store => Text(store.name)))
  if sales.first_where(sale => not names.has(sale.store)) is some(stray) {
    fail NoSuchStore { name: stray.store }
  }

  // A year that can't be compared is refused even if the chain has no stores.
  _ = compare(year, calendar, chain.schedule, alignment)

  sales_by_store = sales.group_by(sale => sale.store)
  ledgers = chain.stores.map(store => {
    compared = compare(year, calendar, chain.schedule_of(store), alignment)
    Ledger.new(store, chain.settling_days, compared, sales_by_store.get(store.name) else [])
  })

  divide(calendar.year(year), by).map(((number, dates)) => section(number, dates, ledgers))
}

// Returns each section's number and dates.
fn divide(year: FiscalYear, by: Grouping) -> List<(Int, Span)> {
  match by {
    :week => List.filled_by(
      year.week_count,
      i => (i + 1, Span { first: year.dates.date_at(7 * i), last: year.dates.date_at(7 * i + 6) }),
    )
    :period => year.periods.map(period => (period.number, period.dates))
    :year => [(year.name, year.dates)]
  }
}

fn section(number: Int, dates: Span, ledgers: [Ledger]) -> Section {
  rows = ledgers.map(store => StoreFigures { name: store.store, figures: store.figures(dates) })
  Section { number, dates, stores: rows, chain: chain_figures(rows, dates) }
}

fn chain_figures(rows: [StoreFigures], dates: Span) -> Figures? fails TooLarge {
  known = rows.filter_map(row => row.figures)
  if known.is_empty() { return none }

  Figures.of(column => known.sum(store => i128(store.get(column).units)))
    else fail TooLarge { store: none, dates }
}
