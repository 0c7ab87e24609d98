// Shows that a report by week adds up to the reports by period and by year.
import ./calendar
import ./calendar_rules
import ./days { Span }
import ./figures { Column }
import ./sales { Grouping, Section }
import ./sales_rules { Books, Request, cents_in }

// What a section has in a column, for the store at an index or else for the chain.
pub spec fn cell(section: Section, store: Int?, column: Column) -> Int {
  index = store else return cents_in(section.chain, column)
  if 0 <= index < section.stores.size { cents_in(section.stores[index].figures, column) } else { 0 }
}

// Whether a section's cell is the sum of that cell in the weeks that it covers.
pub spec fn is_sum_of_weeks(whole: Section, weeks: [Section], store: Int?, column: Column) -> Bool {
  cell(whole, store, column)
    == weeks.sum(week => if whole.dates.covers(week.dates) { cell(week, store, column) } else { 0 })
}

pub proof fn weeks_add_up(
  request: Request,
  weeks: [Section],
  by: Grouping,
  report: [Section],
  index: Int,
  store: Int?,
  column: Column,
) {
  spec whole = report[index]

  require request.is_answered(:week, weeks), request.is_answered(by, report)
  require 0 <= index < report.size

  claim is_sum_of_weeks(whole, weeks, store, column)

  calendar_rules.years_are_whole_weeks(request.calendar.rules, request.year)
  prove request.is_section(by, index, whole.dates) and request.has_its_rows(whole)
  if by == :period {
    calendar.period_is_whole_weeks(request.calendar, request.year, index)
    calendar.period_is_whole_weeks(request.calendar, request.year, index + 1)
  }

  start = request.calendar.rules.first_day(request.year)
  first_week = (whole.dates.first.day_number() - start) / 7
  end_week = (whole.dates.last.day_number() + 1 - start) / 7
  cell_is_a_difference(request, whole, store, column)
  first_weeks_add_up(request, weeks, whole.dates, first_week, end_week, store, column, weeks.size)
}

spec fn books_to_date(books: Books, column: Column, last: Int) -> Int {
  books.days.sum(day => if day.date.day_number() <= last { books.cents(day, column) } else { 0 })
}

// A store's or the chain's total from the start of the year through a day.
spec fn year_to_date(request: Request, store: Int?, column: Column, last: Int) -> Int {
  opaque

  stores = request.chain.stores
  index = store else return stores.sum(one => books_to_date(request.books(one), column, last))
  if 0 <= index < stores.size {
    books_to_date(request.books(stores[index]), column, last)
  } else {
    0
  }
}

proof fn cell_is_a_difference(request: Request, section: Section, store: Int?, column: Column) {
  spec dates = section.dates
  spec stores = request.chain.stores

  require request.has_its_rows(section)

  claim cell(section, store, column)
    == year_to_date(request, store, column, dates.last.day_number())
      - year_to_date(request, store, column, dates.first.day_number() - 1)

  prove every one in stores {
    request.books(one).total(dates, column)
      == books_to_date(request.books(one), column, dates.last.day_number())
        - books_to_date(request.books(one), column, dates.first.day_number() - 1)
  }

  prove section.stores.map(row => cents_in(row.figures, column))
    == stores.map(one => request.books(one).total(dates, column))
  prove cents_in(section.chain, column) == request.chain_total(dates, column)
}

proof fn first_weeks_add_up(
  request: Request,
  weeks: [Section],
  dates: Span,
  first_week: Int,
  end_week: Int,
  store: Int?,
  column: Column,
  count: Int,
) {
  spec start = request.calendar.rules.first_day(request.year)

  require request.is_answered(:week, weeks), 0 <= count <= weeks.size, 0 <= first_week < end_week
  require dates.first.day_number() == start + 7 * first_week,
    dates.last.day_number() == start + 7 * end_week - 1

  claim weeks[..count].sum(week => if dates.covers(week.dates) {
    cell(week, store, column)
  } else {
    0
  })
    == year_to_date(request, store, column, start + 7 * min(max(count, first_week), end_week) - 1)
      - year_to_date(request, store, column, start + 7 * first_week - 1)

  if count > 0 {
    first_weeks_add_up(request, weeks, dates, first_week, end_week, store, column, count - 1)
    cell_is_a_difference(request, weeks[count - 1], store, column)
  }
}
