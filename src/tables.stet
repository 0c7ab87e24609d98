// The library's answers as CSV tables.
import csv
import io
import time { Date }
import ./amounts { Amount }
import ./calendar { Calendar, FiscalYear }
import ./comparison { ComparedDay }
import ./figures { Column, Figures }
import ./sales { Grouping, Section }
import ./schedule { Schedule }
import ./spreading { spread }

// What a command prints. Its input has all been accepted, so only the output can still fail.
pub type Table =
  | periods(FiscalYear)
  | positions(Calendar, List<Date>)
  | pieces(Calendar, Schedule, List<Amount>)
  | pairs(Calendar, List<ComparedDay>)
  | sales(Grouping, List<Section>)

// Hands over each row as it's made, since a small file of long amounts can have millions.
pub fn Table.write(self, add: fn([u8]) fails io.Error) fails io.Error {
  match self {
    :periods(year) => write_periods(year, add)
    :positions(calendar, dates) => write_positions(calendar, dates, add)
    :pieces(calendar, schedule, amounts) => write_pieces(calendar, schedule, amounts, add)
    :pairs(calendar, days) => write_pairs(calendar, days, add)
    :sales(by, sections) => write_sales(by, sections, add)
  }
}

// Quotes a name from the input if it needs that, and keeps a spreadsheet from running it as a
// formula. Whole rows don't go through the writer, since it would quote every cell beside a
// negative number, and tools such as awk would then read refunds as 0.
fn name_cell(name: Str) -> Text {
  if name.is_empty() { return "" }

  var writer = csv.Writer.for_people(',', line_ending: :lf)
  writer.write_cell(name)
  writer.take_text().trim_suffix("\n")
}

fn write_periods(year: FiscalYear, add: fn([u8]) fails io.Error) {
  add("year,period,first,last,weeks\n")
  for period in year.periods {
    dates = period.dates
    add("{year.name},{period.number},{dates.first},{dates.last},{period.week_count}\n")
  }
}

fn write_positions(calendar: Calendar, dates: [Date], add: fn([u8]) fails io.Error) {
  add("date,year,period,week,day\n")
  for date in dates {
    at = calendar.locate(date)
    add("{date},{at.year},{at.period},{at.week},{at.day_of_week}\n")
  }
}

fn write_pieces(
  calendar: Calendar,
  schedule: Schedule,
  amounts: [Amount],
  add: fn([u8]) fails io.Error,
) {
  add("id,year,period,first,last,days,basis,amount\n")
  for row in amounts {
    id = name_cell(row.id)
    result = spread(row.amount.money, row.dates(), calendar, schedule) catch _ {
      panic("an amount that outlasts a holiday's list was refused before the table was made")
    }

    for piece in result.pieces {
      part = piece.part
      add("{id},{part.year},{part.period},{part.dates.first},{part.dates.last},")
      add("{piece.days},{result.basis},{piece.amount}\n")
    }
  }
}

// Has a row for each trading day, so that one with no partner doesn't go unnoticed.
fn write_pairs(calendar: Calendar, days: [ComparedDay], add: fn([u8]) fails io.Error) {
  add("date,period,week,holiday,last_year,match,reason\n")
  for day in days {
    outcome = match day.outcome {
      :paired(how, partner) => "{partner},{how},"
      :left_out(:closed) => continue
      :left_out(reason) => ",none,{reason}"
    }

    at = calendar.locate(day.date)
    add("{day.date},{at.period},{at.week},{name_cell(day.holiday else "")},{outcome}\n")
  }
}

// Has no row where no day is known, since zeros would say that nothing was sold.
fn write_sales(by: Grouping, sections: [Section], add: fn([u8]) fails io.Error) {
  add("{by},store,{Column.all.map(column => column.name).join(",")},growth\n")
  for section in sections {
    for store in section.stores {
      if store.figures is some(known) { add(sales_row(section.number, store.name, known)) }
    }

    if section.chain is some(known) { add(sales_row(section.number, "", known)) }
  }
}

fn sales_row(number: Int, store: Str, row: Figures) -> Text {
  sums = Column.all.map(column => row.get(column).text()).join(",")
  growth = row.growth().map(percent => "{percent}") else ""
  "{number},{name_cell(store)},{sums},{growth}\n"
}
