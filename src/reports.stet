// The library's answers as CSV tables.
import csv
import time { Date }
import ./amounts { Amount }
import ./calendar { Calendar, FiscalYear }
import ./comparison { ComparedDay }
import ./setup { Setup }
import ./spreading { spread }

// Quotes a name from the input if it needs that, and keeps a spreadsheet from running it as a
// formula. Whole rows don't go through the writer, since it would quote every cell beside a
// negative number, and tools such as awk would then read refunds as 0.
fn name_cell(name: Str) -> Text {
  if name.is_empty() { return "" }

  var writer = csv.Writer.for_people(',', line_ending: :lf)
  writer.write_cell(name)
  writer.take_text().trim_suffix("\n")
}

pub fn periods(year: FiscalYear) -> Text {
  var out = "year,period,first,last,weeks\n"
  for period in year.periods {
    dates = period.dates
    out.add("{year.name},{period.number},{dates.first},{dates.last},{period.week_count}\n")
  }

  out
}

pub fn positions(calendar: Calendar, dates: [Date]) -> Text {
  var out = "date,year,period,week,day\n"
  for date in dates {
    at = calendar.locate(date)
    out.add("{date},{at.year},{at.period},{at.week},{at.day_of_week}\n")
  }

  out
}

pub fn pieces(setup: Setup, amounts: [Amount]) -> Text {
  var out = "id,year,period,first,last,days,basis,amount\n"
  for row in amounts {
    id = name_cell(row.id)
    result = spread(row.amount, row.dates(), setup.calendar, setup.schedule)
    for piece in result.pieces {
      part = piece.part
      out.add("{id},{part.year},{part.period},{part.dates.first},{part.dates.last},")
      out.add("{piece.days},{result.basis},{piece.amount}\n")
    }
  }

  out
}

// Has a row for each trading day, so that one with no partner doesn't go unnoticed.
pub fn pairs(calendar: Calendar, days: [ComparedDay]) -> Text {
  var out = "date,period,week,holiday,last_year,match,reason\n"
  for day in days {
    outcome = match day.outcome {
      :paired(how, partner) => "{partner},{how},"
      :left_out(:closed) => continue
      :left_out(reason) => ",none,{reason}"
    }

    at = calendar.locate(day.date)
    out.add("{day.date},{at.period},{at.week},{name_cell(day.holiday else "")},{outcome}\n")
  }

  out
}
