// The library's answers as CSV tables.
import csv
import time { Date }
import ./calendar { Calendar, FiscalYear }
import ./amounts { Amount }
import ./comparison { ComparedDay }
import ./setup { Setup }
import ./spreading { spread }

// The tables are for spreadsheets, so no name from the input may run as a formula.
fn new_table(header: [Text]) -> csv.Writer {
  var out = csv.Writer.for_people(',', line_ending: :lf)
  out.write_row(header)
  out
}

pub fn periods(year: FiscalYear) -> Text {
  var out = new_table(["year", "period", "first", "last", "weeks"])
  for period in year.periods {
    out.write_row([
      "{year.name}",
      "{period.number}",
      "{period.dates.first}",
      "{period.dates.last}",
      "{period.week_count}",
    ])
  }

  out.take_text()
}

pub fn positions(calendar: Calendar, dates: [Date]) -> Text {
  var out = new_table(["date", "year", "period", "week", "day"])
  for date in dates {
    at = calendar.locate(date)
    out.write_row(["{date}", "{at.year}", "{at.period}", "{at.week}", "{at.day_of_week}"])
  }

  out.take_text()
}

pub fn pieces(setup: Setup, amounts: [Amount]) -> Text {
  var out = new_table(["id", "year", "period", "first", "last", "days", "basis", "amount"])
  for row in amounts {
    result = spread(row.amount, row.dates(), setup.calendar, setup.schedule)
    for piece in result.pieces {
      out.write_row([
        row.id,
        "{piece.part.year}",
        "{piece.part.period}",
        "{piece.part.dates.first}",
        "{piece.part.dates.last}",
        "{piece.days}",
        result.basis.name,
        "{piece.amount}",
      ])
    }
  }

  out.take_text()
}

// Has a row for each trading day, so that one with no partner doesn't go unnoticed.
pub fn pairs(calendar: Calendar, days: [ComparedDay]) -> Text {
  var out = new_table(["date", "period", "week", "holiday", "last_year", "match", "reason"])
  for day in days {
    (last_year, how, why_not) = match day.outcome {
      :paired(kind, partner) => ("{partner}", kind.name, "")
      :left_out(:closed) => continue
      :left_out(reason) => ("", "none", reason.name)
    }

    at = calendar.locate(day.date)
    holiday = day.holiday else ""
    out.write_row(["{day.date}", "{at.period}", "{at.week}", holiday, last_year, how, why_not])
  }

  out.take_text()
}
