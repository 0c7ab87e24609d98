// Uses the library as another program would.
import fiscal { Calendar, Holiday, Rules, Schedule, YearEnd }

fn main() {
  calendar = Calendar.new(Rules {
    year_end: YearEnd { rule: :nearest, weekday: :saturday, month: 1 },
    named_for: :start,
    pattern: [4, 5, 4],
  })

  store = Schedule { holidays: [Holiday { name: "Easter", on: :easter }] }

  for piece in fiscal.spread(12_000, calendar.year(2025).dates, calendar, store).pieces {
    Console.print("period {piece.part.period}: {piece.amount}")
  }

  for day in fiscal.compare(2025, calendar, store) {
    if day.outcome is :paired(how, last_year) and how != :weekday {
      Console.print("{day.date} is compared with {last_year} ({how})")
    }
  }
}
