import ./src/samples

test "a year can be built, spread over and compared by the public names alone" {
  nrf = Calendar.new(Rules {
    year_end: YearEnd { rule: :nearest, weekday: :saturday, month: 1 },
    named_for: :start,
    pattern: [13],
  })

  store = Schedule { closed_weekdays: [:sunday] }
  pieces = spread(100, nrf.year(2025).dates, nrf, store).pieces
  expect pieces.map(piece => (piece.days, piece.amount)) == List.filled(4, (78, Money(25)))
  expect compare(2025, nrf, store).count(day => day.outcome is :paired(:weekday, _)) == 6 * 52

  // Fiscal 2023 had 53 weeks.
  expect compare(2024, nrf, store)[1].outcome != compare(2024, nrf, store, :same_week)[1].outcome
  expect compare(2025, nrf, store, :same_date)[2].outcome == :left_out(:closed_last_year)
  expect compare(2025, nrf, store, :same_date)[3].outcome
    == :paired(:date, samples.date("2024-02-05"))
}

fn known_through(day: Str) -> HolidayRule {
  :listed(Listed { dates: [], through: samples.date(day) })
}

test "a caller can handle a list that has run out, and is told the first that matters" {
  store = Schedule {
    holidays: [
      Holiday { name: "Open", on: known_through("2025-03-03") },
      Holiday { name: "Shut", on: known_through("2025-03-02"), closed: true },
      Holiday { name: "Sooner", on: known_through("2025-03-01"), closed: true },
    ],
  }

  march = samples.span("2025-03-01", "2025-03-31")
  expect compare(2025, samples.nrf(), store) fails RanOut {
    holiday: "Open",
    through: samples.date("2025-03-03"),
  }

  expect spread(1, march, samples.nrf(), store) fails RanOut {
    holiday: "Shut",
    through: samples.date("2025-03-02"),
  }
}

test "a chain's sales can be reported by the public names alone" {
  chain = Chain { stores: [Store { name: "North", closed_weekdays: [:sunday] }] }
  sold = [
    Sale { store: "North", date: samples.date("2025-02-03"), amount: 110 },
    Sale { store: "North", date: samples.date("2024-02-05"), amount: 100 },
  ]

  whole_year = sales_report(2025, samples.nrf(), chain, sold, :year)[0]
  expect whole_year.chain?.growth() == Percent { hundredths: 1000 }
  expect sales_report(2025, samples.nrf(), Chain {}, sold) fails NoSuchStore { name: "North" }

  north = chain.schedule_of(chain.store("North"))
  expect compare(2025, samples.nrf(), north)[0].outcome == :left_out(:closed)
}
