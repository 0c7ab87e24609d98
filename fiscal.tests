test "a year can be built, spread over and compared by the public names alone" {
  nrf = Calendar.new(Rules {
    year_end: YearEnd { rule: :nearest, weekday: :saturday, month: 1 },
    named_for: :start,
    pattern: [13],
  })

  store = Schedule { closed_weekdays: [:sunday] }
  pieces = spread(100, nrf.year(2025).dates, nrf, store).pieces
  expect pieces.map(piece => (piece.days, piece.amount)) == List.filled(4, (78, Money(25)))
  expect compare(2025, nrf, store).count(day => day.outcome is :paired(:weekday, _)) == 6 * 52

  // Fiscal 2023 had 53 weeks.
  expect compare(2024, nrf, store)[1].outcome != compare(2024, nrf, store, :same_week)[1].outcome
}
