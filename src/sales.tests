import ./holidays { Holiday, Listed, RanOut }
import ./samples { date, nrf, span }
import ./schedule { Schedule }
import ./spreading { Money }
import ./stores { Store }

fn two_stores() -> Chain {
  Chain { stores: [Store { name: "North" }, Store { name: "South" }] }
}

fn sale(store: Str, day: Str, amount: Money) -> Sale { Sale { store, date: date(day), amount } }

test "a report has every week or period, or the year" {
  weeks = report(2023, nrf(), two_stores(), [], :week)
  expect weeks.map(week => week.number) == List.filled_by(53, i => i + 1)
  expect weeks[52].dates == span("2024-01-28", "2024-02-03")
  expect report(2023, nrf(), two_stores(), []).map(period => (period.number, period.dates))
    == nrf().year(2023).periods.map(period => (period.number, period.dates))
  expect report(2023, nrf(), two_stores(), [], :year) == [
    Section {
      number: 2023,
      dates: span("2023-01-29", "2024-02-03"),
      stores: [
        StoreFigures { name: "North", figures: none },
        StoreFigures { name: "South", figures: none },
      ],
      chain: none,
    },
  ]
}

test "one store's sales are never another's last year" {
  sold = [
    sale("South", "2025-02-03", 3),
    sale("North", "2025-02-03", 2),
    sale("North", "2024-02-05", 1),
  ]
  first = report(2025, nrf(), two_stores(), sold)[0]
  expect first.stores.map(store => store.figures?.unknown_last_year) == [0, 3]
  expect (first.chain?.sales, first.chain?.like_for_like, first.chain?.last_year) == (5, 2, 1)
}

test "a sale from any year has to name one of the chain's stores" {
  sold = [sale("North", "2025-02-03", 1), sale("East", "2019-01-01", 5)]
  expect report(2025, nrf(), two_stores(), sold) fails NoSuchStore { name: "East" }
}

test "a year that can't be compared is refused, even with no stores" {
  fair = Holiday { name: "Fair", on: :listed(Listed { dates: [date("2023-06-10")] }) }
  chain = Chain { schedule: Schedule { holidays: [fair] } }
  expect report(2024, nrf(), chain, []) fails RanOut { holiday: "Fair", .. }
  expect report(1, nrf(), chain, []) fails :year_out_of_range(1)
  expect report(Int.max_value(), nrf(), chain, []) fails :year_out_of_range(_)
}

test "the chain's sum can be too large when no store's is" {
  most = Money.units(Int.max_value())
  sold = [sale("North", "2025-02-03", most), sale("South", "2025-02-10", 0.01)]
  expect report(2025, nrf(), two_stores(), sold, :week) succeeds
  expect report(2025, nrf(), two_stores(), sold) fails TooLarge {
    store: none,
    dates: span("2025-02-02", "2025-03-01"),
  }
}
