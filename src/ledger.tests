import ./comparison { compare }
import ./holidays { Holiday }
import ./samples { date, nrf, span }
import ./schedule { Schedule }
import ./stores { Chain }

// Fiscal 2025 for a store that opened on 2024-03-04, and is settled from 2024-04-01.
fn west(sales: [(Str, Money)]) -> Ledger {
  store = Store { name: "West", opened: date("2024-03-04") }
  schedule = Schedule {
    holidays: [Holiday { name: "Good Friday", on: :easter, offset: -2 }],
    closures: [span("2024-08-01", "2024-08-07"), span("2025-02-10", "2025-02-10")],
  }

  compared = compare(2025, nrf(), Chain { schedule }.schedule_of(store))
  Ledger.new(store, 28, compared, sales.map(((day, amount)) => Sale {
    store: "West",
    date: date(day),
    amount,
  }))
}

// The column of a sale on one day, when just one other day is known.
fn column_of(day: Str, other_day: Str) -> Column? {
  figures = try west([(day, 1), (other_day, 0)]).figures(span(day, day))
  Column.all[1..].first_where(column => figures.get(column) == 1)
}

test column_of {
  "2025-02-10", "2024-02-12" => :closed
  "2025-03-01", "2024-03-02" => :new_store  // it has no partner, since the store wasn't yet open
  "2025-03-30", "2024-03-31" => :new_store
  "2025-04-18", "2024-03-29" => :new_store  // Good Friday goes by its partner
  "2025-07-31", "2024-08-01" => :no_partner
  "2025-03-31", "2024-04-02" => :unknown_last_year
  "2025-03-31", "2024-04-01" => :like_for_like
  "2025-03-28", "2024-04-19" => :like_for_like  // so does a swap
}

test "a day's sales add up, and its partner's count once" {
  ledger = west([("2025-03-31", 120), ("2024-04-01", 60), ("2025-03-31", -10), ("2024-04-01", 40)])
  figures = ledger.figures(span("2025-03-30", "2025-04-05")) else panic("a day is known")
  expect (figures.sales, figures.like_for_like, figures.last_year) == (110, 110, 100)
}

test "a day with no sale is unknown, but one with 0.00 is known" {
  ledger = west([("2025-03-31", 0), ("2024-04-02", 5)])
  expect ledger.figures(span("2025-03-31", "2025-03-31")) is not none
  expect ledger.figures(span("2025-04-01", "2025-04-01")) is none
}

test "only a sum that's asked for can be too large" {
  most = Money.units(Int.max_value())
  ledger = west([("2025-03-31", most), ("2025-03-31", most), ("2025-04-01", -most)])
  expect ledger.figures(span("2025-03-31", "2025-04-01"))?.sales == most

  monday = span("2025-03-31", "2025-03-31")
  expect ledger.figures(monday) fails TooLarge { store: "West", dates: monday }
}
