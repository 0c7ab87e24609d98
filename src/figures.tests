test "each sum goes in its own column" {
  figures = Figures.of(column => Int(column)) else panic("they're small")
  expect Column.all.map(column => figures.get(column).units) == [0, 1, 2, 3, 4, 5, 6]
  expect figures == Figures {
    sales: 0,
    closed: 0.01,
    new_store: 0.02,
    no_partner: 0.03,
    unknown_last_year: 0.04,
    like_for_like: 0.05,
    last_year: 0.06,
  }
}

test "a sum in any column has to fit in Money" {
  chosen = each(Column.all)
  (limit, outward) = each((Int.max_value(), 1), (Int.min_value(), -1))
  expect Figures.of(column => if column == chosen { i128(limit) } else { 0 }) is not none
  expect Figures.of(column => if column == chosen { i128(limit) + outward } else { 0 }) is none
}

fn growth_text(like_for_like: Money, last_year: Money) -> Text? {
  zeros = Figures.of(_ => 0) else panic("they're small")
  Figures { ..zeros, like_for_like, last_year }.growth().map(percent => "{percent}")
}

test growth_text {
  110, 100                    => "10.00"
  200.01, 200                 => "0.01"
  199.99, 200                 => "-0.01"
  999.99, 1000                => "0.00"
  0, 200                      => "-100.00"
  -100, 200                   => "-150.00"
  5, 0                        => none
  5, -1                       => none

  92233720368547758.07, 0.01  => "922337203685477580600.00"
  -92233720368547758.08, 0.01 => "-922337203685477580900.00"
}
