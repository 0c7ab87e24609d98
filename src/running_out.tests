import ./holiday_lists { Listed }
import ./holidays { Holiday, Offset }
import ./samples { date }

// The day that a refusal of the last date names.
fn runs_out(dates: [Str], through: Str?, offset: Offset) -> Text {
  listed = Listed { dates: dates.map(text => date(text)), through: through.map(text => date(text)) }
  Holiday { name: "it", on: :listed(listed), offset }.check_known_through(
    date("9999-12-31")
  ) catch e {
    return e.through.map(day => day.text()) else "before any date"
  }

  "never"
}

test runs_out {
  ["2022-06-10", "2023-06-10"], none, 0 => "2024-05-24"
  ["2023-06-10"], none, -2              => "2024-05-22"
  ["2023-06-10"], none, -365            => "2023-05-25"
  ["2023-06-10"], "2023-06-10", 5       => "2023-06-10"
  ["2023-06-10"], "9999-12-31", -5      => "never"
  [], none, 0                           => "never"
  [], "2023-06-10", 0                   => "2023-06-10"
  ["9999-01-15"], none, 0               => "9999-12-30"
  ["9999-01-16"], none, 0               => "never"
  ["9999-12-31"], none, 365             => "never"
  ["0000-01-17"], none, -365            => "0000-01-01"
  ["0000-01-16"], none, -365            => "before any date"
}
