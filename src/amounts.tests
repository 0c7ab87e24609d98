// What an amount that's written this way is booked as, or none if it's refused for its line.
fn booked(written: Str) -> Text? {
  rows = parse(
    "id,first,last,amount\nrent,2024-02-04,2024-02-10,{written}\n"
  ) catch csv.RecordError { column: "amount", line: 2, .. } {
    return none
  }

  "{rows[0].amount.money}"
}

// Zeros are what a reader is tempted to drop, so they come up often.
type Digit = zero | one | five

fn digits(drawn: [Digit]) -> Text { drawn.map(digit => ["0", "1", "5"][Int(digit)]).join("") }

type Digits = List<Digit> where it.size <= 5

test "an amount is booked with the digits that were written, or else refused" (
  whole: Digits,
  fraction: Digits?,
) {
  sign = each("", "+", "-")
  exponent = each("", "e-1", "E-2", "e-0", "e0", "e3", "E+1")
  (before, after) = (digits(whole), digits(fraction else []))
  point = if fraction is none { "" } else { "." }
  written = "{sign}{before}{point}{after}{exponent}"

  if exponent.is_empty() and after.size <= 2 and before.size + after.size > 0 {
    cents = "{sign}{before}{after.pad_end(2, '0')}".to_int() else panic("it's all digits")
    expect booked(written) == "{Money.units(cents)}"
  } else {
    expect booked(written) is none
  }
}

test booked {
  " -12.30 "              => "-12.30"
  " 12.300 "              => none
  `"1,500"`               => none
  "1.500.000"             => none
  "92233720368547758.07"  => "92233720368547758.07"
  "92233720368547758.08"  => none
  "-92233720368547758.08" => "-92233720368547758.08"
}
