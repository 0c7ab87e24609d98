import ./money { Money }
import ./sample_files { AnyLayout }
import ./samples { date }

// What an amount that's written this way is booked as, or none if it's refused for its line.
fn booked(written: Str) -> Text? {
  rows = parse(
    "id,first,last,amount\nrent,2024-02-04,2024-02-10,{written}\n"
  ) catch csv.RecordError { column: "amount", line: 2, .. } {
    return none
  }

  "{rows[0].amount.money}"
}

// Zeros are what a reader is tempted to drop, so they come up often.
type Digit = zero | one | five

fn digits(drawn: [Digit]) -> Text { drawn.map(digit => ["0", "1", "5"][Int(digit)]).join("") }

type Digits = List<Digit> where it.size <= 5

test "an amount is booked with the digits that were written, or else refused" (
  whole: Digits,
  fraction: Digits?,
) {
  sign = each("", "+", "-")
  exponent = each("", "e-1", "E-2", "e-0", "e0", "e3", "E+1")
  (before, after) = (digits(whole), digits(fraction else []))
  point = if fraction is none { "" } else { "." }
  written = "{sign}{before}{point}{after}{exponent}"

  if exponent.is_empty() and after.size <= 2 and before.size + after.size > 0 {
    cents = "{sign}{before}{after.pad_end(2, '0')}".to_int() else panic("it's all digits")
    expect booked(written) == "{Money.units(cents)}"
  } else {
    expect booked(written) is none
  }
}

test booked {
  " -12.30 "              => "-12.30"
  " 12.300 "              => none
  `"1,500"`               => none
  "1.500.000"             => none
  "92233720368547758.07"  => "92233720368547758.07"
  "92233720368547758.08"  => none
  "-92233720368547758.08" => "-92233720368547758.08"
}

const header: List<Text> = ["id", "first", "last", "amount"]

fn row(id: Str, amount: Str) -> List<Text> { [id, "2024-02-04", "2024-02-05", amount] }

test "a file's layout never changes its amounts" (layout: AnyLayout) {
  found =
    parse(layout.write([header, row("May rent", "100"), row("\"a , \"\"b\"\"\r\n c\"", "-7.5")]))
  expect found.map(amount => "{amount.id}={amount.amount.money}")
    == ["May rent=100.00", "a , \"b\"\r\n c=-7.50"]
  expect found.all(
    amount => amount.first == date("2024-02-04") and amount.last == date("2024-02-05")
  )
}

test "a bad amount is refused with its line, in any layout" (layout: AnyLayout) {
  text = layout.write([header, row("\"two\nlines\"", "1"), row("rent", each("1 500", `"1,500"`))])
  expect parse(text) fails csv.RecordError { column: "amount", line, .. }
    and line == text.count("\n")
}

test "a needed column has to be there just once, in any layout" (layout: AnyLayout) {
  at = each(0..4)
  header_line = if layout.blank_line is none { 1 } else { 2 }
  expect parse(layout.write([header + [" {header[at]}\t"]])) fails csv.ParseError {
    kind: :duplicate_column,
    line,
  } and line == header_line

  expect parse(layout.write([header[..at] + header[at + 1..]])) fails csv.RecordError { column, .. }
    and column == header[at]
}

table Mark | written: Str {
  quote    | `"`
  space    | " "
  tab      | "\t"
  letter   | "a"
}

// What a cell holds, or none if a quote in it is out of place.
fn content(written: Str) -> Text? {
  cell = written.trim()
  if not cell.has('"') { return cell }
  inside = try (try cell.strip_prefix(`"`)).strip_suffix(`"`)
  if inside.replace(`""`, "").has('"') { return none }
  inside.trim().replace(`""`, `"`)
}

test "a cell is read without the spaces around it, unless a quote is out of place" (
  marks: List<Mark>,
) {
  written = marks.first_items(8).map(mark => mark.written).join("")
  text = "first,last,id,amount\n2024-02-04,2024-02-05,{written},1\n2024-02-04,2024-02-05, b ,2\n"
  if content(written) is some(id) {
    expect parse(text).map(amount => amount.id) == [id, "b"]
  } else {
    expect parse(text) fails csv.ParseError { line: 2, .. }
  }
}
