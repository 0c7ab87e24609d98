// Writes one table as a CSV file in the many ways that mustn't change what's read from it.

// There are few, so that a name is often repeated.
pub table ExtraName | written: Str {
  note              | "note"
  spaced_note       | " note"
  nameless          | ""
  blank             | " "
  capitalized       | "Amount"
  with_comma        | `"amount,"`
  two_lines         | "\"two\nlines\""
}

pub data AnyLayout {
  extras: List<(ExtraName, u8)>,  // each with a number that says where it stands
  has_byte_order_mark: Bool,
  starts_with_blank_line: Bool,
  uses_crlf: Bool,
}

// The first row is the header. Cells are given as they're written, with any quotes.
pub fn AnyLayout.write(self, rows: [List<Text>]) -> Text {
  ending = if @uses_crlf { "\r\n" } else { "\n" }
  var text = if @has_byte_order_mark { "\u{feff}" } else { "" }
  if @starts_with_blank_line { text += ending }
  for i, row in rows {
    var cells = copy row
    for (name, place) in @extras {
      cells.insert(Int(place) % (cells.size + 1), if i == 0 { name.written } else { "9" })
    }

    text += cells.join(",") + ending
  }

  text
}
