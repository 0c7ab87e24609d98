// Writes one table as a CSV file in the many ways that mustn't change what's read from it.

// There are few, so that a name is often repeated.
pub table ExtraName | written: Str {
  note              | "note"
  spaced_note       | " note"
  nameless          | ""
  blank             | " "
  capitalized       | "Amount"
  with_comma        | `"amount,"`
  two_lines         | "\"two\nlines\""
}

pub table Padding | written: Str {
  nothing         | ""
  space           | " "
  tab             | "\t"
  several         | " \t "
}

pub data CellStyle { before: Padding, after: Padding, is_quoted: Bool }

pub data AnyLayout {
  extras: List<(ExtraName, u8)>,  // each with a number that says where it stands
  styles: List<CellStyle>,        // the cells take these in turn
  blank_line: Padding?,           // before each row
  has_byte_order_mark: Bool,
  uses_crlf: Bool,
}

// The first row is the header. Cells are given as they're written, with any quotes that they need.
pub fn AnyLayout.write(self, rows: [List<Text>]) -> Text {
  ending = if @uses_crlf { "\r\n" } else { "\n" }
  var text = if @has_byte_order_mark { "\u{feff}" } else { "" }
  for i, row in rows {
    var cells = copy row
    for (name, place) in @extras {
      cells.insert(Int(place) % (cells.size + 1), if i == 0 { name.written } else { "9" })
    }

    if @blank_line is some(padding) { text += padding.written + ending }
    text += List.filled_by(cells.size, at => @styled(cells[at], i * cells.size + at)).join(",")
    text += ending
  }

  text
}

fn AnyLayout.styled(self, cell: Str, number: Int) -> Text {
  if @styles.is_empty() { return cell }
  style = @styles[number % @styles.size]
  quote = if style.is_quoted and not cell.has('"') { `"` } else { "" }
  "{style.before.written}{quote}{cell}{quote}{style.after.written}"
}
