// What the amounts and sales files share: spaces around a cell and extra columns don't matter.
import csv

pub const cell_options = csv.RecordOptions { trim_cells: true }

const spaces = ascii_set(" \t")
const spaces_or_quote = ascii_set(" \t\"")
const byte_order_mark = "\u{feff}"

// Rewrites a file for csv's strict reader, with each row still on its line. That reader is twice as
// fast as the lenient one, which would also accept a needed column that's there twice.
pub fn tidy<Row: csv.Csv>(take text: Text) -> Text {
  without_repeated_extras(without_spaces_around_cells(text), csv.column_names<Row>())
}

// Unlike `csv.repair`, this also empties a blank row, so that the reader skips it. A stray quote
// makes it mistake what's quoted from there on, but the reader refuses the file at that quote.
fn without_spaces_around_cells(take text: Text) -> Text {
  var kept = "", copied = 0, at = 0
  while text[at..].find_in(spaces_or_quote) is some(offset) {
    start = at + offset
    if text[start] == '"' {
      // A doubled quote ends one quoted part, and starts the next.
      length = text[start + 1..].find('"') else break
      at = start + length + 2
      continue
    }

    at = text.skip(start, spaces)
    starts_cell = start == 0 or text[start - 1] is ',' | '\n' or text[..start] == byte_order_mark
    ends_cell = at == text.size or text[at] is ',' | '\r' | '\n'
    if starts_cell or ends_cell {
      kept += text[copied..start]
      copied = at
    }
  }

  if copied == 0 { text } else { kept + text[copied..] }
}

// The reader refuses a name that's repeated, unless it's empty, so an extra column loses its name
// if an earlier one has it.
fn without_repeated_extras(take text: Text, needed: [Text]) -> Text {
  var header = csv.reader(text, ',')
  if not header.next() { return text }
  names = header.row.map(cell => Text(cell.trim_chars(spaces)))
  if Set.of(names).size == names.size { return text }

  var seen = Set<Text>(), writer = csv.Writer.for_programs(',')
  for name in names {
    writer.write_cell(if needed.has(name) or seen.add(name) { name } else { "" })
  }

  new_header = "\n".repeat(header.line - 1) + writer.take_text()

  // A name can have line breaks in it. Blank lines stand in for those that were lost.
  last_line = header.line + names.sum(name => name.count("\n"))
  var rows = text[..]
  for _ in 0..last_line { rows = rows.cut('\n').1 else "" }
  new_header + "\n".repeat(last_line - new_header.count("\n")) + rows
}
