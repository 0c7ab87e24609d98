// Reads the amounts file and the sales file. Extra columns don't matter, and nor do spaces and tabs
// around a cell. No one step can drop all of those:
// - Outside quotes, `without_spaces_around_cells` drops them before the reader can refuse them.
// - Inside quotes, the reader's `trim_cells` drops them. It only skips a row whose cells were empty
//   before that, so a row of quoted spaces is refused.
// - The reader also looks for repeated names before it trims them, so `without_repeated_extras`
//   trims the header's for itself.
import csv
import format
import ./money { Money }

// A file whose needed columns are the fields of Row. Its text has been rewritten for csv's strict
// reader, with each row still on its line. That reader is twice as fast as the lenient one, which
// would also accept a needed column that's there twice.
pub type CsvFile<Row: csv.Csv + Owned> { text: Text }

pub fn CsvFile.new(take source: Text) -> CsvFile<Row> {
  tight = without_spaces_around_cells(source)
  CsvFile { text: without_repeated_extras(tight, csv.column_names<Row>()) }
}

const cell_options = csv.RecordOptions { trim_cells: true }

// Fails at the first row that's malformed.
pub fn CsvFile.rows(self) -> List<Row> { csv.decode<Row>(@text, ',', cell_options) }

// Returns the line of the first of `rows` that passes a test. They don't know their lines, so this
// reads the text again.
pub fn CsvFile.first_line_where(self, is_it: fn(Row) -> Bool) -> Int? {
  var reader = csv.named_reader(@text, ',')
  while reader.next() {
    // `rows` has accepted the text, so a row that fails now is a blank one that it skipped.
    row = reader.decode<Row>(cell_options) catch _ { continue }
    if is_it(row) { return reader.line }
  }

  none
}

const spaces = ascii_set(" \t")
const spaces_or_quote = ascii_set(" \t\"")
const byte_order_mark = "\u{feff}"

// Unlike `csv.repair`, this also empties a blank row, so that the reader skips it. A stray quote
// makes it mistake what's quoted from there on, but the reader refuses the file at that quote.
fn without_spaces_around_cells(take text: Text) -> Text {
  var kept = "", copied = 0, at = 0
  while text[at..].find_in(spaces_or_quote) is some(offset) {
    start = at + offset
    if text[start] == '"' {
      // A doubled quote ends one quoted part, and starts the next.
      length = text[start + 1..].find('"') else break
      at = start + length + 2
      continue
    }

    at = text.skip(start, spaces)
    starts_cell = start == 0 or text[start - 1] is ',' | '\n' or text[..start] == byte_order_mark
    ends_cell = at == text.size or text[at] is ',' | '\r' | '\n'
    if starts_cell or ends_cell {
      kept += text[copied..start]
      copied = at
    }
  }

  if copied == 0 { text } else { kept + text[copied..] }
}

// The reader refuses a name that's repeated, unless it's empty, so an extra column loses its name
// if an earlier one has it.
fn without_repeated_extras(take text: Text, needed: [Text]) -> Text {
  var header = csv.reader(text, ',')
  if not header.next() { return text }
  names = header.row.map(cell => Text(cell.trim_chars(spaces)))
  if Set.of(names).size == names.size { return text }

  var seen = Set<Text>(), writer = csv.Writer.for_programs(',')
  for name in names {
    writer.write_cell(if needed.has(name) or seen.add(name) { name } else { "" })
  }

  new_header = "\n".repeat(header.line - 1) + writer.take_text()

  // A name can have line breaks in it. Blank lines stand in for those that were lost.
  last_line = header.line + names.sum(name => name.count("\n"))
  var rows = text[..]
  for _ in 0..last_line { rows = rows.cut('\n').1 else "" }
  new_header + "\n".repeat(last_line - new_header.count("\n")) + rows
}

// An amount's cell. Money's own reader takes 1.500 for 1.50, though its writer may have meant 1500.
pub data WrittenMoney { money: Money }

fn WrittenMoney.read(text: Str) -> WrittenMoney? {
  fraction = text.cut('.').1 else ""
  if fraction.size > Money.places or text.has('e') or text.has('E') { return none }
  WrittenMoney { money: try Money.read(text) }
}

pub WrittenMoney is csv.Csv {
  fn put_to(self, edit out: csv.Out, _: format.Levels) { out.put_text(@money.text()) }

  fn get_from<I: format.Reader of csv.In>(edit input: I, _: format.Levels) -> WrittenMoney? {
    text = try input.text_to_read()
    misfit: Str = if text.is_empty() {
      "is empty, but must be a number with at most 2 decimal places"
    } else {
      "must be a number with at most 2 decimal places"
    }

    input.read_or_unfit(WrittenMoney.read(text), misfit)
  }
}
