// The CSV file of a chain's daily sales.
import csv
import time { Date }
import ./amounts { WrittenMoney }
import ./csv_file { cell_options }
import ./ledger { Sale }
import ./stores { Chain, NoSuchStore }

data Row { store: Text, date: Date, amount: WrittenMoney }

Row is csv.Csv

pub data StrayRow { store: Text, line: Int }

StrayRow is Shown {
  fn text(self) -> Text { "{NoSuchStore { name: @store }}, on line {@line}" }
}

pub fn parse(take source: Text, chain: Chain) -> List<Sale> {
  text = csv_file.tidy<Row>(source)

  // A cell has lost any spaces that are around its store's name in the setup.
  names = Map.of(chain.stores, store => (Text(store.name.trim()), store.name))
  csv.decode<Row>(text, ',', cell_options).map(row => {
    name = names.get(row.store.trim())
      else fail StrayRow { store: row.store, line: first_line_of(row.store, text) }
    Sale { store: name, date: row.date, amount: row.amount.money }
  })
}

// Decoded rows don't know their lines, so this reads the text again to find a store's first.
fn first_line_of(store: Str, text: Str) -> Int {
  var reader = csv.named_reader(text, ',')
  while reader.next() {
    // The text has been decoded once, so a row that fails now is a blank one that was skipped.
    row = reader.decode<Row>(cell_options) catch _ { continue }
    if row.store == store { return reader.line }
  }

  panic("the store's name came from this text")
}
