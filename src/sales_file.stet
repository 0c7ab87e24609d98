// The CSV file of a chain's daily sales.
import csv
import time { Date }
import ./csv_file { CsvFile, WrittenMoney }
import ./ledger { Sale }
import ./stores { Chain, NoSuchStore, name_key }

data Row { store: Text, date: Date, amount: WrittenMoney }

Row is csv.Csv

pub data StrayRow { store: Text, line: Int }

StrayRow is Shown {
  fn text(self) -> Text { "{NoSuchStore { name: @store }}, on line {@line}" }
}

pub fn parse(take source: Text, chain: Chain) -> List<Sale> {
  file = CsvFile<Row>.new(source)
  names = Map.of(chain.stores, store => (Text(name_key(store.name)), store.name))
  file.rows().map(row => {
    name = names.get(name_key(row.store)) else fail stray_row(file, row.store)
    Sale { store: name, date: row.date, amount: row.amount.money }
  })
}

fn stray_row(file: CsvFile<Row>, store: Str) -> StrayRow {
  line = file.first_line_where(row => row.store == store) else panic("the name came from this file")
  StrayRow { store, line }
}
