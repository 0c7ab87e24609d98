import ./sample_files { AnyLayout }
import ./samples { date }
import ./stores { Store }

fn chain() -> Chain {
  Chain { stores: [Store { name: "North" }, Store { name: " Mill, Old " }] }
}

test "sales are read by their column names, without the spaces around a cell" {
  text = "note, amount ,date,store\r\nx, 7 , 2025-02-03 , North \r\n,,,\r\n,-.5,2019-01-01,\" Mill, Old \"\r\n"
  expect parse(text, chain()) == [
    Sale { store: "North", date: date("2025-02-03"), amount: 7 },
    Sale { store: " Mill, Old ", date: date("2019-01-01"), amount: -0.5 },
  ]
}

test "a row finds its store without the line breaks around its name" {
  expect parse("store,date,amount\n\"\nNorth \r\n\",2025-02-03,7\n", chain())
    == [Sale { store: "North", date: date("2025-02-03"), amount: 7 }]
}

test "the header needs every column, even if there are no rows" {
  expect parse("store,date,amount\n", chain()).is_empty()
  expect parse(each("", "store,date\n", "shop,date,amount\n"), chain()) fails _
}

test "an unknown store's line counts blank rows, and the line breaks in a cell" {
  store = each("East", "north", "")
  rows = "North,2025-02-03,1,\"two\nlines\"\n\n,,,\n {store} ,2025-02-03,1,\nWest,2025-02-03,1,\n"
  expect parse(" store ,date,amount,note\n{rows}", chain()) fails StrayRow { line: 6, .. }
}

test "a malformed row is reported before an unknown store" {
  expect parse(
    "store,date,amount\nEast,2025-02-03,1\nNorth,2025-02-30,1\n",
    chain(),
  ) fails csv.RecordError { column: "date", line: 3, .. }
}

test "a file's layout never changes its sales, or an unknown store's line" (layout: AnyLayout) {
  rows: List<List<Text>> = [
    ["store", "date", "amount"],
    ["North", "2025-02-03", "120"],
    [`"Mill, Old"`, "2024-02-05", "-.5"],
  ]

  expect parse(layout.write(rows), chain()) == [
    Sale { store: "North", date: date("2025-02-03"), amount: 120 },
    Sale { store: " Mill, Old ", date: date("2024-02-05"), amount: -0.5 },
  ]

  text = layout.write(rows + [["East", "2025-02-03", "5"]])
  expect parse(text, chain()) fails StrayRow { store: "East", line } and line == text.count("\n")
}
