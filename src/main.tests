// Helpers that run the real main on a simulated machine, and the tests of how any command ends. The
// other tests of main are in main_spread.tests and the like, by command or by input file.
import json
import server/scenarios { CommandResult, run_command, start_command, write_file }

pub const nrf_setup: Str = embed "../examples/nrf.json"
pub const chain_setup: Str = embed "../examples/chain.json"

// This makes each choice that the other two don't.
pub const market_setup: Str = embed "../examples/market.json"

// The NRF's calendar, for a store that never closes.
pub const bare_setup: Str = """
  \{
    "year_end": \{ "rule": "nearest", "weekday": "saturday", "month": 1 },
    "named_for": "start",
    "pattern": [4, 5, 4],
    "holidays": [],
    "closures": []
  }
  """

const example_amounts: Str = embed "../examples/amounts.csv"

pub fn with_tool(scene: fn()) {
  scenarios.run(
    main,
    autostart: false,
    files: [
      ("nrf.json", nrf_setup),
      ("chain.json", chain_setup),
      ("market.json", market_setup),
      ("amounts.csv", example_amounts),
    ],
    scene,
  )
}

// Writes setup.json, with any more holidays after the setup's own.
pub fn write_setup(setup: Str, more_holidays: [Text] = []) {
  var text = Text(setup)
  for holiday in more_holidays {
    var tree = json_tree(text)
    expect tree.push_at(["holidays"], json_tree(holiday))
    text = tree.json()
  }

  write_file("setup.json", text)
}

fn json_tree(text: Str) -> json.Tree { json.Tree.read_json(text) else panic("a test has bad JSON") }

// A listed holiday as JSON. Its dates are separated by spaces, and `more` has any other members.
pub fn listed(name: Str, dates: Str, through: Str? = none, more: Str = "") -> Text {
  end = through.map(day => ", \"through\": \"{day}\"") else ""
  list = json.encode(dates.words().map(day => Text(day)))
  rule = "\{\"rule\": \"listed\", \"dates\": {list}{end}}"
  "\{\"name\": \"{name}\", \"on\": {rule}{more}}"
}

// Runs `spread` on rows.csv, which it makes of these rows.
pub fn run_spread(
  rows: [Text],
  setup_file: Str = "nrf.json",
  options: Str = "",
  header: Str = "id,first,last,amount",
) -> CommandResult {
  write_file("rows.csv", "{header}\n{rows.join("\n")}\n")
  run_command("spread {setup_file} rows.csv {options}".trim())
}

// Runs `sales` on sales.csv, which it makes of these rows.
pub fn run_sales(
  rows: [Text],
  year: Int,
  options: Str = "",
  setup_file: Str = "chain.json",
  header: Str = "store,date,amount",
) -> CommandResult {
  write_file("sales.csv", "{header}\n{rows.join("\n")}\n")
  run_command("sales {setup_file} {year} sales.csv {options}".trim())
}

// The lines that were printed below the header.
pub fn rows_of(result: CommandResult) -> List<Text> {
  result.stdout.lines()[1..].map(line => Text(line))
}

pub fn printed(lines: [Str]) -> CommandResult { CommandResult { stdout: lines.join("\n") + "\n" } }

pub fn refused(message: Str) -> CommandResult {
  CommandResult { exit_code: 1, stderr: "fiscal: {message}\n" }
}

pub fn ran_out(holiday: Str, through: Str) -> Text {
  "the days of {holiday} are only known through {through}, so add dates or set `through`"
}

pub const pieces_header = "id,year,period,first,last,days,basis,amount"

test "a file that can't be read exits with 2" with scenarios {
  with_tool(() => {
    expect run_command("calendar x 2024")
      == CommandResult { exit_code: 2, stderr: "fiscal: \"x\": no such file or folder\n" }
  })
}

test "a reader that goes away ends the tool with 141" with scenarios {
  with_tool(() => {
    process = start_command("calendar nrf.json 2024")
    process.close_output()
    expect process.wait_for_exit(1m) == 141
  })
}
