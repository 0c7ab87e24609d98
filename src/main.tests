// These tests run the real main on a simulated machine.
import json
import server/scenarios { CommandResult, run_command, start_command, write_file }
import ./samples

const nrf_setup: Str = embed "../examples/nrf.json"
const chain_setup: Str = embed "../examples/chain.json"

// This makes each choice that the other two don't.
const market_setup: Str = embed "../examples/market.json"

// The NRF's calendar, for a store that never closes.
const bare_setup: Str = """
  \{
    "year_end": \{ "rule": "nearest", "weekday": "saturday", "month": 1 },
    "named_for": "start",
    "pattern": [4, 5, 4],
    "holidays": [],
    "closures": []
  }
  """

const example_amounts: Str = embed "../examples/amounts.csv"

fn with_tool(scene: fn()) {
  scenarios.run(
    main,
    autostart: false,
    files: [
      ("nrf.json", nrf_setup),
      ("chain.json", chain_setup),
      ("market.json", market_setup),
      ("amounts.csv", example_amounts),
    ],
    scene,
  )
}

// Writes setup.json, with any more holidays after the setup's own.
fn write_setup(setup: Str, more_holidays: [Text] = []) {
  var text = Text(setup)
  for holiday in more_holidays {
    var tree = json_tree(text)
    expect tree.push_at(["holidays"], json_tree(holiday))
    text = tree.json()
  }

  write_file("setup.json", text)
}

fn json_tree(text: Str) -> json.Tree { json.Tree.read_json(text) else panic("a test has bad JSON") }

// A listed holiday as JSON. Its dates are separated by spaces, and `more` has any other members.
fn listed(name: Str, dates: Str, through: Str? = none, more: Str = "") -> Text {
  end = through.map(day => ", \"through\": \"{day}\"") else ""
  list = json.encode(dates.words().map(day => Text(day)))
  rule = "\{\"rule\": \"listed\", \"dates\": {list}{end}}"
  "\{\"name\": \"{name}\", \"on\": {rule}{more}}"
}

// Runs `calendar` on a setup, to see whether it's accepted.
fn run_calendar(setup: Str) -> CommandResult {
  write_setup(setup)
  run_command("calendar setup.json 2024")
}

// Runs `spread` on rows.csv, which it makes of these rows.
fn run_spread(
  rows: [Text],
  setup_file: Str = "nrf.json",
  options: Str = "",
  header: Str = "id,first,last,amount",
) -> CommandResult {
  write_file("rows.csv", "{header}\n{rows.join("\n")}\n")
  run_command("spread {setup_file} rows.csv {options}".trim())
}

// Runs `sales` on sales.csv, which it makes of these rows.
fn run_sales(
  rows: [Text],
  year: Int,
  options: Str = "",
  setup_file: Str = "chain.json",
  header: Str = "store,date,amount",
) -> CommandResult {
  write_file("sales.csv", "{header}\n{rows.join("\n")}\n")
  run_command("sales {setup_file} {year} sales.csv {options}".trim())
}

// The lines that were printed below the header.
fn rows_of(result: CommandResult) -> List<Text> {
  result.stdout.lines()[1..].map(line => Text(line))
}

// The rows of a comparison, but for the plain matches by weekday.
fn unusual_rows(command: Str) -> List<Text> {
  rows_of(run_command(command)).filter(row => not row.ends_with(",weekday,"))
}

fn printed(lines: [Str]) -> CommandResult { CommandResult { stdout: lines.join("\n") + "\n" } }

fn refused(message: Str) -> CommandResult {
  CommandResult { exit_code: 1, stderr: "fiscal: {message}\n" }
}

fn ran_out(holiday: Str, through: Str) -> Text {
  "the days of {holiday} are only known through {through}, so add dates or set `through`"
}

const pieces_header = "id,year,period,first,last,days,basis,amount"

fn sales_header(by: Str) -> Text {
  "{by},store,sales,closed,new_store,no_partner,unknown_last_year,like_for_like,last_year,growth"
}

const february_sales: List<Text> = [
  "South,2025-02-03,330", "North,2025-02-03,120", "North,2025-02-03,-10", "North,2024-02-05,100",
  "South,2024-02-05,400", "South,2025-02-02,7", "South,2025-02-04,50", "South,2024-02-06,9",
  "North,2025-02-04,60", "North,2024-02-07,80",
]

test "calendar lists a year's periods" with scenarios {
  with_tool(() => {
    write_setup(nrf_setup.replace("[4, 5, 4]", `[13], "extra_week_period": 2`))
    expect run_command("calendar setup.json 2023") == printed([
      "year,period,first,last,weeks",
      "2023,1,2023-01-29,2023-04-29,13",
      "2023,2,2023-04-30,2023-08-05,14",
      "2023,3,2023-08-06,2023-11-04,13",
      "2023,4,2023-11-05,2024-02-03,13",
    ])
    expect run_command("calendar nrf.json 9999")
      == refused("fiscal year 9999 needs dates outside the years 0 to 9999")
  })
}

test "locate places each date" with scenarios {
  with_tool(() => {
    expect run_command("locate nrf.json 2024-02-03 2024-02-04")
      == printed(["date,year,period,week,day", "2024-02-03,2023,12,53,7", "2024-02-04,2024,1,1,1"])
    expect run_command("locate nrf.json 2023-02-29").exit_code == 2
  })
}

test "spread prints each amount's pieces" with scenarios {
  with_tool(() => {
    expect run_command("spread nrf.json amounts.csv") == printed([
      pieces_header,
      "insurance,2024,1,2024-02-04,2024-03-02,28,trading_days,3111.11",
      "insurance,2024,2,2024-03-03,2024-04-06,34,trading_days,3777.78",
      "insurance,2024,3,2024-04-07,2024-05-04,28,trading_days,3111.11",
      "rebate,2023,12,2024-02-01,2024-02-03,3,trading_days,-51.72",
      "rebate,2024,1,2024-02-04,2024-02-29,26,trading_days,-448.28",
      "refit,2024,6,2024-08-01,2024-08-03,3,calendar_days,900.00",
      "refit,2024,7,2024-08-04,2024-08-07,4,calendar_days,1200.00",
    ])
  })
}

test "an id is quoted, and can't run as a formula" with scenarios {
  with_tool(() => {
    result = run_spread([`"a, b",2024-02-04,2024-02-04,1`, "=1+1,2024-02-04,2024-02-04,2"])
    expect result.stdout.lines()[1..] == [
      `"a, b",2024,1,2024-02-04,2024-02-04,1,trading_days,1.00`,
      `"'=1+1",2024,1,2024-02-04,2024-02-04,1,trading_days,2.00`,
    ]
  })
}

test "one bad amount stops them all, and its line is named" with scenarios {
  with_tool(() => {
    expect run_spread(["a,2024-01-01,2024-01-01,1", "b,2024-01-02,2024-01-01,1"])
      == refused("rows.csv: ends before it starts, on line 3")
    expect run_spread(["a,2024-01-01,2024-01-01,1.005"])
      == refused("rows.csv: amount: must be a number with at most 2 decimal places, on line 2")
    expect run_spread(["a,2024-01-01,2024-01-01,"]) == refused(
      "rows.csv: amount: is empty, but must be a number with at most 2 decimal places, on line 2"
    )
  })
}

test "an amount with a third decimal place or an exponent is refused" with scenarios {
  with_tool(() => {
    write_setup(bare_setup)
    amount = each("1.500", "100.0000", "15e-1")
    expect run_spread(["rent,2024-02-04,2024-02-10,{amount}"], "setup.json")
      == refused("rows.csv: amount: must be a number with at most 2 decimal places, on line 2")
  })
}

test "an amount needn't have two decimal places" with scenarios {
  with_tool(() => {
    write_setup(bare_setup)
    (written, booked) = each(("1.5", "1.50"), ("1500", "1500.00"), (".5", "0.50"), ("+5", "5.00"))
    expect rows_of(run_spread(["rent,2024-02-04,2024-02-10,{written}"], "setup.json"))
      == ["rent,2024,1,2024-02-04,2024-02-10,7,trading_days,{booked}"]
  })
}

test "compare lists trading days, with a partner or a reason" with scenarios {
  with_tool(() => {
    lines = run_command("compare nrf.json 2025").stdout.lines().map(line => Text(line))
    expect lines[..2]
      == ["date,period,week,holiday,last_year,match,reason", "2025-02-02,1,1,,2024-02-04,weekday,"]
    expect lines.has("2025-04-18,3,11,Good Friday,2024-03-29,holiday,")
    expect lines.has("2025-03-28,2,8,,2024-04-19,swap,")
    expect lines.has("2025-07-31,6,26,,,none,closed_last_year")

    // The store is closed for Easter, Thanksgiving and Christmas.
    expect lines.size == 1 + 364 - 3
    expect not lines.any(line => line.starts_with("2025-04-20"))
  })
}

test "the periods' comparisons add up to the year's" with scenarios {
  with_tool(() => {
    var rows = ""
    for period in 1..=12 {
      rows += run_command("compare nrf.json 2024 --period {period}").stdout.cut('\n').1 else ""
    }

    expect run_command("compare nrf.json 2024").stdout.cut('\n').1 == rows
    expect run_command("compare nrf.json 2024 --period 13") == refused("there's no period 13")
  })
}

test "compare can match weeks by their numbers" with scenarios {
  with_tool(() => {
    expect rows_of(run_command("compare nrf.json 2024 --align same-week"))[0]
      == "2024-02-04,1,1,,2023-01-29,weekday,"
  })
}

test "compare can match date for date" with scenarios {
  with_tool(() => {
    rows = rows_of(run_command("compare nrf.json 2025 --align same-date"))
    expect rows.size == 361
    expect rows[..3] == [
      "2025-02-02,1,1,,,none,no_date_last_year",
      "2025-02-03,1,1,,,none,no_date_last_year",
      "2025-02-04,1,1,,2024-02-04,date,",
    ]
    expect rows.last() == "2026-01-31,12,52,,2025-01-31,date,"
    expect rows.has("2025-03-01,1,4,,2024-03-01,date,")
    expect rows.has("2025-07-31,6,26,,2024-07-31,date,")
    expect rows.has("2025-08-01,6,26,,,none,closed_last_year")
  })
}

test "holidays and swaps go by the same dates" with scenarios {
  with_tool(() => {
    rows = rows_of(run_command("compare nrf.json 2025 --align same-date"))
    expect rows.has("2025-03-29,2,8,,2024-04-18,swap,")
    expect rows.has("2025-03-31,2,9,,2024-04-20,swap,")
    expect rows.has("2025-04-18,3,11,Good Friday,2024-03-29,holiday,")
    expect rows.has("2025-07-04,5,22,Independence Day,2024-07-04,holiday,")
    expect rows.has("2025-11-28,10,43,Black Friday,2024-11-29,holiday,")
    expect rows.has("2025-11-29,10,43,,2024-11-27,swap,")
  })
}

test "week 53 has a partner for as long as last year has its dates" with scenarios {
  with_tool(() => {
    expect rows_of(run_command("compare nrf.json 2023 --align same-date")).last_items(7) == [
      "2024-01-28,12,53,,2023-01-28,date,",
      "2024-01-29,12,53,,,none,extra_week",
      "2024-01-30,12,53,,,none,extra_week",
      "2024-01-31,12,53,,,none,extra_week",
      "2024-02-01,12,53,,,none,extra_week",
      "2024-02-02,12,53,,,none,extra_week",
      "2024-02-03,12,53,,,none,extra_week",
    ]
  })
}

test "a store's dates go by its own trading days" with scenarios {
  with_tool(() => {
    expect rows_of(run_command("compare chain.json 2025 --store South --align same-date"))[..3] == [
      "2025-02-03,1,1,,,none,no_date_last_year",
      "2025-02-04,1,1,,,none,closed_last_year",
      "2025-02-05,1,1,,2024-02-05,date,",
    ]
  })
}

test "the setup's year end, naming and pattern reach the calendar" with scenarios {
  with_tool(() => {
    lines = run_command("calendar market.json 2024").stdout.lines().map(line => Text(line))
    expect lines.size == 1 + 13
    expect lines[1] == "2024,1,2023-09-25,2023-10-29,5"
    expect lines[13] == "2024,13,2024-09-02,2024-09-29,4"
  })
}

test "amounts are read by their column names, and skip closed weekdays" with scenarios {
  with_tool(() => {
    row = "x, 7.00 ,2024-10-31, 2024-10-21 , rent "
    expect run_spread([row], "market.json", header: "note,amount,last,first,id") == printed([
      pieces_header,
      "rent,2025,1,2024-10-21,2024-10-27,5,trading_days,5.00",
      "rent,2025,2,2024-10-28,2024-10-31,2,trading_days,2.00",
    ])
  })
}

test "compare prints every reason, and a holiday's name can't run as a formula" with scenarios {
  with_tool(() => {
    write_setup(market_setup.replace("Pascha", "=Pascha, late"))
    expect unusual_rows("compare setup.json 2024") == [
      "2024-01-10,4,16,,,none,closed_last_year",
      "2024-02-29,6,23,Leap Day,,none,no_holiday_last_year",
      "2024-04-14,7,29,,2023-05-07,swap,",
      `2024-05-05,8,32,"'=Pascha, late",2023-04-16,holiday,`,
      "2024-06-08,9,37,,,none,holiday_last_year",
      "2024-09-25,13,53,,,none,extra_week",
      "2024-09-26,13,53,,,none,extra_week",
      "2024-09-27,13,53,,,none,extra_week",
      "2024-09-28,13,53,,,none,extra_week",
      "2024-09-29,13,53,,,none,extra_week",
    ]
  })
}

test "compare refuses a year that outlasts a holiday's list, but calendar and locate don't"
    with scenarios {
  with_tool(() => {
    expect run_command("compare nrf.json 2026").exit_code == 0
    expect run_command("compare nrf.json 2027") == refused(ran_out("Diwali", "2027-10-23"))
    expect run_command("compare nrf.json 2027 --period 1")
      == refused(ran_out("Diwali", "2027-10-23"))
    expect run_command("calendar nrf.json 2027").stdout.lines().size == 1 + 12
    expect run_command("locate nrf.json 2027-10-29")
      == printed(["date,year,period,week,day", "2027-10-29,2027,9,39,6"])
  })
}

test "a list's `through` has to reach the end of the year that's compared" with scenarios {
  with_tool(() => {
    write_setup(bare_setup, [listed("Fair", "2023-06-10")])
    expect run_command("compare setup.json 2024") == refused(ran_out("Fair", "2024-05-24"))

    write_setup(bare_setup, [listed("Fair", "2023-06-10", through: "2025-01-31")])
    expect run_command("compare setup.json 2024") == refused(ran_out("Fair", "2025-01-31"))

    write_setup(bare_setup, [listed("Fair", "2023-06-10", through: "2025-02-01")])
    expect run_command("compare setup.json 2024").stdout.lines().size == 1 + 364
    expect unusual_rows("compare setup.json 2024") == ["2024-06-08,5,18,,,none,holiday_last_year"]

    write_setup(bare_setup, [listed("Fair", "2023-06-10", through: "2023-06-09")])
    expect run_command("calendar setup.json 2024")
      == refused(`setup.json: "holidays[0].on": ` + "`through` can't be before the last date")
  })
}

test "an amount that outlasts a closed holiday's list refuses the whole file" with scenarios {
  with_tool(() => {
    rent = "rent,2025-03-01,2025-03-26,2600.00"
    rates = "rates,2025-03-01,2025-03-27,2700.00"
    rent_rows = [
      pieces_header,
      "rent,2025,1,2025-03-01,2025-03-01,1,trading_days,100.00",
      "rent,2025,2,2025-03-02,2025-03-26,25,trading_days,2500.00",
    ]

    write_setup(bare_setup, [listed("Eid", "2024-04-10", more: `, "offset": 1, "closed": true`)])
    expect run_spread([rent], "setup.json") == printed(rent_rows)
    expect run_spread([rent, rates], "setup.json")
      == refused("rows.csv: can't spread rates: {ran_out("Eid", "2025-03-26")}")

    write_setup(bare_setup, [listed("Eid", "2024-04-10", more: `, "offset": 1`)])
    expect run_spread([rent, rates], "setup.json") == printed(
      rent_rows + [
        "rates,2025,1,2025-03-01,2025-03-01,1,trading_days,100.00",
        "rates,2025,2,2025-03-02,2025-03-27,26,trading_days,2600.00",
      ]
    )
  })
}

test "a sale that moves from October to June keeps its match, but leaves no swap" with scenarios {
  with_tool(() => {
    closures = each("[]", `[{"first": "2020-06-22", "last": "2020-06-22"}]`)
    shop = bare_setup.replace(`"closures": []`, `"closures": ` + closures)
    write_setup(shop, [listed("Sale", "2020-10-13 2021-06-21")])
    expect unusual_rows("compare setup.json 2021")
      == ["2021-06-21,5,21,Sale,2020-10-13,holiday,", "2021-10-12,9,37,,,none,holiday_last_year"]
  })
}

test "a mistake in the setup is named" with scenarios {
  with_tool(() => {
    expect run_calendar(nrf_setup.replace("[4, 5, 4]", "[4, 4, 4]"))
      == refused("setup.json: the pattern has to fill 52 weeks when it's repeated, as 4, 5, 4 does")
    expect run_calendar(nrf_setup.replace(`"day": 4`, `"day": 32`))
      == refused(`setup.json: "holidays[2].on.day": must be 1 to 31`)
    expect run_calendar(nrf_setup.replace("Good Friday", "Easter"))
      == refused(`setup.json: "holidays": two holidays have the same name`)
    expect run_calendar(nrf_setup.replace("2024-08-07", "2024-07-07"))
      == refused(`setup.json: "closures[0]": ends before it starts`)
    expect run_calendar(nrf_setup.replace("[4, 5, 4]", "[13, 0]"))
      == refused(`setup.json: "pattern[1]": must be 1 to 52`)
    expect run_calendar(nrf_setup.replace("[4, 5, 4]", `[4], "extra_week": 1`)) == refused(
      "setup.json: line 4: the name at column 19 isn't allowed here. Did you mean extra_week_period?"
    )
  })
}

test "compare goes by a store's trading days" with scenarios {
  with_tool(() => {
    south = run_command("compare chain.json 2025 --store South").stdout
    expect south.lines().size == 1 + 310
    expect south.lines()[1..3]
      == ["2025-02-03,1,1,,2024-02-05,weekday,", "2025-02-04,1,1,,,none,closed_last_year"]

    west = run_command("compare chain.json 2025 --store West").stdout
    expect west.lines().has("2025-03-02,2,5,,,none,closed_last_year")
    expect west.lines().has("2025-03-03,2,5,,2024-03-04,weekday,")
  })
}

test "spread goes by a store's trading days" with scenarios {
  with_tool(() => {
    expect rows_of(run_spread(["rent,2024-02-25,2024-03-09,1200"], "chain.json", "--store West"))
      == [
        "rent,2024,1,2024-02-25,2024-03-02,0,trading_days,0.00",
        "rent,2024,2,2024-03-03,2024-03-09,6,trading_days,1200.00",
      ]
  })
}

test "without --store, the stores make no difference" with scenarios {
  with_tool(() => {
    expect run_command("compare chain.json 2025") == run_command("compare nrf.json 2025")
    expect run_command("spread chain.json amounts.csv")
      == run_command("spread nrf.json amounts.csv")
  })
}

test "a store that isn't in the setup is refused" with scenarios {
  with_tool(() => {
    command =
      each("compare chain.json 2025", "spread chain.json amounts.csv", "compare nrf.json 2025")
    expect run_command("{command} --store East") == refused(`there's no store called "East"`)
  })
}

test "a mistake in the stores is named" with scenarios {
  with_tool(() => {
    expect run_calendar(chain_setup.replace("South", "North"))
      == refused(`setup.json: "stores": two stores have the same name`)
    expect run_calendar(chain_setup.replace("South", " "))
      == refused(`setup.json: "stores[1].name": can't be blank`)
    expect run_calendar(chain_setup.replace("opened", "opens")).exit_code == 1

    settling = `"settling_days": `
    expect run_calendar(chain_setup.replace(settling + "28", settling + "3650")).exit_code == 0
    expect run_calendar(chain_setup.replace(settling + "28", settling + each("-1", "3651")))
      == refused(`setup.json: "settling_days": must be 0 to 3650`)
  })
}

test "sales has a row for each store with a known day, and then the chain's" with scenarios {
  with_tool(() => {
    (options, by, number) = each(("", "period", 1), ("--by year", "year", 2025))
    expect run_sales(february_sales, 2025, options) == printed([
      sales_header(by),
      "{number},North,170.00,0.00,0.00,0.00,60.00,110.00,100.00,10.00",
      "{number},South,387.00,7.00,0.00,50.00,0.00,330.00,400.00,-17.50",
      "{number},,557.00,7.00,0.00,50.00,60.00,440.00,500.00,-12.00",
    ])
    expect run_sales(february_sales, 2026, options) == printed([sales_header(by)])
  })
}

test "last year's sales follow Easter into this year's period" with scenarios {
  with_tool(() => {
    rows: List<Text> = [
      "North,2025-03-28,210", "North,2025-04-18,450", "North,2025-04-20,15", "North,2024-03-29,500",
      "North,2024-04-19,200",
    ]
    expect run_sales(rows, 2025) == printed([
      sales_header("period"),
      "2,North,210.00,0.00,0.00,0.00,0.00,210.00,200.00,5.00",
      "2,,210.00,0.00,0.00,0.00,0.00,210.00,200.00,5.00",
      "3,North,465.00,15.00,0.00,0.00,0.00,450.00,500.00,-10.00",
      "3,,465.00,15.00,0.00,0.00,0.00,450.00,500.00,-10.00",
    ])
    expect rows_of(run_sales(rows, 2025, "--by year"))[0]
      == "2025,North,675.00,15.00,0.00,0.00,0.00,660.00,700.00,-5.71"

    weekly = run_sales(rows, 2025, "--by week").stdout
    expect weekly.lines().map(line => Text(line.cut(',').0))
      == ["week", "8", "8", "11", "11", "12", "12"]
    expect weekly.lines()[5] == "12,North,15.00,15.00,0.00,0.00,0.00,0.00,0.00,"
  })
}

test "a new store's sales are left out until it was settled last year" with scenarios {
  with_tool(() => {
    rows: List<Text> = [
      "West,2025-03-01,1", "West,2025-03-29,2", "West,2025-03-31,44", "West,2025-04-18,8",
      "West,2025-07-31,16", "West,2024-03-29,900", "West,2024-03-30,900", "West,2024-04-01,40",
    ]
    expect rows_of(run_sales(rows, 2025, "--by year"))[0]
      == "2025,West,71.00,0.00,11.00,16.00,0.00,44.00,40.00,10.00"

    write_setup(chain_setup.replace(`"settling_days": 28,`, ""))
    expect rows_of(run_sales(rows, 2025, "--by year", "setup.json"))[0]
      == "2025,West,71.00,0.00,1.00,16.00,0.00,54.00,1840.00,-97.07"
  })
}

test "week 53 has no partner, and the year after it goes by the alignment" with scenarios {
  with_tool(() => {
    rows: List<Text> = [
      "North,2023-01-30,50", "North,2023-02-06,80", "North,2024-01-29,70", "North,2024-02-05,100",
    ]
    expect rows_of(run_sales(rows, 2023, "--by week"))[4]
      == "53,North,70.00,0.00,0.00,70.00,0.00,0.00,0.00,"

    (align, last_year) = each(("", "80.00,25.00"), ("--align same-week", "50.00,100.00"))
    expect run_sales(rows, 2024, "--by week {align}") == printed([
      sales_header("week"),
      "1,North,100.00,0.00,0.00,0.00,0.00,100.00,{last_year}",
      "1,,100.00,0.00,0.00,0.00,0.00,100.00,{last_year}",
    ])
  })
}

test "a day with no partner is new if the store wasn't settled on its usual one" with scenarios {
  with_tool(() => {
    at_once = chain_setup.replace(`"settling_days": 28,`, "")
    write_setup(at_once.replace("2024-03-04", "2023-06-05"))
    rows: List<Text> = ["West,2024-06-09,5", "West,2024-06-10,22", "West,2023-06-05,20"]
    expect rows_of(run_sales(rows, 2024, "--by year --align same-week", "setup.json"))[0]
      == "2024,West,27.00,0.00,5.00,0.00,0.00,22.00,20.00,10.00"
  })
}

test "sales can go date for date" with scenarios {
  with_tool(() => {
    rows: List<Text> = [
      "North,2025-02-02,9", "North,2025-03-01,165", "North,2024-02-02,7", "North,2024-03-01,150",
      "North,2024-03-02,100",
    ]
    expect rows_of(run_sales(rows, 2025, "--align same-date"))[0]
      == "1,North,174.00,0.00,0.00,9.00,0.00,165.00,150.00,10.00"
    expect rows_of(run_sales(rows, 2025))[0]
      == "1,North,174.00,0.00,0.00,0.00,9.00,165.00,100.00,65.00"
  })
}

test "date for date, a store is new until the date that it was settled" with scenarios {
  with_tool(() => {
    write_setup(chain_setup.replace(`"settling_days": 28,`, ""))
    rows: List<Text> = ["West,2025-03-03,5", "West,2025-03-04,22", "West,2024-03-04,20"]
    expect rows_of(run_sales(rows, 2025, "--by year --align same-date", "setup.json"))[0]
      == "2025,West,27.00,0.00,5.00,0.00,0.00,22.00,20.00,10.00"
  })
}

test "sales goes by the partners that compare gives a store, in a leap year too" with scenarios {
  with_tool(() => {
    (align, year) = (each("restated", "same-week", "same-date"), each(2024, 2025))
    compared = run_command("compare chain.json {year} --store South --align {align}").stdout

    // Each day sells its own number, so that a wrong partner shows.
    first = samples.date("2023-01-01")
    rows = List.filled_by(1200, i => "South,{first.plus_days(i) else panic("in range")},{i}")
    var like_for_like = 0, last_year = 0
    for line in compared.lines()[1..] {
      cells = line.split(',').list()
      if cells[4].is_empty() { continue }
      like_for_like += time.days_between(first, samples.date(cells[0]))
      last_year += time.days_between(first, samples.date(cells[4]))
    }

    report = run_sales(rows, year, "--by year --align {align}").stdout
    expect report.lines()[1].split(',').list()[7..9] == ["{like_for_like}.00", "{last_year}.00"]
  })
}

test "growth is rounded away from zero, and needs sales last year" with scenarios {
  with_tool(() => {
    (now, before, cells) = each(
      ("200.01", "200", "200.01,200.00,0.01"),
      ("199.99", "200", "199.99,200.00,-0.01"),
      ("999.99", "1000", "999.99,1000.00,0.00"),
      ("0", "200", "0.00,200.00,-100.00"),
      ("5", "0", "5.00,0.00,"),
      ("5", "-1", "5.00,-1.00,"),
    )
    expect rows_of(run_sales(["North,2025-02-03,{now}", "North,2024-02-05,{before}"], 2025))[0]
      == "1,North,{cells.cut(',').0},0.00,0.00,0.00,0.00,{cells}"
  })
}

test "a store's name is quoted, and can't run as a formula" with scenarios {
  with_tool(() => {
    write_setup(chain_setup.replace("North", "=1,2"))
    expect rows_of(run_sales([`"=1,2",2025-02-03,-5`], 2025, "", "setup.json"))[0]
      == `1,"'=1,2",-5.00,0.00,0.00,0.00,-5.00,0.00,0.00,`
  })
}

test "sales refuses a bad row from any year, a year that has run out, and too large a sum"
    with scenarios {
  with_tool(() => {
    expect run_sales(february_sales + ["East,2019-01-01,5"], 2025)
      == refused(`sales.csv: there's no store called "East", on line 12`)
    expect run_sales(february_sales + ["North,2025-02-05,1.500"], 2025)
      == refused("sales.csv: amount: must be a number with at most 2 decimal places, on line 12")
    expect run_sales(february_sales, 2027) == refused(ran_out("Diwali", "2027-10-23"))
    expect run_sales(february_sales + ["North,2025-02-05,92233720368547758"], 2025)
      == refused(`a sum for "North" from 2025-02-02 to 2025-03-01 is too large to give exactly`)
    expect run_sales(february_sales, 2025, "--by month").exit_code == 2
  })
}

test "a list with two sales a year is refused" with scenarios {
  with_tool(() => {
    dates = each(
      "2024-06-28 2024-12-30 2025-07-03 2026-01-05",
      "2022-07-01 2023-06-30 2024-06-28 2024-12-30 2025-07-03",
      "2024-06-28 2024-12-30 2025-07-18",
      "2024-06-28 2024-12-26 2025-06-27",
    )
    write_setup(chain_setup, [listed("Sale", dates)])
    refusal = refused(
      `setup.json: "holidays[8].on": three of the dates are within 55 weeks, `
        + "so list each of a year's two as a holiday of its own"
    )
    expect run_command("calendar setup.json 2025") == refusal
    expect run_command("compare setup.json 2025") == refusal
    expect run_sales(["North,2025-07-03,550"], 2025, "", "setup.json") == refusal
  })
}

test "a list that's out of order, or has just two dates too close, is told that" with scenarios {
  with_tool(() => {
    dates = each("2023-06-30 2025-07-03 2024-06-28", "2024-06-28 2024-12-26")
    write_setup(chain_setup, [listed("Sale", dates)])
    expect run_command("calendar setup.json 2025") == refused(
      `setup.json: "holidays[8].on": the dates have to be in order, and more than half a year apart`
    )
  })
}

test "two sales a year are each compared with their own, as two holidays" with scenarios {
  with_tool(() => {
    summer = listed("Summer", "2024-06-28 2025-07-03")
    winter = listed("Winter", "2024-12-30 2026-01-05")
    write_setup(chain_setup, [summer, winter])
    rows: List<Text> = ["North,2024-06-28,500", "North,2024-12-30,2000", "North,2025-07-03,550"]
    expect rows_of(run_sales(rows, 2025, "--by year", "setup.json"))[0]
      == "2025,North,550.00,0.00,0.00,0.00,0.00,550.00,500.00,10.00"
  })
}

test "a yearly sale can move by months" with scenarios {
  with_tool(() => {
    (dates, year, row) = each(
      ("2024-06-28 2024-12-30 2025-07-19", 2025, "2025-07-19,6,24,Sale,2024-12-30,holiday,"),
      (
        "2019-07-15 2020-10-13 2021-06-21 2022-07-12",
        2021,
        "2021-06-21,5,21,Sale,2020-10-13,holiday,",
      ),
    )
    write_setup(chain_setup, [listed("Sale", dates)])
    expect unusual_rows("compare setup.json {year}").has(row)
  })
}

test "two extra columns may have one name" with scenarios {
  with_tool(() => {
    rent = "rent,2024-02-04,2024-02-05,100,a,b"
    expect run_spread([rent], header: "id,first,last,amount,note,note")
      == printed([pieces_header, "rent,2024,1,2024-02-04,2024-02-05,2,trading_days,100.00"])
    expect run_sales(["North,2025-02-03,120,a,b"], 2025, header: "store,date,amount,note,note")
      == run_sales(["North,2025-02-03,120"], 2025)
  })
}

test "a needed column that's there twice is refused, even if there are no rows" with scenarios {
  with_tool(() => {
    header = "store,date,amount," + each("amount", " amount", `" amount "`)
    expect run_sales([each("North,2025-02-03,120,5", "")], 2025, header: header)
      == refused("sales.csv: two columns have the same name, on line 1")
  })
}

test "spaces and tabs beside an amount's quoted cells are dropped" with scenarios {
  with_tool(() => {
    // Each _ is a space or a tab that's outside the quotes.
    lines: List<Text> = [
      `"first",_"last",_"id"_,_"amount"`,
      `2024-02-04,_2024-02-05,_"rent, May",_100`,
      `"2024-02-04"_,_2024-02-05,__"a , ""b"" ,c"__,_"7.5"`,
    ]

    space = each(" ", "\t")
    spaced = lines.map(line => line.replace("_", space))
    expect run_spread(spaced[1..], header: spaced[0]) == printed([
      pieces_header,
      `"rent, May",2024,1,2024-02-04,2024-02-05,2,trading_days,100.00`,
      `"a , ""b"" ,c",2024,1,2024-02-04,2024-02-05,2,trading_days,7.50`,
    ])
  })
}

test "spaces beside a sale's quoted cells are dropped" with scenarios {
  with_tool(() => {
    header = "note,store,date,amount,note"
    rows: List<Text> = [`a,"North" ,2025-02-03,120,b`, `c, "North",2024-02-05,100, "d, e"`]
    expect rows_of(run_sales(rows, 2025, header: header))[0]
      == "1,North,120.00,0.00,0.00,0.00,0.00,120.00,100.00,20.00"
    expect run_sales(rows + [`f, "East" ,2025-02-03,5,g`], 2025, header: header)
      == refused(`sales.csv: there's no store called "East", on line 4`)
  })
}

test "a blank row is skipped, even if it has spaces" with scenarios {
  with_tool(() => {
    rent = "rent,2024-02-04,2024-02-05,100"
    expect run_spread([each(" , , , ", " \t"), rent]) == run_spread([rent])
  })
}

test "a quote that's out of place, or a quoted 1,500, is refused with its line" with scenarios {
  with_tool(() => {
    row = each(
      `12" pipe,2024-02-04,2024-02-05,100`,
      `"rent" May,2024-02-04,2024-02-05,100`,
      `rent,2024-02-04,2024-02-05, "1" 500`,
      `rent,2024-02-04,2024-02-05, "1" "500"`,
      `rent,2024-02-04,2024-02-05, "1,500"`,
      `rent,2024-02-04,2024-02-05, "100`,
    )
    result = run_spread([row])
    expect (result.exit_code, result.stdout) == (1, "")
    expect result.stderr.contains("on line 2")
  })
}

// README.md warns of the slips in the next two tests, which no input can show.
test "a year that's left out of a list is one without the holiday" with scenarios {
  with_tool(() => {
    write_setup(chain_setup.replace(`"2024-10-31", `, ""))
    expect rows_of(run_command("compare setup.json 2025"))
      .has("2025-10-30,9,39,,2024-10-31,weekday,")
  })
}

test "a last line needs no ending, and an unquoted comma always ends a cell" with scenarios {
  with_tool(() => {
    rent = "rent,2024-02-04,2024-02-05"
    expected = printed([pieces_header, "rent,2024,1,2024-02-04,2024-02-05,2,trading_days,1.00"])
    write_file("cut.csv", "id,first,last,amount\n{rent},1")
    expect run_command("spread nrf.json cut.csv") == expected
    expect run_spread(["{rent},1,500"], header: "id,first,last,amount,note") == expected
  })
}

test "a file that can't be read exits with 2" with scenarios {
  with_tool(() => {
    expect run_command("calendar x 2024")
      == CommandResult { exit_code: 2, stderr: "fiscal: \"x\": no such file or folder\n" }
  })
}

test "a reader that goes away ends the tool with 141" with scenarios {
  with_tool(() => {
    process = start_command("calendar nrf.json 2024")
    process.close_output()
    expect process.wait_for_exit(1m) == 141
  })
}
