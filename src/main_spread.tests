// Runs `spread`.
import server/scenarios { run_command }
import ./main {
  bare_setup, chain_setup, listed, pieces_header, printed, ran_out, refused, rows_of, run_spread,
  with_tool, write_setup,
}

test "spread prints each amount's pieces" with scenarios {
  with_tool(() => {
    expect run_command("spread nrf.json amounts.csv") == printed([
      pieces_header,
      "insurance,2024,1,2024-02-04,2024-03-02,28,trading_days,3111.11",
      "insurance,2024,2,2024-03-03,2024-04-06,34,trading_days,3777.78",
      "insurance,2024,3,2024-04-07,2024-05-04,28,trading_days,3111.11",
      "rebate,2023,12,2024-02-01,2024-02-03,3,trading_days,-51.72",
      "rebate,2024,1,2024-02-04,2024-02-29,26,trading_days,-448.28",
      "refit,2024,6,2024-08-01,2024-08-03,3,calendar_days,900.00",
      "refit,2024,7,2024-08-04,2024-08-07,4,calendar_days,1200.00",
    ])
  })
}

test "amounts are read by their column names, and skip closed weekdays" with scenarios {
  with_tool(() => {
    row = "x, 7.00 ,2024-10-31, 2024-10-21 , rent "
    expect run_spread([row], "market.json", header: "note,amount,last,first,id") == printed([
      pieces_header,
      "rent,2025,1,2024-10-21,2024-10-27,5,trading_days,5.00",
      "rent,2025,2,2024-10-28,2024-10-31,2,trading_days,2.00",
    ])
  })
}

test "spread goes by a store's trading days" with scenarios {
  with_tool(() => {
    expect rows_of(run_spread(["rent,2024-02-25,2024-03-09,1200"], "chain.json", "--store West"))
      == [
        "rent,2024,1,2024-02-25,2024-03-02,0,trading_days,0.00",
        "rent,2024,2,2024-03-03,2024-03-09,6,trading_days,1200.00",
      ]
  })
}

test "rent from before a store opened goes to its first trading days, if any" with scenarios {
  with_tool(() => {
    to_opening = run_spread(["rent,2024-01-01,2024-03-04,9000"], "chain.json", "--store West")
    expect rows_of(to_opening) == [
      "rent,2023,12,2024-01-01,2024-02-03,0,trading_days,0.00",
      "rent,2024,1,2024-02-04,2024-03-02,0,trading_days,0.00",
      "rent,2024,2,2024-03-03,2024-03-04,1,trading_days,9000.00",
    ]

    to_its_eve = run_spread(["rent,2024-01-01,2024-03-03,9000"], "chain.json", "--store West")
    expect rows_of(to_its_eve) == [
      "rent,2023,12,2024-01-01,2024-02-03,34,calendar_days,4857.14",
      "rent,2024,1,2024-02-04,2024-03-02,28,calendar_days,4000.00",
      "rent,2024,2,2024-03-03,2024-03-03,1,calendar_days,142.86",
    ]
  })
}

test "an amount needn't have an id" with scenarios {
  with_tool(() => {
    expect run_spread([",2024-02-04,2024-02-05,1"])
      == printed([pieces_header, ",2024,1,2024-02-04,2024-02-05,2,trading_days,1.00"])
  })
}

test "an id is quoted, and can't run as a formula" with scenarios {
  with_tool(() => {
    result = run_spread([`"a, b",2024-02-04,2024-02-04,1`, "=1+1,2024-02-04,2024-02-04,2"])
    expect result.stdout.lines()[1..] == [
      `"a, b",2024,1,2024-02-04,2024-02-04,1,trading_days,1.00`,
      `"'=1+1",2024,1,2024-02-04,2024-02-04,1,trading_days,2.00`,
    ]
  })
}

test "an amount needn't have two decimal places" with scenarios {
  with_tool(() => {
    write_setup(bare_setup)
    (written, booked) = each(("1.5", "1.50"), ("1500", "1500.00"), (".5", "0.50"), ("+5", "5.00"))
    expect rows_of(run_spread(["rent,2024-02-04,2024-02-10,{written}"], "setup.json"))
      == ["rent,2024,1,2024-02-04,2024-02-10,7,trading_days,{booked}"]
  })
}

test "an amount with a third decimal place or an exponent is refused" with scenarios {
  with_tool(() => {
    write_setup(bare_setup)
    amount = each("1.500", "100.0000", "15e-1")
    expect run_spread(["rent,2024-02-04,2024-02-10,{amount}"], "setup.json")
      == refused("rows.csv: amount: must be a number with at most 2 decimal places, on line 2")
  })
}

test "one bad amount stops them all, and its line is named" with scenarios {
  with_tool(() => {
    expect run_spread(["a,2024-01-01,2024-01-01,1", "b,2024-01-02,2024-01-01,1"])
      == refused("rows.csv: ends before it starts, on line 3")
    expect run_spread(["a,2024-01-01,2024-01-01,1.005"])
      == refused("rows.csv: amount: must be a number with at most 2 decimal places, on line 2")
    expect run_spread(["a,2024-01-01,2024-01-01,"]) == refused(
      "rows.csv: amount: is empty, but must be a number with at most 2 decimal places, on line 2"
    )
  })
}

test "an amount that outlasts a closed holiday's list refuses the whole file" with scenarios {
  with_tool(() => {
    rent = "rent,2025-03-01,2025-03-26,2600.00"
    rates = "rates,2025-03-01,2025-03-27,2700.00"
    rent_rows = [
      pieces_header,
      "rent,2025,1,2025-03-01,2025-03-01,1,trading_days,100.00",
      "rent,2025,2,2025-03-02,2025-03-26,25,trading_days,2500.00",
    ]

    write_setup(bare_setup, [listed("Eid", "2024-04-10", more: `, "offset": 1, "closed": true`)])
    expect run_spread([rent], "setup.json") == printed(rent_rows)
    expect run_spread([rent, rates], "setup.json")
      == refused("rows.csv: can't spread rates: {ran_out("Eid", "2025-03-26")}")

    write_setup(bare_setup, [listed("Eid", "2024-04-10", more: `, "offset": 1`)])
    expect run_spread([rent, rates], "setup.json") == printed(
      rent_rows + [
        "rates,2025,1,2025-03-01,2025-03-01,1,trading_days,100.00",
        "rates,2025,2,2025-03-02,2025-03-27,26,trading_days,2600.00",
      ]
    )
  })
}

test "the first amount that outlasts a list is named, unless one is malformed" with scenarios {
  with_tool(() => {
    write_setup(chain_setup.replace(`"name": "Diwali"`, `"name": "Diwali", "closed": true`))
    rows: List<Text> = ["a,2027-01-01,2027-10-23,1", "b,2027-01-01,2027-10-24,1"]
    expect run_spread(rows + ["c,2027-01-01,2028-10-24,1"], "setup.json")
      == refused("rows.csv: can't spread b: {ran_out("Diwali", "2027-10-23")}")
    expect run_spread(rows + ["c,2027-01-01,2028-10-24,1.500"], "setup.json")
      == refused("rows.csv: amount: must be a number with at most 2 decimal places, on line 4")
  })
}
