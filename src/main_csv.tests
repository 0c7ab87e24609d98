// What `spread` and `sales` both make of a CSV file's columns, spaces and quotes.
import server/scenarios { run_command, write_file }
import ./main { pieces_header, printed, refused, rows_of, run_sales, run_spread, with_tool }

test "two extra columns may have one name" with scenarios {
  with_tool(() => {
    rent = "rent,2024-02-04,2024-02-05,100,a,b"
    expect run_spread([rent], header: "id,first,last,amount,note,note")
      == printed([pieces_header, "rent,2024,1,2024-02-04,2024-02-05,2,trading_days,100.00"])
    expect run_sales(["North,2025-02-03,120,a,b"], 2025, header: "store,date,amount,note,note")
      == run_sales(["North,2025-02-03,120"], 2025)
  })
}

test "a needed column that's there twice is refused, even if there are no rows" with scenarios {
  with_tool(() => {
    header = "store,date,amount," + each("amount", " amount", `" amount "`)
    expect run_sales([each("North,2025-02-03,120,5", "")], 2025, header: header)
      == refused("sales.csv: two columns have the same name, on line 1")
  })
}

test "spaces and tabs beside an amount's quoted cells are dropped" with scenarios {
  with_tool(() => {
    // Each _ is a space or a tab that's outside the quotes.
    lines: List<Text> = [
      `"first",_"last",_"id"_,_"amount"`,
      `2024-02-04,_2024-02-05,_"rent, May",_100`,
      `"2024-02-04"_,_2024-02-05,__"a , ""b"" ,c"__,_"7.5"`,
    ]

    space = each(" ", "\t")
    spaced = lines.map(line => line.replace("_", space))
    expect run_spread(spaced[1..], header: spaced[0]) == printed([
      pieces_header,
      `"rent, May",2024,1,2024-02-04,2024-02-05,2,trading_days,100.00`,
      `"a , ""b"" ,c",2024,1,2024-02-04,2024-02-05,2,trading_days,7.50`,
    ])
  })
}

test "spaces beside a sale's quoted cells are dropped" with scenarios {
  with_tool(() => {
    header = "note,store,date,amount,note"
    rows: List<Text> = [`a,"North" ,2025-02-03,120,b`, `c, "North",2024-02-05,100, "d, e"`]
    expect rows_of(run_sales(rows, 2025, header: header))[0]
      == "1,North,120.00,0.00,0.00,0.00,0.00,120.00,100.00,20.00"
    expect run_sales(rows + [`f, "East" ,2025-02-03,5,g`], 2025, header: header)
      == refused(`sales.csv: there's no store called "East", on line 4`)
  })
}

test "a blank row is skipped, even if it has spaces" with scenarios {
  with_tool(() => {
    rent = "rent,2024-02-04,2024-02-05,100"
    expect run_spread([each(" , , , ", " \t"), rent]) == run_spread([rent])
  })
}

test "a row of quoted spaces isn't blank, and is refused" with scenarios {
  with_tool(() => {
    expect run_spread([`" "," "," "," "`])
      == refused("rows.csv: first: must be a date, such as 2026-01-02, on line 2")
    expect run_sales([`" "," "," "`], 2025)
      == refused("sales.csv: date: must be a date, such as 2026-01-02, on line 2")
  })
}

test "a quote that's out of place, or a quoted 1,500, is refused with its line" with scenarios {
  with_tool(() => {
    row = each(
      `12" pipe,2024-02-04,2024-02-05,100`,
      `"rent" May,2024-02-04,2024-02-05,100`,
      `rent,2024-02-04,2024-02-05, "1" 500`,
      `rent,2024-02-04,2024-02-05, "1" "500"`,
      `rent,2024-02-04,2024-02-05, "1,500"`,
      `rent,2024-02-04,2024-02-05, "100`,
    )
    result = run_spread([row])
    expect (result.exit_code, result.stdout) == (1, "")
    expect result.stderr.contains("on line 2")
  })
}

// README.md warns of these two slips, which the file can't show.
test "a last line needs no ending, and an unquoted comma always ends a cell" with scenarios {
  with_tool(() => {
    rent = "rent,2024-02-04,2024-02-05"
    expected = printed([pieces_header, "rent,2024,1,2024-02-04,2024-02-05,2,trading_days,1.00"])
    write_file("cut.csv", "id,first,last,amount\n{rent},1")
    expect run_command("spread nrf.json cut.csv") == expected
    expect run_spread(["{rent},1,500"], header: "id,first,last,amount,note") == expected
  })
}
