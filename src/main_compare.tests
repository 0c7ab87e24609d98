// Runs `compare`.
import server/scenarios { run_command }
import ./main {
  bare_setup, chain_setup, listed, market_setup, printed, ran_out, refused, rows_of, with_tool,
  write_setup,
}

// The rows of a comparison, but for the plain matches by weekday.
fn unusual_rows(command: Str) -> List<Text> {
  rows_of(run_command(command)).filter(row => not row.ends_with(",weekday,"))
}

test "compare lists trading days, with a partner or a reason" with scenarios {
  with_tool(() => {
    lines = run_command("compare nrf.json 2025").stdout.lines().map(line => Text(line))
    expect lines[..2]
      == ["date,period,week,holiday,last_year,match,reason", "2025-02-02,1,1,,2024-02-04,weekday,"]
    expect lines.has("2025-04-18,3,11,Good Friday,2024-03-29,holiday,")
    expect lines.has("2025-03-28,2,8,,2024-04-19,swap,")
    expect lines.has("2025-07-31,6,26,,,none,closed_last_year")

    // The store is closed for Easter, Thanksgiving and Christmas.
    expect lines.size == 1 + 364 - 3
    expect not lines.any(line => line.starts_with("2025-04-20"))
  })
}

test "compare prints every reason, and a holiday's name can't run as a formula" with scenarios {
  with_tool(() => {
    write_setup(market_setup.replace("Pascha", "=Pascha, late"))
    expect unusual_rows("compare setup.json 2024") == [
      "2024-01-10,4,16,,,none,closed_last_year",
      "2024-02-29,6,23,Leap Day,,none,no_holiday_last_year",
      "2024-04-14,7,29,,2023-05-07,swap,",
      `2024-05-05,8,32,"'=Pascha, late",2023-04-16,holiday,`,
      "2024-06-08,9,37,,,none,holiday_last_year",
      "2024-09-25,13,53,,,none,extra_week",
      "2024-09-26,13,53,,,none,extra_week",
      "2024-09-27,13,53,,,none,extra_week",
      "2024-09-28,13,53,,,none,extra_week",
      "2024-09-29,13,53,,,none,extra_week",
    ]
  })
}

test "the periods' comparisons add up to the year's" with scenarios {
  with_tool(() => {
    var rows = ""
    for period in 1..=12 {
      rows += run_command("compare nrf.json 2024 --period {period}").stdout.cut('\n').1 else ""
    }

    expect run_command("compare nrf.json 2024").stdout.cut('\n').1 == rows
    expect run_command("compare nrf.json 2024 --period 13") == refused("there's no period 13")
  })
}

test "compare can match weeks by their numbers" with scenarios {
  with_tool(() => {
    expect rows_of(run_command("compare nrf.json 2024 --align same-week"))[0]
      == "2024-02-04,1,1,,2023-01-29,weekday,"
  })
}

test "compare goes by a store's trading days" with scenarios {
  with_tool(() => {
    south = run_command("compare chain.json 2025 --store South").stdout
    expect south.lines().size == 1 + 310
    expect south.lines()[1..3]
      == ["2025-02-03,1,1,,2024-02-05,weekday,", "2025-02-04,1,1,,,none,closed_last_year"]

    west = run_command("compare chain.json 2025 --store West").stdout
    expect west.lines().has("2025-03-02,2,5,,,none,closed_last_year")
    expect west.lines().has("2025-03-03,2,5,,2024-03-04,weekday,")
  })
}

// Date for date.

test "compare can match date for date" with scenarios {
  with_tool(() => {
    rows = rows_of(run_command("compare nrf.json 2025 --align same-date"))
    expect rows.size == 361
    expect rows[..3] == [
      "2025-02-02,1,1,,,none,no_date_last_year",
      "2025-02-03,1,1,,,none,no_date_last_year",
      "2025-02-04,1,1,,2024-02-04,date,",
    ]
    expect rows.last() == "2026-01-31,12,52,,2025-01-31,date,"
    expect rows.has("2025-03-01,1,4,,2024-03-01,date,")
    expect rows.has("2025-07-31,6,26,,2024-07-31,date,")
    expect rows.has("2025-08-01,6,26,,,none,closed_last_year")
  })
}

test "holidays and swaps go by the same dates" with scenarios {
  with_tool(() => {
    rows = rows_of(run_command("compare nrf.json 2025 --align same-date"))
    expect rows.has("2025-03-29,2,8,,2024-04-18,swap,")
    expect rows.has("2025-03-31,2,9,,2024-04-20,swap,")
    expect rows.has("2025-04-18,3,11,Good Friday,2024-03-29,holiday,")
    expect rows.has("2025-07-04,5,22,Independence Day,2024-07-04,holiday,")
    expect rows.has("2025-11-28,10,43,Black Friday,2024-11-29,holiday,")
    expect rows.has("2025-11-29,10,43,,2024-11-27,swap,")
  })
}

test "week 53 has a partner for as long as last year has its dates" with scenarios {
  with_tool(() => {
    expect rows_of(run_command("compare nrf.json 2023 --align same-date")).last_items(7) == [
      "2024-01-28,12,53,,2023-01-28,date,",
      "2024-01-29,12,53,,,none,extra_week",
      "2024-01-30,12,53,,,none,extra_week",
      "2024-01-31,12,53,,,none,extra_week",
      "2024-02-01,12,53,,,none,extra_week",
      "2024-02-02,12,53,,,none,extra_week",
      "2024-02-03,12,53,,,none,extra_week",
    ]
  })
}

test "a store's dates go by its own trading days" with scenarios {
  with_tool(() => {
    expect rows_of(run_command("compare chain.json 2025 --store South --align same-date"))[..3] == [
      "2025-02-03,1,1,,,none,no_date_last_year",
      "2025-02-04,1,1,,,none,closed_last_year",
      "2025-02-05,1,1,,2024-02-05,date,",
    ]
  })
}

// Listed holidays.

test "compare refuses a year that outlasts a holiday's list, but calendar and locate don't"
    with scenarios {
  with_tool(() => {
    expect run_command("compare nrf.json 2026").exit_code == 0
    expect run_command("compare nrf.json 2027") == refused(ran_out("Diwali", "2027-10-23"))
    expect run_command("compare nrf.json 2027 --period 1")
      == refused(ran_out("Diwali", "2027-10-23"))
    expect run_command("calendar nrf.json 2027").stdout.lines().size == 1 + 12
    expect run_command("locate nrf.json 2027-10-29")
      == printed(["date,year,period,week,day", "2027-10-29,2027,9,39,6"])
  })
}

test "a list's `through` has to reach the end of the year that's compared" with scenarios {
  with_tool(() => {
    write_setup(bare_setup, [listed("Fair", "2023-06-10")])
    expect run_command("compare setup.json 2024") == refused(ran_out("Fair", "2024-05-24"))

    write_setup(bare_setup, [listed("Fair", "2023-06-10", through: "2025-01-31")])
    expect run_command("compare setup.json 2024") == refused(ran_out("Fair", "2025-01-31"))

    write_setup(bare_setup, [listed("Fair", "2023-06-10", through: "2025-02-01")])
    expect run_command("compare setup.json 2024").stdout.lines().size == 1 + 364
    expect unusual_rows("compare setup.json 2024") == ["2024-06-08,5,18,,,none,holiday_last_year"]

    write_setup(bare_setup, [listed("Fair", "2023-06-10", through: "2023-06-09")])
    expect run_command("calendar setup.json 2024")
      == refused(`setup.json: "holidays[0].on": ` + "`through` can't be before the last date")
  })
}

test "a sale that moves from October to June keeps its match, but leaves no swap" with scenarios {
  with_tool(() => {
    closures = each("[]", `[{"first": "2020-06-22", "last": "2020-06-22"}]`)
    shop = bare_setup.replace(`"closures": []`, `"closures": ` + closures)
    write_setup(shop, [listed("Sale", "2020-10-13 2021-06-21")])
    expect unusual_rows("compare setup.json 2021")
      == ["2021-06-21,5,21,Sale,2020-10-13,holiday,", "2021-10-12,9,37,,,none,holiday_last_year"]
  })
}

test "a yearly sale can move by months" with scenarios {
  with_tool(() => {
    (dates, year, row) = each(
      ("2024-06-28 2024-12-30 2025-07-19", 2025, "2025-07-19,6,24,Sale,2024-12-30,holiday,"),
      (
        "2019-07-15 2020-10-13 2021-06-21 2022-07-12",
        2021,
        "2021-06-21,5,21,Sale,2020-10-13,holiday,",
      ),
    )
    write_setup(chain_setup, [listed("Sale", dates)])
    expect unusual_rows("compare setup.json {year}").has(row)
  })
}

// README.md warns of this slip, which the setup can't show.
test "a year that's left out of a list is one without the holiday" with scenarios {
  with_tool(() => {
    write_setup(chain_setup.replace(`"2024-10-31", `, ""))
    expect rows_of(run_command("compare setup.json 2025"))
      .has("2025-10-30,9,39,,2024-10-31,weekday,")
  })
}

test "a holiday doesn't take place before its list starts" with scenarios {
  with_tool(() => {
    expect unusual_rows("compare chain.json 2023")
      .has("2023-11-12,10,42,Diwali,,none,no_holiday_last_year")
  })
}
