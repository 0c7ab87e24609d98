// Runs `sales`.
import time
import server/scenarios { run_command }
import ./main {
  chain_setup, listed, printed, ran_out, refused, rows_of, run_sales, with_tool, write_setup,
}
import ./samples

fn sales_header(by: Str) -> Text {
  "{by},store,sales,closed,new_store,no_partner,unknown_last_year,like_for_like,last_year,growth"
}

const february_sales: List<Text> = [
  "South,2025-02-03,330", "North,2025-02-03,120", "North,2025-02-03,-10", "North,2024-02-05,100",
  "South,2024-02-05,400", "South,2025-02-02,7", "South,2025-02-04,50", "South,2024-02-06,9",
  "North,2025-02-04,60", "North,2024-02-07,80",
]

test "sales has a row for each store with a known day, and then the chain's" with scenarios {
  with_tool(() => {
    (options, by, number) = each(("", "period", 1), ("--by year", "year", 2025))
    expect run_sales(february_sales, 2025, options) == printed([
      sales_header(by),
      "{number},North,170.00,0.00,0.00,0.00,60.00,110.00,100.00,10.00",
      "{number},South,387.00,7.00,0.00,50.00,0.00,330.00,400.00,-17.50",
      "{number},,557.00,7.00,0.00,50.00,60.00,440.00,500.00,-12.00",
    ])
    expect run_sales(february_sales, 2026, options) == printed([sales_header(by)])
  })
}

test "last year's sales follow Easter into this year's period" with scenarios {
  with_tool(() => {
    rows: List<Text> = [
      "North,2025-03-28,210", "North,2025-04-18,450", "North,2025-04-20,15", "North,2024-03-29,500",
      "North,2024-04-19,200",
    ]
    expect run_sales(rows, 2025) == printed([
      sales_header("period"),
      "2,North,210.00,0.00,0.00,0.00,0.00,210.00,200.00,5.00",
      "2,,210.00,0.00,0.00,0.00,0.00,210.00,200.00,5.00",
      "3,North,465.00,15.00,0.00,0.00,0.00,450.00,500.00,-10.00",
      "3,,465.00,15.00,0.00,0.00,0.00,450.00,500.00,-10.00",
    ])
    expect rows_of(run_sales(rows, 2025, "--by year"))[0]
      == "2025,North,675.00,15.00,0.00,0.00,0.00,660.00,700.00,-5.71"

    weekly = run_sales(rows, 2025, "--by week").stdout
    expect weekly.lines().map(line => Text(line.cut(',').0))
      == ["week", "8", "8", "11", "11", "12", "12"]
    expect weekly.lines()[5] == "12,North,15.00,15.00,0.00,0.00,0.00,0.00,0.00,"
  })
}

test "in a year with two Easters, the first's sales are the second's last year" with scenarios {
  with_tool(() => {
    write_setup("""
      \{
        "year_end": \{ "rule": "last", "weekday": "sunday", "month": 3 },
        "named_for": "end",
        "pattern": [13],
        "holidays": [\{ "name": "Easter", "on": \{ "rule": "easter" } }],
        "stores": [\{ "name": "North" }]
      }
      """)
    rows: List<Text> = ["North,2022-04-17,100", "North,2023-04-09,110", "North,2024-03-31,132"]
    expect rows_of(run_sales(rows, 2024, "", "setup.json")) == [
      "1,North,110.00,0.00,0.00,0.00,0.00,110.00,100.00,10.00",
      "1,,110.00,0.00,0.00,0.00,0.00,110.00,100.00,10.00",
      "4,North,132.00,0.00,0.00,0.00,0.00,132.00,110.00,20.00",
      "4,,132.00,0.00,0.00,0.00,0.00,132.00,110.00,20.00",
    ]
  })
}

// Diwali was on 2022-10-24, but the chain lists it from 2023.
test "a holiday from before its list starts counts as an ordinary day" with scenarios {
  with_tool(() => {
    rows: List<Text> = ["North,2022-10-24,900", "North,2023-10-23,100"]
    expect rows_of(run_sales(rows, 2023, "--by year"))[0]
      == "2023,North,100.00,0.00,0.00,0.00,0.00,100.00,900.00,-88.89"
  })
}

test "two sales a year are each compared with their own, as two holidays" with scenarios {
  with_tool(() => {
    summer = listed("Summer", "2024-06-28 2025-07-03")
    winter = listed("Winter", "2024-12-30 2026-01-05")
    write_setup(chain_setup, [summer, winter])
    rows: List<Text> = ["North,2024-06-28,500", "North,2024-12-30,2000", "North,2025-07-03,550"]
    expect rows_of(run_sales(rows, 2025, "--by year", "setup.json"))[0]
      == "2025,North,550.00,0.00,0.00,0.00,0.00,550.00,500.00,10.00"
  })
}

test "growth is rounded away from zero, and needs sales last year" with scenarios {
  with_tool(() => {
    (now, before, cells) = each(
      ("200.01", "200", "200.01,200.00,0.01"),
      ("199.99", "200", "199.99,200.00,-0.01"),
      ("999.99", "1000", "999.99,1000.00,0.00"),
      ("0", "200", "0.00,200.00,-100.00"),
      ("5", "0", "5.00,0.00,"),
      ("5", "-1", "5.00,-1.00,"),
    )
    expect rows_of(run_sales(["North,2025-02-03,{now}", "North,2024-02-05,{before}"], 2025))[0]
      == "1,North,{cells.cut(',').0},0.00,0.00,0.00,0.00,{cells}"
  })
}

test "a store's name is quoted, and can't run as a formula" with scenarios {
  with_tool(() => {
    write_setup(chain_setup.replace("North", "=1,2"))
    expect rows_of(run_sales([`"=1,2",2025-02-03,-5`], 2025, "", "setup.json"))[0]
      == `1,"'=1,2",-5.00,0.00,0.00,0.00,-5.00,0.00,0.00,`
  })
}

// New stores, and the alignments.

test "a new store's sales are left out until it was settled last year" with scenarios {
  with_tool(() => {
    rows: List<Text> = [
      "West,2025-03-01,1", "West,2025-03-29,2", "West,2025-03-31,44", "West,2025-04-18,8",
      "West,2025-07-31,16", "West,2024-03-29,900", "West,2024-03-30,900", "West,2024-04-01,40",
    ]
    expect rows_of(run_sales(rows, 2025, "--by year"))[0]
      == "2025,West,71.00,0.00,11.00,16.00,0.00,44.00,40.00,10.00"

    write_setup(chain_setup.replace(`"settling_days": 28,`, ""))
    expect rows_of(run_sales(rows, 2025, "--by year", "setup.json"))[0]
      == "2025,West,71.00,0.00,1.00,16.00,0.00,54.00,1840.00,-97.07"
  })
}

test "week 53 has no partner, and the year after it goes by the alignment" with scenarios {
  with_tool(() => {
    rows: List<Text> = [
      "North,2023-01-30,50", "North,2023-02-06,80", "North,2024-01-29,70", "North,2024-02-05,100",
    ]
    expect rows_of(run_sales(rows, 2023, "--by week"))[4]
      == "53,North,70.00,0.00,0.00,70.00,0.00,0.00,0.00,"

    (align, last_year) = each(("", "80.00,25.00"), ("--align same-week", "50.00,100.00"))
    expect run_sales(rows, 2024, "--by week {align}") == printed([
      sales_header("week"),
      "1,North,100.00,0.00,0.00,0.00,0.00,100.00,{last_year}",
      "1,,100.00,0.00,0.00,0.00,0.00,100.00,{last_year}",
    ])
  })
}

test "a day with no partner is new if the store wasn't settled on its usual one" with scenarios {
  with_tool(() => {
    at_once = chain_setup.replace(`"settling_days": 28,`, "")
    write_setup(at_once.replace("2024-03-04", "2023-06-05"))
    rows: List<Text> = ["West,2024-06-09,5", "West,2024-06-10,22", "West,2023-06-05,20"]
    expect rows_of(run_sales(rows, 2024, "--by year --align same-week", "setup.json"))[0]
      == "2024,West,27.00,0.00,5.00,0.00,0.00,22.00,20.00,10.00"
  })
}

test "sales can go date for date" with scenarios {
  with_tool(() => {
    rows: List<Text> = [
      "North,2025-02-02,9", "North,2025-03-01,165", "North,2024-02-02,7", "North,2024-03-01,150",
      "North,2024-03-02,100",
    ]
    expect rows_of(run_sales(rows, 2025, "--align same-date"))[0]
      == "1,North,174.00,0.00,0.00,9.00,0.00,165.00,150.00,10.00"
    expect rows_of(run_sales(rows, 2025))[0]
      == "1,North,174.00,0.00,0.00,0.00,9.00,165.00,100.00,65.00"
  })
}

test "date for date, February 29 has no partner even if the 28th has no row" with scenarios {
  with_tool(() => {
    rows: List<Text> = ["North,2023-02-28,100", "North,2024-02-29,50"]
    expect rows_of(run_sales(rows + ["North,2024-02-28,110"], 2024, "--align same-date"))[0]
      == "1,North,160.00,0.00,0.00,50.00,0.00,110.00,100.00,10.00"
    expect rows_of(run_sales(rows, 2024, "--align same-date"))[0]
      == "1,North,50.00,0.00,0.00,50.00,0.00,0.00,0.00,"
  })
}

test "date for date, a store is new until the date that it was settled" with scenarios {
  with_tool(() => {
    write_setup(chain_setup.replace(`"settling_days": 28,`, ""))
    rows: List<Text> = ["West,2025-03-03,5", "West,2025-03-04,22", "West,2024-03-04,20"]
    expect rows_of(run_sales(rows, 2025, "--by year --align same-date", "setup.json"))[0]
      == "2025,West,27.00,0.00,5.00,0.00,0.00,22.00,20.00,10.00"
  })
}

test "sales goes by the partners that compare gives a store, in a leap year too" with scenarios {
  with_tool(() => {
    (align, year) = (each("restated", "same-week", "same-date"), each(2024, 2025))
    compared = run_command("compare chain.json {year} --store South --align {align}").stdout

    // Each day sells its own number, so that a wrong partner shows.
    first = samples.date("2023-01-01")
    rows = List.filled_by(1200, i => "South,{first.plus_days(i) else panic("in range")},{i}")
    var like_for_like = 0, last_year = 0
    for line in compared.lines()[1..] {
      cells = line.split(',').list()
      if cells[4].is_empty() { continue }
      like_for_like += time.days_between(first, samples.date(cells[0]))
      last_year += time.days_between(first, samples.date(cells[4]))
    }

    report = run_sales(rows, year, "--by year --align {align}").stdout
    expect report.lines()[1].split(',').list()[7..9] == ["{like_for_like}.00", "{last_year}.00"]
  })
}

// Refusals.

test "sales refuses a bad row from any year, a year that has run out, and too large a sum"
    with scenarios {
  with_tool(() => {
    expect run_sales(february_sales + ["East,2019-01-01,5"], 2025)
      == refused(`sales.csv: there's no store called "East", on line 12`)
    expect run_sales(february_sales + ["North,2025-02-05,1.500"], 2025)
      == refused("sales.csv: amount: must be a number with at most 2 decimal places, on line 12")
    expect run_sales(february_sales, 2027) == refused(ran_out("Diwali", "2027-10-23"))
    expect run_sales(february_sales + ["North,2025-02-05,92233720368547758"], 2025)
      == refused(`a sum for "North" from 2025-02-02 to 2025-03-01 is too large to give exactly`)
    expect run_sales(february_sales, 2025, "--by month").exit_code == 2
  })
}

test "an unknown store is reported before the year, and the year before a sum" with scenarios {
  with_tool(() => {
    expect run_sales(["East,2025-02-03,1"], 2027)
      == refused(`sales.csv: there's no store called "East", on line 2`)

    huge = "North,2027-02-03,92233720368547758"
    expect run_sales([huge, huge], 2027) == refused(ran_out("Diwali", "2027-10-23"))
  })
}
