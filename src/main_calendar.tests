// Runs `calendar` and `locate`.
import server/scenarios { run_command }
import ./main { nrf_setup, printed, refused, with_tool, write_setup }

test "calendar lists a year's periods" with scenarios {
  with_tool(() => {
    write_setup(nrf_setup.replace("[4, 5, 4]", `[13], "extra_week_period": 2`))
    expect run_command("calendar setup.json 2023") == printed([
      "year,period,first,last,weeks",
      "2023,1,2023-01-29,2023-04-29,13",
      "2023,2,2023-04-30,2023-08-05,14",
      "2023,3,2023-08-06,2023-11-04,13",
      "2023,4,2023-11-05,2024-02-03,13",
    ])
    expect run_command("calendar nrf.json 9999")
      == refused("fiscal year 9999 needs dates outside the years 0 to 9999")
  })
}

test "the setup's year end, naming and pattern reach the calendar" with scenarios {
  with_tool(() => {
    lines = run_command("calendar market.json 2024").stdout.lines().map(line => Text(line))
    expect lines.size == 1 + 13
    expect lines[1] == "2024,1,2023-09-25,2023-10-29,5"
    expect lines[13] == "2024,13,2024-09-02,2024-09-29,4"
  })
}

test "locate places each date" with scenarios {
  with_tool(() => {
    expect run_command("locate nrf.json 2024-02-03 2024-02-04")
      == printed(["date,year,period,week,day", "2024-02-03,2023,12,53,7", "2024-02-04,2024,1,1,1"])
    expect run_command("locate nrf.json 2023-02-29").exit_code == 2
  })
}
