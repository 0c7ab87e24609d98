// These tests run the real main on a simulated machine.
import server/scenarios { CommandResult, run_command, start_command, write_file }

const example_setup: Str = embed "../examples/nrf.json"

fn with_tool(scene: fn()) {
  scenarios.run(main, autostart: false, files: [("nrf.json", example_setup)], scene)
}

fn printed(lines: [Str]) -> CommandResult { CommandResult { stdout: lines.join("\n") + "\n" } }

fn refused(message: Str) -> CommandResult {
  CommandResult { exit_code: 1, stderr: "fiscal: {message}\n" }
}

test "calendar lists a year's periods" with scenarios {
  with_tool(() => {
    write_file("quarters.json", example_setup.replace("[4, 5, 4]", `[13], "extra_week_period": 2`))
    expect run_command("calendar quarters.json 2023") == printed([
      "year,period,first,last,weeks",
      "2023,1,2023-01-29,2023-04-29,13",
      "2023,2,2023-04-30,2023-08-05,14",
      "2023,3,2023-08-06,2023-11-04,13",
      "2023,4,2023-11-05,2024-02-03,13",
    ])
    expect run_command("calendar nrf.json 9999")
      == refused("fiscal year 9999 needs dates outside the years 0 to 9999")
  })
}

test "locate places each date" with scenarios {
  with_tool(() => {
    expect run_command("locate nrf.json 2024-02-03 2024-02-04")
      == printed(["date,year,period,week,day", "2024-02-03,2023,12,53,7", "2024-02-04,2024,1,1,1"])
    expect run_command("locate nrf.json 2023-02-29").exit_code == 2
  })
}

// Runs a command on the example setup with one change.
fn run_with_setup(part: Str, replacement: Str) -> CommandResult {
  write_file("bad.json", example_setup.replace(part, replacement))
  run_command("calendar bad.json 2024")
}

test "a mistake in the setup is named" with scenarios {
  with_tool(() => {
    expect run_with_setup("[4, 5, 4]", "[4, 4, 4]")
      == refused("bad.json: the pattern has to fill 52 weeks when it's repeated, as 4, 5, 4 does")
    expect run_with_setup("[4, 5, 4]", "[13, 0]")
      == refused(`bad.json: "pattern[1]": must be 1 to 52`)
    expect run_with_setup("[4, 5, 4]", `[4], "extra_week": 1`) == refused(
      "bad.json: line 4: the name at column 19 isn't allowed here. Did you mean extra_week_period?"
    )
  })
}

test "a file that can't be read exits with 2" with scenarios {
  with_tool(() => {
    expect run_command("calendar x 2024")
      == CommandResult { exit_code: 2, stderr: "fiscal: \"x\": no such file or folder\n" }
  })
}

test "a reader that goes away ends the tool with 141" with scenarios {
  with_tool(() => {
    process = start_command("calendar nrf.json 2024")
    process.close_output()
    expect process.wait_for_exit(1m) == 141
  })
}
