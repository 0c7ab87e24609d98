// What every command makes of the setup file, and of its stores.
import server/scenarios { CommandResult, run_command }
import ./main { chain_setup, listed, nrf_setup, refused, run_sales, with_tool, write_setup }

// Runs `calendar` on a setup, to see whether it's accepted.
fn run_calendar(setup: Str) -> CommandResult {
  write_setup(setup)
  run_command("calendar setup.json 2024")
}

test "a mistake in the setup is named" with scenarios {
  with_tool(() => {
    expect run_calendar(nrf_setup.replace("[4, 5, 4]", "[4, 4, 4]"))
      == refused("setup.json: the pattern has to fill 52 weeks when it's repeated, as 4, 5, 4 does")
    expect run_calendar(nrf_setup.replace(`"day": 4`, `"day": 32`))
      == refused(`setup.json: "holidays[2].on.day": must be 1 to 31`)
    expect run_calendar(nrf_setup.replace("Good Friday", "Easter"))
      == refused(`setup.json: "holidays": two holidays have the same name`)
    expect run_calendar(nrf_setup.replace("2024-08-07", "2024-07-07"))
      == refused(`setup.json: "closures[0]": ends before it starts`)
    expect run_calendar(nrf_setup.replace("[4, 5, 4]", "[13, 0]"))
      == refused(`setup.json: "pattern[1]": must be 1 to 52`)
    expect run_calendar(nrf_setup.replace("[4, 5, 4]", `[4], "extra_week": 1`)) == refused(
      "setup.json: line 4: the name at column 19 isn't allowed here. Did you mean extra_week_period?"
    )
  })
}

test "a mistake in the stores is named" with scenarios {
  with_tool(() => {
    expect run_calendar(chain_setup.replace("South", "North"))
      == refused(`setup.json: "stores": two stores have the same name`)
    expect run_calendar(chain_setup.replace("South", " "))
      == refused(`setup.json: "stores[1].name": can't be blank`)
    expect run_calendar(chain_setup.replace("opened", "opens")).exit_code == 1

    settling = `"settling_days": `
    expect run_calendar(chain_setup.replace(settling + "28", settling + "3650")).exit_code == 0
    expect run_calendar(chain_setup.replace(settling + "28", settling + each("-1", "3651")))
      == refused(`setup.json: "settling_days": must be 0 to 3650`)
  })
}

test "a list with two sales a year is refused" with scenarios {
  with_tool(() => {
    dates = each(
      "2024-06-28 2024-12-30 2025-07-03 2026-01-05",
      "2022-07-01 2023-06-30 2024-06-28 2024-12-30 2025-07-03",
      "2024-06-28 2024-12-30 2025-07-18",
      "2024-06-28 2024-12-26 2025-06-27",
    )
    write_setup(chain_setup, [listed("Sale", dates)])
    refusal = refused(
      `setup.json: "holidays[8].on": three of the dates are within 55 weeks, `
        + "so list each of a year's two as a holiday of its own"
    )
    expect run_command("calendar setup.json 2025") == refusal
    expect run_command("compare setup.json 2025") == refusal
    expect run_sales(["North,2025-07-03,550"], 2025, "", "setup.json") == refusal
  })
}

test "a list that's out of order, or has just two dates too close, is told that" with scenarios {
  with_tool(() => {
    dates = each("2023-06-30 2025-07-03 2024-06-28", "2024-06-28 2024-12-26")
    write_setup(chain_setup, [listed("Sale", dates)])
    expect run_command("calendar setup.json 2025") == refused(
      `setup.json: "holidays[8].on": the dates have to be in order, and more than half a year apart`
    )
  })
}

test "without --store, the stores make no difference" with scenarios {
  with_tool(() => {
    expect run_command("compare chain.json 2025") == run_command("compare nrf.json 2025")
    expect run_command("spread chain.json amounts.csv")
      == run_command("spread nrf.json amounts.csv")
  })
}

test "a store that isn't in the setup is refused" with scenarios {
  with_tool(() => {
    command =
      each("compare chain.json 2025", "spread chain.json amounts.csv", "compare nrf.json 2025")
    expect run_command("{command} --store East") == refused(`there's no store called "East"`)
  })
}
