import time { Date }
import ./slow_models { butchers_easter, meeus_orthodox_easter }

test "Easter agrees with another formula in every year" {
  for year in 0..=9999 {
    expect Date.from_day_number(easter(year)) == butchers_easter(year)
  }
}

test "Orthodox Easter agrees with another formula in every year" {
  for year in 0..=9999 {
    expect Date.from_day_number(orthodox_easter(year)) == meeus_orthodox_easter(year)
  }
}

// A comparison relies on this, when Easter crosses the year end.
test "each Easter is 50 to 55 weeks after the one before" {
  for year in 1..=9999 {
    expect 7 * 50 <= easter(year) - easter(year - 1) <= 7 * 55
    expect 7 * 50 <= orthodox_easter(year) - orthodox_easter(year - 1) <= 7 * 55
  }
}
