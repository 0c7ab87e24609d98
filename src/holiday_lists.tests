import json
import ./holidays { Rule }
import ./samples { date }

test "listed dates have to be more than half a year apart" {
  expect are_half_a_year_apart([date("2020-10-13"), date("2021-06-21")])
  expect not are_half_a_year_apart([date("2024-01-01"), date("2024-07-02")])
  expect not are_half_a_year_apart([date("2025-01-01"), date("2024-01-01")])
}

// Gaps near half a year come up often, so that two of them make about 55 weeks.
type Gap = about_half_a_year(HalfYear) | other(OtherGap)
type HalfYear = Int where 180 <= it <= 205
type OtherGap = Int where -10 <= it <= 550

test "a list is accepted unless it has two dates in half a year, or three in 55 weeks" (
  gaps: List<Gap>,
) {
  var numbers: List<Int> = [0]
  for i, gap in gaps.first_items(5) {
    numbers.push(
      numbers[i] + match gap {
        :about_half_a_year(length) => length
        :other(length) => length
      }
    )
  }

  is_yearly = numbers.is_sorted()
    and numbers.all(start => numbers.count(day => start <= day <= start + 183) < 2)
    and numbers.all(start => numbers.count(day => start <= day <= start + 7 * 55) < 3)
  dates = numbers.map(day => "\"{Date.from_day_number(day)}\"").join(",")
  source = `{"rule": "listed", "dates": [` + dates + "]}"
  if is_yearly {
    expect json.decode<Rule>(source) succeeds
  } else {
    expect json.decode<Rule>(source) fails _
  }
}
