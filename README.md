# Retail fiscal calendar

A Stet library, with a small command, for fiscal years that are made of whole weeks. It builds the
calendar with its occasional 53rd week, spreads amounts over periods by trading days, and pairs each
trading day with a fair day from last year.

## The command

    stet build -o tmp/fiscal

    tmp/fiscal calendar examples/nrf.json 2023
    tmp/fiscal locate examples/nrf.json 2024-02-03 2024-02-04
    tmp/fiscal spread examples/nrf.json examples/amounts.csv
    tmp/fiscal compare examples/nrf.json 2025 --period 3
    tmp/fiscal compare examples/nrf.json 2024 --align same-week

Each prints CSV. The exit code is 1 for a mistake in the data, 2 for a wrong command line or a file
that can't be read, and 3 if the output couldn't be written.

### The setup file
[examples/nrf.json](examples/nrf.json) describes the 4-5-4 calendar and one store. The first three
fields are required.

| Field | Meaning |
|-|-|
| `year_end` | A `weekday`, a `month` from 1 to 12, and a `rule`: the `last` one in the month, or the one `nearest` its end |
| `named_for` | `start` calls February 2023 to January 2024 "2023", and `end` calls it "2024" |
| `pattern` | Weeks per period, repeated to fill 52: `[4, 4, 5]`, `[4]` for 13 periods, or the whole list |
| `extra_week_period` | The period that gets the 53rd week. It's the last, unless you say |
| `holidays` | Each has a `name`, an `on` rule, and optionally an `offset` in days and `"closed": true` |
| `closed_weekdays` | Such as `["sunday"]` |
| `closures` | Ranges, each with a `first` and a `last` date |

A holiday's `rule` is `fixed` (with `month` and `day`), `weekday` (with `nth` from `first` to `fourth`
or `last`, `weekday` and `month`), `easter`, `orthodox_easter` or `listed` (with `dates`).

### Spreading
The amounts file has the columns `id,first,last,amount`. A range includes both of its dates. Each
amount gets a row for every period that it touches:

    id,year,period,first,last,days,basis,amount
    insurance,2024,1,2024-02-04,2024-03-02,28,trading_days,3111.11
    insurance,2024,2,2024-03-03,2024-04-06,34,trading_days,3777.78
    insurance,2024,3,2024-04-07,2024-05-04,28,trading_days,3111.11

If the store never opens in the range, every day counts, and the basis is `calendar_days`.

### Comparing
Each day on which the store trades gets a row, such as these:

    date,period,week,holiday,last_year,match,reason
    2025-03-28,2,8,,2024-04-19,swap,
    2025-04-17,3,11,,2024-04-18,weekday,
    2025-04-18,3,11,Good Friday,2024-03-29,holiday,
    2025-07-31,6,26,,,none,closed_last_year

| Match | The day from last year is |
|-|-|
| `holiday` | the same holiday |
| `weekday` | the same weekday, 364 days earlier, or with `--align same-week` in the week with the same number |
| `swap` | the day that a holiday left free when it took this day's usual partner |
| `none` | missing. The reason is `closed_last_year`, `extra_week`, `no_holiday_last_year`, or `holiday_last_year` if the usual partner was a holiday that left no day free |

## The library
Add it to a project with `stet add PATH/TO/THIS/FOLDER shop/fiscal`. [fiscal.stet](fiscal.stet) lists
what it offers, and [examples/demo.stet](examples/demo.stet) is a longer example.

```stet
import shop/fiscal { Calendar, Holiday, Rules, Schedule, YearEnd }

fn main() {
  calendar = Calendar.new(Rules {
    year_end: YearEnd { rule: :nearest, weekday: :saturday, month: 1 },
    named_for: :start,
    pattern: [4, 5, 4],
  })

  store = Schedule { holidays: [Holiday { name: "Easter", on: :easter, closed: true }] }
  for piece in fiscal.spread(12_000, calendar.year(2025).dates, calendar, store).pieces {
    Console.print("period {piece.part.period}: {piece.amount}")
  }
}
```

## What's proved, and what's tested
Proved, for every call that returns:
- Every date is in exactly one fiscal year, period and week. A year has 52 or 53 weeks, and ends on
  the weekday and at the distance from the month's end that its rule gives.
- A spread amount's pieces add up to it exactly. They cover its dates with no gap or overlap, and
  each lies in the period that it names and is less than a cent from its share by days.
- A day in a closure, on a closed weekday or on a closed holiday isn't a trading day.
- No day from last year is used twice in a comparison, and no pair has a day in a closure or on a
  closed weekday.
- Given each day's holiday and whether it's a trading day, the matching pairs only trading days. It
  pairs a holiday only with the same holiday, and with last year's whenever the store traded on both.
  An ordinary day gets its usual partner whenever both are ordinary trading days. Handing it the
  right days, and turning its answers into dates, is only tested.

Only tested:
- Weekdays, the dates of month ends and holidays, which holiday a day counts as, and that a holiday
  closes the store only if it's marked so.
- That periods follow the pattern, which one gets the extra week, what a year is called, and which
  weeks each alignment matches.
- Which piece gets an odd cent, and that a swap is found when there is one.
- Reading the files, printing the tables, and that valid input causes no panic.
