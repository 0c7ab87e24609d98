# Retail fiscal calendar

This program is for retail accountants whose fiscal years are made of whole weeks. It builds the
calendar, spreads amounts such as rent over its periods, finds a fair day from last year to compare
each day with, and reports a chain's like-for-like sales. It's a [Stet library](#the-library), with a
small command that drives it.

Three terms come up throughout:
- A year of 52 weeks is a day or two short of a calendar year. So about every five or six years, the
  fiscal year gets a **53rd week** to catch up. One of its periods is then a week longer.
- A **trading day** is a day on which the store is open. You say which weekdays, holidays and other
  dates it's closed on.
- A day's **partner** is the day from last year that it's compared with. A holiday's partner is the
  same holiday. An ordinary day normally gets its *usual partner*, which is the same weekday 52 weeks
  earlier, unless you ask for another alignment. A day that has no fair partner is left out.

## A first run
Build the command in this folder:

    stet build -o tmp/fiscal

You describe your calendar, holidays and closures in a [setup file](#the-setup-file). These examples
use [examples/nrf.json](examples/nrf.json). Its years end on the Saturday nearest the end of January,
and each quarter has periods of 4, 5 and 4 weeks. Its store is closed for Easter, Thanksgiving and
Christmas, and for a refit from August 1 to 7, 2024.

First, list a year's periods. Fiscal 2023 has a 53rd week, so its last period has five weeks:

```console
$ tmp/fiscal calendar examples/nrf.json 2023
year,period,first,last,weeks
2023,1,2023-01-29,2023-02-25,4
2023,2,2023-02-26,2023-04-01,5
2023,3,2023-04-02,2023-04-29,4
2023,4,2023-04-30,2023-05-27,4
2023,5,2023-05-28,2023-07-01,5
2023,6,2023-07-02,2023-07-29,4
2023,7,2023-07-30,2023-08-26,4
2023,8,2023-08-27,2023-09-30,5
2023,9,2023-10-01,2023-10-28,4
2023,10,2023-10-29,2023-11-25,4
2023,11,2023-11-26,2023-12-30,5
2023,12,2023-12-31,2024-02-03,5
```

Next, spread some amounts. Each covers a range of dates, and is shared among the periods by their
trading days:

```console
$ cat examples/amounts.csv
id,first,last,amount
insurance,2024-02-04,2024-05-04,10000.00
rebate,2024-02-01,2024-02-29,-500.00
refit,2024-08-01,2024-08-07,2100.00
$ tmp/fiscal spread examples/nrf.json examples/amounts.csv
id,year,period,first,last,days,basis,amount
insurance,2024,1,2024-02-04,2024-03-02,28,trading_days,3111.11
insurance,2024,2,2024-03-03,2024-04-06,34,trading_days,3777.78
insurance,2024,3,2024-04-07,2024-05-04,28,trading_days,3111.11
rebate,2023,12,2024-02-01,2024-02-03,3,trading_days,-51.72
rebate,2024,1,2024-02-04,2024-02-29,26,trading_days,-448.28
refit,2024,6,2024-08-01,2024-08-03,3,calendar_days,900.00
refit,2024,7,2024-08-04,2024-08-07,4,calendar_days,1200.00
```

Period 2 counts 34 of its 35 days, because the store is closed for Easter. The refit has no trading
day at all, so it's spread by calendar days.

Last, compare fiscal 2024 with the year before. Every trading day gets a row, so this shows just the
end of period 2:

```console
$ tmp/fiscal compare examples/nrf.json 2024 --period 2 | sed -n '1p; 27,$p'
date,period,week,holiday,last_year,match,reason
2024-03-28,2,8,,2023-03-30,weekday,
2024-03-29,2,8,Good Friday,2023-04-07,holiday,
2024-03-30,2,8,,2023-04-01,weekday,
2024-04-01,2,9,,2023-04-03,weekday,
2024-04-02,2,9,,2023-04-04,weekday,
2024-04-03,2,9,,2023-04-05,weekday,
2024-04-04,2,9,,2023-04-06,weekday,
2024-04-05,2,9,,2023-03-31,swap,
2024-04-06,2,9,,2023-04-08,weekday,
```

Good Friday's partner is last year's Good Friday, April 7. That would have been the partner of
Friday, April 5, which swaps it for the day that Good Friday left free. Easter, on March 31, has no
row, since the store is closed.

## How far you can trust it
The library's main rules are proved for every input. Every date is in exactly one fiscal week, period
and year. The pieces of an amount add up to it, and each is less than a cent from its share. No day
from last year is used twice, a holiday is only ever compared with the same holiday, and a closed
day is never compared. A sales report loses no sale, and counts none twice.

The rest is only tested. That includes how the command reads your files and prints its tables, that
the formulas for Easter give the churches' dates, and which piece gets an odd cent. Nothing can check
that your setup and sales are true. [The full account](#whats-proved-and-whats-tested) is at the end.

## The command
| Command | What it prints |
|-|-|
| `calendar SETUP YEAR` | the year's periods |
| `locate SETUP DATE...` | the fiscal year, period, week and day of the week of each date |
| `spread SETUP AMOUNTS [--store NAME]` | [each amount's pieces](#spreading) |
| `compare SETUP YEAR [--store NAME] [--period N] [--align ALIGNMENT]` | [each trading day's partner](#comparing) |
| `sales SETUP YEAR SALES [--by week\|period\|year] [--align ALIGNMENT]` | [a chain's like-for-like sales](#like-for-like-sales) |

Each prints CSV. The exit code is 1 for a mistake in the data, 2 for a wrong command line or a file
that can't be read, and 3 if the output couldn't be written.

### The setup file
[examples/nrf.json](examples/nrf.json) describes the 4-5-4 calendar and one store,
[examples/chain.json](examples/chain.json) the same with three stores, and
[examples/market.json](examples/market.json) a year of 13 periods. The first three fields are required.

| Field | Meaning |
|-|-|
| `year_end` | A `weekday`, a `month` from 1 to 12, and a `rule`: the `last` one in the month, or the one `nearest` its end |
| `named_for` | `start` calls February 2023 to January 2024 "2023", and `end` calls it "2024" |
| `pattern` | Weeks per period, repeated to fill 52: `[4, 4, 5]`, `[4]` for 13 periods, or the whole list |
| `extra_week_period` | The period that gets the 53rd week. It's the last, unless you say |
| `holidays` | Each has a `name`, an `on` rule, and optionally an `offset` in days and `"closed": true` |
| `closed_weekdays` | Such as `["sunday"]` |
| `closures` | Ranges, each with a `first` and a `last` date |
| `stores` | Each has a `name` of its own, and optionally `opened`, `closures` and `closed_weekdays` |
| `settling_days` | How long after `opened` a store is settled, from 0 to 3650. It's 0 unless you say, and only `sales` minds it |

A store is closed before its `opened` date. Its closures and closed weekdays add to the setup's own,
and holidays are shared. With `--store NAME`, `compare` and `spread` go by that store's trading days.
Without it they go by the setup's own.

A holiday's `rule` is `fixed` (with `month` and `day`), `weekday` (with `nth` from `first` to `fourth`
or `last`, `weekday` and `month`), `easter`, `orthodox_easter` or `listed` (with `dates`, and
optionally `through`).

A list's dates have to be in order and more than 183 days apart, and each has to be more than 385 days
(55 weeks) after the date two before it. So if you hold a sale twice a year, list each of the two as a
holiday of its own. A refusal gives the holiday's place in `holidays`, counting from 0.

A list that passes is taken to be one yearly holiday, which may move by months. Each date is compared
with the one before it, so a list of just 2024-12-30 and 2025-07-03 has July compared with December,
and nothing warns of that.

A list runs out. Its `through` is the last day for which the holiday's days are known. The offset
doesn't move it, and it can't be before the last listed date. A holiday that has ended says
`"through": "9999-12-31"`. Left out, it's the last listed date, plus the offset, plus 349 days, since
a yearly holiday can return in 50 weeks. An empty list with no `through` never runs out.

- `compare` refuses a fiscal year that ends after any holiday's `through`, also with `--period`. So
  does `sales`.
- `spread` refuses the whole file if an amount ends after the `through` of a holiday that's marked
  closed.
- The refusal names the first such holiday. Add its dates, or set `through`.
- `calendar` and `locate` don't mind.

There's no such check at a list's start. Before its first date a holiday doesn't take place, and
nothing warns of that, so list it back to the year before the first that you compare. In the same way, a
year that's left out of a list is a year in which the holiday didn't take place. Without Diwali 2024,
the ordinary 2025-10-30 is compared with that day.

### Spreading
The amounts file has the columns `id,first,last,amount` (see [how it's read](#how-a-csv-file-is-read)).
A range includes both of its dates. Each amount gets a row for every period that it touches.

An amount may be written as `1500`, `1.5`, `.5`, `+5` or `-5`. One with more than two digits after the
point, even zeros, or with an exponent is refused, since `1.500` may mean 1500.

If the store never opens in the range, every day counts, and the basis is `calendar_days`.

### How a CSV file is read
This goes for both the amounts file and the sales file.

Columns come in any order. Extra ones are ignored, whatever they're called and wherever they stand. A
file that has a needed column twice is refused, also if the names differ only by spaces around them.

Spaces and tabs around a cell are dropped, in the header too, and whether or not it's in quotes. Blank
rows are skipped, but a row of quoted spaces, such as `" "," "," "`, is refused. A quote inside an
unquoted cell, other text after a closing quote, or a quote that's never closed refuses the file too.

Two slips give a wrong figure with no warning, since the file can't show them:
- A last line needs no line ending, so a file that's cut inside its last amount is read as whole. If
  `1000.00` is cut to `10`, it's 10.00.
- An unquoted comma always ends a cell. Under the header `id,first,last,amount,note`, a row that ends
  with `1,500` and has no note books 1.00. Write amounts without commas.

### Comparing
Each day on which the store trades gets a row, such as these:

    date,period,week,holiday,last_year,match,reason
    2025-03-28,2,8,,2024-04-19,swap,
    2025-04-17,3,11,,2024-04-18,weekday,
    2025-04-18,3,11,Good Friday,2024-03-29,holiday,
    2025-07-31,6,26,,,none,closed_last_year

`--align` says which day is a day's usual partner:

| Alignment | The usual partner is |
|-|-|
| `restated`, the default | the same weekday, 364 days earlier |
| `same-week` | the same weekday of the week with the same number, so 371 days earlier after a 53-week year |
| `same-date` | the same date a year earlier, or that month's last day if it has no such date. It suits a store that follows paydays |

| Match | The day from last year is |
|-|-|
| `holiday` | the same holiday |
| `weekday` | the usual partner |
| `date` | the usual partner, with `same-date` |
| `swap` | the day that a holiday left free when it took this day's usual partner. It may be another weekday, and is at most 28 days from the usual partner, however many holidays lead there |
| `none` | missing. The reason is `closed_last_year`, `extra_week`, `no_date_last_year`, `no_holiday_last_year` (also if that day counted as another holiday), or `holiday_last_year` if the usual partner was a holiday that left no day free within 28 days, whether or not the store traded on a day further off |

An ordinary day whose usual partner isn't in the last fiscal year has no partner. Its reason is
`extra_week` in week 53, and otherwise `no_date_last_year`, as for the first day or two of most years
with `same-date`.

With `same-date`, February 28 and 29 have the same usual partner, but no day is used twice. If two
days want one partner, a `date` match goes before a swap, and otherwise the earlier day goes first. So
the 29th has `no_date_last_year` if the 28th took that day, and a swap that loses has
`holiday_last_year`.

### Like-for-like sales
`sales` reads a file with the columns `store,date,amount`, such as
[examples/sales.csv](examples/sales.csv), whose amounts are written as for `spread`. It's
[read the same way](#how-a-csv-file-is-read), with the same limits. Its rows come in any order, from
any years, and those for the same store and date add up. A day with no row is unknown, while one with
0.00 is known.

Each period (or week, or the year) has a row for each store with a known day in it, in the setup's
order, and then one for the whole chain:

```console
$ tmp/fiscal sales examples/chain.json 2025 examples/sales.csv
period,store,sales,closed,new_store,no_partner,unknown_last_year,like_for_like,last_year,growth
1,North,170.00,0.00,0.00,0.00,60.00,110.00,100.00,10.00
1,South,387.00,7.00,0.00,50.00,0.00,330.00,400.00,-17.50
1,,557.00,7.00,0.00,50.00,60.00,440.00,500.00,-12.00
```

A store's days have the partners that `compare --store` gives with the same alignment. Every sale of
the fiscal year counts in `sales`, and in the first of these that fits:

| Column | When |
|-|-|
| `closed` | The store doesn't trade that day |
| `new_store` | It wasn't yet settled on the day's partner or, if there's none, on its usual partner, whichever fiscal year that's in |
| `no_partner` | The day has no partner |
| `unknown_last_year` | The store has no row for the partner |
| `like_for_like` | All the rest. Only then do the partner's sales count in `last_year`, in the same row |

So a report in midyear compares just the days so far. `growth` is `like_for_like` less `last_year`, as
a percentage of `last_year`, with halves rounded away from zero. It's empty if `last_year` is zero or
less.

Nothing is printed if any row is bad or names a store that isn't in the setup, if `compare` refuses
the year, or if a sum is too large to give exactly.

## The library
Add it to a project with `stet add PATH/TO/THIS/FOLDER shop/fiscal`. [fiscal.stet](fiscal.stet) lists
what it offers, and [examples/demo.stet](examples/demo.stet) is a longer example. `spread` and
`compare` fail with a `RanOut` if a holiday's list has run out. `compare` and `sales_report` take an
`Alignment`, which is `:restated`, `:same_week` or `:same_date`, and each compared day has its
`usual_partner`.

A `Chain` lists its stores, and `chain.schedule_of(store)` is the schedule to give those two.
`sales_report` returns a `Section` for every week or period, whose figures are none where no day is
known. It can also fail with `NoSuchStore` or `TooLarge`.

```stet
import shop/fiscal { Calendar, Holiday, Rules, Schedule, YearEnd }

fn main() {
  calendar = Calendar.new(Rules {
    year_end: YearEnd { rule: :nearest, weekday: :saturday, month: 1 },
    named_for: :start,
    pattern: [4, 5, 4],
  })

  store = Schedule { holidays: [Holiday { name: "Easter", on: :easter, closed: true }] }
  for piece in fiscal.spread(12_000, calendar.year(2025).dates, calendar, store).pieces {
    Console.print("period {piece.part.period}: {piece.amount}")
  }
}
```

## What's proved, and what's tested
These are proved of the library's public calls, for every input. The command runs the same code, but
how it reads your files and prints its tables is only tested.

The proofs take your setup and sales as true. If a holiday took place on a day that its list leaves
out, that day counts as an ordinary one. A sale that's given twice counts as two sales.

The calendar:
- It follows the rules that you gave. A year has 52 or 53 weeks, ends on the day that your year-end
  rule names, and is called what `named_for` says. Its periods follow your pattern, and the extra
  week goes to the period that you chose.
- Every date is in exactly one fiscal year, period and week, and `locate` finds them.
- Rules are refused only if the pattern doesn't fill 52 weeks, or the extra week's period doesn't
  exist. A year is refused only if its name, or a date that it needs, is outside 0 to 9999.
- Weekdays and month ends are the standard calendar's. The month ends just outside the years 0 to
  9999, which the first and last fiscal years use, follow its 400-year cycle.

Trading days:
- The store trades on every day but those in a closure, on a closed weekday or on a holiday that's
  marked closed. A day counts as the first listed holiday that falls on it.
- Each store of a chain has the chain's holidays. It trades whenever the chain does, except before it
  opened, in its own closures and on its own closed weekdays.
- A holiday falls on just the dates that its rule and offset give. For the two Easters, that means
  the dates from the program's own formulas (see below).
- No holiday's list has three dates within 55 weeks, since that's checked whenever one is made.

Spreading:
- An amount is refused if, and only if, it ends after the `through` of a holiday that's marked closed.
- The pieces add up to the amount exactly. Each period that its dates touch gets one piece, and they
  cover those dates with no gap or overlap.
- Each piece is less than a cent from its share by trading days, or by calendar days if the dates
  have no trading day. A piece with no days is 0.00, and none has the opposite sign to the amount.

Comparing:
- A year is refused if, and only if, it ends after a holiday's `through`, or it or the 546 days before
  it go outside the years 0 to 9999.
- A comparison has every date of the fiscal year, in order, each with the holiday that it counts as
  and its usual partner.
- No day is a partner twice in one comparison, and the store traded on both days of every pair.
- A holiday's partner is the last time that it took place. That has to be in the last fiscal year and
  within 546 days, or else 50 to 55 weeks earlier, which can be in the same fiscal year. Both days
  have to count as that holiday.
- An ordinary day's partner is an ordinary day of the last fiscal year. It's the usual partner or, if
  that was a holiday, a swap within 28 days of it.
- A holiday or an ordinary day that has such a partner always gets it, if the store traded on both
  days. The one exception is when two days want one partner, with `same-date`. Then a `date` match
  goes before a swap, and otherwise the earlier day goes first.
- A `date` match is in the same month of the calendar year before.
- A day with no partner has the reason given under [Comparing](#comparing). Apart from February 29,
  no day has `no_date_last_year` if its usual partner is in the last fiscal year.

A spread or a comparison that you're given stays right, whatever a listed holiday does after its
`through`.

Like-for-like sales:
- A report is refused if, and only if, a sale's store isn't in the chain, `compare` refuses the year,
  or one of the report's own sums is too large.
- It has each week or period in order, or the whole year. A store has figures wherever one of its
  days is known, and nowhere else. The chain has them wherever a store does.
- Each column is what the rules above give, by the partners that `compare` gives that store with the
  same alignment.
- No sale of the fiscal year is lost or counted twice. A row's `sales` is all that its store, or the
  chain, sold on its dates, and the five columns from `closed` to `like_for_like` add up to that.
- In every column but `growth`, stores add up to the chain, and weeks to their period and year.
- A store's `like_for_like` and `last_year` are the two sides of the same pairs of days. Those are
  all of its pairs for which it was open, settled and known on both days.
- Growth is to the nearest hundredth of a percent, with halves away from zero. It's left out if, and
  only if, `last_year` is zero or less.

`Calendar.new`, `locate`, `year`, `spread`, `compare` and `sales_report` always end, and never panic,
so long as memory lasts.

The proofs go by definitions that are worth reading: [calendar_rules.stet](src/calendar_rules.stet),
[comparison_rules.stet](src/comparison_rules.stet), [sales_rules.stet](src/sales_rules.stet), and the
spec functions in [holidays.stet](src/holidays.stet), [running_out.stet](src/running_out.stet),
[schedule.stet](src/schedule.stet), [stores.stet](src/stores.stet),
[spreading.stet](src/spreading.stet), [sales_proofs.stet](src/sales_proofs.stet),
[sales_by_week_proofs.stet](src/sales_by_week_proofs.stet) and
[running_out_proofs.stet](src/running_out_proofs.stet). They take the standard library's dates and
decimals as right.

Only tested:
- That the formulas for Easter and Orthodox Easter give the churches' dates. Each is compared with
  another formula for every year. All that's proved is that it's a Sunday, from March 22 to April 25
  for Easter, and from March to July for Orthodox Easter.
- Which piece gets an odd cent, and so that a refund mirrors its charge.
- What a refusal says, and how growth is printed.
- All that the command adds: reading the files, and so that an amount is booked as it's written and
  that spaces and extra columns change nothing, `--period`, `--store`, `--align`, `--by`, printing the
  tables and the exit codes.

Checked at run time, when the value is made: that a span doesn't end before it starts, that holidays
have different names that aren't blank, and so do stores, that listed dates are in order and more than
183 days apart, with no three within 55 weeks, that `through` isn't before the last of them, and the
ranges of numbers. The command refuses a file that breaks one of these. Code that builds such a value
panics.
