import ./calendar_rules { Rules }
import ./holiday_lists { Listed }
import ./holidays { Holiday }
import ./samples { AnyCalendar, AnySchedule, closed, date, ended_holiday, fixed_holiday, nrf, span }
import ./slow_models { falls_on, holiday_on, trades_on, usual_partner }
import ./year_end { YearEnd }

fn outcome_on(
  text: Str,
  schedule: Schedule,
  calendar: Calendar = nrf(),
  alignment: Alignment = :restated,
) -> Text {
  today = date(text)
  compared = compare(calendar.locate(today).year, calendar, schedule, alignment)
  match (compared.first_where(day => day.date == today) else panic("it's in its year")).outcome {
    :paired(how, partner) => "{how} {partner}"
    :left_out(reason) => "{reason}"
  }
}

fn store_outcome(text: Str) -> Text {
  outcome_on(text, Schedule {
    holidays: [
      Holiday { name: "Easter", on: :easter },
      fixed_holiday("Independence Day", 7, 4),
      fixed_holiday("Christmas Eve", 12, 24),
      closed(fixed_holiday("Christmas", 12, 25)),
    ],
    closures: [span("2024-08-01", "2024-08-07")],
  })
}

test store_outcome {
  "2025-02-02" => "weekday 2024-02-04"
  "2025-04-20" => "holiday 2024-03-31"
  "2025-03-30" => "swap 2024-04-21"
  "2025-07-04" => "holiday 2024-07-04"
  "2025-07-03" => "swap 2024-07-05"
  "2025-12-23" => "swap 2024-12-26"
  "2025-12-24" => "holiday 2024-12-24"
  "2025-12-25" => "closed"
  "2024-08-01" => "closed"
  "2025-07-31" => "closed_last_year"
  "2024-01-27" => "weekday 2023-01-28"
  "2024-01-28" => "extra_week"
}

test "after a 53-week year, week 1 meets week 2 or week 1" {
  expect outcome_on("2024-02-04", Schedule {}) == "weekday 2023-02-05"
  expect outcome_on("2024-02-04", Schedule {}, alignment: :same_week) == "weekday 2023-01-29"
}

test "a holiday at the year end meets last year's, whichever fiscal year that was in" {
  year_end = YearEnd { rule: :nearest, weekday: :saturday, month: 12 }
  calendar = Calendar.new(Rules { year_end, named_for: :end, pattern: [13] })
  schedule = Schedule { holidays: [fixed_holiday("New Year", 1, 1)] }

  // Fiscal 2020 has two New Year's Days, and fiscal 2022 has none.
  expect outcome_on("2020-01-01", schedule, calendar) == "holiday 2019-01-01"
  expect outcome_on("2021-01-01", schedule, calendar) == "holiday 2020-01-01"
  expect outcome_on("2023-01-01", schedule, calendar) == "holiday 2022-01-01"
}

test "in a year with two Easters, the second meets the first" {
  year_end = YearEnd { rule: :last, weekday: :sunday, month: 3 }
  calendar = Calendar.new(Rules { year_end, named_for: :end, pattern: [13] })
  schedule = Schedule { holidays: [Holiday { name: "Easter", on: :easter }] }
  expect calendar.year(2024).dates == span("2023-03-27", "2024-03-31")
  expect outcome_on("2024-03-31", schedule, calendar) == "holiday 2023-04-09"
}

// A holiday that takes place just twice.
fn held_on(name: holidays.Name, earlier: Str, later: Str) -> Holiday {
  ended_holiday(name, [date(earlier), date(later)])
}

// The outcome on the second of a listed holiday's two dates.
fn listed_outcome(earlier: Str, later: Str) -> Text {
  outcome_on(later, Schedule { holidays: [held_on("Fair", earlier, later)] })
}

// Fiscal 2023 starts on 2023-01-29, and fiscal 2024 on 2024-02-04.
test listed_outcome {
  // These aren't last year's: one is from this spring, and one from the year before last.
  "2024-03-01", "2024-09-02" => "no_holiday_last_year"
  "2022-09-01", "2024-02-15" => "no_holiday_last_year"

  // A holiday may move a long way, if it was in the last fiscal year.
  "2023-01-29", "2024-06-01" => "holiday 2023-01-29"
  "2024-02-03", "2024-09-02" => "holiday 2024-02-03"

  // Fiscal 2023 had no Lunar New Year, and fiscal 2024 had two.
  "2023-01-22", "2024-02-10" => "holiday 2023-01-22"
  "2024-02-10", "2025-01-29" => "holiday 2024-02-10"

  // Outside the last fiscal year, it has to be 50 to 55 weeks ago.
  "2024-02-04", "2025-01-18" => "no_holiday_last_year"
  "2024-02-04", "2025-01-19" => "holiday 2024-02-04"
  "2023-01-28", "2024-02-17" => "holiday 2023-01-28"
  "2023-01-28", "2024-02-18" => "no_holiday_last_year"
}

// The outcome of the day whose usual partner is 2023-06-10, when that day's holiday moves to
// `moved`.
fn swap_outcome(moved: Str, alignment: Alignment) -> Text {
  schedule = Schedule { holidays: [held_on("Sale", "2023-06-10", moved)] }
  expect outcome_on(moved, schedule, alignment: alignment) == "holiday 2023-06-10"
  today = if alignment == :restated { "2024-06-08" } else { "2024-06-15" }
  outcome_on(today, schedule, alignment: alignment)
}

test swap_outcome {
  "2024-07-06", :restated  => "swap 2023-07-08"
  "2024-07-07", :restated  => "holiday_last_year"
  "2024-05-11", :restated  => "swap 2023-05-13"
  "2024-05-10", :restated  => "holiday_last_year"
  "2024-07-13", :same_week => "swap 2023-07-08"
  "2024-07-14", :same_week => "holiday_last_year"
  "2024-05-18", :same_week => "swap 2023-05-13"
  "2024-05-17", :same_week => "holiday_last_year"
}

test "only the day that a swap ends on has to be near" {
  there_and_back = [
    held_on("A", "2023-06-10", "2024-09-07"),
    held_on("B", "2023-09-09", "2024-06-15"),
  ]
  expect outcome_on("2024-06-08", Schedule { holidays: there_and_back }) == "swap 2023-06-17"

  three_weeks_each = [
    held_on("A", "2023-06-10", "2024-06-29"),
    held_on("B", "2023-07-01", "2024-07-20"),
  ]
  expect outcome_on("2024-06-08", Schedule { holidays: three_weeks_each }) == "holiday_last_year"
}

test "two holidays that shared a day last year don't both get it" {
  schedule = Schedule {
    holidays: [Holiday { name: "Easter", on: :easter }, fixed_holiday("April Fools", 4, 1)],
  }

  expect outcome_on("2019-04-21", schedule) == "holiday 2018-04-01"
  expect outcome_on("2019-04-01", schedule) == "no_holiday_last_year"
}

test "a holiday that was hidden last time doesn't get the time before that" {
  // The second fair is on Orthodox Easter, and the first is within 546 days of the third.
  dates: List<Date> = [date("2023-10-05"), date("2024-05-05"), date("2024-11-07")]
  easter = Holiday { name: "Easter", on: :orthodox_easter }
  fair = Holiday { name: "Fair", on: :listed(Listed { dates }) }
  expect outcome_on("2024-11-07", Schedule { holidays: [easter, fair] }) == "no_holiday_last_year"
  expect outcome_on("2024-10-03", Schedule { holidays: [easter, fair] }) == "holiday_last_year"
  expect outcome_on("2024-05-05", Schedule { holidays: [fair, easter] }) == "holiday 2023-10-05"
  expect outcome_on("2024-11-07", Schedule { holidays: [fair, easter] }) == "no_holiday_last_year"
}

fn by_date(text: Str, take holidays: List<Holiday> = [], take closures: List<Span> = []) -> Text {
  outcome_on(text, Schedule { holidays, closures }, alignment: :same_date)
}

test "February 28 keeps its date, and the 29th only gets it if the 28th has no use for it" {
  expect by_date("2024-02-28") == "date 2023-02-28"
  expect by_date("2024-02-29") == "no_date_last_year"
  expect by_date("2024-03-01") == "date 2023-03-01"
  expect by_date("2025-02-28") == "date 2024-02-28"

  expect by_date("2024-02-29", closures: [span("2024-02-28", "2024-02-28")]) == "date 2023-02-28"
  expect by_date("2024-02-29", closures: [span("2023-02-28", "2023-02-28")]) == "closed_last_year"
  expect by_date("2024-02-29", [fixed_holiday("Fair", 2, 28)]) == "holiday_last_year"
}

test "a leap day that starts its fiscal year gets February 28, and one that ends it doesn't" {
  (weekday, outcome) = each((days.Weekday.wednesday, "date 2023-02-28"), (:thursday, "extra_week"))
  year_end = YearEnd { rule: :last, weekday, month: 2 }
  calendar = Calendar.new(Rules { year_end, named_for: :end, pattern: [13] })
  expect outcome_on("2024-02-29", Schedule {}, calendar, :same_date) == outcome
}

test "a holiday that moves to February 28 leaves its date to the 29th, and not to a swap" {
  moved = [held_on("Sale", "2023-02-22", "2024-02-28")]
  expect by_date("2024-02-29", moved) == "date 2023-02-28"
  expect by_date("2024-02-22", moved) == "holiday_last_year"
  expect by_date("2024-02-22", moved, [span("2024-02-29", "2024-02-29")]) == "swap 2023-02-28"
}

// A slow model of `same_date`, from "Comparing" in README.md and NOTES.md. It hands out last year's
// days to the ordinary trading days one at a time, and leaves the swaps until last.
fn model_by_date(year: Int, calendar: Calendar, schedule: Schedule) -> Map<Date, Outcome<Date>> {
  (this_year, last_year) = (calendar.year(year).dates, calendar.year(year - 1).dates)
  ordinary = this_year.first.through(this_year.last)
    .filter(day => trades_on(schedule, day) and holiday_on(schedule, day) is none)

  var outcomes = Map<Date, Outcome<Date>>(), used = Set<Date>()
  for is_swap in [false, true] {
    for day in ordinary {
      usual = usual_partner(day, calendar, :same_date)
      if is_swap != (holiday_on(schedule, usual) is not none) { continue }

      missing: matching.Reason = if is_swap { :holiday_last_year } else { :no_date_last_year }
      free = model_free_day(usual, year, calendar, schedule)
      outcomes[day] = match free {
        _ if not last_year.has(usual) =>
          :left_out(if calendar.locate(day).week == 53 { :extra_week } else { :no_date_last_year })
        none => :left_out(missing)
        some(partner) if time.days_between(usual, partner).abs() > 28 => :left_out(missing)
        some(partner) if not trades_on(schedule, partner) => :left_out(:closed_last_year)
        some(partner) if used.has(partner) => :left_out(missing)
        some(partner) => :paired(if is_swap { :swap } else { :date }, partner)
      }

      if outcomes[day] is :paired(_, partner) { used.add(partner) }
    }
  }

  outcomes
}

// Follows holidays from a day of last year to an ordinary one. Each takes place just twice.
fn model_free_day(usual: Date, year: Int, calendar: Calendar, schedule: Schedule) -> Date? {
  var day = usual, seen = Set<Date>()
  while calendar.locate(day).year == year - 1 and seen.add(day) {
    holiday = schedule.holidays.first_where(one => falls_on(one, day)) else return day
    :listed(listed) = holiday.on else panic("these holidays are all listed")
    moved = listed.dates[1]
    if day == moved or calendar.locate(moved).year != year { return none }
    if holiday_on(schedule, moved) != holiday.name { return none }
    day = usual_partner(moved, calendar, :same_date)
  }

  none
}

// One of the days from February 26 on, which are few so that holidays often share or trade them.
type LeapWeekDay = Int where 0 <= it <= 5

fn leap_week_date(year: Int, day: LeapWeekDay) -> Date {
  date("{year}-02-26").plus_days(day) else panic("in range")
}

test "around a leap day, dates and swaps agree with handing out one day at a time" (
  weekday: days.Weekday,
  rule: year_end.Rule,
  ends_in_february: Bool,
  moves: [(LeapWeekDay, LeapWeekDay)?; 3],
  closures: [LeapWeekDay?; 2],
) {
  year = each(2024, 2025)
  year_end = YearEnd { rule, weekday, month: if ends_in_february { 2 } else { 12 } }
  calendar = Calendar.new(Rules { year_end, named_for: :end, pattern: [13] })

  var holidays = List<Holiday>(), closed_days = List<Span>()
  for i, move in moves {
    (from, to) = move else continue
    holidays.push(ended_holiday("Sale {i}", [
      leap_week_date(year - 1, from),
      leap_week_date(year, to),
    ]))
  }

  for i, closure in closures {
    day = leap_week_date(year - i, closure else continue)
    closed_days.push(Span { first: day, last: day })
  }

  schedule = Schedule { holidays, closures: closed_days }
  ordinary = compare(year, calendar, schedule, :same_date)
    .filter(day => day.holiday is none and day.outcome != :left_out(:closed))
  expect Map.of(ordinary, day => (day.date, day.outcome)) == model_by_date(year, calendar, schedule)
}

test "a year whose past is before the year 0 is refused" {
  expect compare(1, nrf(), Schedule {}) fails :year_out_of_range(1)
  expect compare(each(2, 9998), nrf(), Schedule {}, each(Alignment.all)) succeeds
}

type RecentYear = Int where 2017 <= it <= 2026

test "a comparison has every date, with its holiday and its usual partner" (
  any_calendar: AnyCalendar,
  any_schedule: AnySchedule,
  year: RecentYear,
  alignment: Alignment,
) {
  (calendar, schedule) = (any_calendar.build(), any_schedule.build())
  this_year = calendar.year(year).dates
  compared = compare(year, calendar, schedule, alignment)
  expect compared.map(day => day.date) == this_year.first.through(this_year.last)
  for day in compared {
    expect day.holiday == holiday_on(schedule, day.date)
    expect day.usual_partner == usual_partner(day.date, calendar, alignment)
  }
}

// How many days ago last year's holiday may have been. Those of an AnySchedule return in 350 to 385
// days, but for the leap day, which takes years. The margin keeps these tests from sharing the
// code's limits, and is too narrow to let in the time before.
const fewest_days_ago = 330
const most_days_ago = 400

test "every pair is fair" (
  any_calendar: AnyCalendar,
  any_schedule: AnySchedule,
  year: RecentYear,
  alignment: Alignment,
) {
  (calendar, schedule) = (any_calendar.build(), any_schedule.build())
  last_year = calendar.year(year - 1).dates
  var used = Set<Date>()
  for day in compare(year, calendar, schedule, alignment) {
    :paired(how, partner) = day.outcome else continue
    expect not used.has(partner)
    used.add(partner)

    holiday = holiday_on(schedule, day.date)
    expect trades_on(schedule, day.date) and trades_on(schedule, partner)
    expect holiday_on(schedule, partner) == holiday
    expect (how == :holiday) == (holiday is not none)
    expect how == :holiday or last_year.first <= partner <= last_year.last

    usual = usual_partner(day.date, calendar, alignment)
    expect match how {
      :holiday => fewest_days_ago <= time.days_between(partner, day.date) <= most_days_ago
      :weekday => partner.weekday() == day.date.weekday()
      :date => (partner.year, partner.month) == (day.date.year - 1, day.date.month)
      :swap => time.days_between(usual, partner).abs() <= 28
    }
  }
}

// A slow model of the partner that a day has a right to, with no swap. It's last year's holiday, or
// an ordinary day's usual partner if that's ordinary too. The store has to trade on both days.
fn fair_partner(day: Date, calendar: Calendar, schedule: Schedule, alignment: Alignment) -> Date? {
  if not trades_on(schedule, day) { return none }
  holiday = holiday_on(schedule, day)
  partner = if holiday is none {
    usual = usual_partner(day, calendar, alignment)
    if calendar.locate(usual).year != calendar.locate(day).year - 1 { return none }
    usual
  } else {
    a_year_ago = days_before(day, most_days_ago).through(days_before(day, fewest_days_ago))
    try a_year_ago.first_where(earlier => holiday_on(schedule, earlier) == holiday)
  }

  is_fair = trades_on(schedule, partner) and holiday_on(schedule, partner) == holiday
  if is_fair { partner } else { none }
}

fn days_before(day: Date, count: Int) -> Date { day.plus_days(-count) else panic("in range") }

// If two days have a right to one partner, as February 28 and 29 can, the earlier gets it.
test "no fair pair is missed" (
  any_calendar: AnyCalendar,
  any_schedule: AnySchedule,
  year: RecentYear,
  alignment: Alignment,
) {
  (calendar, schedule) = (any_calendar.build(), any_schedule.build())
  usual_match: matching.Match = if alignment == :same_date { :date } else { :weekday }
  var taken = Set<Date>()
  for day in compare(year, calendar, schedule, alignment) {
    partner = fair_partner(day.date, calendar, schedule, alignment) else continue
    how = if holiday_on(schedule, day.date) is none { usual_match } else { :holiday }
    expect day.outcome
      == if taken.has(partner) { :left_out(:no_date_last_year) } else { :paired(how, partner) }
    taken.add(partner)
  }
}
