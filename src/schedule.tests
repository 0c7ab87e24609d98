import ./samples { AnySchedule, NearSpan, closed, fixed_holiday, span }
import ./slow_models { falls_on, trades_on }

test "weekdays, closures and holidays each shut the store" {
  schedule = Schedule {
    holidays: [fixed_holiday("Eve", 12, 24), closed(fixed_holiday("Christmas", 12, 25))],
    closed_weekdays: [:sunday],
    closures: [span("2024-12-27", "2025-03-01"), span("2024-12-27", "2024-12-27")],
  }

  found = schedule.days(span("2024-12-22", "2024-12-28"))
  expect found.map(day => day.is_open) == [false, true, true, false, true, false, false]
  expect found.map(day => day.holiday) == [none, none, 0, 1, none, none, none]
}

test "a day with two holidays counts as the first, and either can close it" {
  schedule = Schedule {
    holidays: [fixed_holiday("April Fools", 4, 1), closed(Holiday { name: "Easter", on: :easter })],
  }

  expect schedule.days(span("2018-04-01", "2018-04-01"))
    == [StoreDay { is_open: false, holiday: 0 }]
}

test "two holidays can't share a name" {
  expect Holidays.of([fixed_holiday("Sale", 1, 2), fixed_holiday("Sale", 7, 2)]) is none
}

test "a span's days agree with asking about each date" (sample: AnySchedule, near: NearSpan) {
  schedule = sample.build()
  dates = near.build()
  expect schedule.days(dates) == dates.first.through(dates.last).map(day => StoreDay {
    is_open: trades_on(schedule, day),
    holiday: schedule.holidays.find_where(holiday => falls_on(holiday, day)),
  })
}
