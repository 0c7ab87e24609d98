import ./samples { AnyCalendar, AnySchedule, NearSpan, nrf, span }
import ./slow_models { trades_on }

fn amounts(amount: Money, dates: Span, schedule: Schedule = Schedule {}) -> List<Money> {
  spread(amount, dates, nrf(), schedule).pieces.map(piece => piece.amount)
}

fn first_quarter() -> Span { span("2024-02-04", "2024-05-04") }

test "a quarter is spread 4, 5, 4, and a refund undoes it" {
  expect amounts(1300, first_quarter()) == [400, 500, 400]
  expect amounts(100, first_quarter()) == [30.77, 38.46, 30.77]
  expect amounts(-100, first_quarter()) == [-30.77, -38.46, -30.77]
}

test "an odd cent goes to the earlier of two equal periods" {
  expect amounts(0.01, span("2024-02-03", "2024-02-04")) == [0.01, 0]
}

test "odd cents go to the pieces that lost the most, and a refund mirrors its charge" (
  any_calendar: AnyCalendar,
  any_schedule: AnySchedule,
  near: NearSpan,
  charge: u32,
) {
  (calendar, schedule, dates) = (any_calendar.build(), any_schedule.build(), near.build())
  cents = Int(charge)
  pieces = spread(Money.units(cents), dates, calendar, schedule).pieces
  all_days = pieces.sum(piece => piece.days)

  var expected: List<Int> = pieces.map(piece => cents * piece.days / all_days)
  by_loss =
    List.filled_by(pieces.size, i => i).sorted_by(i => (-(cents * pieces[i].days % all_days), i))
  for i in by_loss[..cents - expected.sum()] { expected[i] += 1 }

  expect pieces.map(piece => piece.amount.units) == expected
  refund = spread(Money.units(-cents), dates, calendar, schedule)
  expect refund.pieces.map(piece => -piece.amount.units) == expected
}

test "a period in which the store is closed gets nothing" {
  refit = Schedule { closures: [span("2024-03-03", "2024-04-06")] }
  expect amounts(100.01, first_quarter(), refit) == [50.01, 0, 50]
}

test "an amount with no trading day is spread by calendar days" {
  result = spread(1300, first_quarter(), nrf(), Schedule { closures: [first_quarter()] })
  expect result.basis == :calendar_days
  expect result.pieces.map(piece => piece.amount) == [400, 500, 400]
}

test "the largest amounts add up, on the first and last dates" {
  amount = Money.units(each(Int.max_value(), Int.min_value()))
  dates = each(span("0000-01-01", "0001-12-31"), span("9998-01-01", "9999-12-31"))
  expect amounts(amount, dates).sum() == amount
}

test "pieces agree with counting one date at a time" (
  any_calendar: AnyCalendar,
  any_schedule: AnySchedule,
  near: NearSpan,
  cents: i32,
) {
  (calendar, schedule, dates) = (any_calendar.build(), any_schedule.build(), near.build())
  all_dates = dates.first.through(dates.last)
  ever_trades = all_dates.any(date => trades_on(schedule, date))
  var counts = Map<(Int, Int), Int>()
  for date in all_dates {
    at = calendar.locate(date)
    does_count = trades_on(schedule, date) or not ever_trades
    counts.get_or_insert((at.year, at.period), 0) += if does_count { 1 } else { 0 }
  }

  result = spread(Money.units(cents), dates, calendar, schedule)
  expect (result.basis == :trading_days) == ever_trades
  expect result.pieces.map(piece => (piece.part.year, piece.part.period)) == counts.keys()
  expect result.pieces.map(piece => Int(piece.days)) == counts.values()
  expect result.pieces.sum(piece => piece.amount.units) == cents

  total = counts.values().sum()
  expect result.pieces.all(piece => (piece.amount.units * total - cents * piece.days).abs() < total)
}
