// Spreads an amount over the periods that its dates cover.
import ./calendar { Calendar }
import ./calendar_rules { Part, Rules, parts_fill }
import ./days { Span }
import ./money { Money }
import ./schedule { Schedule, StoreDay }

// Which days were counted. An amount whose dates have no trading day still has to be booked, so
// then every day counts.
pub type Basis = trading_days | calendar_days

pub data Piece { part: Part, days: Size, amount: Money }
pub data Spread { basis: Basis, pieces: List<Piece> }

// Each period that the dates touch has one piece, which has all of their days in that period.
pub spec fn Spread.has_a_piece_per_period(self, dates: Span, rules: Rules) -> Bool {
  parts_fill(@pieces.map(piece => piece.part), dates)
    and every piece in @pieces { rules.is_part_of(piece.part, dates) }
}

// Each piece counts its trading days, or all of its days if the store never trades in the dates.
pub spec fn Spread.counts_trading_days(self, dates: Span, schedule: Schedule) -> Bool {
  if schedule.trading_days_in(dates) > 0 {
    @basis == :trading_days
      and every piece in @pieces { piece.days == schedule.trading_days_in(piece.part.dates) }
  } else {
    @basis == :calendar_days
      and every piece in @pieces { piece.days == piece.part.dates.day_count() }
  }
}

// Each piece is less than a cent from its exact share, so one with no days gets nothing.
pub spec fn Spread.shares_fairly(self, amount: Money) -> Bool {
  all_days = @pieces.sum(piece => piece.days)
  every piece in @pieces {
    -all_days < piece.amount.units * all_days - amount.units * piece.days < all_days
  }
}

// Returns a piece for each period that the dates touch, in order. Each is rounded toward zero, and
// the cents left over go to the pieces that lost the most, or to the earlier of two.
pub fn spread(amount: Money, dates: Span, calendar: Calendar, schedule: Schedule) -> Spread {
  claim succeeds == schedule.knows_trading_days_through(dates.last.day_number())
  claim if succeeds {
    result.pieces.sum(piece => piece.amount.units) == amount.units
  }

  claim if succeeds { result.has_a_piece_per_period(dates, calendar.rules) }
  claim if succeeds { result.counts_trading_days(dates, schedule) }
  claim if succeeds { result.shares_fairly(amount) }

  schedule.check_trading_days_through(dates.last)
  parts = calendar.cut(dates)
  store_days = schedule.days(dates)
  trading_days = parts.map(part => count_open(store_days, dates, part.dates))
  prove every i, part in parts { trading_days[i] == schedule.trading_days_in(part.dates) }
  proof parts_have_every_trading_day(schedule, parts, dates, parts.size)
  prove trading_days.sum() == schedule.trading_days_in(dates) by {
    prove trading_days == parts.map(part => schedule.trading_days_in(part.dates))
  }

  prove trading_days.any(count => count > 0) == (trading_days.sum() > 0)
  basis: Basis = if trading_days.any(count => count > 0) { :trading_days } else { :calendar_days }
  weights = match basis {
    :trading_days => trading_days
    :calendar_days => parts.map(part => part.dates.day_count())
  }

  shares = amount.split_by_weights(weights) else panic("a span has at least one day")
  pieces =
    List.filled_by(parts.size, i => Piece { part: parts[i], days: weights[i], amount: shares[i] })
  prove pieces.map(piece => piece.part) == parts
  prove pieces.map(piece => piece.days) == weights
  prove pieces.sum(piece => piece.days) == weights.sum()
  prove every i in 0..parts.size {
    -weights.sum() < shares[i].units * weights.sum() - amount.units * weights[i] < weights.sum()
  }

  Spread { basis, pieces }
}

fn count_open(store_days: [StoreDay], whole: Span, part: Span) -> Size {
  require store_days.size == whole.day_count(), whole.covers(part)
  claim result == range_list(part.first.day_number(), part.last.day_number() + 1)
    .count(day => store_days[day - whole.first.day_number()].is_open)

  start = part.first.day_number() - whole.first.day_number()
  store_days[start..start + part.day_count()].count(day => day.is_open)
}

proof fn parts_have_every_trading_day(schedule: Schedule, parts: [Part], dates: Span, count: Int) {
  require parts_fill(parts, dates), 1 <= count <= parts.size

  claim dates.first.day_number() <= parts[count - 1].dates.last.day_number()
  claim parts[..count].sum(part => schedule.trading_days_in(part.dates))
    == range_list(dates.first.day_number(), parts[count - 1].dates.last.day_number() + 1)
      .count(day => schedule.trades_on(day))

  if count > 1 {
    parts_have_every_trading_day(schedule, parts, dates, count - 1)
  }
}
