// Spreads an amount over the periods that its dates cover.
import ./calendar { Calendar }
import ./calendar_rules { Part }
import ./days { Span }
import ./schedule { Schedule, StoreDay }

pub type Money = Decimal(2)

// Which days were counted. An amount whose dates have no trading day still has to be booked, so
// then every day counts.
pub type Basis = trading_days | calendar_days

pub data Piece { part: Part, days: Size, amount: Money }
pub data Spread { basis: Basis, pieces: List<Piece> }

// Returns a piece for each period that the dates touch, in order. Each is rounded toward zero, and
// the cents left over go to the pieces that lost the most, or to the earlier of two.
pub fn spread(amount: Money, dates: Span, calendar: Calendar, schedule: Schedule) -> Spread {
  spec all_days = result.pieces.sum(piece => piece.days)

  claim result.pieces.sum(piece => piece.amount.units) == amount.units
  claim result.pieces.map(piece => piece.part) == calendar.cut(dates)

  claim (result.basis == :trading_days)
    == result.pieces.any(piece => count_open(schedule.days(dates), dates, piece.part.dates) > 0)
  claim every piece in result.pieces {
    piece.days == match result.basis {
      :trading_days => count_open(schedule.days(dates), dates, piece.part.dates)
      :calendar_days => piece.part.dates.day_count()
    }
  }

  // Each piece is less than a cent from its exact share, so one with no days gets nothing.
  claim every piece in result.pieces {
    -all_days < piece.amount.units * all_days - amount.units * piece.days < all_days
  }

  parts = calendar.cut(dates)
  store_days = schedule.days(dates)
  trading_days = parts.map(part => count_open(store_days, dates, part.dates))
  basis: Basis = if trading_days.any(count => count > 0) { :trading_days } else { :calendar_days }
  weights = match basis {
    :trading_days => trading_days
    :calendar_days => parts.map(part => part.dates.day_count())
  }

  shares = amount.split_by_weights(weights) else panic("a span has at least one day")
  pieces =
    List.filled_by(parts.size, i => Piece { part: parts[i], days: weights[i], amount: shares[i] })
  prove pieces.map(piece => piece.days) == weights
  prove pieces.sum(piece => piece.days) == weights.sum()
  prove every i in 0..parts.size {
    -weights.sum() < shares[i].units * weights.sum() - amount.units * weights[i] < weights.sum()
  }

  Spread { basis, pieces }
}

fn count_open(store_days: [StoreDay], whole: Span, part: Span) -> Size {
  require store_days.size == whole.day_count(), whole.covers(part)
  claim result == range_list(part.first.day_number(), part.last.day_number() + 1)
    .count(day => store_days[day - whole.first.day_number()].is_open)

  start = part.first.day_number() - whole.first.day_number()
  store_days[start..start + part.day_count()].count(day => day.is_open)
}
