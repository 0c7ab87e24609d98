// The sums in one row of a sales report, and the growth that they show.
import decimal
import ./money { Money }

pub type Column =
  | sales
  | closed
  | new_store
  | no_partner
  | unknown_last_year
  | like_for_like
  | last_year

// A sale counts in `sales`, and in the first of the next five that fits.
pub data Figures {
  sales: Money,
  closed: Money,             // the store doesn't trade that day
  new_store: Money,          // it wasn't yet settled last year
  no_partner: Money,         // the day has no partner
  unknown_last_year: Money,  // the store has no sale, even of 0.00, for the partner
  like_for_like: Money,
  last_year: Money,  // what was sold on the partners of the days in `like_for_like`
}

// Whether Money can hold this many cents.
pub spec fn fits(cents: Int) -> Bool { -(1 << 63) <= cents < 1 << 63 }

// Returns none if a sum is too large to be Money.
internal fn Figures.of(cents_in: fn(Column) -> i128) -> Figures? {
  claim (result is not none) == every column: Column { fits(cents_in(column)) }
  claim if result is some(sums) {
    every column: Column { sums.get(column).units == cents_in(column) }
  }

  Figures {
    sales: try as_money(cents_in(:sales)),
    closed: try as_money(cents_in(:closed)),
    new_store: try as_money(cents_in(:new_store)),
    no_partner: try as_money(cents_in(:no_partner)),
    unknown_last_year: try as_money(cents_in(:unknown_last_year)),
    like_for_like: try as_money(cents_in(:like_for_like)),
    last_year: try as_money(cents_in(:last_year)),
  }
}

fn as_money(cents: i128) -> Money? { Money.units(try Int.of(cents)) }

pub fn Figures.get(self, column: Column) -> Money {
  match column {
    :sales => @sales
    :closed => @closed
    :new_store => @new_store
    :no_partner => @no_partner
    :unknown_last_year => @unknown_last_year
    :like_for_like => @like_for_like
    :last_year => @last_year
  }
}

// A percentage with two decimals. Growth from a few cents can be too large for a Decimal.
pub data Percent { hundredths: i128 }

Percent is Shown {
  fn text(self) -> Text { decimal.text(@hundredths, 2) }
}

// How far `like_for_like` is above `last_year`, with halves rounded away from zero. It's none if
// `last_year` is zero or less.
pub fn Figures.growth(self) -> Percent? {
  spec base = @last_year.units
  spec exact = 100 * 100 * (@like_for_like.units - base)  // the hundredths, times `base`

  claim never panics
  claim (result is none) == (base <= 0)
  claim if result is some(percent) {
    twice_the_error = 2 * (percent.hundredths * base - exact)
    if exact >= 0 { -base < twice_the_error <= base } else { -base <= twice_the_error < base }
  }

  if @last_year <= 0 { return none }

  gain = i128(@like_for_like.units) - @last_year.units
  Percent { hundredths: (gain * 10_000).div_round(@last_year.units, :half_up) else never }
}
