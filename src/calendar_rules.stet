// The rules that a business gives for its calendar.
import ./days { Span }
import ./year_end { YearEnd }

// Whether a year from February 2023 to January 2024 is called 2023 or 2024.
pub type Naming = start | end

pub type Weeks = Int where 1 <= it <= 52

pub data Rules {
  year_end: YearEnd,
  named_for: Naming,
  pattern: List<Weeks>,            // weeks in each period, repeated to fill 52, such as [4, 5, 4]
  extra_week_period: Int? = none,  // the period that grows in a 53-week year, or else the last
}

// The part of a span that's in one period.
pub data Part { year: Int, period: Int, dates: Span }
