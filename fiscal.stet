// A retail fiscal calendar: years of whole weeks, amounts spread over their periods, a fair day
// from last year for each trading day, and a chain's like-for-like sales. This is all that other
// programs see of the library.

pub module

import ./src/calendar
import ./src/calendar_rules
import ./src/comparison
import ./src/comparison_rules { Terms, uses_no_day_twice }
import ./src/days
import ./src/figures
import ./src/holiday_lists
import ./src/holidays
import ./src/ledger
import ./src/matching
import ./src/money
import ./src/running_out_proofs { may_turn_out_as }
import ./src/sales
import ./src/sales_by_week_proofs { is_sum_of_weeks }
import ./src/sales_proofs { compares_like_with_like, counts_each_sale_once }
import ./src/sales_rules { Request }
import ./src/schedule
import ./src/spreading
import ./src/stores
import ./src/year_end

pub type Span = days.Span
pub type Weekday = days.Weekday

// Make a Calendar from its Rules, and then ask it for a `year`, or to `locate` a date.
pub type Calendar = calendar.Calendar
pub type Rules = calendar_rules.Rules
pub type YearEnd = year_end.YearEnd
pub type YearEndRule = year_end.Rule
pub type Naming = calendar_rules.Naming
pub type Weeks = calendar_rules.Weeks
pub type Problem = calendar.Problem
pub type FiscalYear = calendar.FiscalYear
pub type Period = calendar.Period
pub type Position = calendar.Position
pub type Part = calendar_rules.Part

// Each store has a Schedule of its holidays and closures.
pub type Schedule = schedule.Schedule
pub type StoreDay = schedule.StoreDay
pub type Holidays = schedule.Holidays
pub type Holiday = holidays.Holiday
pub type HolidayName = holidays.Name
pub type HolidayOffset = holidays.Offset
pub type HolidayRule = holidays.Rule
pub type MonthDay = holidays.MonthDay
pub type NthWeekday = holidays.NthWeekday
pub type Nth = holidays.Nth
pub type Listed = holiday_lists.Listed
pub type RanOut = holidays.RanOut

// A Chain lists its stores, and gives the `schedule_of` each.
pub type Chain = stores.Chain
pub type Store = stores.Store
pub type Stores = stores.Stores
pub type StoreName = stores.Name
pub type SettlingDays = stores.SettlingDays
pub type NoSuchStore = stores.NoSuchStore

pub type Money = money.Money
pub type Spread = spreading.Spread
pub type Basis = spreading.Basis
pub type Piece = spreading.Piece

// Spreads an amount over the periods that its dates touch, by the store's trading days. It fails if
// they go past the list of a holiday that shuts the store.
pub fn spread(amount: Money, dates: Span, fiscal_calendar: Calendar, store: Schedule) -> Spread
    fails RanOut {
  claim never panics
  claim terminates
  claim succeeds == store.knows_trading_days_through(dates.last.day_number())
  claim if succeeds {
    result.pieces.sum(piece => piece.amount.units) == amount.units
  }

  claim if succeeds { result.has_a_piece_per_period(dates, fiscal_calendar.rules) }
  claim if succeeds { result.counts_trading_days(dates, store) }
  claim if succeeds { result.shares_fairly(amount) }

  // A period that counts no day pays nothing, and no piece has the opposite sign to the amount.
  claim if succeeds {
    every piece in result.pieces {
      (piece.days > 0 or piece.amount.units == 0)
        and (amount.units < 0 or piece.amount.units >= 0)
        and (amount.units > 0 or piece.amount.units <= 0)
    }
  }

  // It stays right, whatever the listed holidays do once their lists have run out.
  claim if succeeds {
    every actual: Schedule {
      if may_turn_out_as(store, actual) { result.counts_trading_days(dates, actual) }
    }
  } by {
    if may_turn_out_as(store, actual) {
      running_out_proofs.spread_stays_right(result, dates, fiscal_calendar.rules, store, actual)
    }
  }

  spreading.spread(amount, dates, fiscal_calendar, store)
}

pub type Alignment = comparison.Alignment
pub type ComparedDay = comparison.ComparedDay
pub type Outcome<Day> = matching.Outcome<Day>
pub type Match = matching.Match
pub type Reason = matching.Reason

// Returns every day of a fiscal year, each with its partner from last year or why it has none. It
// fails if the year goes past any holiday's list.
pub fn compare(
  year: Int,
  fiscal_calendar: Calendar,
  store: Schedule,
  alignment: Alignment = :restated,
) -> List<ComparedDay> fails Problem | RanOut {
  spec terms = Terms.of(year, fiscal_calendar.rules, store, alignment)

  claim never panics
  claim terminates
  claim succeeds
    == (fiscal_calendar.rules.has_dates(year, 546) and store.knows_holidays_through(terms.last))
  claim if succeeds { terms.is_whole_year(result) }
  claim if succeeds { uses_no_day_twice(result) }
  claim if succeeds {
    every day in result { terms.is_fair(day) and terms.is_right(day) }
  }

  claim if succeeds {
    every day in result { terms.loses_no_date(day) }
  } by {
    comparison.no_date_is_lost(day, terms)
  }

  // It stays right, whatever the listed holidays do once their lists have run out.
  claim if succeeds {
    every actual: Schedule {
      every day in result {
        if may_turn_out_as(store, actual) { Terms { ..terms, schedule: actual }.is_right(day) }
      }
    }
  } by {
    if may_turn_out_as(store, actual) {
      running_out_proofs.comparison_stays_right(day, terms, Terms { ..terms, schedule: actual })
    }
  }

  comparison.compare(year, fiscal_calendar, store, alignment)
}

pub type Sale = ledger.Sale
pub type Grouping = sales.Grouping
pub type Section = sales.Section
pub type StoreFigures = sales.StoreFigures
pub type Figures = figures.Figures
pub type Column = figures.Column
pub type Percent = figures.Percent
pub type TooLarge = ledger.TooLarge

// Reports a fiscal year's like-for-like sales, with a section for each week or period, or one for
// the year. It fails if a sale's store isn't in the chain, if `compare` refuses the year, or if one
// of the report's sums is too large to be Money.
pub fn sales_report(
  year: Int,
  fiscal_calendar: Calendar,
  chain: Chain,
  sold: [Sale],
  by: Grouping = :period,
  alignment: Alignment = :restated,
) -> List<Section> fails NoSuchStore | Problem | RanOut | TooLarge {
  spec request = Request { year, calendar: fiscal_calendar, chain, sales: sold, alignment }

  claim never panics
  claim terminates
  claim (fails NoSuchStore(_)) == not request.knows_every_store()
  claim if succeeds { request.is_answered(by, result) }

  claim if succeeds {
    every i, section in result { counts_each_sale_once(section, sold) }
  } by {
    sales_proofs.each_sale_counts_once(request, by, i, section)
  }

  claim if succeeds {
    every section in result {
      every i, store in chain.stores {
        compares_like_with_like(request, store, section.dates, section.stores[i].figures)
      }
    }
  } by {
    sales_proofs.pairs_are_fair(request, store, section.dates, section.stores[i].figures)
  }

  // In every column, for each store and for the chain, it's the sum of the same report by week.
  claim if succeeds {
    every weeks: List<Section> {
      every i, section in result {
        every store: Int? {
          every column: Column {
            if request.is_answered(:week, weeks) { is_sum_of_weeks(section, weeks, store, column) }
          }
        }
      }
    }
  } by {
    if request.is_answered(:week, weeks) {
      sales_by_week_proofs.weeks_add_up(request, weeks, by, result, i, store, column)
    }
  }

  // If its stores and its year are good, it's only refused for a sum of its own that's too large.
  claim if fails and request.knows_every_store() and request.can_be_compared() {
    fails TooLarge(e)
      and request.is_too_large(e.dates)
      and any i: Int { request.is_section(by, i, e.dates) }
  }

  sales.report(year, fiscal_calendar, chain, sold, by, alignment)
}
