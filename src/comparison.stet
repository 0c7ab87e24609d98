// Compares the days of a fiscal year with last year's.
part comparison_proofs

import time { Date }
import ./calendar { Calendar, Problem }
import ./comparison_rules { Terms, a_year_before, uses_no_day_twice }
import ./days { Span }
import ./holidays { Holiday }
import ./matching { Outcome, Window, beats, is_beaten, lost, year_and_a_half }
import ./schedule { Schedule }

// Which days match. The first two only differ in the year after a 53-week year.
pub type Alignment =
  | restated   // weeks that are 364 days apart, which keeps the seasons in step
  | same_week  // weeks that have the same number
  | same_date  // the same date a year earlier, for a store that follows paydays

pub data ComparedDay {
  date: Date,
  holiday: Text?,
  usual_partner: Date,  // by the alignment alone, whichever fiscal year it's in
  outcome: Outcome<Date>,
}

// Returns every day of the year in order, each with its partner or the reason why it has none. To
// compare a week or a period, take its days from these, so that the parts add up to the year.
pub fn compare(
  year: Int,
  calendar: Calendar,
  schedule: Schedule,
  alignment: Alignment = :restated,
) -> List<ComparedDay> {
  spec terms = Terms.of(year, calendar.rules, schedule, alignment)

  claim never panics
  claim terminates
  claim succeeds
    == (calendar.rules.has_dates(year, 546) and schedule.knows_holidays_through(terms.last))
  claim if succeeds { terms.is_whole_year(result) }
  claim if succeeds { uses_no_day_twice(result) }
  claim if succeeds {
    every day in result { terms.is_fair(day) and terms.is_right(day) }
  }

  this_year = calendar.year(year).dates
  dates = Span.of_days(this_year.first.day_number() - year_and_a_half, this_year.last.day_number())
    else fail Problem.year_out_of_range(year)
  schedule.check_holidays_through(this_year.last)
  last_years_weeks = calendar.year(year - 1).week_count

  window = Window {
    days: schedule.days(dates),
    last_start: year_and_a_half - 7 * last_years_weeks,
    start: year_and_a_half,
    usual_partners: List.filled_by(this_year.day_count(), i => {
      year_and_a_half + i - days_back(this_year, i, alignment, last_years_weeks)
    }),
    usual_match: if alignment == :same_date { :date } else { :weekday },
    holiday_days: schedule.holidays.map(holiday => indexes_of(holiday, dates)),
  }

  prove describes(window, terms)
  outcomes = window.outcomes()
  spec choices = window.first_choices()
  compared = List.filled_by(outcomes.size, i => ComparedDay {
    date: dates.date_at(window.start + i),
    holiday: window.days[window.start + i].holiday.map(index => schedule.holidays[index].name),
    usual_partner: dates.date_at(window.usual_partners[i]),
    outcome: match outcomes[i] {
      :paired(how, partner) => :paired(how, dates.date_at(partner))
      :left_out(reason) => :left_out(reason)
    },
  })

  prove every i, day in compared { is_dated(day, window.start + i, outcomes[i], terms) }
  prove every i, day in compared { terms.is_fair(day) and terms.is_right(day) } by {
    outcome_follows_the_rules(window, terms, choices, i, outcomes[i], day)
  }

  compared
}

// Returns how far back the usual partner is, for the day that's `index` days into the year.
fn days_back(year: Span, index: Size, alignment: Alignment, last_years_weeks: Int) -> Int {
  spec day = year.first.day_number() + index

  require index < year.day_count(), last_years_weeks is 52 | 53
  proved require days.is_date(day - 546)
  claim never panics
  claim 364 <= result <= 371
  claim result == match alignment {
    :restated => 364
    :same_week => 7 * last_years_weeks
    :same_date => day - a_year_before(day)
  }

  match alignment {
    :restated => 7 * 52
    :same_week => 7 * last_years_weeks
    :same_date => {
      date = year.date_at(index)
      proof is_twelve_months_back(date)
      time.days_between(date.plus_months(-12) else panic("a compared year has a past"), date)
    }
  }
}

// Returns how many days into the span the holiday is, each time that it takes place.
fn indexes_of(holiday: Holiday, span: Span) -> List<Int> {
  claim every at in 0..span.day_count() {
    result.has(at) == holiday.falls_on(span.first.day_number() + at)
  }

  holiday.days_within(span).map(day => day - span.first.day_number())
}
