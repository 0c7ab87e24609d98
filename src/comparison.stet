// Compares the days of a fiscal year with last year's.
part comparison_proofs

import time { Date }
import ./calendar { Calendar, Problem }
import ./comparison_rules { Terms, a_year_before, uses_no_day_twice }
import ./days { Span }
import ./holidays { Holiday }
import ./matching {
  Outcome, UsualPartners, Window, are_first_choices, beats, is_beaten, lost, year_and_a_half,
}
import ./schedule { Schedule }

// Which days match. The first two only differ in the year after a 53-week year.
pub type Alignment =
  | restated   // weeks that are 364 days apart, which keeps the seasons in step
  | same_week  // weeks that have the same number
  | same_date  // the same date a year earlier, for a store that follows paydays

pub data ComparedDay {
  date: Date,
  holiday: Text?,
  usual_partner: Date,  // by the alignment alone, whichever fiscal year it's in
  outcome: Outcome<Date>,
}

// Returns every day of the year in order, each with its partner or the reason why it has none. To
// compare a week or a period, take its days from these, so that the parts add up to the year.
pub fn compare(
  year: Int,
  calendar: Calendar,
  schedule: Schedule,
  alignment: Alignment = :restated,
) -> List<ComparedDay> {
  spec terms = Terms.of(year, calendar.rules, schedule, alignment)

  claim never panics
  claim terminates
  claim succeeds
    == (calendar.rules.has_dates(year, 546) and schedule.knows_holidays_through(terms.last))
  claim if succeeds { terms.is_whole_year(result) }
  claim if succeeds { uses_no_day_twice(result) }
  claim if succeeds {
    every day in result { terms.is_fair(day) and terms.is_right(day) }
  }

  this_year = calendar.year(year).dates
  dates = Span.of_days(this_year.first.day_number() - year_and_a_half, this_year.last.day_number())
    else fail Problem.year_out_of_range(year)
  schedule.check_holidays_through(this_year.last)
  last_years_weeks = calendar.year(year - 1).week_count

  window = Window {
    days: schedule.days(dates),
    last_start: year_and_a_half - 7 * last_years_weeks,
    start: year_and_a_half,
    usual_partners: usual_partners(this_year, alignment, last_years_weeks),
    holiday_days: schedule.holidays.map(holiday => indexes_of(holiday, dates)),
  }

  prove describes(window, terms)
  outcomes = window.outcomes()
  spec choices = window.first_choices()
  compared = List.filled_by(outcomes.size, i => ComparedDay {
    date: dates.date_at(window.start + i),
    holiday: window.days[window.start + i].holiday.map(index => schedule.holidays[index].name),
    usual_partner: dates.date_at(window.usual_partner(window.start + i)),
    outcome: match outcomes[i] {
      :paired(how, partner) => :paired(how, dates.date_at(partner))
      :left_out(reason) => :left_out(reason)
    },
  })

  prove every i, day in compared { is_dated(day, window.start + i, outcomes[i], terms) }
  prove every i, day in compared { terms.is_fair(day) and terms.is_right(day) } by {
    outcome_follows_the_rules(window, terms, choices, i, outcomes[i], day)
  }

  compared
}

// Returns the usual partners of a year's days, in a window that starts a year and a half before it.
fn usual_partners(year: Span, alignment: Alignment, last_years_weeks: Int) -> UsualPartners {
  spec first = year.first.day_number()

  require last_years_weeks is 52 | 53
  proved require days.is_date(first - 546)
  claim never panics
  claim match alignment {
    :restated => result == :by_weekday(364)
    :same_week => result == :by_weekday(7 * last_years_weeks)
    :same_date => result is :by_date(partners)
      and partners.size == year.day_count()
      and every i, usual in partners {
        usual < 546 + i and first - 546 + usual == a_year_before(first + i)
      }
  }

  match alignment {
    :restated => :by_weekday(7 * 52)
    :same_week => :by_weekday(7 * last_years_weeks)
    :same_date => :by_date(
      List.filled_by(year.day_count(), i => year_and_a_half + i - days_back(year.date_at(i)))
    )
  }
}

// Returns how far back the same date a year earlier is.
fn days_back(date: Date) -> Int {
  spec day = date.day_number()

  proved require days.is_date(day - 546)
  claim never panics
  claim 365 <= result <= 366
  claim result == day - a_year_before(day)

  proof is_twelve_months_back(date)
  time.days_between(date.plus_months(-12) else panic("a compared year has a past"), date)
}

// Returns how many days into the span the holiday is, each time that it takes place.
fn indexes_of(holiday: Holiday, span: Span) -> List<Int> {
  claim every at in 0..span.day_count() {
    result.has(at) == holiday.falls_on(span.first.day_number() + at)
  }

  holiday.days_within(span).map(day => day - span.first.day_number())
}
