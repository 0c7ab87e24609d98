// Compares the days of a fiscal year with last year's.
import time { Date }
import ./calendar { Calendar, Problem }
import ./days { Span }
import ./matching { Outcome, Window, year_and_a_half }
import ./schedule { Schedule }

// Which weeks match. These only differ in the year after a 53-week year.
pub type Alignment =
  | restated   // weeks that are 364 days apart, which keeps the seasons in step
  | same_week  // weeks that have the same number

pub data ComparedDay { date: Date, holiday: Text?, outcome: Outcome<Date> }

// Returns every day of the year in order, each with its partner or the reason why it has none. To
// compare a week or a period, take its days from these, so that the parts add up to the year.
pub fn compare(
  year: Int,
  calendar: Calendar,
  schedule: Schedule,
  alignment: Alignment = :restated,
) -> List<ComparedDay> {
  // No day from last year is used twice.
  claim if succeeds {
    every j in 0..result.size {
      every i in 0..j {
        if result[i].outcome is :paired(_, a) and result[j].outcome is :paired(_, b) { a != b }
      }
    }
  }

  // A day that the store was closed isn't used, in either year.
  claim if succeeds {
    every day in result {
      if day.outcome is :paired(_, partner) {
        schedule.trades_on(day.date.day_number()) and schedule.trades_on(partner.day_number())
      }
    }
  }

  // A holiday is never matched by its weekday, and a weekday match is whole weeks back.
  claim if succeeds {
    every day in result {
      if day.outcome is :paired(how, partner) {
        (how == :holiday) == (day.holiday is not none)
          and (how != :weekday or (day.date.day_number() - partner.day_number()) is 364 | 371)
      }
    }
  }

  this_year = calendar.year(year).dates
  dates = Span.of_days(this_year.first.day_number() - year_and_a_half, this_year.last.day_number())
    else fail Problem.year_out_of_range(year)
  week_gap = match alignment {
    :restated => 52
    :same_week => calendar.year(year - 1).week_count
  }

  window = Window { days: schedule.days(dates), start: year_and_a_half, weekday_gap: 7 * week_gap }
  outcomes = window.outcomes()

  // These steps keep the proof of the last claim quick.
  prove window.weekday_gap is 364 | 371
  prove every i, outcome in outcomes {
    if outcome is :paired(how, partner) {
      (how == :holiday) == (window.days[window.start + i].holiday is not none)
        and (how != :weekday or window.start + i - partner == window.weekday_gap)
    }
  }

  List.filled_by(outcomes.size, i => ComparedDay {
    date: dates.date_at(window.start + i),
    holiday: window.days[window.start + i].holiday.map(index => schedule.holidays[index].name),
    outcome: match outcomes[i] {
      :paired(how, partner) => :paired(how, dates.date_at(partner))
      :left_out(reason) => :left_out(reason)
    },
  })
}
