// Which lists of a holiday's dates are accepted.
import time { Date }
import ./yearly { longest_year }

// A holiday is compared with the last time that it took place, so it has to be a yearly event. Each
// day of a longer festival is a holiday of its own. A refusal gives the first rule that's broken.
// Two sales a year can also be under half a year apart, so their more helpful message comes sooner.
pub data Listed {
  dates: List<Date>,
  through: Date? = none,  // the last day for which the holiday's days are known, with no offset
}
  where are_in_order(dates), "the dates have to be in order, and more than half a year apart",
    not has_three_in_55_weeks(dates),
    "three of the dates are within 55 weeks, so list each of a year's two as a holiday of its own",
    are_half_a_year_apart(dates), "the dates have to be in order, and more than half a year apart",
    are_all_by(dates, through), "`through` can't be before the last date"

fn are_in_order(dates: [Date]) -> Bool {
  every i in 1..dates.size { time.days_between(dates[i - 1], dates[i]) > 0 }
}

fn has_three_in_55_weeks(dates: [Date]) -> Bool {
  any i in 2..dates.size { time.days_between(dates[i - 2], dates[i]) <= longest_year }
}

// A list of two sales a year would have summer compared with winter. No list can be made that has
// any three dates within 55 weeks.
pub proof fn never_thrice_in_55_weeks(listed: Listed, first: Size, second: Size, third: Size) {
  require first < second < third < listed.dates.size
  decreases third

  claim listed.dates[third].day_number() - listed.dates[first].day_number() > 7 * 55

  if third > first + 2 {
    never_thrice_in_55_weeks(listed, first, first + 1, third - 1)
  }
}

const half_year = 183

fn are_half_a_year_apart(dates: [Date]) -> Bool {
  every i in 1..dates.size { time.days_between(dates[i - 1], dates[i]) > half_year }
}

fn are_all_by(dates: [Date], through: Date?) -> Bool {
  if through is some(end) { dates.all(date => date <= end) } else { true }
}
