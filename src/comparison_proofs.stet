// Carries what's proved of a window's indexes over to the dates that a user gets.
part of comparison

// The day at a window's index 0.
spec fn origin(terms: Terms) -> Int { terms.first - 546 }

spec fn describes(window: Window, terms: Terms) -> Bool {
  window.start == 546
    and window.last_start == terms.last_years_first - origin(terms)
    and days.is_date(origin(terms))
    and days.is_date(terms.last)
    and window.days.size == terms.last - origin(terms) + 1
    and (every i, usual in window.usual_partners {
      origin(terms) + usual == terms.usual(terms.first + i)
    })
    and (terms.first - terms.last_years_first) is 364 | 371
    and window.usual_match == (if terms.alignment == :same_date { :date } else { :weekday })
    and window.holiday_days.size == terms.schedule.holidays.size
    and (every index, holiday in terms.schedule.holidays {
      every at in 0..window.days.size {
        window.holiday_days[index].has(at) == holiday.falls_on(origin(terms) + at)
      }
    })
    and every at, day in window.days {
      day.is_open == terms.schedule.trades_on(origin(terms) + at)
        and day.holiday == terms.schedule.holiday_on(origin(terms) + at)
    }
}

// Whether `day` is the outcome of the index `today`, with dates in place of indexes.
spec fn is_dated(day: ComparedDay, today: Int, outcome: Outcome<Size>, terms: Terms) -> Bool {
  day.date.day_number() == origin(terms) + today
    and day.holiday == terms.schedule.holiday_on(origin(terms) + today)
      .map(index => terms.schedule.holidays[index].name)
    and match outcome {
      :paired(how, partner) => day.outcome is :paired(used, date)
        and used == how
        and date.day_number() == origin(terms) + partner
      :left_out(reason) => day.outcome == :left_out(reason)
    }
}

proof fn last_times_agree(window: Window, terms: Terms, earlier: Int, later: Int) {
  require describes(window, terms), window.start <= later < window.days.size

  claim window.is_last_time(earlier, later)
    == terms.is_last_time(origin(terms) + earlier, origin(terms) + later)

  if window.days[later].holiday is some(index)
      and terms.is_last_time(origin(terms) + earlier, origin(terms) + later) {
    prove every day in window.holiday_days[index] {
      window.holiday_days[index].has(day) and not (earlier < day < later)
    }
  }
}

proof fn trails_agree(window: Window, terms: Terms, day: Int, limit: Int) {
  require describes(window, terms), window.start <= day < window.days.size
  decreases limit

  claim terms.free_day(origin(terms) + day, limit)
    == window.trail_end(day, limit).map(free => origin(terms) + free)

  usual = window.usual_partner(day)
  if limit > 0 and usual < window.start and window.days[usual].holiday is not none {
    if terms.taker_of(origin(terms) + usual) is some(taker) {
      last_times_agree(window, terms, usual, taker - origin(terms))
    }

    if window.next_time(usual) is some(next) { trails_agree(window, terms, next, limit - 1) }
  }
}

proof fn outcome_follows_the_rules(
  window: Window,
  terms: Terms,
  today: Size,
  outcome: Outcome<Size>,
  day: ComparedDay,
) {
  require describes(window, terms), window.start <= today < window.days.size
  require window.first_choice(today) returns _, window.first_choice(today) == outcome
  require is_dated(day, today, outcome, terms)

  claim terms.is_fair(day)
  claim terms.is_right(day)

  trails_agree(window, terms, today, window.days.size)
  prove every earlier in 0..today {
    window.is_last_time(earlier, today)
      == terms.is_last_time(origin(terms) + earlier, origin(terms) + today)
  } by {
    last_times_agree(window, terms, earlier, today)
  }
}
