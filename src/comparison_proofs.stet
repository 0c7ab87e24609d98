// Carries what's proved of a window's indexes over to the dates that a user gets.
part of comparison

// The day at a window's index 0.
spec fn origin(terms: Terms) -> Int { terms.first - 546 }

spec fn describes(window: Window, terms: Terms) -> Bool {
  window.start == 546
    and window.last_start == terms.last_years_first - origin(terms)
    and days.is_date(origin(terms))
    and days.is_date(terms.last)
    and window.days.size == terms.last - origin(terms) + 1
    and match window.usual_partners {
      :by_weekday(gap) =>
        terms.alignment != :same_date and terms.first - gap == terms.usual(terms.first)
      :by_date(partners) => terms.alignment == :same_date
        and every i, usual in partners { origin(terms) + usual == terms.usual(terms.first + i) }
    }
    and (terms.first - terms.last_years_first) is 364 | 371
    and window.holiday_days.size == terms.schedule.holidays.size
    and (every index, holiday in terms.schedule.holidays {
      every at in 0..window.days.size {
        window.holiday_days[index].has(at) == holiday.falls_on(origin(terms) + at)
      }
    })
    and every at, day in window.days {
      day.is_open == terms.schedule.trades_on(origin(terms) + at)
        and day.holiday == terms.schedule.holiday_on(origin(terms) + at)
    }
}

// Whether `day` is the outcome of the index `today`, with dates in place of indexes.
spec fn is_dated(day: ComparedDay, today: Int, outcome: Outcome<Size>, terms: Terms) -> Bool {
  day.date.day_number() == origin(terms) + today
    and day.usual_partner.day_number() == terms.usual(origin(terms) + today)
    and day.holiday == terms.schedule.holiday_on(origin(terms) + today)
      .map(index => terms.schedule.holidays[index].name)
    and match outcome {
      :paired(how, partner) => day.outcome is :paired(used, date)
        and used == how
        and date.day_number() == origin(terms) + partner
      :left_out(reason) => day.outcome == :left_out(reason)
    }
}

proof fn last_times_agree(window: Window, terms: Terms, earlier: Int, later: Int) {
  require describes(window, terms), window.start <= later < window.days.size

  claim window.is_last_time(earlier, later)
    == terms.is_last_time(origin(terms) + earlier, origin(terms) + later)

  if window.days[later].holiday is some(index)
      and terms.is_last_time(origin(terms) + earlier, origin(terms) + later) {
    prove every day in window.holiday_days[index] {
      window.holiday_days[index].has(day) and not (earlier < day < later)
    }
  }
}

proof fn trails_agree(window: Window, terms: Terms, day: Int, limit: Int) {
  require describes(window, terms), window.start <= day < window.days.size
  decreases limit

  claim terms.free_day(origin(terms) + day, limit)
    == window.trail_end(day, limit).map(free => origin(terms) + free)

  usual = window.usual_partner(day)
  if limit > 0
      and window.last_start <= usual < window.start
      and window.days[usual].holiday is not none {
    if terms.taker_of(origin(terms) + usual) is some(taker) {
      last_times_agree(window, terms, usual, taker - origin(terms))
    }

    if window.next_time(usual) is some(next) { trails_agree(window, terms, next, limit - 1) }
  }
}

// The rules' date a year earlier is the standard library's.
proof fn is_twelve_months_back(date: Date) {
  require days.is_date(date.day_number() - 366)

  claim date.plus_months(-12) is some(earlier)
    and earlier.day_number() == a_year_before(date.day_number())

  if date.plus_months(-12) is some(earlier) { days.agrees_with_dates(earlier) }
}

// An ordinary day's first choice is the day that the rules say it wants.
proof fn wants_agree(
  window: Window,
  terms: Terms,
  today: Size,
  choice: Outcome<Size>,
  partner: Int,
) {
  require describes(window, terms), window.start <= today < window.days.size
  require window.first_choice(today) returns _, window.first_choice(today) == choice

  claim terms.wants(origin(terms) + today, origin(terms) + partner)
    == (choice is :paired(how, chosen) and how != :holiday and chosen == partner)
  claim if choice is :paired(how, chosen) {
    chosen < today
      and (how == :holiday) == (window.days[chosen].holiday is not none)
      and if how == :holiday {
        window.is_last_time(chosen, today)
      } else {
        (how == :swap) == terms.needs_swap(origin(terms) + today)
      }
  }

  trails_agree(window, terms, today, window.days.size)
}

// A holiday is never beaten to its partner, and an ordinary day is just when it has to give way.
proof fn rivals_agree(
  window: Window,
  terms: Terms,
  choices: [Outcome<Size>],
  i: Int,
  partner: Int,
) {
  spec today = terms.first + i

  require describes(window, terms), are_first_choices(window, choices), 0 <= i < choices.size
  require choices[i] is :paired(_, chosen) and chosen == partner
  require terms.alignment == :same_date

  claim is_beaten(choices, i)
    == (choices[i] is not :paired(:holiday, _) and terms.gives_way(today, origin(terms) + partner))

  prove every other in terms.first..terms.last + 1 {
    beats(choices, other - terms.first, i)
      == (choices[i] is not :paired(:holiday, _)
        and terms.wants(other, origin(terms) + partner)
        and terms.goes_before(other, today))
  } by {
    wants_agree(window, terms, other - origin(terms), choices[other - terms.first], partner)
  }
}

proof fn outcome_follows_the_rules(
  window: Window,
  terms: Terms,
  choices: [Outcome<Size>],
  i: Size,
  outcome: Outcome<Size>,
  day: ComparedDay,
) {
  spec today = window.start + i

  require describes(window, terms), are_first_choices(window, choices), i < choices.size
  require outcome
    == if terms.alignment == :same_date and is_beaten(choices, i) {
      lost(choices[i])
    } else {
      choices[i]
    }

  require is_dated(day, today, outcome, terms)

  claim terms.is_fair(day)
  claim terms.is_right(day)

  trails_agree(window, terms, today, window.days.size)
  if terms.alignment == :same_date and choices[i] is :paired(_, partner) {
    rivals_agree(window, terms, choices, i, partner)
    is_twelve_months_back(day.date)
  }

  prove every earlier in 0..today {
    window.is_last_time(earlier, today)
      == terms.is_last_time(origin(terms) + earlier, origin(terms) + today)
  } by {
    last_times_agree(window, terms, earlier, today)
  }
}

// Only February 29 has the same usual partner as a day before it.
proof fn only_leap_days_repeat(earlier: Date, later: Date) {
  require earlier.day_number() < later.day_number(), days.is_date(earlier.day_number() - 366)

  claim if a_year_before(earlier.day_number()) == a_year_before(later.day_number()) {
    later.month == 2 and later.day == 29
  }

  is_twelve_months_back(earlier)

  // So both keep their month and day, unless a day is cut back to the month's last.
  is_twelve_months_back(later)
}

pub proof fn no_date_is_lost(day: ComparedDay, terms: Terms) {
  spec today = day.date.day_number()

  require terms.first <= today <= terms.last, terms.is_right(day)
  require (terms.first - terms.last_years_first) is 364 | 371, days.is_date(terms.first - 546)

  claim terms.loses_no_date(day)

  prove every other in terms.first..today {
    if terms.wants(other, terms.usual(today)) and not terms.needs_swap(other) {
      terms.usual(other) == terms.usual(today)
    }
  }

  prove every other in terms.first..today {
    if a_year_before(other) == a_year_before(today) { day.date.month == 2 and day.date.day == 29 }
  } by {
    only_leap_days_repeat(Date.from_day_number(other), day.date)
  }
}
