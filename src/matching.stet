// The rules for choosing a day's partner. Days here are indexes into a window, which holds this
// fiscal year and the time before it. Each day chooses here as if it had no rival, and
// matching_rivals.stet sees to it that no day is used twice.
part matching_rivals, matching_proofs

import ./schedule { StoreDay }
import ./yearly { longest_year, shortest_year }

// Anything longer ago than this is nearer to two years than to one.
pub const year_and_a_half = 546

// A swap that's further than this from the usual partner is in another season.
const furthest_swap = 28

pub data Window {
  days: List<StoreDay>,
  last_start: Size,  // the last fiscal year's first day
  start: Size,       // this year's first day
  usual_partners: UsualPartners,
  // For each holiday, every day that it took place, even if that day counts as another.
  holiday_days: List<List<Int>>,
}
  where start <= days.size,
    match usual_partners {
      :by_weekday(gap) => 0 < gap <= start
      :by_date(partners) => start + partners.size == days.size
        and every i, usual in partners { usual < start + i }
    },
    every day in days {
      if day.holiday is some(index) { index < holiday_days.size }
    }

pub type UsualPartners =
  | by_weekday(gap: Size)  // each is the same number of days back
  | by_date(List<Size>)    // one for each of this year's days. Two dates may share one

pub type Match =
  | holiday  // the same holiday
  | weekday  // the same weekday of the matching week
  | swap     // a holiday took the usual partner, and left this day free
  | date     // the same date

pub type Reason =
  | closed
  | closed_last_year
  | no_holiday_last_year  // this holiday didn't take place last year, or was hidden by another
  | holiday_last_year     // the usual partner was a holiday, which left no day free near it
  | extra_week            // last year had no matching week
  | no_date_last_year     // last year has no date for it

pub type Outcome<Day> = paired(Match, Day) | left_out(Reason)

// What a day gets, unless another wants the same partner and goes before it.
pub fn Window.first_choice(self, today: Size) -> Outcome<Size> {
  spec holiday = @days[today].holiday
  spec usual = @usual_partner(today)

  require @start <= today < @days.size

  // Both days were trading days, and they're the same holiday or else both ordinary.
  claim if result is :paired(_, partner) {
    partner < today
      and @days[today].is_open
      and @days[partner].is_open
      and @days[partner].holiday == holiday
  }

  // A holiday always gets last year's, if the store was open for both.
  claim every earlier in 0..today {
    if @is_match(earlier, today) and @days[today].is_open and @days[earlier].is_open {
      result is :paired(:holiday, partner) and partner == earlier
    }
  }

  // So does an ordinary day get its usual partner.
  claim if holiday is none
      and @is_in_last_year(usual)
      and @days[usual].holiday is none
      and @days[today].is_open
      and @days[usual].is_open {
    result == :paired(@usual_match(), usual)
  }

  claim match result {
    :paired(:holiday, partner) => @is_match(partner, today)
    :paired(:weekday | :date, _) =>
      holiday is none and result == :paired(@usual_match(), usual) and @is_in_last_year(usual)
    :paired(:swap, _) =>
      holiday is none and @is_in_last_year(usual) and @days[usual].holiday is not none
    :left_out(reason) => (reason == :closed) == not @days[today].is_open
  }

  // A swap is the end of the day's trail, if that's near. A trading day is only left out for the
  // reason given.
  claim match result {
    :paired(:swap, partner) => @trail_end(today, @days.size) == partner and is_near(partner, usual)
    :paired(:holiday | :weekday | :date, _) | :left_out(:closed) => true
    :left_out(:closed_last_year) => if holiday is none {
      @trail_end(today, @days.size) is some(free)
        and is_near(free, usual)
        and not @days[free].is_open
    } else {
      any earlier in 0..today { @is_match(earlier, today) and not @days[earlier].is_open }
    }
    :left_out(:no_holiday_last_year) => holiday is not none
      and every earlier in 0..today { not @is_match(earlier, today) }
    :left_out(:holiday_last_year) => holiday is none
      and @is_in_last_year(usual)
      and not (@trail_end(today, @days.size) is some(free) and is_near(free, usual))
    :left_out(:extra_week) => holiday is none and usual >= @start
    :left_out(:no_date_last_year) => holiday is none and usual < @last_start
  }

  if not @days[today].is_open { return :left_out(:closed) }
  if @days[today].holiday is not none {
    if @last_time(today) is some(last) and @is_from_last_year(last, today) {
      return @pair(:holiday, last)
    }

    return :left_out(:no_holiday_last_year)
  }

  partner = @usual_partner(today)
  if partner >= @start { return :left_out(:extra_week) }
  if partner < @last_start { return :left_out(:no_date_last_year) }
  if @days[partner].holiday is not none {
    if @freed_day(today) is some(free) and is_near(free, partner) { return @pair(:swap, free) }
    return :left_out(:holiday_last_year)
  }

  @pair(@usual_match(), partner)
}

pub fn Window.usual_partner(self, today: Size) -> Size {
  require @start <= today < @days.size
  claim result < today

  match @usual_partners {
    :by_weekday(gap) => today - gap
    :by_date(partners) => partners[today - @start]
  }
}

// What a day and its usual partner are said to match by.
fn Window.usual_match(self) -> Match {
  match @usual_partners {
    :by_weekday(_) => :weekday
    :by_date(_) => :date
  }
}

fn Window.is_in_last_year(self, day: Size) -> Bool { @last_start <= day < @start }

fn is_near(free: Size, usual: Size) -> Bool { (free - usual).abs() <= furthest_swap }

fn Window.pair(self, how: Match, partner: Size) -> Outcome<Size> {
  require partner < @days.size

  if @days[partner].is_open { :paired(how, partner) } else { :left_out(:closed_last_year) }
}

// Whether `earlier` is last year's day for the holiday that's on `today`.
spec fn Window.is_match(self, earlier: Int, today: Int) -> Bool {
  @is_last_time(earlier, today) and @is_from_last_year(earlier, today)
}

// A holiday near the year end can fall twice in one fiscal year, or miss one. So a day outside the
// last fiscal year counts too, if it's about a year ago.
fn Window.is_from_last_year(self, earlier: Size, today: Size) -> Bool {
  @is_in_last_year(earlier) or shortest_year <= today - earlier <= longest_year
}

// Whether `earlier` is the last time that `later`'s holiday took place.
pub spec fn Window.is_last_time(self, earlier: Int, later: Int) -> Bool {
  0 <= earlier < later < @days.size
    and later - earlier <= year_and_a_half
    and @days[later].holiday is not none
    and @days[earlier].holiday == @days[later].holiday
    and every between in earlier + 1..later { @days[between].holiday != @days[later].holiday }
    and not @took_place_between(earlier, later)
}

// Whether the holiday that's on `later` also took place after `earlier`, perhaps hidden by another.
fn Window.took_place_between(self, earlier: Size, later: Size) -> Bool {
  require later < @days.size

  @days[later].holiday is some(index) and @holiday_days[index].any(day => earlier < day < later)
}

fn Window.last_time(self, today: Size) -> Size? {
  require today < @days.size, @days[today].holiday is not none
  claim if result is some(earlier) { @is_last_time(earlier, today) }
  claim if result is none {
    every earlier in 0..today { not @is_last_time(earlier, today) }
  }

  for earlier in reverse max(today - year_and_a_half, 0)..today {
    if @days[earlier].holiday == @days[today].holiday {
      return if @took_place_between(earlier, today) { none } else { earlier }
    }
  }

  none
}

// Returns this year's day for a holiday that was on `earlier`.
internal fn Window.next_time(self, earlier: Size) -> Size? {
  require earlier < @days.size, @days[earlier].holiday is not none
  claim if result is some(later) { later >= @start and @is_last_time(earlier, later) }
  claim every later in @start..@days.size {
    if @is_last_time(earlier, later) { result == later }
  }

  for later in earlier + 1..min(earlier + year_and_a_half + 1, @days.size) {
    if @days[later].holiday == @days[earlier].holiday {
      return if later >= @start and not @took_place_between(earlier, later) { later } else { none }
    }
  }

  none
}

// When a holiday takes an ordinary day's usual partner, it leaves its own usual partner free. That
// may have been a holiday too, as around Christmas, so this follows the trail to an ordinary day.
fn Window.freed_day(self, today: Size) -> Size? {
  require @start <= today < @days.size, @days[today].holiday is none
  claim if result is some(free) { @is_in_last_year(free) and @days[free].holiday is none }
  claim result == @trail_end(today, @days.size)

  var day = today
  for steps in 0..@days.size {
    invariant @trail_end(day, @days.size - steps) == @trail_end(today, @days.size)

    usual = @usual_partner(day)
    if not @is_in_last_year(usual) { return none }
    if @days[usual].holiday is none { return usual }
    day = try @next_time(usual)
  }

  // The trail has come to some day twice. That happens when today shares its usual partner with
  // the holiday that takes it, which leaves no day free.
  none
}

// Follows a trail forward for at most `limit` steps, to an ordinary day from last year.
pub spec fn Window.trail_end(self, day: Int, limit: Int) -> Int? {
  decreases limit
  claim if result is some(free) { @last_start <= free < @start and @days[free].holiday is none }

  if limit <= 0 or not (@start <= day < @days.size) { return none }
  usual = @usual_partner(day)
  if not @is_in_last_year(usual) { return none }
  if @days[usual].holiday is none { return usual }
  @trail_end(try @next_time(usual), limit - 1)
}
