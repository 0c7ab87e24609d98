// Shows that no two days choose the same partner when weekdays match. Every usual partner is then
// the same `gap` of days back, so there's only one way from a partner to the day that chose it.
part of matching

// Follows a trail backward for at most `limit` steps, to the ordinary day that it started from.
spec fn Window.trail_start(self, gap: Int, day: Int, limit: Int) -> Int {
  decreases limit

  if limit <= 0 or not (0 <= day < @days.size) or @days[day].holiday is none { return day }
  earlier = @last_time(day) else return day
  @trail_start(gap, earlier + gap, limit - 1)
}

// Whether `free` is the end of the trail from `today`, and so of no other day's.
spec fn Window.is_freed_for(self, gap: Int, free: Int, today: Int) -> Bool {
  @trail_start(gap, free + gap, @days.size) == today
}

// The trail from `today` has come to `day` in some steps. It leads back from its end too.
proof fn trail_leads_back(window: Window, gap: Size, today: Int, day: Int, steps: Int) {
  spec size = window.days.size

  require window.usual_partners == :by_weekday(gap), 0 <= steps <= size
  require every limit in steps..size + 1 { window.trail_start(gap, day, limit) == today }
  decreases size - steps

  claim if window.trail_end(day, size - steps) is some(free) {
    window.is_freed_for(gap, free, today)
  }

  if steps < size and window.start <= day < size and window.days[day - gap].holiday is not none {
    if window.next_time(day - gap) is some(next) {
      trail_leads_back(window, gap, today, next, steps + 1)
    }
  }
}

// A holiday's partner has just one next time, and an ordinary day's is freed for that day alone.
proof fn weekdays_have_no_rivals(window: Window, gap: Size, choices: [Outcome<Size>]) {
  require window.usual_partners == :by_weekday(gap), are_first_choices(window, choices)

  claim are_distinct(choices)

  prove every i, choice in choices {
    if choice is :paired(how, partner) and how != :holiday {
      window.is_freed_for(gap, partner, window.start + i)
    }
  } by {
    if window.days[window.start + i].holiday is none {
      trail_leads_back(window, gap, window.start + i, window.start + i, 0)
    }
  }
}
