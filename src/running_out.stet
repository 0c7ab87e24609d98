// When a holiday's list runs out, so that its later days aren't known.
part of holidays

// Whether the holiday's days are known up to and including this one. A list that doesn't say runs
// out when the holiday could next return, 50 weeks after its last day.
pub spec fn Holiday.is_known_through(self, day: Int) -> Bool {
  :listed(listed) = @on else return true
  if listed.through is some(through) { return day <= through.day_number() }
  last = listed.dates.last() else return true
  day < last.day_number() + @offset + 7 * 50
}

// The refusal of dates that go past the end of a holiday's list. `through` is its last known day,
// which is only none if the offset puts that before the year 0.
pub data RanOut { holiday: Name, through: Date? }

RanOut is Shown {
  fn text(self) -> Text {
    through = @through.map(date => date.text()) else "a day before the year 0"
    "the days of {@holiday} are only known through {through}, so add dates or set `through`"
  }
}

internal fn Holiday.check_known_through(self, date: Date) fails RanOut {
  claim succeeds == @is_known_through(date.day_number())

  if @last_known_day() is some(day) and day < date.day_number() {
    fail RanOut { holiday: @name, through: DayNumber.of(day).map(n => Date.from_day_number(n)) }
  }
}

// Returns none if the holiday never runs out.
fn Holiday.last_known_day(self) -> Int? {
  :listed(listed) = @on else return none
  if listed.through is some(through) { return through.day_number() }

  // The days before it could next return are known to be clear.
  (try listed.dates.last()).day_number() + @offset + shortest_year - 1
}
