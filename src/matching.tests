// Makes a window from a drawing of two very short years. A dot is an ordinary day, a letter is a
// holiday, and # or a capital means that the store is closed.
fn window(last_year: Str, this_year: Str) -> Window {
  days = "{last_year}{this_year}".bytes.map(mark => StoreDay {
    is_open: mark is '.' | 'a'..='z',
    holiday: if mark.is_letter() { Size(mark.lower_ascii() - 'a') } else { none },
  })

  var holiday_days = List.filled(26, List<Int>())
  for at, day in days {
    if day.holiday is some(index) { holiday_days[index].push(at) }
  }

  Window {
    days,
    last_start: 0,
    start: last_year.size,
    usual_partners: :by_weekday(last_year.size),
    holiday_days,
  }
}

// Shows each partner's index, or why there's none.
fn show(drawn: Window) -> Text {
  shown = drawn.outcomes().map(outcome => match outcome {
    :paired(_, partner) => "{partner}"
    :left_out(reason) => "{reason}"
  })

  shown.join(" ")
}

fn partners(last_year: Str, this_year: Str) -> Text { show(window(last_year, this_year)) }

test partners {
  "...", "..."   => "0 1 2"
  "...", "...."  => "0 1 2 extra_week"
  "...", ".#."   => "0 closed 2"
  ".#.", "..."   => "0 closed_last_year 2"
  "ab.", "ba."   => "1 0 2"
  "a..", "..a"   => "2 1 0"
  "ab.", ".ab"   => "2 0 1"
  "a.b.", ".b.a" => "3 2 1 0"
  "A..", "..A"   => "2 1 closed"
  "a.#", "..a"   => "closed_last_year 1 0"
  "ab.", ".a."   => "holiday_last_year 0 2"
  "a..", "...a"  => "holiday_last_year 1 2 0"
  "A..", "a.."   => "closed_last_year 1 2"
  "a..", "b.."   => "no_holiday_last_year 1 2"
  "...", ".a."   => "0 no_holiday_last_year 2"
  ".a.", "..."   => "0 holiday_last_year 2"
}

// Here the first day is from the year before last.
fn late_partners(before: Str, this_year: Str) -> Text {
  show(Window { ..window(before, this_year), last_start: 1 })
}

test late_partners {
  "...", "..." => "no_date_last_year 1 2"
  "#..", "..." => "no_date_last_year 1 2"
  "a..", "..." => "no_date_last_year 1 2"
  "...", "#.." => "closed 1 2"
  ".a.", "a.." => "1 holiday_last_year 2"
}

// Here this year's second and third days both have last year's second as their usual partner.
fn leap_window(last_year: Str, this_year: Str) -> Window {
  usual_partners = List.filled_by(this_year.size, i => Size(if i < 2 { i } else { i - 1 }))
  Window { ..window(last_year, this_year), usual_partners: :by_date(usual_partners) }
}

fn leap_partners(last_year: Str, this_year: Str) -> Text { show(leap_window(last_year, this_year)) }

test leap_partners {
  "...", "...." => "0 1 no_date_last_year 2"
  ".#.", "...." => "0 closed_last_year closed_last_year 2"

  // The later day gets it if the earlier has no use for it.
  "...", ".#.." => "0 closed 1 2"
  "...", ".a.." => "0 no_holiday_last_year 1 2"

  // A holiday on one of the two leaves no day free, unless the other is closed.
  "a..", ".a.." => "holiday_last_year 0 1 2"
  "a..", "..a." => "holiday_last_year 1 0 2"
  "a..", ".a#." => "1 0 closed 2"

  // Of two swaps, the earlier goes first.
  ".a.", "...a" => "0 2 holiday_last_year 1"
  "a.b", ".ba." => "1 2 0 holiday_last_year"

  // This trail goes round in a circle.
  ".a.", ".a.." => "0 1 holiday_last_year 2"
}

test "a holiday two years ago isn't last year's" {
  expect window("a" + ".".repeat(545), "a").first_choice(546) == :paired(:holiday, 0)
  expect window("a" + ".".repeat(546), "a").first_choice(547) == :left_out(:no_holiday_last_year)
}

type Mark = ordinary | closed | a | b | c | closed_a

fn draw(marks: [Mark]) -> Text {
  marks.map(mark => [".", "#", "a", "b", "c", "A"][Int(mark)]).join("")
}

test "however holidays fall, the search ends and no day is used twice" (
  last: [Mark; 6],
  this: [Mark; 7],
) {
  used = each(window(draw(last), draw(this)), leap_window(draw(last), draw(this)))
    .outcomes()
    .filter_map(outcome => if outcome is :paired(_, partner) { partner } else { none })
  expect Set.of(used).size == used.size
}
