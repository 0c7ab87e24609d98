// Uses no day twice, for one of two reasons:
// - When weekdays match, no two days ever choose the same partner, so each keeps its first choice.
//   matching_proofs.stet shows that.
// - When dates match, February 28 and 29 have the same usual partner, so two days can choose it, or
//   the same swap. `share_out` has one of them give way.
part of matching

// Returns the outcome of each of this year's days.
pub fn Window.outcomes(self) -> List<Outcome<Size>> {
  claim match @usual_partners {
    :by_weekday(_) => result == @first_choices()
    :by_date(_) => are_shared_out(@first_choices(), result)
  }

  claim are_below(result, @days.size)
  claim are_distinct(result)

  choices = @first_choices()
  match @usual_partners {
    :by_weekday(gap) => {
      proof weekdays_have_no_rivals(self, gap, choices)
      choices
    }
    :by_date(_) => share_out(choices, @days.size)
  }
}

// Returns the first choice of each of this year's days.
pub fn Window.first_choices(self) -> List<Outcome<Size>> {
  claim never panics
  claim result.size == @days.size - @start
  claim every i, choice in result { choice == @first_choice(@start + i) }
  claim are_below(result, @days.size)

  List.filled_by(@days.size - @start, i => @first_choice(@start + i))
}

pub spec fn are_first_choices(window: Window, choices: [Outcome<Size>]) -> Bool {
  choices.size == window.days.size - window.start and every i, choice in choices {
    window.first_choice(window.start + i) returns _
      and window.first_choice(window.start + i) == choice
  }
}

// Gives each partner to just one of the days that chose it. A usual partner goes before a swap, and
// otherwise the earlier day goes first.
fn share_out(choices: [Outcome<Size>], day_count: Size) -> List<Outcome<Size>> {
  proved require are_below(choices, day_count)
  claim are_shared_out(choices, result)
  claim are_below(result, day_count)
  claim are_distinct(result)

  var winners: List<Size?> = List.filled(day_count, none)
  for i, choice in choices {
    invariant every day, winner in winners {
      if winner is some(at) {
        at < i and choices[at] is :paired(_, wanted) and wanted == day
      }
    }

    invariant every other in 0..i {
      if choices[other] is :paired(_, wanted) {
        winners[wanted] is some(at) and (at == other or beats(choices, at, other))
      }
    }

    :paired(how, partner) = choice else continue
    is_taken = winners[partner] is some(winner)
      and (how == :swap or choices[winner] is not :paired(:swap, _))
    if not is_taken { winners[partner] = i }
  }

  List.filled_by(choices.size, i => match choices[i] {
    :paired(:swap, partner) if winners[partner] != i => :left_out(:holiday_last_year)
    :paired(_, partner) if winners[partner] != i => :left_out(:no_date_last_year)
    else => choices[i]
  })
}

// Whether two days chose the same partner, and the one at `a` goes first.
pub spec fn beats(choices: [Outcome<Size>], a: Int, b: Int) -> Bool {
  0 <= a < choices.size
    and 0 <= b < choices.size
    and choices[a] is :paired(how_a, partner_a)
    and choices[b] is :paired(how_b, partner_b)
    and partner_a == partner_b
    and if (how_a == :swap) == (how_b == :swap) { a < b } else { how_b == :swap }
}

pub spec fn is_beaten(choices: [Outcome<Size>], at: Int) -> Bool {
  any other in 0..choices.size { beats(choices, other, at) }
}

// A day keeps its choice unless it's beaten to it.
pub spec fn are_shared_out(choices: [Outcome<Size>], outcomes: [Outcome<Size>]) -> Bool {
  outcomes.size == choices.size and every i, choice in choices {
    outcomes[i] == if is_beaten(choices, i) { lost(choice) } else { choice }
  }
}

pub spec fn lost(choice: Outcome<Size>) -> Outcome<Size> {
  :left_out(if choice is :paired(:swap, _) { :holiday_last_year } else { :no_date_last_year })
}

pub spec fn are_below(outcomes: [Outcome<Size>], day_count: Int) -> Bool {
  every outcome in outcomes {
    if outcome is :paired(_, partner) { partner < day_count }
  }
}

// No day is used twice.
pub spec fn are_distinct(outcomes: [Outcome<Size>]) -> Bool {
  every j in 0..outcomes.size {
    every i in 0..j {
      if outcomes[i] is :paired(_, a) and outcomes[j] is :paired(_, b) { a != b }
    }
  }
}
