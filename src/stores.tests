import ./samples { closed, date, fixed_holiday, span }

fn open_days(chain: Chain, store: Store, first: Str, last: Str) -> List<Bool> {
  chain.schedule_of(store).days(span(first, last)).map(day => day.is_open)
}

test "a store's closed days add to the chain's" {
  chain = Chain {
    schedule: Schedule {
      holidays: [closed(fixed_holiday("Christmas", 12, 25))],
      closed_weekdays: [:sunday],
      closures: [span("2024-12-27", "2024-12-27")],
    },
  }

  store = Store {
    name: "North",
    closed_weekdays: [:monday],
    closures: [span("2024-12-28", "2024-12-28")],
  }

  expect open_days(chain, store, "2024-12-22", "2024-12-28")
    == [false, false, true, false, true, false, false]
}

fn first_three_days(opened: Str) -> List<Bool> {
  open_days(Chain {}, Store { name: "West", opened: date(opened) }, "0000-01-01", "0000-01-03")
}

test first_three_days {
  "0000-01-01" => [true, true, true]
  "0000-01-02" => [false, true, true]
  "0000-01-03" => [false, false, true]
  "9999-12-31" => [false, false, false]
}

test "a store is found by its name" {
  chain = Chain { stores: [Store { name: "North" }, Store { name: "north" }] }
  expect chain.store("north") == chain.stores[1]
  expect chain.store("East") fails NoSuchStore { name: "East" }
}

test "two stores' names have to differ by more than the spaces around them" {
  expect Stores.of([Store { name: "North" }, Store { name: "North" }]) is none
  expect Stores.of([Store { name: "North" }, Store { name: " North " }]) is none
}
