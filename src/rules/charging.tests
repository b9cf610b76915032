import ./samples { october }

const rate = Rate { per_day: 0.002, free_days: 10 }

// The corn came on October 1.
fn cost(bushels: Bushels, sold_on: Int) -> Usd? {
  rate.charge(bushels, october(1), october(sold_on))?.amount
}

test "only the days beyond the free ones are charged" {
  expect cost(1000, each(1, 10, 11)) is none
  expect rate.charge(1000, october(1), october(12)) == Charge { per_day: 0.002, days: 1, amount: 2 }
}

test "a charge is rounded once, and is left out if that makes it nothing" {
  expect cost(61.75, 21) == 1.24 and cost(61.74, 21) == 1.23
  expect cost(2.5, 12) == 0.01 and cost(2.49, 12) is none
  expect Rate { per_day: 0, free_days: 0 }.charge(1000, october(1), october(31)) is none
}

test "the most corn can be kept for the longest time" {
  first = Date.of(1, 1, 1) else panic("that's a date")
  last = Date.of(9999, 12, 31) else panic("that's a date")
  expect Rate { per_day: 1, free_days: 0 }.charge(100_000_000, first, last)?.amount
    == 365_205_800_000_000
}
