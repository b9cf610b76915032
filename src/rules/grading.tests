const tables = Tables {
  moisture: [
    Band { up_to: 15 },
    Band { up_to: 16, shrink: 1.4, discount: 0.04 },
    Band { up_to: 20, shrink: 7, discount: 0.2 },
  ],
  damage: [Band { up_to: 5 }, Band { up_to: 10, shrink: 2, discount: 0.1 }],
}

test "dry, sound corn is 56 pounds to the bushel" {
  expect grade(tables, 56_000, each(0, 12, 15), each(0, 5)) == Grade { bushels: 1000, discount: 0 }
}

test "a reading takes the first row that reaches it" {
  expect grade(tables, 56_000, each(15.0001, 16), 0) == Grade { bushels: 986, discount: 0.04 }
  expect grade(tables, 56_000, each(16.1, 20), 0) == Grade { bushels: 930, discount: 0.2 }
}

test "damage shrinks the dried weight, and the discounts add up" {
  expect grade(tables, 56_000, 18, 6) == Grade { bushels: 911.4, discount: 0.3 }
}

test "corn that's past a table is refused" {
  expect grade(tables, 56_000, 20.1, 0) fails :too_wet
  expect grade(tables, 56_000, 15, 10.1) fails :too_damaged
}

test "bushels are rounded to the nearest hundredth, and a half goes to the seller" {
  expect payable_bushels(50_000, 0, 0) == 892.86
  expect payable_bushels(3, 0, 0) == 0.05
  expect payable_bushels(7, 0, 0) == 0.13
  expect payable_bushels(1_000_000, 100, 0) == 0
}

test "a table has to rise" {
  expect not is_rising([])
  expect not is_rising([Band { up_to: 15 }, Band { up_to: each(14, 15) }])
}
