fn lots(pairs: [(Quantity, Price)]) -> List<Lot> {
  pairs.map(((quantity, price)) => Lot { quantity, price })
}

test "a run of units costs each one's own price" {
  days = lots([(10, 1), (0, 500), (10, 2), (10, 3)])
  expect cost_of(days, 0, 30) == 60_0000
  expect cost_of(days, 9, 21) == 24_0000
  expect cost_of(days, 15, 15) == 0
}

test "a unit that's cheaper than what was paid gives nothing back" {
  expect cost_of(lots([(10, 1), (10, 3)]), 0, 20, paid: 2.5) == 5_0000
}

test "prepaid gas is the newest, and each year's part is rounded by itself" {
  shortfalls = lots([(5, 100), (1, 0.005), (1, 0.005)])
  expect worth_of(shortfalls, 0) == 0
  expect worth_of(shortfalls, 2) == 2
  expect worth_of(shortfalls, 3) == 100_02
}

test "the first gas that's recovered draws on the oldest that's held" {
  days = lots([(103, 30), (4, 45)])
  shortfalls = lots([(9, 1), (5, 20), (5, 40)])

  // Two units at 30 less 20, one at 30 less 40, and three at 45 less 40.
  expect top_up_on(days, 100, 106, shortfalls, 7) == 35_0000
}
