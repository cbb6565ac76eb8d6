// Closes a year, with a minimum of 100, for each amount that's taken.
fn after(taken: [Quantity], surplus_cap: Quantity? = none) -> Ledger {
  var ledger = Ledger.new(contract_years: 10, prepaid_years: 2, surplus_years: 1, surplus_cap)
  for amount in taken {
    _ = ledger.close_year(Totals { minimum: 100, undelivered: 0, taken: amount })
  }

  ledger
}

test "a shortfall is prepaid gas until it's recovered or expires" {
  years = after([60, 110, 105, 120]).statements
  expect years.map(year => year.settled.recovered) == [0, 10, 5, 0]
  expect years.map(year => year.prepaid_expired) == [0, 0, 25, 0]
  expect years.map(year => year.prepaid_left) == [40, 30, 0, 0]
  expect years.map(year => year.surplus_left) == [0, 0, 0, 20]
}

test "a surplus isn't renewed by a year that didn't need it" {
  years = after([130, 100, 70]).statements
  expect years.map(year => year.surplus_expired) == [0, 30, 0]
  expect years[2].settled.shortfall == 30
}

test "a surplus doesn't pay off an earlier shortfall twice" {
  ledger = after([60, 150])
  expect ledger.prepaid.total() == 0 and ledger.surplus.left == [0, 10]
}

test "the cap limits how far a surplus lowers one minimum" {
  year = after([150, 60], surplus_cap: 15).statements[1]
  expect year.settled.surplus_used == 15 and year.settled.shortfall == 25
  expect year.surplus_expired == 35
}

test "gas above a minimum that the seller's failures lowered is a surplus" {
  var ledger = after([])
  expect ledger.close_year(Totals { minimum: 100, undelivered: 50, taken: 100 }).surplus_left == 50
}

test "the seller's failure doesn't extend a right" {
  var ledger = after([60, 100])
  year = ledger.close_year(Totals { minimum: 100, undelivered: 140, taken: 0 })
  expect year.settled.shortfall == 0 and year.prepaid_expired == 40
}
