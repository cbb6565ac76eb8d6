const nothing = Settlement {
  excused: 0,
  surplus_used: 0,
  shortfall: 0,
  toward_minimum: 0,
  recovered: 0,
  surplus_earned: 0,
}

// Settles a year whose minimum is 100.
fn settled(
  taken: Quantity,
  undelivered: Quantity = 0,
  prepaid: Quantity = 0,
  surplus: Quantity = 0,
) -> Settlement {
  settle(Totals { minimum: 100, undelivered, taken }, Rights { prepaid, surplus })
}

test "what isn't taken is a shortfall, unless the seller failed to deliver it" {
  expect settled(70) == Settlement { ..nothing, toward_minimum: 70, shortfall: 30 }
  expect settled(70, undelivered: 20)
    == Settlement { ..nothing, toward_minimum: 70, excused: 20, shortfall: 10 }
  expect settled(0, undelivered: 500) == Settlement { ..nothing, excused: 100 }
}

test "gas meets the minimum, then recovers prepaid gas, then earns a surplus" {
  met = Settlement { ..nothing, toward_minimum: 100 }
  expect settled(100, prepaid: 30) == met
  expect settled(101, prepaid: 30) == Settlement { ..met, recovered: 1 }
  expect settled(145, prepaid: 30) == Settlement { ..met, recovered: 30, surplus_earned: 15 }
}

test "a surplus is spent only as far as it's needed" {
  expect settled(50, surplus: 40)
    == Settlement { ..nothing, toward_minimum: 50, surplus_used: 40, shortfall: 10 }
  expect settled(90, surplus: 40) == Settlement { ..nothing, toward_minimum: 90, surplus_used: 10 }
  expect settled(105, surplus: 40)
    == Settlement { ..nothing, toward_minimum: 100, surplus_earned: 5 }
}

test "prepaid gas is recovered above the minimum that a surplus lowered" {
  expect settled(70, prepaid: 30, surplus: 40)
    == Settlement { ..nothing, toward_minimum: 60, surplus_used: 40, recovered: 10 }
}
