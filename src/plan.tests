fn days_of(capacities: [DailyQuantity]) -> List<Day> {
  capacities.map(capacity => Day { share: 0, seller_limit: 150, buyer_limit: capacity })
}

test "the pace is rounded up to a whole unit" {
  days = days_of([150, 150, 150])
  expect slowest_pace(0, days) == :daily(0)
  expect slowest_pace(300, days) == :daily(100)
  expect slowest_pace(301, days) == :daily(101)
}

test "the other days make up for an outage" {
  days = days_of([150, 0, 20, 150])
  expect slowest_pace(300, days) == :daily(140)
  expect slowest_pace(320, days) == :daily(150)
  expect slowest_pace(327, days) == :out_of_reach_by(7)
  expect slowest_pace(1, []) == :out_of_reach_by(1)
}

test "the last days give back what rounding added, unless an outage already holds them lower" {
  expect days_to_slow(300, 100, days_of([150, 150, 150])) == 0
  expect days_to_slow(301, 101, days_of([150, 150, 150])) == 2
  expect days_to_slow(321, 101, days_of([150, 150, 150, 20])) == 3
  expect days_to_slow(0, 0, days_of([150])) == 0
}

test "prepaid gas comes on top of the lowered minimum" {
  expected = Totals { minimum: 1000, undelivered: 100, taken: 700 }
  rights = Rights { prepaid: 90, surplus: 50 }
  days = days_of([150, 150])
  expect Target.of(expected, rights, 0, days) == Target { quantity: 150, pace: :daily(75) }
  expect Target.of(expected, rights, 60, days) == Target { quantity: 210, pace: :daily(105) }
  expect Target.of(Totals { ..expected, taken: 999 }, rights, 60, days).quantity == 0
}
