import random
import ./model { History }

test "closed years match a model that follows each unit" (seed: u64) {
  var rng = random.new(seed)
  history = History.random(edit rng)
  report = Report.of(history.contract(), Date { year: 2040, month: 1, day: 1 })
  expected_years = history.settle()
  expect report.outlook is none and report.closed_years.size == expected_years.size
  expect report.unrecorded_days == history.dates().size - history.deliveries.size
  for index, expected in expected_years {
    year = report.closed_years[index].statement
    expect year.settled.shortfall == expected.shortfall
    expect year.settled.recovered == expected.recovered
    expect year.settled.surplus_used == expected.surplus_used
    expect year.settled.surplus_earned == expected.surplus_earned
    expect year.prepaid_expired == expected.prepaid_expired.size
    expect year.surplus_expired == expected.surplus_expired.size
    expect year.prepaid_left == expected.prepaid.size
    expect year.surplus_left == expected.surplus.size
  }
}
