import json
import random
import time { Date }
import ./amount { Amount }
import ./model { History, ModelAccount }
import ./report { Report }

const after_the_end = Date { year: 2040, month: 1, day: 1 }

fn money_on(history: History, today: Date) -> Money {
  Report.of(history.contract(), today).money else panic("it has prices")
}

fn cents(amount: Amount) -> Int { Int(i128(amount)) }

fn as_model(account: Account) -> ModelAccount {
  ModelAccount {
    gas_bought: cents(account.gas_bought),
    top_up: cents(account.top_up),
    shortfall: cents(account.shortfall),
    refund: cents(account.refund),
    bill: cents(account.bill),
    price_paid: account.price_paid.price.units,
    recovered: cents(account.recovered),
    lost: cents(account.lost),
    left: cents(account.left),
  }
}

test "closed years' accounts match a model that prices each unit" (seed: u64) {
  var rng = random.new(seed)
  history = History.random_with_prices(edit rng)
  expected = history.accounts()
  expect money_on(history, after_the_end).closed_years.map(as_model) == expected

  open = rng.below(expected.size)
  today = history.dates_of(open)[rng.below(365)]
  expect money_on(history, today).closed_years.map(as_model) == expected[..open]
}

test "prices change nothing else in the report, and it reads back from JSON" (seed: u64) {
  var rng = random.new(seed)
  history = History.random_with_prices(edit rng)
  today = history.dates()[rng.below(history.dates().size)]
  report = Report.of(history.contract(), today)
  expect Report.of(History { ..history, prices: [] }.contract(), today)
    == Report { ..report, money: none }
  expect json.decode<Report>(json.encode(report)) == report
}

test "the random prices reach the rare cases" {
  var rng = random.new(1), accounts = List<Account>()
  for _ in 0..300 {
    accounts.append(money_on(History.random_with_prices(edit rng), after_the_end).closed_years)
  }

  expect accounts.any(year => year.top_up > 0 and year.left > 0)
  expect accounts.any(year => year.recovered > 0 and year.refund > 0)
  expect accounts.any(year => year.shortfall > 0 and year.refund > 0)
  expect accounts.any(year => year.recovered > 0 and year.lost > 0 and year.left > 0)
  expect accounts.any(year => year.bill < 0)
}
