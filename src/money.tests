import json
import random
import time { Date }
import ./amount { Amount }
import ./helpers { rate_on }
import ./model { History, ModelAccount, following, requesting }
import ./morning { Morning, random_morning, random_morning_in }
import ./report { Report }
import ./terms { Terms }

const after_the_end = Date { year: 2040, month: 1, day: 1 }

fn money_on(history: History, today: Date) -> Money {
  Report.of(history.contract(), today).money else panic("it has prices")
}

fn Morning.money(self) -> Money { @report.money else panic("it has prices") }

fn cents(amount: Amount) -> Int { Int(i128(amount)) }

fn as_model(account: Account) -> ModelAccount {
  ModelAccount {
    gas_bought: cents(account.gas_bought),
    top_up: cents(account.top_up),
    shortfall: cents(account.shortfall),
    refund: cents(account.refund),
    bill: cents(account.bill),
    price_paid: account.price_paid.price.units,
    recovered: cents(account.recovered),
    lost: cents(account.lost),
    left: cents(account.left),
  }
}

type Flavor = ordinary | failures | failures_and_surplus

fn random_history(edit rng: random.Rng, flavor: Flavor) -> History {
  match flavor {
    :ordinary => History.random_with_prices(edit rng)
    :failures => History.random_with_failures(edit rng)
    :failures_and_surplus => History.random_with_surplus(edit rng)
  }
}

test "closed years' accounts match a model that prices each unit" (seed: u64) {
  var rng = random.new(seed)
  history = random_history(edit rng, each(Flavor.all))
  expected = history.accounts()
  expect money_on(history, after_the_end).closed_years.map(as_model) == expected

  open = rng.below(expected.size)
  expect random_morning_in(history, open, edit rng).money().closed_years.map(as_model)
    == expected[..open]
}

// What the plan says to take on `day`.
fn rate_of(plan: Plan, outlook: Outlook, day: Date) -> Int {
  target = match plan {
    :nothing_more => return 0
    :meet_minimum => outlook.meet_minimum
    :save_expiring => outlook.save_expiring
    :save_all => outlook.save_all
    :full_intake | :full_requests => return max_daily_quantity
  }

  rate_on(target, day, outlook.last_day) else panic("a plan is within reach")
}

test "a year that keeps to a plan closes with its figures, here and in the model" (seed: u64) {
  var rng = random.new(seed)
  history = random_history(edit rng, each(Flavor.all))
  morning = random_morning(history, edit rng)
  Morning { today, outlook, open, .. } = morning
  for row in morning.money().plans {
    future = if row.plan is :full_requests {
      requesting(history, today, day => history.limit(:buyer, day))
    } else {
      following(history, today, outlook.last_day, day => rate_of(row.plan, outlook, day))
    }

    expect money_on(future, after_the_end).closed_years[open] == row.account
    expect future.accounts()[open] == as_model(row.account)
  }
}

test "no requests lose less prepaid gas than the last row shows" (seed: u64) {
  var rng = random.new(seed)
  history = random_history(edit rng, each(Flavor.all))
  open = rng.below(history.terms.minimums.size)
  morning = random_morning_in(history, open, edit rng)
  last_row = morning.money().plans.last() else panic("an open year has a row")
  for future in [
    requesting(history, morning.today, _ => rng.below(6)),
    requesting(history, morning.today, _ => 5),
  ] {
    expect future.accounts()[open].lost >= cents(last_row.account.lost)
  }
}

test "each goal that's shown has a plan, and those out of reach give way to the last" (seed: u64) {
  var rng = random.new(seed)
  history = History.random_with_prices(edit rng)
  expect money_on(history, after_the_end).plans.is_empty()
  for year in 0..history.terms.minimums.size {
    morning = random_morning_in(history, year, edit rng)
    outlook = morning.outlook
    var expected: List<Plan> = [:nothing_more]
    for (plan, target) in outlook.goals() {
      if target.pace is :daily(_) { expected.push(plan) }
    }

    if outlook.save_all.pace is :out_of_reach_by(_) {
      expected.push(:full_intake)
      days_left = morning.today.through(outlook.last_day)
      if days_left.any(day => history.limit(:seller, day) < history.limit(:buyer, day)) {
        expected.push(:full_requests)
      }
    }

    expect morning.money().plans.map(row => row.plan) == expected
  }
}

test "the random contracts reach every plan" {
  var rng = random.new(1), plans = Set<Plan>()
  for _ in 0..500 {
    history = History.random_with_prices(edit rng)
    plans.extend(random_morning(history, edit rng).money().plans.map(row => row.plan))
  }

  expect plans == Set.of(Plan.all)
}

test "prices change nothing else in the report, and it reads back from JSON" (seed: u64) {
  var rng = random.new(seed)
  history = History.random_with_prices(edit rng)
  Morning { today, report, .. } = random_morning(history, edit rng)
  expect Report.of(History { ..history, prices: [] }.contract(), today)
    == Report { ..report, money: none }
  expect json.decode<Report>(json.encode(report)) == report
}

test "the random prices reach the rare cases" {
  var rng = random.new(1), accounts = List<Account>()
  for _ in 0..300 {
    accounts.append(money_on(History.random_with_prices(edit rng), after_the_end).closed_years)
  }

  expect accounts.any(year => year.top_up > 0 and year.left > 0)
  expect accounts.any(year => year.recovered > 0 and year.refund > 0)
  expect accounts.any(year => year.shortfall > 0 and year.refund > 0)
  expect accounts.any(year => year.recovered > 0 and year.lost > 0 and year.left > 0)
  expect accounts.any(year => year.bill < 0)
}

fn without_the_refund(history: History) -> History {
  History { ..history, terms: Terms { ..history.terms, refund_undelivered: false } }
}

// Checks that the refund is no lower, and puts its rise back on the bill and on what's lost.
fn undo_refund(edit account: Account, without: Account) {
  rise = account.refund - without.refund
  expect rise >= 0
  account.refund -= rise
  account.bill += rise
  account.lost += rise
}

test "refund_undelivered only moves money from what's lost to the refund" (seed: u64) {
  var rng = random.new(seed)
  history = random_history(edit rng, each(Flavor.failures, Flavor.failures_and_surplus))
  for today in [random_morning(history, edit rng).today, after_the_end] {
    without = money_on(without_the_refund(history), today)
    var report = Report.of(history.contract(), today)
    edit money = report.money else panic("it has prices")
    for y, account in without.closed_years { undo_refund(edit money.closed_years[y], account) }
    for p, row in without.plans { undo_refund(edit money.plans[p].account, row.account) }
    expect report == Report.of(without_the_refund(history).contract(), today)
  }
}

test "the random failures reach the rare refunds" {
  var rng = random.new(1), refunds = List<(Account, Account)>()
  for _ in 0..300 {
    history = History.random_with_failures(edit rng)
    without = money_on(without_the_refund(history), after_the_end).closed_years
    for y, year in money_on(history, after_the_end).closed_years {
      if year.refund > without[y].refund { refunds.push((year, without[y])) }
    }
  }

  expect refunds.any(((year, _)) => year.recovered > 0 and year.lost > 0 and year.left > 0)
  expect refunds.any(((year, _)) => year.lost == 0 and year.left > 0)
  expect refunds.any(((year, without)) => year.lost > 0 and without.refund > 0)
}

test "the random surpluses reach a refund of excused units, and one that a surplus spares" {
  var rng = random.new(1), refunded = 0, spared = 0
  for _ in 0..300 {
    history = History.random_with_surplus(edit rng)
    with_term = money_on(history, after_the_end).closed_years
    without = money_on(without_the_refund(history), after_the_end).closed_years
    for y, year in history.settle() {
      if not (0 < year.failed == year.excused) or year.obligation > 0 { continue }
      if with_term[y].refund > without[y].refund { refunded += 1 }
      if with_term[y].lost > 0 and not year.surplus.is_empty() { spared += 1 }
    }
  }

  expect refunded > 0 and spared > 0
}
