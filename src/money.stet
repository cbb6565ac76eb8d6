// The part of a report that needs prices: each closed year's account, and the open year's under
// each plan.
import time { Date }
import ./account { Account }
import ./contract { Contract }
import ./day { Day, add_up }
import ./ledger { Ledger }
import ./lots { Lot }
import ./outlook { Outlook }
import ./plan { Plan }
import ./prices { Price }
import ./spec/account_spec { are_accounts_of, closes_with, is_row_of, shortfalls_of }
import ./spec/ledger_spec { Kind }
import ./spec/lots_spec { quantity_of }
import ./spec/plan_spec { are_filled, keeps_to_plan }
import ./units { max_daily_quantity }

pub data Money {
  closed_years: List<Account>,
  plans: List<PricedPlan>,  // Empty once the contract has ended.
}

// The open year's whole account, if the buyer keeps to the plan.
pub data PricedPlan { plan: Plan, account: Account }

// `ledger` is the contract's replay up to `today`. Returns none if the contract has no prices.
internal fn Money.of(contract: Contract, ledger: Ledger, outlook: Outlook?, today: Date) -> Money? {
  proved require ledger.statements.size <= contract.years.size
    and ledger.carry() == contract.terms.carry()
  proved require every y, statement in ledger.statements {
    contract.years[y].adds_up_to(statement.totals)
  }

  claim (result is none) == (contract.prices is none)
  claim if result is some(money) {
    are_accounts_of(contract, ledger.statements, money.closed_years)
  }

  claim if result is some(money) {
    money.plans.is_empty() == (outlook is none)
      and if outlook is some(advice) {
        every row in money.plans { is_row_of(contract, ledger.statements, advice, today, row) }
      }
  }

  prices = try contract.prices
  (closed_years, shortfalls) = bill_closed_years(contract, prices, ledger)
  advice = outlook else return Money { closed_years, plans: [] }
  Money { closed_years, plans: price_plans(contract, prices, ledger, shortfalls, advice, today) }
}

// Returns each closed year's account, and its shortfall at the price that was paid for it.
fn bill_closed_years(
  contract: Contract,
  prices: List<List<Price>>,
  ledger: Ledger,
) -> (List<Account>, List<Lot>) {
  proved require contract.prices == prices
  proved require ledger.statements.size <= contract.years.size
    and ledger.carry() == contract.terms.carry()
  proved require every y, statement in ledger.statements {
    contract.years[y].adds_up_to(statement.totals)
  }

  claim are_accounts_of(contract, ledger.statements, result.0)
  claim result.1 == shortfalls_of(ledger.statements, prices)
  claim Kind.prepaid.held(ledger.statements) <= quantity_of(result.1)

  var accounts = List<Account>(), shortfalls = List<Lot>()
  for y, statement in ledger.statements {
    invariant shortfalls == shortfalls_of(ledger.statements[..y], prices)
    invariant Kind.prepaid.held(ledger.statements[..y]) <= quantity_of(shortfalls)

    // Each year so far has its right account.
    invariant are_accounts_of(contract, ledger.statements[..y], accounts)

    account = Account.of(contract.terms, shortfalls, contract.years[y].days, prices[y], statement)
    shortfalls.push(Lot { quantity: statement.settled.shortfall, price: account.price_paid.price })
    accounts.push(account)
  }

  (accounts, shortfalls)
}

// Closes the open year under each plan. `shortfalls` are those of the closed years.
fn price_plans(
  contract: Contract,
  prices: List<List<Price>>,
  ledger: Ledger,
  shortfalls: [Lot],
  outlook: Outlook,
  today: Date,
) -> List<PricedPlan> {
  proved require contract.prices == prices
  proved require ledger.statements.size <= contract.years.size
    and ledger.carry() == contract.terms.carry()
  proved require shortfalls == shortfalls_of(ledger.statements, prices)
  proved require Kind.prepaid.held(ledger.statements) <= quantity_of(shortfalls)

  claim result.size > 0
  claim every row in result { is_row_of(contract, ledger.statements, outlook, today, row) }

  index = ledger.statements.size
  open = contract.years[index]
  gone = open.days_before(today)
  plans_to_show(outlook, open.days[gone..]).map(plan => {
    days = open.days[..gone] + days_under(plan, outlook, open.days[gone..])
    var closing = copy ledger
    statement = closing.close_year(add_up(open.year.minimum, days))
    account = Account.of(contract.terms, shortfalls, days, prices[index], statement)
    prove keeps_to_plan(plan, outlook, days[gone..])
    prove closes_with(contract, ledger.statements, today, days[gone..], statement, account)
    PricedPlan { plan, account }
  })
}

// The rows of the last table. Goals that are out of reach give way to doing all that can be done.
fn plans_to_show(outlook: Outlook, days_left: [Day]) -> List<Plan> {
  claim result.size > 0 and every plan in result { is_in_reach(plan, outlook) }

  var plans: List<Plan> = [:nothing_more]
  for (plan, target) in outlook.goals() {
    if target.pace is :daily(_) { plans.push(plan) }
  }

  if outlook.has_goal_out_of_reach() {
    plans.push(:full_intake)
    if days_left.any(day => day.seller_limit < day.buyer_limit) { plans.push(:full_requests) }
  }

  plans
}

// The days that are left, as they go if the buyer keeps to the plan.
fn days_under(plan: Plan, outlook: Outlook, days_left: [Day]) -> List<Day> {
  proved require is_in_reach(plan, outlook)

  claim keeps_to_plan(plan, outlook, result) and are_filled(days_left, result)

  match plan {
    :nothing_more => days_left.map(day => day.taking(0))
    :meet_minimum => outlook.meet_minimum.applied_to(days_left)
    :save_expiring => outlook.save_expiring.applied_to(days_left)
    :save_all => outlook.save_all.applied_to(days_left)
    :full_intake => days_left.map(day => day.taking(max_daily_quantity))
    :full_requests => days_left.map(day => day.requesting_all())
  }
}

spec fn is_in_reach(plan: Plan, outlook: Outlook) -> Bool {
  match plan {
    :meet_minimum => outlook.meet_minimum.pace is :daily(_)
    :save_expiring => outlook.save_expiring.pace is :daily(_)
    :save_all => outlook.save_all.pace is :daily(_)
    :nothing_more | :full_intake | :full_requests => true
  }
}
