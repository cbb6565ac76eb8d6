// The part of a report that needs prices: each closed year's account, and the open year's under
// each plan.
import time { Date }
import ./account { Account }
import ./contract { Contract }
import ./day { Day, add_up }
import ./ledger { Ledger }
import ./lots { Lot }
import ./outlook { Outlook }
import ./plan { Plan, Target }
import ./spec/account_spec { are_accounts_of, closes_with, is_row_of, shortfalls_of }
import ./spec/ledger_spec { Kind }
import ./spec/lots_spec { quantity_of }
import ./spec/plan_spec { keeps_to_plan }
import ./units { DailyQuantity, max_daily_quantity }

pub data Money {
  closed_years: List<Account>,
  plans: List<PricedPlan>,  // Empty once the contract has ended.
}

// The open year's whole account, if the buyer keeps to the plan.
pub data PricedPlan { plan: Plan, account: Account }

// What a plan takes each day, or all that can flow if that's less. It's as in a Target.
data Schedule { plan: Plan, rate: DailyQuantity, slower_days: Size = 0 }

// `ledger` is the contract's replay up to `today`. Returns none if the contract has no prices.
internal fn Money.of(contract: Contract, ledger: Ledger, outlook: Outlook?, today: Date) -> Money? {
  proved require ledger.statements.size <= contract.years.size
    and ledger.carry() == contract.terms.carry()
  proved require every y, statement in ledger.statements {
    contract.years[y].adds_up_to(statement.totals)
  }

  claim (result is none) == (contract.prices is none)
  claim if result is some(money) {
    are_accounts_of(contract, ledger.statements, money.closed_years)
  }

  claim if result is some(money) {
    money.plans.is_empty() == (outlook is none)
      and if outlook is some(advice) {
        every row in money.plans { is_row_of(contract, ledger.statements, advice, today, row) }
      }
  }

  prices = try contract.prices
  var closed_years = List<Account>(), shortfalls = List<Lot>()
  for y, statement in ledger.statements {
    invariant shortfalls == shortfalls_of(ledger.statements[..y], prices)
    invariant Kind.prepaid.held(ledger.statements[..y]) <= quantity_of(shortfalls)
    invariant are_accounts_of(contract, ledger.statements[..y], closed_years)

    account = Account.of(contract.terms, shortfalls, contract.years[y].days, prices[y], statement)
    shortfalls.push(Lot { quantity: statement.settled.shortfall, price: account.price_paid.price })
    closed_years.push(account)
  }

  advice = outlook else return Money { closed_years, plans: [] }
  index = ledger.statements.size
  open = contract.years[index]
  gone = open.days_before(today)
  plans = schedules(advice, open.days[gone..]).map(schedule => {
    days = open.days[..gone] + schedule.applied_to(open.days[gone..])
    var closing = copy ledger
    statement = closing.close_year(add_up(open.year.minimum, days))
    account = Account.of(contract.terms, shortfalls, days, prices[index], statement)
    prove keeps_to_plan(schedule.plan, advice, days[gone..])
    prove closes_with(contract, ledger.statements, today, days[gone..], statement, account)
    PricedPlan { plan: schedule.plan, account }
  })

  Money { closed_years, plans }
}

spec fn Schedule.is_from(self, outlook: Outlook) -> Bool {
  match @plan {
    :nothing_more => @rate == 0 and @slower_days == 0
    :meet_minimum => @has_pace_of(outlook.meet_minimum)
    :save_expiring => @has_pace_of(outlook.save_expiring)
    :save_all => @has_pace_of(outlook.save_all)
    :full_intake | :full_requests => @rate == max_daily_quantity and @slower_days == 0
  }
}

spec fn Schedule.has_pace_of(self, target: Target) -> Bool {
  target.pace == :daily(@rate) and target.slower_days == @slower_days
}

fn schedules(outlook: Outlook, days_left: [Day]) -> List<Schedule> {
  claim result.size > 0 and every schedule in result { schedule.is_from(outlook) }

  var all: List<Schedule> = [Schedule { plan: :nothing_more, rate: 0 }]
  for (plan, target) in outlook.goals() {
    // Each goal includes the ones before it, so the rest are out of reach too.
    :daily(rate) = target.pace else {
      all.push(Schedule { plan: :full_intake, rate: max_daily_quantity })
      if days_left.any(day => day.seller_limit < day.buyer_limit) {
        all.push(Schedule { plan: :full_requests, rate: max_daily_quantity })
      }

      break
    }

    all.push(Schedule { plan, rate, slower_days: target.slower_days })
  }

  all
}

fn Schedule.applied_to(self, days_left: [Day]) -> List<Day> {
  if @plan is :full_requests { return days_left.map(day => day.requesting_all()) }
  List.filled_by(days_left.size, d => {
    days_left[d].taking(if d < days_left.size - @slower_days { @rate } else { @rate - 1 })
  })
}
