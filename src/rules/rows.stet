// Rule 11 of NOTES.md: a year that keeps to a row of the last table closes with that row's figures.
import time { Date }
import ../account { Account }
import ../contract { Contract }
import ../day { Day }
import ../ledger { Statement }
import ../money { PricedPlan }
import ../outlook { Outlook }
import ../report { Report }
import ../spec/account_spec { closes_with, is_row_of }
import ../spec/plan_spec { keeps_to_plan }
import ./two_reports { is_filled_from, the_past_is_reported_alike }

// Rule 11.
pub proof fn a_row_comes_true(now: Contract, today: Date, later: Contract, then: Date) {
  claim if Report.of(now, today) returns advice and Report.of(later, then) returns outcome {
    open = advice.closed_years.size
    if advice.outlook is some(outlook)
        and advice.money is some(money)
        and open < outcome.closed_years.size
        and is_filled_from(now, later, open, today)
        and later.prices == now.prices {
      days = later.years[open].days[now.years[open].days_gone(today).size..]
      outcome.money is some(billed) and every row in money.plans {
        if keeps_to_plan(row.plan, outlook, days) { billed.closed_years[open] == row.account }
      }
    }
  }

  if Report.of(now, today) returns advice and Report.of(later, then) returns outcome {
    open = advice.closed_years.size
    if advice.outlook is some(outlook)
        and advice.money is some(money)
        and outcome.money is some(billed)
        and open < outcome.closed_years.size
        and is_filled_from(now, later, open, today)
        and later.prices == now.prices {
      gone = now.years[open].days_gone(today)
      days = later.years[open].days[gone.size..]
      closed = advice.statements()
      year = outcome.statements()[open]
      account = billed.closed_years[open]
      the_past_is_reported_alike(now, later, advice, outcome)
      prove later.years[open].days == gone + days
      prove closes_with(now, closed, today, days, year, account)
      prove every row in money.plans {
        if keeps_to_plan(row.plan, outlook, days) { account == row.account }
      } by {
        if keeps_to_plan(row.plan, outlook, days) {
          a_row_is_the_only_outcome(now, closed, outlook, today, row, days, year, account)
        }
      }
    }
  }
}

// ## The lemmas

proof fn a_row_is_the_only_outcome(
  contract: Contract,
  closed: [Statement],
  outlook: Outlook,
  today: Date,
  row: PricedPlan,
  days: [Day],
  year: Statement,
  account: Account,
) {
  require is_row_of(contract, closed, outlook, today, row)
    and keeps_to_plan(row.plan, outlook, days)
  require closes_with(contract, closed, today, days, year, account)

  claim account == row.account

  prove every rest: List<Day>, planned: Statement {
    if keeps_to_plan(row.plan, outlook, rest)
        and closes_with(contract, closed, today, rest, planned, row.account) {
      account == row.account
    }
  } by {
    if keeps_to_plan(row.plan, outlook, rest)
        and closes_with(contract, closed, today, rest, planned, row.account) {
      the_same_gas_closes_alike(
        contract, closed, today, days, year, account, rest, planned, row.account,
      )
    }
  }
}

proof fn the_same_gas_closes_alike(
  contract: Contract,
  closed: [Statement],
  today: Date,
  days: [Day],
  year: Statement,
  account: Account,
  other_days: [Day],
  other_year: Statement,
  other_account: Account,
) {
  require closes_with(contract, closed, today, days, year, account)
  require closes_with(contract, closed, today, other_days, other_year, other_account)
  require every d, day in days {
    day.delivered == other_days[d].delivered
      and day.seller_failure() == other_days[d].seller_failure()
  }

  claim account == other_account

  // The two years have the same totals, so they have the same statement.
  prove days.sum(day => day.delivered) == other_days.sum(day => day.delivered)
  prove days.sum(day => day.seller_failure()) == other_days.sum(day => day.seller_failure())
  prove year == other_year
}
