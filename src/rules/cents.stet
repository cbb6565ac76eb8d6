// Rule 10 of NOTES.md: every cent that was paid for a shortfall is recovered, refunded, lost or
// left.
import time { Date }
import ../account { Account }
import ../contract { Contract }
import ../day { Day }
import ../ledger { Statement }
import ../lots { Lot }
import ../money { PricedPlan }
import ../outlook { Outlook }
import ../report { Report }
import ../spec/account_spec {
  Billing, are_accounts_of, closes_with, is_account_of, is_row_of, shortfalls_of,
}
import ../spec/ledger_spec { Kind }
import ../spec/lots_spec { less_is_worth_no_more, units_worth }

// What's left once these years have closed.
pub spec fn worth_left(years: [Account]) -> Int {
  if years.size == 0 { 0 } else { i128(years[years.size - 1].left) }
}

pub spec fn has_every_cent(years: [Account]) -> Bool {
  years.sum(year => i128(year.shortfall))
      == years.sum(year => i128(year.recovered))
        + years.sum(year => i128(year.refund))
        + years.sum(year => i128(year.lost))
        + worth_left(years)
    and every year in years {
      year.recovered >= 0 and year.refund >= 0 and year.lost >= 0 and year.left >= 0
    }
}

// No cent is put down to something that happened to no gas.
pub spec fn follows_the_gas(account: Account, year: Statement) -> Bool {
  (account.shortfall == 0 or year.settled.shortfall > 0)
    and (account.recovered == 0 or year.settled.recovered > 0)
    and (account.refund == account.lost == 0 or year.prepaid_expired > 0)
    and (account.left == 0 or year.prepaid_left > 0)
}

// Rule 10, in the closed years and under each plan.
pub proof fn no_cent_vanishes(contract: Contract, today: Date) {
  claim if Report.of(contract, today) returns report and report.money is some(money) {
    has_every_cent(money.closed_years)
      and (every row in money.plans { has_every_cent(money.closed_years + [row.account]) })
      and (report.outlook is not none or worth_left(money.closed_years) == 0)
      and every y, account in money.closed_years {
        follows_the_gas(account, report.closed_years[y].statement)
      }
  }

  if Report.of(contract, today) returns report and report.money is some(money) {
    closed = report.statements()
    the_cents_add_up(contract, closed, money.closed_years)
    if report.outlook is some(outlook) {
      prove every row in money.plans { has_every_cent(money.closed_years + [row.account]) } by {
        a_row_keeps_every_cent(contract, closed, money.closed_years, outlook, today, row)
      }
    }
  }
}

// ## The lemmas

// The accounts have every cent, and what they leave is the worth of the gas that's held.
spec fn are_in_balance(contract: Contract, years: [Statement], accounts: [Account]) -> Bool {
  prices = contract.prices else return false
  years.size <= prices.size
    and has_every_cent(accounts)
    and worth_left(accounts) == units_worth(shortfalls_of(years, prices), Kind.prepaid.held(years))
}

proof fn a_year_keeps_every_cent(billing: Billing, closed: [Statement], account: Account) {
  require billing.values_the_prepaid_gas(account) and billing.earlier.size == closed.size
  require billing.terms.carry().follows(closed, billing.year)

  claim account.recovered >= 0 and account.refund >= 0 and account.lost >= 0 and account.left >= 0
  claim follows_the_gas(account, billing.year)

  year = billing.year
  unrecovered = year.rights.prepaid - year.settled.recovered
  own = Lot { quantity: year.settled.shortfall, price: billing.price_paid }
  all = billing.earlier + [own]
  less_is_worth_no_more(billing.earlier, unrecovered, year.rights.prepaid)
  less_is_worth_no_more(billing.earlier, unrecovered - billing.refunded_units(), unrecovered)
  less_is_worth_no_more(
    all,
    year.prepaid_left,
    unrecovered - billing.refunded_units() + own.quantity,
  )
}

proof fn the_balance_is_kept(
  contract: Contract,
  closed: [Statement],
  accounts: [Account],
  days: [Day],
  year: Statement,
  account: Account,
) {
  require are_in_balance(contract, closed, accounts)
    and contract.terms.carry().follows(closed, year)
  require is_account_of(contract, closed, days, year, account)

  claim are_in_balance(contract, closed + [year], accounts + [account])
  claim follows_the_gas(account, year)

  if contract.prices is some(prices) {
    billing =
      Billing.of(contract.terms, shortfalls_of(closed, prices), days, prices[closed.size], year)
    a_year_keeps_every_cent(billing, closed, account)
    own = Lot { quantity: year.settled.shortfall, price: billing.price_paid }
    prove shortfalls_of(closed + [year], prices) == billing.earlier + [own]
  }
}

proof fn the_cents_add_up(contract: Contract, years: [Statement], accounts: [Account]) {
  require contract.prices is not none and are_accounts_of(contract, years, accounts)
  require contract.terms.carry().is_kept_by(years)
  decreases years.size

  claim are_in_balance(contract, years, accounts)
  claim every y, account in accounts { follows_the_gas(account, years[y]) }

  if years.size > 0 {
    y = years.size - 1
    the_cents_add_up(contract, years[..y], accounts[..y])
    the_balance_is_kept(
      contract,
      years[..y],
      accounts[..y],
      contract.years[y].days,
      years[y],
      accounts[y],
    )
  }
}

proof fn a_row_keeps_every_cent(
  contract: Contract,
  closed: [Statement],
  accounts: [Account],
  outlook: Outlook,
  today: Date,
  row: PricedPlan,
) {
  require are_in_balance(contract, closed, accounts)
    and is_row_of(contract, closed, outlook, today, row)

  claim has_every_cent(accounts + [row.account])

  prove every rest: List<Day>, year: Statement {
    if closes_with(contract, closed, today, rest, year, row.account) {
      has_every_cent(accounts + [row.account])
    }
  } by {
    if closes_with(contract, closed, today, rest, year, row.account) {
      days = contract.years[closed.size].days_gone(today) + rest
      the_balance_is_kept(contract, closed, accounts, days, year, row.account)
    }
  }
}
