// Rule 9 of NOTES.md: no unit is paid for twice.
import time { Date }
import ../account { Account }
import ../contract { Contract }
import ../ledger { Statement }
import ../lots { Lot }
import ../prices { Price }
import ../report { Report }
import ../spec/account_spec { Billing, are_accounts_of, shortfalls_of }
import ../spec/ledger_spec { Carry, Kind }
import ../spec/lots_spec { nearest, price_of, quantity_of, units_cost, units_top_up }

// None of a year's prices is above `highest`, and no earlier year paid less than `lowest`.
pub spec fn are_within(prices: [Price], earlier: [Account], lowest: Price, highest: Price) -> Bool {
  (every price in prices { price <= highest })
    and every year in earlier { year.price_paid.price >= lowest }
}

// Whichever units were recovered, the year charges for no more than the rest, and for no more than
// the rise in price on those.
pub spec fn is_not_overcharged(
  account: Account,
  year: Statement,
  lowest: Int,
  highest: Int,
) -> Bool {
  recovered = year.settled.recovered
  i128(account.gas_bought) <= nearest((year.totals.taken - recovered) * highest, 100)
    and i128(account.top_up) <= nearest(recovered * max(highest - lowest, 0), 100)
}

// Rule 9. `Report.of` claims what each unit costs, and this is the harm that that rules out.
pub proof fn no_unit_is_paid_for_twice(
  contract: Contract,
  today: Date,
  lowest: Price,
  highest: Price,
) {
  claim if Report.of(contract, today) returns report
      and report.money is some(money)
      and contract.prices is some(prices) {
    every y, account in money.closed_years {
      if are_within(prices[y], money.closed_years[..y], lowest, highest) {
        is_not_overcharged(account, report.closed_years[y].statement, lowest.units, highest.units)
      }
    }
  }

  if Report.of(contract, today) returns report
      and report.money is some(money)
      and contract.prices is some(prices) {
    years = report.statements()
    prove every y, account in money.closed_years {
      if are_within(prices[y], money.closed_years[..y], lowest, highest) {
        is_not_overcharged(account, years[y], lowest.units, highest.units)
      }
    } by {
      if are_within(prices[y], money.closed_years[..y], lowest, highest) {
        a_year_is_not_overcharged(contract, years, money.closed_years, y, lowest, highest)
      }
    }
  }
}

// ## The lemmas

proof fn is_some_lots_price(lots: [Lot], unit: Int) {
  require 0 <= unit < quantity_of(lots)
  decreases lots.size

  claim any lot in lots { price_of(lots, unit) == lot.price.units }

  older = lots[..lots.size - 1]
  if unit < quantity_of(older) { is_some_lots_price(older, unit) }
}

proof fn the_cost_is_bounded(deliveries: [Lot], from: Int, to: Int, highest: Price) {
  require 0 <= from <= to <= quantity_of(deliveries)
  require every lot in deliveries { lot.price <= highest }
  decreases to - from

  claim units_cost(deliveries, from, to, 0) <= (to - from) * highest.units

  if from < to { the_cost_is_bounded(deliveries, from, to - 1, highest) }
}

proof fn the_top_up_is_bounded(
  billing: Billing,
  from: Int,
  to: Int,
  offset: Int,
  lowest: Price,
  highest: Price,
) {
  require 0 <= from <= to <= quantity_of(billing.deliveries)
  require 0 <= from + offset and to + offset <= quantity_of(billing.earlier)
  require every lot in billing.deliveries { lot.price <= highest }
  require every lot in billing.earlier { lot.price >= lowest }
  decreases to - from

  claim units_top_up(billing.deliveries, from, to, billing.earlier, offset)
    <= (to - from) * max(highest.units - lowest.units, 0)

  if from < to {
    the_top_up_is_bounded(billing, from, to - 1, offset, lowest, highest)
    is_some_lots_price(billing.deliveries, to - 1)
    is_some_lots_price(billing.earlier, to - 1 + offset)
  }
}

proof fn no_more_is_held_than_was_prepaid(carry: Carry, years: [Statement], prices: [List<Price>]) {
  require carry.is_kept_by(years) and years.size <= prices.size
  decreases years.size

  claim Kind.prepaid.held(years) <= quantity_of(shortfalls_of(years, prices))

  if years.size > 0 {
    no_more_is_held_than_was_prepaid(carry, years[..years.size - 1], prices)
  }
}

proof fn the_charges_are_bounded(
  billing: Billing,
  account: Account,
  lowest: Price,
  highest: Price,
) {
  spec year = billing.year

  require billing.charges_each_unit_once(account)
    and year.totals.taken == quantity_of(billing.deliveries)
  require year.settled.recovered <= year.rights.prepaid <= quantity_of(billing.earlier)
  require every lot in billing.deliveries { lot.price <= highest }
  require every lot in billing.earlier { lot.price >= lowest }

  claim is_not_overcharged(account, year, lowest.units, highest.units)

  from = billing.first_recovered()
  to = from + year.settled.recovered
  the_cost_is_bounded(billing.deliveries, 0, from, highest)
  the_cost_is_bounded(billing.deliveries, to, year.totals.taken, highest)
  offset = quantity_of(billing.earlier) - year.rights.prepaid - from
  the_top_up_is_bounded(billing, from, to, offset, lowest, highest)
}

proof fn a_year_is_not_overcharged(
  contract: Contract,
  years: [Statement],
  accounts: [Account],
  y: Int,
  lowest: Price,
  highest: Price,
) {
  require are_accounts_of(contract, years, accounts) and contract.terms.carry().is_kept_by(years)
  require 0 <= y < years.size and contract.years[y].adds_up_to(years[y].totals)
  require contract.prices is some(prices) and are_within(prices[y], accounts[..y], lowest, highest)

  claim is_not_overcharged(accounts[y], years[y], lowest.units, highest.units)

  if contract.prices is some(prices) {
    earlier = shortfalls_of(years[..y], prices)
    billing = Billing.of(contract.terms, earlier, contract.years[y].days, prices[y], years[y])
    no_more_is_held_than_was_prepaid(contract.terms.carry(), years[..y], prices)
    prove billing.charges_each_unit_once(accounts[y])
    prove quantity_of(billing.deliveries) == years[y].totals.taken
    prove every e in 0..y { accounts[e].price_paid.price == earlier[e].price }
    prove every lot in earlier { lot.price >= lowest }
    prove every lot in billing.deliveries { lot.price <= highest }
    the_charges_are_bounded(billing, accounts[y], lowest, highest)
  }
}
