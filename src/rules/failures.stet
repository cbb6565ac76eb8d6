// Rule 14 of NOTES.md: a unit that the seller failed to deliver gains the buyer one thing at most.
// Also the threshold that follows from it, beyond which failure is refunded.
import time { Date }
import ../contract { Contract }
import ../ledger { Statement }
import ../report { Report }
import ../settlement { Totals }
import ../spec/account_spec { Billing, shortfalls_of }
import ../spec/ledger_spec { Carry, obligation_of }

// Both are the year after the `closed` ones, with the same gas taken, but nothing failed in
// `sound`.
pub spec fn is_without_failure(
  carry: Carry,
  closed: [Statement],
  year: Statement,
  sound: Statement,
) -> Bool {
  sound.totals == Totals { ..year.totals, undelivered: 0 } and carry.follows(closed, sound)
}

// Besides a refund, a failed unit can gain the buyer one unit less of shortfall, one more of
// recovered gas, or one more of surplus to carry on.
pub spec fn each_failure_gains_once(billing: Billing, sound: Statement) -> Bool {
  year = billing.year
  refunded = billing.refunded_units()
  unrefunded = year.totals.undelivered - refunded
  gained = (sound.settled.shortfall - year.settled.shortfall)
    + (year.settled.recovered - sound.settled.recovered)
    + (year.surplus_left - sound.surplus_left)
  loses_earlier_gas =
    refunded < min(year.prepaid_expired, year.rights.prepaid - year.settled.recovered)
  gained <= unrefunded
    and obligation_of(sound) - obligation_of(year) <= unrefunded
    and if billing.terms.refund_undelivered and loses_earlier_gas { gained == unrefunded }
}

// Rule 14, which takes no word from the refund's own rule. By rule 11, it holds of each row too.
pub proof fn a_failed_unit_gains_one_thing(contract: Contract, today: Date, sound: Statement) {
  claim if Report.of(contract, today) returns report
      and report.money is some(money)
      and contract.prices is some(prices) {
    years = report.statements()
    every y, account in money.closed_years {
      earlier = shortfalls_of(years[..y], prices)
      billing = Billing.of(contract.terms, earlier, contract.years[y].days, prices[y], years[y])
      billing.is_stated_by(account)
        and if is_without_failure(contract.terms.carry(), years[..y], years[y], sound) {
          each_failure_gains_once(billing, sound)
        }
    }
  }
}

// The units that each account refunds are those that NOTES.md gives under "Refunds", with the
// expiring surplus told from the earlier years. This is a result in itself, so no proof calls it.
pub proof fn refunds_beyond_the_threshold(billing: Billing, closed: [Statement]) {
  spec carry = billing.terms.carry()
  spec year = billing.year

  require billing.terms.refund_undelivered and carry.follows(closed, year)

  claim billing.refunded_units() == min(
    max(year.totals.undelivered - carry.refund_threshold(closed, year.totals.minimum), 0),
    max(carry.expiring(:prepaid, closed) - year.settled.recovered, 0),
  )
}
