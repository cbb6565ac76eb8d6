// Rules 11 to 14 of NOTES.md. Those before them are in rules/.
import time { Date }
import ./account { Account }
import ./contract { Contract }
import ./day { Day }
import ./ledger { Statement }
import ./money { PricedPlan }
import ./outlook { Outlook }
import ./plan { Plan }
import ./report { Report }
import ./rules/two_reports { is_filled_from, the_past_is_reported_alike }
import ./settlement { Totals }
import ./spec/account_spec { Billing, closes_with, is_account_of, is_row_of, shortfalls_of }
import ./spec/ledger_spec { Carry, obligation_of }
import ./spec/lots_spec { less_is_worth_no_more }
import ./spec/outlook_spec { OpenYear }
import ./spec/plan_spec { are_filled, keeps_to_plan }
import ./terms { Terms }
import ./rules/advice
import ./rules/requests
import ./rules/surplus
import ./rules/charges
import ./rules/cents

part proofs/plans, proofs/refunds

// Rule 11.
pub proof fn a_row_comes_true(now: Contract, today: Date, later: Contract, then: Date) {
  claim if Report.of(now, today) returns advice and Report.of(later, then) returns outcome {
    open = advice.closed_years.size
    if advice.outlook is some(outlook)
        and advice.money is some(money)
        and open < outcome.closed_years.size
        and is_filled_from(now, later, open, today)
        and later.prices == now.prices {
      days = later.years[open].days[now.years[open].days_gone(today).size..]
      outcome.money is some(billed) and every row in money.plans {
        if keeps_to_plan(row.plan, outlook, days) { billed.closed_years[open] == row.account }
      }
    }
  }

  if Report.of(now, today) returns advice and Report.of(later, then) returns outcome {
    open = advice.closed_years.size
    if advice.outlook is some(outlook)
        and advice.money is some(money)
        and outcome.money is some(billed)
        and open < outcome.closed_years.size
        and is_filled_from(now, later, open, today)
        and later.prices == now.prices {
      gone = now.years[open].days_gone(today)
      days = later.years[open].days[gone.size..]
      closed = advice.statements()
      year = outcome.statements()[open]
      account = billed.closed_years[open]
      the_past_is_reported_alike(now, later, advice, outcome)
      prove later.years[open].days == gone + days
      prove closes_with(now, closed, today, days, year, account)
      prove every row in money.plans {
        if keeps_to_plan(row.plan, outlook, days) { account == row.account }
      } by {
        if keeps_to_plan(row.plan, outlook, days) {
          a_row_is_the_only_outcome(now, closed, outlook, today, row, days, year, account)
        }
      }
    }
  }
}

// The two contracts are alike, but that `on` has `refund_undelivered` and `off` doesn't.
pub spec fn turns_the_refund_on(off: Contract, on: Contract) -> Bool {
  not off.terms.refund_undelivered
    and on.terms == Terms { ..off.terms, refund_undelivered: true }
    and on.years == off.years
    and on.prices == off.prices
}

// The seller filled each valid request, and no outage kept a day's share from the buyer.
pub spec fn delivers_all_it_owes(days: [Day]) -> Bool {
  every day in days {
    day.delivered >= min(day.requested, day.buyer_limit)
      and max(day.delivered, day.seller_limit) >= day.share
  }
}

pub spec fn only_refunds_more(off: Account, on: Account) -> Bool {
  on.bill <= off.bill
    and i128(on.refund) - i128(off.refund)
      == i128(off.bill) - i128(on.bill)
      == i128(off.lost) - i128(on.lost)
    and on == Account { ..off, refund: on.refund, bill: on.bill, lost: on.lost }
}

// Rules 13 and 12, for a year with these days. Also, failure up to the threshold refunds nothing.
pub spec fn is_harmless(off: Account, on: Account, days: [Day], threshold: Int) -> Bool {
  only_refunds_more(off, on)
    and (on == off or not delivers_all_it_owes(days))
    and (on == off or days.sum(day => day.seller_failure()) > threshold)
}

pub proof fn the_refund_harms_no_year(off: Contract, on: Contract, today: Date) {
  require turns_the_refund_on(off, on)

  claim if Report.of(off, today) returns before and Report.of(on, today) returns after {
    after.statements() == before.statements()
      and if before.money is some(without) {
        after.money is some(money) and every y, account in money.closed_years {
          threshold =
            on.terms.carry().refund_threshold(after.statements()[..y], on.terms.minimums[y])
          is_harmless(without.closed_years[y], account, on.years[y].days, threshold)
        }
      }
  }

  if Report.of(off, today) returns before and Report.of(on, today) returns after {
    years = before.statements()
    the_past_is_reported_alike(off, on, before, after)
    prove after.statements() == years
    if before.money is some(without) and after.money is some(money) {
      prove every y, account in money.closed_years {
        threshold = on.terms.carry().refund_threshold(years[..y], on.terms.minimums[y])
        is_harmless(without.closed_years[y], account, on.years[y].days, threshold)
      } by {
        a_year_is_unharmed(
          off,
          on,
          years[..y],
          on.years[y].days,
          years[y],
          without.closed_years[y],
          account,
        )
      }
    }
  }
}

// The seller's failures so far, and those that its outages announce if the buyer keeps to the plan.
pub spec fn failure_under(plan: Plan, year: OpenYear) -> Int {
  if plan is not :full_requests { return year.will_fail() }
  year.failed() + year.days_left.sum(day => day.most_blocked())
}

// If those are within the refund's threshold, a row doesn't change at all.
pub spec fn is_harmless_to_row(off: PricedPlan, on: PricedPlan, year: OpenYear) -> Bool {
  threshold = year.terms.carry().refund_threshold(year.closed, year.minimum)
  only_refunds_more(off.account, on.account)
    and (on == off or failure_under(on.plan, year) > threshold)
}

// The same rules in the last table. That the two outlooks are equal is only tested.
pub proof fn the_refund_harms_no_row(off: Contract, on: Contract, today: Date) {
  require turns_the_refund_on(off, on)

  claim if Report.of(off, today) returns before and Report.of(on, today) returns after {
    if before.money is some(without)
        and after.money is some(money)
        and after.outlook == before.outlook {
      every row in money.plans {
        every other in without.plans {
          other.plan != row.plan
            or is_harmless_to_row(other, row, OpenYear.of(on, after.statements(), today))
        }
      }
    }
  }

  if Report.of(off, today) returns before and Report.of(on, today) returns after {
    if before.money is some(without)
        and after.money is some(money)
        and after.outlook == before.outlook
        and after.outlook is some(outlook) {
      closed = after.statements()
      the_past_is_reported_alike(off, on, before, after)
      prove every row in money.plans {
        every other in without.plans {
          other.plan != row.plan or is_harmless_to_row(other, row, OpenYear.of(on, closed, today))
        }
      } by {
        if other.plan == row.plan {
          a_row_is_unharmed(off, on, closed, outlook, today, other, row)
        }
      }
    }
  }
}

// Both are the year after the `closed` ones, with the same gas taken, but nothing failed in
// `sound`.
pub spec fn is_without_failure(
  carry: Carry,
  closed: [Statement],
  year: Statement,
  sound: Statement,
) -> Bool {
  sound.totals == Totals { ..year.totals, undelivered: 0 } and carry.follows(closed, sound)
}

// Besides a refund, a failed unit can gain the buyer one unit less of shortfall, one more of
// recovered gas, or one more of surplus to carry on.
pub spec fn each_failure_gains_once(billing: Billing, sound: Statement) -> Bool {
  year = billing.year
  refunded = billing.refunded_units()
  unrefunded = year.totals.undelivered - refunded
  gained = (sound.settled.shortfall - year.settled.shortfall)
    + (year.settled.recovered - sound.settled.recovered)
    + (year.surplus_left - sound.surplus_left)
  loses_earlier_gas =
    refunded < min(year.prepaid_expired, year.rights.prepaid - year.settled.recovered)
  gained <= unrefunded
    and obligation_of(sound) - obligation_of(year) <= unrefunded
    and if billing.terms.refund_undelivered and loses_earlier_gas { gained == unrefunded }
}

// Rule 14, which takes no word from the refund's own rule. By rule 11, it holds of each row too.
pub proof fn a_failed_unit_gains_one_thing(contract: Contract, today: Date, sound: Statement) {
  claim if Report.of(contract, today) returns report
      and report.money is some(money)
      and contract.prices is some(prices) {
    years = report.statements()
    every y, account in money.closed_years {
      earlier = shortfalls_of(years[..y], prices)
      billing = Billing.of(contract.terms, earlier, contract.years[y].days, prices[y], years[y])
      billing.is_stated_by(account)
        and if is_without_failure(contract.terms.carry(), years[..y], years[y], sound) {
          each_failure_gains_once(billing, sound)
        }
    }
  }
}
