// Rules 12 and 13 of NOTES.md: `refund_undelivered` refunds nothing unless the seller failed, and
// never does the buyer harm.
import time { Date }
import ../account { Account }
import ../contract { Contract }
import ../day { Day }
import ../ledger { Statement }
import ../money { PricedPlan }
import ../outlook { Outlook }
import ../plan { Plan }
import ../report { Report }
import ../spec/account_spec { Billing, closes_with, is_account_of, is_row_of, shortfalls_of }
import ../spec/lots_spec { less_is_worth_no_more }
import ../spec/outlook_spec { OpenYear }
import ../spec/plan_spec { are_filled, keeps_to_plan }
import ../terms { Terms }
import ./two_reports { the_past_is_reported_alike }

// The two contracts are alike, but that `on` has `refund_undelivered` and `off` doesn't.
pub spec fn turns_the_refund_on(off: Contract, on: Contract) -> Bool {
  not off.terms.refund_undelivered
    and on.terms == Terms { ..off.terms, refund_undelivered: true }
    and on.years == off.years
    and on.prices == off.prices
}

// The seller filled each valid request, and no outage kept a day's share from the buyer.
pub spec fn delivers_all_it_owes(days: [Day]) -> Bool {
  every day in days {
    day.delivered >= min(day.requested, day.buyer_limit)
      and max(day.delivered, day.seller_limit) >= day.share
  }
}

pub spec fn only_refunds_more(off: Account, on: Account) -> Bool {
  on.bill <= off.bill
    and i128(on.refund) - i128(off.refund)
      == i128(off.bill) - i128(on.bill)
      == i128(off.lost) - i128(on.lost)
    and on == Account { ..off, refund: on.refund, bill: on.bill, lost: on.lost }
}

// Rules 13 and 12, for a year with these days. Also, failure up to the threshold refunds nothing.
pub spec fn is_harmless(off: Account, on: Account, days: [Day], threshold: Int) -> Bool {
  only_refunds_more(off, on)
    and (on == off or not delivers_all_it_owes(days))
    and (on == off or days.sum(day => day.seller_failure()) > threshold)
}

// Rules 12 and 13, in the closed years.
pub proof fn the_refund_harms_no_year(off: Contract, on: Contract, today: Date) {
  require turns_the_refund_on(off, on)

  claim if Report.of(off, today) returns before and Report.of(on, today) returns after {
    after.statements() == before.statements()
      and if before.money is some(without) {
        after.money is some(money) and every y, account in money.closed_years {
          threshold =
            on.terms.carry().refund_threshold(after.statements()[..y], on.terms.minimums[y])
          is_harmless(without.closed_years[y], account, on.years[y].days, threshold)
        }
      }
  }

  if Report.of(off, today) returns before and Report.of(on, today) returns after {
    years = before.statements()
    the_past_is_reported_alike(off, on, before, after)
    prove after.statements() == years
    if before.money is some(without) and after.money is some(money) {
      prove every y, account in money.closed_years {
        threshold = on.terms.carry().refund_threshold(years[..y], on.terms.minimums[y])
        is_harmless(without.closed_years[y], account, on.years[y].days, threshold)
      } by {
        a_year_is_unharmed(
          off,
          on,
          years[..y],
          on.years[y].days,
          years[y],
          without.closed_years[y],
          account,
        )
      }
    }
  }
}

// The seller's failures so far, and those that its outages announce if the buyer keeps to the plan.
pub spec fn failure_under(plan: Plan, year: OpenYear) -> Int {
  if plan is not :full_requests { return year.will_fail() }
  year.failed() + year.days_left.sum(day => day.most_blocked())
}

// If those are within the refund's threshold, a row doesn't change at all.
pub spec fn is_harmless_to_row(off: PricedPlan, on: PricedPlan, year: OpenYear) -> Bool {
  threshold = year.terms.carry().refund_threshold(year.closed, year.minimum)
  only_refunds_more(off.account, on.account)
    and (on == off or failure_under(on.plan, year) > threshold)
}

// Rules 12 and 13, in the last table. That the two outlooks are equal is only tested.
pub proof fn the_refund_harms_no_row(off: Contract, on: Contract, today: Date) {
  require turns_the_refund_on(off, on)

  claim if Report.of(off, today) returns before and Report.of(on, today) returns after {
    if before.money is some(without)
        and after.money is some(money)
        and after.outlook == before.outlook {
      every row in money.plans {
        every other in without.plans {
          other.plan != row.plan
            or is_harmless_to_row(other, row, OpenYear.of(on, after.statements(), today))
        }
      }
    }
  }

  if Report.of(off, today) returns before and Report.of(on, today) returns after {
    if before.money is some(without)
        and after.money is some(money)
        and after.outlook == before.outlook
        and after.outlook is some(outlook) {
      closed = after.statements()
      the_past_is_reported_alike(off, on, before, after)
      prove every row in money.plans {
        every other in without.plans {
          other.plan != row.plan or is_harmless_to_row(other, row, OpenYear.of(on, closed, today))
        }
      } by {
        if other.plan == row.plan {
          a_row_is_unharmed(off, on, closed, outlook, today, other, row)
        }
      }
    }
  }
}

// ## The lemmas

proof fn a_year_is_unharmed(
  off: Contract,
  on: Contract,
  closed: [Statement],
  days: [Day],
  year: Statement,
  without: Account,
  account: Account,
) {
  require turns_the_refund_on(off, on)
  require is_account_of(off, closed, days, year, without)
    and is_account_of(on, closed, days, year, account)
  require on.terms.carry().follows(closed, year)
  require year.totals.undelivered == days.sum(day => day.seller_failure())

  claim is_harmless(
    without,
    account,
    days,
    on.terms.carry().refund_threshold(closed, year.totals.minimum),
  )

  prove if delivers_all_it_owes(days) { days.sum(day => day.seller_failure()) == 0 }

  if on.prices is some(prices) {
    billing = Billing.of(on.terms, shortfalls_of(closed, prices), days, prices[closed.size], year)
    unrecovered = year.rights.prepaid - year.settled.recovered
    less_is_worth_no_more(billing.earlier, unrecovered - billing.refunded_units(), unrecovered)
  }
}

proof fn fails_as_planned(plan: Plan, outlook: Outlook, year: OpenYear, rest: [Day]) {
  require are_filled(year.days_left, rest) and keeps_to_plan(plan, outlook, rest)

  claim year.failed() + rest.sum(day => day.seller_failure()) == failure_under(plan, year)
}

proof fn a_row_is_unharmed(
  off: Contract,
  on: Contract,
  closed: [Statement],
  outlook: Outlook,
  today: Date,
  other: PricedPlan,
  row: PricedPlan,
) {
  require turns_the_refund_on(off, on) and closed.size < on.years.size and other.plan == row.plan
  require is_row_of(off, closed, outlook, today, other)
    and is_row_of(on, closed, outlook, today, row)

  claim is_harmless_to_row(other, row, OpenYear.of(on, closed, today))

  open = OpenYear.of(on, closed, today)
  prove every rest: List<Day>, year: Statement, other_rest: List<Day>, other_year: Statement {
    if keeps_to_plan(row.plan, outlook, rest)
        and keeps_to_plan(row.plan, outlook, other_rest)
        and closes_with(on, closed, today, rest, year, row.account)
        and closes_with(off, closed, today, other_rest, other_year, other.account) {
      is_harmless_to_row(other, row, open)
    }
  } by {
    if keeps_to_plan(row.plan, outlook, rest)
        and keeps_to_plan(row.plan, outlook, other_rest)
        and closes_with(on, closed, today, rest, year, row.account)
        and closes_with(off, closed, today, other_rest, other_year, other.account) {
      prove every d, day in rest { day.delivered == other_rest[d].delivered }
      prove rest.sum(day => day.delivered) == other_rest.sum(day => day.delivered)
      fails_as_planned(row.plan, outlook, open, rest)
      fails_as_planned(row.plan, outlook, open, other_rest)
      a_year_is_unharmed(off, on, closed, open.days_gone + rest, year, other.account, row.account)
    }
  }
}
