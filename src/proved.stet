// Rules 6 to 8 and 11 of NOTES.md, which compare two reports: today's, and one that's made once the
// buyer has acted on it. Also rules 9, 10 and 12 to 14, from the buyer's side.
import time { Date }
import ./account { Account }
import ./contract { Contract, RecordedYear }
import ./day { Day }
import ./ledger { Statement }
import ./lots { Lot }
import ./money { PricedPlan }
import ./outlook { Outlook }
import ./plan { Plan, Target, flow }
import ./prices { Price }
import ./report { Report }
import ./rules/two_reports {
  ends_as_planned, ends_at_best, goes_as_planned, is_filled_from, lost, the_past_is_reported_alike,
}
import ./settlement { Totals }
import ./spec/account_spec {
  Billing, are_accounts_of, closes_with, is_account_of, is_row_of, shortfalls_of,
}
import ./spec/intake { Intake }
import ./spec/ledger_spec { Carry, Kind, obligation_of }
import ./spec/lots_spec {
  less_is_worth_no_more, nearest, price_of, quantity_of, units_cost, units_top_up, units_worth,
}
import ./spec/outlook_spec { OpenYear }
import ./spec/plan_spec {
  are_as_planned, are_filled, keeps_to, keeps_to_a_pace, keeps_to_plan, nothing_else_fails,
  takes_all,
}
import ./spec/prepaid_stock { PrepaidStock, more_loses_no_more, prepaid_keeps_step }
import ./spec/surplus_stock { SurplusStock, each_unit_used_is_saved, surplus_keeps_step }
import ./terms { Terms }

part proofs/advice, proofs/cents, proofs/plans, proofs/refunds, proofs/surplus

// The target's goal is met just if its quantity is taken. Its pace does that and buys nothing more,
// a slower one doesn't, and nothing does if it's out of reach.
pub spec fn foretells(target: Target, days: [Day], is_met: Bool) -> Bool {
  taken = days.sum(day => day.delivered)
  if keeps_to(target, days) and taken != target.quantity { return false }
  is_met == (taken >= target.quantity) and match target.pace {
    :daily(rate) => (is_met or not keeps_up(days, rate))
      and (rate == 0 or not is_met or any day in days { day.delivered >= rate })
    :out_of_reach_by(_) => not is_met
  }
}

pub spec fn keeps_up(days: [Day], rate: Int) -> Bool {
  every day in days {
    day.delivered >= min(rate, min(day.seller_limit, day.buyer_limit))
  }
}

// Whether the forecast was right, given what was taken in the open year's last days, and the
// statements of the whole contract.
pub spec fn was_foreseen(outlook: Outlook, days: [Day], years: [Statement], open: Int) -> Bool {
  if not (0 <= open < years.size) { return false }
  loss = lost(:prepaid, Kind.prepaid.held(years[..open]), years[open..])
  foretells(outlook.save_all, days, years[open].settled.shortfall == 0 and loss == 0)
    and loss >= outlook.unsavable_prepaid
    and if takes_all(days) { loss == outlook.unsavable_prepaid }
}

// Whether the advice was right, given what was taken in the days that were left, and how the year
// then closed.
pub spec fn came_true(outlook: Outlook, days: [Day], year: Statement) -> Bool {
  is_short = year.settled.shortfall > 0
  foretells(outlook.meet_minimum, days, not is_short)
    and foretells(outlook.save_expiring, days, not is_short and year.prepaid_expired == 0)
    and if outlook.expiring_surplus is some(surplus) {
      saved = surplus.quantity - min(year.surplus_expired, surplus.quantity)
      saved <= surplus.usable
        and (saved == surplus.usable or not keeps_to_a_pace(outlook, days))
        and if surplus.take_at_most is some(most) {
          (saved == surplus.usable) == (days.sum(day => day.delivered) <= most)
        }
    }
}

pub proof fn the_advice_comes_true(now: Contract, today: Date, later: Contract, then: Date) {
  claim if Report.of(now, today) returns advice and Report.of(later, then) returns outcome {
    open = advice.closed_years.size
    if advice.outlook is some(outlook)
        and open < outcome.closed_years.size
        and goes_as_planned(now, later, open, today) {
      days = later.years[open].days[now.years[open].days_gone(today).size..]
      came_true(outlook, days, outcome.closed_years[open].statement)
        and if outcome.outlook is none and ends_at_best(now, later, open) {
          was_foreseen(outlook, days, outcome.statements(), open)
        }
    }
  }

  if Report.of(now, today) returns advice and Report.of(later, then) returns outcome {
    open = advice.closed_years.size
    if advice.outlook is some(outlook)
        and open < outcome.closed_years.size
        and goes_as_planned(now, later, open, today) {
      year = OpenYear.of(now, advice.statements(), today)
      days = later.years[open].days[year.days_gone.size..]
      the_past_is_reported_alike(now, later, advice, outcome)
      prove later.years[open].days == year.days_gone + days
      nothing_else_fails(year.days_left, days)
      the_year_closes_as_advised(year, outlook, days, outcome.statements()[open])
      if outcome.outlook is none and ends_at_best(now, later, open) {
        prove every y in open + 1..now.years.size {
          Intake.of(outcome.statements()[y].totals) == Intake.at_best(now.years[y])
        } by {
          is_at_its_best(now.years[y], later.years[y], outcome.statements()[y])
        }

        the_contract_ends_as_foreseen(year, outlook, days, outcome.statements())
      }
    }
  }
}

// Whether the outlook was right about requests, given those of the days that were left, and how
// the year then closed.
pub spec fn fell_as_said(outlook: Outlook, days: [Day], year: Statement) -> Bool {
  fall = outlook.obligation.net - obligation_of(year)
  fall <= outlook.lowered_by_requests
    and if days.all(day => day.requested >= day.buyer_limit) { fall == outlook.lowered_by_requests }
}

// Rule 7.
pub proof fn requests_do_as_said(now: Contract, today: Date, later: Contract, then: Date) {
  claim if Report.of(now, today) returns advice and Report.of(later, then) returns outcome {
    open = advice.closed_years.size
    if advice.outlook is some(outlook)
        and open < outcome.closed_years.size
        and is_filled_from(now, later, open, today) {
      days = later.years[open].days[now.years[open].days_gone(today).size..]
      fell_as_said(outlook, days, outcome.closed_years[open].statement)
    }
  }

  if Report.of(now, today) returns advice and Report.of(later, then) returns outcome {
    open = advice.closed_years.size
    if advice.outlook is some(outlook)
        and open < outcome.closed_years.size
        and is_filled_from(now, later, open, today) {
      year = OpenYear.of(now, advice.statements(), today)
      days = later.years[open].days[year.days_gone.size..]
      the_past_is_reported_alike(now, later, advice, outcome)
      prove later.years[open].days == year.days_gone + days
      the_obligation_falls_as_said(year, outlook, days, outcome.statements()[open])
    }
  }
}

pub spec fn use_all_they_can(years: [Statement]) -> Bool {
  every year in years {
    year.settled.surplus_used
      == min(year.rights.surplus, year.totals.minimum - year.settled.excused)
  }
}

// Whether the outlook was right about the surplus, given what was taken in the open year's last
// days, and the statements of the whole contract. With no warning of either kind, none need be
// lost.
pub spec fn surplus_was_foreseen(
  outlook: Outlook,
  days: [Day],
  years: [Statement],
  open: Int,
) -> Bool {
  if not (0 <= open < years.size) { return false }
  loss = lost(:surplus, Kind.surplus.held(years[..open]), years[open..])
  warning = outlook.surplus_without_room else outlook.expiring_surplus
  least = if warning is some(surplus) { surplus.quantity - surplus.usable } else { 0 }
  excess = if warning is some(surplus) and surplus.take_at_most is some(most) {
    min(max(days.sum(day => day.delivered) - most, 0), surplus.usable)
  } else {
    0
  }

  loss >= least + excess
    and (loss == least + excess or not use_all_they_can(years[open + 1..]))
    and (excess == 0 or not keeps_to_a_pace(outlook, days))
}

// Rule 8.
pub proof fn no_surplus_is_lost_unawares(now: Contract, today: Date, later: Contract, then: Date) {
  claim if Report.of(now, today) returns advice and Report.of(later, then) returns outcome {
    open = advice.closed_years.size
    if advice.outlook is some(outlook)
        and outcome.outlook is none
        and goes_as_planned(now, later, open, today)
        and ends_as_planned(now, later, open) {
      days = later.years[open].days[now.years[open].days_gone(today).size..]
      surplus_was_foreseen(outlook, days, outcome.statements(), open)
    }
  }

  if Report.of(now, today) returns advice and Report.of(later, then) returns outcome {
    open = advice.closed_years.size
    if advice.outlook is some(outlook)
        and outcome.outlook is none
        and goes_as_planned(now, later, open, today)
        and ends_as_planned(now, later, open) {
      year = OpenYear.of(now, advice.statements(), today)
      days = later.years[open].days[year.days_gone.size..]
      the_past_is_reported_alike(now, later, advice, outcome)
      prove later.years[open].days == year.days_gone + days
      nothing_else_fails(year.days_left, days)
      prove every y in open + 1..now.years.size {
        Intake.of(outcome.statements()[y].totals).net_minimum
          == Intake.at_best(now.years[y]).net_minimum
      } by {
        nothing_else_fails(now.years[y].days, later.years[y].days)
      }

      the_surplus_ends_as_foreseen(year, outlook, days, outcome.statements())
    }
  }
}

// None of a year's prices is above `highest`, and no earlier year paid less than `lowest`.
pub spec fn are_within(prices: [Price], earlier: [Account], lowest: Price, highest: Price) -> Bool {
  (every price in prices { price <= highest })
    and every year in earlier { year.price_paid.price >= lowest }
}

// Whichever units were recovered, the year charges for no more than the rest, and for no more than
// the rise in price on those.
pub spec fn is_not_overcharged(
  account: Account,
  year: Statement,
  lowest: Int,
  highest: Int,
) -> Bool {
  recovered = year.settled.recovered
  i128(account.gas_bought) <= nearest((year.totals.taken - recovered) * highest, 100)
    and i128(account.top_up) <= nearest(recovered * max(highest - lowest, 0), 100)
}

// Rule 9. `Report.of` claims what each unit costs, and this is the harm that that rules out.
pub proof fn no_unit_is_paid_for_twice(
  contract: Contract,
  today: Date,
  lowest: Price,
  highest: Price,
) {
  claim if Report.of(contract, today) returns report
      and report.money is some(money)
      and contract.prices is some(prices) {
    every y, account in money.closed_years {
      if are_within(prices[y], money.closed_years[..y], lowest, highest) {
        is_not_overcharged(account, report.closed_years[y].statement, lowest.units, highest.units)
      }
    }
  }

  if Report.of(contract, today) returns report
      and report.money is some(money)
      and contract.prices is some(prices) {
    years = report.statements()
    prove every y, account in money.closed_years {
      if are_within(prices[y], money.closed_years[..y], lowest, highest) {
        is_not_overcharged(account, years[y], lowest.units, highest.units)
      }
    } by {
      if are_within(prices[y], money.closed_years[..y], lowest, highest) {
        a_year_is_not_overcharged(contract, years, money.closed_years, y, lowest, highest)
      }
    }
  }
}

// What's left once these years have closed.
pub spec fn worth_left(years: [Account]) -> Int {
  if years.size == 0 { 0 } else { i128(years[years.size - 1].left) }
}

pub spec fn has_every_cent(years: [Account]) -> Bool {
  years.sum(year => i128(year.shortfall))
      == years.sum(year => i128(year.recovered))
        + years.sum(year => i128(year.refund))
        + years.sum(year => i128(year.lost))
        + worth_left(years)
    and every year in years {
      year.recovered >= 0 and year.refund >= 0 and year.lost >= 0 and year.left >= 0
    }
}

// No cent is put down to something that happened to no gas.
pub spec fn follows_the_gas(account: Account, year: Statement) -> Bool {
  (account.shortfall == 0 or year.settled.shortfall > 0)
    and (account.recovered == 0 or year.settled.recovered > 0)
    and (account.refund == account.lost == 0 or year.prepaid_expired > 0)
    and (account.left == 0 or year.prepaid_left > 0)
}

// Rule 10, in the closed years and under each plan.
pub proof fn no_cent_vanishes(contract: Contract, today: Date) {
  claim if Report.of(contract, today) returns report and report.money is some(money) {
    has_every_cent(money.closed_years)
      and (every row in money.plans { has_every_cent(money.closed_years + [row.account]) })
      and (report.outlook is not none or worth_left(money.closed_years) == 0)
      and every y, account in money.closed_years {
        follows_the_gas(account, report.closed_years[y].statement)
      }
  }

  if Report.of(contract, today) returns report and report.money is some(money) {
    closed = report.statements()
    the_cents_add_up(contract, closed, money.closed_years)
    if report.outlook is some(outlook) {
      prove every row in money.plans { has_every_cent(money.closed_years + [row.account]) } by {
        a_row_keeps_every_cent(contract, closed, money.closed_years, outlook, today, row)
      }
    }
  }
}

// Rule 11.
pub proof fn a_row_comes_true(now: Contract, today: Date, later: Contract, then: Date) {
  claim if Report.of(now, today) returns advice and Report.of(later, then) returns outcome {
    open = advice.closed_years.size
    if advice.outlook is some(outlook)
        and advice.money is some(money)
        and open < outcome.closed_years.size
        and is_filled_from(now, later, open, today)
        and later.prices == now.prices {
      days = later.years[open].days[now.years[open].days_gone(today).size..]
      outcome.money is some(billed) and every row in money.plans {
        if keeps_to_plan(row.plan, outlook, days) { billed.closed_years[open] == row.account }
      }
    }
  }

  if Report.of(now, today) returns advice and Report.of(later, then) returns outcome {
    open = advice.closed_years.size
    if advice.outlook is some(outlook)
        and advice.money is some(money)
        and outcome.money is some(billed)
        and open < outcome.closed_years.size
        and is_filled_from(now, later, open, today)
        and later.prices == now.prices {
      gone = now.years[open].days_gone(today)
      days = later.years[open].days[gone.size..]
      closed = advice.statements()
      year = outcome.statements()[open]
      account = billed.closed_years[open]
      the_past_is_reported_alike(now, later, advice, outcome)
      prove later.years[open].days == gone + days
      prove closes_with(now, closed, today, days, year, account)
      prove every row in money.plans {
        if keeps_to_plan(row.plan, outlook, days) { account == row.account }
      } by {
        if keeps_to_plan(row.plan, outlook, days) {
          a_row_is_the_only_outcome(now, closed, outlook, today, row, days, year, account)
        }
      }
    }
  }
}

// The two contracts are alike, but that `on` has `refund_undelivered` and `off` doesn't.
pub spec fn turns_the_refund_on(off: Contract, on: Contract) -> Bool {
  not off.terms.refund_undelivered
    and on.terms == Terms { ..off.terms, refund_undelivered: true }
    and on.years == off.years
    and on.prices == off.prices
}

// The seller filled each valid request, and no outage kept a day's share from the buyer.
pub spec fn delivers_all_it_owes(days: [Day]) -> Bool {
  every day in days {
    day.delivered >= min(day.requested, day.buyer_limit)
      and max(day.delivered, day.seller_limit) >= day.share
  }
}

pub spec fn only_refunds_more(off: Account, on: Account) -> Bool {
  on.bill <= off.bill
    and i128(on.refund) - i128(off.refund)
      == i128(off.bill) - i128(on.bill)
      == i128(off.lost) - i128(on.lost)
    and on == Account { ..off, refund: on.refund, bill: on.bill, lost: on.lost }
}

// Rules 13 and 12, for a year with these days. Also, failure up to the threshold refunds nothing.
pub spec fn is_harmless(off: Account, on: Account, days: [Day], threshold: Int) -> Bool {
  only_refunds_more(off, on)
    and (on == off or not delivers_all_it_owes(days))
    and (on == off or days.sum(day => day.seller_failure()) > threshold)
}

pub proof fn the_refund_harms_no_year(off: Contract, on: Contract, today: Date) {
  require turns_the_refund_on(off, on)

  claim if Report.of(off, today) returns before and Report.of(on, today) returns after {
    after.statements() == before.statements()
      and if before.money is some(without) {
        after.money is some(money) and every y, account in money.closed_years {
          threshold =
            on.terms.carry().refund_threshold(after.statements()[..y], on.terms.minimums[y])
          is_harmless(without.closed_years[y], account, on.years[y].days, threshold)
        }
      }
  }

  if Report.of(off, today) returns before and Report.of(on, today) returns after {
    years = before.statements()
    the_past_is_reported_alike(off, on, before, after)
    prove after.statements() == years
    if before.money is some(without) and after.money is some(money) {
      prove every y, account in money.closed_years {
        threshold = on.terms.carry().refund_threshold(years[..y], on.terms.minimums[y])
        is_harmless(without.closed_years[y], account, on.years[y].days, threshold)
      } by {
        a_year_is_unharmed(
          off,
          on,
          years[..y],
          on.years[y].days,
          years[y],
          without.closed_years[y],
          account,
        )
      }
    }
  }
}

// The seller's failures so far, and those that its outages announce if the buyer keeps to the plan.
pub spec fn failure_under(plan: Plan, year: OpenYear) -> Int {
  if plan is not :full_requests { return year.will_fail() }
  year.failed() + year.days_left.sum(day => day.most_blocked())
}

// If those are within the refund's threshold, a row doesn't change at all.
pub spec fn is_harmless_to_row(off: PricedPlan, on: PricedPlan, year: OpenYear) -> Bool {
  threshold = year.terms.carry().refund_threshold(year.closed, year.minimum)
  only_refunds_more(off.account, on.account)
    and (on == off or failure_under(on.plan, year) > threshold)
}

// The same rules in the last table. That the two outlooks are equal is only tested.
pub proof fn the_refund_harms_no_row(off: Contract, on: Contract, today: Date) {
  require turns_the_refund_on(off, on)

  claim if Report.of(off, today) returns before and Report.of(on, today) returns after {
    if before.money is some(without)
        and after.money is some(money)
        and after.outlook == before.outlook {
      every row in money.plans {
        every other in without.plans {
          other.plan != row.plan
            or is_harmless_to_row(other, row, OpenYear.of(on, after.statements(), today))
        }
      }
    }
  }

  if Report.of(off, today) returns before and Report.of(on, today) returns after {
    if before.money is some(without)
        and after.money is some(money)
        and after.outlook == before.outlook
        and after.outlook is some(outlook) {
      closed = after.statements()
      the_past_is_reported_alike(off, on, before, after)
      prove every row in money.plans {
        every other in without.plans {
          other.plan != row.plan or is_harmless_to_row(other, row, OpenYear.of(on, closed, today))
        }
      } by {
        if other.plan == row.plan {
          a_row_is_unharmed(off, on, closed, outlook, today, other, row)
        }
      }
    }
  }
}

// Both are the year after the `closed` ones, with the same gas taken, but nothing failed in
// `sound`.
pub spec fn is_without_failure(
  carry: Carry,
  closed: [Statement],
  year: Statement,
  sound: Statement,
) -> Bool {
  sound.totals == Totals { ..year.totals, undelivered: 0 } and carry.follows(closed, sound)
}

// Besides a refund, a failed unit can gain the buyer one unit less of shortfall, one more of
// recovered gas, or one more of surplus to carry on.
pub spec fn each_failure_gains_once(billing: Billing, sound: Statement) -> Bool {
  year = billing.year
  refunded = billing.refunded_units()
  unrefunded = year.totals.undelivered - refunded
  gained = (sound.settled.shortfall - year.settled.shortfall)
    + (year.settled.recovered - sound.settled.recovered)
    + (year.surplus_left - sound.surplus_left)
  loses_earlier_gas =
    refunded < min(year.prepaid_expired, year.rights.prepaid - year.settled.recovered)
  gained <= unrefunded
    and obligation_of(sound) - obligation_of(year) <= unrefunded
    and if billing.terms.refund_undelivered and loses_earlier_gas { gained == unrefunded }
}

// Rule 14, which takes no word from the refund's own rule. By rule 11, it holds of each row too.
pub proof fn a_failed_unit_gains_one_thing(contract: Contract, today: Date, sound: Statement) {
  claim if Report.of(contract, today) returns report
      and report.money is some(money)
      and contract.prices is some(prices) {
    years = report.statements()
    every y, account in money.closed_years {
      earlier = shortfalls_of(years[..y], prices)
      billing = Billing.of(contract.terms, earlier, contract.years[y].days, prices[y], years[y])
      billing.is_stated_by(account)
        and if is_without_failure(contract.terms.carry(), years[..y], years[y], sound) {
          each_failure_gains_once(billing, sound)
        }
    }
  }
}
