// Rule 6 of NOTES.md: the daily intake that a report gives saves what it says, and a goal that it
// calls out of reach can't be met.
import time { Date }
import ../contract { Contract, RecordedYear }
import ../day { Day }
import ../ledger { Statement }
import ../outlook { Outlook }
import ../plan { Target, flow }
import ../report { Report }
import ../spec/intake { Intake }
import ../spec/ledger_spec { Kind }
import ../spec/outlook_spec { OpenYear }
import ../spec/plan_spec {
  are_as_planned, keeps_to, keeps_to_a_pace, nothing_else_fails, takes_all,
}
import ../spec/prepaid_stock { PrepaidStock, more_loses_no_more, prepaid_keeps_step }
import ./two_reports { ends_at_best, goes_as_planned, lost, the_past_is_reported_alike }

// The target's goal is met just if its quantity is taken. Its pace does that and buys nothing more,
// a slower one doesn't, and nothing does if it's out of reach.
pub spec fn foretells(target: Target, days: [Day], is_met: Bool) -> Bool {
  taken = days.sum(day => day.delivered)
  if keeps_to(target, days) and taken != target.quantity { return false }
  is_met == (taken >= target.quantity) and match target.pace {
    :daily(rate) => (is_met or not keeps_up(days, rate))
      and (rate == 0 or not is_met or any day in days { day.delivered >= rate })
    :out_of_reach_by(_) => not is_met
  }
}

pub spec fn keeps_up(days: [Day], rate: Int) -> Bool {
  every day in days {
    day.delivered >= min(rate, min(day.seller_limit, day.buyer_limit))
  }
}

// Whether the advice was right, given what was taken in the days that were left, and how the year
// then closed.
pub spec fn came_true(outlook: Outlook, days: [Day], year: Statement) -> Bool {
  is_short = year.settled.shortfall > 0
  foretells(outlook.meet_minimum, days, not is_short)
    and foretells(outlook.save_expiring, days, not is_short and year.prepaid_expired == 0)
    and if outlook.expiring_surplus is some(surplus) {
      saved = surplus.quantity - min(year.surplus_expired, surplus.quantity)
      saved <= surplus.usable
        and (saved == surplus.usable or not keeps_to_a_pace(outlook, days))
        and if surplus.take_at_most is some(most) {
          (saved == surplus.usable) == (days.sum(day => day.delivered) <= most)
        }
    }
}

// Whether the forecast was right, given what was taken in the open year's last days, and the
// statements of the whole contract.
pub spec fn was_foreseen(outlook: Outlook, days: [Day], years: [Statement], open: Int) -> Bool {
  if not (0 <= open < years.size) { return false }
  loss = lost(:prepaid, Kind.prepaid.held(years[..open]), years[open..])
  foretells(outlook.save_all, days, years[open].settled.shortfall == 0 and loss == 0)
    and loss >= outlook.unsavable_prepaid
    and if takes_all(days) { loss == outlook.unsavable_prepaid }
}

// Rule 6.
pub proof fn the_advice_comes_true(now: Contract, today: Date, later: Contract, then: Date) {
  claim if Report.of(now, today) returns advice and Report.of(later, then) returns outcome {
    open = advice.closed_years.size
    if advice.outlook is some(outlook)
        and open < outcome.closed_years.size
        and goes_as_planned(now, later, open, today) {
      days = later.years[open].days[now.years[open].days_gone(today).size..]
      came_true(outlook, days, outcome.closed_years[open].statement)
        and if outcome.outlook is none and ends_at_best(now, later, open) {
          was_foreseen(outlook, days, outcome.statements(), open)
        }
    }
  }

  if Report.of(now, today) returns advice and Report.of(later, then) returns outcome {
    open = advice.closed_years.size
    if advice.outlook is some(outlook)
        and open < outcome.closed_years.size
        and goes_as_planned(now, later, open, today) {
      year = OpenYear.of(now, advice.statements(), today)
      days = later.years[open].days[year.days_gone.size..]
      the_past_is_reported_alike(now, later, advice, outcome)
      prove later.years[open].days == year.days_gone + days
      nothing_else_fails(year.days_left, days)
      the_year_closes_as_advised(year, outlook, days, outcome.statements()[open])
      if outcome.outlook is none and ends_at_best(now, later, open) {
        prove every y in open + 1..now.years.size {
          Intake.of(outcome.statements()[y].totals) == Intake.at_best(now.years[y])
        } by {
          is_at_its_best(now.years[y], later.years[y], outcome.statements()[y])
        }

        the_contract_ends_as_foreseen(year, outlook, days, outcome.statements())
      }
    }
  }
}

// ## The lemmas

proof fn the_year_closes_as_advised(
  year: OpenYear,
  outlook: Outlook,
  days: [Day],
  closing: Statement,
) {
  require year.is_advised_by(outlook) and are_as_planned(year.days_left, days)
  require year.terms.carry().follows(year.closed, closing)
  require closing.totals.minimum == year.minimum and closing.totals.undelivered == year.will_fail()
  require closing.totals.taken == year.taken() + days.sum(day => day.delivered)

  claim came_true(outlook, days, closing)

  the_pace_is_right(outlook.meet_minimum, year.days_left, days)

  // The same argument serves both targets.
  the_pace_is_right(outlook.save_expiring, year.days_left, days)
}

// Rule 8 uses this one too.
pub proof fn the_pace_is_right(target: Target, planned: [Day], actual: [Day]) {
  require target.is_paced_over(planned) and are_as_planned(planned, actual)

  claim foretells(target, actual, actual.sum(day => day.delivered) >= target.quantity)

  // The days at the full rate, and the slower ones, each bring what was planned for them.
  if keeps_to(target, actual) and target.pace is :daily(rate) {
    full_days = planned.size - target.slower_days
    prove actual[..full_days].sum(day => day.delivered) == flow(planned[..full_days], rate)
    prove actual[full_days..].sum(day => day.delivered) == flow(planned[full_days..], rate - 1)
  }
}

proof fn is_at_its_best(planned: RecordedYear, actual: RecordedYear, year: Statement) {
  require are_as_planned(planned.days, actual.days) and takes_all(actual.days)
  require actual.year.minimum == planned.year.minimum and actual.adds_up_to(year.totals)

  claim Intake.of(year.totals) == Intake.at_best(planned)
}

proof fn the_stock_tells_the_prepaid_lost(stock: PrepaidStock, years: [Statement]) {
  require stock.carry.is_kept_by(years) and 0 <= stock.year <= years.size
  require stock.agrees_with(years[..stock.year])
  require stock.carry.prepaid_years >= 0 and stock.carry.surplus_years >= 0
  decreases years.size - stock.year

  spec rest = years[stock.year..]

  claim lost(:prepaid, stock.prepaid, rest) == stock.loss(rest.map(year => Intake.of(year.totals)))

  if rest.size > 0 and stock.prepaid > 0 {
    prepaid_keeps_step(stock, years[..stock.year], rest[0])
    the_stock_tells_the_prepaid_lost(stock.after(Intake.of(rest[0].totals)), years)
  }
}

proof fn the_contract_ends_as_foreseen(
  year: OpenYear,
  outlook: Outlook,
  days: [Day],
  years: [Statement],
) {
  spec open = year.closed.size
  spec more = days.sum(day => day.delivered)

  require year.has_forecast(outlook.save_all, outlook.unsavable_prepaid)
  require are_as_planned(year.days_left, days) and year.terms.carry().is_kept_by(years)
  require years.size == open + 1 + year.later.size and years[..open] == year.closed
  require Intake.of(years[open].totals) == year.taking(more)
  require every y in open + 1..years.size { Intake.of(years[y].totals) == year.later[y - open - 1] }

  claim was_foreseen(outlook, days, years, open)

  the_stock_tells_the_prepaid_lost(year.prepaid_stock(), years)
  prove years[open..].map(closed => Intake.of(closed.totals)) == [year.taking(more)] + year.later

  quantity = outlook.save_all.quantity
  if more >= quantity {
    more_loses_no_more(year.prepaid_stock(), year.taking(quantity), year.taking(more), year.later)
  } else {
    more_loses_no_more(
      year.prepaid_stock(),
      year.taking(more),
      year.taking(quantity - 1),
      year.later,
    )
  }

  // So all is saved just if the quantity is taken, which is what the pace was chosen for.
  prove year.saves_all(more) == (more >= quantity)
  the_pace_is_right(outlook.save_all, year.days_left, days)

  capacity = year.days_left.sum(day => min(day.seller_limit, day.buyer_limit))
  more_loses_no_more(year.prepaid_stock(), year.taking(more), year.taking(capacity), year.later)
}
