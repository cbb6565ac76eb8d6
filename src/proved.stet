// Rule 6 of NOTES.md, which compares two reports: today's, and one that's made once the buyer has
// acted on it.
import time { Date }
import ./carry { Carry }
import ./contract { Contract }
import ./day { Day }
import ./ledger { Statement }
import ./open_year { OpenYear }
import ./outlook { Outlook }
import ./plan { Target, flow, is_slowest }
import ./report { Report }

// `later` is the contract `now`, with the same past. In the rest of the year `open`, no new outage
// came, and the buyer asked only for what could flow, and got it.
pub spec fn goes_as_planned(now: Contract, later: Contract, open: Int, today: Date) -> Bool {
  if not (later.terms == now.terms and 0 <= open < now.years.size) { return false }
  gone = now.years[open].days_gone(today).size
  later.years[..open] == now.years[..open]
    and later.years[open].days[..gone] == now.years[open].days[..gone]
    and are_as_planned(now.years[open].days[gone..], later.years[open].days[gone..])
}

pub spec fn are_as_planned(planned: [Day], actual: [Day]) -> Bool {
  actual.size == planned.size and every d, day in actual {
    day.share == planned[d].share
      and day.seller_limit == planned[d].seller_limit
      and day.buyer_limit == planned[d].buyer_limit
      and day.requested == day.delivered <= min(day.seller_limit, day.buyer_limit)
  }
}

// The target's goal is met just if its quantity is taken. Its pace does that, a slower one doesn't,
// and nothing does if it's out of reach.
pub spec fn foretells(target: Target, days: [Day], is_met: Bool) -> Bool {
  is_met == (days.sum(day => day.delivered) >= target.quantity) and match target.pace {
    :daily(rate) => (is_met or not keeps_up(days, rate))
      and (rate == 0 or not is_met or any day in days { day.delivered >= rate })
    :out_of_reach_by(_) => not is_met
  }
}

pub spec fn keeps_up(days: [Day], rate: Int) -> Bool {
  every day in days {
    day.delivered >= min(rate, min(day.seller_limit, day.buyer_limit))
  }
}

// Whether the advice was right, given what was taken in the days that were left, and how the year
// then closed.
pub spec fn came_true(outlook: Outlook, days: [Day], year: Statement) -> Bool {
  is_short = year.settled.shortfall > 0
  foretells(outlook.meet_minimum, days, not is_short)
    and foretells(outlook.save_expiring, days, not is_short and year.prepaid_expired == 0)
    and if outlook.expiring_surplus is some(surplus) {
      saved = surplus.quantity - min(year.surplus_expired, surplus.quantity)
      saved <= surplus.usable
        and if surplus.take_at_most is some(most) {
          (saved == surplus.usable) == (days.sum(day => day.delivered) <= most)
        }
    }
}

pub proof fn the_advice_comes_true(now: Contract, today: Date, later: Contract, then: Date) {
  claim if Report.of(now, today) returns advice and Report.of(later, then) returns outcome {
    open = advice.closed_years.size
    if advice.outlook is some(outlook)
        and open < outcome.closed_years.size
        and goes_as_planned(now, later, open, today) {
      days = later.years[open].days[now.years[open].days_gone(today).size..]
      came_true(outlook, days, outcome.closed_years[open].statement)
    }
  }

  if Report.of(now, today) returns advice and Report.of(later, then) returns outcome {
    open = advice.closed_years.size
    if advice.outlook is some(outlook)
        and open < outcome.closed_years.size
        and goes_as_planned(now, later, open, today) {
      year = OpenYear.of(now, advice.statements(), today)
      days = later.years[open].days[year.days_gone.size..]
      prove every y in 0..open {
        advice.statements()[y].totals == outcome.statements()[y].totals
      } by {
        prove later.years[y] == now.years[y]
      }

      the_past_is_settled_alike(now.terms.carry(), advice.statements(), outcome.statements(), open)
      prove advice.statements() == outcome.statements()[..open]
      prove later.years[open].days == year.days_gone + days
      nothing_else_fails(year.days_left, days)
      the_year_closes_as_advised(year, outlook, days, outcome.statements()[open])
    }
  }
}

proof fn the_past_is_settled_alike(carry: Carry, a: [Statement], b: [Statement], count: Int) {
  require carry.is_kept_by(a) and carry.is_kept_by(b) and 0 <= count <= min(a.size, b.size)
  require every y in 0..count { a[y].totals == b[y].totals }
  decreases count

  claim a[..count] == b[..count]

  if count > 0 {
    the_past_is_settled_alike(carry, a, b, count - 1)
    one_statement_follows(carry, a[..count - 1], a[count - 1], b[count - 1])
  }
}

proof fn one_statement_follows(carry: Carry, earlier: [Statement], a: Statement, b: Statement) {
  require carry.follows(earlier, a) and carry.follows(earlier, b) and a.totals == b.totals

  claim a == b
}

proof fn nothing_else_fails(planned: [Day], actual: [Day]) {
  require are_as_planned(planned, actual)

  claim actual.sum(day => day.seller_failure())
    == planned.sum(day => max(day.share - day.seller_limit, 0))
}

proof fn the_year_closes_as_advised(
  year: OpenYear,
  outlook: Outlook,
  days: [Day],
  closing: Statement,
) {
  require year.is_advised_by(outlook) and are_as_planned(year.days_left, days)
  require year.terms.carry().follows(year.closed, closing)
  require closing.totals.minimum == year.minimum and closing.totals.undelivered == year.will_fail()
  require closing.totals.taken == year.taken() + days.sum(day => day.delivered)

  claim came_true(outlook, days, closing)

  the_pace_is_right(outlook.meet_minimum, year.days_left, days)
  the_pace_is_right(outlook.save_expiring, year.days_left, days)
}

proof fn the_pace_is_right(target: Target, planned: [Day], actual: [Day]) {
  require is_slowest(target.pace, target.quantity, planned) and are_as_planned(planned, actual)

  claim foretells(target, actual, actual.sum(day => day.delivered) >= target.quantity)

  if target.pace is :daily(rate) {
    prove flow(planned, rate) == flow(actual, rate)
      and flow(planned, rate - 1) == flow(actual, rate - 1)
  }
}
