// Rule 8 of NOTES.md: a buyer who stays within "take at most" loses no more surplus than it has to.
import time { Date }
import ../contract { Contract }
import ../day { Day }
import ../ledger { Statement }
import ../outlook { Outlook }
import ../report { Report }
import ../spec/intake { Intake }
import ../spec/ledger_spec { Kind }
import ../spec/outlook_spec { OpenYear }
import ../spec/plan_spec { are_as_planned, keeps_to_a_pace, nothing_else_fails }
import ../spec/surplus_stock { SurplusStock, each_unit_used_is_saved, surplus_keeps_step }
import ./advice { the_pace_is_right }
import ./two_reports { ends_as_planned, goes_as_planned, lost, the_past_is_reported_alike }

pub spec fn use_all_they_can(years: [Statement]) -> Bool {
  every year in years {
    year.settled.surplus_used
      == min(year.rights.surplus, year.totals.minimum - year.settled.excused)
  }
}

// Whether the outlook was right about the surplus, given what was taken in the open year's last
// days, and the statements of the whole contract. With no warning of either kind, none need be
// lost.
pub spec fn surplus_was_foreseen(
  outlook: Outlook,
  days: [Day],
  years: [Statement],
  open: Int,
) -> Bool {
  if not (0 <= open < years.size) { return false }
  loss = lost(:surplus, Kind.surplus.held(years[..open]), years[open..])
  warning = outlook.surplus_without_room else outlook.expiring_surplus
  least = if warning is some(surplus) { surplus.quantity - surplus.usable } else { 0 }
  excess = if warning is some(surplus) and surplus.take_at_most is some(most) {
    min(max(days.sum(day => day.delivered) - most, 0), surplus.usable)
  } else {
    0
  }

  loss >= least + excess
    and (loss == least + excess or not use_all_they_can(years[open + 1..]))
    and (excess == 0 or not keeps_to_a_pace(outlook, days))
}

// Rule 8.
pub proof fn no_surplus_is_lost_unawares(now: Contract, today: Date, later: Contract, then: Date) {
  claim if Report.of(now, today) returns advice and Report.of(later, then) returns outcome {
    open = advice.closed_years.size
    if advice.outlook is some(outlook)
        and outcome.outlook is none
        and goes_as_planned(now, later, open, today)
        and ends_as_planned(now, later, open) {
      days = later.years[open].days[now.years[open].days_gone(today).size..]
      surplus_was_foreseen(outlook, days, outcome.statements(), open)
    }
  }

  if Report.of(now, today) returns advice and Report.of(later, then) returns outcome {
    open = advice.closed_years.size
    if advice.outlook is some(outlook)
        and outcome.outlook is none
        and goes_as_planned(now, later, open, today)
        and ends_as_planned(now, later, open) {
      year = OpenYear.of(now, advice.statements(), today)
      days = later.years[open].days[year.days_gone.size..]
      the_past_is_reported_alike(now, later, advice, outcome)
      prove later.years[open].days == year.days_gone + days
      nothing_else_fails(year.days_left, days)
      prove every y in open + 1..now.years.size {
        Intake.of(outcome.statements()[y].totals).net_minimum
          == Intake.at_best(now.years[y]).net_minimum
      } by {
        nothing_else_fails(now.years[y].days, later.years[y].days)
      }

      the_surplus_ends_as_foreseen(year, outlook, days, outcome.statements())
    }
  }
}

// ## The lemmas

proof fn the_stock_tells_the_surplus_lost(
  stock: SurplusStock,
  years: [Statement],
  later: [Intake],
) {
  require stock.carry.is_kept_by(years) and stock.carry.surplus_years >= 0
  require stock.year >= 0 and years.size == stock.year + 1 + later.size
  require stock.agrees_with(years[..stock.year])
  require every y in stock.year + 1..years.size {
    Intake.of(years[y].totals).net_minimum == later[y - stock.year - 1].net_minimum
  }

  decreases later.size

  spec used = years[stock.year].settled.surplus_used
  spec loss = lost(:surplus, stock.left, years[stock.year..])

  claim loss >= stock.loss(used, later)
  claim if use_all_they_can(years[stock.year + 1..]) { loss == stock.loss(used, later) }

  surplus_keeps_step(stock, years[..stock.year], years[stock.year])
  next = stock.after(used)
  if later.size > 0 {
    the_stock_tells_the_surplus_lost(next, years, later[1..])

    // The next year uses no more than it has room for, and each unit less can only add to the loss.
    prove stock.carry.follows(years[..next.year], years[next.year])
    each_unit_used_is_saved(next, years[next.year].settled.surplus_used, later[1..])
  }
}

proof fn the_surplus_ends_as_foreseen(
  year: OpenYear,
  outlook: Outlook,
  days: [Day],
  years: [Statement],
) {
  spec open = year.closed.size

  require year.is_advised_by(outlook)
  require are_as_planned(year.days_left, days) and year.terms.carry().is_kept_by(years)
  require years.size == open + 1 + year.later.size and years[..open] == year.closed
  require Intake.of(years[open].totals) == year.taking(days.sum(day => day.delivered))
  require every y in open + 1..years.size {
    Intake.of(years[y].totals).net_minimum == year.later[y - open - 1].net_minimum
  }

  claim surplus_was_foreseen(outlook, days, years, open)

  stock = year.surplus_stock()
  the_stock_tells_the_surplus_lost(stock, years, year.later)
  each_unit_used_is_saved(stock, years[open].settled.surplus_used, year.later)
  prove stock.loss(0, year.later) >= year.expiring(:surplus)
  prove year.terms.carry().follows(year.closed, years[open])

  // A pace takes just its target's quantity, which is never more than the surplus allows.
  the_pace_is_right(outlook.meet_minimum, year.days_left, days)
  the_pace_is_right(outlook.save_expiring, year.days_left, days)
  the_pace_is_right(outlook.save_all, year.days_left, days)
}
