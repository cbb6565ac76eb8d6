// Rule 7 of NOTES.md: the largest requests lower the obligation by just what a report says, and no
// others lower it more.
import time { Date }
import ../contract { Contract }
import ../day { Day }
import ../ledger { Statement }
import ../outlook { Outlook }
import ../report { Report }
import ../spec/ledger_spec { obligation_of }
import ../spec/outlook_spec { OpenYear }
import ../spec/plan_spec { are_filled }
import ./two_reports { is_filled_from, the_past_is_reported_alike }

// Whether the outlook was right about requests, given those of the days that were left, and how
// the year then closed.
pub spec fn fell_as_said(outlook: Outlook, days: [Day], year: Statement) -> Bool {
  fall = outlook.obligation.net - obligation_of(year)
  fall <= outlook.lowered_by_requests
    and if days.all(day => day.requested >= day.buyer_limit) { fall == outlook.lowered_by_requests }
}

// Rule 7.
pub proof fn requests_do_as_said(now: Contract, today: Date, later: Contract, then: Date) {
  claim if Report.of(now, today) returns advice and Report.of(later, then) returns outcome {
    open = advice.closed_years.size
    if advice.outlook is some(outlook)
        and open < outcome.closed_years.size
        and is_filled_from(now, later, open, today) {
      days = later.years[open].days[now.years[open].days_gone(today).size..]
      fell_as_said(outlook, days, outcome.closed_years[open].statement)
    }
  }

  if Report.of(now, today) returns advice and Report.of(later, then) returns outcome {
    open = advice.closed_years.size
    if advice.outlook is some(outlook)
        and open < outcome.closed_years.size
        and is_filled_from(now, later, open, today) {
      year = OpenYear.of(now, advice.statements(), today)
      days = later.years[open].days[year.days_gone.size..]
      the_past_is_reported_alike(now, later, advice, outcome)
      prove later.years[open].days == year.days_gone + days
      the_obligation_falls_as_said(year, outlook, days, outcome.statements()[open])
    }
  }
}

// ## The lemma

proof fn the_obligation_falls_as_said(
  year: OpenYear,
  outlook: Outlook,
  days: [Day],
  closing: Statement,
) {
  spec failed = days.sum(day => day.seller_failure())

  require year.has_obligation(outlook.obligation) and year.is_advised_by(outlook)
  require are_filled(year.days_left, days) and year.terms.carry().follows(year.closed, closing)
  require closing.totals.minimum == year.minimum
  require closing.totals.undelivered == year.failed() + failed

  claim fell_as_said(outlook, days, closing)

  prove failed <= year.days_left.sum(day => day.most_blocked())
}
