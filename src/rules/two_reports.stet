// What rules 6 to 8 and 11 to 13 share, since each compares two reports. Most compare today's, on
// the contract `now`, with one on the contract `later`, once the buyer has acted on it.
import time { Date }
import ../contract { Contract }
import ../ledger { Statement }
import ../report { Report }
import ../spec/ledger_spec { Carry, Kind }
import ../spec/plan_spec { are_as_planned, are_filled, takes_all }

// The terms are the same, and so is each day before `today`, which is in the year `open`.
pub spec fn has_same_past(now: Contract, later: Contract, open: Int, today: Date) -> Bool {
  if not (later.terms == now.terms and 0 <= open < now.years.size) { return false }
  gone = now.years[open].days_gone(today).size
  later.years[..open] == now.years[..open]
    and later.years[open].days[..gone] == now.years[open].days[..gone]
}

// `later` is the contract `now`, with the same past. In the rest of the year `open`, no new outage
// came, and the buyer asked only for what could flow, and got it.
pub spec fn goes_as_planned(now: Contract, later: Contract, open: Int, today: Date) -> Bool {
  if not has_same_past(now, later, open, today) { return false }
  gone = now.years[open].days_gone(today).size
  are_as_planned(now.years[open].days[gone..], later.years[open].days[gone..])
}

// `later` is the contract `now`, with the same past. In the rest of the year `open`, no new outage
// came, and the buyer got all that could flow of whatever it requested.
pub spec fn is_filled_from(now: Contract, later: Contract, open: Int, today: Date) -> Bool {
  if not has_same_past(now, later, open, today) { return false }
  gone = now.years[open].days_gone(today).size
  are_filled(now.years[open].days[gone..], later.years[open].days[gone..])
}

// In the years after `open`, no new outage came, and the buyer asked only for what could flow, and
// got it.
pub spec fn ends_as_planned(now: Contract, later: Contract, open: Int) -> Bool {
  later.years.size == now.years.size and every y, recorded in later.years {
    y <= open or are_as_planned(now.years[y].days, recorded.days)
  }
}

// The years after `open` went as planned, and the buyer took all that could flow in them.
pub spec fn ends_at_best(now: Contract, later: Contract, open: Int) -> Bool {
  ends_as_planned(now, later, open)
    and every y, recorded in later.years { y <= open or takes_all(recorded.days) }
}

// How much of the `held` rights expired in these years. They're older than any that the years
// earned, so they're the first to be used, and the first to expire.
pub spec fn lost(kind: Kind, held: Int, years: [Statement]) -> Int {
  decreases years.size

  if years.size == 0 or held <= 0 { return 0 }
  unused = max(held - kind.used(years[0]), 0)
  expired = min(unused, kind.expired(years[0]))
  expired + lost(kind, unused - expired, years[1..])
}

// ## The lemmas

// Years with the same days close with the same statements, in whichever report.
pub proof fn the_past_is_reported_alike(
  now: Contract,
  later: Contract,
  advice: Report,
  outcome: Report,
) {
  spec open = advice.closed_years.size

  require open <= outcome.closed_years.size <= later.years.size == now.years.size
  require later.years[..open] == now.years[..open]
  require every y, closed in advice.closed_years { closed.is_of(y, now.years[y]) }
  require every y, closed in outcome.closed_years { closed.is_of(y, later.years[y]) }
  require now.terms.carry().is_kept_by(advice.statements())
  require now.terms.carry().is_kept_by(outcome.statements())

  claim advice.statements() == outcome.statements()[..open]

  the_past_is_settled_alike(now.terms.carry(), advice.statements(), outcome.statements(), open)
}

proof fn the_past_is_settled_alike(carry: Carry, a: [Statement], b: [Statement], count: Int) {
  require carry.is_kept_by(a) and carry.is_kept_by(b) and 0 <= count <= min(a.size, b.size)
  require every y in 0..count { a[y].totals == b[y].totals }
  decreases count

  claim a[..count] == b[..count]

  if count > 0 { the_past_is_settled_alike(carry, a, b, count - 1) }
}
