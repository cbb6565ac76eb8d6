// How rights pass from year to year, told from the closed years' statements alone. Only claims use
// this module, and it calls none of the code that they judge.
import ../ledger { Statement }
import ../settlement { Rights, is_fair }

// The terms that say how rights are carried.
pub spec data Carry {
  contract_years: Int,
  prepaid_years: Int,
  surplus_years: Int,
  surplus_cap: Int?,
}

pub spec type Kind = prepaid | surplus

pub spec fn Kind.earned(self, year: Statement) -> Int {
  claim result >= 0

  match self {
    :prepaid => year.settled.shortfall
    :surplus => year.settled.surplus_earned
  }
}

pub spec fn Kind.used(self, year: Statement) -> Int {
  match self {
    :prepaid => year.settled.recovered
    :surplus => year.settled.surplus_used
  }
}

pub spec fn Kind.expired(self, year: Statement) -> Int {
  match self {
    :prepaid => year.prepaid_expired
    :surplus => year.surplus_expired
  }
}

pub spec fn Kind.left(self, year: Statement) -> Int {
  match self {
    :prepaid => year.prepaid_left
    :surplus => year.surplus_left
  }
}

// What the buyer holds once these years have closed.
pub spec fn Kind.held(self, years: [Statement]) -> Int {
  if years.size == 0 { 0 } else { @left(years[years.size - 1]) }
}

// What was earned in the year `first`, which counts from 0, and in the later ones.
pub spec fn Kind.earned_since(self, years: [Statement], first: Int) -> Int {
  claim result >= 0

  years[min(max(first, 0), years.size)..].sum(year => @earned(year))
}

pub spec fn Carry.lifetime(self, kind: Kind) -> Int {
  match kind {
    :prepaid => @prepaid_years
    :surplus => @surplus_years
  }
}

// What the year after these may use.
pub spec fn Carry.grants(self, earlier: [Statement], rights: Rights) -> Bool {
  surplus = Kind.surplus.held(earlier)
  rights.prepaid == Kind.prepaid.held(earlier)
    and rights.surplus == min(surplus, @surplus_cap else surplus)
}

// The most of what the `closed` years earned that can outlast `year`, which counts from 0.
pub spec fn Carry.lasting(self, kind: Kind, closed: [Statement], year: Int) -> Int {
  if year + 1 >= @contract_years { return 0 }
  kind.earned_since(closed, year + 1 - @lifetime(kind))
}

// What can't be used past the year after these. The oldest is used first, so what's held is the
// newest, and this is the part that the years with time left to run can't account for.
pub spec fn Carry.expiring(self, kind: Kind, earlier: [Statement]) -> Int {
  max(kind.held(earlier) - @lasting(kind, earlier, earlier.size), 0)
}

// In the year after these, only failure beyond this earns a refund. It's the minimum less the
// expiring surplus, which counts up to the cap and up to the minimum.
pub spec fn Carry.refund_threshold(self, earlier: [Statement], minimum: Int) -> Int {
  minimum - min(@expiring(:surplus, earlier), min(@surplus_cap else minimum, minimum))
}

// No right vanishes or appears in this year, and just those expire whose time is up.
pub spec fn Carry.carries(self, kind: Kind, earlier: [Statement], year: Statement) -> Bool {
  has_no_later_year = @lifetime(kind) == 0 or earlier.size + 1 >= @contract_years
  kind.held(earlier) + kind.earned(year) == kind.used(year) + kind.expired(year) + kind.left(year)
    and kind.expired(year)
      == max(@expiring(kind, earlier) - kind.used(year), 0)
        + (if has_no_later_year { kind.earned(year) } else { 0 })
}

// Whether `year` is the right statement for its totals, after the `earlier` ones.
pub spec fn Carry.follows(self, earlier: [Statement], year: Statement) -> Bool {
  @grants(earlier, year.rights)
    and is_fair(year.totals, year.rights, year.settled)
    and @carries(:prepaid, earlier, year)
    and @carries(:surplus, earlier, year)
}

pub spec fn Carry.is_kept_by(self, years: [Statement]) -> Bool {
  every y in 0..years.size { @follows(years[..y], years[y]) }
}

// What the year had to take to avoid a shortfall.
pub spec fn obligation_of(year: Statement) -> Int {
  max(year.totals.minimum - year.settled.excused - year.rights.surplus, 0)
}
