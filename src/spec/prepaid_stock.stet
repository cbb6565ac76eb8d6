// How much of the prepaid gas that's held now would expire in years to come. Only claims use this
// module. It's simpler than a ledger, since while any of that gas is left, a year recovers all that
// it can, spends all the surplus that it may, and earns none.
import ../ledger { Statement }
import ./intake { Intake }
import ./ledger_spec { Carry, Kind }

// What's left, at the start of `year`, of the rights that the `closed` years earned.
pub spec data PrepaidStock {
  carry: Carry,
  closed: List<Statement>,
  year: Int,
  prepaid: Int,
  surplus: Int,
}

pub spec fn PrepaidStock.of(carry: Carry, closed: [Statement]) -> PrepaidStock {
  PrepaidStock {
    carry,
    closed,
    year: closed.size,
    prepaid: Kind.prepaid.held(closed),
    surplus: Kind.surplus.held(closed),
  }
}

pub spec fn PrepaidStock.surplus_spent(self, intake: Intake) -> Int {
  min(min(@surplus, @carry.surplus_cap else @surplus), intake.net_minimum)
}

pub spec fn PrepaidStock.unrecovered(self, intake: Intake) -> Int {
  max(@prepaid - max(intake.taken - (intake.net_minimum - @surplus_spent(intake)), 0), 0)
}

pub spec fn PrepaidStock.after(self, intake: Intake) -> PrepaidStock {
  PrepaidStock {
    ..self,
    year: @year + 1,
    prepaid: min(@unrecovered(intake), @carry.lasting(:prepaid, @closed, @year)),
    surplus: min(@surplus - @surplus_spent(intake), @carry.lasting(:surplus, @closed, @year)),
  }
}

// How much of the prepaid gas expires if the years go like this.
pub spec fn PrepaidStock.loss(self, years: [Intake]) -> Int {
  decreases years.size

  claim result >= 0

  if years.size == 0 or @prepaid <= 0 { return 0 }
  next = @after(years[0])
  @unrecovered(years[0]) - next.prepaid + next.loss(years[1..])
}

// Whether this is what a ledger with these statements has left of the closed years' rights.
pub spec fn PrepaidStock.agrees_with(self, years: [Statement]) -> Bool {
  @closed.size <= years.size == @year
    and years[..@closed.size] == @closed
    and @prepaid >= 0
    and if @prepaid > 0 {
      Kind.prepaid.held(years) == @prepaid + Kind.prepaid.earned_since(years, @closed.size)
        and Kind.surplus.held(years) == @surplus
        and Kind.surplus.earned_since(years, @closed.size) == 0
    }
}

// The stock goes on agreeing with the ledger.
pub proof fn prepaid_keeps_step(stock: PrepaidStock, years: [Statement], year: Statement) {
  require stock.agrees_with(years) and stock.prepaid > 0 and stock.carry.follows(years, year)
  require stock.carry.prepaid_years >= 0 and stock.carry.surplus_years >= 0

  spec intake = Intake.of(year.totals)
  spec unrecovered = stock.unrecovered(intake)

  claim unrecovered == max(stock.prepaid - year.settled.recovered, 0)
  claim stock.after(intake).prepaid == max(unrecovered - year.prepaid_expired, 0)
  claim stock.after(intake).agrees_with(years + [year])

  // What outlasts the year is what the closed years have left within its term, and anything newer.
  earnings_split(:prepaid, stock.closed, years, stock.year + 1 - stock.carry.prepaid_years)
  earnings_split(:surplus, stock.closed, years, stock.year + 1 - stock.carry.surplus_years)
}

proof fn earnings_split(kind: Kind, closed: [Statement], years: [Statement], first: Int) {
  require closed.size <= years.size and years[..closed.size] == closed

  spec newer = kind.earned_since(years, closed.size)

  claim if first <= closed.size {
    kind.earned_since(years, first) == kind.earned_since(closed, first) + newer
  } else {
    kind.earned_since(years, first) <= newer and kind.earned_since(closed, first) == 0
  }
}

// Taking more in the first year never loses more.
pub proof fn more_loses_no_more(stock: PrepaidStock, less: Intake, more: Intake, later: [Intake]) {
  require less.net_minimum == more.net_minimum and less.taken <= more.taken

  claim stock.loss([more] + later) <= stock.loss([less] + later)

  less_loses_no_more(stock.after(more), stock.after(less), later)
}

proof fn less_loses_no_more(less: PrepaidStock, more: PrepaidStock, years: [Intake]) {
  require less == PrepaidStock { ..more, prepaid: less.prepaid } and less.prepaid <= more.prepaid
  decreases years.size

  claim less.loss(years) <= more.loss(years)

  if years.size > 0 {
    less_loses_no_more(less.after(years[0]), more.after(years[0]), years[1..])
  }
}

// The years after the gas's term don't matter.
pub proof fn ends_with_its_term(stock: PrepaidStock, years: [Intake], count: Int) {
  require 1 <= count <= years.size
  require stock.year + count >= stock.closed.size + stock.carry.prepaid_years
  decreases count

  claim stock.loss(years[..count]) == stock.loss(years)

  if count > 1 {
    ends_with_its_term(stock.after(years[0]), years[1..], count - 1)
  }
}
