// How much of the surplus that's held now would expire in years to come. Only claims use this
// module, and it calls none of the code that they judge.
import ../ledger { Statement }
import ./intake { Intake }
import ./ledger_spec { Carry, Kind }

// What's `left`, at the start of `year`, of the surplus that the `closed` years earned.
pub spec data SurplusStock { carry: Carry, closed: List<Statement>, year: Int, left: Int }

pub spec fn SurplusStock.of(carry: Carry, closed: [Statement]) -> SurplusStock {
  SurplusStock { carry, closed, year: closed.size, left: Kind.surplus.held(closed) }
}

// A year can use no more than the cap, nor than what the seller's failures leave of its minimum.
pub spec fn SurplusStock.room(self, year: Intake) -> Int {
  max(min(year.net_minimum, @carry.surplus_cap else year.net_minimum), 0)
}

pub spec fn SurplusStock.unused(self, used: Int) -> Int { max(@left - used, 0) }

// The oldest is used first, so what's kept is the newest, as far as its term goes on.
pub spec fn SurplusStock.after(self, used: Int) -> SurplusStock {
  lasting = @carry.lasting(:surplus, @closed, @year)
  SurplusStock { ..self, year: @year + 1, left: min(@unused(used), lasting) }
}

// How much expires if this year uses `used`, and each later one uses all that it has room for.
pub spec fn SurplusStock.loss(self, used: Int, later: [Intake]) -> Int {
  decreases later.size

  claim 0 <= result <= @unused(used)

  next = @after(used)
  expired = @unused(used) - next.left
  if later.size == 0 { return expired }
  expired + next.loss(@room(later[0]), later[1..])
}

// Whether this is what a ledger with these statements has left of the closed years' surplus.
pub spec fn SurplusStock.agrees_with(self, years: [Statement]) -> Bool {
  @closed.size <= years.size == @year
    and years[..@closed.size] == @closed
    and @left >= 0
    and if @left > 0 {
      Kind.surplus.held(years) == @left + Kind.surplus.earned_since(years, @closed.size)
    }
}

// The stock goes on agreeing with the ledger.
pub proof fn surplus_keeps_step(stock: SurplusStock, years: [Statement], year: Statement) {
  require stock.agrees_with(years) and stock.carry.follows(years, year)
  require stock.carry.surplus_years >= 0

  spec used = year.settled.surplus_used

  claim stock.after(used).left == max(stock.unused(used) - year.surplus_expired, 0)
  claim stock.after(used).agrees_with(years + [year])
}

// Each unit that's used this year is one less that's lost, until none is.
pub proof fn each_unit_used_is_saved(stock: SurplusStock, used: Int, later: [Intake]) {
  require used >= 0

  claim stock.loss(used, later) == max(stock.loss(0, later) - used, 0)

  less_unused_loses_less(stock, used, stock, 0, later)
}

proof fn less_unused_loses_less(
  less: SurplusStock,
  less_used: Int,
  more: SurplusStock,
  more_used: Int,
  later: [Intake],
) {
  spec gap = more.unused(more_used) - less.unused(less_used)

  require less == SurplusStock { ..more, left: less.left } and gap >= 0
  decreases later.size

  claim less.loss(less_used, later) == max(more.loss(more_used, later) - gap, 0)

  if later.size > 0 {
    room = more.room(later[0])
    less_unused_loses_less(less.after(less_used), room, more.after(more_used), room, later[1..])
  }
}
