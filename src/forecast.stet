// Looks past the open year. Prepaid gas or a surplus that expires later may still have to be used
// now, if the years in between have no room for it.
import ./contract { RecordedYear }
import ./day { add_up }
import ./ledger { Ledger }
import ./plan { least_that }
import ./settlement { Totals }
import ./spec/intake { Intake }
import ./spec/prepaid_stock { PrepaidStock, prepaid_keeps_step }
import ./spec/surplus_stock { SurplusStock, surplus_keeps_step }
import ./units { Quantity, max_daily_quantity }

// The ledger so far, and the best that each year after the open one could do.
pub type Forecast { pub readonly ledger: read Ledger, pub readonly later: List<Totals> }

pub fn Forecast.new(ledger: Ledger, later_years: [RecordedYear]) -> Forecast {
  claim identical(result.ledger, ledger)
    and result.later.size == min(later_years.size, ledger.prepaid.lifetime)
  claim every y, totals in result.later { Intake.of(totals) == Intake.at_best(later_years[y]) }

  later = later_years.first_items(ledger.prepaid.lifetime).map(recorded => {
    add_up(recorded.year.minimum, recorded.days.map(day => day.taking(max_daily_quantity)))
  })

  Forecast { ledger, later }
}

// What `loss` has to return.
pub spec fn Forecast.true_loss(self, open_year: Intake) -> Int {
  PrepaidStock.of(@ledger.carry(), @ledger.statements)
    .loss([open_year] + @later.map(totals => Intake.of(totals)))
}

// How much of the prepaid gas that's held now would expire, if the open year ended with these
// totals and every later year took all that can flow.
pub fn Forecast.loss(self, open_year: Totals) -> Quantity {
  claim result == @true_loss(Intake.of(open_year))

  var ledger = copy @ledger
  var held = ledger.prepaid.total(), lost: Quantity = 0
  spec intakes = [Intake.of(open_year)] + @later.map(totals => Intake.of(totals))
  spec var stock = PrepaidStock.of(@ledger.carry(), @ledger.statements)
  for index, totals in [open_year] + @later {
    invariant stock.carry == ledger.carry()
      and stock.prepaid == held
      and stock.agrees_with(ledger.statements)
    invariant lost + stock.loss(intakes[index..]) == @true_loss(Intake.of(open_year))

    if held == 0 { break }

    // What's held now is older than any shortfall to come, so it's used first and expires first.
    spec earlier = ledger.statements
    statement = ledger.close_year(totals)
    prove intakes[index] == Intake.of(totals) and intakes[index..][1..] == intakes[index + 1..]
    proof prepaid_keeps_step(stock, earlier, statement)
    spec stock = stock.after(Intake.of(totals))
    held -= min(held, statement.settled.recovered)
    expired = min(held, statement.prepaid_expired)
    held -= expired
    lost += expired
  }

  lost
}

// The least prepaid gas that the open year has to recover, so that none need ever expire.
// `expected` is how that year would end if nothing more were taken.
pub fn Forecast.must_recover(self, expected: Totals) -> Quantity {
  spec net_minimum = Intake.of(expected).net_minimum
  spec owed = max(net_minimum - @ledger.rights().surplus, 0)

  claim result <= @ledger.prepaid.left.sum()
  claim @true_loss(Intake { net_minimum, taken: owed + result }) == 0
  claim result == 0 or @true_loss(Intake { net_minimum, taken: owed + result - 1 }) > 0

  rights = @ledger.rights()
  prove @true_loss(Intake { net_minimum, taken: owed + rights.prepaid }) == 0
  lowest_minimum = expected.lowest_minimum(rights)
  least_that(rights.prepaid, recovered => {
    @loss(Totals { ..expected, taken: lowest_minimum + recovered }) == 0
  })
}

// How much of the surplus that's held now would expire, if the open year used none and each later
// year used all that it could.
pub fn surplus_at_risk(so_far: Ledger, later_years: [RecordedYear]) -> Quantity {
  spec start = SurplusStock.of(so_far.carry(), so_far.statements)
  spec later = later_years.map(recorded => Intake.at_best(recorded))

  claim result == start.loss(0, later)

  // A year with no minimum uses none. One that takes nothing uses all that it can, and earns none.
  var ledger = copy so_far
  open_year = ledger.close_year(Totals { minimum: 0, undelivered: 0, taken: 0 })
  var lost = open_year.surplus_expired
  proof surplus_keeps_step(start, so_far.statements, open_year)
  spec var stock = start.after(0)
  for index, recorded in later_years {
    invariant stock.carry == ledger.carry() and stock.agrees_with(ledger.statements)
    invariant stock.left == ledger.surplus.left.sum()
    invariant start.loss(0, later)
      == lost
        + if index < later.size {
          stock.loss(stock.room(later[index]), later[index + 1..])
        } else {
          0
        }

    if ledger.surplus.total() == 0 { break }
    spec earlier = ledger.statements
    idle = add_up(recorded.year.minimum, recorded.days.map(day => day.taking(0)))

    // Without this step, the next one takes a long search.
    prove idle.undelivered == recorded.days.sum(day => max(day.share - day.seller_limit, 0))
    prove Intake.of(idle) == Intake { ..later[index], taken: 0 }
    statement = ledger.close_year(idle)
    proof surplus_keeps_step(stock, earlier, statement)
    prove stock.unused(statement.settled.surplus_used) == stock.unused(stock.room(later[index]))
    spec stock = stock.after(statement.settled.surplus_used)
    lost += statement.surplus_expired
  }

  lost
}
