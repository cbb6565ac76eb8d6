// Looks past the open year. Prepaid gas that expires later may still have to be recovered now, if
// the years in between have no room for it.
import ./contract { RecordedYear }
import ./day { add_up }
import ./ledger { Ledger }
import ./plan { least_that }
import ./settlement { Totals }
import ./units { Quantity, max_daily_quantity }

// The ledger so far, and the best that each year after the open one could do.
pub type Forecast { ledger: read Ledger, later: List<Totals> }

pub fn Forecast.new(ledger: Ledger, later_years: [RecordedYear]) -> Forecast {
  later = later_years.first_items(ledger.prepaid.lifetime).map(recorded => {
    add_up(recorded.year.minimum, recorded.days.map(day => day.taking(max_daily_quantity)))
  })

  Forecast { ledger, later }
}

// How much of the prepaid gas that's held now would expire, if the open year ended with these
// totals and every later year took all that can flow.
pub fn Forecast.loss(self, open_year: Totals) -> Quantity {
  var ledger = copy @ledger
  var held = ledger.prepaid.total(), lost: Quantity = 0
  for totals in [open_year] + @later {
    if held == 0 { break }

    // What's held now is older than any shortfall to come, so it's used first and expires first.
    statement = ledger.close_year(totals)
    held -= min(held, statement.settled.recovered)
    expired = min(held, statement.prepaid_expired)
    held -= expired
    lost += expired
  }

  lost
}

// The least prepaid gas that the open year has to recover, so that none need ever expire.
// `expected` is how that year would end if nothing more were taken.
pub fn Forecast.must_recover(self, expected: Totals) -> Quantity {
  rights = @ledger.rights()
  least_that(rights.prepaid, recovered => {
    @loss(Totals { ..expected, taken: expected.lowest_minimum(rights) + recovered }) == 0
  })
}
