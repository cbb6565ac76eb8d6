// What a year's account has to say, told from its days, its prices and the statements. Only claims
// use this module, and it calls none of the code that they judge.
import ./account { Account }
import ./day { Day }
import ./ledger { Statement }
import ./lots { Lot }
import ./prices { FourPlaces, Price }
import ./terms { Terms }
import ./unit_prices { nearest, quantity_of, units_cost, units_top_up, units_worth }

pub spec data Billing {
  terms: Terms,
  earlier: List<Lot>,     // Each earlier year's shortfall, at the price paid for it.
  deliveries: List<Lot>,  // Each day's gas, at that day's price.
  year: Statement,
  price_paid: Price,
}

pub spec fn average(prices: [Price]) -> Price {
  if prices.size == 0 { return 0 }
  FourPlaces.units(nearest(prices.sum(price => price.units), prices.size))
}

// `prices` has each year's daily prices.
pub spec fn shortfalls_of(years: [Statement], prices: [List<Price>]) -> [Lot] {
  require years.size <= prices.size

  range_list(0, years.size)
    .map(y => Lot { quantity: years[y].settled.shortfall, price: average(prices[y]) })
}

// A year with these days and prices, which closes with this statement.
pub spec fn Billing.of(
  terms: Terms,
  earlier: [Lot],
  days: [Day],
  prices: [Price],
  year: Statement,
) -> Billing {
  require prices.size == days.size

  deliveries =
    range_list(0, days.size).map(d => Lot { quantity: days[d].delivered, price: prices[d] })
  Billing { terms, earlier, deliveries, year, price_paid: average(prices) }
}

// Recovery starts at the final obligation, which counts all usable surplus, spent or not.
pub spec fn Billing.first_recovered(self) -> Int {
  totals = @year.totals
  min(max(totals.minimum - totals.undelivered - @year.rights.surplus, 0), totals.taken)
}

// Rule 9: a unit is in just one of three runs. The first and last are bought, and the middle one
// costs only its top-up.
pub spec fn Billing.charges_each_unit_once(self, account: Account) -> Bool {
  from = @first_recovered()
  to = from + @year.settled.recovered
  bought =
    units_cost(@deliveries, 0, from, 0) + units_cost(@deliveries, to, quantity_of(@deliveries), 0)
  oldest_held = quantity_of(@earlier) - @year.rights.prepaid
  top_up = units_top_up(@deliveries, from, to, @earlier, oldest_held - from)
  to <= quantity_of(@deliveries)
    and i128(account.gas_bought) == nearest(bought, 100)
    and i128(account.top_up) == if @terms.top_up { nearest(top_up, 100) } else { 0 }
}

pub spec fn Billing.values_the_prepaid_gas(self, account: Account) -> Bool {
  own = Lot { quantity: @year.settled.shortfall, price: @price_paid }
  unrecovered = units_worth(@earlier, @year.rights.prepaid - @year.settled.recovered)
  is_last = @earlier.size + 1 == @terms.minimums.size
  refund = if is_last { nearest(unrecovered * @terms.refund_percent, 100) } else { 0 }
  account.price_paid.price == @price_paid
    and i128(account.shortfall) == nearest(own.quantity * own.price.units, 100)
    and i128(account.recovered) == units_worth(@earlier, @year.rights.prepaid) - unrecovered
    and i128(account.left) == units_worth(@earlier + [own], @year.prepaid_left)
    and i128(account.refund) == refund
    and i128(account.lost) + refund == unrecovered + i128(account.shortfall) - i128(account.left)
}

// Only one account passes.
pub spec fn Billing.is_stated_by(self, account: Account) -> Bool {
  @charges_each_unit_once(account)
    and @values_the_prepaid_gas(account)
    and i128(account.bill) + i128(account.refund)
      == i128(account.gas_bought) + i128(account.top_up) + i128(account.shortfall)
}
