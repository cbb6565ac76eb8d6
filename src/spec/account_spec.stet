// What a year's account has to say, told from its days, its prices and the statements. Only claims
// use this module, and it calls none of the code that they judge.
import time { Date }
import ../account { Account }
import ../contract { Contract }
import ../day { Day }
import ../ledger { Statement }
import ../lots { Lot }
import ../money { PricedPlan }
import ../outlook { Outlook }
import ../prices { FourPlaces, Price }
import ../terms { Terms }
import ./lots_spec { nearest, quantity_of, units_cost, units_top_up, units_worth }
import ./plan_spec { are_filled, keeps_to_plan }

pub spec data Billing {
  terms: Terms,
  earlier: List<Lot>,     // Each earlier year's shortfall, at the price paid for it.
  deliveries: List<Lot>,  // Each day's gas, at that day's price.
  year: Statement,
  price_paid: Price,
}

pub spec fn average(prices: [Price]) -> Price {
  if prices.size == 0 { return 0 }
  FourPlaces.units(nearest(prices.sum(price => price.units), prices.size))
}

// `prices` has each year's daily prices.
pub spec fn shortfalls_of(years: [Statement], prices: [List<Price>]) -> [Lot] {
  require years.size <= prices.size

  range_list(0, years.size)
    .map(y => Lot { quantity: years[y].settled.shortfall, price: average(prices[y]) })
}

// A year with these days and prices, which closes with this statement.
pub spec fn Billing.of(
  terms: Terms,
  earlier: [Lot],
  days: [Day],
  prices: [Price],
  year: Statement,
) -> Billing {
  require prices.size == days.size

  deliveries =
    range_list(0, days.size).map(d => Lot { quantity: days[d].delivered, price: prices[d] })
  Billing { terms, earlier, deliveries, year, price_paid: average(prices) }
}

// Recovery starts at the final obligation, which counts all usable surplus, spent or not.
pub spec fn Billing.first_recovered(self) -> Int {
  totals = @year.totals
  min(max(totals.minimum - totals.undelivered - @year.rights.surplus, 0), totals.taken)
}

// Rule 9: a unit is in just one of three runs. The first and last are bought, and the middle one
// costs only its top-up.
pub spec fn Billing.charges_each_unit_once(self, account: Account) -> Bool {
  from = @first_recovered()
  to = from + @year.settled.recovered
  bought =
    units_cost(@deliveries, 0, from, 0) + units_cost(@deliveries, to, quantity_of(@deliveries), 0)
  oldest_held = quantity_of(@earlier) - @year.rights.prepaid
  top_up = units_top_up(@deliveries, from, to, @earlier, oldest_held - from)
  to <= quantity_of(@deliveries)
    and i128(account.gas_bought) == nearest(bought, 100)
    and i128(account.top_up) == if @terms.top_up { nearest(top_up, 100) } else { 0 }
}

// Each failed unit beyond the minimum, less the expiring surplus, refunds one of the earlier years'
// units that expire. The oldest surplus is used first, so the expiring one was used or has expired.
pub spec fn Billing.refunded_units(self) -> Int {
  if not @terms.refund_undelivered { return 0 }
  surplus = min(@year.settled.surplus_used + @year.surplus_expired, @year.rights.surplus)
  beyond = max(@year.totals.undelivered - max(@year.totals.minimum - surplus, 0), 0)
  min(beyond, min(@year.prepaid_expired, @year.rights.prepaid - @year.settled.recovered))
}

pub spec fn Billing.values_the_prepaid_gas(self, account: Account) -> Bool {
  own = Lot { quantity: @year.settled.shortfall, price: @price_paid }
  unrecovered = units_worth(@earlier, @year.rights.prepaid - @year.settled.recovered)
  is_last = @earlier.size + 1 == @terms.minimums.size
  unrefunded =
    units_worth(@earlier, @year.rights.prepaid - @year.settled.recovered - @refunded_units())
  final_refund = if is_last { nearest(unrefunded * @terms.refund_percent, 100) } else { 0 }
  refund = unrecovered - unrefunded + final_refund
  account.price_paid.price == @price_paid
    and i128(account.shortfall) == nearest(own.quantity * own.price.units, 100)
    and i128(account.recovered) == units_worth(@earlier, @year.rights.prepaid) - unrecovered
    and i128(account.left) == units_worth(@earlier + [own], @year.prepaid_left)
    and i128(account.refund) == refund
    and i128(account.lost) + refund == unrecovered + i128(account.shortfall) - i128(account.left)
}

// Only one account passes.
pub spec fn Billing.is_stated_by(self, account: Account) -> Bool {
  @charges_each_unit_once(account)
    and @values_the_prepaid_gas(account)
    and i128(account.bill) + i128(account.refund)
      == i128(account.gas_bought) + i128(account.top_up) + i128(account.shortfall)
}

// Whether this is the account of the year after the `closed` ones, if it has these days and closes
// with this statement.
pub spec fn is_account_of(
  contract: Contract,
  closed: [Statement],
  days: [Day],
  year: Statement,
  account: Account,
) -> Bool {
  prices = contract.prices else return false
  if not (closed.size < prices.size and prices[closed.size].size == days.size) { return false }
  Billing.of(contract.terms, shortfalls_of(closed, prices), days, prices[closed.size], year)
    .is_stated_by(account)
}

pub spec fn are_accounts_of(contract: Contract, years: [Statement], accounts: [Account]) -> Bool {
  accounts.size == years.size <= contract.years.size and every y, account in accounts {
    is_account_of(contract, years[..y], contract.years[y].days, years[y], account)
  }
}

// Whether the year after the `closed` ones closes with this statement and account, if its days from
// `today` on go as `rest` has them.
pub spec fn closes_with(
  contract: Contract,
  closed: [Statement],
  today: Date,
  rest: [Day],
  year: Statement,
  account: Account,
) -> Bool {
  open = contract.years.get(closed.size) else return false
  gone = open.days_gone(today)
  are_filled(open.days[gone.size..], rest)
    and year.totals.minimum == open.year.minimum
    and year.totals.taken == (gone + rest).sum(day => day.delivered)
    and year.totals.undelivered == (gone + rest).sum(day => day.seller_failure())
    and contract.terms.carry().follows(closed, year)
    and is_account_of(contract, closed, gone + rest, year, account)
}

// The plan can be kept to, and then the year has the row's account.
pub spec fn is_row_of(
  contract: Contract,
  closed: [Statement],
  outlook: Outlook,
  today: Date,
  row: PricedPlan,
) -> Bool {
  any rest: List<Day>, year: Statement {
    keeps_to_plan(row.plan, outlook, rest)
      and closes_with(contract, closed, today, rest, year, row.account)
  }
}
