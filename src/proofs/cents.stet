// The lemmas of rules 9 and 10.
part of proved

proof fn is_some_lots_price(lots: [Lot], unit: Int) {
  require 0 <= unit < quantity_of(lots)
  decreases lots.size

  claim any lot in lots { price_of(lots, unit) == lot.price.units }

  older = lots[..lots.size - 1]
  if unit < quantity_of(older) { is_some_lots_price(older, unit) }
}

proof fn the_cost_is_bounded(deliveries: [Lot], from: Int, to: Int, highest: Price) {
  require 0 <= from <= to <= quantity_of(deliveries)
  require every lot in deliveries { lot.price <= highest }
  decreases to - from

  claim units_cost(deliveries, from, to, 0) <= (to - from) * highest.units

  if from < to { the_cost_is_bounded(deliveries, from, to - 1, highest) }
}

proof fn the_top_up_is_bounded(
  billing: Billing,
  from: Int,
  to: Int,
  offset: Int,
  lowest: Price,
  highest: Price,
) {
  require 0 <= from <= to <= quantity_of(billing.deliveries)
  require 0 <= from + offset and to + offset <= quantity_of(billing.earlier)
  require every lot in billing.deliveries { lot.price <= highest }
  require every lot in billing.earlier { lot.price >= lowest }
  decreases to - from

  claim units_top_up(billing.deliveries, from, to, billing.earlier, offset)
    <= (to - from) * max(highest.units - lowest.units, 0)

  if from < to {
    the_top_up_is_bounded(billing, from, to - 1, offset, lowest, highest)
    is_some_lots_price(billing.deliveries, to - 1)
    is_some_lots_price(billing.earlier, to - 1 + offset)
  }
}

proof fn no_more_is_held_than_was_prepaid(carry: Carry, years: [Statement], prices: [List<Price>]) {
  require carry.is_kept_by(years) and years.size <= prices.size
  decreases years.size

  claim Kind.prepaid.held(years) <= quantity_of(shortfalls_of(years, prices))

  if years.size > 0 {
    no_more_is_held_than_was_prepaid(carry, years[..years.size - 1], prices)
  }
}

proof fn the_charges_are_bounded(
  billing: Billing,
  account: Account,
  lowest: Price,
  highest: Price,
) {
  spec year = billing.year

  require billing.charges_each_unit_once(account)
    and year.totals.taken == quantity_of(billing.deliveries)
  require year.settled.recovered <= year.rights.prepaid <= quantity_of(billing.earlier)
  require every lot in billing.deliveries { lot.price <= highest }
  require every lot in billing.earlier { lot.price >= lowest }

  claim is_not_overcharged(account, year, lowest.units, highest.units)

  from = billing.first_recovered()
  to = from + year.settled.recovered
  the_cost_is_bounded(billing.deliveries, 0, from, highest)
  the_cost_is_bounded(billing.deliveries, to, year.totals.taken, highest)
  offset = quantity_of(billing.earlier) - year.rights.prepaid - from
  the_top_up_is_bounded(billing, from, to, offset, lowest, highest)
}

proof fn a_year_is_not_overcharged(
  contract: Contract,
  years: [Statement],
  accounts: [Account],
  y: Int,
  lowest: Price,
  highest: Price,
) {
  require are_accounts_of(contract, years, accounts) and contract.terms.carry().is_kept_by(years)
  require 0 <= y < years.size and contract.years[y].adds_up_to(years[y].totals)
  require contract.prices is some(prices) and are_within(prices[y], accounts[..y], lowest, highest)

  claim is_not_overcharged(accounts[y], years[y], lowest.units, highest.units)

  if contract.prices is some(prices) {
    earlier = shortfalls_of(years[..y], prices)
    billing = Billing.of(contract.terms, earlier, contract.years[y].days, prices[y], years[y])
    no_more_is_held_than_was_prepaid(contract.terms.carry(), years[..y], prices)
    prove billing.charges_each_unit_once(accounts[y])
    prove quantity_of(billing.deliveries) == years[y].totals.taken
    prove every e in 0..y { accounts[e].price_paid.price == earlier[e].price }
    prove every lot in earlier { lot.price >= lowest }
    prove every lot in billing.deliveries { lot.price <= highest }
    the_charges_are_bounded(billing, accounts[y], lowest, highest)
  }
}

// The accounts have every cent, and what they leave is the worth of the gas that's held.
spec fn are_in_balance(contract: Contract, years: [Statement], accounts: [Account]) -> Bool {
  prices = contract.prices else return false
  years.size <= prices.size
    and has_every_cent(accounts)
    and worth_left(accounts) == units_worth(shortfalls_of(years, prices), Kind.prepaid.held(years))
}

proof fn a_year_keeps_every_cent(billing: Billing, closed: [Statement], account: Account) {
  require billing.values_the_prepaid_gas(account) and billing.earlier.size == closed.size
  require billing.terms.carry().follows(closed, billing.year)

  claim account.recovered >= 0 and account.refund >= 0 and account.lost >= 0 and account.left >= 0
  claim follows_the_gas(account, billing.year)

  year = billing.year
  unrecovered = year.rights.prepaid - year.settled.recovered
  own = Lot { quantity: year.settled.shortfall, price: billing.price_paid }
  all = billing.earlier + [own]
  less_is_worth_no_more(billing.earlier, unrecovered, year.rights.prepaid)
  less_is_worth_no_more(billing.earlier, unrecovered - billing.refunded_units(), unrecovered)
  less_is_worth_no_more(
    all,
    year.prepaid_left,
    unrecovered - billing.refunded_units() + own.quantity,
  )
}

proof fn the_balance_is_kept(
  contract: Contract,
  closed: [Statement],
  accounts: [Account],
  days: [Day],
  year: Statement,
  account: Account,
) {
  require are_in_balance(contract, closed, accounts)
    and contract.terms.carry().follows(closed, year)
  require is_account_of(contract, closed, days, year, account)

  claim are_in_balance(contract, closed + [year], accounts + [account])
  claim follows_the_gas(account, year)

  if contract.prices is some(prices) {
    billing =
      Billing.of(contract.terms, shortfalls_of(closed, prices), days, prices[closed.size], year)
    a_year_keeps_every_cent(billing, closed, account)
    own = Lot { quantity: year.settled.shortfall, price: billing.price_paid }
    prove shortfalls_of(closed + [year], prices) == billing.earlier + [own]
  }
}

proof fn the_cents_add_up(contract: Contract, years: [Statement], accounts: [Account]) {
  require contract.prices is not none and are_accounts_of(contract, years, accounts)
  require contract.terms.carry().is_kept_by(years)
  decreases years.size

  claim are_in_balance(contract, years, accounts)
  claim every y, account in accounts { follows_the_gas(account, years[y]) }

  if years.size > 0 {
    y = years.size - 1
    the_cents_add_up(contract, years[..y], accounts[..y])
    the_balance_is_kept(
      contract,
      years[..y],
      accounts[..y],
      contract.years[y].days,
      years[y],
      accounts[y],
    )
  }
}

proof fn a_row_keeps_every_cent(
  contract: Contract,
  closed: [Statement],
  accounts: [Account],
  outlook: Outlook,
  today: Date,
  row: PricedPlan,
) {
  require are_in_balance(contract, closed, accounts)
    and is_row_of(contract, closed, outlook, today, row)

  claim has_every_cent(accounts + [row.account])

  prove every rest: List<Day>, year: Statement {
    if closes_with(contract, closed, today, rest, year, row.account) {
      has_every_cent(accounts + [row.account])
    }
  } by {
    if closes_with(contract, closed, today, rest, year, row.account) {
      days = contract.years[closed.size].days_gone(today) + rest
      the_balance_is_kept(contract, closed, accounts, days, year, row.account)
    }
  }
}
