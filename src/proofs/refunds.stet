// The lemmas of rules 12 and 13.
part of proved

proof fn a_year_is_unharmed(
  off: Contract,
  on: Contract,
  closed: [Statement],
  days: [Day],
  year: Statement,
  without: Account,
  account: Account,
) {
  require turns_the_refund_on(off, on)
  require is_account_of(off, closed, days, year, without)
    and is_account_of(on, closed, days, year, account)
  require on.terms.carry().follows(closed, year)
  require year.totals.undelivered == days.sum(day => day.seller_failure())

  claim is_harmless(
    without,
    account,
    days,
    on.terms.carry().refund_threshold(closed, year.totals.minimum),
  )

  prove if delivers_all_it_owes(days) { days.sum(day => day.seller_failure()) == 0 }

  if on.prices is some(prices) {
    billing = Billing.of(on.terms, shortfalls_of(closed, prices), days, prices[closed.size], year)
    unrecovered = year.rights.prepaid - year.settled.recovered
    less_is_worth_no_more(billing.earlier, unrecovered - billing.refunded_units(), unrecovered)
  }
}

proof fn fails_as_planned(plan: Plan, outlook: Outlook, year: OpenYear, rest: [Day]) {
  require are_filled(year.days_left, rest) and keeps_to_plan(plan, outlook, rest)

  claim year.failed() + rest.sum(day => day.seller_failure()) == failure_under(plan, year)
}

proof fn a_row_is_unharmed(
  off: Contract,
  on: Contract,
  closed: [Statement],
  outlook: Outlook,
  today: Date,
  other: PricedPlan,
  row: PricedPlan,
) {
  require turns_the_refund_on(off, on) and closed.size < on.years.size and other.plan == row.plan
  require is_row_of(off, closed, outlook, today, other)
    and is_row_of(on, closed, outlook, today, row)

  claim is_harmless_to_row(other, row, OpenYear.of(on, closed, today))

  open = OpenYear.of(on, closed, today)
  prove every rest: List<Day>, year: Statement, other_rest: List<Day>, other_year: Statement {
    if keeps_to_plan(row.plan, outlook, rest)
        and keeps_to_plan(row.plan, outlook, other_rest)
        and closes_with(on, closed, today, rest, year, row.account)
        and closes_with(off, closed, today, other_rest, other_year, other.account) {
      is_harmless_to_row(other, row, open)
    }
  } by {
    if keeps_to_plan(row.plan, outlook, rest)
        and keeps_to_plan(row.plan, outlook, other_rest)
        and closes_with(on, closed, today, rest, year, row.account)
        and closes_with(off, closed, today, other_rest, other_year, other.account) {
      prove every d, day in rest { day.delivered == other_rest[d].delivered }
      prove rest.sum(day => day.delivered) == other_rest.sum(day => day.delivered)
      fails_as_planned(row.plan, outlook, open, rest)
      fails_as_planned(row.plan, outlook, open, other_rest)
      a_year_is_unharmed(off, on, closed, open.days_gone + rest, year, other.account, row.account)
    }
  }
}
