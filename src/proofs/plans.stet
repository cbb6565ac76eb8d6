// The lemmas of rule 11.
part of proved

proof fn a_row_is_the_only_outcome(
  contract: Contract,
  closed: [Statement],
  outlook: Outlook,
  today: Date,
  row: PricedPlan,
  days: [Day],
  year: Statement,
  account: Account,
) {
  require is_row_of(contract, closed, outlook, today, row)
    and keeps_to_plan(row.plan, outlook, days)
  require closes_with(contract, closed, today, days, year, account)

  claim account == row.account

  prove every rest: List<Day>, planned: Statement {
    if keeps_to_plan(row.plan, outlook, rest)
        and closes_with(contract, closed, today, rest, planned, row.account) {
      account == row.account
    }
  } by {
    if keeps_to_plan(row.plan, outlook, rest)
        and closes_with(contract, closed, today, rest, planned, row.account) {
      the_same_gas_closes_alike(
        contract, closed, today, days, year, account, rest, planned, row.account,
      )
    }
  }
}

proof fn the_same_gas_closes_alike(
  contract: Contract,
  closed: [Statement],
  today: Date,
  days: [Day],
  year: Statement,
  account: Account,
  other_days: [Day],
  other_year: Statement,
  other_account: Account,
) {
  require closes_with(contract, closed, today, days, year, account)
  require closes_with(contract, closed, today, other_days, other_year, other_account)
  require every d, day in days {
    day.delivered == other_days[d].delivered
      and day.seller_failure() == other_days[d].seller_failure()
  }

  claim account == other_account

  // The two years have the same totals, so they have the same statement.
  prove days.sum(day => day.delivered) == other_days.sum(day => day.delivered)
  prove days.sum(day => day.seller_failure()) == other_days.sum(day => day.seller_failure())
  prove year == other_year
}
