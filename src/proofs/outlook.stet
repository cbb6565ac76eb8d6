// The lemmas that take standing.stet's figures up to what spec/outlook_spec.stet asks of them.
part of outlook

proof fn lists_the_rights(
  contract: Contract,
  year: OpenYear,
  kind: Kind,
  balance: Balance,
  used: Quantity,
  rights: [Right],
) {
  require year.terms == contract.terms and holds_newest(balance, kind, year.closed)
  require balance.lifetime == year.terms.carry().lifetime(kind)
  require balance.contract_years == year.terms.minimums.size
  require every right in rights { is_listed_from(contract, balance, used, right) }

  claim every right in rights { year.has_right(kind, used, right) } by {
    y = right.from_year - 1
    prove balance.left[y..].sum() == balance.left[y] + balance.left[y + 1..].sum()
  }
}

spec fn looks_ahead_from(forecast: Forecast, year: OpenYear) -> Bool {
  forecast.ledger.carry() == year.terms.carry()
    and forecast.ledger.statements == year.closed
    and forecast.later.size == min(year.later.size, year.terms.prepaid_years)
    and every y, totals in forecast.later { Intake.of(totals) == year.later[y] }
}

// The forecast leaves out the years that come after the prepaid gas's term.
proof fn sees_far_enough(forecast: Forecast, year: OpenYear, more: Int) {
  require looks_ahead_from(forecast, year)

  claim forecast.true_loss(year.taking(more)) == year.loss(more)

  all = [year.taking(more)] + year.later
  count = forecast.later.size + 1
  if count < all.size { ends_with_its_term(year.prepaid_stock(), all, count) }
}

proof fn saves_all_with_the_least(
  forecast: Forecast,
  year: OpenYear,
  recovered: Int,
  quantity: Int,
) {
  spec enough = year.owed(year.will_fail()) + recovered - year.taken()

  require looks_ahead_from(forecast, year) and recovered >= 0 and quantity == max(enough, 0)
  require forecast.true_loss(year.taking(enough)) == 0
  require recovered == 0 or forecast.true_loss(year.taking(enough - 1)) > 0

  claim year.saves_all(quantity) and (quantity == 0 or not year.saves_all(quantity - 1))

  sees_far_enough(forecast, year, enough)
  more_loses_no_more(year.prepaid_stock(), year.taking(enough), year.taking(quantity), year.later)
}
