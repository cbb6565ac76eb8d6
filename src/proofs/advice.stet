// The lemmas of rules 6 and 7.
part of proved

proof fn the_year_closes_as_advised(
  year: OpenYear,
  outlook: Outlook,
  days: [Day],
  closing: Statement,
) {
  require year.is_advised_by(outlook) and are_as_planned(year.days_left, days)
  require year.terms.carry().follows(year.closed, closing)
  require closing.totals.minimum == year.minimum and closing.totals.undelivered == year.will_fail()
  require closing.totals.taken == year.taken() + days.sum(day => day.delivered)

  claim came_true(outlook, days, closing)

  the_pace_is_right(outlook.meet_minimum, year.days_left, days)

  // The same argument serves both targets.
  the_pace_is_right(outlook.save_expiring, year.days_left, days)
}

proof fn the_pace_is_right(target: Target, planned: [Day], actual: [Day]) {
  require target.is_paced_over(planned) and are_as_planned(planned, actual)

  claim foretells(target, actual, actual.sum(day => day.delivered) >= target.quantity)

  // The days at the full rate, and the slower ones, each bring what was planned for them.
  if keeps_to(target, actual) and target.pace is :daily(rate) {
    full_days = planned.size - target.slower_days
    prove actual[..full_days].sum(day => day.delivered) == flow(planned[..full_days], rate)
    prove actual[full_days..].sum(day => day.delivered) == flow(planned[full_days..], rate - 1)
  }
}

proof fn is_at_its_best(planned: RecordedYear, actual: RecordedYear, year: Statement) {
  require are_as_planned(planned.days, actual.days) and takes_all(actual.days)
  require actual.year.minimum == planned.year.minimum and actual.adds_up_to(year.totals)

  claim Intake.of(year.totals) == Intake.at_best(planned)
}

proof fn the_stock_tells_the_prepaid_lost(stock: PrepaidStock, years: [Statement]) {
  require stock.carry.is_kept_by(years) and 0 <= stock.year <= years.size
  require stock.agrees_with(years[..stock.year])
  require stock.carry.prepaid_years >= 0 and stock.carry.surplus_years >= 0
  decreases years.size - stock.year

  spec rest = years[stock.year..]

  claim lost(:prepaid, stock.prepaid, rest) == stock.loss(rest.map(year => Intake.of(year.totals)))

  if rest.size > 0 and stock.prepaid > 0 {
    prepaid_keeps_step(stock, years[..stock.year], rest[0])
    the_stock_tells_the_prepaid_lost(stock.after(Intake.of(rest[0].totals)), years)
  }
}

proof fn the_contract_ends_as_foreseen(
  year: OpenYear,
  outlook: Outlook,
  days: [Day],
  years: [Statement],
) {
  spec open = year.closed.size
  spec more = days.sum(day => day.delivered)

  require year.has_forecast(outlook.save_all, outlook.unsavable_prepaid)
  require are_as_planned(year.days_left, days) and year.terms.carry().is_kept_by(years)
  require years.size == open + 1 + year.later.size and years[..open] == year.closed
  require Intake.of(years[open].totals) == year.taking(more)
  require every y in open + 1..years.size { Intake.of(years[y].totals) == year.later[y - open - 1] }

  claim was_foreseen(outlook, days, years, open)

  the_stock_tells_the_prepaid_lost(year.prepaid_stock(), years)
  prove years[open..].map(closed => Intake.of(closed.totals)) == [year.taking(more)] + year.later

  quantity = outlook.save_all.quantity
  if more >= quantity {
    more_loses_no_more(year.prepaid_stock(), year.taking(quantity), year.taking(more), year.later)
  } else {
    more_loses_no_more(
      year.prepaid_stock(),
      year.taking(more),
      year.taking(quantity - 1),
      year.later,
    )
  }

  // So all is saved just if the quantity is taken, which is what the pace was chosen for.
  prove year.saves_all(more) == (more >= quantity)
  the_pace_is_right(outlook.save_all, year.days_left, days)

  capacity = year.days_left.sum(day => min(day.seller_limit, day.buyer_limit))
  more_loses_no_more(year.prepaid_stock(), year.taking(more), year.taking(capacity), year.later)
}

proof fn the_obligation_falls_as_said(
  year: OpenYear,
  outlook: Outlook,
  days: [Day],
  closing: Statement,
) {
  spec failed = days.sum(day => day.seller_failure())

  require year.has_obligation(outlook.obligation) and year.is_advised_by(outlook)
  require are_filled(year.days_left, days) and year.terms.carry().follows(year.closed, closing)
  require closing.totals.minimum == year.minimum
  require closing.totals.undelivered == year.failed() + failed

  claim fell_as_said(outlook, days, closing)

  prove failed <= year.days_left.sum(day => day.most_blocked())
}
