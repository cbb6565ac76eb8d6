// The lemmas of rule 8.
part of proved

proof fn the_stock_tells_the_surplus_lost(
  stock: SurplusStock,
  years: [Statement],
  later: [Intake],
) {
  require stock.carry.is_kept_by(years) and stock.carry.surplus_years >= 0
  require stock.year >= 0 and years.size == stock.year + 1 + later.size
  require stock.agrees_with(years[..stock.year])
  require every y in stock.year + 1..years.size {
    Intake.of(years[y].totals).net_minimum == later[y - stock.year - 1].net_minimum
  }

  decreases later.size

  spec used = years[stock.year].settled.surplus_used
  spec loss = lost(:surplus, stock.left, years[stock.year..])

  claim loss >= stock.loss(used, later)
  claim if use_all_they_can(years[stock.year + 1..]) { loss == stock.loss(used, later) }

  surplus_keeps_step(stock, years[..stock.year], years[stock.year])
  next = stock.after(used)
  if later.size > 0 {
    the_stock_tells_the_surplus_lost(next, years, later[1..])

    // The next year uses no more than it has room for, and each unit less can only add to the loss.
    prove stock.carry.follows(years[..next.year], years[next.year])
    each_unit_used_is_saved(next, years[next.year].settled.surplus_used, later[1..])
  }
}

proof fn the_surplus_ends_as_foreseen(
  year: OpenYear,
  outlook: Outlook,
  days: [Day],
  years: [Statement],
) {
  spec open = year.closed.size

  require year.is_advised_by(outlook)
  require are_as_planned(year.days_left, days) and year.terms.carry().is_kept_by(years)
  require years.size == open + 1 + year.later.size and years[..open] == year.closed
  require Intake.of(years[open].totals) == year.taking(days.sum(day => day.delivered))
  require every y in open + 1..years.size {
    Intake.of(years[y].totals).net_minimum == year.later[y - open - 1].net_minimum
  }

  claim surplus_was_foreseen(outlook, days, years, open)

  stock = year.surplus_stock()
  the_stock_tells_the_surplus_lost(stock, years, year.later)
  each_unit_used_is_saved(stock, years[open].settled.surplus_used, year.later)
  prove stock.loss(0, year.later) >= year.expiring(:surplus)
  prove year.terms.carry().follows(year.closed, years[open])

  // A pace takes just its target's quantity, which is never more than the surplus allows.
  the_pace_is_right(outlook.meet_minimum, year.days_left, days)
  the_pace_is_right(outlook.save_expiring, year.days_left, days)
  the_pace_is_right(outlook.save_all, year.days_left, days)
}
