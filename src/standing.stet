// Works out an outlook's figures one at a time. Each claims its part of spec/outlook_spec.stet.
part of outlook

// Where the open year stands on the morning of `today`.
type Standing {
  contract: read Contract,
  ledger: read Ledger,
  today: Date,
  so_far: Totals,    // The days that have passed.
  expected: Totals,  // The same, and the shares that announced outages will block.
  rights: Rights,
  days_left: [Day],
}
  claim @ledger.carry() == @contract.terms.carry() and @index() < @contract.years.size
  claim @year().is_totaled_by(@so_far, @expected, @rights) and @days_left == @year().days_left

// The open year's index, counted from 0.
fn Standing.index(self) -> Size { @ledger.statements.size }

fn Standing.later_years(self) -> [RecordedYear] { @contract.years[@index() + 1..] }

// The same year, as the claims tell it.
spec fn Standing.year(self) -> OpenYear { OpenYear.of(@contract, @ledger.statements, @today) }

fn Standing.of(contract: Contract, ledger: Ledger, today: Date) -> Standing {
  proved require ledger.carry() == contract.terms.carry()
    and ledger.statements.size < contract.years.size

  claim identical(result.contract, contract)
    and identical(result.ledger, ledger)
    and result.today == today

  open = contract.years[ledger.statements.size]
  gone = open.days_before(today)
  so_far = add_up(open.year.minimum, open.days[..gone])
  announced = open.days[gone..].sum(day => day.taking(0).undelivered())
  Standing {
    contract,
    ledger,
    today,
    so_far,
    expected: Totals { ..so_far, undelivered: so_far.undelivered + announced },
    rights: ledger.rights(),
    days_left: open.days[gone..],
  }
}

fn Standing.obligation(self) -> Obligation {
  claim @year().has_obligation(result)

  Obligation.of(@so_far, @expected, @rights)
}

// How far the obligation falls if the largest valid request is made on each day that's left.
fn Standing.lowered_by_requests(self) -> Quantity {
  claim result == @year().owed(@year().will_fail()) - @year().least_owed()

  unfilled = @days_left.sum(day => day.requesting_all().undelivered())
  requesting_all = Totals { ..@so_far, undelivered: @so_far.undelivered + unfilled }
  @expected.lowest_minimum(@rights) - requesting_all.lowest_minimum(@rights)
}

// Plans count on the outages that are still to come, but nothing is recovered on their strength.
fn Standing.recovered(self) -> Quantity { settle(@so_far, @rights).recovered }

fn Standing.prepaid_held(self, recovered: Quantity) -> List<Right> {
  claim @year().has_rights(:prepaid, recovered, result)

  held = list_rights(@contract, @ledger.prepaid, recovered)
  proof lists_the_rights(@contract, @year(), :prepaid, @ledger.prepaid, recovered, held)
  held
}

fn Standing.surplus_held(self) -> List<Right> {
  claim @year().has_rights(:surplus, 0, result)

  held = list_rights(@contract, @ledger.surplus, 0)
  proof lists_the_rights(@contract, @year(), :surplus, @ledger.surplus, 0, held)
  held
}

// The prepaid gas that was carried in and expires with this year, recovered or not.
fn Standing.expiring_prepaid(self) -> Quantity {
  claim result == @year().expiring(:prepaid)

  @ledger.prepaid.expiring()
}

// What meets the minimum, and then recovers `prepaid` units.
fn Standing.target(self, prepaid: Quantity) -> Target {
  claim @year().has_target(prepaid, result)

  Target.of(@expected, @rights, prepaid, @days_left)
}

// Returns the target that saves all the prepaid gas, and how much expires even at full intake.
fn Standing.prepaid_forecast(self) -> (Target, Quantity) {
  claim @year().has_forecast(result.0, result.1)

  forecast = Forecast.new(@ledger, @later_years())
  must_recover = forecast.must_recover(@expected)
  save_all = @target(must_recover)
  proof saves_all_with_the_least(forecast, @year(), must_recover, save_all.quantity)

  can_flow = @days_left.sum(day => day.capacity())
  unsavable = forecast.loss(Totals { ..@expected, taken: @expected.taken + can_flow })
  proof sees_far_enough(forecast, @year(), can_flow)

  (save_all, unsavable)
}

fn Standing.expiring_surplus(self) -> ExpiringSurplus? {
  claim @year().has_expiring_surplus(@year().expiring(:surplus), result)

  proof expires_as_carried(@ledger)
  ExpiringSurplus.of(@expected, @rights, @ledger.surplus.expiring())
}

// Returns none unless later years' lack of room loses more than expires with this year.
fn Standing.surplus_without_room(self) -> ExpiringSurplus? {
  claim @year().has_surplus_without_room(result)

  at_risk = surplus_at_risk(@ledger, @later_years())
  prove at_risk == @year().surplus_stock().loss(0, @year().later)
  proof expires_as_carried(@ledger)
  if at_risk <= @ledger.surplus.expiring() { return none }
  ExpiringSurplus.of(@expected, @rights, at_risk)
}
