import ./contract { Delivery }
import ./helpers { date, outage, rate_on, take_daily, terms_with }
import ./terms { Terms }

fn outlook_on(contract: Contract, day: Str) -> Outlook {
  Outlook.of(contract, contract.replay(date(day)), date(day)) else panic("the contract has ended")
}

// 2025 leaves 3,650 prepaid, which lasts through 2027. 2026 leaves 730.
fn two_short_years() -> Contract {
  var contract = Contract.new(terms_with(List.filled(5, 36_500)))
  take_daily(edit contract, "2025-01-01", "2025-12-31", 90)
  take_daily(edit contract, "2026-01-01", "2026-12-31", 98)
  contract
}

test "expiring gas needs a faster pace than the minimum does" {
  outlook = outlook_on(two_short_years(), "2027-01-01")
  expect outlook.year == 3 and outlook.days_left == 365 and outlook.expiring_prepaid == 3650
  expect outlook.prepaid == [
    Right { from_year: 1, quantity: 3650, last_day: date("2027-12-31") },
    Right { from_year: 2, quantity: 730, last_day: date("2028-12-31") },
  ]
  expect outlook.meet_minimum == Target { quantity: 36_500, pace: :daily(100) }
  expect outlook.save_expiring == Target { quantity: 40_150, pace: :daily(110) }
}

test "recovery shows as soon as the minimum is met, and later records are left out" {
  var contract = two_short_years()
  take_daily(edit contract, "2027-01-01", "2027-12-31", 125)
  expect outlook_on(contract, "2027-10-20").recovered == 0  // 292 days of 125 are the minimum.

  outlook = outlook_on(contract, "2027-10-22")
  expect outlook.recovered == 250 and outlook.expiring_prepaid == 3400
  expect outlook.prepaid[0].quantity == 3400
  expect outlook.meet_minimum == Target { quantity: 0, pace: :daily(0) }
  expect outlook.save_expiring == Target { quantity: 3400, pace: :daily(48), slower_days: 8 }
}

test "an announced outage lowers the obligation, but recovers nothing yet" {
  var contract = two_short_years()
  take_daily(edit contract, "2027-01-01", "2027-12-21", 102)
  contract.add_outage(outage("2027-12-22", "2027-12-30", :seller))
  outlook = outlook_on(contract, "2027-12-22")
  expect outlook.obligation
    == Obligation { minimum: 36_500, excused: 0, announced_outages: 900, surplus: 0, net: 35_600 }
  expect outlook.taken == 36_210 and outlook.recovered == 0
  expect outlook.save_expiring == Target { quantity: 3040, pace: :out_of_reach_by(2890) }
}

test "a surplus lowers the obligation" {
  var contract = Contract.new(terms_with([36_500, 36_500]))
  take_daily(edit contract, "2025-01-01", "2025-12-31", 110)
  outlook = outlook_on(contract, "2026-01-01")
  expect outlook.obligation.surplus == 3650 and outlook.meet_minimum.pace == :daily(90)
  expect outlook.surplus == [Right { from_year: 1, quantity: 3650, last_day: date("2026-12-31") }]
}

test "the first year is open before the start, and none is after the end" {
  contract = Contract.new(terms_with([36_500]))
  expect outlook_on(contract, "2020-06-01").days_left == 365
  expect outlook_on(contract, "2025-12-31").days_left == 1
  expect Outlook.of(contract, contract.replay(date("2026-01-01")), date("2026-01-01")) is none
}

// Nothing is taken in 2025. Each later year has room for 18,250 above its minimum.
fn one_empty_year() -> Contract { Contract.new(terms_with(List.filled(5, 36_500))) }

test "gas that next year has no room for has to be recovered in this one" {
  outlook = outlook_on(one_empty_year(), "2026-01-01")
  expect outlook.expiring_prepaid == 0 and outlook.save_expiring == outlook.meet_minimum
  expect outlook.save_all == Target { quantity: 54_750, pace: :daily(150) }
  expect outlook.unsavable_prepaid == 0
}

test "an outage next year can put prepaid gas out of reach" {
  var contract = one_empty_year()
  contract.add_outage(outage("2027-03-01", "2027-03-10", :seller))
  outlook = outlook_on(contract, "2026-01-01")
  expect outlook.save_all == Target { quantity: 55_250, pace: :out_of_reach_by(500) }
  expect outlook.unsavable_prepaid == 500
}

test "gas that later years have room for adds nothing to this year" {
  outlook = outlook_on(two_short_years(), "2027-01-01")
  expect outlook.save_all == outlook.save_expiring and outlook.unsavable_prepaid == 0
}

test "an expiring surplus goes to waste as more gas is taken" {
  var contract = Contract.new(terms_with(List.filled(3, 36_500)))
  take_daily(edit contract, "2025-01-01", "2026-12-31", 125)
  expect outlook_on(contract, "2025-12-31").expiring_surplus is none
  expect outlook_on(contract, "2026-01-01").expiring_surplus
    == ExpiringSurplus { quantity: 9125, usable: 9125, take_at_most: 27_375 }
  expect outlook_on(contract, "2026-10-18").expiring_surplus
    == ExpiringSurplus { quantity: 9125, usable: 250, take_at_most: 0 }
  expect outlook_on(contract, "2026-10-20").expiring_surplus
    == ExpiringSurplus { quantity: 9125, usable: 0, take_at_most: none }
}

// 2025 leaves 9,125 of surplus, of which 1,000 a year may be used. 2026 leaves 2,650 prepaid.
fn capped_surplus() -> Contract {
  terms = terms_with(List.filled(6, 36_500))
  var contract =
    Contract.new(Terms { ..terms, prepaid_years: 1, surplus_years: 4, surplus_cap: 1000 })
  take_daily(edit contract, "2025-01-01", "2025-12-31", 125)
  take_daily(edit contract, "2026-01-01", "2026-12-31", 90)
  take_daily(edit contract, "2027-01-01", "2027-12-31", 100)
  contract
}

test "a surplus lowers the obligation only as far as its cap" {
  outlook = outlook_on(capped_surplus(), "2027-01-01")
  expect outlook.obligation.surplus == 1000 and outlook.obligation.net == 35_500
  expect outlook.meet_minimum.quantity == 35_500
}

test "nothing is recovered below the minimum that a capped surplus leaves" {
  contract = capped_surplus()
  expect outlook_on(contract, "2027-12-22").recovered == 0  // 355 days of 100 are the obligation.
  expect outlook_on(contract, "2027-12-23").recovered == 100
}

test "each kind of right has its own term" {
  outlook = outlook_on(capped_surplus(), "2027-01-01")
  expect outlook.prepaid == [Right { from_year: 2, quantity: 2650, last_day: date("2027-12-31") }]
  expect outlook.surplus == [Right { from_year: 1, quantity: 8125, last_day: date("2029-12-31") }]
}

test "keeping to the daily pace doesn't waste an expiring surplus" {
  var contract = Contract.new(terms_with([1000, 1000, 1000]))
  take_daily(edit contract, "2025-01-01", "2025-10-27", 4)
  outlook = outlook_on(contract, "2026-01-01")
  expect outlook.expiring_surplus
    == ExpiringSurplus { quantity: 200, usable: 200, take_at_most: 800 }

  for day in date("2026-01-01").through(outlook.last_day) {
    amount = rate_on(outlook.meet_minimum, day, outlook.last_day) else panic("it's within reach")
    contract.record(Delivery { date: day, requested: amount, delivered: amount })
  }

  year = contract.replay(date("2027-01-01")).statements[1]
  expect year.surplus_expired == 0 and year.settled.shortfall == 0
}
