import ./helpers { date, outage, price_from, take_daily, terms_with }

fn two_years() -> Contract { Contract.new(terms_with([36_500, 36_500])) }

fn delivery(day: Str, requested: DailyQuantity, delivered: DailyQuantity) -> Delivery {
  Delivery { date: date(day), requested, delivered }
}

test "a year is settled once its last day has passed" {
  var contract = two_years()
  take_daily(edit contract, "2026-01-01", "2026-12-31", 104)
  take_daily(edit contract, "2025-01-01", "2025-12-31", 90)
  expect contract.replay(date("2020-01-01")).statements.is_empty()
  expect contract.replay(date("2025-12-31")).statements.is_empty()
  expect contract.replay(date("2026-01-01")).prepaid.left == [3650]

  last = contract.replay(date("9999-12-31")).statements[1]
  expect last.settled.recovered == 1460 and last.prepaid_expired == 2190
}

test "a buyer who asks for the minimum is never short" (delivered: u8) {
  var contract = two_years()
  for day in date("2025-01-01").through(date("2025-12-31")) {
    contract.record(Delivery { date: day, requested: 100, delivered })
  }

  expect contract.replay(date("2026-01-01")).prepaid.total() == 0
}

test "a whole year's outage excuses the whole minimum, if it's the seller's" {
  var contract = Contract.new(terms_with([1000, 1000]))
  contract.add_outage(outage("2024-06-01", "2025-12-31", :seller))
  contract.add_outage(outage("2026-01-01", "2030-01-01", :buyer))
  years = contract.replay(date("2027-01-01")).statements
  expect years.map(year => (year.settled.excused, year.settled.shortfall)) == [(1000, 0), (0, 1000)]
}

test "overlapping outages excuse a day once, in its own year" {
  var contract = two_years()
  contract.add_outage(outage("2025-12-31", "2026-01-01", :seller))
  contract.add_outage(outage("2025-12-30", "2026-01-03", :seller, capacity: 60))
  years = contract.replay(date("2027-01-01")).statements
  expect years.map(year => year.settled.excused) == [140, 180]
}

test "records that don't belong are refused" {
  var contract = two_years()
  contract.record(delivery("2025-01-01", 0, 0))
  expect contract.record(delivery("2025-01-01", 5, 5)) fails :already_recorded(_)
  expect contract.record(delivery("2024-12-31", 5, 5)) fails :outside_contract(_)
  expect contract.record(delivery("2027-01-01", 5, 5)) fails :outside_contract(_)
  expect contract.add_outage(
    outage("2025-02-02", "2025-02-01", :seller)
  ) fails :ends_before_it_starts
  expect contract.add_outage(outage("2024-01-01", "2024-12-31", :seller)) fails :outside_contract(_)
  expect contract.add_outage(outage("2027-01-01", "2027-01-01", :seller)) fails :outside_contract(_)
}

test "the next day follows the latest record" {
  var contract = two_years()
  expect contract.next_day() == date("2025-01-01")
  contract.record(delivery("2026-12-31", 0, 0))
  contract.record(delivery("2025-03-01", 5, 5))
  expect contract.next_day() == date("2027-01-01")
}

test "a price holds until the next, in whatever order they come" {
  var contract = two_years()
  contract.set_prices([
    price_from("2026-12-31", 50),
    price_from("2030-01-01", 60),
    price_from("2024-06-01", 30.0001),
    price_from("2020-01-01", 20),
    price_from("2025-01-03", 0),
  ])

  years = contract.prices else panic("they were set")
  expect years[0][..3] == [30.0001, 30.0001, 0] and years[0].size == 365
  expect years[1][363..] == [0, 50]
}

test "prices that leave a day in doubt are refused, and change nothing" {
  var contract = two_years()
  first = price_from("2025-01-01", 30)
  contract.set_prices([first])
  before = copy contract.prices

  late = price_from("2040-01-01", 31)
  expect contract.set_prices([late, first, late]) fails :two_for_one_day(date("2040-01-01"))
  expect contract.set_prices([price_from("2025-01-02", 30)]) fails :none_at_start(first.first_day)
  expect contract.set_prices([]) fails :none_at_start(first.first_day)
  expect contract.prices == before
}
