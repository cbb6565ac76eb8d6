// A slow, plain model of the rules, which follows each unit of energy by itself. It shares only its
// input types with the library.
import random
import time { Date }
import ./contract { Contract, Delivery, Outage, Party }
import ./prices { FourPlaces, PriceChange }
import ./terms { Terms }

pub data History {
  terms: Terms,
  deliveries: Map<Date, Delivery>,
  outages: List<Outage>,
  prices: List<PriceChange> = [],
}

// Each right is one unit, written as the index of the year that earned it.
pub data ModelYear {
  taken: Int = 0,
  failed: Int = 0,  // What the seller failed to deliver.
  excused: Int = 0,
  obligation: Int = 0,  // What had to be taken to avoid a shortfall.
  shortfall: Int = 0,
  recovered: Int = 0,
  surplus_used: Int = 0,
  surplus_earned: Int = 0,
  prepaid_expired: List<Int> = [],
  surplus_expired: List<Int> = [],
  prepaid: List<Int> = [],
  surplus: List<Int> = [],
}

// Up to five years from a leap year's gas year, in runs of alike days, with a few outages.
pub fn History.random(edit rng: random.Rng) -> History {
  terms = Terms {
    start: Date { year: 2023, month: 10, day: 1 },
    minimums: List.filled_by(1 + rng.below(5), _ => rng.below(1461)),
    daily_maximum: 4,
    prepaid_years: rng.below(4),
    surplus_years: rng.below(4),
    surplus_cap: if rng.below(2) == 0 { rng.below(200) } else { none },
  }

  var history = History { terms, deliveries: Map(), outages: [] }
  dates = history.dates()
  var requested = 0, delivered = 0
  for date in dates {
    if rng.below(100) == 0 {
      requested = rng.below(6)
      delivered = if rng.below(4) == 0 { rng.below(6) } else { requested }
    }

    if rng.below(50) > 0 {
      history.deliveries[date] = Delivery { date, requested, delivered }
    }
  }

  for _ in 0..rng.below(5) {
    first = rng.below(dates.size)
    history.outages.push(Outage {
      first_day: dates[first],
      last_day: dates[min(first + rng.below(200), dates.size - 1)],
      party: Party.all[rng.below(2)],
      capacity: rng.below(6),
    })
  }

  history
}

// The prices are in no order, and some lie outside the contract.
pub fn History.random_with_prices(edit rng: random.Rng) -> History {
  var history = History.random(edit rng)
  history.terms.top_up = rng.below(3) > 0
  history.terms.refund_percent = [0, 50, 100, rng.below(101)][rng.below(4)]

  var offsets = Set.of([-rng.below(3)])
  for _ in 0..rng.below(40) { offsets.add(rng.below(2000) - 50) }
  highest = [100, 500_000, 10_000_000_000][rng.below(3)]
  for offset in offsets {
    first_day = history.terms.start.plus_days(offset) else panic("it's within the calendar")
    history.prices.push(PriceChange { first_day, price: FourPlaces.units(rng.below(highest + 1)) })
  }

  rng.shuffle(edit history.prices)
  history.terms.refund_undelivered = rng.below(2) == 0
  history
}

// Little gas is taken, so most years fall short. But some have a low minimum, and a seller that
// leaves requests unfilled.
pub fn History.random_with_failures(edit rng: random.Rng) -> History {
  var history = History.random_with_prices(edit rng)
  history.terms.refund_undelivered = true
  for year in 0..history.terms.minimums.size {
    is_failing = year > 0 and rng.below(2) == 0
    if is_failing {
      history.terms.minimums[year] = [0, rng.below(200)][rng.below(2)]
    }

    unfilled_percent = if is_failing { rng.below(101) } else { 0 }
    for date in history.dates_of(year) {
      edit day = history.deliveries.get(date) else continue
      if rng.below(10) == 0 { continue }
      day.delivered = 0
      if rng.below(100) >= unfilled_percent { day.requested = 0 }
    }
  }

  history
}

// The first year earns a surplus, and the cap makes it last while the second falls short. In the
// later years, the seller's failure is near the minimum.
pub fn History.random_with_surplus(edit rng: random.Rng) -> History {
  var history = History.random_with_failures(edit rng)
  history.terms.minimums[0] = 0
  history.terms.prepaid_years = 1
  history.terms.surplus_cap = rng.below(200)
  history.terms.surplus_years = 2 + rng.below(2)
  for date in history.dates_of(0).filter(_ => rng.below(4) == 0) {
    history.deliveries[date] = Delivery { date, requested: 4, delivered: 4 }
  }

  for year in 2..history.terms.minimums.size {
    (_, failed) = history.count_units(year)
    history.terms.minimums[year] = (failed + rng.below(150) - 50).clamp(0, 1460)
  }

  history
}

pub fn History.contract(self) -> Contract {
  var contract = Contract.new(@terms)
  for outage in @outages { contract.add_outage(outage) }
  for _, delivery in @deliveries { contract.record(delivery) }
  if not @prices.is_empty() { contract.set_prices(@prices) }
  contract
}

// The same past, and then no request, delivery or outage from `today` on.
pub fn History.before(self, today: Date) -> History {
  var past = copy self
  yesterday = today.plus_days(-1) else panic("the calendar has no earlier day")
  past.deliveries.retain((date, _) => date < today)
  past.outages.retain(outage => outage.first_day < today)
  for edit outage in past.outages { outage.last_day = min(outage.last_day, yesterday) }
  past
}

// The same past, and a future in which the buyer takes each day's `rate` for the rest of the open
// year, and all that can flow in later years.
pub fn following(history: History, today: Date, year_end: Date, rate: fn(Date) -> Int) -> History {
  var future = copy history
  for date in history.dates().filter(date => date >= today) {
    capacity = min(history.limit(:seller, date), history.limit(:buyer, date))
    amount = if date <= year_end { min(rate(date), capacity) } else { capacity }
    future.deliveries[date] = Delivery { date, requested: amount, delivered: amount }
  }

  future
}

// The same past, and a future in which the buyer makes each day's `request`, and gets all of it
// that can flow.
pub fn requesting(history: History, today: Date, request: fn(Date) -> Int) -> History {
  var future = copy history
  for date in history.dates().filter(date => date >= today) {
    requested = request(date)
    delivered = min(requested, min(history.limit(:seller, date), history.limit(:buyer, date)))
    future.deliveries[date] = Delivery { date, requested, delivered }
  }

  future
}

// The last day on which a right from the year `from` can be used.
pub fn History.last_day(self, from: Int, lifetime: Int) -> Date {
  Date { year: 2024 + min(from + lifetime, @terms.minimums.size - 1), month: 9, day: 30 }
}

pub fn History.dates(self) -> List<Date> {
  List.filled_by(@terms.minimums.size, year => @dates_of(year)).flat_map(dates => dates)
}

pub fn History.dates_of(self, year: Int) -> List<Date> {
  first = Date { year: 2023 + year, month: 10, day: 1 }
  first.through(Date { year: 2024 + year, month: 9, day: 30 })
}

pub fn History.limit(self, party: Party, date: Date) -> Int {
  var limit = @terms.daily_maximum
  for outage in @outages {
    if outage.party == party and outage.first_day <= date <= outage.last_day {
      limit = min(limit, outage.capacity)
    }
  }

  limit
}

// Returns how many units were taken in a year, and how many the seller failed to deliver.
fn History.count_units(self, year: Int) -> (Int, Int) {
  minimum = @terms.minimums[year]
  dates = @dates_of(year)
  var taken = 0, failed = 0
  for index, date in dates {
    share = minimum * (index + 1) / dates.size - minimum * index / dates.size
    day = @deliveries.get(date) else Delivery { date, requested: 0, delivered: 0 }
    for unit in 1..=5 {
      was_asked_for = unit <= day.requested and unit <= @limit(:buyer, date)
      was_blocked = unit <= share and unit > @limit(:seller, date)
      if unit <= day.delivered { taken += 1 } else if was_asked_for or was_blocked { failed += 1 }
    }
  }

  (taken, failed)
}

pub fn History.settle(self) -> List<ModelYear> {
  var years = List<ModelYear>(), prepaid = List<Int>(), surplus = List<Int>()
  for index, minimum in @terms.minimums {
    (taken, failed) = @count_units(index)
    var year = ModelYear { taken, failed, excused: min(failed, minimum) }
    var owed = max(minimum - failed, 0)

    // The surplus is set against the minimum at once, and handed back if gas takes its place.
    year.surplus_used = min(min(owed, surplus.size), @terms.surplus_cap else owed)
    owed -= year.surplus_used
    year.obligation = owed
    for _ in 0..taken {
      if owed > 0 {
        owed -= 1
      } else if year.recovered < prepaid.size {
        year.recovered += 1
      } else if year.surplus_used > 0 {
        year.surplus_used -= 1
      } else {
        year.surplus_earned += 1
      }
    }

    year.shortfall = owed
    prepaid.remove_range(0, year.recovered)
    surplus.remove_range(0, year.surplus_used)
    prepaid.grow_by(year.shortfall, index)
    surplus.grow_by(year.surplus_earned, index)

    is_last = index == @terms.minimums.size - 1
    year.prepaid_expired = prepaid.filter(from => is_last or index - from == @terms.prepaid_years)
    year.surplus_expired = surplus.filter(from => is_last or index - from == @terms.surplus_years)
    prepaid.remove_range(0, year.prepaid_expired.size)
    surplus.remove_range(0, year.surplus_expired.size)
    years.push(ModelYear { ..year, prepaid, surplus })
  }

  years
}

// How much of the surplus that's carried into the year `open` would expire, if that year used none
// and each later year used all it could. The later years must have no requests or deliveries.
pub fn History.surplus_without_room(self, open: Int) -> Int {
  years = @settle()
  var held = if open == 0 { List<Int>() } else { copy years[open - 1].surplus }, lost = 0
  for index in open..years.size {
    room = if index == open { 0 } else { @terms.minimums[index] - years[index].excused }
    held.remove_range(0, min(held.size, min(room, @terms.surplus_cap else room)))
    ending = held.count(from => index == years.size - 1 or index - from == @terms.surplus_years)
    held.remove_range(0, ending)
    lost += ending
  }

  lost
}

// The price paid is in ten-thousandths, and the rest are in cents.
pub data ModelAccount {
  gas_bought: Int,
  top_up: Int,
  shortfall: Int,
  refund: Int,
  bill: Int,
  price_paid: Int,
  recovered: Int,
  lost: Int,
  left: Int,
}

fn History.price_on(self, date: Date) -> Int {
  begun = @prices.filter(row => row.first_day <= date)
  latest = begun.max_by(row => row.first_day) else panic("a price is in force")
  latest.price.units
}

fn rounded(dividend: Int, divisor: Int) -> Int {
  dividend / divisor + (if 2 * (dividend % divisor) >= divisor { 1 } else { 0 })
}

// `paid` has each year's price paid.
fn worth(prepaid: [Int], paid: [Int]) -> Int {
  List
    .filled_by(paid.size, year => rounded(prepaid.count(from => from == year) * paid[year], 100))
    .sum()
}

pub fn History.accounts(self) -> List<ModelAccount> {
  var accounts = List<ModelAccount>()
  var paid = List<Int>()
  var prepaid = List<Int>()
  var surplus = List<Int>()
  for index, year in @settle() {
    dates = @dates_of(index)
    paid.push(rounded(dates.sum(date => @price_on(date)), dates.size))
    carried_in = worth(prepaid, paid)

    var taken = 0, bought = 0, top_up = 0
    for date in dates {
      price = @price_on(date)
      for _ in 0..(@deliveries.get(date)?.delivered else 0) {
        taken += 1
        if taken <= year.obligation or prepaid.is_empty() {
          bought += price
        } else {
          from = prepaid.remove(0)
          if @terms.top_up and price > paid[from] { top_up += price - paid[from] }
        }
      }
    }

    recovered = carried_in - worth(prepaid, paid)
    minimum = @terms.minimums[index]
    expiring = surplus.count(from => dates.last() == @last_day(from, @terms.surplus_years))
    threshold = minimum - min(min(expiring, @terms.surplus_cap else expiring), minimum)
    for unit in 1..=year.failed {
      if not @terms.refund_undelivered or unit <= threshold { continue }
      oldest = prepaid.first() else break
      if dates.last() == @last_day(oldest, @terms.prepaid_years) { _ = prepaid.remove(0) }
    }

    var refund = carried_in - recovered - worth(prepaid, paid)
    is_last = index == @terms.minimums.size - 1
    if is_last {
      refund += rounded(worth(prepaid, paid) * @terms.refund_percent, 100)
    }

    shortfall = rounded(year.shortfall * paid[index], 100)
    prepaid = copy year.prepaid
    surplus = copy year.surplus
    accounts.push(ModelAccount {
      gas_bought: rounded(bought, 100),
      top_up: rounded(top_up, 100),
      shortfall,
      refund,
      bill: rounded(bought, 100) + rounded(top_up, 100) + shortfall - refund,
      price_paid: paid[index],
      recovered,
      lost: worth(year.prepaid_expired, paid) - refund,
      left: worth(prepaid, paid),
    })
  }

  accounts
}
