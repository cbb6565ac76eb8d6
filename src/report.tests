import random
import ./contract { Delivery, Outage, Party }
import ./helpers { rate_on }
import ./model { History, ModelYear, following, requesting }
import ./morning { Morning, random_morning, random_morning_in }
import ./outlook { Obligation, Outlook, Right }
import ./plan { Target }
import ./prices { Price, PriceChange }
import ./render { render }
import ./terms { Terms }
import ./units { DailyQuantity, max_daily_quantity }

test "closed years match a model that follows each unit" (seed: u64) {
  var rng = random.new(seed)
  history = History.random(edit rng)
  report = Report.of(history.contract(), Date { year: 2040, month: 1, day: 1 })
  expected_years = history.settle()
  expect report.outlook is none and report.closed_years.size == expected_years.size
  expect report.unrecorded_days == history.dates().size - history.deliveries.size
  for index, expected in expected_years {
    closed = report.closed_years[index]
    expect closed.number == index + 1
    expect closed.first_day.through(closed.last_day) == history.dates_of(index)

    year = closed.statement
    expect year.totals.minimum == history.terms.minimums[index]
    expect year.totals.taken == expected.taken
    expect year.settled.excused == expected.excused
    expect year.settled.shortfall == expected.shortfall
    expect year.settled.recovered == expected.recovered
    expect year.settled.surplus_used == expected.surplus_used
    expect year.settled.surplus_earned == expected.surplus_earned
    expect year.prepaid_expired == expected.prepaid_expired.size
    expect year.surplus_expired == expected.surplus_expired.size
    expect year.prepaid_left == expected.prepaid.size
    expect year.surplus_left == expected.surplus.size
  }
}

// How much of the prepaid gas from before the year `open` expires in that year or later.
fn prepaid_lost(years: [ModelYear], open: Int) -> Int {
  years[open..].sum(year => year.prepaid_expired.count(from => from < open))
}

// `outcomes` has the model's years for each daily rate, from 0 to the daily maximum.
fn expect_slowest(target: Target, outcomes: [List<ModelYear>], is_met: fn([ModelYear]) -> Bool) {
  slowest = outcomes.find_where(years => is_met(years))
  match target.pace {
    :daily(rate) => expect slowest == rate
    :out_of_reach_by(_) => expect slowest is none
  }
}

test "each pace is the slowest that saves what it says, when the model plays it out" (seed: u64) {
  var rng = random.new(seed)
  history = History.random(edit rng)
  Morning { today, outlook, open, .. } = random_morning(history, edit rng)
  outcomes =
    List.filled_by(5, rate => following(history, today, outlook.last_day, _ => rate).settle())

  expect_slowest(outlook.meet_minimum, outcomes, years => years[open].shortfall == 0)
  expect_slowest(outlook.save_expiring, outcomes, years => {
    years[open].shortfall == 0 and prepaid_lost(years[..open + 1], open) == 0
  })

  expect_slowest(outlook.save_all, outcomes, years => {
    years[open].shortfall == 0 and prepaid_lost(years, open) == 0
  })

  expect outlook.unsavable_prepaid == prepaid_lost(outcomes[4], open)
  expect outlook.meet_minimum.quantity == outcomes[0][open].shortfall

  // The rights that are listed are the model's, less the oldest that were recovered.
  carried = if open == 0 { ModelYear {} } else { outcomes[0][open - 1] }
  expect units_of(outlook.prepaid) == carried.prepaid[outlook.recovered..]
  expect units_of(outlook.surplus) == carried.surplus
  if outlook.expiring_surplus is some(expiring) {
    expect expiring.quantity - expiring.usable
      == outcomes[0][open].surplus_expired.count(from => from < open)
  }
}

test "keeping to a pace buys just what's needed, and wastes no usable surplus" (seed: u64) {
  var rng = random.new(seed)
  history = History.random(edit rng)
  Morning { today, outlook, open, .. } = random_morning(history, edit rng)
  for target in [outlook.meet_minimum, outlook.save_expiring, outlook.save_all] {
    if target.pace is :out_of_reach_by(_) { continue }
    future = following(history, today, outlook.last_day, date => {
      rate_on(target, date, outlook.last_day) else panic("it's within reach")
    })

    year = future.settle()[open]
    expect year.taken == outlook.taken + target.quantity and year.shortfall == 0
    if outlook.expiring_surplus is some(expiring) {
      expect year.surplus_expired.count(from => from < open) == expiring.quantity - expiring.usable
    }
  }
}

test "nothing is called out of reach without the most that requests can do" (seed: u64) {
  var rng = random.new(seed)
  history = History.random(edit rng)
  Morning { today, report, outlook, open } = random_morning(history, edit rng)
  lowest = requesting(history, today, date => history.limit(:buyer, date)).settle()[open].obligation
  expect requesting(history, today, _ => rng.below(6)).settle()[open].obligation >= lowest

  fall = outlook.obligation.net - lowest
  expect outlook.lowered_by_requests == fall

  text = render(report)
  if fall > 0 and text.contains("out of reach") {
    expect text.contains("lowers the obligation by {fall.with_commas()}.")
  } else {
    expect not text.contains("Requesting")
  }
}

// How much of the surplus from before the year `open` expires in that year or later.
fn surplus_lost(years: [ModelYear], open: Int) -> Int {
  years[open..].sum(year => year.surplus_expired.count(from => from < open))
}

test "no surplus is lost in a later year without a warning in this one" (seed: u64) {
  var rng = random.new(seed)
  history = History.random(edit rng)
  for open in 0..history.terms.minimums.size {
    Morning { today, report, outlook, .. } = random_morning_in(history, open, edit rng)
    text = render(report)

    // A year that takes nothing uses all the surplus that it can.
    idle = requesting(history, today, _ => 0)
    at_risk = idle.surplus_without_room(open)
    usable = at_risk - surplus_lost(idle.settle(), open)
    opening = "Later years have no room for {at_risk.with_commas()} of the surplus"
    if at_risk == (outlook.expiring_surplus?.quantity else 0) {
      expect not text.contains("Later years")
    } else if usable == 0 {
      expect text.ends_with("{opening}, and none of that can be used.\n")
    } else {
      expect text.contains("{opening}. To use {usable.with_commas()} of that, take at most ")
    }
  }
}

// The model's years, if the open one takes this much more as soon as it can flow, and the later
// ones take nothing. None if that much can't flow.
fn after_taking(history: History, today: Date, year_end: Date, more: Int) -> List<ModelYear>? {
  var future = requesting(history, today, _ => 0), to_take = more
  for date in today.through(year_end) {
    amount = min(to_take, min(history.limit(:seller, date), history.limit(:buyer, date)))
    future.deliveries[date] = Delivery { date, requested: amount, delivered: amount }
    to_take -= amount
  }

  if to_take > 0 { return none }
  future.settle()
}

test "staying within \"take at most\" loses the least surplus, and one more unit doesn't" (
  seed: u64,
) {
  var rng = random.new(seed)
  history = History.random(edit rng)
  for open in 0..history.terms.minimums.size {
    Morning { today, outlook, .. } = random_morning_in(history, open, edit rng)
    at_risk = outlook.surplus_without_room else continue
    most = at_risk.take_at_most else continue
    expect [outlook.meet_minimum, outlook.save_expiring, outlook.save_all].all(
      target => target.quantity <= most
    )

    for more in [rng.below(most + 1), most, most + 1] {
      years = after_taking(history, today, outlook.last_day, more) else continue
      expect surplus_lost(years, open) == at_risk.quantity - at_risk.usable + max(more - most, 0)
    }
  }
}

test "the open year's figures match the model" (seed: u64) {
  var rng = random.new(seed)
  history = History.random(edit rng)
  Morning { today, report, outlook, open } = random_morning(history, edit rng)
  past = history.before(today)
  expect report.today == today and outlook.year == report.closed_years.size + 1
  expect report.unrecorded_days
    == history.dates().count(date => date < today) - past.deliveries.size
  expect today.through(outlook.last_day) == history.dates_of(open).last_items(outlook.days_left)

  so_far = past.settle()[open]
  expect outlook.taken == so_far.taken and outlook.recovered == so_far.recovered
  expect outlook.expiring_prepaid == so_far.prepaid_expired.count(from => from < open)

  // Announced outages count here, as they would if nothing more were taken.
  expected = following(history, today, outlook.last_day, _ => 0).settle()[open]
  minimum = history.terms.minimums[open]
  expect outlook.obligation == Obligation {
    minimum,
    excused: so_far.excused,
    announced_outages: expected.excused - so_far.excused,
    surplus: minimum - expected.excused - expected.obligation,
    net: expected.obligation,
  }

  for right in outlook.prepaid {
    expect right.last_day == history.last_day(right.from_year - 1, history.terms.prepaid_years)
  }

  for right in outlook.surplus {
    expect right.last_day == history.last_day(right.from_year - 1, history.terms.surplus_years)
  }

  expect (outlook.expiring_surplus?.quantity else 0)
    == outlook.surplus.filter(right => right.last_day == outlook.last_day).sum(r => r.quantity)
}

test "the report warns just when a counted delivery is more than could flow" (seed: u64) {
  var rng = random.new(seed)
  history = History.random(edit rng)
  dates = history.dates()
  excesses = dates.map(date => {
    can_flow = min(history.limit(:seller, date), history.limit(:buyer, date))
    (history.deliveries.get(date)?.delivered else 0) - can_flow
  })

  // The report's day may be that of the first excess, the next, any other, or the one after the
  // end.
  first = excesses.find_where(excess => excess > 0) else 0
  for gone in [first, first + 1, rng.below(dates.size), dates.size] {
    today = dates[0].plus_days(gone) else panic("it's within the calendar")
    text = render(Report.of(history.contract(), today))
    count = excesses[..gone].count(excess => excess > 0)
    if count == 0 {
      expect not text.contains("a delivery above")
      continue
    }

    largest = excesses[..gone].max() else panic("there's one")
    date = dates[excesses.find(largest) else panic("it's one of them")]
    days = count.with_noun("day has", "days have")
    expect text.contains(
      "\nWarning: {days} a delivery above the daily maximum or an outage's capacity, by up to {largest} on {date}.\n"
    )
  }
}

fn units_of(rights: [Right]) -> List<Int> {
  rights.flat_map(right => List.filled(right.quantity, right.from_year - 1))
}

test "the random contracts reach the rare cases" {
  var rng = random.new(1), outlooks = List<Outlook>()
  for _ in 0..500 {
    history = History.random(edit rng)
    outlooks.push(random_morning(history, edit rng).outlook)
  }

  expect outlooks.any(
    o => o.save_all.quantity > o.save_expiring.quantity and o.save_all.pace is :daily(_)
  )
  expect outlooks.any(o => o.unsavable_prepaid > o.expiring_prepaid)
  expect outlooks.any(o => o.recovered > 0 and o.obligation.announced_outages > 0)
  expect outlooks.any(o => not o.prepaid.is_empty() and not o.surplus.is_empty())
  expect outlooks.any(o => o.lowered_by_requests > 0 and o.save_all.pace is :out_of_reach_by(_))
  expect outlooks.any(
    o => o.expiring_surplus is none and (o.surplus_without_room?.usable else 0) > 0
  )
}

// The claims are about calls that return, so this looks for a contract on which one doesn't.
test "odd contracts get a report on any day" (seed: u64) {
  var rng = random.new(seed)
  starts = [
    Date { year: 0, month: 1, day: 1 },
    Date { year: 2024, month: 2, day: 29 },
    Date { year: 9995, month: 12, day: 31 },
  ]
  amounts: List<DailyQuantity> = [0, 1, max_daily_quantity]
  lifetimes: List<Size> = [0, 1, 2, 1 << 56]
  caps: List<Quantity?> = [none, 0, Int.max_value()]
  start = starts[rng.below(3)]
  daily_maximum = amounts[rng.below(3)]
  var contract = Contract.new(Terms {
    start,
    minimums: List.filled_by(1 + rng.below(4), _ => daily_maximum * [0, 1, 365][rng.below(3)]),
    daily_maximum,
    prepaid_years: lifetimes[rng.below(4)],
    surplus_years: lifetimes[rng.below(4)],
    surplus_cap: caps[rng.below(3)],
    top_up: rng.below(2) == 0,
    refund_percent: [0, 1, 100][rng.below(3)],
    refund_undelivered: rng.below(2) == 0,
  })

  edges = contract.years.flat_map(recorded => [recorded.year.first_day, recorded.year.last_day])
  for date in edges.filter(_ => rng.below(2) == 0) {
    requested = amounts[rng.below(3)]
    contract.record(Delivery { date, requested, delivered: amounts[rng.below(3)] })
  }

  dates = [starts[0]] + edges + [Date { year: 9999, month: 12, day: 31 }]
  for _ in 0..rng.below(3) {
    middle = 1 + rng.below(edges.size)
    contract.add_outage(Outage {
      first_day: dates[rng.below(middle + 1)],
      last_day: dates[middle + rng.below(dates.size - middle)],
      party: Party.all[rng.below(2)],
      capacity: amounts[rng.below(3)],
    })
  }

  prices: List<Price> = [0, 0.0001, 1_000_000]
  var priced = copy contract
  priced.set_prices(Set.of(dates)
    .keys()
    .map(first_day => PriceChange { first_day, price: prices[rng.below(3)] }))

  for today in dates + [contract.next_day()] {
    has_ended = today > edges[edges.size - 1]
    expect render(Report.of(contract, today)).contains("The contract has ended") == has_ended
    expect render(Report.of(priced, today)).contains("take nothing more") != has_ended
  }
}
