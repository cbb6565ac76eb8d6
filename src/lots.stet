// Prices gas that came in lots: a year's deliveries, day by day, or prepaid gas, year by year. Lots
// are listed oldest first, and costs are in ten-thousandths, as a price's `units` are.
import ./amount { Amount }
import ./prices { Price }
import ./spec/lots_spec { price_of, quantity_of, units_cost, units_top_up, units_worth }
import ./units { Quantity, excess }

part proofs/lots

pub data Lot { quantity: Quantity, price: Price }

// What the units `from..to` cost, if `paid` is taken off each one's price, down to 0.
pub fn cost_of(lots: [Lot], from: Quantity, to: Quantity, paid: Price = 0) -> i128 {
  proved require to <= quantity_of(lots)

  claim result == units_cost(lots, from, to, paid.units)

  var cost: i128 = 0, first: Quantity = 0
  for index, lot in lots {
    // The cost so far is that of the run's units in the lots before this one.
    invariant first == quantity_of(lots[..index])
      and cost == units_cost(lots, from, min(first, to), paid.units)

    start = max(first, from)
    end = min(first + lot.quantity, to)
    proof if start < end { a_run_costs_alike(lots, index, from, start, end, paid.units) }
    cost += i128(excess(end, start)) * max(lot.price.units - paid.units, 0)
    first += lot.quantity
  }

  cost
}

// What `held` units of prepaid gas are worth. The oldest are used first and expire first, so these
// are the newest. Each year's part is rounded by itself.
pub fn worth_of(shortfalls: [Lot], held: Quantity) -> Amount {
  claim i128(result) == units_worth(shortfalls, held)

  var worth: Amount = 0, rest = held
  for index, lot in reverse shortfalls {
    invariant i128(worth) + units_worth(shortfalls[..index], rest) == units_worth(shortfalls, held)

    count = min(lot.quantity, rest)
    worth += Amount.rounding(i128(count) * lot.price.units)
    rest -= count
  }

  worth
}

// The top-up on the deliveries' units `from..to`, if they recover the oldest of `held` units.
pub fn top_up_on(
  deliveries: [Lot],
  from: Quantity,
  to: Quantity,
  shortfalls: [Lot],
  held: Quantity,
) -> i128 {
  proved require held <= quantity_of(shortfalls) and to <= min(from + held, quantity_of(deliveries))

  spec offset = quantity_of(shortfalls) - held - from

  claim result == units_top_up(deliveries, from, to, shortfalls, offset)

  var cost: i128 = 0, rest = held
  for index, lot in reverse shortfalls {
    invariant rest == max(quantity_of(shortfalls[..index]) - offset - from, 0)
    invariant cost == units_top_up(deliveries, from + rest, to, shortfalls, offset)

    older = excess(rest, lot.quantity)
    end = min(from + rest, to)
    proof if from + older < end {
      a_run_was_paid_alike(deliveries, from + older, end, to, shortfalls, offset, index)
    }

    if from + older < end { cost += cost_of(deliveries, from + older, end, lot.price) }
    rest = older
  }

  cost
}
