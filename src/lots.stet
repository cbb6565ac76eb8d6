// Prices gas that came in lots: a year's deliveries, day by day, or prepaid gas, year by year. Lots
// are listed oldest first, and costs are in ten-thousandths, as a price's `units` are.
import ./amount { Amount }
import ./prices { Price }
import ./units { Quantity, excess }

pub data Lot { quantity: Quantity, price: Price }

// What the units `from..to` cost, if `paid` is taken off each one's price, down to 0.
pub fn cost_of(lots: [Lot], from: Quantity, to: Quantity, paid: Price = 0) -> i128 {
  var cost: i128 = 0, first: Quantity = 0
  for lot in lots {
    count = excess(min(first + lot.quantity, to), max(first, from))
    cost += i128(count) * max(lot.price.units - paid.units, 0)
    first += lot.quantity
  }

  cost
}

// What `held` units of prepaid gas are worth. The oldest are used first and expire first, so these
// are the newest. Each year's part is rounded by itself.
pub fn worth_of(shortfalls: [Lot], held: Quantity) -> Amount {
  var worth: Amount = 0, rest = held
  for lot in reverse shortfalls {
    count = min(lot.quantity, rest)
    worth += Amount.rounding(i128(count) * lot.price.units)
    rest -= count
  }

  worth
}

// The top-up on the deliveries' units `from..to`, if they recover the oldest of `held` units.
pub fn top_up_on(
  deliveries: [Lot],
  from: Quantity,
  to: Quantity,
  shortfalls: [Lot],
  held: Quantity,
) -> i128 {
  var cost: i128 = 0, rest = held
  for lot in reverse shortfalls {
    older = excess(rest, lot.quantity)
    end = min(from + rest, to)
    if from + older < end { cost += cost_of(deliveries, from + older, end, lot.price) }
    rest = older
  }

  cost
}
