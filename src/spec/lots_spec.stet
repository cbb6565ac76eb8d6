// What gas costs, told one unit at a time. Only claims use this module, and it calls none of the
// code that they judge. Prices and costs are in ten-thousandths.
import ../lots { Lot }

// The nearest whole number to the quotient. Halves round up.
pub spec fn nearest(dividend: Int, divisor: Int) -> Int {
  require divisor > 0

  claim if dividend >= 0 { -divisor < 2 * (result * divisor - dividend) <= divisor }

  (2 * dividend + divisor) / (2 * divisor)
}

pub spec fn quantity_of(lots: [Lot]) -> Int { lots.sum(lot => lot.quantity) }

// The price of the lot that holds this unit. Units are numbered from 0, through all the lots.
pub spec fn price_of(lots: [Lot], unit: Int) -> Int {
  decreases lots.size

  claim result >= 0

  last = lots.last() else return 0
  older = lots[..lots.size - 1]
  if unit >= quantity_of(older) { last.price.units } else { price_of(older, unit) }
}

// What the units `from..to` cost, if `paid` is taken off each one's price, down to 0.
pub spec fn units_cost(lots: [Lot], from: Int, to: Int, paid: Int) -> Int {
  decreases to - from

  claim result >= 0

  if to <= from { return 0 }
  units_cost(lots, from, to - 1, paid) + max(price_of(lots, to - 1) - paid, 0)
}

// The top-up on the deliveries' units `from..to`, if each recovers the unit of the shortfalls whose
// number is its own plus `offset`.
pub spec fn units_top_up(
  deliveries: [Lot],
  from: Int,
  to: Int,
  shortfalls: [Lot],
  offset: Int,
) -> Int {
  decreases to - from

  claim result >= 0

  if to <= from { return 0 }
  rise = price_of(deliveries, to - 1) - price_of(shortfalls, to - 1 + offset)
  units_top_up(deliveries, from, to - 1, shortfalls, offset) + max(rise, 0)
}

// What the newest `held` units are worth, in cents. Each lot's part is rounded by itself.
pub spec fn units_worth(shortfalls: [Lot], held: Int) -> Int {
  decreases shortfalls.size

  claim result >= 0

  last = shortfalls.last() else return 0
  if held <= 0 { return 0 }
  nearest(min(last.quantity, held) * last.price.units, 100)
    + units_worth(shortfalls[..shortfalls.size - 1], held - last.quantity)
}

pub proof fn less_is_worth_no_more(shortfalls: [Lot], less: Int, more: Int) {
  require less <= more
  decreases shortfalls.size

  claim units_worth(shortfalls, less) <= units_worth(shortfalls, more)

  if shortfalls.last() is some(last) {
    less_is_worth_no_more(
      shortfalls[..shortfalls.size - 1],
      less - last.quantity,
      more - last.quantity,
    )
  }
}
