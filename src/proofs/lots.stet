// The lemmas that take a run of units at one price all at once.
part of lots

// The units `from..to` are all in the lot at `index`.
spec fn are_in_lot(lots: [Lot], index: Int, from: Int, to: Int) -> Bool {
  0 <= index < lots.size
    and quantity_of(lots[..index])
      <= from
      <= to
      <= quantity_of(lots[..index]) + lots[index].quantity
}

proof fn has_its_lots_price(lots: [Lot], index: Int, unit: Int) {
  require are_in_lot(lots, index, unit, unit + 1)
  decreases lots.size

  claim price_of(lots, unit) == lots[index].price.units

  if index < lots.size - 1 { has_its_lots_price(lots[..lots.size - 1], index, unit) }
}

proof fn a_run_costs_alike(lots: [Lot], index: Int, first: Int, from: Int, to: Int, paid: Int) {
  require are_in_lot(lots, index, from, to) and first <= from
  decreases to - from

  claim units_cost(lots, first, to, paid)
    == units_cost(lots, first, from, paid) + (to - from) * max(lots[index].price.units - paid, 0)

  if from < to {
    a_run_costs_alike(lots, index, first, from, to - 1, paid)
    has_its_lots_price(lots, index, to - 1)
  }
}

// The units `from..end` all recover gas from the shortfall at `index`.
proof fn a_run_was_paid_alike(
  deliveries: [Lot],
  from: Int,
  end: Int,
  to: Int,
  shortfalls: [Lot],
  offset: Int,
  index: Int,
) {
  require are_in_lot(shortfalls, index, from + offset, end + offset) and end <= to
  decreases to - from

  claim units_top_up(deliveries, from, to, shortfalls, offset)
    == units_cost(deliveries, from, end, shortfalls[index].price.units)
      + units_top_up(deliveries, end, to, shortfalls, offset)

  if end < to {
    a_run_was_paid_alike(deliveries, from, end, to - 1, shortfalls, offset, index)
  } else if from < end {
    a_run_was_paid_alike(deliveries, from, end - 1, to - 1, shortfalls, offset, index)
    has_its_lots_price(shortfalls, index, end - 1 + offset)
  }
}
