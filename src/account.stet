// One year in money: its bill, and what becomes of the prepaid gas's worth.
import ./amount { Amount, PricePaid }
import ./day { Day }
import ./ledger { Statement }
import ./lots { Lot, cost_of, top_up_on, worth_of }
import ./prices { Price }
import ./settlement { is_fair }
import ./spec/account_spec { Billing }
import ./spec/lots_spec { quantity_of }
import ./terms { Terms }
import ./units { Quantity, excess }

pub data Account {
  gas_bought: Amount,
  top_up: Amount,
  shortfall: Amount,
  refund: Amount,
  bill: Amount,  // The first three, less the refund. It may be negative.
  price_paid: PricePaid,
  // With the refund, these add up to the shortfall and what the year before left.
  recovered: Amount,
  lost: Amount,
  left: Amount,
}

// `earlier` has the shortfall of each year before this one, at the price that was paid for it.
internal fn Account.of(
  terms: Terms,
  earlier: [Lot],
  days: [Day],
  prices: [Price],
  year: Statement,
) -> Account {
  proved require prices.size == days.size and year.totals.taken == days.sum(day => day.delivered)
  proved require is_fair(year.totals, year.rights, year.settled)
  proved require year.rights.prepaid <= quantity_of(earlier)

  claim Billing.of(terms, earlier, days, prices, year).is_stated_by(result)

  deliveries = List.filled_by(days.size, d => Lot { quantity: days[d].delivered, price: prices[d] })
  held = year.rights.prepaid

  // The units `from..to` are recovered, and all the others are bought.
  from = min(year.totals.lowest_minimum(year.rights), year.totals.taken)
  to = from + year.settled.recovered
  gas_bought =
    Amount.rounding(cost_of(deliveries, 0, from) + cost_of(deliveries, to, year.totals.taken))
  top_up =
    Amount.rounding(if terms.top_up { top_up_on(deliveries, from, to, earlier, held) } else { 0 })

  price_paid = PricePaid.of(prices)
  own = Lot { quantity: year.settled.shortfall, price: price_paid.price }
  shortfall = worth_of([own], own.quantity)
  still_held = held - year.settled.recovered
  unrecovered = worth_of(earlier, still_held)
  left = worth_of(earlier + [own], year.prepaid_left)

  is_last = earlier.size + 1 == terms.minimums.size
  refunded = if terms.refund_undelivered { undelivered_prepaid(year) } else { 0 }
  unrefunded = if refunded == 0 { unrecovered } else { worth_of(earlier, still_held - refunded) }
  final_refund: Amount = if is_last { unrefunded.percent(terms.refund_percent) } else { 0 }
  refund = unrecovered - unrefunded + final_refund

  Account {
    gas_bought,
    top_up,
    shortfall,
    refund,
    bill: gas_bought + top_up + shortfall - refund,
    price_paid,
    recovered: worth_of(earlier, held) - unrecovered,
    lost: unrecovered + shortfall - left - refund,
    left,
  }
}

// How much of the earlier years' gas that expires with this year the seller failed to deliver. A
// failed unit that was excused from the minimum has counted once already (rule 14 of NOTES.md),
// unless surplus that expired unused would have covered it.
fn undelivered_prepaid(year: Statement) -> Quantity {
  expired = min(year.prepaid_expired, year.rights.prepaid - year.settled.recovered)
  spare_surplus = min(year.surplus_expired, year.rights.surplus - year.settled.surplus_used)
  counted = excess(year.settled.excused, spare_surplus)
  min(year.totals.undelivered - counted, expired)
}
