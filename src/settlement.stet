// Settles one contract year: decides what each unit of its minimum and of its gas counts toward.
import ./units { Quantity, excess }

// What a year asked of the buyer, and what happened in it.
pub data Totals {
  minimum: Quantity,      // As the contract gives it, before anything lowers it.
  undelivered: Quantity,  // What the seller failed to deliver.
  taken: Quantity,
}

// The rights from earlier years that this year may use.
pub data Rights { prepaid: Quantity, surplus: Quantity }

pub data Settlement {
  // These four add up to the contract's minimum.
  excused: Quantity,
  surplus_used: Quantity,
  shortfall: Quantity,
  toward_minimum: Quantity,
  // These two and `toward_minimum` add up to the gas that was taken.
  recovered: Quantity,
  surplus_earned: Quantity,
}

// The minimum, less what the seller failed to deliver.
internal fn Totals.net_minimum(self) -> Quantity { excess(@minimum, @undelivered) }

// What the buyer has to take to avoid a shortfall, once the carried surplus is counted too.
internal fn Totals.lowest_minimum(self, rights: Rights) -> Quantity {
  excess(@net_minimum(), rights.surplus)
}

// The rules of a year's settlement, for any code that passes one on to claim.
pub spec fn is_fair(totals: Totals, rights: Rights, settled: Settlement) -> Bool {
  counts_each_unit_once(totals, settled)
    and settled.excused == min(totals.undelivered, totals.minimum)
    and settled.shortfall
      == max(totals.minimum - totals.undelivered - rights.surplus - totals.taken, 0)
    and settled.recovered <= rights.prepaid
    and settled.surplus_used <= rights.surplus
    and (settled.recovered == 0 or settled.shortfall == 0)
    and recovers_first(totals, rights, settled)
}

// Every unit above the lowest minimum recovers prepaid gas, while there's any left. So nobody pays
// for extra gas while they have prepaid gas, or renews a surplus by spending it.
spec fn recovers_first(totals: Totals, rights: Rights, settled: Settlement) -> Bool {
  lowest_minimum = max(totals.minimum - totals.undelivered - rights.surplus, 0)
  settled.recovered == min(max(totals.taken - lowest_minimum, 0), rights.prepaid)
    and if settled.surplus_earned > 0 {
      settled.recovered == rights.prepaid and settled.surplus_used == 0 and settled.shortfall == 0
    }
}

spec fn counts_each_unit_once(totals: Totals, settled: Settlement) -> Bool {
  totals.taken == settled.toward_minimum + settled.recovered + settled.surplus_earned
    and totals.minimum
      == settled.excused + settled.surplus_used + settled.toward_minimum + settled.shortfall
}

pub fn settle(totals: Totals, rights: Rights) -> Settlement {
  claim is_fair(totals, rights, result)

  net_minimum = totals.net_minimum()
  lowest_minimum = totals.lowest_minimum(rights)
  recovered = min(excess(totals.taken, lowest_minimum), rights.prepaid)
  bought = totals.taken - recovered
  toward_minimum = min(bought, net_minimum)
  surplus_used = min(net_minimum - toward_minimum, rights.surplus)
  Settlement {
    excused: totals.minimum - net_minimum,
    surplus_used,
    shortfall: net_minimum - toward_minimum - surplus_used,
    toward_minimum,
    recovered,
    surplus_earned: bought - toward_minimum,
  }
}
