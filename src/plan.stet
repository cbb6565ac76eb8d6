// Works out how much more gas the open year needs, and how fast it has to be taken.
import ./day { Day }
import ./settlement { Rights, Totals, settle }
import ./units { DailyQuantity, Quantity, excess, max_daily_quantity }

// A way to finish the open year. Three of them keep to the Outlook's targets of the same names.
pub type Plan = nothing_more | meet_minimum | save_expiring | save_all | full_intake | full_requests

pub type Pace =
  | daily(DailyQuantity)       // Take this every day, or all that can flow if that's less.
  | out_of_reach_by(Quantity)  // This much is missing even if all that can flow is taken.

// What has to be taken from now to the end of the year.
pub data Target {
  quantity: Quantity,
  pace: Pace,
  // A daily pace is rounded up. It's one unit lower on this many of the year's last days, so that
  // it brings no more than `quantity`.
  slower_days: Size = 0,
}

// Finds the least that meets the minimum and then recovers `prepaid` units. `expected` is how the
// year would end if nothing more were taken.
internal fn Target.of(
  expected: Totals,
  rights: Rights,
  prepaid: Quantity,
  days_left: [Day],
) -> Target {
  require prepaid <= rights.prepaid

  // The year's settlement agrees: that much is enough, and no less is.
  claim every more: Quantity {
    if expected.taken + more <= Int.max_value() {
      settled = settle(Totals { ..expected, taken: expected.taken + more }, rights)
      (settled.shortfall == 0 and settled.recovered >= prepaid) == (more >= result.quantity)
    }
  }

  claim result.quantity == max(
    max(expected.minimum - expected.undelivered - rights.surplus, 0) + prepaid - expected.taken,
    0,
  )
  claim result.is_paced_over(days_left)

  quantity = excess(expected.lowest_minimum(rights) + prepaid, expected.taken)
  pace = slowest_pace(quantity, days_left)
  slower_days = if pace is :daily(rate) { days_to_slow(quantity, rate, days_left) } else { 0 }
  Target { quantity, pace, slower_days }
}

// The days that are left, as they go if the buyer keeps to its pace.
internal fn Target.applied_to(self, days_left: [Day]) -> List<Day> {
  proved require @pace is :daily(_)

  :daily(rate) = @pace else panic("the target is within reach")
  full_days = days_left.size - @slower_days
  List.filled_by(days_left.size, d => {
    days_left[d].taking(if d < full_days { rate } else { rate - 1 })
  })
}

// Its pace is the slowest that's enough, and with the slower days it brings just the quantity.
internal spec fn Target.is_paced_over(self, days: [Day]) -> Bool {
  full_days = days.size - @slower_days
  is_slowest(@pace, @quantity, days) and full_days >= 0 and match @pace {
    :daily(rate) => (rate > 0 or @slower_days == 0)
      and flow(days[..full_days], rate) + flow(days[full_days..], rate - 1) == @quantity
    :out_of_reach_by(_) => @slower_days == 0
  }
}

pub spec fn flow(days: [Day], rate: Int) -> Int {
  days.sum(day => min(rate, min(day.seller_limit, day.buyer_limit)))
}

spec fn is_slowest(pace: Pace, quantity: Int, days: [Day]) -> Bool {
  match pace {
    :daily(rate) => flow(days, rate) >= quantity and (rate == 0 or flow(days, rate - 1) < quantity)
    :out_of_reach_by(missing) =>
      missing > 0 and missing == quantity - days.sum(day => min(day.seller_limit, day.buyer_limit))
  }
}

fn slowest_pace(quantity: Quantity, days: [Day]) -> Pace {
  claim is_slowest(result, quantity, days)

  most = intake(days, max_daily_quantity)
  if most < quantity { return :out_of_reach_by(quantity - most) }
  :daily(least_that(max_daily_quantity, rate => intake(days, rate) >= quantity))
}

// Gives back what rounding the rate up added, a unit a day from the last day backward.
fn days_to_slow(quantity: Quantity, rate: DailyQuantity, days: [Day]) -> Size {
  proved require is_slowest(:daily(rate), quantity, days)

  claim Target { quantity, pace: :daily(rate), slower_days: result }.is_paced_over(days)

  var full_days = days.size, spare = intake(days, rate) - quantity
  while spare > 0 {
    invariant flow(days[..full_days], rate) + flow(days[full_days..], rate - 1) == quantity + spare

    full_days -= 1
    if days[full_days].capacity() >= rate { spare -= 1 }
  }

  days.size - full_days
}

fn intake(days: [Day], rate: DailyQuantity) -> Quantity {
  claim result == flow(days, rate)

  days.sum(day => day.taking(rate).delivered)
}

// Finds the least amount that's enough, by bisection. `most` has to be enough, and so has anything
// above an amount that is.
pub fn least_that(most: Quantity, is_enough: pure fn(Quantity) -> Bool) -> Quantity {
  claim result <= most
  claim result == most or is_enough(result)
  claim result == 0 or not is_enough(result - 1)

  var low: Quantity = 0, high = most
  while low < high {
    // The answer stays between the two: `high` is enough, and what's just below `low` isn't.
    invariant (high == most or is_enough(high)) and (low == 0 or not is_enough(low - 1))

    middle = low + (high - low) / 2
    if is_enough(middle) { high = middle } else { low = middle + 1 }
  }

  high
}
