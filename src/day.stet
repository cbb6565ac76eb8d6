// Decides how much gas the seller failed to deliver on one day, and adds days up into a year.
import ./settlement { Totals }
import ./units { DailyQuantity, Quantity, excess }

pub data Day {
  share: DailyQuantity,  // The day's even share of its year's minimum.
  // What each side can handle. It's the contract's daily maximum, unless there's an outage.
  seller_limit: DailyQuantity,
  buyer_limit: DailyQuantity,
  requested: DailyQuantity = 0,
  delivered: DailyQuantity = 0,
  is_recorded: Bool = false,
}

// The most gas that can flow.
pub fn Day.capacity(self) -> DailyQuantity { min(@seller_limit, @buyer_limit) }

// The part of the request that binds the seller, who owes no more than the buyer can accept.
pub fn Day.valid_request(self) -> DailyQuantity { min(@requested, @buyer_limit) }

// The part of the day's share that the seller had, and that the buyer neither asked for nor got.
pub spec fn Day.passed_up(self) -> Int {
  max(min(@share, @seller_limit) - max(min(@requested, @buyer_limit), @delivered), 0)
}

// What the day was to bring: its share, or more if more was properly asked for or was delivered.
pub spec fn Day.due(self) -> Int { max(max(@share, min(@requested, @buyer_limit)), @delivered) }

// Each unit that was due was delivered, was passed up by the buyer, or is the seller's failure.
pub spec fn Day.seller_failure(self) -> Int {
  claim result >= 0

  @due() - @delivered - @passed_up()
}

// What the seller failed to deliver: the valid request that went unfilled, and the part of the
// day's share that an outage put out of reach.
pub fn Day.undelivered(self) -> DailyQuantity {
  claim result == @seller_failure()

  // The buyer gets credit for all that it properly asked for.
  claim @delivered + result >= min(@requested, @buyer_limit)

  // If it asked for all that the seller had, it gets credit for the day's whole share.
  claim if min(@requested, @buyer_limit) >= @seller_limit { @delivered + result >= @share }

  // A unit isn't excused twice, or both excused and delivered.
  claim result <= max(max(min(@requested, @buyer_limit), @share) - @delivered, 0)

  // Gas that the seller had, and that the buyer didn't ask for, is never excused.
  claim if @seller_limit >= @share { result == max(min(@requested, @buyer_limit) - @delivered, 0) }

  unfilled = excess(@valid_request(), @delivered)
  out_of_reach = excess(@share, max(@seller_limit, max(@valid_request(), @delivered)))
  unfilled + out_of_reach
}

// This day as it would go if the buyer took `rate`, or all that can flow if that's less.
pub fn Day.taking(self, rate: DailyQuantity) -> Day {
  // So a plan can count on what an outage excuses, whichever rate it chooses.
  claim result.undelivered() == max(@share - @seller_limit, 0)

  amount = min(rate, @capacity())
  Day { ..self, requested: amount, delivered: amount }
}

// The most that an outage can excuse: all that the buyer may ask for or owes, and the seller lacks.
pub spec fn Day.most_blocked(self) -> Int { max(max(@share, @buyer_limit) - @seller_limit, 0) }

// This day as it would go if the buyer made the largest valid request, and got all that can flow.
pub fn Day.requesting_all(self) -> Day {
  claim result.undelivered() == @most_blocked()

  Day { ..self, requested: @buyer_limit, delivered: @capacity() }
}

pub fn add_up(minimum: Quantity, days: [Day]) -> Totals {
  claim result.minimum == minimum and result.taken == days.sum(day => day.delivered)
  claim result.undelivered == days.sum(day => day.seller_failure())
  claim result.taken + result.undelivered >= days.sum(day => min(day.requested, day.buyer_limit))
  claim result.taken + result.undelivered
    >= days.sum(day => day.share) - days.sum(day => day.passed_up())

  Totals {
    minimum,
    undelivered: days.sum(day => day.undelivered()),
    taken: days.sum(day => day.delivered),
  }
}
