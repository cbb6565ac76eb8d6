// A year as both stocks see it. Only claims use this module.
import ../contract { RecordedYear }
import ../settlement { Totals }

// One year's minimum, less what the seller fails to deliver, and the gas that's taken in it.
pub spec data Intake { net_minimum: Int, taken: Int }

pub spec fn Intake.of(totals: Totals) -> Intake {
  Intake { net_minimum: max(totals.minimum - totals.undelivered, 0), taken: totals.taken }
}

// A year in which the buyer takes all that can flow.
pub spec fn Intake.at_best(recorded: RecordedYear) -> Intake {
  blocked = recorded.days.sum(day => max(day.share - day.seller_limit, 0))
  Intake {
    net_minimum: max(recorded.year.minimum - blocked, 0),
    taken: recorded.days.sum(day => min(day.seller_limit, day.buyer_limit)),
  }
}
