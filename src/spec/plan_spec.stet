// What it is for days to go as they were planned. Only claims use this module, and it calls none of
// the code that they judge.
import ../day { Day }
import ../outlook { Outlook }
import ../plan { Plan, Target }

// The same days, with the same shares and limits.
spec fn have_no_new_outage(planned: [Day], actual: [Day]) -> Bool {
  actual.size == planned.size and every d, day in actual {
    day.share == planned[d].share
      and day.seller_limit == planned[d].seller_limit
      and day.buyer_limit == planned[d].buyer_limit
  }
}

// No new outage came, and the buyer asked only for what could flow, and got it.
pub spec fn are_as_planned(planned: [Day], actual: [Day]) -> Bool {
  have_no_new_outage(planned, actual) and every day in actual {
    day.requested == day.delivered <= min(day.seller_limit, day.buyer_limit)
  }
}

// No new outage came, and whatever the buyer requested, it got all of that which could flow.
pub spec fn are_filled(planned: [Day], actual: [Day]) -> Bool {
  have_no_new_outage(planned, actual) and every day in actual {
    day.delivered == min(day.requested, min(day.seller_limit, day.buyer_limit))
  }
}

// On each day the buyer took just what the target said.
pub spec fn keeps_to(target: Target, days: [Day]) -> Bool {
  target.pace is :daily(rate) and every d, day in days {
    that_day = if d < days.size - target.slower_days { rate } else { rate - 1 }
    day.delivered == min(that_day, min(day.seller_limit, day.buyer_limit))
  }
}

pub spec fn takes_all(days: [Day]) -> Bool {
  every day in days { day.delivered == min(day.seller_limit, day.buyer_limit) }
}

// On each of the open year's last days, the buyer requested and took just what the plan said.
pub spec fn keeps_to_plan(plan: Plan, outlook: Outlook, days: [Day]) -> Bool {
  requests_as_planned = every day in days {
    if plan is :full_requests {
      day.requested >= day.buyer_limit
    } else {
      day.requested == day.delivered
    }
  }

  requests_as_planned and match plan {
    :nothing_more => every day in days { day.delivered == 0 }
    :meet_minimum => keeps_to(outlook.meet_minimum, days)
    :save_expiring => keeps_to(outlook.save_expiring, days)
    :save_all => keeps_to(outlook.save_all, days)
    :full_intake | :full_requests => takes_all(days)
  }
}

pub spec fn keeps_to_a_pace(outlook: Outlook, days: [Day]) -> Bool {
  keeps_to(outlook.meet_minimum, days)
    or keeps_to(outlook.save_expiring, days)
    or keeps_to(outlook.save_all, days)
}

pub proof fn nothing_else_fails(planned: [Day], actual: [Day]) {
  require are_as_planned(planned, actual)

  claim actual.sum(day => day.seller_failure())
    == planned.sum(day => max(day.share - day.seller_limit, 0))
}
