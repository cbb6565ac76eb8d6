// Finds the deliveries that are more than could flow. They count in full, since overruns do happen,
// but one may be a typing mistake, or show that an outage was called off.
import time { Date, epoch_day }
import ./contract { Contract, RecordedYear }
import ./day { Day }
import ./units { DailyQuantity, Quantity, excess }

pub data ExcessDeliveries {
  days: Quantity,
  largest: DailyQuantity,  // The most by which one day's delivery is above its lowest limit.
  date: Date,              // The earliest day with that excess.
}

// Looks at the days before `today`. Returns none if each of them is within its limits.
internal fn ExcessDeliveries.of(contract: Contract, today: Date) -> ExcessDeliveries? {
  claim tells_of_every_excess(contract, today, result)

  var found = ExcessDeliveries { days: 0, largest: 0, date: contract.terms.start }
  for y, recorded in contract.years {
    invariant found.days == count_excesses(contract.years[..y], today)
    invariant (found.days == 0) == (found.largest == 0)
    invariant found.days == 0 or any earlier in contract.years[..y] { found.is_in(earlier, today) }
    invariant every earlier in contract.years[..y] {
      found.leads(earlier, earlier.days_gone(today))
    }

    spec before = found
    days_gone = recorded.days[..recorded.days_before(today)]
    for d, day in days_gone {
      invariant found.days == before.days + days_gone[..d].count(gone => excess_on(gone) > 0)
      invariant (found.largest == before.largest and found.date == before.date)
        or (found.largest > before.largest
          and found.is_in(recorded, today)
          and epoch_day(found.date) < recorded.date_at(d))
      invariant found.leads(recorded, days_gone[..d])

      above = excess(day.delivered, day.capacity())
      if above > 0 { found.days += 1 }
      if above > found.largest {
        found.largest = above
        found.date = Date.from_day_number(recorded.year.first_day.day_number() + d)
      }
    }
  }

  if found.days == 0 { none } else { found }
}

// Each limit is the daily maximum, unless that party has an outage with a lower capacity.
spec fn excess_on(day: Day) -> Int { day.delivered - min(day.seller_limit, day.buyer_limit) }

spec fn count_excesses(years: [RecordedYear], today: Date) -> Int {
  years.sum(recorded => recorded.days_gone(today).count(day => excess_on(day) > 0))
}

// Its date is one of the year's days before `today`, and has just that excess.
spec fn ExcessDeliveries.is_in(self, recorded: RecordedYear, today: Date) -> Bool {
  d = epoch_day(@date) - recorded.date_at(0)
  0 <= d < recorded.days_gone(today).size and excess_on(recorded.days[d]) == @largest
}

// None of the year's first `days` has a larger excess, or as large a one on an earlier date.
spec fn ExcessDeliveries.leads(self, recorded: RecordedYear, days: [Day]) -> Bool {
  every d, day in days {
    excess_on(day) <= 0
      or excess_on(day) < @largest
      or (excess_on(day) == @largest and recorded.date_at(d) >= epoch_day(@date))
  }
}

internal spec fn tells_of_every_excess(
  contract: Contract,
  today: Date,
  warning: ExcessDeliveries?,
) -> Bool {
  count = count_excesses(contract.years, today)
  found = warning else return count == 0
  found.days == count > 0
    and found.largest > 0
    and (any recorded in contract.years { found.is_in(recorded, today) })
    and every recorded in contract.years { found.leads(recorded, recorded.days_gone(today)) }
}
