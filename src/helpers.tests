import time { Date }
import ./contract { Contract, Delivery, Outage, Party }
import ./plan { Target }
import ./prices { Price, PriceChange }
import ./terms { Terms }
import ./units { DailyQuantity, Quantity }

pub fn date(text: Str) -> Date { Date.parse(text) else panic("{text} isn't a date") }

// A contract from 2025, whose first three years have 365 days each.
pub fn terms_with(take minimums: List<Quantity>) -> Terms {
  Terms {
    start: date("2025-01-01"),
    minimums,
    daily_maximum: 150,
    prepaid_years: 2,
    surplus_years: 1,
  }
}

// Records `amount` as requested and delivered on each day from `first` to `last`.
pub fn take_daily(edit contract: Contract, first: Str, last: Str, amount: DailyQuantity) {
  for day in date(first).through(date(last)) {
    contract.record(Delivery { date: day, requested: amount, delivered: amount })
  }
}

pub fn outage(first: Str, last: Str, party: Party, capacity: DailyQuantity = 0) -> Outage {
  Outage { first_day: date(first), last_day: date(last), party, capacity }
}

pub fn price_from(first: Str, price: Price) -> PriceChange {
  PriceChange { first_day: date(first), price }
}

// What the target says to take on `day`, in a year that ends on `last_day`.
pub fn rate_on(target: Target, day: Date, last_day: Date) -> DailyQuantity? {
  :daily(rate) = target.pace else return none
  if time.days_between(day, last_day) < target.slower_days { rate - 1 } else { rate }
}
