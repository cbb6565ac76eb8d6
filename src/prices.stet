// The price of one unit of gas, and which price is in force on a day.
import csv
import decimal
import format
import time { Date, epoch_day }

part price_csv

pub type FourPlaces = Decimal(4)
pub type Price = FourPlaces where 0 <= it <= 1_000_000

// A price holds from its first day until the next one's.
pub data PriceChange { first_day: Date, price: Price }

pub type InvalidPrices = two_for_one_day(Date) | none_at_start(Date)

pub InvalidPrices is Shown {
  fn text(self) -> Text {
    match self {
      :two_for_one_day(date) => "{date} has two prices"
      :none_at_start(date) => "no price is in force on {date}, when the contract starts"
    }
  }
}

pub spec fn PriceChange.day(self) -> Int { epoch_day(@first_day) }

pub spec fn has_one_a_day(rows: [PriceChange]) -> Bool {
  every row in rows { rows.count(other => other.day() == row.day()) == 1 }
}

// Whether this is the price of the latest row that has begun by `day`.
pub spec fn is_in_force(price: Price, rows: [PriceChange], day: Int) -> Bool {
  any row in rows {
    row.price == price
      and row.day() <= day
      and every other in rows { other.day() <= row.day() or other.day() > day }
  }
}

pub type PriceHistory { pub readonly changes: List<PriceChange> }
  claim every a in 0..@changes.size {
    every b in a + 1..@changes.size { @changes[a].day() < @changes[b].day() }
  }

pub fn PriceHistory.new(rows: [PriceChange]) -> PriceHistory fails InvalidPrices {
  claim succeeds == has_one_a_day(rows)
  claim if succeeds { is_permutation(result.changes, rows) }

  changes = rows.sorted_by(row => row.first_day.day_number())
  for index in 1..changes.size {
    date = changes[index].first_day
    if date == changes[index - 1].first_day { fail InvalidPrices.two_for_one_day(date) }
  }

  PriceHistory { changes }
}

// `day` is a date's `day_number`. Returns none if that's before the first price.
pub fn PriceHistory.on(self, day: Int) -> Price? {
  claim (result is none) == every change in @changes { change.day() > day }
  claim if result is some(price) { is_in_force(price, @changes, day) }

  begun = @changes.partition_point(change => change.first_day.day_number() <= day)
  if begun == 0 { none } else { @changes[begun - 1].price }
}
