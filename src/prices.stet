// The price of one unit of gas, and which price is in force on a day.
import csv
import time { Date }

pub type FourPlaces = Decimal(4)
pub type Price = FourPlaces where 0 <= it <= 1_000_000

// A price holds from its first day until the next one's.
pub data PriceChange { first_day: Date, price: Price }

pub PriceChange is csv.Csv

pub type InvalidPrices = two_for_one_day(Date) | none_at_start(Date)

pub InvalidPrices is Shown {
  fn text(self) -> Text {
    match self {
      :two_for_one_day(date) => "{date} has two prices"
      :none_at_start(date) => "no price is in force on {date}, when the contract starts"
    }
  }
}

// The changes, in date order.
pub type PriceHistory { changes: List<PriceChange> }

pub fn PriceHistory.new(rows: [PriceChange]) -> PriceHistory fails InvalidPrices {
  changes = rows.sorted_by(row => row.first_day.day_number())
  for index in 1..changes.size {
    date = changes[index].first_day
    if date == changes[index - 1].first_day { fail InvalidPrices.two_for_one_day(date) }
  }

  PriceHistory { changes }
}

// `day` is a date's `day_number`. Returns none if that's before the first price.
pub fn PriceHistory.on(self, day: Int) -> Price? {
  begun = @changes.partition_point(change => change.first_day.day_number() <= day)
  if begun == 0 { none } else { @changes[begun - 1].price }
}
