// Amounts of money, and how they're rounded. JSON has them as text, so that no reader rounds them.
import ./prices { FourPlaces, Price }
import ./spec/account_spec { average }
import ./spec/lots_spec { nearest }

// A count of cents. One year's gas can cost more of them than an Int holds.
pub type Amount = distinct i128

pub Amount is Shown, FromText {
  misfit = "must be an amount with two decimals"

  fn text(self) -> Text {
    cents = i128(self)
    sign = if cents < 0 { "-" } else { "" }
    "{sign}{cents.abs() / 100}.{Int(cents.abs() % 100).zero_pad(2)}"
  }

  fn read(text: Str) -> Amount? {
    (whole, rest) = text.cut('.')
    cents = try rest
    if cents.size != 2 or cents.to_u64() is none { return none }
    Amount(i128.parse("{whole}{cents}") catch _ { return none })
  }
}

// Rounds a cost to the cent. The cost is in ten-thousandths, as a price's `units` are.
internal fn Amount.rounding(cost: i128) -> Amount { Amount(divide_half_up(cost, 100)) }

internal fn Amount.percent(self, percent: Int) -> Amount {
  Amount(divide_half_up(i128(self) * percent, 100))
}

// What a year pays for each unit of its shortfall.
pub data PricePaid { price: Price }

pub PricePaid is Shown, FromText {
  misfit = "must be a price"

  fn text(self) -> Text { "{@price}" }
  fn read(text: Str) -> PricePaid? { PricePaid { price: try Price.of(try FourPlaces.read(text)) } }
}

// It's the average over all of the year's days.
internal fn PricePaid.of(daily_prices: [Price]) -> PricePaid {
  claim result.price == average(daily_prices)

  total = daily_prices.sum(price => price.units)
  PricePaid { price: FourPlaces.units(Int(divide_half_up(total, daily_prices.size))) }
}

fn divide_half_up(dividend: i128, divisor: Int) -> i128 {
  require dividend >= 0 and divisor > 0

  claim result == nearest(dividend, divisor)

  (2 * dividend + divisor) / (2 * divisor)
}
