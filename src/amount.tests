test "an amount is written with its sign and two decimals" {
  amounts: List<Amount> = [0, 5, -5, -100, 199_999_999_980_000_000_001]
  expect amounts.map(amount => "{amount}")
    == ["0.00", "0.05", "-0.05", "-1.00", "1999999999800000000.01"]
}

test "an amount reads back as it was written" (cents: Int, factor: u32) {
  amount = Amount(i128(cents) * factor)
  expect Amount.read("{amount}") == amount
}

test "other text isn't an amount" {
  expect Amount.read(each("", "1", "1.5", "1.505", "1.-5", ".-5", "1,000.00", "x.00")) is none
}

test "halves of a cent round up" {
  expect Amount.rounding(149) == 1 and Amount.rounding(150) == 2 and Amount.rounding(250) == 3
  expect Amount(5).percent(50) == 3 and Amount(1).percent(49) == 0 and Amount(7).percent(100) == 7
}

test "the price paid is the average, and its halves round up too" {
  expect "{PricePaid.of([30, 32])}" == "31.0000"
  expect PricePaid.of([0.0002, 0.0003]).price == 0.0003
  expect PricePaid.of([0, 0, 0.0001]).price == 0
  expect PricePaid.of([1_000_000, 999_999.9999]).price == 1_000_000
}
