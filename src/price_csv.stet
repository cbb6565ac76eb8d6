// Reads a price from a CSV cell by its value. csv's own reader for a Decimal refuses 1e2, and gives
// the wrong reason for a price that's far too large.
part of prices

// A Price with its own CSV reader. Any other format treats it as a plain Price.
pub type PriceCell = distinct Price

// Formats read and write this in place of a PriceChange, whose public field has to stay a Price.
pub data PriceRow is csv.Csv { first_day: Date, price: PriceCell }

pub PriceChange is csv.Csv

pub PriceChange is StandIn {
  fn stand_in(self) -> PriceRow { PriceRow { first_day: @first_day, price: PriceCell(@price) } }

  fn from_stand_in(take row: PriceRow) -> PriceChange? {
    PriceChange { first_day: row.first_day, price: row.price.value }
  }
}

pub PriceCell is csv.Csv {
  fn put_to(self, edit out: csv.Out, _: format.Levels) { out.put_units(@value.units, 4) }

  fn get_from<I: format.Reader of csv.In>(edit input: I, _: format.Levels) -> PriceCell? {
    text = try input.text_to_read()
    PriceCell(read_price(text) catch e { return input.read_or_unfit(none, e.message) })
  }
}

table NotAPrice   | message: Str {
  empty           | "is empty, but must be a number with at most 4 decimal places"
  not_four_places | "must be a number with at most 4 decimal places"
  out_of_range    | "must be 0 to 1000000"
}

const blanks = ascii_set(" \t")

fn read_price(text: Str) -> Price {
  if text.is_empty() { fail NotAPrice.empty }
  written = decimal.split(text.trim_chars(blanks)) else fail NotAPrice.not_four_places
  (digits, power) = written.significant()
  if digits.is_empty() { return 0 }
  if power < -4 { fail NotAPrice.not_four_places }
  if written.is_negative { fail NotAPrice.out_of_range }
  price_from_digits(digits, power) else fail NotAPrice.out_of_range
}

// Returns none if `digits` times 10^`power` is too large.
fn price_from_digits(digits: Str, power: Int) -> Price? {
  units = try decimal.from_digits(try digits.to_int(), power, 4)
  Price.of(FourPlaces.units(units))
}
