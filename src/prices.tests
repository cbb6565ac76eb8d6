import json { Json }
import random

// Returns the price that a CSV cell is read as, or else why it's refused.
fn read_cell(cell: Str) -> Text {
  rows = csv.decode<PriceChange>("first_day,price\n2025-01-01,{cell}\n", ',') catch e {
    return "{e}".trim_prefix("price: ").trim_suffix(", on line 2")
  }

  "{rows[0].price}"
}

// Writes `digits` times 10^`power`, with the point in any place, and zeros to spare.
fn spelling_of(digits: Int, power: Int, edit rng: random.Rng) -> Text {
  zeros = rng.below(25)
  all = "0".repeat(rng.below(25)) + "{digits}" + "0".repeat(zeros)
  point = rng.below(all.size + 1)
  exponent = power - zeros + all.size - point
  sign = if exponent < 0 { "-" } else { ["", "+"][rng.below(2)] }
  letter = ["e", "E"][rng.below(2)]
  ending = "{letter}{sign}{exponent.abs().zero_pad(rng.below(6))}"
  "{all[..point]}.{all[point..]}".trim_suffix(".") + ending
}

test "a price is judged by its value, however it's written" (seed: u64) {
  var rng = random.new(seed)
  digits = [0, 1, 10_000_000_001, rng.below(1000), rng.below(10_000_000_000)][rng.below(5)]
  power = each(-8..=20)
  sign = each("", "+", "-")

  // The value is counted in hundred-millionths.
  var value = i128(if sign == "-" { -digits } else { digits })
  for _ in -8..power { value *= 10 }
  expected = if value % 10_000 != 0 {
    "must be a number with at most 4 decimal places"
  } else if value < 0 or value > 1_000_000_00000000 {
    "must be 0 to 1000000"
  } else {
    "{FourPlaces.units(Int(value / 10_000))}"
  }

  expect read_cell(sign + spelling_of(digits, power, edit rng)) == expected
}

test "a price may have blanks around it, and other text isn't one" {
  expect read_cell(" \t30 ") == "30.0000"
  expect read_cell("") == "is empty, but must be a number with at most 4 decimal places"
  expect read_cell(each(" ", "e2", "1e", "1e2.5", "3 0", "inf", "0x10", `"1,000"`))
    == "must be a number with at most 4 decimal places"
}

data Saved is Json { rows: List<PriceChange> }

test "a price is written as a plain number, and reads back" {
  rows: List<PriceChange> = [
    PriceChange { first_day: Date { year: 2025, month: 1, day: 1 }, price: 31.25 },
  ]
  var writer = csv.Writer.for_programs(',', line_ending: :lf)
  writer.write_header<PriceChange>()
  writer.write_record(rows[0])
  expect writer.take_text() == "first_day,price\n2025-01-01,31.2500\n"

  saved = `{"rows":[{"first_day":"2025-01-01","price":31.2500}]}`
  expect json.encode(Saved { rows }) == saved and json.decode<Saved>(saved).rows == rows
}
