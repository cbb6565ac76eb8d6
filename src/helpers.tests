import time { Date }
import ./terms { Terms }
import ./units { Quantity }

pub fn date(text: Str) -> Date { Date.parse(text) else panic("{text} isn't a date") }

// A contract from 2025, whose first three years have 365 days each.
pub fn terms_with(take minimums: List<Quantity>) -> Terms {
  Terms {
    start: date("2025-01-01"),
    minimums,
    daily_maximum: 150,
    prepaid_years: 2,
    surplus_years: 1,
  }
}
