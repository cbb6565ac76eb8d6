// The day that a test of a random contract looks from, and what the library reports on it.
import random
import time { Date }
import ./model { History }
import ./outlook { Outlook }
import ./report { Report }

// A morning on which the contract is running. `open` is the open year's index, from 0.
pub data Morning { today: Date, report: Report, outlook: Outlook, open: Int }

// Draws any day of the contract.
pub fn random_morning(history: History, edit rng: random.Rng) -> Morning {
  dates = history.dates()
  morning_of(history, dates[rng.below(dates.size)])
}

pub fn random_morning_in(history: History, year: Int, edit rng: random.Rng) -> Morning {
  morning_of(history, history.dates_of(year)[rng.below(365)])
}

fn morning_of(history: History, today: Date) -> Morning {
  report = Report.of(history.contract(), today)
  outlook = report.outlook else panic("the contract is running")
  Morning { today, report, outlook, open: outlook.year - 1 }
}
