// The command's warning of deliveries that are more than could flow.
import server/scenarios
import ../helpers { date }
import ../main { Files }

with scenarios

test "a delivery above the daily maximum is warned of, and still counted" {
  files = Files {
    terms: `
      {"start": "2025-01-01", "minimums": [36500], "daily_maximum": 150,
       "prepaid_years": 1, "surplus_years": 2}
      `,
    deliveries: ["2025-01-01,127,127", "2025-01-03,127,1270"],
  }

  output = files.report()
  expect output.starts_with("""
    Position on the morning of 2025-01-04

    Warning: 1 earlier day has no record, so no request or delivery is counted.

    Warning: 1 day has a delivery above the daily maximum or an outage's capacity, by up to 1,120 on 2025-01-03.

    Year 1 ends
    """)
  expect output.contains("Taken so far               1,397\n")
}

test "deliveries during an outage that was called off are warned of" {
  files = Files {
    terms: `
      {"start": "2025-01-01", "minimums": [36500], "daily_maximum": 150,
       "prepaid_years": 1, "surplus_years": 2}
      `,
    deliveries: date("2025-01-01").through(date("2025-12-31")).map(day => "{day},90,90"),
    outages: ["2025-07-01,2025-07-31,seller,0"],
  }

  expect files.report() == """
    Position on the morning of 2026-01-01

    Warning: 31 days have a delivery above the daily maximum or an outage's capacity, by up to 90 on 2025-07-01.

    Year              Minimum  Excused  Surplus used   Taken  Shortfall
    1, to 2025-12-31   36,500      310             0  32,850      3,340

    Year  Prepaid  recovered  expired  left  Surplus  used  expired  left
    1       3,340          0    3,340     0        0     0        0     0

    The contract has ended, and no rights are left.

    """
}

test "the JSON has the earliest of the largest excesses before the report's day" {
  files = Files {
    terms: `
      {"start": "2025-01-01", "minimums": [36500], "daily_maximum": 150,
       "prepaid_years": 1, "surplus_years": 2}
      `,
    deliveries: [
      "2025-01-01,150,150",
      "2025-01-02,100,151",
      "2025-01-03,40,90",
      "2025-01-04,40,40",
      "2025-01-05,100,200",
      "2025-01-06,100,1000",
    ],
    outages: [
      "2025-01-03,2025-01-04,buyer,40",
      "2025-01-06,2025-12-31,seller,50",
      "2025-01-20,2025-12-31,buyer,0",
    ],
    prices: ["2025-01-01,30"],
  }

  output = files.report("--on 2025-01-06 --json")
  expect output.contains("""
      "unrecorded_days": 0,
      "excess_deliveries": \{
        "days": 3,
        "largest": 50,
        "date": "2025-01-03"
      },
      "money": \{
    """)
  expect not files.without_prices().report("--on 2025-01-02 --json").contains("excess")
}
