// The two refunds in the command's report: at the contract's end, and for undelivered gas.
import json
import server/scenarios
import ../main { Files }

with scenarios

test "the contract's end refunds earlier years' gas, and a bill may be negative" {
  files = Files {
    terms: `
      {"start": "2024-01-01", "minimums": [36600, 36500, 100], "daily_maximum": 150,
       "prepaid_years": 2, "surplus_years": 0, "refund_percent": 75}
      `,
    deliveries: ["2024-12-31,0,35576", "2025-12-31,0,36833", "2026-12-31,0,90"],
    prices: ["2024-01-01,3.1255", "2024-03-01,2.9871", "2026-01-01,3.0005"],
  }

  expect files.added_by_prices() == """

    Year  Gas bought  Top-up  Shortfall    Refund        Bill
    1     106,269.07    0.00   3,082.04      0.00  109,351.11
    2     109,029.15    0.00       0.00      0.00  109,029.15
    3         270.05    0.00      30.01  1,559.83   -1,259.77

    Year  Price paid   Prepaid  recovered  refunded    lost      left
    1         3.0098  3,082.04       0.00      0.00    0.00  3,082.04
    2         2.9871      0.00   1,002.27      0.00    0.00  2,079.77
    3         3.0005     30.01       0.00  1,559.83  549.95      0.00

    """
}

test "prepaid gas that the seller failed to deliver is refunded, and still expires" {
  files = Files {
    terms: `
      {"start": "2025-01-01", "minimums": [36500, 0], "daily_maximum": 40000,
       "prepaid_years": 1, "surplus_years": 1, "refund_undelivered": true}
      `,
    deliveries: ["2025-06-01,34500,34500", "2026-06-01,2000,500"],
    prices: ["2025-01-01,30"],
  }

  quantities = """
    Position on the morning of 2027-01-01

    Warning: 728 earlier days have no record, so no request or delivery is counted.

    Year              Minimum  Excused  Surplus used   Taken  Shortfall
    1, to 2025-12-31   36,500        0             0  34,500      2,000
    2, to 2026-12-31        0        0             0     500          0

    Year  Prepaid  recovered  expired   left  Surplus  used  expired  left
    1       2,000          0        0  2,000        0     0        0     0
    2           0        500    1,500      0        0     0        0     0

    The contract has ended, and no rights are left.

    """
  expect files.report("--on 2027-01-01") == quantities + """

    Year    Gas bought  Top-up  Shortfall     Refund          Bill
    1     1,035,000.00    0.00  60,000.00       0.00  1,095,000.00
    2             0.00    0.00       0.00  45,000.00    -45,000.00

    Year  Price paid    Prepaid  recovered   refunded  lost       left
    1        30.0000  60,000.00       0.00       0.00  0.00  60,000.00
    2        30.0000       0.00  15,000.00  45,000.00  0.00       0.00

    """
  expect files.without_prices().report("--on 2027-01-01") == quantities
}

test "undelivered gas is lost if refund_undelivered is false or left out" {
  term = each(`, "refund_undelivered": false`, "")
  files = Files {
    terms: """
      \{"start": "2025-01-01", "minimums": [36500, 0], "daily_maximum": 40000,
       "prepaid_years": 1, "surplus_years": 1{term}}
      """,
    deliveries: ["2025-06-01,34500,34500", "2026-06-01,2000,500"],
    prices: ["2025-01-01,30"],
  }

  expect files.added_by_prices("--on 2027-01-01") == """

    Year    Gas bought  Top-up  Shortfall  Refund          Bill
    1     1,035,000.00    0.00  60,000.00    0.00  1,095,000.00
    2             0.00    0.00       0.00    0.00          0.00

    Year  Price paid    Prepaid  recovered  refunded       lost       left
    1        30.0000  60,000.00       0.00      0.00       0.00  60,000.00
    2        30.0000       0.00  15,000.00      0.00  45,000.00       0.00

    """
}

test "refund_percent applies to what remains after the refund for undelivered gas" {
  files = Files {
    terms: `
      {"start": "2025-01-01", "minimums": [36500, 0], "daily_maximum": 40000,
       "prepaid_years": 1, "surplus_years": 1, "refund_percent": 50, "refund_undelivered": true}
      `,
    deliveries: ["2025-06-01,34500,34500", "2026-06-01,1200,500"],
    prices: ["2025-01-01,30"],
  }

  expect files.report("--on 2027-01-01").ends_with("""
    Year    Gas bought  Top-up  Shortfall     Refund          Bill
    1     1,035,000.00    0.00  60,000.00       0.00  1,095,000.00
    2             0.00    0.00       0.00  33,000.00    -33,000.00

    Year  Price paid    Prepaid  recovered   refunded       lost       left
    1        30.0000  60,000.00       0.00       0.00       0.00  60,000.00
    2        30.0000       0.00  15,000.00  33,000.00  12,000.00       0.00

    """)
}

test "recovery comes first, and then a valid request refunds the oldest gas" {
  files = Files {
    terms: `
      {"start": "2025-01-01", "minimums": [36500, 36500, 0], "daily_maximum": 40000,
       "prepaid_years": 2, "surplus_years": 1, "top_up": true, "refund_percent": 25,
       "refund_undelivered": true}
      `,
    deliveries: [
      "2025-06-01,35499,35499",
      "2026-06-01,35497,35497",
      "2027-03-01,300,300",
      "2027-06-01,5000,0",
    ],
    outages: ["2027-06-01,2027-06-01,buyer,900"],
    prices: ["2025-01-01,30.1235", "2026-01-01,41.7777", "2027-01-01,35"],
  }

  expect files.report("--on 2028-01-01").ends_with("""
    Year    Gas bought    Top-up  Shortfall     Refund          Bill
    1     1,069,354.13      0.00  30,153.62       0.00  1,099,507.75
    2     1,482,983.02      0.00  41,903.03       0.00  1,524,886.05
    3             0.00  1,462.95       0.00  37,827.65    -36,364.70

    Year  Price paid    Prepaid  recovered   refunded       lost       left
    1        30.1235  30,153.62       0.00       0.00       0.00  30,153.62
    2        41.7777  41,903.03       0.00       0.00       0.00  72,056.65
    3        35.0000       0.00   9,037.05  37,827.65  25,191.95       0.00

    """)
}

test "any year refunds just the gas that expires then, and no failure carries on" {
  files = Files {
    terms: `
      {"start": "2025-01-01", "minimums": [36500, 36500, 10000, 0], "daily_maximum": 40000,
       "prepaid_years": 2, "surplus_years": 1, "refund_undelivered": true}
      `,
    deliveries: ["2025-06-01,34500,34500", "2026-06-01,33500,33500", "2027-06-01,20000,0"],
    prices: ["2025-01-01,30", "2026-01-01,40"],
  }

  expect files.report("--on 2029-01-01").ends_with("""
    Year    Gas bought  Top-up   Shortfall     Refund          Bill
    1     1,035,000.00    0.00   60,000.00       0.00  1,095,000.00
    2     1,340,000.00    0.00  120,000.00       0.00  1,460,000.00
    3             0.00    0.00        0.00  60,000.00    -60,000.00
    4             0.00    0.00        0.00       0.00          0.00

    Year  Price paid     Prepaid  recovered   refunded        lost        left
    1        30.0000   60,000.00       0.00       0.00        0.00   60,000.00
    2        40.0000  120,000.00       0.00       0.00        0.00  180,000.00
    3        40.0000        0.00       0.00  60,000.00        0.00  120,000.00
    4        40.0000        0.00       0.00       0.00  120,000.00        0.00

    """)
}

test "a failed unit that lowered the minimum doesn't earn a refund too" {
  (requested, delivered, refund, lost) = each(
    (10_000, 9000, "0.00", "60000.00"),
    (10_000, 0, "0.00", "60000.00"),
    (10_001, 0, "30.00", "59970.00"),
    (11_000, 10_500, "0.00", "30000.00"),
    (12_000, 10_500, "0.00", "0.00"),
    (12_000, 500, "45000.00", "0.00"),
  )
  files = Files {
    terms: `
      {"start": "2025-01-01", "minimums": [36500, 10000], "daily_maximum": 40000,
       "prepaid_years": 1, "surplus_years": 1, "refund_undelivered": true}
      `,
    deliveries: ["2025-06-01,34500,34500", "2026-06-01,{requested},{delivered}"],
    prices: ["2025-01-01,30"],
  }

  output = json.parse(files.report("--on 2027-01-01 --json"))
  year = output.at("money").at("closed_years").item(1)
  expect year.at("refund").text() == refund and year.at("lost").text() == lost
}

test "failure that an expiring surplus would have covered earns a refund" {
  files = Files {
    terms: `
      {"start": "2025-01-01", "minimums": [10000, 10000, 10000], "daily_maximum": 40000,
       "prepaid_years": 1, "surplus_years": 2, "surplus_cap": 5000, "refund_undelivered": true}
      `,
    deliveries: ["2025-06-01,20000,20000", "2026-06-01,3000,3000", "2027-06-01,7000,500"],
    prices: ["2025-01-01,30"],
  }

  expect files.report("--on 2028-01-01") == """
    Position on the morning of 2028-01-01

    Warning: 1,092 earlier days have no record, so no request or delivery is counted.

    Year              Minimum  Excused  Surplus used   Taken  Shortfall
    1, to 2025-12-31   10,000        0             0  20,000          0
    2, to 2026-12-31   10,000        0         5,000   3,000      2,000
    3, to 2027-12-31   10,000    6,500         3,500     500          0

    Year  Prepaid  recovered  expired   left  Surplus   used  expired    left
    1           0          0        0      0   10,000      0        0  10,000
    2       2,000          0        0  2,000        0  5,000        0   5,000
    3           0        500    1,500      0        0  3,500    1,500       0

    The contract has ended, and no rights are left.

    Year  Gas bought  Top-up  Shortfall     Refund        Bill
    1     600,000.00    0.00       0.00       0.00  600,000.00
    2      90,000.00    0.00  60,000.00       0.00  150,000.00
    3           0.00    0.00       0.00  45,000.00  -45,000.00

    Year  Price paid    Prepaid  recovered   refunded  lost       left
    1        30.0000       0.00       0.00       0.00  0.00       0.00
    2        30.0000  60,000.00       0.00       0.00  0.00  60,000.00
    3        30.0000       0.00  15,000.00  45,000.00  0.00       0.00

    """
}

test "failure that spares a longer-lived surplus earns no refund" {
  files = Files {
    terms: `
      {"start": "2025-01-01", "minimums": [10000, 10000, 10000, 10000, 10000],
       "daily_maximum": 40000,
       "prepaid_years": 1, "surplus_years": 3, "surplus_cap": 5000, "refund_undelivered": true}
      `,
    deliveries: [
      "2025-06-01,17000,17000",
      "2026-06-01,13000,13000",
      "2027-06-01,3000,3000",
      "2028-06-01,9000,0",
    ],
    prices: ["2025-01-01,30"],
  }

  expect files.report("--on 2029-01-01").ends_with("""
    Year  Gas bought  Top-up  Shortfall     Refund        Bill
    1     510,000.00    0.00       0.00       0.00  510,000.00
    2     390,000.00    0.00       0.00       0.00  390,000.00
    3      90,000.00    0.00  60,000.00       0.00  150,000.00
    4           0.00    0.00       0.00  30,000.00  -30,000.00

    Year  Price paid    Prepaid  recovered   refunded       lost       left
    1        30.0000       0.00       0.00       0.00       0.00       0.00
    2        30.0000       0.00       0.00       0.00       0.00       0.00
    3        30.0000  60,000.00       0.00       0.00       0.00  60,000.00
    4        30.0000       0.00       0.00  30,000.00  30,000.00       0.00

    If you                   Bill  Prepaid lost  Prepaid left
    take nothing more  210,000.00    210,000.00          0.00
    meet the minimum   210,000.00          0.00          0.00

    """)
}
