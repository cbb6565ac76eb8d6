// What prices add to the command's report: each year's bill, and the prepaid gas's worth.
import json
import server/scenarios
import ../main { Files }

with scenarios

test "prices add the bills, the prepaid gas's worth, and what each plan would cost" {
  files = Files {
    terms: `
      {"start": "2025-01-01", "minimums": [36500, 36500, 36500], "daily_maximum": 150,
       "prepaid_years": 1, "surplus_years": 2, "top_up": true}
      `,
    deliveries: ["2025-12-31,0,34500", "2026-09-22,0,26500"],
    prices: ["2025-01-01,30", "2026-01-01,32"],
  }

  expect files.added_by_prices() == """

    Year    Gas bought  Top-up  Shortfall  Refund          Bill
    1     1,035,000.00    0.00  60,000.00    0.00  1,095,000.00

    Year  Price paid    Prepaid  recovered  refunded  lost       left
    1        30.0000  60,000.00       0.00      0.00  0.00  60,000.00

    If you                                         Bill  Prepaid lost  Prepaid left
    take nothing more                      1,168,000.00     60,000.00    320,000.00
    meet the minimum                       1,168,000.00     60,000.00          0.00
    and save the 2,000 expiring this year  1,172,000.00          0.00          0.00

    """
}

test "recovered gas is the first above the obligation, and prices may come in any order" {
  files = Files {
    terms: `
      {"start": "2025-01-01", "minimums": [36500, 36500, 36500], "daily_maximum": 150,
       "prepaid_years": 1, "surplus_years": 2}
      `,
    deliveries: [
      "2025-12-31,0,34500",
      "2026-03-01,0,36000",
      "2026-07-01,0,1500",
      "2026-12-31,0,1300",
    ],
    prices: ["2026-12-31,50", "2024-06-01,30", "2026-07-01,40", "2025-10-20,35"],
  }

  expect files.added_by_prices() == """

    Year    Gas bought  Top-up  Shortfall  Refund          Bill
    1     1,207,500.00    0.00  62,000.00    0.00  1,269,500.00
    2     1,295,000.00    0.00       0.00    0.00  1,295,000.00

    Year  Price paid    Prepaid  recovered  refunded  lost       left
    1        31.0000  62,000.00       0.00      0.00  0.00  62,000.00
    2        37.5479       0.00  62,000.00      0.00  0.00       0.00

    If you                     Bill  Prepaid lost  Prepaid left
    take nothing more  1,810,000.00  1,810,000.00          0.00
    meet the minimum   1,810,000.00          0.00          0.00

    """
}

test "the top-up draws on the oldest prepaid gas first, and is never negative" {
  files = Files {
    terms: `
      {"start": "2025-01-01", "minimums": [36500, 36500, 36500, 36500], "daily_maximum": 150,
       "prepaid_years": 2, "surplus_years": 2, "top_up": true}
      `,
    deliveries: [
      "2025-12-31,0,35500",
      "2026-12-31,0,35000",
      "2027-06-01,0,37700",
      "2027-12-31,0,300",
    ],
    prices: ["2025-01-01,20", "2026-01-01,40", "2027-01-01,30", "2027-12-01,45"],
  }

  expect files.added_by_prices() == """

    Year    Gas bought     Top-up  Shortfall  Refund          Bill
    1       710,000.00       0.00  20,000.00    0.00    730,000.00
    2     1,400,000.00       0.00  60,000.00    0.00  1,460,000.00
    3     1,095,000.00  11,500.00       0.00    0.00  1,106,500.00

    Year  Price paid    Prepaid  recovered  refunded  lost       left
    1        20.0000  20,000.00       0.00      0.00  0.00  20,000.00
    2        40.0000  60,000.00       0.00      0.00  0.00  80,000.00
    3        31.2740       0.00  40,000.00      0.00  0.00  40,000.00

    If you                                         Bill  Prepaid lost  Prepaid left
    take nothing more                      1,642,500.00  1,682,500.00          0.00
    meet the minimum                       1,642,500.00     40,000.00          0.00
    and save the 1,000 expiring this year  1,647,500.00          0.00          0.00

    """
}

test "the obligation that recovery starts from counts a surplus that wasn't spent" {
  files = Files {
    terms: `
      {"start": "2025-01-01", "minimums": [36500, 36500, 36500, 36500], "daily_maximum": 150,
       "prepaid_years": 1, "surplus_years": 2, "surplus_cap": 500, "top_up": true}
      `,
    deliveries: [
      "2025-12-31,0,37500",
      "2026-12-31,0,35000",
      "2027-03-01,0,35900",
      "2027-06-01,0,1000",
      "2027-12-30,0,600",
      "2027-12-31,150,0",
    ],
    prices: ["2025-01-01,30", "2027-06-01,33", "2027-12-01,60"],
  }

  expect files.added_by_prices() == """

    Year    Gas bought    Top-up  Shortfall  Refund          Bill
    1     1,125,000.00      0.00       0.00    0.00  1,125,000.00
    2     1,050,000.00      0.00  30,000.00    0.00  1,080,000.00
    3     1,113,150.00  2,850.00       0.00    0.00  1,116,000.00

    Year  Price paid    Prepaid  recovered  refunded  lost       left
    1        30.0000       0.00       0.00      0.00  0.00       0.00
    2        30.0000  30,000.00       0.00      0.00  0.00  30,000.00
    3        34.0521       0.00  30,000.00      0.00  0.00       0.00

    If you                     Bill  Prepaid lost  Prepaid left
    take nothing more  2,181,000.00  2,181,000.00          0.00
    meet the minimum   2,181,000.00          0.00          0.00

    """
}

test "a price may have an exponent of either sign" {
  files = Files {
    terms: `
      {"start": "2025-01-01", "minimums": [36500], "daily_maximum": 40000,
       "prepaid_years": 2, "surplus_years": 1}
      `,
    deliveries: ["2025-03-01,1000,1000", "2025-08-01,2000,2000", "2025-12-31,33500,33500"],
    prices: ["2025-01-01,3.125E+01", "2025-07-01,1e2", "2025-12-01,1.23456e1"],
  }

  expect files.added_by_prices() == """

    Year  Gas bought  Top-up  Shortfall  Refund        Bill
    1     644,827.60    0.00       0.00    0.00  644,827.60

    Year  Price paid  Prepaid  recovered  refunded  lost  left
    1        58.4629     0.00       0.00      0.00  0.00  0.00

    """
}

test "the JSON ends with amounts that are exact at any size" {
  files = Files {
    terms: `
      {"start": "2025-01-01", "minimums": [2000000000000, 1000000000000],
       "daily_maximum": 1000000000000,
       "prepaid_years": 1, "surplus_years": 0, "top_up": true, "refund_percent": 50}
      `,
    deliveries: ["2025-12-31,0,999999999999", "2026-12-29,0,1000000000000"],
    prices: ["2025-01-01,999999.9999", "2026-12-31,1000000"],
  }

  expect files.added_by_prices("--json") == """
    ,
      "money": \{
        "closed_years": [
          \{
            "gas_bought": "999999999899000000.00",
            "top_up": "0.00",
            "shortfall": "999999999901000000.00",
            "refund": "0.00",
            "bill": "1999999999800000000.00",
            "price_paid": "999999.9999",
            "recovered": "0.00",
            "lost": "0.00",
            "left": "999999999901000000.00"
          }
        ],
        "plans": [
          \{
            "plan": "nothing_more",
            "account": \{
              "gas_bought": "999999999900000000.00",
              "top_up": "0.00",
              "shortfall": "0.00",
              "refund": "499999999950500000.00",
              "bill": "499999999949500000.00",
              "price_paid": "999999.9999",
              "recovered": "0.00",
              "lost": "499999999950500000.00",
              "left": "0.00"
            }
          },
          \{
            "plan": "meet_minimum",
            "account": \{
              "gas_bought": "999999999900000000.00",
              "top_up": "0.00",
              "shortfall": "0.00",
              "refund": "499999999950500000.00",
              "bill": "499999999949500000.00",
              "price_paid": "999999.9999",
              "recovered": "0.00",
              "lost": "499999999950500000.00",
              "left": "0.00"
            }
          },
          \{
            "plan": "save_expiring",
            "account": \{
              "gas_bought": "999999999900000000.00",
              "top_up": "50000000.00",
              "shortfall": "0.00",
              "refund": "0.00",
              "bill": "999999999950000000.00",
              "price_paid": "999999.9999",
              "recovered": "999999999901000000.00",
              "lost": "0.00",
              "left": "0.00"
            }
          }
        ]
      }
    }

    """
}

test "both of the JSON's lists of accounts are there when they're empty" {
  files = Files {
    terms: `
      {"start": "2025-01-01", "minimums": [1000, 1000, 1000], "daily_maximum": 2000,
       "prepaid_years": 1, "surplus_years": 1}
      `,
    deliveries: ["2025-03-01,700,600", "2026-03-01,1100,1100"],
    prices: ["2025-01-01,1"],
  }

  before = json.parse(files.report("--json --on 2020-01-01"))
  expect before.at("money").at("closed_years").json() == "[]"
  after = json.parse(files.report("--json --on 2030-01-01"))
  expect after.at("money").at("plans").json() == "[]"
  expect not files.without_prices().report("--json").contains("money")
}

test "prepaid gas that no later year can recover is lost at once" {
  files = Files {
    terms: `
      {"start": "2025-01-01", "minimums": [1000, 1000, 1000, 1000], "daily_maximum": 2000,
       "prepaid_years": 0, "surplus_years": 1}
      `,
    deliveries: ["2025-06-01,600,600", "2026-06-01,1400,1400", "2027-06-01,1000,1000"],
    prices: ["2025-01-01,30"],
  }

  expect files.report() == """
    Position on the morning of 2027-06-02

    Warning: 879 earlier days have no record, so no request or delivery is counted.

    Year              Minimum  Excused  Surplus used  Taken  Shortfall
    1, to 2025-12-31    1,000        0             0    600        400
    2, to 2026-12-31    1,000        0             0  1,400          0

    Year  Prepaid  recovered  expired  left  Surplus  used  expired  left
    1         400          0      400     0        0     0        0     0
    2           0          0        0     0      400     0        0   400

    Year 3 ends on 2027-12-31, with 213 days left.

    Contract minimum          1,000
      less undelivered gas        0
      less announced outages      0
      less carried surplus      400
    Obligation                  600
    Taken so far              1,000
      of which prepaid            0

    Rights held          Quantity    Last day
    Surplus from year 2       400  2027-12-31

    To                Still to take  Each day
    meet the minimum              0         0

    A surplus of 400 expires this year, and none of it can be used.

    Year  Gas bought  Top-up  Shortfall  Refund       Bill
    1      18,000.00    0.00  12,000.00    0.00  30,000.00
    2      42,000.00    0.00       0.00    0.00  42,000.00

    Year  Price paid    Prepaid  recovered  refunded       lost  left
    1        30.0000  12,000.00       0.00      0.00  12,000.00  0.00
    2        30.0000       0.00       0.00      0.00       0.00  0.00

    If you                  Bill  Prepaid lost  Prepaid left
    take nothing more  30,000.00          0.00          0.00
    meet the minimum   30,000.00          0.00          0.00

    """
}
