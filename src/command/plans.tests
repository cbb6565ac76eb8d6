// The command's last table, which has the open year's account under each plan.
import server/scenarios
import ../main { Files }

with scenarios

test "a goal that's out of reach gives way to taking all that can flow" {
  files = Files {
    terms: `
      {"start": "2025-01-01", "minimums": [36500, 36500, 36500], "daily_maximum": 150,
       "prepaid_years": 1, "surplus_years": 2, "top_up": true}
      `,
    deliveries: ["2025-12-31,0,34500", "2026-12-01,0,33500", "2026-12-20,0,999"],
    outages: ["2026-12-27,2026-12-31,seller,0"],
    prices: ["2025-01-01,30", "2026-12-15,36.5"],
  }

  expect files.added_by_prices("--on 2026-12-02") == """

    Year    Gas bought  Top-up  Shortfall  Refund          Bill
    1     1,035,000.00    0.00  60,000.00    0.00  1,095,000.00

    Year  Price paid    Prepaid  recovered  refunded  lost       left
    1        30.0000  60,000.00       0.00      0.00  0.00  60,000.00

    If you                                Bill  Prepaid lost  Prepaid left
    take nothing more             1,080,756.75     60,000.00     75,756.75
    meet the minimum              1,087,800.00     60,000.00          0.00
    take all that can flow        1,091,700.00     22,500.00          0.00
    and request all that you may  1,084,200.00     15,000.00          0.00

    """
}

test "a loss that requests would avoid is followed by their row" {
  files = Files {
    terms: `
      {"start": "2025-01-01", "minimums": [10000, 0], "daily_maximum": 40000,
       "prepaid_years": 1, "surplus_years": 1, "refund_undelivered": true}
      `,
    deliveries: ["2025-06-01,8000,8000"],
    outages: ["2026-01-01,2026-12-31,seller,0"],
    prices: ["2025-01-01,30"],
  }

  expect files.report("--on 2026-01-01").ends_with("""
    If you                              Bill  Prepaid lost  Prepaid left
    take nothing more                   0.00     60,000.00          0.00
    meet the minimum                    0.00     60,000.00          0.00
    take all that can flow              0.00     60,000.00          0.00
    and request all that you may  -60,000.00          0.00          0.00

    """)
}

test "the JSON has the row for requests, even without refund_undelivered" {
  files = Files {
    terms: `
      {"start": "2025-01-01", "minimums": [36500], "daily_maximum": 150,
       "prepaid_years": 1, "surplus_years": 2}
      `,
    deliveries: [
      "2025-01-01,150,150",
      "2025-01-02,100,151",
      "2025-01-03,40,90",
      "2025-01-04,40,40",
      "2025-01-05,100,200",
      "2025-01-06,100,1000",
    ],
    outages: [
      "2025-01-03,2025-01-04,buyer,40",
      "2025-01-06,2025-12-31,seller,50",
      "2025-01-20,2025-12-31,buyer,0",
    ],
    prices: ["2025-01-01,30"],
  }

  output = files.report("--on 2025-01-06 --json")
  expect output.ends_with("""
          \{
            "plan": "full_intake",
            "account": \{
              "gas_bought": "39930.00",
              "top_up": "0.00",
              "shortfall": "515070.00",
              "refund": "0.00",
              "bill": "555000.00",
              "price_paid": "30.0000",
              "recovered": "0.00",
              "lost": "515070.00",
              "left": "0.00"
            }
          },
          \{
            "plan": "full_requests",
            "account": \{
              "gas_bought": "39930.00",
              "top_up": "0.00",
              "shortfall": "494070.00",
              "refund": "0.00",
              "bill": "534000.00",
              "price_paid": "30.0000",
              "recovered": "0.00",
              "lost": "494070.00",
              "left": "0.00"
            }
          }
        ]
      }
    }

    """)
}

test "each plan counts the refund for undelivered gas" {
  files = Files {
    terms: `
      {"start": "2025-01-01", "minimums": [36500, 0], "daily_maximum": 40000,
       "prepaid_years": 1, "surplus_years": 1, "refund_undelivered": true}
      `,
    deliveries: ["2025-06-01,34500,34500", "2026-06-01,1200,500"],
    prices: ["2025-01-01,30"],
  }

  expect files.report("--on 2026-12-22").ends_with("""
    Year    Gas bought  Top-up  Shortfall  Refund          Bill
    1     1,035,000.00    0.00  60,000.00    0.00  1,095,000.00

    Year  Price paid    Prepaid  recovered  refunded  lost       left
    1        30.0000  60,000.00       0.00      0.00  0.00  60,000.00

    If you                                       Bill  Prepaid lost  Prepaid left
    take nothing more                      -21,000.00     24,000.00          0.00
    meet the minimum                       -21,000.00     24,000.00          0.00
    and save the 1,500 expiring this year        0.00          0.00          0.00

    """)
}

test "each plan counts an expiring surplus toward the refund, up to the cap" {
  files = Files {
    terms: `
      {"start": "2025-01-01", "minimums": [10000, 10000, 10000], "daily_maximum": 40000,
       "prepaid_years": 1, "surplus_years": 2, "surplus_cap": 4000, "refund_undelivered": true}
      `,
    deliveries: ["2025-06-01,20000,20000", "2026-06-01,4000,4000", "2027-06-01,7000,0"],
    prices: ["2025-01-01,30"],
  }

  expect files.report("--on 2027-07-01").ends_with("""
    If you                                       Bill  Prepaid lost  Prepaid left
    take nothing more                      -30,000.00     30,000.00          0.00
    meet the minimum                       -30,000.00     30,000.00          0.00
    and save the 2,000 expiring this year        0.00          0.00          0.00

    """)
}

test "saving what later years have no room for has its own row" {
  files = Files {
    terms: `
      {"start": "2025-01-01", "minimums": [10000, 10000, 36500], "daily_maximum": 110,
       "prepaid_years": 2, "surplus_years": 1, "top_up": true}
      `,
    deliveries: ["2025-06-01,110,110"],
    outages: ["2027-03-01,2027-03-10,buyer,0"],
    prices: ["2025-01-01,30", "2026-01-01,32", "2026-10-01,28"],
  }

  expect files.report("--on 2026-01-01") == """
    Position on the morning of 2026-01-01

    Warning: 364 earlier days have no record, so no request or delivery is counted.

    Year              Minimum  Excused  Surplus used  Taken  Shortfall
    1, to 2025-12-31   10,000        0             0    110      9,890

    Year  Prepaid  recovered  expired   left  Surplus  used  expired  left
    1       9,890          0        0  9,890        0     0        0     0

    Year 2 ends on 2026-12-31, with 365 days left.

    Contract minimum          10,000
      less undelivered gas         0
      less announced outages       0
      less carried surplus         0
    Obligation                10,000
    Taken so far                   0
      of which prepaid             0

    Rights held          Quantity    Last day
    Prepaid from year 1     9,890  2027-12-31

    To                                          Still to take                      Each day
    meet the minimum                                   10,000  28 (27 on the last 220 days)
    and save what later years have no room for         17,340  48 (47 on the last 180 days)

    Year  Gas bought  Top-up   Shortfall  Refund        Bill
    1       3,300.00    0.00  296,700.00    0.00  300,000.00

    Year  Price paid     Prepaid  recovered  refunded  lost        left
    1        30.0000  296,700.00       0.00      0.00  0.00  296,700.00

    If you                                            Bill  Prepaid lost  Prepaid left
    take nothing more                           309,918.00          0.00    606,618.00
    meet the minimum                            310,064.00          0.00    296,700.00
    and save what later years have no room for  326,032.00          0.00     76,500.00

    """
}
