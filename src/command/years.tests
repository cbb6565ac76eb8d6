// What the command shows of the closed years and the open one.
import json
import server/scenarios
import ../main { Files }
import ../report { Report }

with scenarios

test "closed years are shown with both balances" {
  files = Files {
    terms: `
      {"start": "2025-01-01", "minimums": [1000, 1000, 1000], "daily_maximum": 2000,
       "prepaid_years": 1, "surplus_years": 1}
      `,
    deliveries: ["2025-03-01,700,600", "2026-03-01,1100,1100"],
  }

  expect files.report("--on 2028-01-01") == """
    Position on the morning of 2028-01-01

    Warning: 1,093 earlier days have no record, so no request or delivery is counted.

    Year              Minimum  Excused  Surplus used  Taken  Shortfall
    1, to 2025-12-31    1,000      100             0    600        300
    2, to 2026-12-31    1,000        0             0  1,100          0
    3, to 2027-12-31    1,000        0             0      0      1,000

    Year  Prepaid  recovered  expired  left  Surplus  used  expired  left
    1         300          0        0   300        0     0        0     0
    2           0        100      200     0        0     0        0     0
    3       1,000          0    1,000     0        0     0        0     0

    The contract has ended, and no rights are left.

    """
}

test "the open year is shown from the day after the latest delivery" {
  files = Files {
    terms: `
      {"start": "2025-01-01", "minimums": [1000, 1000, 1000], "daily_maximum": 2000,
       "prepaid_years": 1, "surplus_years": 1}
      `,
    deliveries: ["2025-03-01,700,600", "2026-03-01,1100,1100"],
  }

  output = files.report()
  expect output.starts_with("Position on the morning of 2026-03-02\n")
  expect output.ends_with("""
    Year 2 ends on 2026-12-31, with 305 days left.

    Contract minimum          1,000
      less undelivered gas        0
      less announced outages      0
      less carried surplus        0
    Obligation                1,000
    Taken so far              1,100
      of which prepaid          100

    Rights held          Quantity    Last day
    Prepaid from year 1       200  2026-12-31

    To                                   Still to take                    Each day
    meet the minimum                                 0                           0
    and save the 200 expiring this year            200  1 (0 on the last 105 days)

    """)
}

test "--json prints the same report for programs" {
  files = Files {
    terms: `
      {"start": "2025-01-01", "minimums": [1000, 1000, 1000], "daily_maximum": 2000,
       "prepaid_years": 1, "surplus_years": 1}
      `,
    deliveries: ["2025-03-01,700,600", "2026-03-01,1100,1100"],
  }

  output = json.parse(files.report("--json"))
  first = output.at("closed_years").item(0)
  expect first.at("statement").at("settled").at("shortfall").int() == 300
  expect output.at("outlook").at("prepaid").item(0).at("last_day").text() == "2026-12-31"
  expect output.at("outlook").at("save_expiring").at("pace").at("daily").int() == 1
  expect output.at("outlook").at("save_expiring").at("slower_days").int() == 105
  expect output.at("outlook").at("lowered_by_requests").int() == 0
  expect not files.report("--json").contains("surplus_without_room")
}

test "a report that was saved without lowered_by_requests still opens" {
  files = Files {
    terms: `
      {"start": "2025-01-01", "minimums": [1000, 1000, 1000], "daily_maximum": 2000,
       "prepaid_years": 1, "surplus_years": 1}
      `,
    deliveries: ["2025-03-01,700,600", "2026-03-01,1100,1100"],
  }

  output = files.report("--json")
  older = output.replace(",\n    \"lowered_by_requests\": 0", "")
  expect older != output and json.decode<Report>(older) == json.decode<Report>(output)
}

test "a contract from February 29 has its anniversary on the 28th in other years" {
  files = Files {
    terms: `
      {"start": "2024-02-29", "minimums": [1000, 1000, 1000, 1000, 1000], "daily_maximum": 2000,
       "prepaid_years": 1, "surplus_years": 1}
      `,
    deliveries: [
      "2025-02-27,1000,1000",
      "2025-02-28,1000,1000",
      "2026-06-01,700,700",
      "2028-02-27,1100,1100",
    ],
  }

  expect files.report() == """
    Position on the morning of 2028-02-28

    Warning: 1,456 earlier days have no record, so no request or delivery is counted.

    Year              Minimum  Excused  Surplus used  Taken  Shortfall
    1, to 2025-02-27    1,000        0             0  1,000          0
    2, to 2026-02-27    1,000        0             0  1,000          0
    3, to 2027-02-27    1,000        0             0    700        300

    Year  Prepaid  recovered  expired  left  Surplus  used  expired  left
    1           0          0        0     0        0     0        0     0
    2           0          0        0     0        0     0        0     0
    3         300          0        0   300        0     0        0     0

    Year 4 ends on 2028-02-28, with 1 day left.

    Contract minimum          1,000
      less undelivered gas        0
      less announced outages      0
      less carried surplus        0
    Obligation                1,000
    Taken so far              1,100
      of which prepaid          100

    Rights held          Quantity    Last day
    Prepaid from year 3       200  2028-02-28

    To                                   Still to take  Each day
    meet the minimum                                 0         0
    and save the 200 expiring this year            200       200

    """
}

test "a report from before the start has the first day's figures" {
  files = Files {
    terms: `
      {"start": "2025-01-01", "minimums": [36864, 36500], "daily_maximum": 150,
       "prepaid_years": 2, "surplus_years": 1}
      `,
    deliveries: [],
    outages: ["2024-12-01,2025-01-10,seller,40"],
    prices: ["2024-01-01,30", "2025-07-01,42.5"],
  }

  expect files.report("--on 2024-06-01") == """
    Position on the morning of 2024-06-01

    Year 1 ends on 2025-12-31, with 365 days left.

    Contract minimum          36,864
      less undelivered gas         0
      less announced outages     609
      less carried surplus         0
    Obligation                36,255
    Taken so far                   0
      of which prepaid             0

    To                Still to take  Each day
    meet the minimum         36,255       101

    If you                     Bill  Prepaid lost  Prepaid left
    take nothing more  1,316,107.26          0.00  1,316,107.26
    meet the minimum   1,319,950.00          0.00          0.00

    """
}
