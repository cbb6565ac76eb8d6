// What the command says of goals that are out of reach, and of a surplus that would go to waste.
import server/scenarios
import ../main { Files }

with scenarios

test "gas that can't be saved is reported" {
  files = Files {
    terms: `
      {"start": "2025-01-01", "minimums": [1000, 1000, 1000], "daily_maximum": 2000,
       "prepaid_years": 2, "surplus_years": 1}
      `,
    deliveries: ["2025-03-01,700,600", "2026-03-01,1100,1100"],
    outages: ["2026-03-02,2027-12-31,buyer,0"],
  }

  expect files.report().ends_with("""
    and save what later years have no room for            200  out of reach by 200

    Even at full intake, 200 of the prepaid gas will expire.

    """)
}

test "a goal that's out of reach is followed by what requests would do" {
  files = Files {
    terms: `
      {"start": "2025-01-01", "minimums": [36500, 36500], "daily_maximum": 150,
       "prepaid_years": 1, "surplus_years": 2}
      `,
    deliveries: ["2025-12-21,0,35145"],
    outages: ["2025-12-22,2025-12-31,seller,0"],
  }

  expect files.report() == """
    Position on the morning of 2025-12-22

    Warning: 354 earlier days have no record, so no request or delivery is counted.

    Warning: 1 day has a delivery above the daily maximum or an outage's capacity, by up to 34,995 on 2025-12-21.

    Year 1 ends on 2025-12-31, with 10 days left.

    Contract minimum          36,500
      less undelivered gas         0
      less announced outages   1,000
      less carried surplus         0
    Obligation                35,500
    Taken so far              35,145
      of which prepaid             0

    To                Still to take             Each day
    meet the minimum            355  out of reach by 355

    Requesting all that you may during the seller's outages lowers the obligation by 500.

    """
}

test "the buyer's own outage limits what requests can do" {
  files = Files {
    terms: `
      {"start": "2025-01-01", "minimums": [36500, 36500], "daily_maximum": 150,
       "prepaid_years": 1, "surplus_years": 2}
      `,
    deliveries: ["2025-12-21,0,35145"],
    outages: ["2025-12-22,2025-12-31,seller,0", "2025-12-27,2025-12-31,buyer,120"],
  }

  expect files.report().ends_with("""
    meet the minimum            355  out of reach by 355

    Requesting all that you may during the seller's outages lowers the obligation by 350.

    """)
}

test "requests aren't suggested while every goal is in reach" {
  files = Files {
    terms: `
      {"start": "2025-01-01", "minimums": [36500, 36500], "daily_maximum": 150,
       "prepaid_years": 1, "surplus_years": 2}
      `,
    deliveries: ["2025-12-11,0,34145"],
    outages: ["2025-12-22,2025-12-31,seller,0"],
  }

  expect files.report()
    .ends_with("meet the minimum          1,355  136 (135 on the last 15 days)\n")
}

test "requests lower the obligation no further than to 0" {
  files = Files {
    terms: `
      {"start": "2025-01-01", "minimums": [36500, 365], "daily_maximum": 150,
       "prepaid_years": 1, "surplus_years": 2}
      `,
    deliveries: ["2025-12-31,0,34500", "2026-12-21,0,1000"],
    outages: ["2026-12-22,2026-12-31,seller,0"],
  }

  output = files.report()
  expect output.contains("Obligation                  355\n")
  expect output.ends_with("""
    meet the minimum                                   0                      0
    and save the 1,365 expiring this year          1,355  out of reach by 1,355

    Requesting all that you may during the seller's outages lowers the obligation by 355.

    Even at full intake, 1,355 of the prepaid gas will expire.

    """)
}

test "an expiring surplus is reported" {
  files = Files {
    terms: `
      {"start": "2025-01-01", "minimums": [1000, 1000, 1000], "daily_maximum": 2000,
       "prepaid_years": 1, "surplus_years": 1}
      `,
    deliveries: ["2025-03-01,1400,1400", "2026-03-01,700,700", "2026-03-02,300,300"],
  }

  expect files.report("--on 2026-03-02")
    .ends_with("A surplus of 400 expires this year. To use 300 of it, take at most 0 more.\n")
  expect files.report()
    .ends_with("A surplus of 400 expires this year, and none of it can be used.\n")
}

test "a capped surplus is warned of while it can still be used" {
  files = Files {
    terms: `
      {"start": "2025-01-01", "minimums": [36500, 36500, 36500], "daily_maximum": 150,
       "prepaid_years": 1, "surplus_years": 2, "surplus_cap": 1825}
      `,
    deliveries: ["2025-12-31,0,40150"],
  }

  expect files.report().ends_with("""
    Rights held          Quantity    Last day
    Surplus from year 1     3,650  2027-12-31

    To                Still to take  Each day
    meet the minimum         34,675        95

    Later years have no room for 1,825 of the surplus. To use 1,825 of that, take at most 34,675 more.

    """)
}

test "a later year's outage leaves less room for a surplus" {
  files = Files {
    terms: `
      {"start": "2025-01-01", "minimums": [36500, 36500, 36500], "daily_maximum": 150,
       "prepaid_years": 1, "surplus_years": 2}
      `,
    deliveries: ["2025-12-31,0,40150", "2026-12-21,0,35000"],
    outages: ["2027-01-11,2027-12-31,seller,0"],
  }

  expect files.report().ends_with("""
    meet the minimum              0         0

    Later years have no room for 2,650 of the surplus. To use 1,500 of that, take at most 0 more.

    """)
}

test "a surplus that this year has no room for either is reported as lost" {
  files = Files {
    terms: `
      {"start": "2025-01-01", "minimums": [36500, 36500, 36500], "daily_maximum": 150,
       "prepaid_years": 1, "surplus_years": 2, "surplus_cap": 1825}
      `,
    deliveries: ["2025-12-31,0,40150", "2026-12-21,0,36500"],
  }

  expect files.report().ends_with("""
    meet the minimum              0         0

    Later years have no room for 1,825 of the surplus, and none of that can be used.

    """)
}

test "the JSON's outlook ends with both losses" {
  files = Files {
    terms: `
      {"start": "2025-01-01", "minimums": [36500, 36500, 36500, 36500], "daily_maximum": 150,
       "prepaid_years": 1, "surplus_years": 2, "surplus_cap": 2000}
      `,
    deliveries: ["2025-12-31,0,37000", "2026-12-31,0,39500", "2027-12-11,0,32500"],
    outages: ["2027-12-22,2027-12-31,seller,0"],
  }

  output = files.report("--json")
  expect output.contains("""
        "expiring_surplus": \{
          "quantity": 500,
          "usable": 500,
          "take_at_most": 2500
        },
    """)
  expect output.ends_with("""
        "unsavable_prepaid": 0,
        "lowered_by_requests": 500,
        "surplus_without_room": \{
          "quantity": 1500,
          "usable": 1500,
          "take_at_most": 1500
        }
      },
      "unrecorded_days": 1072,
      "excess_deliveries": \{
        "days": 3,
        "largest": 39350,
        "date": "2026-12-31"
      }
    }

    """)
}

test "a pace may slow down on just the last day" {
  files = Files {
    terms: `
      {"start": "2025-01-01", "minimums": [1000], "daily_maximum": 2000,
       "prepaid_years": 2, "surplus_years": 1}
      `,
    deliveries: ["2025-12-28,701,701"],
  }

  expect files.report() == """
    Position on the morning of 2025-12-29

    Warning: 361 earlier days have no record, so no request or delivery is counted.

    Year 1 ends on 2025-12-31, with 3 days left.

    Contract minimum          1,000
      less undelivered gas        0
      less announced outages      0
      less carried surplus        0
    Obligation                1,000
    Taken so far                701
      of which prepaid            0

    To                Still to take                  Each day
    meet the minimum            299  100 (99 on the last day)

    """
}
