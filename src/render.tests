// The reports here are made up, so that no two figures are alike and none can stand in for another.
import ./amount { PricePaid }
import ./excess_deliveries { ExcessDeliveries }
import ./helpers { date }
import ./ledger { Statement }
import ./outlook { Obligation }
import ./settlement { Rights, Settlement, Totals }

fn closed_year() -> ClosedYear {
  ClosedYear {
    number: 7,
    first_day: date("2025-04-01"),
    last_day: date("2026-03-31"),
    statement: Statement {
      totals: Totals { minimum: 1001, undelivered: 1002, taken: 1003 },
      rights: Rights { prepaid: 1004, surplus: 1005 },
      settled: Settlement {
        excused: 1006,
        surplus_used: 1007,
        shortfall: 1008,
        toward_minimum: 1009,
        recovered: 1010,
        surplus_earned: 1011,
      },
      prepaid_expired: 1012,
      surplus_expired: 1013,
      prepaid_left: 1014,
      surplus_left: 1015,
    },
  }
}

fn open_year() -> Outlook {
  Outlook {
    year: 8,
    last_day: date("2027-03-31"),
    days_left: 83,
    obligation: Obligation {
      minimum: 2001,
      excused: 2002,
      announced_outages: 2003,
      surplus: 2004,
      net: 2005,
    },
    taken: 2006,
    recovered: 2007,
    prepaid: [
      Right { from_year: 4, quantity: 2008, last_day: date("2028-03-31") },
      Right { from_year: 5, quantity: 2009, last_day: date("2029-03-31") },
    ],
    surplus: [Right { from_year: 6, quantity: 2010, last_day: date("2030-03-31") }],
    expiring_prepaid: 2011,
    expiring_surplus: ExpiringSurplus { quantity: 2012, usable: 2013, take_at_most: 2014 },
    meet_minimum: Target { quantity: 2015, pace: :daily(2016) },
    save_expiring: Target { quantity: 2017, pace: :daily(2018) },
    save_all: Target { quantity: 2019, pace: :out_of_reach_by(2020) },
    unsavable_prepaid: 2021,
    lowered_by_requests: 2022,
    surplus_without_room: ExpiringSurplus { quantity: 2023, usable: 2024, take_at_most: 2025 },
  }
}

fn render_open(take outlook: Outlook, unrecorded_days: Size = 0) -> Text {
  render(Report { today: date("2027-01-08"), closed_years: [], outlook, unrecorded_days })
}

test "each figure is printed under its own label" {
  report = Report {
    today: date("2027-01-08"),
    closed_years: [closed_year()],
    outlook: open_year(),
    unrecorded_days: 12,
    excess_deliveries: ExcessDeliveries { days: 3001, largest: 3002, date: date("2026-12-01") },
  }

  expect render(report) == """
    Position on the morning of 2027-01-08

    Warning: 12 earlier days have no record, so no request or delivery is counted.

    Warning: 3,001 days have a delivery above the daily maximum or an outage's capacity, by up to 3,002 on 2026-12-01.

    Year              Minimum  Excused  Surplus used  Taken  Shortfall
    7, to 2026-03-31    1,001    1,006         1,007  1,003      1,008

    Year  Prepaid  recovered  expired   left  Surplus   used  expired   left
    7       1,008      1,010    1,012  1,014    1,011  1,007    1,013  1,015

    Year 8 ends on 2027-03-31, with 83 days left.

    Contract minimum          2,001
      less undelivered gas    2,002
      less announced outages  2,003
      less carried surplus    2,004
    Obligation                2,005
    Taken so far              2,006
      of which prepaid        2,007

    Rights held          Quantity    Last day
    Prepaid from year 4     2,008  2028-03-31
    Prepaid from year 5     2,009  2029-03-31
    Surplus from year 6     2,010  2030-03-31

    To                                          Still to take               Each day
    meet the minimum                                    2,015                  2,016
    and save the 2,011 expiring this year               2,017                  2,018
    and save what later years have no room for          2,019  out of reach by 2,020

    Requesting all that you may during the seller's outages lowers the obligation by 2,022.

    Even at full intake, 2,021 of the prepaid gas will expire.

    A surplus of 2,012 expires this year. To use 2,013 of it, take at most 2,014 more.

    Later years have no room for 2,023 of the surplus. To use 2,024 of that, take at most 2,025 more.

    """
}

test "each warning is printed for a single unit or day, and not for none" {
  missing_days = each(0, 1)
  expiring = each(0, 1)
  no_room_for = each(0, 1)
  unsavable = each(0, 1)
  lowered = each(0, 1)
  var outlook = Outlook { ..open_year(), expiring_prepaid: expiring, unsavable_prepaid: unsavable }
  outlook.lowered_by_requests = lowered
  outlook.save_all.quantity = outlook.save_expiring.quantity + no_room_for

  text = render_open(outlook, missing_days)
  expect text.count("no record") == missing_days
  expect text.count("expiring this year") == expiring
  expect text.count("what later years have no room for") == no_room_for
  expect text.count("Even at full intake") == unsavable
  expect text.count("Requesting") == lowered
}

test "a pace that's rounded up says when to slow down" {
  target = Target { quantity: 2015, pace: :daily(2017), slower_days: 22 }
  expect target_row("goal", target) == ["goal", "2,015", "2,017 (2,016 on the last 22 days)"]
  expect target_row("goal", Target { ..target, slower_days: 1 })[2]
    == "2,017 (2,016 on the last day)"
}

test "rights are listed if either kind is held" {
  expect render_open(Outlook { ..open_year(), prepaid: [] }).contains("Surplus from year 6")
  expect render_open(Outlook { ..open_year(), surplus: [] }).contains("Prepaid from year 4")
  expect not render_open(Outlook { ..open_year(), prepaid: [], surplus: [] }).contains("Rights")
}

// Its amounts are a cent apart, from just above `cents`.
fn account_from(cents: Amount) -> Account {
  Account {
    gas_bought: cents + 1,
    top_up: cents + 2,
    shortfall: cents + 3,
    refund: cents + 4,
    bill: -(cents + 5),
    price_paid: PricePaid { price: 1234.5 },
    recovered: cents + 6,
    lost: cents + 7,
    left: cents + 8,
  }
}

test "each amount is printed under its own label" {
  plans = Plan.all.map(plan => PricedPlan { plan, account: account_from(Amount(Int(plan) * 100)) })
  money = Money { closed_years: [account_from(3000_00), account_from(400_00)], plans }
  expect money_sections(money, open_year()).join("\n") == """
    Year  Gas bought    Top-up  Shortfall    Refund       Bill
    1       3,000.01  3,000.02   3,000.03  3,000.04  -3,000.05
    2         400.01    400.02     400.03    400.04    -400.05

    Year  Price paid   Prepaid  recovered  refunded      lost      left
    1     1,234.5000  3,000.03   3,000.06  3,000.04  3,000.07  3,000.08
    2     1,234.5000    400.03     400.06    400.04    400.07    400.08

    If you                                       Bill  Prepaid lost  Prepaid left
    take nothing more                           -0.05          0.07          0.08
    meet the minimum                            -1.05          1.07          1.08
    and save the 2,011 expiring this year       -2.05          2.07          2.08
    and save what later years have no room for  -3.05          3.07          3.08
    take all that can flow                      -4.05          4.07          4.08
    and request all that you may                -5.05          5.07          5.08

    """
}

test "a table of amounts is left out if there's no such year" {
  plans: List<PricedPlan> = [PricedPlan { plan: :nothing_more, account: account_from(0) }]
  expect money_sections(Money { closed_years: [], plans }, open_year()).size == 1
  expect money_sections(Money { closed_years: [account_from(0)], plans: [] }, none).size == 2
}
