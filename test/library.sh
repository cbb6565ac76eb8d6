#!/bin/sh
# Adds the library to another project, as its users do, and makes each call that README.md names.
set -eu

library=$(cd "$(dirname "$0")/.." && pwd)
stet new user tool empty
cd user
stet add "$library" trader/gas_ahead

cat > src/main.stet <<'END'
import time { Date }
import trader/gas_ahead {
  Contract, Delivery, ExcessDeliveries, InvalidRecord, Outage, PriceChange, Report, Terms,
}

fn main() {
  start = Date { year: 2025, month: 1, day: 1 }
  var contract = Contract.new(
    Terms { start, minimums: [36_500], daily_maximum: 150, prepaid_years: 1, surplus_years: 1 }
  )

  contract.add_outage(Outage { first_day: start, last_day: start, party: :seller, capacity: 60 })
  delivery = Delivery { date: start, requested: 60, delivered: 60 }
  contract.record(delivery)
  contract.record(delivery) catch InvalidRecord(reason) { Console.print("{reason}") }

  outlook = Report.of(contract, contract.next_day()).outlook else return
  Console.print("{outlook.obligation.excused} {outlook.meet_minimum.pace}")
  Console.print("{outlook.lowered_by_requests} {outlook.surplus_without_room is none}")

  var overrun = copy contract
  overrun.record(Delivery { date: contract.next_day(), requested: 100, delivered: 170 })
  excess: ExcessDeliveries = Report.of(overrun, overrun.next_day()).excess_deliveries else return
  Console.print("{excess.days} {excess.largest} {excess.date}")

  contract.set_prices([PriceChange { first_day: start, price: 2.5 }])
  money = Report.of(contract, contract.next_day()).money else return
  for row in money.plans {
    Console.print("{row.plan} {row.account.price_paid} {row.account.bill} {row.account.lost}")
  }
}
END

stet run src/main.stet > out
diff - out <<'END'
2025-01-01 is already recorded
40 daily(100)
0 true
1 20 2025-01-02
nothing_more 2.5000 91150.00 91000.00
meet_minimum 2.5000 91150.00 0.00
END
