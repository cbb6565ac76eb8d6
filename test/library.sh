#!/bin/sh
# Adds the library to another project, as its users do, and makes each call that README.md names.
set -eu

library=$(cd "$(dirname "$0")/.." && pwd)
stet new user tool empty
cd user
stet add "$library" trader/gas_ahead

cat > src/main.stet <<'END'
import time { Date }
import trader/gas_ahead { Contract, Delivery, InvalidRecord, Outage, Report, Terms }

fn main() {
  start = Date { year: 2025, month: 1, day: 1 }
  var contract = Contract.new(
    Terms { start, minimums: [36_500], daily_maximum: 150, prepaid_years: 1, surplus_years: 1 }
  )

  contract.add_outage(Outage { first_day: start, last_day: start, party: :seller, capacity: 60 })
  delivery = Delivery { date: start, requested: 60, delivered: 60 }
  contract.record(delivery)
  contract.record(delivery) catch InvalidRecord(reason) { Console.print("{reason}") }

  outlook = Report.of(contract, contract.next_day()).outlook else return
  Console.print("{outlook.obligation.excused} {outlook.meet_minimum.pace}")
  Console.print("{outlook.lowered_by_requests} {outlook.surplus_without_room is none}")
}
END

stet run src/main.stet > out
printf '2025-01-01 is already recorded\n40 daily(100)\n0 true\n' | diff - out
