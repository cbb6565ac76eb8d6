// Calls the library directly: a short first year, and the pace that wins its gas back.
import gas_ahead { Contract, Delivery, Report, Terms }
import time { Date }

fn main() {
  start = Date { year: 2025, month: 1, day: 1 }
  var contract = Contract.new(Terms {
    start,
    minimums: [36_500, 36_500],
    daily_maximum: 150,
    prepaid_years: 1,
    surplus_years: 1,
  })

  for date in start.through(Date { year: 2025, month: 12, day: 31 }) {
    contract.record(Delivery { date, requested: 90, delivered: 90 })
  }

  outlook = Report.of(contract, contract.next_day()).outlook else return
  target = outlook.save_expiring
  match target.pace {
    :daily(rate) => Console.print("Take {rate} a day to save {outlook.expiring_prepaid}.")
    :out_of_reach_by(missing) => Console.print("The days that are left can't carry {missing}.")
  }

  if target.slower_days > 0 {
    Console.print("Take one less on the last {target.slower_days} days.")
  }
}
