// Where a contract stands on the morning of one day. This is the library's main answer.
import json { Json }
import time { Date }
import ./contract { Contract }
import ./ledger { Statement }
import ./outlook { Outlook }
import ./units { Quantity }

pub data Report {
  today: Date,
  closed_years: List<ClosedYear>,
  outlook: Outlook?,  // None once the contract has ended.
  unrecorded_days: Quantity,
}

pub Report is Json

pub data ClosedYear { number: Int, first_day: Date, last_day: Date, statement: Statement }

// Deliveries dated `today` or later are left out, so any past day's report can be made again.
pub fn Report.of(contract: Contract, today: Date) -> Report {
  ledger = contract.replay(today)
  var closed_years = List<ClosedYear>()
  for index, statement in ledger.statements {
    year = contract.years[index].year
    closed_years.push(ClosedYear {
      number: index + 1,
      first_day: year.first_day,
      last_day: year.last_day,
      statement,
    })
  }

  outlook = Outlook.of(contract, ledger, today)
  Report { today, closed_years, outlook, unrecorded_days: unrecorded_days(contract, today) }
}

// These count as days with no request and no delivery, so a gap in the data can make a shortfall.
fn unrecorded_days(contract: Contract, today: Date) -> Quantity {
  contract.years.sum(recorded => {
    recorded.days[..recorded.days_before(today)].count(day => not day.is_recorded)
  })
}
