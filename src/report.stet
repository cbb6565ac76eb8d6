// Where a contract stands on the morning of one day. This is the library's main answer.
import json { Json }
import time { Date }
import ./contract { Contract, RecordedYear }
import ./excess_deliveries { ExcessDeliveries, tells_of_every_excess }
import ./ledger { Statement }
import ./money { Money }
import ./outlook { Outlook }
import ./spec/account_spec { are_accounts_of, is_row_of }
import ./spec/outlook_spec { OpenYear }
import ./units { Quantity }

pub data Report {
  today: Date,
  closed_years: List<ClosedYear>,
  outlook: Outlook?,  // None once the contract has ended.
  unrecorded_days: Quantity,
  excess_deliveries: ExcessDeliveries? = none,  // None if no delivery is more than could flow.
  money: Money? = none,                         // None if the contract has no prices.
}

pub Report is Json

pub data ClosedYear { number: Int, first_day: Date, last_day: Date, statement: Statement }

// It has that year's number and dates, and the totals of its days.
internal spec fn ClosedYear.is_of(self, index: Int, recorded: RecordedYear) -> Bool {
  @number == index + 1
    and @first_day == recorded.year.first_day
    and @last_day == recorded.year.last_day
    and recorded.adds_up_to(@statement.totals)
}

internal spec fn Report.statements(self) -> [Statement] {
  @closed_years.map(closed => closed.statement)
}

// Deliveries dated `today` or later are left out, so any past day's report can be made again.
pub fn Report.of(contract: Contract, today: Date) -> Report {
  // The years that are closed are those that ended before today, and the next one is open.
  claim result.today == today and result.closed_years.size <= contract.years.size
  claim every y, recorded in contract.years {
    (y < result.closed_years.size) == (recorded.year.last_day < today)
  }

  claim (result.outlook is none) == (result.closed_years.size == contract.years.size)
  claim every y, closed in result.closed_years { closed.is_of(y, contract.years[y]) }

  // Rule 1 of NOTES.md: the seller's failures are excused, and nothing else is.
  claim every y, closed in result.closed_years {
    contract.years[y].blames_fairly(closed.statement.settled)
  }

  // Rules 2 to 5, in the closed years and in the open one.
  claim contract.terms.carry().is_kept_by(result.statements())
  claim if result.outlook is some(outlook) {
    OpenYear.of(contract, result.statements(), today).is_stated_by(outlook)
  }

  // Rules 6 to 8: the daily intakes, what requests would do, and "take at most". The theorems in
  // rules/ show what comes of following that advice.
  claim if result.outlook is some(outlook) {
    OpenYear.of(contract, result.statements(), today).is_advised_by(outlook)
  }

  // Rule 9, and the other rules of a closed year's account.
  claim (result.money is none) == (contract.prices is none)
  claim if result.money is some(money) {
    are_accounts_of(contract, result.statements(), money.closed_years)
  }

  // Rule 11. rules/rows.stet shows what comes of keeping to a row.
  claim if result.money is some(money) {
    money.plans.is_empty() == (result.outlook is none)
      and if result.outlook is some(outlook) {
        every row in money.plans {
          is_row_of(contract, result.statements(), outlook, today, row)
        }
      }
  }

  claim result.unrecorded_days
    == contract.years.sum(recorded => recorded.days_gone(today).count(day => not day.is_recorded))

  // Rule 15.
  claim tells_of_every_excess(contract, today, result.excess_deliveries)

  ledger = contract.replay(today)
  var closed_years = List<ClosedYear>()
  for index, statement in ledger.statements {
    invariant closed_years.size == index
    invariant every y, closed in closed_years {
      closed.statement == ledger.statements[y] and closed.is_of(y, contract.years[y])
    }

    year = contract.years[index].year
    closed_years.push(ClosedYear {
      number: index + 1,
      first_day: year.first_day,
      last_day: year.last_day,
      statement,
    })
  }

  prove closed_years.map(closed => closed.statement) == ledger.statements
  outlook = Outlook.of(contract, ledger, today)
  money = Money.of(contract, ledger, outlook, today)
  Report {
    today,
    closed_years,
    outlook,
    unrecorded_days: unrecorded_days(contract, today),
    excess_deliveries: ExcessDeliveries.of(contract, today),
    money,
  }
}

// These count as days with no request and no delivery, so a gap in the data can make a shortfall.
fn unrecorded_days(contract: Contract, today: Date) -> Quantity {
  contract.years.sum(recorded => {
    recorded.days[..recorded.days_before(today)].count(day => not day.is_recorded)
  })
}
