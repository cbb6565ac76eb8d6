// The part of a report that needs prices.
import ./account { Account }
import ./contract { Contract }
import ./ledger { Ledger }
import ./lots { Lot }

pub data Money { closed_years: List<Account> }

// `ledger` is the contract's replay. Returns none if the contract has no prices.
internal fn Money.of(contract: Contract, ledger: Ledger) -> Money? {
  prices = try contract.prices
  var closed_years = List<Account>(), shortfalls = List<Lot>()
  for y, statement in ledger.statements {
    account = Account.of(contract.terms, shortfalls, contract.years[y].days, prices[y], statement)
    shortfalls.push(Lot { quantity: statement.settled.shortfall, price: account.price_paid.price })
    closed_years.push(account)
  }

  Money { closed_years }
}
