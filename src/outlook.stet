// The open year: what the buyer owes, which rights it holds, and what it takes to save them.
import time { Date, epoch_day }
import ./balance { Balance }
import ./contract { Contract, RecordedYear }
import ./day { Day, add_up }
import ./forecast { Forecast, surplus_at_risk }
import ./ledger { Ledger, expires_as_carried, holds_newest }
import ./plan { Plan, Target }
import ./settlement { Rights, Totals, settle }
import ./spec/intake { Intake }
import ./spec/ledger_spec { Kind }
import ./spec/outlook_spec { OpenYear }
import ./spec/prepaid_stock { ends_with_its_term, more_loses_no_more }
import ./units { Quantity, excess }

part standing, proofs/outlook

pub data Outlook {
  year: Int,  // Counted from 1.
  last_day: Date,
  days_left: Quantity,  // Including today.
  obligation: Obligation,
  taken: Quantity,
  recovered: Quantity,  // The part of `taken` that has recovered prepaid gas.
  prepaid: List<Right>,  // What's still to recover.
  surplus: List<Right>,  // What was carried in. How much is spent is known only at the year's end.
  expiring_prepaid: Quantity,  // The part of `prepaid` that expires with this year.
  expiring_surplus: ExpiringSurplus?,
  meet_minimum: Target,
  save_expiring: Target,
  save_all: Target,  // Also recovers the prepaid gas that later years won't have room for.
  unsavable_prepaid: Quantity,  // What will expire even if all that can flow is taken from now on.
  // How far the obligation falls if the largest valid request is made on each day that's left, and
  // all that can flow is delivered. Only a report that was saved without it takes the default.
  lowered_by_requests: Quantity = 0,
  // The surplus that later years have no room for, if that's more than expires with this year.
  surplus_without_room: ExpiringSurplus? = none,
}

// The contract's minimum, the three things that lower it, and what remains.
pub data Obligation {
  minimum: Quantity,
  excused: Quantity,
  announced_outages: Quantity,
  surplus: Quantity,
  net: Quantity,
}

// A surplus is saved by taking less gas, not more.
pub data ExpiringSurplus {
  quantity: Quantity,
  usable: Quantity,         // The part that can still lower this year's minimum.
  take_at_most: Quantity?,  // Each unit beyond this wastes a usable one. None if none is usable.
}

pub data Right { from_year: Int, quantity: Quantity, last_day: Date }

// `ledger` is the contract's replay up to `today`. Returns none if that has closed every year.
internal fn Outlook.of(contract: Contract, ledger: Ledger, today: Date) -> Outlook? {
  proved require ledger.carry() == contract.terms.carry()

  claim (result is none) == (ledger.statements.size >= contract.years.size)
  claim if result is some(outlook) {
    OpenYear.of(contract, ledger.statements, today).is_stated_by(outlook)
  }

  claim if result is some(outlook) {
    OpenYear.of(contract, ledger.statements, today).is_advised_by(outlook)
  }

  if ledger.statements.size >= contract.years.size { return none }
  standing = Standing.of(contract, ledger, today)
  recovered = standing.recovered()
  expiring = standing.expiring_prepaid()
  (save_all, unsavable_prepaid) = standing.prepaid_forecast()
  Outlook {
    year: standing.index() + 1,
    last_day: contract.years[standing.index()].year.last_day,
    days_left: standing.days_left.size,
    obligation: standing.obligation(),
    taken: standing.so_far.taken,
    recovered,
    prepaid: standing.prepaid_held(recovered),
    surplus: standing.surplus_held(),
    expiring_prepaid: excess(expiring, recovered),
    expiring_surplus: standing.expiring_surplus(),
    meet_minimum: standing.target(0),
    save_expiring: standing.target(expiring),
    save_all,
    unsavable_prepaid,
    lowered_by_requests: standing.lowered_by_requests(),
    surplus_without_room: standing.surplus_without_room(),
  }
}

// Each goal includes the ones before it, and is listed only if there's something more to save.
internal fn Outlook.goals(self) -> List<(Plan, Target)> {
  var goals: List<(Plan, Target)> = [(:meet_minimum, @meet_minimum)]
  if @expiring_prepaid > 0 { goals.push((:save_expiring, @save_expiring)) }
  if @save_all.quantity > @save_expiring.quantity { goals.push((:save_all, @save_all)) }
  goals
}

// A target that `goals` leaves out asks for no more than one that it lists.
internal fn Outlook.has_goal_out_of_reach(self) -> Bool {
  [@meet_minimum, @save_expiring, @save_all].any(target => target.pace is :out_of_reach_by(_))
}

fn Obligation.of(so_far: Totals, expected: Totals, rights: Rights) -> Obligation {
  require expected.minimum == so_far.minimum and expected.undelivered >= so_far.undelivered

  claim result.minimum == result.excused + result.announced_outages + result.surplus + result.net

  net = expected.lowest_minimum(rights)
  Obligation {
    minimum: so_far.minimum,
    excused: so_far.minimum - so_far.net_minimum(),
    announced_outages: so_far.net_minimum() - expected.net_minimum(),
    surplus: expected.net_minimum() - net,
    net,
  }
}

fn ExpiringSurplus.of(expected: Totals, rights: Rights, quantity: Quantity) -> ExpiringSurplus? {
  claim (result is none) == (quantity == 0)

  // The year's settlement agrees: the usable part is all spent up to that intake, and not beyond.
  claim if result is some(expiring) and expiring.take_at_most is some(most) {
    every more: Quantity {
      if expected.taken + more <= Int.max_value() {
        settled = settle(Totals { ..expected, taken: expected.taken + more }, rights)
        (settled.surplus_used >= expiring.usable) == (more <= most)
      }
    }
  }

  if quantity == 0 { return none }
  usable = min(quantity, settle(expected, rights).surplus_used)
  if usable == 0 {
    return ExpiringSurplus { quantity, usable, take_at_most: none }
  }

  take_at_most = expected.net_minimum() - usable + rights.prepaid - expected.taken
  ExpiringSurplus { quantity, usable, take_at_most }
}

fn list_rights(contract: Contract, balance: Balance, used: Quantity) -> List<Right> {
  claim result.sum(right => right.quantity) == balance.left.sum() - used
  claim every i in 1..result.size { result[i - 1].from_year < result[i].from_year }
  claim every right in result { is_listed_from(contract, balance, used, right) }

  var rights = List<Right>()
  left = balance.left_after(used)
  for index, quantity in left {
    invariant rights.sum(right => right.quantity) == left[..index].sum()
    invariant every right in rights {
      right.from_year <= index and is_listed_from(contract, balance, used, right)
    }

    if quantity == 0 { continue }
    prove left[index..].sum() == quantity + left[index + 1..].sum()
    last_day = contract.years[balance.last_year(index)].year.last_day
    rights.push(Right { from_year: index + 1, quantity, last_day })
  }

  rights
}

spec fn is_listed_from(contract: Contract, balance: Balance, used: Int, right: Right) -> Bool {
  last_year = min(right.from_year + balance.lifetime, balance.contract_years)
  1 <= right.from_year <= balance.left.size < last_year
    and 0
      < right.quantity
      == min(
        balance.left[right.from_year - 1],
        balance.left.sum() - used - balance.left[right.from_year..].sum(),
      )
    and epoch_day(right.last_day) + 1 == contract.terms.anniversary(last_year)
}
