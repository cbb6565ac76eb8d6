// What an outlook has to say, told from the contract and the closed years' statements. Only claims
// use this module, and it calls none of the code that they judge.
import time { Date, epoch_day }
import ../contract { Contract }
import ../day { Day }
import ../ledger { Statement }
import ../outlook { ExpiringSurplus, Obligation, Outlook, Right }
import ../plan { Target }
import ../settlement { Rights, Totals }
import ../terms { Terms }
import ./intake { Intake }
import ./ledger_spec { Kind }
import ./prepaid_stock { PrepaidStock }
import ./surplus_stock { SurplusStock }

pub spec data OpenYear {
  terms: Terms,
  closed: List<Statement>,
  minimum: Int,
  days_gone: List<Day>,
  days_left: List<Day>,
  later: List<Intake>,  // Each later year at its best.
}

// The year after the `closed` ones, on the morning of `today`.
pub spec fn OpenYear.of(contract: Contract, closed: [Statement], today: Date) -> OpenYear {
  require closed.size < contract.years.size

  open = contract.years[closed.size]
  days_gone = open.days_gone(today)
  OpenYear {
    terms: contract.terms,
    closed,
    minimum: open.year.minimum,
    days_gone,
    days_left: open.days[days_gone.size..],
    later: contract.years[closed.size + 1..].map(recorded => Intake.at_best(recorded)),
  }
}

pub spec fn OpenYear.taken(self) -> Int { @days_gone.sum(day => day.delivered) }

// What the seller has failed to deliver so far.
pub spec fn OpenYear.failed(self) -> Int { @days_gone.sum(day => day.seller_failure()) }

// The same, and the shares that its outages will block in the days that are left.
pub spec fn OpenYear.will_fail(self) -> Int {
  @failed() + @days_left.sum(day => max(day.share - day.seller_limit, 0))
}

pub spec fn OpenYear.usable_surplus(self) -> Int {
  carried = Kind.surplus.held(@closed)
  min(carried, @terms.surplus_cap else carried)
}

// What has to be taken in the whole year, if the seller fails to deliver this much.
pub spec fn OpenYear.owed(self, failed: Int) -> Int {
  max(@minimum - failed - @usable_surplus(), 0)
}

pub spec fn OpenYear.expiring(self, kind: Kind) -> Int { @terms.carry().expiring(kind, @closed) }

// Whether these are its totals so far, those that its announced outages lead to, and its rights.
pub spec fn OpenYear.is_totaled_by(self, so_far: Totals, expected: Totals, rights: Rights) -> Bool {
  so_far.minimum == expected.minimum == @minimum
    and so_far.taken == expected.taken == @taken()
    and so_far.undelivered == @failed()
    and expected.undelivered == @will_fail()
    and rights.prepaid == Kind.prepaid.held(@closed)
    and rights.surplus == @usable_surplus()
}

pub spec fn OpenYear.is_dated_by(self, outlook: Outlook) -> Bool {
  outlook.year == @closed.size + 1
    and epoch_day(outlook.last_day) + 1 == @terms.anniversary(outlook.year)
    and outlook.days_left == @days_left.size
}

pub spec fn OpenYear.has_obligation(self, obligation: Obligation) -> Bool {
  lowered_by = obligation.excused + obligation.announced_outages
  obligation.minimum == @minimum
    and obligation.excused == min(@failed(), @minimum)
    and lowered_by == min(@will_fail(), @minimum)
    and obligation.net == @owed(@will_fail())
    and obligation.minimum == lowered_by + obligation.surplus + obligation.net
}

// Only gas above the minimum has recovered anything, and outages still to come don't lower that.
pub spec fn OpenYear.has_recovery(self, outlook: Outlook) -> Bool {
  outlook.taken == @taken()
    and outlook.recovered == min(max(@taken() - @owed(@failed()), 0), Kind.prepaid.held(@closed))
    and outlook.expiring_prepaid == max(@expiring(:prepaid) - outlook.recovered, 0)
}

// The list has all that's held, less the oldest `used` units, by year and in order.
pub spec fn OpenYear.has_rights(self, kind: Kind, used: Int, rights: [Right]) -> Bool {
  rights.sum(right => right.quantity) == kind.held(@closed) - used
    and (every i in 1..rights.size { rights[i - 1].from_year < rights[i].from_year })
    and every right in rights { @has_right(kind, used, right) }
}

pub spec fn OpenYear.has_right(self, kind: Kind, used: Int, right: Right) -> Bool {
  newer = kind.earned_since(@closed, right.from_year)
  last_year = min(right.from_year + @terms.carry().lifetime(kind), @terms.minimums.size)
  1 <= right.from_year <= @closed.size < last_year
    and 0
      < right.quantity
      == min(kind.held(@closed) - used - newer, kind.earned(@closed[right.from_year - 1]))
    and epoch_day(right.last_day) + 1 == @terms.anniversary(last_year)
}

// Whether the outlook is right about where the year stands.
pub spec fn OpenYear.is_stated_by(self, outlook: Outlook) -> Bool {
  @is_dated_by(outlook)
    and @has_obligation(outlook.obligation)
    and @has_recovery(outlook)
    and @has_rights(:prepaid, outlook.recovered, outlook.prepaid)
    and @has_rights(:surplus, 0, outlook.surplus)
}

// The target is the rest of what's owed, and then `prepaid` units more.
pub spec fn OpenYear.has_target(self, prepaid: Int, target: Target) -> Bool {
  target.quantity == max(@owed(@will_fail()) + prepaid - @taken(), 0)
    and target.is_paced_over(@days_left)
}

// The advice on using `quantity` units of the surplus. Once all prepaid gas is recovered, each unit
// that's taken displaces one of them.
pub spec fn OpenYear.has_expiring_surplus(self, quantity: Int, expiring: ExpiringSurplus?) -> Bool {
  surplus = expiring else return quantity == 0
  net_minimum = max(@minimum - @will_fail(), 0)
  room = net_minimum - max(@taken() - Kind.prepaid.held(@closed), 0)
  surplus.quantity == quantity > 0
    and surplus.usable == max(min(min(surplus.quantity, @usable_surplus()), room), 0)
    and match surplus.take_at_most {
      some(most) => surplus.usable > 0
        and @taken() + most == net_minimum - surplus.usable + Kind.prepaid.held(@closed)
      none => surplus.usable == 0
    }
}

pub spec fn OpenYear.prepaid_stock(self) -> PrepaidStock {
  PrepaidStock.of(@terms.carry(), @closed)
}

// The year as it ends if this much more is taken.
pub spec fn OpenYear.taking(self, more: Int) -> Intake {
  Intake { net_minimum: max(@minimum - @will_fail(), 0), taken: @taken() + more }
}

// How much of the prepaid gas that was carried in then expires, this year or later.
pub spec fn OpenYear.loss(self, more: Int) -> Int {
  @prepaid_stock().loss([@taking(more)] + @later)
}

pub spec fn OpenYear.saves_all(self, more: Int) -> Bool {
  @taken() + more >= @owed(@will_fail()) and @loss(more) == 0
}

pub spec fn OpenYear.has_forecast(self, save_all: Target, unsavable: Int) -> Bool {
  @saves_all(save_all.quantity)
    and (save_all.quantity == 0 or not @saves_all(save_all.quantity - 1))
    and save_all.quantity <= max(@owed(@will_fail()) + Kind.prepaid.held(@closed) - @taken(), 0)
    and save_all.is_paced_over(@days_left)
    and unsavable == @loss(@days_left.sum(day => min(day.seller_limit, day.buyer_limit)))
}

pub spec fn OpenYear.surplus_stock(self) -> SurplusStock {
  SurplusStock.of(@terms.carry(), @closed)
}

// It's what expires if this year uses none, and is given just if some of that is in a later year.
pub spec fn OpenYear.has_surplus_without_room(self, advice: ExpiringSurplus?) -> Bool {
  at_risk = @surplus_stock().loss(0, @later)
  @has_expiring_surplus(if at_risk > @expiring(:surplus) { at_risk } else { 0 }, advice)
}

// What's owed if the buyer requests all that it may in the days that are left.
pub spec fn OpenYear.least_owed(self) -> Int {
  @owed(@failed() + @days_left.sum(day => day.most_blocked()))
}

// Whether the outlook is right about what to take.
pub spec fn OpenYear.is_advised_by(self, outlook: Outlook) -> Bool {
  @has_target(0, outlook.meet_minimum)
    and @has_target(@expiring(:prepaid), outlook.save_expiring)
    and @has_expiring_surplus(@expiring(:surplus), outlook.expiring_surplus)
    and @has_forecast(outlook.save_all, outlook.unsavable_prepaid)
    and outlook.lowered_by_requests == @owed(@will_fail()) - @least_owed()
    and @has_surplus_without_room(outlook.surplus_without_room)
}
