// Carries both balances from one contract year to the next.
import ./balance { Balance }
import ./settlement { Rights, Settlement, Totals, is_fair, settle }
import ./spec/ledger_spec { Carry, Kind }
import ./units { Quantity }

// The account of a year that has closed.
pub data Statement {
  totals: Totals,
  rights: Rights,  // What it could use from earlier years.
  settled: Settlement,
  prepaid_expired: Quantity,
  surplus_expired: Quantity,
  prepaid_left: Quantity,
  surplus_left: Quantity,
}

pub type Ledger {
  pub readonly prepaid: Balance,
  pub readonly surplus: Balance,
  pub readonly surplus_cap: Quantity?,  // The most that a surplus may take off one year's minimum.
  pub readonly statements: List<Statement> = [],
}
  claim every year in @statements { is_fair(year.totals, year.rights, year.settled) }

  // Every unit that was prepaid or carried has been used, has expired or is still there.
  claim @statements.sum(year => year.settled.shortfall)
    == @statements.sum(year => year.settled.recovered)
      + @statements.sum(year => year.prepaid_expired)
      + @prepaid.left.sum()
  claim @statements.sum(year => year.settled.surplus_earned)
    == @statements.sum(year => year.settled.surplus_used)
      + @statements.sum(year => year.surplus_expired)
      + @surplus.left.sum()

  claim @prepaid.contract_years == @surplus.contract_years
  claim @carry().is_kept_by(@statements)
  claim holds_newest(@prepaid, :prepaid, @statements)
  claim holds_newest(@surplus, :surplus, @statements)

pub spec fn Ledger.carry(self) -> Carry {
  Carry {
    contract_years: @prepaid.contract_years,
    prepaid_years: @prepaid.lifetime,
    surplus_years: @surplus.lifetime,
    surplus_cap: @surplus_cap,
  }
}

// The balance holds what the statements left, and that's the newest of what they earned.
pub spec fn holds_newest(balance: Balance, kind: Kind, years: [Statement]) -> Bool {
  balance.left.size == years.size
    and balance.left.sum() == kind.held(years)
    and every y in 0..=years.size {
      balance.left[y..].sum() == min(kind.earned_since(years, y), kind.held(years))
    }
}

pub fn Ledger.new(
  contract_years: Size,
  prepaid_years: Size,
  surplus_years: Size,
  surplus_cap: Quantity?,
) -> Ledger {
  Ledger {
    prepaid: Balance.new(prepaid_years, contract_years),
    surplus: Balance.new(surplus_years, contract_years),
    surplus_cap,
  }
}

// The rights that the open year may use.
pub fn Ledger.rights(self) -> Rights {
  carried = @surplus.total()
  Rights { prepaid: @prepaid.total(), surplus: min(carried, @surplus_cap else carried) }
}

pub fn Ledger.close_year(edit self, totals: Totals) -> Statement {
  claim @statements == old @statements + [result] and @carry() == (old self).carry()
  claim @carry().follows(old @statements, result)
  claim result.totals == totals and result.rights == (old self).rights()
  claim result.prepaid_left == @prepaid.total() and result.surplus_left == @surplus.total()
  claim if old @surplus_cap is some(cap) { result.settled.surplus_used <= cap }

  // A year that meets its minimum and recovers what's expiring loses no prepaid gas.
  claim if result.settled.shortfall == 0 {
    result.prepaid_expired == max((old self).prepaid.expiring() - result.settled.recovered, 0)
  }

  spec before = self
  proof expires_as_carried(self)
  rights = @rights()
  settled = settle(totals, rights)
  prepaid_expired = @prepaid.close_year(used: settled.recovered, earned: settled.shortfall)
  surplus_expired = @surplus.close_year(used: settled.surplus_used, earned: settled.surplus_earned)
  statement = Statement {
    totals,
    rights,
    settled,
    prepaid_expired,
    surplus_expired,
    prepaid_left: @prepaid.total(),
    surplus_left: @surplus.total(),
  }

  proof still_holds_newest(before.prepaid, @prepaid, :prepaid, @statements, statement)
  proof still_holds_newest(before.surplus, @surplus, :surplus, @statements, statement)
  prove before.carry().follows(@statements, statement)
  @statements.push(statement)
  statement
}

pub proof fn expires_as_carried(ledger: Ledger) {
  claim ledger.prepaid.left.sum() - ledger.prepaid.lasting()
    == ledger.carry().expiring(:prepaid, ledger.statements)
  claim ledger.surplus.left.sum() - ledger.surplus.lasting()
    == ledger.carry().expiring(:surplus, ledger.statements)
}

proof fn still_holds_newest(
  before: Balance,
  after: Balance,
  kind: Kind,
  years: [Statement],
  year: Statement,
) {
  require holds_newest(before, kind, years) and after.left.size == years.size + 1
  require after.left.sum() == kind.left(year) <= before.left.sum() + kind.earned(year)
  require every y in 0..=years.size {
    after.left[y..].sum() == min(before.left[y..].sum() + kind.earned(year), after.left.sum())
  }

  claim holds_newest(after, kind, years + [year])

  prove every y in 0..=years.size {
    kind.earned_since(years + [year], y) == kind.earned_since(years, y) + kind.earned(year)
  }
}
