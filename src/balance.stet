// One kind of right, prepaid gas or carried surplus, kept by the year that earned it. Years are
// counted from 0 here.
import ./units { Quantity }

pub type Balance {
  pub readonly lifetime: Size,  // How many years after its own a right can be used in.
  pub readonly contract_years: Size,
  pub readonly left: List<Quantity> = [],  // What's left from each year that has closed.
}
  // No right outlives its term.
  claim every year in 0..@left.size {
    if year + @lifetime < @left.size or @left.size >= @contract_years { @left[year] == 0 }
  }

pub fn Balance.new(lifetime: Size, contract_years: Size) -> Balance {
  Balance { lifetime, contract_years }
}

pub fn Balance.total(self) -> Quantity { @left.sum() }

// The last year in which a right from the year `earned_in` can be used.
pub fn Balance.last_year(self, earned_in: Size) -> Int {
  min(earned_in + @lifetime, @contract_years - 1)
}

// What could still be used after the open year.
pub spec fn Balance.lasting(self) -> Int {
  if @left.size + 1 >= @contract_years { return 0 }
  @left[min(max(@left.size + 1 - @lifetime, 0), @left.size)..].sum()
}

// What expires at the end of the open year, unless that year uses it.
pub fn Balance.expiring(self) -> Quantity {
  claim result <= @left.sum()
  claim result == @left.sum() - @lasting()

  @left.first_items(@ending_years(@left.size)).sum()
}

// What would be left from each year, once the open year has used this much.
pub fn Balance.left_after(self, used: Quantity) -> List<Quantity> {
  require used <= @total()

  claim result.size == @left.size and result.sum() == @left.sum() - used
  claim every y in 0..=result.size { result[y..].sum() == min(@left[y..].sum(), result.sum()) }
  claim every y in 0..result.size { result[y] <= @left[y] }

  var left = @left
  remove_oldest(edit left, used)
  left
}

// Closes the open year, which used some old rights and earned a new one. Returns what expired.
pub fn Balance.close_year(edit self, used: Quantity, earned: Quantity) -> Quantity {
  require used <= @total()

  spec year = old @left.size

  claim @left.size == year + 1
  claim @lifetime == old @lifetime and @contract_years == old @contract_years
  claim @left.sum() == (old @left).sum() - used + earned - result

  // If the year earned nothing, it loses just the part of `expiring` that it didn't use.
  claim if earned == 0 { result == max((old self).expiring() - used, 0) }

  // Until its last year ends, a right shrinks only by the use that older rights didn't cover.
  claim every y in 0..year {
    if year < y + @lifetime and year + 1 < @contract_years {
      @left[y] == min((old @left)[y], max((old @left)[..y + 1].sum() - used, 0))
    }
  }

  claim if @lifetime > 0 and year + 1 < @contract_years { @left[year] == earned }

  // It loses the expiring rights that it didn't use, and a new one that no later year can use.
  claim result
    == max((old @left).sum() - (old self).lasting() - used, 0)
      + (if @lifetime == 0 or year + 1 >= @contract_years { earned } else { 0 })

  // What's kept is the newest.
  claim every y in 0..=year {
    @left[y..].sum() == min((old @left)[y..].sum() + earned, @left.sum())
  }

  var left = @left
  remove_oldest(edit left, used)
  left.push(earned)
  prove every y in 0..=year {
    left[y..].sum() == min(@left[y..].sum() + earned, left.sum())
  }

  expired = clear_first(edit left, @ending_years(@left.size))
  @left = left
  expired
}

// How many of the contract's first years have rights that can't be used after `year`.
fn Balance.ending_years(self, year: Size) -> Size {
  if year + 1 >= @contract_years { year + 1 } else { max(year + 1 - @lifetime, 0) }
}

// Sets the first `count` amounts to 0, and returns what they held.
fn clear_first(edit left: List<Quantity>, count: Size) -> Quantity {
  require count <= left.size

  claim left.size == old left.size
  claim result == (old left)[..count].sum() and left.sum() == (old left).sum() - result
  claim every y in 0..left.size {
    left[y] == if y < count { 0 } else { (old left)[y] }
  }

  claim every y in 0..=left.size { left[y..].sum() == min((old left)[y..].sum(), left.sum()) }

  var cleared: Quantity = 0
  for year in 0..count { cleared += replace(edit left[year], 0) }
  cleared
}

fn remove_oldest(edit left: List<Quantity>, amount: Quantity) {
  require amount <= left.sum()

  claim left.size == old left.size
  claim left.sum() == (old left).sum() - amount
  claim every y in 0..=left.size { left[..y].sum() == max((old left)[..y].sum() - amount, 0) }
  claim every y in 0..=left.size { left[y..].sum() == min((old left)[y..].sum(), left.sum()) }
  claim every y in 0..left.size {
    left[y] == min((old left)[y], max((old left)[..y + 1].sum() - amount, 0))
  }

  var to_remove = amount
  for year in 0..left.size {
    invariant to_remove == max(amount - (old left)[..year].sum(), 0)
    invariant left.sum() == (old left).sum() - amount + to_remove

    part = min(left[year], to_remove)
    left[year] -= part
    to_remove -= part
  }
}
