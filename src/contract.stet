// A contract and all that has been recorded under it. The balances are replayed from the records,
// so those may come in any order.
import csv
import time { Date, epoch_day }
import ./day { Day, add_up }
import ./ledger { Ledger, Statement }
import ./prices { InvalidPrices, Price, PriceChange, PriceHistory, has_one_a_day, is_in_force }
import ./settlement { Settlement, Totals, is_fair }
import ./terms { InvalidTerms, Terms, Year }
import ./units { DailyQuantity }

// One day's request and delivery. They come together, since a request alone would look like a
// failure to deliver.
pub data Delivery { date: Date, requested: DailyQuantity, delivered: DailyQuantity }

pub type Party = seller | buyer

// A run of days on which one side can handle no more than `capacity` a day.
pub data Outage { first_day: Date, last_day: Date, party: Party, capacity: DailyQuantity }

pub Delivery is csv.Csv
pub Outage is csv.Csv

pub type InvalidRecord = outside_contract(Date) | already_recorded(Date) | ends_before_it_starts

pub InvalidRecord is Shown {
  fn text(self) -> Text {
    match self {
      :outside_contract(date) => "{date} is outside the contract"
      :already_recorded(date) => "{date} is already recorded"
      :ends_before_it_starts => "the outage ends before it starts"
    }
  }
}

pub data RecordedYear { year: Year, days: List<Day> }

pub type Contract {
  pub readonly terms: Terms,
  internal readonly years: List<RecordedYear>,
  internal readonly prices: List<List<Price>>? = none,  // For each day of each year.
}
  claim @years.size == @terms.minimums.size > 0
  claim every y, recorded in @years { @terms.has_year(y, recorded.year) }
  claim every recorded in @years { recorded.is_laid_out(@terms.daily_maximum) }
  claim if @prices is some(prices) {
    prices.size == @years.size
      and every y, recorded in @years { prices[y].size == recorded.days.size }
  }

// The year has a Day for each date. Their shares split its minimum evenly, and none is more than
// the seller has to deliver.
pub spec fn RecordedYear.is_laid_out(self, daily_maximum: Int) -> Bool {
  @days.size == epoch_day(@year.last_day) - epoch_day(@year.first_day) + 1
    and @days.sum(day => day.share) == @year.minimum
    and every day in @days {
      day.share <= daily_maximum and 0 <= day.share - @year.minimum / @days.size <= 1
    }
}

// The date of the year's day at `index`, numbered as by `epoch_day`.
pub spec fn RecordedYear.date_at(self, index: Int) -> Int { epoch_day(@year.first_day) + index }

// The year's days that come before `today`.
pub spec fn RecordedYear.days_gone(self, today: Date) -> [Day] {
  @days[..min(max(epoch_day(today) - @date_at(0), 0), @days.size)]
}

pub fn Contract.new(take terms: Terms) -> Contract fails InvalidTerms {
  claim succeeds == terms.can_be_kept()
  claim if succeeds {
    result.terms == terms and result.prices is none and every recorded in result.years {
      every day in recorded.days { is_blank(day, terms.daily_maximum) }
    }
  }

  years = terms.years().map(year => RecordedYear.new(year, terms.daily_maximum))
  Contract { terms, years }
}

fn RecordedYear.new(year: Year, limit: DailyQuantity) -> RecordedYear {
  proved require year.minimum <= limit * year.day_count()

  claim result.year == year and result.is_laid_out(limit)
  claim every day in result.days { is_blank(day, limit) }

  days = year.shares().map(share => Day { share, seller_limit: limit, buyer_limit: limit })
  RecordedYear { year, days }
}

// Nothing has been recorded for the day, and neither side has an outage.
spec fn is_blank(day: Day, daily_maximum: Int) -> Bool {
  day.seller_limit == day.buyer_limit == daily_maximum
    and day.requested == day.delivered == 0
    and not day.is_recorded
}

// A second record for a day is refused, so that a repeated row can't count its gas twice.
pub fn Contract.record(edit self, delivery: Delivery) fails InvalidRecord {
  spec before = old @years

  claim if fails { identical(self, old self) }
  claim @terms == old @terms and @prices == old @prices

  // The delivery goes on its own date, and no other day changes.
  claim if succeeds {
    every y, recorded in before {
      every d, day in recorded.days {
        @years[y].days[d]
          == if recorded.date_at(d) == epoch_day(delivery.date) {
            Day {
              ..day,
              requested: delivery.requested,
              delivered: delivery.delivered,
              is_recorded: true,
            }
          } else {
            day
          }
      }
    }
  }

  // It's accepted just if the contract has that date, and no record for it yet.
  claim succeeds == any recorded in before {
    any d, day in recorded.days {
      recorded.date_at(d) == epoch_day(delivery.date) and not day.is_recorded
    }
  }

  date = delivery.date
  index = @years_before(date)
  if date < @terms.start or index == @years.size { fail InvalidRecord.outside_contract(date) }

  edit recorded = @years[index]
  edit day = recorded.days[time.days_between(recorded.year.first_day, date)]
  if day.is_recorded { fail InvalidRecord.already_recorded(date) }
  day.requested = delivery.requested
  day.delivered = delivery.delivered
  day.is_recorded = true
}

spec fn Outage.turns(self, before: RecordedYear, after: RecordedYear) -> Bool {
  after.year == before.year
    and after.days.size == before.days.size
    and every d, day in before.days {
      is_within = epoch_day(@first_day) <= before.date_at(d) <= epoch_day(@last_day)
      after.days[d] == if is_within { @limiting(day) } else { day }
    }
}

spec fn Outage.limiting(self, day: Day) -> Day {
  match @party {
    :seller => Day { ..day, seller_limit: min(day.seller_limit, @capacity) }
    :buyer => Day { ..day, buyer_limit: min(day.buyer_limit, @capacity) }
  }
}

// Where outages overlap, the lowest capacity holds. One may reach past either end of the contract.
pub fn Contract.add_outage(edit self, outage: Outage) fails InvalidRecord {
  claim if fails { identical(self, old self) }
  claim @terms == old @terms and @prices == old @prices

  // It limits each of its own days, and no other.
  claim if succeeds {
    every y, recorded in old @years { outage.turns(recorded, @years[y]) }
  }

  claim succeeds
    == (outage.first_day <= outage.last_day
      and @terms.start <= outage.last_day
      and epoch_day(outage.first_day) < @terms.anniversary(@years.size))

  if outage.last_day < outage.first_day { fail InvalidRecord.ends_before_it_starts }
  first_year = @years_before(outage.first_day)
  if outage.last_day < @terms.start or first_year == @years.size {
    fail InvalidRecord.outside_contract(outage.first_day)
  }

  proof years_are_in_order(self)
  for y in first_year..@years.size {
    invariant every later in y..@years.size { @years[later] == (old @years)[later] }
    invariant every done in 0..y { outage.turns((old @years)[done], @years[done]) }

    if @years[y].year.first_day > outage.last_day { break }
    @years[y].add_outage(outage)
  }
}

fn RecordedYear.add_outage(edit self, outage: Outage) {
  claim outage.turns(old self, self)
  claim @days.sum(day => day.share) == (old @days).sum(day => day.share)

  from = @days_before(outage.first_day)
  to = min(time.days_between(@year.first_day, outage.last_day) + 1, @days.size)
  for edit day in @days[from..to] {
    match outage.party {
      :seller => day.seller_limit = min(day.seller_limit, outage.capacity)
      :buyer => day.buyer_limit = min(day.buyer_limit, outage.capacity)
    }
  }
}

// The rows may come in any order, and lie outside the contract. They replace any earlier prices.
pub fn Contract.set_prices(edit self, rows: [PriceChange]) fails InvalidPrices {
  claim if fails { identical(self, old self) }
  claim @terms == old @terms and @years == old @years
  claim succeeds == (has_one_a_day(rows) and any row in rows { row.first_day <= @terms.start })
  claim if succeeds {
    @prices is some(prices) and every y, recorded in @years { recorded.has_prices(prices[y], rows) }
  }

  history = PriceHistory.new(rows)
  start = @terms.start
  if history.on(start.day_number()) is none { fail InvalidPrices.none_at_start(start) }

  @prices = @years.map(recorded => recorded.daily_prices(history))
}

spec fn RecordedYear.has_prices(self, prices: [Price], rows: [PriceChange]) -> Bool {
  prices.size == @days.size and every d, price in prices { is_in_force(price, rows, @date_at(d)) }
}

fn RecordedYear.daily_prices(self, history: PriceHistory) -> List<Price> {
  claim @has_prices(result, history.changes)

  first_day = @year.first_day.day_number()
  List.filled_by(@days.size, index => {
    history.on(first_day + index) else panic("a price is in force from the contract's start")
  })
}

pub spec fn RecordedYear.adds_up_to(self, totals: Totals) -> Bool {
  totals.minimum == @year.minimum
    and totals.taken == @days.sum(day => day.delivered)
    and totals.undelivered == @days.sum(day => day.seller_failure())
}

// Neither side pays for the other's fault.
pub spec fn RecordedYear.blames_fairly(self, settled: Settlement) -> Bool {
  // The buyer is never short by more than it left unasked for, whatever the seller delivered.
  settled.shortfall <= max(@year.minimum - @days.sum(day => min(day.requested, day.buyer_limit)), 0)
    // Nor is it short of gas that the seller didn't have, whether it asked for that or not.
    and settled.shortfall <= @days.sum(day => day.passed_up())
    // Nothing is excused but unfilled requests, and the shares that an outage blocked.
    and settled.excused
      <= @days.sum(day => max(min(day.requested, day.buyer_limit) - day.delivered, 0))
        + @days.sum(day => max(day.share - day.seller_limit, 0))
}

// Settles each year that ended before `today`.
internal fn Contract.replay(self, today: Date) -> Ledger {
  claim result.statements.size == @years_before(today) <= @years.size
  claim result.carry() == @terms.carry()
  claim every y, statement in result.statements { @years[y].adds_up_to(statement.totals) }
  claim every y, statement in result.statements { @years[y].blames_fairly(statement.settled) } by {
    blame_is_fair(@years[y], statement, @terms.daily_maximum)
  }

  var ledger =
    Ledger.new(@years.size, @terms.prepaid_years, @terms.surplus_years, @terms.surplus_cap)
  for recorded in @years[..@years_before(today)] {
    _ = ledger.close_year(add_up(recorded.year.minimum, recorded.days))
  }

  ledger
}

// The day after the latest delivery on record, or the contract's start if there's none.
pub fn Contract.next_day(self) -> Date {
  for recorded in reverse @years {
    index = recorded.days.find_last_where(day => day.is_recorded) else continue
    return Date.from_day_number(recorded.year.first_day.day_number() + index + 1)
  }

  @terms.start
}

// How many contract years ended before `date`.
internal fn Contract.years_before(self, date: Date) -> Size {
  claim result <= @years.size
  claim every y, recorded in @years { (y < result) == (recorded.year.last_day < date) }

  proof years_are_in_order(self)
  @years.partition_point(recorded => recorded.year.last_day < date)
}

// How many of the year's days come before `date`.
pub fn RecordedYear.days_before(self, date: Date) -> Size {
  claim result <= @days.size
  claim every d in 0..@days.size { (d < result) == (@date_at(d) < epoch_day(date)) }

  time.days_between(@year.first_day, date).clamp(0, @days.size)
}

proof fn years_are_in_order(contract: Contract) {
  claim every a in 0..contract.years.size {
    every b in a + 1..contract.years.size {
      epoch_day(contract.years[a].year.last_day) < epoch_day(contract.years[b].year.first_day)
    }
  }
}

proof fn blame_is_fair(recorded: RecordedYear, statement: Statement, daily_maximum: Int) {
  require recorded.is_laid_out(daily_maximum) and recorded.adds_up_to(statement.totals)
  require is_fair(statement.totals, statement.rights, statement.settled)

  claim recorded.blames_fairly(statement.settled)
}
