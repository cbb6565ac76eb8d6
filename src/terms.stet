// What the two sides agreed, and the contract years that follow from it.
import json { Json }
import time { Date, epoch_day }
import ./spec/ledger_spec { Carry }
import ./units { DailyQuantity, Quantity }

pub type Percent = Int where 0 <= it <= 100

pub data Terms {
  start: Date,                       // Each contract year begins on this date's anniversary.
  minimums: List<Quantity>,          // What's paid for in each year, taken or not.
  daily_maximum: DailyQuantity,      // The most that the seller has to deliver in a day.
  prepaid_years: Size,               // How many later years prepaid gas can be recovered in.
  surplus_years: Size,               // How many later years a surplus can be used in.
  surplus_cap: Quantity? = none,     // The most that a surplus may take off one year's minimum.
  top_up: Bool = false,              // Whether recovered gas costs any rise in its price.
  refund_percent: Percent = 0,       // How much of earlier years' prepaid gas the end refunds.
  refund_undelivered: Bool = false,  // Whether the seller's failure refunds gas that expires.
}

pub Terms is Json

pub data Year { first_day: Date, last_day: Date, minimum: Quantity }

pub type InvalidTerms = no_years | ends_too_late | minimum_out_of_reach(year: Int, most: Int)

pub InvalidTerms is Shown {
  fn text(self) -> Text {
    match self {
      :no_years => "the contract needs a minimum for at least one year"
      :ends_too_late => "the contract has to end before 9999-12-31"
      :minimum_out_of_reach(year, most) =>
        "year {year}'s minimum is above {most}, which is all that the daily maximum allows"
    }
  }
}

internal spec fn Terms.carry(self) -> Carry {
  Carry {
    contract_years: @minimums.size,
    prepaid_years: @prepaid_years,
    surplus_years: @surplus_years,
    surplus_cap: @surplus_cap,
  }
}

// The day that's this many years after the start, numbered as by `epoch_day`.
internal spec fn Terms.anniversary(self, years: Int) -> Int {
  year = @start.year + years
  if not (0 <= year <= 9999) { return 0 }
  day = min(@start.day, time.month_length(year, @start.month))
  epoch_day(Date { year, month: @start.month, day })
}

// Whether this is the year that the terms give for `index`, which counts from 0.
internal spec fn Terms.has_year(self, index: Int, year: Year) -> Bool {
  0 <= index < @minimums.size
    and year.minimum == @minimums[index]
    and epoch_day(year.first_day) == @anniversary(index)
    and epoch_day(year.last_day) + 1 == @anniversary(index + 1) > @anniversary(index)
}

// Whether the daily maximum can supply that year's minimum.
internal spec fn Terms.can_supply(self, index: Int) -> Bool {
  0 <= index < @minimums.size
    and @minimums[index] <= @daily_maximum * (@anniversary(index + 1) - @anniversary(index))
}

internal spec fn Terms.can_be_kept(self) -> Bool {
  0 < @minimums.size <= 9999 - @start.year
    and every index in 0..@minimums.size { @can_supply(index) }
}

// Lists the contract's years. A minimum that the seller needn't ever deliver in full is refused,
// since the buyer would fall short through no fault of its own.
internal fn Terms.years(self) -> List<Year> {
  claim succeeds == @can_be_kept()
  claim if succeeds {
    result.size == @minimums.size and every index, year in result { @has_year(index, year) }
  }

  if @minimums.is_empty() { fail InvalidTerms.no_years }

  var years = List<Year>(), first_day = @start
  for index, minimum in @minimums {
    invariant years.size == index and epoch_day(first_day) == @anniversary(index)
    invariant first_day.year == @start.year + index
    invariant every y in 0..index { @can_supply(y) }

    next_start = @start.plus_months(12 * (index + 1)) else fail InvalidTerms.ends_too_late
    year = Year { first_day, last_day: Date.from_day_number(next_start.day_number() - 1), minimum }
    most = @daily_maximum * year.day_count()
    if minimum > most { fail InvalidTerms.minimum_out_of_reach(index + 1, most) }
    years.push(year)
    first_day = next_start
  }

  years
}

pub fn Year.day_count(self) -> Int { time.days_between(@first_day, @last_day) + 1 }

// Splits the minimum evenly among the days, in whole units.
pub fn Year.shares(self) -> List<Quantity> {
  require @day_count() > 0

  claim result.sum() == @minimum and result.size == @day_count()
  claim every share in result {
    @minimum / @day_count() <= share <= @minimum.ceil_div(@day_count())
  }

  day_count = @day_count()
  var shares = List<Quantity>(), shared = 0
  for day in 0..day_count {
    invariant shares.size == day and shares.sum() == shared == @minimum * day / day_count

    due = @minimum * (day + 1) / day_count
    shares.push(due - shared)
    shared = due
  }

  shares
}
