// A contract and all that has been recorded under it. The balances are replayed from the records,
// so those may come in any order.
import csv
import time { Date }
import ./day { Day, add_up }
import ./ledger { Ledger }
import ./terms { Terms, Year }
import ./units { DailyQuantity }

// One day's request and delivery. They come together, since a request alone would look like a
// failure to deliver.
pub data Delivery { date: Date, requested: DailyQuantity, delivered: DailyQuantity }

pub type Party = seller | buyer

// A run of days on which one side can handle no more than `capacity` a day.
pub data Outage { first_day: Date, last_day: Date, party: Party, capacity: DailyQuantity }

pub Delivery is csv.Csv
pub Outage is csv.Csv

pub type InvalidRecord = outside_contract(Date) | already_recorded(Date) | ends_before_it_starts

pub InvalidRecord is Shown {
  fn text(self) -> Text {
    match self {
      :outside_contract(date) => "{date} is outside the contract"
      :already_recorded(date) => "{date} is already recorded"
      :ends_before_it_starts => "the outage ends before it starts"
    }
  }
}

pub data RecordedYear { year: Year, days: List<Day> }

pub type Contract { pub readonly terms: Terms, pub readonly years: List<RecordedYear> }

pub fn Contract.new(take terms: Terms) -> Contract {
  limit = terms.daily_maximum
  years = terms.years().map(year => RecordedYear {
    year,
    days: year.shares().map(share => Day { share, seller_limit: limit, buyer_limit: limit }),
  })

  Contract { terms, years }
}

// A second record for a day is refused, so that a repeated row can't count its gas twice.
pub fn Contract.record(edit self, delivery: Delivery) {
  claim if fails { identical(self, old self) }

  date = delivery.date
  index = @years_before(date)
  if date < @terms.start or index == @years.size { fail InvalidRecord.outside_contract(date) }

  edit recorded = @years[index]
  edit day = recorded.days[time.days_between(recorded.year.first_day, date)]
  if day.is_recorded { fail InvalidRecord.already_recorded(date) }
  day.requested = delivery.requested
  day.delivered = delivery.delivered
  day.is_recorded = true
}

// Where outages overlap, the lowest capacity holds. One may reach past either end of the contract.
pub fn Contract.add_outage(edit self, outage: Outage) {
  claim if fails { identical(self, old self) }

  if outage.last_day < outage.first_day { fail InvalidRecord.ends_before_it_starts }
  first_year = @years_before(outage.first_day)
  if outage.last_day < @terms.start or first_year == @years.size {
    fail InvalidRecord.outside_contract(outage.first_day)
  }

  for edit recorded in @years[first_year..] {
    if recorded.year.first_day > outage.last_day { break }
    from = recorded.days_before(outage.first_day)
    to = min(time.days_between(recorded.year.first_day, outage.last_day) + 1, recorded.days.size)
    for edit day in recorded.days[from..to] {
      match outage.party {
        :seller => day.seller_limit = min(day.seller_limit, outage.capacity)
        :buyer => day.buyer_limit = min(day.buyer_limit, outage.capacity)
      }
    }
  }
}

// Settles each year that ended before `today`.
pub fn Contract.replay(self, today: Date) -> Ledger {
  claim result.statements.size == @years_before(today) <= @years.size
  claim every y in 0..result.statements.size {
    result.statements[y].totals.taken == @years[y].days.sum(day => day.delivered)
  }

  // The buyer is never short by more than it left unasked for, whatever the seller delivered.
  claim every y in 0..result.statements.size {
    result.statements[y].settled.shortfall <= max(
      @years[y].year.minimum - @years[y].days.sum(day => min(day.requested, day.buyer_limit)),
      0,
    )
  }

  var ledger =
    Ledger.new(@years.size, @terms.prepaid_years, @terms.surplus_years, @terms.surplus_cap)
  for recorded in @years[..@years_before(today)] {
    _ = ledger.close_year(add_up(recorded.year.minimum, recorded.days))
  }

  ledger
}

// The day after the latest delivery on record, or the contract's start if there's none.
pub fn Contract.next_day(self) -> Date {
  for recorded in reverse @years {
    index = recorded.days.find_last_where(day => day.is_recorded) else continue
    return Date.from_day_number(recorded.year.first_day.day_number() + index + 1)
  }

  @terms.start
}

// How many contract years ended before `date`.
pub fn Contract.years_before(self, date: Date) -> Size {
  @years.partition_point(recorded => recorded.year.last_day < date)
}

// How many of the year's days come before `date`.
pub fn RecordedYear.days_before(self, date: Date) -> Size {
  time.days_between(@year.first_day, date).clamp(0, @days.size)
}
