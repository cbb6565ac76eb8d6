// Replays deliveries under a take-or-pay gas contract. Make a `Contract.new(terms)`, give it
// deliveries with `record` and outages with `add_outage`, and ask for `Report.of(contract, today)`.

pub module

import ./src/account
import ./src/amount
import ./src/contract
import ./src/excess_deliveries
import ./src/ledger
import ./src/money
import ./src/outlook
import ./src/plan
import ./src/prices
import ./src/report
import ./src/settlement
import ./src/terms
import ./src/units

pub type Quantity = units.Quantity
pub type DailyQuantity = units.DailyQuantity

// What goes in.
pub type Terms = terms.Terms
pub type Percent = terms.Percent
pub type InvalidTerms = terms.InvalidTerms
pub type Contract = contract.Contract
pub type Delivery = contract.Delivery
pub type Outage = contract.Outage
pub type Party = contract.Party
pub type InvalidRecord = contract.InvalidRecord
pub type FourPlaces = prices.FourPlaces
pub type Price = prices.Price
pub type PriceChange = prices.PriceChange
pub type InvalidPrices = prices.InvalidPrices

// What comes out.
pub type Report = report.Report
pub type ClosedYear = report.ClosedYear
pub type ExcessDeliveries = excess_deliveries.ExcessDeliveries
pub type Statement = ledger.Statement
pub type Totals = settlement.Totals
pub type Rights = settlement.Rights
pub type Settlement = settlement.Settlement
pub type Outlook = outlook.Outlook
pub type Obligation = outlook.Obligation
pub type Right = outlook.Right
pub type ExpiringSurplus = outlook.ExpiringSurplus
pub type Target = plan.Target
pub type Pace = plan.Pace
pub type Money = money.Money
pub type PricedPlan = money.PricedPlan
pub type Plan = plan.Plan
pub type Account = account.Account
pub type Amount = amount.Amount
pub type PricePaid = amount.PricePaid
