// Amounts of energy. They're whole numbers of whichever unit the contract uses, such as MWh.

pub type Quantity = Int where it >= 0

// With this limit, a total over every day of the calendar (years 0 to 9999) still fits in an Int.
pub const max_daily_quantity = 1_000_000_000_000

pub type DailyQuantity = Int where 0 <= it <= max_daily_quantity

// Returns how far `amount` is above `level`, or 0 if it isn't.
pub fn excess(amount: Quantity, level: Quantity) -> Quantity { max(amount - level, 0) }
