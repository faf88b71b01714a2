// Amounts of money, which are exact to the cent.

pub type Money = Decimal(2)

// The most that one night's tips, or one drawer, may come to. With at most one night for each date
// up to the year 9999, this keeps every balance far inside an Int.
pub const max_amount: Money = 1_000_000_000

pub type Amount = Money where 0 <= it <= max_amount

// What one person may be short, which is at most the tips of every date up to the year 9999.
pub type Owed = Money where 0 <= it <= 3_660_000_000_000_000
