// The quantities that the elevator deals in. All are exact, and their limits are far beyond any
// real truck, contract or price.

pub const pounds_per_bushel = 56

pub type Pounds = Int where 0 <= it <= 1_000_000

// A change in a number of bushels, which is negative if a correction takes some back.
pub type SignedBushels = Decimal(2)
pub type Bushels = SignedBushels where 0 <= it <= 100_000_000

pub type Usd = Decimal(2)

// Dollars a bushel. Corn is quoted in quarters of a cent.
pub type UsdPerBushel = Decimal(4)
pub type Price = UsdPerBushel where 0 <= it <= 1000

// A price that the elevator offers, in a contract or for cash.
pub type Bid = Price where it > 0

// Four places are enough for a landlord's third, which is 33.3333.
pub type Percentage = Decimal(4)
pub type Percent = Percentage where 0 <= it <= 100
pub const whole: Percent = 100
