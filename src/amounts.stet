// Weights and money, which are exact to two places.

pub type Grams = Decimal(2)

// No container holds more than 100 kg.
pub type Weight = Grams where 0 <= it <= 100_000

// What's used, poured or needed at one time.
pub type Portion = Grams where 0 < it <= 100_000

pub type Baht = Decimal(2)
pub type Price = Baht where 0 <= it <= 1_000_000
