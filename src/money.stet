// Amounts, in the shop's one currency.

pub type Money = Decimal(2)
pub type Price = Money where 0 <= it <= 10_000_000
pub type Amount = Money where it >= 0
pub type Gift = Money where it > 0
