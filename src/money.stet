// Amounts, in the shop's one currency.

pub type Money = Decimal(2)
