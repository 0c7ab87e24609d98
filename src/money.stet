// Amounts to spread and sales are both in one currency, to the cent.

pub type Money = Decimal(2)
