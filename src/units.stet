// The exact numbers that a settlement is worked out in.

pub type Money = Decimal(2)
pub type Amount = Money where it >= 0
