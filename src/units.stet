// The exact numbers that a settlement is worked out in.

pub type Money = Decimal(2)
pub type Amount = Money where it >= 0

pub type Seconds = Decimal(3)
pub type CycleTime = Seconds where it > 0
pub type Delay = Seconds where it >= 0

// A total of the times that were given doesn't fit in `Seconds`.
pub data TooLarge {}
