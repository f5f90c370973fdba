// The exact numbers that a settlement is worked out in.

pub type Money = Decimal(2)
pub type Amount = Money where it >= 0

pub type Seconds = Decimal(3)
pub type CycleTime = Seconds where it > 0
pub type Delay = Seconds where it >= 0

pub type Quantity = Int where it >= 1
pub type MinCycles = Int where it >= 1
pub type DropLongest = Int where it >= 0
pub type PartsPerHour = Decimal(2)

pub type Points = Decimal(4)
pub type Percent = Points where 0 <= it <= 100

// A total of the times that were given doesn't fit in `Seconds`.
pub data TooLarge {}

pub TooLarge is Shown {
  fn text(self) -> LogLine { "the times and quantities are too large to add up" }
}
