import ./line { Station }
import ./units { CycleTime, Delay }

// A product that's made at a single station.
fn batch_of(quantity: Quantity, guaranteed: CycleTime, added: Delay, measured: CycleTime) -> Batch {
  Batch("door", quantity, [Station { name: "weld", guaranteed, added, measured }])
}

test "output goes by the time that the whole mix takes" {
  mix: Mix = [
    batch_of(3, guaranteed: 50, added: 10, measured: 70),
    batch_of(1, guaranteed: 90, added: 0, measured: 90),
  ]
  expect output_of(mix) == Output { agreed: 60, restated: 53.33, measured: 48 }
  expect shortfall_of(mix) == 10
}

test "a fast product doesn't make up for a slow one" {
  slow = batch_of(1, guaranteed: 60, added: 0, measured: 70)
  other = batch_of(1, guaranteed: 60, added: 0, measured: each(30, 60))
  expect shortfall_of([slow, other]) == 7.6923
}

test "a mix that takes too long to add up is refused" {
  half = batch_of(Int.max_value() / 2 + 1, guaranteed: 0.001, added: 0, measured: 0.001)
  expect output_of([half]).measured == 3_600_000
  expect shortfall_of([half, half]) fails TooLarge {}
  expect output_of([batch_of(Int.max_value(), 60, 0, 60)]) fails TooLarge {}
}

test "only the shortfall beyond the tolerance is priced, rounded down and up to the cap" {
  pricing = Pricing { per_point: 999, tolerance: 2 }
  expect pricing.price_of(2, cap: 5000) == 0
  expect pricing.price_of(2.0001, cap: 5000) == 0.09
  expect pricing.price_of(4.5, cap: 5000) == 2497.50
  expect pricing.price_of(50, cap: 5000) == 5000
  expect Pricing { per_point: Money.units(Int.max_value()) }.price_of(100, cap: 5000) == 5000
}

test "parts an hour are rounded to the nearest hundredth, and a half goes up" {
  expect output_of([batch_of(1, guaranteed: 28_800, added: 0.001, measured: 720_000.001)])
    == Output { agreed: 0.13, restated: 0.12, measured: 0 }
}
