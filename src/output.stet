// The line's output over the whole product mix, and the price of the maker's shortfall.
import ./line { Pace, Stations }
import ./units {
  Amount, CycleTime, Delay, Money, PartsPerHour, Percent, Points, Quantity, TooLarge,
}

// One product's part of the mix.
pub type Batch {
  pub readonly product: Text,
  pub readonly quantity: Quantity,
  pub readonly stations: Stations,
  pub readonly pace: Pace,
}
  claim @pace.describes(@stations)

pub type Mix = List<Batch> where it.size > 0

pub data Output { agreed: PartsPerHour, restated: PartsPerHour, measured: PartsPerHour }

// A new amount here has to be added to written_money.stet too, or 109.000 would be read as 109.
pub data Pricing {
  per_point: Amount,       // for each percentage point of shortfall beyond the tolerance
  tolerance: Percent = 0,  // the largest shortfall that still passes
}

internal fn Batch.new(product: Str, quantity: Quantity, take stations: Stations) -> Batch {
  pace = line.pace_of(stations)
  Batch { product, quantity, stations, pace }
}

// The time that the whole mix takes, in milliseconds, at the given time for each part.
fn total_time(mix: Mix, per_part: pure fn(Pace) -> Delay) -> Int {
  spec exact = mix.sum(batch => batch.quantity * per_part(batch.pace).units)
  claim fails == (exact > Int.max_value())
  claim if succeeds { result == exact }

  var total = 0
  for batch in mix {
    time = batch.quantity.checked_mul(per_part(batch.pace).units) else fail TooLarge {}
    total = total.checked_add(time) else fail TooLarge {}
  }

  total
}

// `rate` is the mix's parts for each hour of that many milliseconds, to the nearest hundredth.
spec fn is_rate(rate: PartsPerHour, mix: [Batch], time: Int) -> Bool {
  hundredths = 100 * 3_600_000 * mix.sum(batch => batch.quantity)
  time > 0 and rate.units == (2 * hundredths + time) / (2 * time)
}

pub spec fn Output.describes(self, mix: [Batch]) -> Bool {
  is_rate(@agreed, mix, mix.sum(batch => batch.quantity * batch.pace.agreed.units))
    and is_rate(@restated, mix, mix.sum(batch => batch.quantity * batch.pace.restated.units))
    and is_rate(@measured, mix, mix.sum(batch => batch.quantity * batch.pace.measured.units))
}

fn parts_per_hour(mix: Mix, per_part: pure fn(Pace) -> CycleTime) -> PartsPerHour {
  claim never panics
  claim if succeeds {
    is_rate(result, mix, mix.sum(batch => batch.quantity * per_part(batch.pace).units))
  }

  time = total_time(mix, per_part)
  proof sum_le(mix, batch => batch.quantity, batch => batch.quantity * per_part(batch.pace).units)
  parts = mix.sum(batch => batch.quantity)
  PartsPerHour(1h.ms()).mul_div(parts, time, :half_up) else panic("a part takes at least 1 ms")
}

pub fn output_of(mix: Mix) -> Output {
  claim if fails { time_spent(mix) > Int.max_value() }
  claim if succeeds { result.describes(mix) }

  Output {
    agreed: parts_per_hour(mix, pace => pace.agreed),
    restated: parts_per_hour(mix, pace => pace.restated),
    measured: parts_per_hour(mix, pace => pace.measured),
  }
}

pub spec fn time_lost(mix: [Batch]) -> Int {
  mix.sum(batch => batch.quantity * batch.pace.maker_delay.units)
}

pub spec fn time_spent(mix: [Batch]) -> Int {
  mix.sum(batch => batch.quantity * max(batch.pace.measured, batch.pace.restated).units)
}

// The share of the output that's lost to the maker's delays, rounded down. A product that beats its
// promise counts as just meeting it, so that it can't make up for a slow one.
pub fn shortfall_of(mix: Mix) -> Percent {
  claim fails == (time_spent(mix) > Int.max_value())
  claim if succeeds { result.units == 1_000_000 * time_lost(mix) / time_spent(mix) }

  lost = total_time(mix, pace => pace.maker_delay)
  spent = total_time(mix, pace => max(pace.measured, pace.restated))
  Points(100).mul_div(lost, spent, :down) else panic("the time lost is part of the time spent")
}

// The price of a shortfall, rounded down to a cent, or `cap` if that's less.
pub fn Pricing.price_of(self, shortfall: Percent, cap: Amount) -> Amount {
  claim result.units
    == min(@per_point.units * max(shortfall.units - @tolerance.units, 0) / 10_000, cap.units)

  charged = max(shortfall - @tolerance, 0)
  cents = i128(@per_point.units) * charged.units / Points(1).units
  Money.units(Int(min(cents, cap.units)))
}
