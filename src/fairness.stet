// What must never happen to either party, proved for every product mix. Nothing calls this code.
import ./line { Station }
import ./output { Batch, Mix, Pricing, shortfall_of, time_lost, time_spent }
import ./units { Amount, Percent }

// `changed` is the same line as `original`, slowed by no more than the customer's added times.
spec fn differs_only_by_changes(original: Batch, changed: Batch) -> Bool {
  changed.quantity == original.quantity
    and changed.stations.size == original.stations.size
    and every index, before in original.stations {
      after = changed.stations[index]
      before.added == 0
        and after.guaranteed == before.guaranteed
        and after.measured.units <= before.measured.units + after.added.units
    }
}

pub proof fn changes_never_count_against_the_maker(original: Mix, changed: Mix) {
  require changed.size == original.size
  require every index, batch in original { differs_only_by_changes(batch, changed[index]) }
  claim if shortfall_of(original) returns before and shortfall_of(changed) returns after {
    after <= before
  }

  shortfall_is_no_worse(changed, original)
}

spec fn limits_the_line(station: Station, stations: [Station]) -> Bool {
  every other in stations { other.measured <= station.measured }
}

// Only the measured times differ, and only at stations that limit the line in neither.
spec fn differs_only_off_the_bottleneck(first: Batch, second: Batch) -> Bool {
  first.quantity == second.quantity
    and first.stations.size == second.stations.size
    and every index, one in first.stations {
      other = second.stations[index]
      limits = limits_the_line(one, first.stations) or limits_the_line(other, second.stations)
      one.guaranteed == other.guaranteed
        and one.added == other.added
        and (one.measured == other.measured or not limits)
    }
}

pub proof fn only_the_bottleneck_counts(first: Mix, second: Mix) {
  require first.size == second.size
  require every index, batch in first { differs_only_off_the_bottleneck(batch, second[index]) }
  claim if shortfall_of(first) returns one and shortfall_of(second) returns other { one == other }

  shortfall_is_no_worse(first, second)
  shortfall_is_no_worse(second, first)
}

pub proof fn a_kept_promise_has_no_shortfall(mix: Mix) {
  require every batch in mix {
    every station in batch.stations {
      station.measured.units <= station.guaranteed.units + station.added.units
    }
  }

  claim if shortfall_of(mix) returns shortfall { shortfall == 0 }
}

pub proof fn the_customer_answers_only_for_time_it_added(batch: Batch) {
  claim any station in batch.stations { batch.pace.customer_delay <= station.added }
}

pub proof fn a_smaller_shortfall_never_costs_more(
  pricing: Pricing,
  smaller: Percent,
  larger: Percent,
  cap: Amount,
) {
  require smaller <= larger
  claim pricing.price_of(smaller, cap) <= pricing.price_of(larger, cap)
}

// The rest of this file is the steps of those proofs.

spec fn time_allowed(batch: Batch) -> Int {
  max(batch.pace.measured, batch.pace.restated).units - batch.pace.maker_delay.units
}

spec fn is_no_worse(batch: Batch, other: Batch) -> Bool {
  batch.quantity == other.quantity
    and batch.pace.maker_delay <= other.pace.maker_delay
    and time_allowed(batch) >= time_allowed(other) > 0
}

proof fn last_batch_adds_its_time(mix: [Batch]) {
  require mix.size > 0

  spec last = mix.size - 1
  claim time_spent(mix) - time_lost(mix)
    == time_spent(mix[..last])
      - time_lost(mix[..last])
      + mix[last].quantity * time_allowed(mix[last])
}

proof fn totals_are_no_worse(mix: [Batch], other: [Batch]) {
  require mix.size == other.size
  require every index, batch in mix { is_no_worse(batch, other[index]) }
  claim 0 <= time_lost(mix) <= time_lost(other)
  claim time_spent(mix) - time_lost(mix) >= time_spent(other) - time_lost(other) >= mix.size

  if mix.size > 0 {
    last = mix.size - 1
    totals_are_no_worse(mix[..last], other[..last])
    last_batch_adds_its_time(mix)  // Both totals grow by their last batch.
    last_batch_adds_its_time(other)
    mul_monotonic(time_allowed(other[last]), time_allowed(mix[last]), mix[last].quantity)
  }
}

proof fn share_is_no_larger(lost: Int, spent: Int, other_lost: Int, other_spent: Int) {
  require 0 <= lost <= other_lost, spent - lost >= other_spent - other_lost > 0
  claim 1_000_000 * lost / spent <= 1_000_000 * other_lost / other_spent

  prove lost * other_spent <= other_lost * spent  // This compares the two fractions exactly.
}

proof fn shortfall_is_no_worse(mix: Mix, other: Mix) {
  require mix.size == other.size
  require every index, batch in mix { is_no_worse(batch, other[index]) }
  claim if shortfall_of(mix) returns smaller and shortfall_of(other) returns larger {
    smaller <= larger
  }

  totals_are_no_worse(mix, other)

  // Less time lost, beside more time allowed, is a smaller share of the whole.
  share_is_no_larger(time_lost(mix), time_spent(mix), time_lost(other), time_spent(other))
}
