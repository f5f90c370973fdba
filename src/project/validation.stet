// Whether a project's changes, tests and payment fit its contract. Each check follows the rule that
// it's proved to enforce.
part of project

// No name is misspelled, no change ends before it begins, every test has a time for every
// station, no test is dated before the one above it, and no more is paid than the holdback.
pub spec fn Project.is_valid(self) -> Bool {
  (every _, change in @changes {
    @contract.knows(change.added) and change.lasts_to(change.effective)
  })
    and (every index, test in @tests { @contract.knows(test.measured) and @has_all_times(index) })
    and (every index in 1..@tests.size { @tests[index - 1].date <= @tests[index].date })
    and if @paid is some(paid) { paid <= @contract.holdback }
}

internal fn Project.validate(self) {
  claim succeeds == @is_valid()

  for name, change in @changes {
    source = Source.change(name)
    @contract.check_names(change.added, source)
    if change.until is some(last_day) and last_day < change.effective {
      fail Mismatch.ends_before_it_begins(source)
    }
  }

  for index, test in @tests {
    source = Source.test(index + 1)
    if index > 0 and test.date < @tests[index - 1].date { fail Mismatch.out_of_order(source) }
    @contract.check_names(test.measured, source)
    @check_all_times(index)
  }

  if @paid is some(paid) and paid > @contract.holdback { fail Mismatch.paid_over_holdback }
}

// Every product and station that `times` names is in the contract.
pub spec fn Contract.knows<T>(self, times: Map<Text, Map<Text, T>>) -> Bool {
  every name, stations in times {
    @products.get(name) is some(product)
      and every station, _ in stations { product.guaranteed.has(station) }
  }
}

// A misspelled name is refused, since skipping it would cost the maker a change's allowance.
fn Contract.check_names<T>(self, times: Map<Text, Map<Text, T>>, source: Source) {
  claim succeeds == @knows(times)

  for name, stations in times {
    product = @products.get(name) else fail Mismatch.unknown_product(source, name)
    for station, _ in stations {
      if not product.guaranteed.has(station) {
        fail Mismatch.unknown_station(source, name, station)
      }
    }
  }
}

// The test measures the station well enough. Or else it's partial, and the station has the same
// approved time as when it was last measured.
pub spec fn Project.has_time(self, at: Int, product: Str, station: Str) -> Bool {
  test = @tests.get(at) else return false
  terms = @contract.products.get(product) else return false
  guaranteed = terms.guaranteed.get(station) else return false
  if test.given(product, station) is some(measurement) {
    return measurement.is_usable(@contract.min_cycles, @contract.drop_longest)
      and measurement.reaches_a_tenth_of(guaranteed)
  }

  test.partial
    and @measured_in(at, product, station) is some(origin)
    and approved_time(self, @tests[origin].date, product, station)
      == approved_time(self, test.date, product, station)
}

spec fn Project.has_all_times(self, at: Int) -> Bool {
  every product, terms in @contract.products {
    every station, _ in terms.guaranteed { @has_time(at, product, station) }
  }
}

// No station is skipped, since the one that's left out could be the bottleneck.
fn Project.check_all_times(self, at: Size) {
  proved require at < @tests.size
  claim succeeds == @has_all_times(at)

  source = Source.test(at + 1)
  for product, terms in @contract.products {
    for station, guaranteed in terms.guaranteed {
      if @tests[at].measurement_at(product, station) is some(measurement) {
        check_enough_cycles(measurement, @contract, source, product, station)
        check_stops(measurement, source, product, station)
        check_a_tenth(measurement, guaranteed, source, product, station)
      } else {
        @check_carried(at, product, station)
      }
    }
  }
}

fn check_enough_cycles(
  measurement: Measurement,
  contract: Contract,
  source: Source,
  product: Str,
  station: Str,
) {
  dropped = measurement.dropped_count(contract.drop_longest)
  kept = measurement.cycle_count() - dropped
  if contract.drop_longest > 0 and measurement is :cycles(_) {
    // This may not fit in an Int.
    needed = max(i128(contract.min_cycles), i128(contract.drop_longest) + 1)
    if kept < needed {
      fail Mismatch.too_few_kept(source, product, station, kept, dropped, needed)
    }
  } else if kept < contract.min_cycles {
    fail Mismatch.too_few_cycles(source, product, station, kept, contract.min_cycles)
  }
}

fn check_stops(measurement: Measurement, source: Source, product: Str, station: Str) {
  index = measurement.find_overlong_stop() else return
  fail Mismatch.stop_too_long(source, product, station, index + 1)
}

fn check_a_tenth(
  measurement: Measurement,
  guaranteed: CycleTime,
  source: Source,
  product: Str,
  station: Str,
) {
  index = measurement.find_short_cycle(guaranteed) else return
  match measurement {
    :single(_) => fail Mismatch.time_too_short(source, product, station)
    :cycles(_) => fail Mismatch.cycle_too_short(source, product, station, index + 1)
  }
}

fn Project.check_carried(self, at: Size, product: Str, station: Str) {
  proved require at < @tests.size

  test = @tests[at]
  source = Source.test(at + 1)
  if not test.partial { fail Mismatch.not_measured(source, product, station) }
  origin =
    @find_origin(at, product, station) else fail Mismatch.nothing_to_carry(source, product, station)
  if @time_gained(@tests[origin].date, test.date, product, station) != 0 {
    fail Mismatch.allowance_changed(source, product, station)
  }
}
