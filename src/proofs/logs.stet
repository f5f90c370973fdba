// What a log of cycles or a partial retest must never do to either party, proved for every project.
// Nothing calls this code.
import ../line { Station }
import ../measurement { Cycle, Measurement, kept_cycles, ranking }
import ../project { Contract, Project, Test, approved_time }
import ../settlement { Settlement, settle }
import ../units { CycleTime, DropLongest, MinCycles }
import ./shared_steps {
  an_easier_test_costs_no_more, same_verdicts_pay_the_same, trace_to_its_test,
}
import ./terms { has_same_terms, is_judged, shown_origin }

// The station's time was really measured in the test that's given for it, in enough cycles, and it
// has the allowance that was in effect there on that day.
pub proof fn a_time_keeps_the_allowance_of_its_day(
  project: Project,
  at: Size,
  product: Str,
  station: Station,
) {
  require settle(project) returns settled and is_judged(settled, at, product, station)
  claim shown_origin(station, at) <= at
    and project.tests.get(shown_origin(station, at)) is some(origin)
    and origin.given(product, station.name) is some(measurement)
    and measurement.is_usable(project.contract.min_cycles, project.contract.drop_longest)
    and station.measured.units == measurement.mean_time(project.contract.drop_longest)
    and station.added.units == approved_time(project, origin.date, product, station.name)

  trace_to_its_test(project, at, product, station)
}

// Neither the station's time nor any cycle that was logged for it is under a tenth of its
// guarantee.
pub proof fn no_impossible_cycle_is_judged(
  project: Project,
  at: Size,
  product: Str,
  station: Station,
) {
  require settle(project) returns settled and is_judged(settled, at, product, station)
  claim 10 * station.measured.units >= station.guaranteed.units
  claim project.tests.get(shown_origin(station, at)) is some(origin)
    and origin.given(product, station.name) is some(measurement)
    and every time in running_times(measurement) { 10 * time >= station.guaranteed.units }

  trace_to_its_test(project, at, product, station)
  a_time_reaches_a_tenth(project, at, product, station.name, station.guaranteed)
}

spec fn is_settled_alike(first: Settlement, second: Settlement) -> Bool {
  first.holdback == second.holdback
    and first.adjusted_price == second.adjusted_price
    and first.payment == second.payment
    and first.tests.size == second.tests.size
    and every index, test in first.tests {
      other = second.tests[index]
      test.shortfall == other.shortfall
        and test.verdict == other.verdict
        and test.movement == other.movement
    }
}

// The projects are the same but for `min_cycles`, `drop_longest`, and what their tests measure or
// leave out.
spec fn differs_only_in_timing(first: Project, second: Project) -> Bool {
  has_same_terms(first.contract, second.contract)
    and identical(first.changes, second.changes)
    and first.paid == second.paid
    and first.tests.size == second.tests.size
    and every index, test in first.tests {
      test.date == second.tests[index].date and test.accepted == second.tests[index].accepted
    }
}

// `plain` has no minimum, and each of its tests gives every station's time as a single figure.
spec fn is_written_out(project: Project, plain: Project) -> Bool {
  differs_only_in_timing(project, plain)
    and plain.contract.min_cycles == 1
    and every index, test in plain.tests {
      plain.contract.knows(test.measured) and every product, terms in plain.contract.products {
        every station, _ in terms.guaranteed {
          test.given(product, station) is some(:single(time))
            and time.units == project.station_time(index, product, station)
        }
      }
    }
}

pub proof fn writing_the_times_out_changes_nothing(project: Project, plain: Project) {
  require is_written_out(project, plain)
  claim if settle(project) returns logged {
    settle(plain) returns written and is_settled_alike(logged, written)
  }

  if project.is_valid() {
    prove every at in 0..project.tests.size {
      every product, terms in project.contract.products {
        every station, guaranteed in terms.guaranteed {
          10 * project.station_time(at, product, station) >= guaranteed.units
        }
      }
    } by {
      a_time_reaches_a_tenth(project, at, product, station, guaranteed)
    }
  }

  same_times_are_settled_alike(project, plain)
}

// The milliseconds of each cycle that weren't a stop of the customer's.
spec fn running_times(measurement: Measurement) -> [Int] {
  match measurement {
    :single(time) => [time.units]
    :cycles(cycles) => cycles.map(cycle => cycle.running_time())
  }
}

// A single time is like a list of one cycle only if none is dropped.
spec fn is_run_alike(one: Measurement, other: Measurement, drop_longest: DropLongest) -> Bool {
  running_times(one) == running_times(other)
    and (drop_longest == 0 or (one is :single(_)) == (other is :single(_)))
}

// The tests time the same cycles, and any that's longer in one has a stop that's longer by as much.
spec fn differs_only_by_stops(first: Test, second: Test, drop_longest: DropLongest) -> Bool {
  first.partial == second.partial
    and first.measured.keys() == second.measured.keys()
    and every product: Text, station: Text {
      match (first.given(product, station), second.given(product, station)) {
        (some(one), some(other)) => is_run_alike(one, other, drop_longest)
        (none, none) => true
        else => false
      }
    }
}

pub proof fn a_customer_stop_changes_nothing(project: Project, stopped: Project) {
  require identical(stopped.contract, project.contract), differs_only_in_timing(project, stopped)
  require every index, test in project.tests {
    differs_only_by_stops(test, stopped.tests[index], project.contract.drop_longest)
  }

  claim if settle(project) returns before {
    settle(stopped) returns after and is_settled_alike(before, after)
  }

  prove every at in 0..project.tests.size {
    every product, terms in project.contract.products {
      every station, _ in terms.guaranteed {
        is_timed_alike(project, stopped, at, product, station)
      }
    }
  } by {
    stops_leave_a_station_alone(project, stopped, at, product, station)
  }

  if project.is_valid() {
    prove every index, test in stopped.tests { stopped.contract.knows(test.measured) } by {
      stops_leave_the_names_alone(project.contract, project.tests[index], test)
    }

    prove stopped.is_valid()
  }

  same_times_are_settled_alike(project, stopped)
}

// The rest of this file is the steps of those proofs.

proof fn a_mean_reaches_a_tenth(
  measurement: Measurement,
  drop_longest: DropLongest,
  guaranteed: CycleTime,
) {
  require measurement.is_usable(min_cycles: 1, drop_longest),
    measurement.reaches_a_tenth_of(guaranteed)
  claim 10 * measurement.mean_time(drop_longest) >= guaranteed.units

  if measurement is :cycles(cycles) {
    kept = kept_cycles(cycles, drop_longest)
    shortest = (guaranteed.units + 9) / 10
    prove every cycle in kept { cycle.running_time() >= shortest }
  }
}

proof fn a_time_reaches_a_tenth(
  project: Project,
  at: Size,
  product: Str,
  station: Str,
  guaranteed: CycleTime,
) {
  require project.is_valid(), at < project.tests.size
  require project.contract.products.get(product) is some(terms)
    and terms.guaranteed.get(station) == guaranteed
  claim 10 * project.station_time(at, product, station) >= guaranteed.units

  if project.measured_in(at, product, station) is some(origin)
      and project.tests[origin].given(product, station) is some(measurement) {
    prove project.has_time(origin, product, station)
    a_mean_reaches_a_tenth(measurement, project.contract.drop_longest, guaranteed)
  }
}

spec fn has_same_times(first: Project, second: Project) -> Bool {
  every at in 0..first.tests.size {
    every product, terms in first.contract.products {
      every station, _ in terms.guaranteed {
        first.station_time(at, product, station) == second.station_time(at, product, station)
      }
    }
  }
}

proof fn same_times_take_as_long(first: Project, second: Project, at: Size) {
  require differs_only_in_timing(first, second),
    has_same_times(first, second),
    at < first.tests.size
  claim first.mix_time(at) == second.mix_time(at)

  prove every product, _ in first.contract.products {
    first.part_time(product, at) == second.part_time(product, at)
  }
}

proof fn same_times_are_settled_alike(first: Project, second: Project) {
  require differs_only_in_timing(first, second), has_same_times(first, second)
  claim if settle(first) returns one and second.is_valid() {
    settle(second) returns other and is_settled_alike(one, other)
  }

  count = first.tests.size
  prove every at in 0..count { first.mix_time(at) == second.mix_time(at) } by {
    same_times_take_as_long(first, second, at)
  }

  if settle(first) returns one and settle(second) returns other {
    prove every at in 0..count {
      one.tests[at].shortfall == other.tests[at].shortfall
        and one.tests[at].verdict == other.tests[at].verdict
    } by {
      an_easier_test_costs_no_more(first, second, at)
      an_easier_test_costs_no_more(second, first, at)
    }

    same_verdicts_pay_the_same(one.tests, other.tests, first.contract.holdback, count)
  }
}

proof fn same_running_times_rank_alike(first: List<Cycle>, second: List<Cycle>) {
  spec one = ranking(first).map(cycle => cycle.running_time())
  spec other = ranking(second).map(cycle => cycle.running_time())

  require running_times(:cycles(first)) == running_times(:cycles(second))

  claim one == other

  permutation_sorted(one, other, (a, b) => a > b)
}

proof fn only_running_times_count(
  one: Measurement,
  other: Measurement,
  min_cycles: MinCycles,
  drop_longest: DropLongest,
) {
  require is_run_alike(one, other, drop_longest)
  claim one.mean_time(drop_longest) == other.mean_time(drop_longest)
  claim one.is_usable(min_cycles, drop_longest) == other.is_usable(min_cycles, drop_longest)

  if one is :cycles(first) and other is :cycles(second) {
    same_running_times_rank_alike(first, second)
    prove kept_cycles(first, drop_longest).map(cycle => cycle.running_time())
      == kept_cycles(second, drop_longest).map(cycle => cycle.running_time())
  }
}

spec fn is_timed_alike(
  first: Project,
  second: Project,
  at: Int,
  product: Str,
  station: Str,
) -> Bool {
  first.has_time(at, product, station) == second.has_time(at, product, station)
    and first.station_time(at, product, station) == second.station_time(at, product, station)
}

proof fn stops_leave_a_station_alone(
  first: Project,
  second: Project,
  at: Size,
  product: Str,
  station: Str,
) {
  require identical(second.contract, first.contract), differs_only_in_timing(first, second)
  require every index, test in first.tests {
    differs_only_by_stops(test, second.tests[index], first.contract.drop_longest)
  }

  require at < first.tests.size
  claim is_timed_alike(first, second, at, product, station)

  prove first.measured_in(at, product, station) == second.measured_in(at, product, station)

  if first.measured_in(at, product, station) is some(origin)
      and first.tests[origin].given(product, station) is some(one)
      and second.tests[origin].given(product, station) is some(other) {
    only_running_times_count(one, other, first.contract.min_cycles, first.contract.drop_longest)
  }
}

proof fn stops_leave_the_names_alone(contract: Contract, first: Test, second: Test) {
  require differs_only_by_stops(first, second, contract.drop_longest),
    contract.knows(first.measured)
  claim contract.knows(second.measured)

  prove every product, times in second.measured {
    every station, _ in times {
      second.given(product, station) is not none and first.given(product, station) is not none
    }
  }
}
