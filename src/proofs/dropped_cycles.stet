// What dropping the longest cycles must never do to either party, proved for every list of cycles.
// Nothing calls this code.
import ../line { Station }
import ../measurement { Cycle, Measurement, kept_cycles, ranking }
import ../project { Project }
import ../settlement { settle }
import ../units { DropLongest }
import ./shared_steps { trace_to_its_test }
import ./terms { is_judged }

// If the station has a row, it accounts for every cycle that was logged in the test that it names.
pub proof fn no_cycle_goes_missing(project: Project, at: Size, product: Str, station: Station) {
  require settle(project) returns settled and is_judged(settled, at, product, station)
  claim if station.timing is some(timing) {
    project.tests.get(timing.from_test - 1) is some(origin)
      and origin.given(product, station.name) is some(measurement)
      and timing.cycles >= project.contract.min_cycles
      and 0 <= timing.dropped <= project.contract.drop_longest
      and timing.cycles + timing.dropped == measurement.cycle_count()
  }

  trace_to_its_test(project, at, product, station)
}

// No station is judged on the best few of its cycles, in the test that logged them or a later one.
pub proof fn most_of_a_log_is_kept(project: Project, at: Size, product: Str, station: Station) {
  require settle(project) returns settled and is_judged(settled, at, product, station)
  claim if station.timing is some(timing) { timing.cycles > timing.dropped }

  trace_to_its_test(project, at, product, station)
}

pub proof fn only_the_longest_are_dropped(cycles: List<Cycle>, drop_longest: DropLongest) {
  spec kept = kept_cycles(cycles, drop_longest)
  spec dropped = ranking(cycles)[..min(drop_longest, cycles.size)]
  claim is_permutation(dropped + kept, cycles)
  claim every one in kept {
    every other in dropped { one.running_time() <= other.running_time() }
  }
}

pub proof fn dropping_none_keeps_every_cycle(cycles: List<Cycle>) {
  claim is_permutation(kept_cycles(cycles, 0), cycles)
  claim Measurement.cycles(cycles).mean_time(drop_longest: 0)
    == cycles.sum(cycle => cycle.seconds.units - cycle.customer_stop.units) / max(cycles.size, 1)
}

// That holds even if it changes which cycles are dropped.
pub proof fn a_faster_cycle_never_lengthens_a_time(
  slow: List<Cycle>,
  fast: List<Cycle>,
  drop_longest: DropLongest,
) {
  require fast.size == slow.size
  require every index, cycle in fast { cycle.running_time() <= slow[index].running_time() }
  claim Measurement.cycles(fast).mean_time(drop_longest)
    <= Measurement.cycles(slow).mean_time(drop_longest)

  prove every rank in 0..fast.size {
    ranking(fast)[rank].running_time() <= ranking(slow)[rank].running_time()
  } by {
    each_rank_is_no_slower(slow, fast, rank)
  }

  total_is_no_larger(kept_cycles(slow, drop_longest), kept_cycles(fast, drop_longest))
}

// The rest of this file is the steps of those proofs.

spec fn count_reaching(cycles: [Cycle], time: Int) -> Int {
  cycles.count(cycle => cycle.running_time() >= time)
}

proof fn rank_is_a_count(cycles: List<Cycle>, rank: Size, time: Int) {
  spec ranked = ranking(cycles)

  require rank < cycles.size

  claim (ranked[rank].running_time() >= time) == (count_reaching(cycles, time) > rank)

  if ranked[rank].running_time() >= time {
    prove count_reaching(ranked[..rank + 1], time) == rank + 1
  } else {
    prove count_reaching(ranked[rank..], time) == 0
  }
}

proof fn each_rank_is_no_slower(slow: List<Cycle>, fast: List<Cycle>, rank: Size) {
  require rank < fast.size, fast.size == slow.size
  require every index, cycle in fast { cycle.running_time() <= slow[index].running_time() }
  claim ranking(fast)[rank].running_time() <= ranking(slow)[rank].running_time()

  // Every fast cycle that reaches this time has a slow one that does too.
  time = ranking(fast)[rank].running_time()
  rank_is_a_count(fast, rank, time)
  rank_is_a_count(slow, rank, time)
}

proof fn total_is_no_larger(slow: [Cycle], fast: [Cycle]) {
  require fast.size == slow.size
  require every index, cycle in fast { cycle.running_time() <= slow[index].running_time() }
  claim fast.sum(cycle => cycle.running_time()) <= slow.sum(cycle => cycle.running_time())

  if fast.size > 0 {
    total_is_no_larger(slow[..slow.size - 1], fast[..fast.size - 1])
  }
}
