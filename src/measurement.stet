// What a test measured at one station, and the time that's judged for it.
import json { Json }
import ./units { CycleTime, Delay, DropLongest, MinCycles, Seconds }

pub data Cycle {
  seconds: CycleTime,
  customer_stop: Delay = 0,  // the part of it when the station stood still for the customer
}

// In JSON, a cycle is either its seconds or an object.
type CycleJson = seconds(CycleTime) | object(CycleObject)
data CycleObject { seconds: CycleTime, customer_stop: Delay = 0 }

CycleJson is Json { tag = :untagged }

pub Cycle is StandIn {
  fn stand_in(self) -> CycleJson {
    :object(CycleObject { seconds: @seconds, customer_stop: @customer_stop })
  }

  fn from_stand_in(take written: CycleJson) -> Cycle? {
    match written {
      :seconds(seconds) => Cycle { seconds }
      :object(cycle) => Cycle { seconds: cycle.seconds, customer_stop: cycle.customer_stop }
    }
  }
}

pub type Measurement = single(CycleTime) | cycles(List<Cycle>)

pub Measurement is Json { tag = :untagged }

// Enough cycles are kept, and more than are dropped. The station ran for some part of each, even of
// those that aren't kept.
pub spec fn Measurement.is_usable(self, min_cycles: MinCycles, drop_longest: DropLongest) -> Bool {
  match self {
    :single(_) => min_cycles == 1
    :cycles(cycles) => cycles.size - drop_longest >= min_cycles
      and cycles.size - drop_longest > drop_longest
      and every cycle in cycles { cycle.customer_stop < cycle.seconds }
  }
}

// No cycle, less its stop, is under a tenth of the guarantee, even of those that aren't kept.
pub spec fn Measurement.reaches_a_tenth_of(self, guaranteed: CycleTime) -> Bool {
  match self {
    :single(time) => 10 * time.units >= guaranteed.units
    :cycles(cycles) => every cycle in cycles { 10 * cycle.running_time() >= guaranteed.units }
  }
}

pub spec fn Cycle.running_time(self) -> Int { @seconds.units - @customer_stop.units }

// The cycles in the order that they're dropped: the longest first, and any that tie as they're
// listed.
pub spec fn ranking(cycles: List<Cycle>) -> [Cycle] {
  opaque

  claim is_permutation(result, cycles) and result.size == cycles.size
  claim result.sorted((a, b) => a.running_time() > b.running_time())
  claim keeps_ties(result, cycles, (a, b) => a.running_time() > b.running_time())

  cycles.sorted_by(cycle => cycle.customer_stop.units - cycle.seconds.units)
}

pub spec fn kept_cycles(cycles: List<Cycle>, drop_longest: DropLongest) -> [Cycle] {
  ranking(cycles)[min(drop_longest, cycles.size)..]
}

// The station's milliseconds: the mean of the cycles that are kept, each less its stop, rounded
// down.
pub spec fn Measurement.mean_time(self, drop_longest: DropLongest) -> Int {
  match self {
    :single(time) => time.units
    :cycles(cycles) => {
      kept = kept_cycles(cycles, drop_longest)
      kept.sum(cycle => cycle.running_time()) / max(kept.size, 1)
    }
  }
}

internal fn Measurement.cycle_count(self) -> Size {
  match self {
    :single(_) => 1
    :cycles(cycles) => cycles.size
  }
}

// A single time is taken as it is.
internal fn Measurement.dropped_count(self, drop_longest: DropLongest) -> Size {
  :cycles(cycles) = self else return 0
  min(drop_longest, cycles.size)
}

// The position of the first cycle whose stop leaves no time for the station to run.
internal fn Measurement.find_overlong_stop(self) -> Int? {
  :cycles(cycles) = self else return none
  cycles.find_where(cycle => cycle.customer_stop >= cycle.seconds)
}

fn Cycle.running_ms(self) -> Int { @seconds.units - @customer_stop.units }

// The position of the first cycle that's too short to be real. A single time counts as one cycle.
internal fn Measurement.find_short_cycle(self, guaranteed: CycleTime) -> Int? {
  shortest_ms = guaranteed.units.ceil_div(10)
  match self {
    :single(time) => if time.units < shortest_ms { 0 } else { none }
    :cycles(cycles) => cycles.find_where(cycle => cycle.running_ms() < shortest_ms)
  }
}

// A cycle's length leaves out its stop, or the customer's stoppage could use up a drop that the
// maker needs. Of equally long cycles, the first in the list comes first.
fn longest_first(cycles: List<Cycle>) -> List<Cycle> {
  claim result == ranking(cycles)

  var ranked = copy cycles
  ranked.sort_by_int(cycle => -cycle.running_ms())
  proof stable_sorts_agree(
    ranked,
    ranking(cycles),
    cycles,
    (a, b) => a.running_time() > b.running_time(),
  )
  ranked
}

// How a station's measured time was arrived at.
pub data Timing {
  cycles: Int,  // that were kept
  dropped: Int = 0,
  customer_stops_ms: i128,  // the total in the cycles kept, which needn't fit in `Seconds`
  from_test: Int,           // the test that measured it, counting from 1
}

// It has the count and the stops of the cycles that are kept, and the count of the others.
internal spec fn Timing.describes(
  self,
  measurement: Measurement,
  drop_longest: DropLongest,
) -> Bool {
  match measurement {
    :single(_) => @cycles == 1 and @dropped == 0 and @customer_stops_ms == 0
    :cycles(cycles) => {
      kept = kept_cycles(cycles, drop_longest)
      @cycles == kept.size
        and @dropped == min(drop_longest, cycles.size)
        and @customer_stops_ms == kept.sum(cycle => cycle.customer_stop.units)
    }
  }
}

fn time_of(kept: [Cycle], dropped: Int, from_test: Int) -> (CycleTime, Timing) {
  proved require kept.size > 0, every cycle in kept { cycle.customer_stop < cycle.seconds }
  claim result.0.units == kept.sum(cycle => cycle.running_time()) / max(kept.size, 1)
  claim result.1.customer_stops_ms == kept.sum(cycle => cycle.customer_stop.units)
  claim result.1.cycles == kept.size

  // A mean always fits in `Seconds`, even if the total doesn't.
  running = kept.sum(cycle => i128(cycle.running_ms()))
  mean = Seconds.units(Int(running / kept.size))
  customer_stops_ms = kept.sum(cycle => i128(cycle.customer_stop.units))
  (mean, Timing { cycles: kept.size, dropped, customer_stops_ms, from_test })
}

// The time that's judged for a measurement of that test, and how it was arrived at.
internal fn Measurement.judged_time(
  self,
  drop_longest: DropLongest,
  from_test: Int,
) -> (CycleTime, Timing) {
  proved require @is_usable(min_cycles: 1, drop_longest)
  claim result.0.units == @mean_time(drop_longest)
  claim result.1.describes(self, drop_longest) and result.1.from_test == from_test

  match self {
    :single(time) => (time, Timing { cycles: 1, customer_stops_ms: 0, from_test })
    // This saves a copy and a sort.
    :cycles(cycles) if drop_longest == 0 => time_of(cycles, 0, from_test)
    :cycles(cycles) => time_of(longest_first(cycles)[drop_longest..], drop_longest, from_test)
  }
}
