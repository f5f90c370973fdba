// What a test measured at one station, and the time that's judged for it.
import json { Json }
import ./units { CycleTime, Delay, MinCycles, Seconds }

pub data Cycle {
  seconds: CycleTime,
  customer_stop: Delay = 0,  // the part of it when the station stood still for the customer
}

// In JSON, a cycle is either its seconds or an object.
type CycleJson = seconds(CycleTime) | object(CycleObject)
data CycleObject { seconds: CycleTime, customer_stop: Delay = 0 }

CycleJson is Json { tag = :untagged }

pub Cycle is StandIn {
  fn stand_in(self) -> CycleJson {
    :object(CycleObject { seconds: @seconds, customer_stop: @customer_stop })
  }

  fn from_stand_in(take written: CycleJson) -> Cycle? {
    match written {
      :seconds(seconds) => Cycle { seconds }
      :object(cycle) => Cycle { seconds: cycle.seconds, customer_stop: cycle.customer_stop }
    }
  }
}

pub type Measurement = single(CycleTime) | cycles(List<Cycle>)

pub Measurement is Json { tag = :untagged }

// There are enough cycles, and the station ran for some part of each.
pub spec fn Measurement.is_usable(self, min_cycles: MinCycles) -> Bool {
  match self {
    :single(_) => min_cycles == 1
    :cycles(cycles) => cycles.size >= min_cycles
      and every cycle in cycles { cycle.customer_stop < cycle.seconds }
  }
}

// The station's milliseconds: the mean of its cycles, each less its stop, rounded down.
pub spec fn Measurement.mean_time(self) -> Int {
  match self {
    :single(time) => time.units
    :cycles(cycles) =>
      cycles.sum(cycle => cycle.seconds.units - cycle.customer_stop.units) / max(cycles.size, 1)
  }
}

internal fn Measurement.cycle_count(self) -> Size {
  match self {
    :single(_) => 1
    :cycles(cycles) => cycles.size
  }
}

internal fn Measurement.customer_stops_ms(self) -> i128 {
  :cycles(cycles) = self else return 0
  cycles.sum(cycle => i128(cycle.customer_stop.units))
}

// The position of the first cycle whose stop leaves no time for the station to run.
internal fn Measurement.find_overlong_stop(self) -> Int? {
  :cycles(cycles) = self else return none
  cycles.find_where(cycle => cycle.customer_stop >= cycle.seconds)
}

internal fn Measurement.time(self) -> CycleTime {
  proved require @is_usable(min_cycles: 1)
  claim result.units == @mean_time()

  match self {
    :single(time) => time
    :cycles(cycles) => {
      // A mean always fits in `Seconds`, even if the total doesn't.
      running = cycles.sum(cycle => i128(cycle.seconds.units - cycle.customer_stop.units))
      Seconds.units(Int(running / cycles.size))
    }
  }
}
