// One product on the line: its restated promise, its slowest station, and whose fault a delay is.
import ./measurement { Timing }
import ./units { CycleTime, Delay, Seconds, TooLarge }

// One station's work on one product in one test.
pub data Station {
  name: Text,
  guaranteed: CycleTime,
  added: Delay,  // by the customer's approved changes
  measured: CycleTime,
  timing: Timing? = none,  // unless this test gave the station a single time
}

pub type Stations = List<Station> where it.size > 0

// The cycle times of the whole line, which turns out a part as often as its slowest station does.
pub data Pace {
  agreed: CycleTime,    // as the contract promised it
  restated: CycleTime,  // with the added time on each station's guarantee
  measured: CycleTime,
  bottleneck: Text,
  customer_delay: Delay,
  maker_delay: Delay,
}

// A station that missed its own restated guarantee, whether or not that cost anything.
pub data SlowStation { name: Text, over_by: Delay, limits_the_line: Bool }

fn Station.restated(self) -> CycleTime { @guaranteed.checked_add(@added) else fail TooLarge {} }

// Of several stations that are equally slow, this takes the one with the least added time.
fn find_bottleneck(stations: Stations) -> Station {
  claim stations.has(result)
  claim every station in stations {
    station.measured < result.measured
      or (station.measured == result.measured and station.added >= result.added)
  }

  stations.max_by(station => (station.measured, -station.added)) else never
}

spec fn is_longest(time: Seconds, stations: [Station], time_at: fn(Station) -> Int) -> Bool {
  (every station in stations { time_at(station) <= time.units })
    and any station in stations { time_at(station) == time.units }
}

spec fn Pace.names_bottleneck(self, stations: [Station]) -> Bool {
  any station in stations {
    station.name == @bottleneck and station.measured == @measured and every other in stations {
      if other.measured == @measured { other.added >= station.added }
    }
  }
}

// Each cycle time is that of the slowest station. All the time over the restated cycle is the
// maker's delay, and the rest of the time over the agreed one is the customer's.
pub spec fn Pace.describes(self, stations: [Station]) -> Bool {
  is_longest(@agreed, stations, station => station.guaranteed.units)
    and is_longest(@restated, stations, station => station.guaranteed.units + station.added.units)
    and is_longest(@measured, stations, station => station.measured.units)
    and @maker_delay.units == max(@measured.units - @restated.units, 0)
    and @customer_delay.units + @maker_delay.units == max(@measured.units - @agreed.units, 0)
    and @names_bottleneck(stations)
}

pub fn pace_of(stations: Stations) -> Pace {
  claim fails
    == stations.any(station => station.guaranteed.units + station.added.units > Int.max_value())
  claim if succeeds { result.describes(stations) }

  agreed = stations.map(station => station.guaranteed).max() else never
  restated = stations.map(station => station.restated()).max() else never
  bottleneck = find_bottleneck(stations)
  maker_delay = max(bottleneck.measured - restated, 0)
  Pace {
    agreed,
    restated,
    measured: bottleneck.measured,
    bottleneck: bottleneck.name,
    customer_delay: max(bottleneck.measured - agreed, 0) - maker_delay,
    maker_delay,
  }
}

spec fn overrun(station: Station) -> Int {
  station.measured.units - station.guaranteed.units - station.added.units
}

// Lists the slow stations in order. Every station that ties for the slowest limits the line.
pub fn slow_stations(stations: Stations) -> List<SlowStation> {
  spec late = stations.filter(station => overrun(station) > 0)
  claim never panics
  claim result.size == late.size and every index, station in late {
    result[index].name == station.name
      and result[index].over_by.units == overrun(station)
      and result[index].limits_the_line
        == every other in stations { other.measured <= station.measured }
  }

  slowest = find_bottleneck(stations).measured
  stations
    .filter(station => station.measured - station.guaranteed > station.added)
    .map(station => SlowStation {
      name: station.name,
      over_by: station.measured - station.guaranteed - station.added,
      limits_the_line: station.measured == slowest,
    })
}
