// One product on the line: its restated promise, its slowest station, and whose fault a delay is.
import ./units { CycleTime, Delay, Seconds, TooLarge }

// One station's work on one product in one test.
pub data Station {
  name: Text,
  guaranteed: CycleTime,
  added: Delay,  // by the customer's approved changes
  measured: CycleTime,
}

pub type Stations = List<Station> where it.size > 0

// The cycle times of the whole line, which turns out a part as often as its slowest station does.
pub data Pace {
  agreed: CycleTime,    // as the contract promised it
  restated: CycleTime,  // with the added time on each station's guarantee
  measured: CycleTime,
  bottleneck: Text,
  customer_delay: Delay,
  maker_delay: Delay,
}

pub fn Station.restated(self) -> CycleTime { @guaranteed.checked_add(@added) else fail TooLarge {} }

// Of several stations that are equally slow, this takes the one with the least added time, so that
// a change at one of them doesn't excuse another that limits the line just as much.
fn find_bottleneck(stations: Stations) -> Station {
  claim stations.has(result)
  claim every station in stations {
    station.measured < result.measured
      or (station.measured == result.measured and station.added >= result.added)
  }

  stations.max_by(station => (station.measured, -station.added)) else never
}

spec fn unexplained_time(pace: Pace, station: Station) -> Int {
  max(station.measured.units - max(pace.restated.units, pace.agreed.units + station.added.units), 0)
}

pub fn pace_of(stations: Stations) -> Pace {
  // Each cycle time is that of the slowest station.
  claim if succeeds {
    every station in stations {
      station.guaranteed <= result.agreed
        and station.guaranteed + station.added <= result.restated
        and station.measured <= result.measured
    }
  }

  claim if succeeds {
    any station in stations { station.guaranteed == result.agreed }
  }

  claim if succeeds {
    any station in stations { station.guaranteed + station.added == result.restated }
  }

  // The maker is charged exactly the time that neither a restated promise nor a change explains.
  claim if succeeds {
    any station in stations {
      station.name == result.bottleneck
        and station.measured == result.measured
        and result.maker_delay.units == unexplained_time(result, station)
    }
  }

  claim if succeeds {
    every station in stations {
      if station.measured == result.measured {
        result.maker_delay.units >= unexplained_time(result, station)
      }
    }
  }

  claim if succeeds {
    result.customer_delay + result.maker_delay == max(result.measured - result.agreed, 0)
  }

  agreed = stations.map(station => station.guaranteed).max() else never
  restated = stations.map(station => station.restated()).max() else never
  bottleneck = find_bottleneck(stations)

  // The maker answers only for time that's over the restated promise, and that would have been over
  // the agreed one without the customer's changes.
  over_restated = bottleneck.measured - restated
  unchanged = max(bottleneck.measured - bottleneck.added, 0)
  maker_delay = max(min(over_restated, unchanged - agreed), 0)
  Pace {
    agreed,
    restated,
    measured: bottleneck.measured,
    bottleneck: bottleneck.name,
    customer_delay: max(bottleneck.measured - agreed, 0) - maker_delay,
    maker_delay,
  }
}
