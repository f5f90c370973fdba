// The time that each station is judged on in a test, whether that test measured it or carries it.
part of project

// What the test itself gives for a station.
pub spec fn Test.given(self, product: Str, station: Str) -> Measurement? {
  times = @measured.get(product) else return none
  times.get(station)
}

fn Test.measurement_at(self, product: Str, station: Str) -> read Measurement? {
  (try @measured.get(product)).get(station)
}

// The position of the latest test, down to the one at `at`, that really measured a station.
pub spec fn Project.measured_in(self, at: Int, product: Str, station: Str) -> Int? {
  if not (0 <= at < @tests.size) { return none }
  @tests[..at + 1].find_last_where(test => test.given(product, station) is not none)
}

fn Project.find_origin(self, at: Size, product: Str, station: Str) -> Int? {
  proved require at < @tests.size
  claim result == @measured_in(at, product, station)

  @tests[..at + 1].find_last_where(test => test.measurement_at(product, station) is not none)
}

// A station's milliseconds in the test at `at`, whether it's measured or carried.
pub spec fn Project.station_time(self, at: Int, product: Str, station: Str) -> Int {
  origin = @measured_in(at, product, station) else return 0
  measurement = @tests[origin].given(product, station) else return 0
  measurement.mean_time(@contract.drop_longest)
}

// A station has a timing exactly if it was given as a list or was carried. It's that of the test
// that measured it.
spec fn Project.is_timing_of(self, at: Int, product: Str, station: Str, timing: Timing?) -> Bool {
  origin = @measured_in(at, product, station) else return false
  measurement = @tests[origin].given(product, station) else return false
  is_plain = origin == at and measurement is :single(_)
  shown = timing else return is_plain
  not is_plain
    and shown.from_test == origin + 1
    and shown.describes(measurement, @contract.drop_longest)
}

// The time that's judged for a station in the test at `at`, and how it was arrived at.
fn Project.reading_of(self, at: Size, product: Str, station: Str) -> (CycleTime, Timing?) {
  proved require at < @tests.size, @is_valid()
  proved require @contract.products.get(product) is some(terms) and terms.guaranteed.has(station)
  claim result.0.units == @station_time(at, product, station)
  claim @is_timing_of(at, product, station, result.1)

  origin =
    @find_origin(at, product, station) else panic("a valid test has a time for every station")
  measurement = @tests[origin].measurement_at(product, station) else never
  if origin == at and measurement is :single(time) { return (time, none) }

  measurement.judged_time(@contract.drop_longest, from_test: origin + 1)
}

// The station has its own added and measured times in the test at `at`, and its timing.
internal spec fn Project.has_station(self, product: Str, at: Int, station: Station) -> Bool {
  test = @tests.get(at) else return false
  station.added.units == approved_time(self, test.date, product, station.name)
    and station.measured.units == @station_time(at, product, station.name)
    and @is_timing_of(at, product, station.name, station.timing)
}

// `stations` are exactly the product's stations, each with its own three times and its timing.
pub spec fn Project.has_stations(self, product: Str, at: Int, stations: [Station]) -> Bool {
  terms = @contract.products.get(product) else return false
  guarantees = terms.guaranteed.entry_list()
  stations.size == guarantees.size and every index, station in stations {
    station.name == guarantees[index].key
      and station.guaranteed == guarantees[index].value
      and @has_station(product, at, station)
  }
}

// Sets each of a product's guarantees beside its added and measured times in the test at `at`.
internal fn Project.stations_of(self, product: Str, at: Size) -> Stations {
  require @contract.products.has(product)
  proved require at < @tests.size, @is_valid()
  claim never panics
  claim if fails { @part_time(product, at) > Int.max_value() }
  claim if succeeds { @has_stations(product, at, result) }

  date = @tests[at].date
  @contract.products[product].guaranteed.map((name, guaranteed) => {
    (measured, timing) = @reading_of(at, product, name)
    prove measured.units == @station_time(at, product, name)
    prove @is_timing_of(at, product, name, timing)
    Station { name, guaranteed, added: @added_time(date, product, name), measured, timing }
  })
}
