// What a settlement starts from: the contract, the customer's changes and the tests.
import json { Json }
import time { Date }
import ./json_path
import ./line { Station, Stations }
import ./measurement { Measurement }
import ./output { Pricing }
import ./units { Amount, CycleTime, Delay, MinCycles, Quantity, TooLarge }

// Cycle times by the name of the station.
pub type Guarantees = Map<Text, CycleTime> where it.size > 0, "needs at least one station"

// `quantity` is the product's weight in the mix, such as its parts in a week.
pub data Product { quantity: Quantity, guaranteed: Guarantees }

pub type Products = Map<Text, Product> where it.size > 0, "needs at least one product"

pub data Contract {
  price: Amount,
  holdback: Amount,
  pricing: Pricing,
  products: Products,
  min_cycles: MinCycles = 1,  // for each station that a test measures
} where holdback <= price, "the holdback is more than the price"

pub type Status = approved | pending | rejected

pub data Change {
  status: Status,
  effective: Date,                     // the first day on which the changed parts are used
  until: Date? = none,                 // the last such day, if the change ends
  added: Map<Text, Map<Text, Delay>>,  // by product, and then by station
}

Change is Json { null_is_none = false }

pub data Test {
  date: Date,
  measured: Map<Text, Map<Text, Measurement>>,  // by product, and then by station
  accepted: Bool = false,  // The customer takes the line even if it fell short.
}

pub data Project {
  contract: Contract,
  changes: Map<Text, Change> = Map(),  // by name, so that none can be counted twice
  tests: List<Test> = [],
  paid: Amount? = none,  // all of the holdback that the maker has been paid so far
}

Project is Json { null_is_none = false }

// An unknown field is refused, so that a misspelled term can't fall back to its default.
pub fn parse(source: [u8]) -> Project {
  json.decode_strict<Project>(source) catch e { fail json_path.with_real_names(e, source) }
}

// A test is known by its number, counting from 1.
pub type Source = change(Text) | test(Int)

Source is Shown {
  fn text(self) -> Text {
    match self {
      :change(name) => "change {json.quote(name)}"
      :test(number) => "test {number}"
    }
  }
}

// A change, a test or a payment that doesn't fit the rest of the project.
pub type Mismatch =
  | unknown_product(source: Source, product: Text)
  | unknown_station(source: Source, product: Text, station: Text)
  | not_measured(source: Source, product: Text, station: Text)
  | too_few_cycles(source: Source, product: Text, station: Text, count: Int, needed: Int)
  | stop_too_long(source: Source, product: Text, station: Text, cycle: Int)  // counting from 1
  | out_of_order(source: Source)
  | ends_before_it_begins(source: Source)
  | paid_over_holdback

pub Mismatch is Shown {
  fn text(self) -> Text {
    match self {
      :unknown_product(source, product) =>
        "{source}: the contract has no product {json.quote(product)}"
      :unknown_station(source, product, station) =>
        "{source}: {json.quote(product)} has no station {json.quote(station)}"
      :not_measured(source, product, station) =>
        "{source}: {json.quote(product)} wasn't measured at {json.quote(station)}"
      :too_few_cycles(source, product, station, count, needed) =>
        "{source}: {json.quote(product)} has {count.with_noun("cycle", "cycles")} at "
          + "{json.quote(station)}, and needs at least {needed}"
      :stop_too_long(source, product, station, cycle) =>
        "{source}: in cycle {cycle} of {json.quote(product)} at {json.quote(station)}, "
          + `"customer_stop" must be less than "seconds"`
      :out_of_order(source) => "{source}: it's dated before the test above it"
      :ends_before_it_begins(source) => "{source}: \"until\" is before \"effective\""
      :paid_over_holdback => `"paid": it's more than the holdback`
    }
  }
}

// Every product and station that `times` names is in the contract.
spec fn Contract.knows<T>(self, times: Map<Text, Map<Text, T>>) -> Bool {
  every name, stations in times {
    @products.get(name) is some(product)
      and every station, _ in stations { product.guaranteed.has(station) }
  }
}

pub spec fn Contract.is_measured_by(self, test: Test) -> Bool {
  every name, product in @products {
    every station, _ in product.guaranteed {
      test.measured.get(name) is some(times)
        and times.get(station) is some(measurement)
        and measurement.is_usable(@min_cycles)
    }
  }
}

// The change hasn't ended before that date.
spec fn Change.lasts_to(self, date: Date) -> Bool {
  if @until is some(last_day) { date <= last_day }
}

// No name is misspelled, no change ends before it begins, no measurement is missing or unusable,
// no test is dated before the one above it, and no more is paid than the holdback.
pub spec fn Project.is_valid(self) -> Bool {
  (every _, change in @changes {
    @contract.knows(change.added) and change.lasts_to(change.effective)
  })
    and (every test in @tests {
      @contract.knows(test.measured) and @contract.is_measured_by(test)
    })
    and (every index in 1..@tests.size { @tests[index - 1].date <= @tests[index].date })
    and if @paid is some(paid) { paid <= @contract.holdback }
}

// A misspelled name is refused, since skipping it would cost the maker a change's allowance.
fn Contract.check_names<T>(self, times: Map<Text, Map<Text, T>>, source: Source) {
  claim succeeds == @knows(times)

  for name, stations in times {
    product = @products.get(name) else fail Mismatch.unknown_product(source, name)
    for station, _ in stations {
      if not product.guaranteed.has(station) {
        fail Mismatch.unknown_station(source, name, station)
      }
    }
  }
}

fn Test.measurement_at(self, product: Str, station: Str) -> read Measurement? {
  (try @measured.get(product)).get(station)
}

fn Contract.check_cycles(
  self,
  measurement: Measurement,
  source: Source,
  product: Str,
  station: Str,
) {
  claim succeeds == measurement.is_usable(@min_cycles)

  count = measurement.cycle_count()
  if count < @min_cycles {
    fail Mismatch.too_few_cycles(source, product, station, count, @min_cycles)
  }

  if measurement.find_overlong_stop() is some(index) {
    fail Mismatch.stop_too_long(source, product, station, index + 1)
  }
}

// A partial test is refused, since the station that it leaves out could be the bottleneck.
fn Contract.check_complete(self, test: Test, source: Source) {
  claim succeeds == @is_measured_by(test)

  for name, product in @products {
    for station, _ in product.guaranteed {
      measurement =
        test.measurement_at(name, station) else fail Mismatch.not_measured(source, name, station)
      @check_cycles(measurement, source, name, station)
    }
  }
}

internal fn Project.validate(self) {
  claim succeeds == @is_valid()

  for name, change in @changes {
    source = Source.change(name)
    @contract.check_names(change.added, source)
    if change.has_ended_before(change.effective) { fail Mismatch.ends_before_it_begins(source) }
  }

  for index, test in @tests {
    source = Source.test(index + 1)
    if index > 0 and test.date < @tests[index - 1].date { fail Mismatch.out_of_order(source) }
    @contract.check_names(test.measured, source)
    @contract.check_complete(test, source)
  }

  if @paid is some(paid) and paid > @contract.holdback { fail Mismatch.paid_over_holdback }
}

fn Change.has_ended_before(self, date: Date) -> Bool {
  @until is some(last_day) and last_day < date
}

fn Change.counts_on(self, date: Date) -> Bool {
  @status is :approved and @effective <= date and not @has_ended_before(date)
}

// A change adds nothing at a station that it doesn't name.
fn Change.time_at(self, product: Str, station: Str) -> Delay {
  stations = @added.get(product) else return 0
  stations.get(station) else 0
}

// The milliseconds that the approved changes in effect on that date add at a station.
pub spec fn approved_time(project: Project, date: Date, product: Str, station: Str) -> Int {
  project.changes.values().sum(change => {
    if change.status == :approved
        and change.effective <= date
        and change.lasts_to(date)
        and change.added.get(product) is some(stations)
        and stations.get(station) is some(added) {
      added.units
    } else {
      0
    }
  })
}

fn Project.added_time(self, date: Date, product: Str, station: Str) -> Delay {
  claim fails == (approved_time(self, date, product, station) > Int.max_value())
  claim if succeeds { result.units == approved_time(self, date, product, station) }

  var total: Delay = 0
  for _, change in @changes {
    if change.counts_on(date) {
      total = total.checked_add(change.time_at(product, station)) else fail TooLarge {}
    }
  }

  total
}

spec fn longest(times: [Int]) -> Int {
  claim every time in times { time <= result }
  claim result >= 0 and (result == 0 or times.has(result))

  last = times.last() else return 0
  max(longest(times[..times.size - 1]), last)
}

// The milliseconds that one part takes: the longest of its stations' restated and measured times.
pub spec fn Project.part_time(self, product: Str, test: Test) -> Int {
  terms = @contract.products.get(product) else return 0
  times = terms.guaranteed.entry_list().map(station => {
    restated = station.value.units + approved_time(self, test.date, product, station.key)
    if test.measured.get(product) is some(measured) and measured.get(station.key) is some(time) {
      max(restated, time.mean_time())
    } else {
      restated
    }
  })

  longest(times)
}

// The milliseconds that the whole mix takes in that test.
pub spec fn Project.mix_time(self, test: Test) -> Int {
  @contract.products.entry_list().sum(entry => entry.value.quantity * @part_time(entry.key, test))
}

// `stations` are exactly the product's stations, each with its own three times.
pub spec fn Project.has_stations(self, product: Str, test: Test, stations: [Station]) -> Bool {
  terms = @contract.products.get(product) else return false
  measured = test.measured.get(product) else return false
  guarantees = terms.guaranteed.entry_list()
  stations.size == guarantees.size and every index, station in stations {
    station.name == guarantees[index].key
      and station.guaranteed == guarantees[index].value
      and station.added.units == approved_time(self, test.date, product, station.name)
      and measured.get(station.name) is some(measurement)
      and station.measured.units == measurement.mean_time()
  }
}

// Sets each of a product's guarantees beside its added and measured times.
internal fn Project.stations_of(self, product: Str, test: Test) -> Stations {
  require @contract.products.has(product)
  proved require @contract.is_measured_by(test)
  claim never panics
  claim if fails { @part_time(product, test) > Int.max_value() }
  claim if succeeds { @has_stations(product, test, result) }

  @contract.products[product].guaranteed.map((name, guaranteed) => Station {
    name,
    guaranteed,
    added: @added_time(test.date, product, name),
    measured: test.measurement_at(product, name)?.time()
      else panic("a valid test measures every station"),
  })
}
