// What a settlement starts from: the contract, the customer's changes and the tests.
import json { Json }
import time { Date }
import ./json_path
import ./line { Station, Stations, Timing }
import ./measurement { Measurement, kept_cycles }
import ./output { Pricing }
import ./units { Amount, CycleTime, Delay, DropLongest, MinCycles, Quantity, TooLarge }
import ./written_money

// Cycle times by the name of the station.
pub type Guarantees = Map<Text, CycleTime> where it.size > 0, "needs at least one station"

// `quantity` is the product's weight in the mix, such as its parts in a week.
pub data Product { quantity: Quantity, guaranteed: Guarantees }

pub type Products = Map<Text, Product> where it.size > 0, "needs at least one product"

pub data Contract {
  price: Amount,
  holdback: Amount,
  pricing: Pricing,
  products: Products,
  min_cycles: MinCycles = 1,      // to be kept, for each station that a test measures
  drop_longest: DropLongest = 0,  // from each list of cycles
} where holdback <= price, "the holdback is more than the price"

pub type Status = approved | pending | rejected

pub data Change {
  status: Status,
  effective: Date,                     // the first day on which the changed parts are used
  until: Date? = none,                 // the last such day, if the change ends
  added: Map<Text, Map<Text, Delay>>,  // by product, and then by station
}

Change is Json { null_is_none = false }

// Whether a change adds its time in a test, or else the first of these reasons why it doesn't.
pub type Counted = pending | rejected | begins(effective: Date) | ended(until: Date) | yes

pub data ListedChange { name: Text, counted: Counted }

pub data Test {
  date: Date,
  measured: Map<Text, Map<Text, Measurement>>,  // by product, and then by station
  accepted: Bool = false,  // The customer takes the line even if it fell short.
  partial: Bool = false,  // A station that's left out is carried from a test above.
}

pub data Project {
  contract: Contract,
  changes: Map<Text, Change> = Map(),  // by name, so that none can be counted twice
  tests: List<Test> = [],
  paid: Amount? = none,  // all of the holdback that the maker has been paid so far
}

Project is Json { null_is_none = false }

// An unknown field is refused, so that a misspelled term can't fall back to its default.
pub fn parse(source: [u8]) -> Project {
  // This comes first, since a price that's misread could be refused as less than the holdback.
  written_money.check_places(source)
  json.decode_strict<Project>(source) catch e { fail json_path.with_real_names(e, source) }
}

// A test is known by its number, counting from 1.
pub type Source = change(Text) | test(Int)

Source is Shown {
  fn text(self) -> Text {
    match self {
      :change(name) => "change {json.quote(name)}"
      :test(number) => "test {number}"
    }
  }
}

// A change, a test or a payment that doesn't fit the rest of the project.
pub type Mismatch =
  | unknown_product(source: Source, product: Text)
  | unknown_station(source: Source, product: Text, station: Text)
  | not_measured(source: Source, product: Text, station: Text)
  | nothing_to_carry(source: Source, product: Text, station: Text)
  | allowance_changed(source: Source, product: Text, station: Text)
  | too_few_cycles(source: Source, product: Text, station: Text, count: Int, needed: Int)
  | too_few_kept(
    source: Source,
    product: Text,
    station: Text,
    kept: Int,
    dropped: Int,
    needed: i128,
  )
  | stop_too_long(source: Source, product: Text, station: Text, cycle: Int)    // counting from 1
  | cycle_too_short(source: Source, product: Text, station: Text, cycle: Int)  // counting from 1
  | time_too_short(source: Source, product: Text, station: Text)
  | out_of_order(source: Source)
  | ends_before_it_begins(source: Source)
  | paid_over_holdback

pub Mismatch is Shown {
  fn text(self) -> Text {
    match self {
      :unknown_product(source, product) =>
        "{source}: the contract has no product {json.quote(product)}"
      :unknown_station(source, product, station) =>
        "{source}: {json.quote(product)} has no station {json.quote(station)}"
      :not_measured(source, product, station) =>
        "{source}: {json.quote(product)} wasn't measured at {json.quote(station)}"
      :nothing_to_carry(source, product, station) =>
        "{source}: {json.quote(product)} wasn't measured at {json.quote(station)}, "
          + "in this test or any above it"
      :allowance_changed(source, product, station) =>
        "{source}: {json.quote(product)} must be measured again at {json.quote(station)}, "
          + "because its approved time has changed"
      :too_few_cycles(source, product, station, count, needed) =>
        "{source}: {json.quote(product)} has {count.with_noun("cycle", "cycles")} at "
          + "{json.quote(station)}, and needs at least {needed}"
      :too_few_kept(source, product, station, kept, dropped, needed) =>
        "{source}: {json.quote(product)} keeps {kept.with_noun("cycle", "cycles")} at "
          + "{json.quote(station)} with {dropped} dropped, and needs at least {needed}"
      :stop_too_long(source, product, station, cycle) =>
        "{source}: in cycle {cycle} of {json.quote(product)} at {json.quote(station)}, "
          + `"customer_stop" must be less than "seconds"`
      :cycle_too_short(source, product, station, cycle) =>
        "{source}: in cycle {cycle} of {json.quote(product)} at {json.quote(station)}, "
          + "the time less any stop is under a tenth of the guaranteed time"
      :time_too_short(source, product, station) =>
        "{source}: the time of {json.quote(product)} at {json.quote(station)} "
          + "is under a tenth of the guaranteed time"
      :out_of_order(source) => "{source}: it's dated before the test above it"
      :ends_before_it_begins(source) => "{source}: \"until\" is before \"effective\""
      :paid_over_holdback => `"paid": it's more than the holdback`
    }
  }
}

// Every product and station that `times` names is in the contract.
pub spec fn Contract.knows<T>(self, times: Map<Text, Map<Text, T>>) -> Bool {
  every name, stations in times {
    @products.get(name) is some(product)
      and every station, _ in stations { product.guaranteed.has(station) }
  }
}

// What the test itself gives for a station.
pub spec fn Test.given(self, product: Str, station: Str) -> Measurement? {
  times = @measured.get(product) else return none
  times.get(station)
}

// The position of the latest test, down to the one at `at`, that really measured a station.
pub spec fn Project.measured_in(self, at: Int, product: Str, station: Str) -> Int? {
  if not (0 <= at < @tests.size) { return none }
  @tests[..at + 1].find_last_where(test => test.given(product, station) is not none)
}

// A station's milliseconds in the test at `at`, whether it's measured or carried.
pub spec fn Project.station_time(self, at: Int, product: Str, station: Str) -> Int {
  origin = @measured_in(at, product, station) else return 0
  measurement = @tests[origin].given(product, station) else return 0
  measurement.mean_time(@contract.drop_longest)
}

// The test measures the station well enough. Or else it's partial, and the station has the same
// approved time as when it was last measured.
pub spec fn Project.has_time(
  self,
  at: Int,
  product: Str,
  station: Str,
  guaranteed: CycleTime,
) -> Bool {
  test = @tests.get(at) else return false
  if test.given(product, station) is some(measurement) {
    return measurement.is_usable(@contract.min_cycles, @contract.drop_longest)
      and measurement.reaches_a_tenth_of(guaranteed)
  }

  test.partial
    and @measured_in(at, product, station) is some(origin)
    and approved_time(self, @tests[origin].date, product, station)
      == approved_time(self, test.date, product, station)
}

spec fn Project.has_all_times(self, at: Int) -> Bool {
  every name, product in @contract.products {
    every station, guaranteed in product.guaranteed { @has_time(at, name, station, guaranteed) }
  }
}

// The change hasn't ended before that date.
spec fn Change.lasts_to(self, date: Date) -> Bool {
  if @until is some(last_day) { date <= last_day }
}

// No name is misspelled, no change ends before it begins, every test has a time for every
// station, no test is dated before the one above it, and no more is paid than the holdback.
pub spec fn Project.is_valid(self) -> Bool {
  (every _, change in @changes {
    @contract.knows(change.added) and change.lasts_to(change.effective)
  })
    and (every index, test in @tests { @contract.knows(test.measured) and @has_all_times(index) })
    and (every index in 1..@tests.size { @tests[index - 1].date <= @tests[index].date })
    and if @paid is some(paid) { paid <= @contract.holdback }
}

// A misspelled name is refused, since skipping it would cost the maker a change's allowance.
fn Contract.check_names<T>(self, times: Map<Text, Map<Text, T>>, source: Source) {
  claim succeeds == @knows(times)

  for name, stations in times {
    product = @products.get(name) else fail Mismatch.unknown_product(source, name)
    for station, _ in stations {
      if not product.guaranteed.has(station) {
        fail Mismatch.unknown_station(source, name, station)
      }
    }
  }
}

fn Test.measurement_at(self, product: Str, station: Str) -> read Measurement? {
  (try @measured.get(product)).get(station)
}

fn Project.find_origin(self, at: Size, product: Str, station: Str) -> Int? {
  proved require at < @tests.size
  claim result == @measured_in(at, product, station)

  @tests[..at + 1].find_last_where(test => test.measurement_at(product, station) is not none)
}

fn Contract.check_cycles(
  self,
  measurement: Measurement,
  source: Source,
  product: Str,
  station: Str,
  guaranteed: CycleTime,
) {
  claim succeeds
    == (measurement.is_usable(@min_cycles, @drop_longest)
      and measurement.reaches_a_tenth_of(guaranteed))

  dropped = measurement.dropped_count(@drop_longest)
  kept = measurement.cycle_count() - dropped
  if @drop_longest > 0 and measurement is :cycles(_) {
    needed = max(i128(@min_cycles), i128(@drop_longest) + 1)  // This may not fit in an Int.
    if kept < needed {
      fail Mismatch.too_few_kept(source, product, station, kept, dropped, needed)
    }
  } else if kept < @min_cycles {
    fail Mismatch.too_few_cycles(source, product, station, kept, @min_cycles)
  }

  if measurement.find_overlong_stop() is some(index) {
    fail Mismatch.stop_too_long(source, product, station, index + 1)
  }

  if measurement.find_short_cycle(guaranteed) is some(index) {
    if measurement is :single(_) { fail Mismatch.time_too_short(source, product, station) }
    fail Mismatch.cycle_too_short(source, product, station, index + 1)
  }
}

// No station is skipped, since the one that's left out could be the bottleneck.
fn Project.check_time(self, at: Size, product: Str, station: Str, guaranteed: CycleTime) {
  proved require at < @tests.size
  claim succeeds == @has_time(at, product, station, guaranteed)

  test = @tests[at]
  source = Source.test(at + 1)
  if test.measurement_at(product, station) is some(measurement) {
    return @contract.check_cycles(measurement, source, product, station, guaranteed)
  }

  if not test.partial { fail Mismatch.not_measured(source, product, station) }
  origin =
    @find_origin(at, product, station) else fail Mismatch.nothing_to_carry(source, product, station)
  if @time_gained(@tests[origin].date, test.date, product, station) != 0 {
    fail Mismatch.allowance_changed(source, product, station)
  }
}

fn Project.check_all_times(self, at: Size) {
  proved require at < @tests.size
  claim succeeds == @has_all_times(at)

  for name, product in @contract.products {
    for station, guaranteed in product.guaranteed { @check_time(at, name, station, guaranteed) }
  }
}

internal fn Project.validate(self) {
  claim succeeds == @is_valid()

  for name, change in @changes {
    source = Source.change(name)
    @contract.check_names(change.added, source)
    if change.until is some(last_day) and last_day < change.effective {
      fail Mismatch.ends_before_it_begins(source)
    }
  }

  for index, test in @tests {
    source = Source.test(index + 1)
    if index > 0 and test.date < @tests[index - 1].date { fail Mismatch.out_of_order(source) }
    @contract.check_names(test.measured, source)
    @check_all_times(index)
  }

  if @paid is some(paid) and paid > @contract.holdback { fail Mismatch.paid_over_holdback }
}

fn Change.counted_on(self, date: Date) -> Counted {
  match @status {
    :pending => :pending
    :rejected => :rejected
    :approved if date < @effective => :begins(@effective)
    :approved if @until is some(last_day) and last_day < date => :ended(last_day)
    :approved => :yes
  }
}

fn Change.counts_on(self, date: Date) -> Bool { @counted_on(date) is :yes }

// What's said of the change is true on that date, and no earlier reason fits.
spec fn Change.is_marked(self, date: Date, counted: Counted) -> Bool {
  match counted {
    :pending => @status == :pending
    :rejected => @status == :rejected
    :begins(day) => @status == :approved and day == @effective and date < day
    :ended(day) => @status == :approved and @until == day and @effective <= date and day < date
    :yes => @status == :approved and @effective <= date and @lasts_to(date)
  }
}

// `listed` is exactly the project's changes, in order, each as it stands on that date.
pub spec fn Project.has_changes(self, date: Date, listed: [ListedChange]) -> Bool {
  changes = @changes.entry_list()
  listed.size == changes.size and every index, change in listed {
    change.name == changes[index].key and changes[index].value.is_marked(date, change.counted)
  }
}

internal fn Project.changes_on(self, date: Date) -> List<ListedChange> {
  claim @has_changes(date, result)

  @changes.map((name, change) => ListedChange { name, counted: change.counted_on(date) })
}

// A change adds nothing at a station that it doesn't name. This is inlined for speed, since it
// runs for every change at every station.
inline fn Change.time_at(self, product: Str, station: Str) -> Delay {
  stations = @added.get(product) else return 0
  stations.get(station) else 0
}

// The milliseconds that the approved changes in effect on that date add at a station.
pub spec fn approved_time(project: Project, date: Date, product: Str, station: Str) -> Int {
  project.changes.values().sum(change => {
    if change.status == :approved
        and change.effective <= date
        and change.lasts_to(date)
        and change.added.get(product) is some(stations)
        and stations.get(station) is some(added) {
      added.units
    } else {
      0
    }
  })
}

fn Project.added_time(self, date: Date, product: Str, station: Str) -> Delay {
  claim fails == (approved_time(self, date, product, station) > Int.max_value())
  claim if succeeds { result.units == approved_time(self, date, product, station) }

  var total: Delay = 0
  for _, change in @changes {
    if change.counts_on(date) {
      total = total.checked_add(change.time_at(product, station)) else fail TooLarge {}
    }
  }

  total
}

// The milliseconds by which a station's approved time is longer on the second day. Only the changes
// that began or ended in between are looked up, since lookups are the slow part.
fn Project.time_gained(self, first: Date, second: Date, product: Str, station: Str) -> i128 {
  claim result
    == approved_time(self, second, product, station) - approved_time(self, first, product, station)

  var gained: i128 = 0
  for _, change in @changes {
    if change.counts_on(first) == change.counts_on(second) { continue }
    added = i128(change.time_at(product, station).units)
    gained += if change.counts_on(second) { added } else { -added }
  }

  gained
}

spec fn longest(times: [Int]) -> Int {
  claim every time in times { time <= result }
  claim result >= 0 and (result == 0 or times.has(result))

  last = times.last() else return 0
  max(longest(times[..times.size - 1]), last)
}

// The milliseconds that one part takes: the longest of its stations' restated and measured times.
pub spec fn Project.part_time(self, product: Str, at: Int) -> Int {
  test = @tests.get(at) else return 0
  terms = @contract.products.get(product) else return 0
  times = terms.guaranteed.entry_list().map(station => {
    restated = station.value.units + approved_time(self, test.date, product, station.key)
    max(restated, @station_time(at, product, station.key))
  })

  longest(times)
}

// The milliseconds that the whole mix takes in the test at `at`.
pub spec fn Project.mix_time(self, at: Int) -> Int {
  @contract.products.entry_list().sum(entry => entry.value.quantity * @part_time(entry.key, at))
}

// A station that was given as a list or was carried has the count and the stops of the cycles that
// it's judged by, the count of the others, and the number of their test. No other has a timing.
spec fn Project.is_timing_of(self, at: Int, product: Str, station: Str, timing: Timing?) -> Bool {
  origin = @measured_in(at, product, station) else return false
  measurement = @tests[origin].given(product, station) else return false
  shown = timing else return origin == at and measurement is :single(_)
  shown.from_test == origin + 1 and match measurement {
    :single(_) =>
      origin < at and shown.cycles == 1 and shown.dropped == 0 and shown.customer_stops_ms == 0
    :cycles(cycles) => {
      kept = kept_cycles(cycles, @contract.drop_longest)
      shown.cycles == kept.size
        and shown.dropped == min(@contract.drop_longest, cycles.size)
        and shown.customer_stops_ms == kept.sum(cycle => cycle.customer_stop.units)
    }
  }
}

// `stations` are exactly the product's stations, each with its own three times and its timing.
pub spec fn Project.has_stations(self, product: Str, at: Int, stations: [Station]) -> Bool {
  test = @tests.get(at) else return false
  terms = @contract.products.get(product) else return false
  guarantees = terms.guaranteed.entry_list()
  stations.size == guarantees.size and every index, station in stations {
    station.name == guarantees[index].key
      and station.guaranteed == guarantees[index].value
      and station.added.units == approved_time(self, test.date, product, station.name)
      and station.measured.units == @station_time(at, product, station.name)
      and @is_timing_of(at, product, station.name, station.timing)
  }
}

// The time that's judged for a station in the test at `at`, and how it was arrived at.
fn Project.reading_of(self, at: Size, product: Str, station: Str) -> (CycleTime, Timing?) {
  proved require at < @tests.size, @is_valid()
  proved require @contract.products.get(product) is some(terms) and terms.guaranteed.has(station)
  claim result.0.units == @station_time(at, product, station)
  claim @is_timing_of(at, product, station, result.1)

  origin =
    @find_origin(at, product, station) else panic("a valid test has a time for every station")
  measurement = @tests[origin].measurement_at(product, station) else never
  if origin == at and measurement is :single(time) { return (time, none) }

  kept = measurement.tally(@contract.drop_longest)
  timing = Timing {
    cycles: kept.cycles,
    dropped: measurement.dropped_count(@contract.drop_longest),
    customer_stops_ms: kept.customer_stops_ms,
    from_test: origin + 1,
  }

  (kept.time, timing)
}

// Sets each of a product's guarantees beside its added and measured times in the test at `at`.
internal fn Project.stations_of(self, product: Str, at: Size) -> Stations {
  require @contract.products.has(product)
  proved require at < @tests.size, @is_valid()
  claim never panics
  claim if fails { @part_time(product, at) > Int.max_value() }
  claim if succeeds { @has_stations(product, at, result) }

  date = @tests[at].date
  @contract.products[product].guaranteed.map((name, guaranteed) => {
    (measured, timing) = @reading_of(at, product, name)
    prove measured.units == @station_time(at, product, name)
    prove @is_timing_of(at, product, name, timing)
    Station { name, guaranteed, added: @added_time(date, product, name), measured, timing }
  })
}
