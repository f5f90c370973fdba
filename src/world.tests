// Projects that the tests draw at random, in plain numbers. A `DrawnChange` is written as a
// `Change`, and so on. Times are in milliseconds, and money is in cents.
import ./parsing
import ./project { Project, Status }

type Small = Int where 1 <= it <= 6
type Large = Int where 1 <= it <= 100_000_000
type Nudge = Int where -1 <= it <= 1
type Index = Int where 0 <= it < 12
type Few = Int where 1 <= it <= 3
type Gap = Int where 0 <= it <= 2
type Cents = Int where 0 <= it <= 100_000_000_000
type Millionths = Int where 0 <= it <= 1_000_000

// Whole seconds from so small a range often tie, and a nudge just misses a tie.
pub type Time = whole(Small) | nudged(Small, Nudge) | free(Large)

// A speed that's `restated` is the station's restated guarantee, give or take a millisecond.
pub type Speed = timed(Time) | restated(Nudge)

// A cycle's stop comes on top of its speed. A `plain` cycle is written as a number, and the others
// as objects.
pub type Stop = plain | left_out | zero | lasting(Time)
pub data DrawnCycle { speed: Speed, stop: Stop }
pub type DrawnCycles = List<DrawnCycle> where 1 <= it.size <= 9
pub type DrawnMeasurement = single(Speed) | logged(DrawnCycles)

pub type Count = few(Small) | many(Large)
pub type Tolerance = left_out | zero | points(Small) | free(Millionths)

// Free amounts are often 0 or reach the cap at once, so the other cases keep the money moving.
pub type Stakes = usual | scaled(Large) | free(holdback: Cents, per_point: Cents)

// `all` is the whole holdback, which is often just what's released, and `nearly_all` a cent less.
pub type Paid = left_out | nothing | share(Millionths) | nearly_all | all

// The fewest cycles that the contract asks for.
pub type Minimum = left_out | one | few(Small)

// How many of a list's longest cycles the contract drops.
pub type Dropped = left_out | zero | few(Few)

// Each station has a measurement for as many tests as there can be. A partial test leaves it out if
// it `skips` that test, and may be carried.
pub data DrawnStation { guaranteed: Time, measurements: [DrawnMeasurement; 5], skips: [Bool; 5] }
pub type DrawnStations = List<DrawnStation> where 1 <= it.size <= 4
pub data DrawnProduct { quantity: Count, stations: DrawnStations }
pub type DrawnProducts = List<DrawnProduct> where 1 <= it.size <= 3

// The indexes wrap around, so that they always name a station. No time at all is `none`.
pub data Addition { product: Index, station: Index, time: Time? }

// A change's parts are used for `days` days, counting its first, or else for good.
pub data DrawnChange { status: Status, day: Small, days: Small?, additions: List<Addition> }

// A test is accepted only if its `acceptance` is 6, so that there are long runs of failures too.
pub data DrawnTest { days_later: Gap, acceptance: Small, is_partial: Bool }
pub type DrawnTests = List<DrawnTest> where it.size <= 5

pub data DrawnProject {
  products: DrawnProducts,
  changes: List<DrawnChange>,
  tests: DrawnTests,
  stakes: Stakes,
  rest_of_price: Cents,
  tolerance: Tolerance,
  holdback_paid: Paid,
  minimum: Minimum,
  dropped: Dropped,
}

pub fn Time.ms(self) -> Int {
  match self {
    :whole(seconds) => seconds * 1000
    :nudged(seconds, nudge) => seconds * 1000 + nudge
    :free(ms) => ms
  }
}

pub fn Count.number(self) -> Int {
  match self {
    :few(number) => number
    :many(number) => number
  }
}

pub fn Tolerance.millionths(self) -> Int {
  match self {
    :left_out | :zero => 0
    :points(points) => points * 10_000
    :free(millionths) => millionths
  }
}

pub fn DrawnTest.is_accepted(self) -> Bool { @acceptance == 6 }

pub fn DrawnProject.holdback(self) -> Int {
  match @stakes {
    :usual => 50_000
    :scaled(scale) => 100_000 * scale
    :free(holdback, _) => holdback
  }
}

pub fn DrawnProject.per_point(self) -> Int {
  match @stakes {
    :usual => 777
    :scaled(scale) => 999 * scale
    :free(_, per_point) => per_point
  }
}

pub fn DrawnProject.price(self) -> Int { @holdback() + @rest_of_price }

pub fn DrawnProject.paid(self) -> Int? {
  match @holdback_paid {
    :left_out => none
    :nothing => 0
    :share(millionths) => Int(i128(@holdback()) * millionths / 1_000_000)
    :nearly_all => max(@holdback() - 1, 0)
    :all => @holdback()
  }
}

// The day of March on which a test takes place.
pub fn DrawnProject.day(self, test: Int) -> Int {
  1 + @tests[..test + 1].sum(each => each.days_later)
}

// What a change adds at a station, if it names that station.
fn DrawnProject.added_by(self, change: DrawnChange, product: Int, station: Int) -> Int? {
  addition = try change.additions.first_where(each => {
    each.product % @products.size == product
      and each.station % @products[product].stations.size == station
  })

  addition.time?.ms() else 0
}

fn DrawnChange.is_used_on(self, date: Int) -> Bool {
  days_before = date - @day
  if @days is some(days) { 0 <= days_before < days } else { days_before >= 0 }
}

pub fn DrawnProject.restated(self, test: Int, product: Int, station: Int) -> Int {
  added = @changes
    .filter(change => change.status == :approved and change.is_used_on(@day(test)))
    .sum(change => @added_by(change, product, station) else 0)
  @products[product].stations[station].guaranteed.ms() + added
}

fn Speed.ms(self, restated: Int) -> Int {
  match self {
    :timed(time) => time.ms()
    :restated(nudge) => max(restated + nudge, 1)
  }
}

pub fn Stop.ms(self) -> Int {
  if self is :lasting(time) { time.ms() } else { 0 }
}

fn DrawnProject.min_cycles(self) -> Int {
  if @minimum is :few(count) { count } else { 1 }
}

pub fn DrawnProject.drop_longest(self) -> Int {
  if @dropped is :few(count) { count } else { 0 }
}

// A speed that's under a tenth of the guarantee is slowed until it's just allowed.
fn DrawnStation.allowed(self, speed: Speed) -> Speed {
  tenth = (@guaranteed.ms() + 9) / 10
  if speed is :timed(time) and time.ms() < tenth { :timed(:free(tenth)) } else { speed }
}

fn DrawnStation.measurement(self, test: Int) -> DrawnMeasurement {
  match @measurements[test] {
    :single(speed) => :single(@allowed(speed))
    :logged(cycles) =>
      :logged(cycles.map(cycle => DrawnCycle { ..cycle, speed: @allowed(cycle.speed) }))
  }
}

// A measurement that's too short for the contract is repeated until it's just long enough.
pub fn DrawnProject.measurement(self, test: Int, product: Int, station: Int) -> DrawnMeasurement {
  given = @products[product].stations[station].measurement(test)
  cycles: List<DrawnCycle> = match given {
    :single(speed) => [DrawnCycle { speed, stop: :plain }]
    :logged(logged) => logged
  }

  needed = max(@min_cycles() + @drop_longest(), 2 * @drop_longest() + 1)
  if cycles.size >= needed or (given is :single(_) and @min_cycles() == 1) { return given }
  :logged(List.filled_by(needed, at => cycles[at % cycles.size]))
}

// Strikes out the first of the slowest cycles, once for each that the contract drops.
pub fn DrawnProject.kept(self, cycles: DrawnCycles, restated: Int) -> List<DrawnCycle> {
  var kept: List<DrawnCycle> = copy cycles
  for _ in 0..@drop_longest() {
    var slowest = 0
    for at, cycle in kept {
      if cycle.speed.ms(restated) > kept[slowest].speed.ms(restated) { slowest = at }
    }

    kept.remove(slowest)
  }

  kept
}

// The test whose measurement counts at a station in this one.
pub fn DrawnProject.origin(self, test: Int, product: Int, station: Int) -> Int {
  var origin = 0
  for later in 1..=test {
    is_skipped = @tests[later].is_partial and @products[product].stations[station].skips[later]
    may_be_carried = @restated(later, product, station) == @restated(origin, product, station)
    if not (is_skipped and may_be_carried) { origin = later }
  }

  origin
}

pub fn DrawnProject.measured(self, test: Int, product: Int, station: Int) -> Int {
  origin = @origin(test, product, station)
  restated = @restated(origin, product, station)
  match @measurement(origin, product, station) {
    :single(speed) => speed.ms(restated)
    :logged(cycles) => {
      kept = @kept(cycles, restated)
      kept.sum(cycle => cycle.speed.ms(restated)) / kept.size
    }
  }
}

pub fn decimal(units: Int, places: Int) -> Text {
  scale = Int(10).pow(places)
  "{units / scale}.{(units % scale).zero_pad(places)}"
}

pub fn march_date(day: Int) -> Text { "2027-03-{day.zero_pad(2)}" }

fn object(fields: [Text]) -> Text { "\{" + fields.join(", ") + "}" }

fn DrawnCycle.json(self, restated: Int) -> Text {
  seconds = decimal(@speed.ms(restated) + @stop.ms(), 3)
  match @stop {
    :plain => seconds
    :left_out => object(["\"seconds\": {seconds}"])
    :zero | :lasting(_) =>
      object(["\"customer_stop\": {decimal(@stop.ms(), 3)}", "\"seconds\": {seconds}"])
  }
}

fn DrawnProject.measurement_json(self, test: Int, product: Int, station: Int) -> Text? {
  if @origin(test, product, station) != test { return none }

  restated = @restated(test, product, station)
  match @measurement(test, product, station) {
    :single(speed) => decimal(speed.ms(restated), 3)
    :logged(cycles) => "[{cycles.map(cycle => cycle.json(restated)).join(", ")}]"
  }
}

// Times by product and station, in the opposite order to the contract's.
fn DrawnProject.times_json(self, time_at: fn(Int, Int) -> Text?) -> Text {
  var products = List<Text>()
  for product in reverse 0..@products.size {
    var stations = List<Text>()
    for station in reverse 0..@products[product].stations.size {
      if time_at(product, station) is some(time) { stations.push("\"s{station}\": {time}") }
    }

    if stations.size > 0 { products.push("\"p{product}\": {object(stations)}") }
  }

  object(products)
}

fn DrawnProject.contract_json(self) -> Text {
  var products = List<Text>()
  for index, product in @products {
    var stations = List<Text>()
    for at, station in product.stations {
      stations.push("\"s{at}\": {decimal(station.guaranteed.ms(), 3)}")
    }

    terms =
      object(["\"quantity\": {product.quantity.number()}", "\"guaranteed\": {object(stations)}"])
    products.push("\"p{index}\": {terms}")
  }

  var pricing: List<Text> = ["\"per_point\": {decimal(@per_point(), 2)}"]
  if @tolerance != :left_out {
    pricing.push("\"tolerance\": {decimal(@tolerance.millionths(), 4)}")
  }

  var fields: List<Text> = [
    "\"price\": {decimal(@price(), 2)}",
    "\"holdback\": {decimal(@holdback(), 2)}",
    "\"pricing\": {object(pricing)}",
    "\"products\": {object(products)}",
  ]
  if @minimum != :left_out { fields.push("\"min_cycles\": {@min_cycles()}") }
  if @dropped != :left_out { fields.push("\"drop_longest\": {@drop_longest()}") }
  object(fields)
}

// This is written by hand, as README.md describes it, so that reading it is tested too.
pub fn DrawnProject.json(self) -> Text {
  var changes = List<Text>(), tests = List<Text>()
  for index, change in @changes {
    added = @times_json((product, station) => decimal(try @added_by(change, product, station), 3))
    var fields: List<Text> = [
      "\"status\": \"{change.status.name}\"",
      "\"effective\": \"{march_date(change.day)}\"",
      "\"added\": {added}",
    ]
    if change.days is some(days) {
      fields.push("\"until\": \"{march_date(change.day + days - 1)}\"")
    }

    changes.push("\"CO-{index}\": {object(fields)}")
  }

  for index, test in @tests {
    var fields: List<Text> = [
      "\"date\": \"{march_date(@day(index))}\"",
      "\"measured\": {@times_json((product, station) => @measurement_json(index, product, station))}",
    ]
    if test.is_accepted() { fields.push("\"accepted\": true") }
    if test.is_partial { fields.push("\"partial\": true") }
    tests.push(object(fields))
  }

  var fields: List<Text> = [
    "\"contract\": {@contract_json()}",
    "\"changes\": {object(changes)}",
    "\"tests\": [{tests.join(", ")}]",
  ]
  if @paid() is some(paid) { fields.push("\"paid\": {decimal(paid, 2)}") }
  object(fields)
}

pub fn DrawnProject.project(self) -> Project { parsing.parse(@json()) }
