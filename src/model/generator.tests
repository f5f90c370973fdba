// Projects that the tests draw at random, in plain numbers. A `DrawnChange` is written as a
// `Change`, and so on. Times are in milliseconds, and money is in cents.
import robot_line { Status }

type Small = Int where 1 <= it <= 6
type Large = Int where 1 <= it <= 100_000_000
type Nudge = Int where -1 <= it <= 1
type Index = Int where 0 <= it < 12
type Few = Int where 1 <= it <= 3
type Gap = Int where 0 <= it <= 2
type Cents = Int where 0 <= it <= 100_000_000_000
type Millionths = Int where 0 <= it <= 1_000_000

// Whole seconds from so small a range often tie, and a nudge just misses a tie.
pub type Time = whole(Small) | nudged(Small, Nudge) | free(Large)

// A speed that's `restated` is the station's restated guarantee, give or take a millisecond.
pub type Speed = timed(Time) | restated(Nudge)

// A cycle's stop comes on top of its speed. A `plain` cycle is written as a number, and the others
// as objects.
pub type Stop = plain | left_out | zero | lasting(Time)
pub data DrawnCycle { speed: Speed, stop: Stop }
pub type DrawnCycles = List<DrawnCycle> where 1 <= it.size <= 9
pub type DrawnMeasurement = single(Speed) | logged(DrawnCycles)

pub type Count = few(Small) | many(Large)
pub type Tolerance = left_out | zero | points(Small) | free(Millionths)

// Free amounts are often 0 or reach the cap at once, so the other cases keep the money moving.
pub type Stakes = usual | scaled(Large) | free(holdback: Cents, per_point: Cents)

// `all` is the whole holdback, which is often just what's released, and `nearly_all` a cent less.
pub type Paid = left_out | nothing | share(Millionths) | nearly_all | all

// The fewest cycles that the contract asks for.
pub type Minimum = left_out | one | few(Small)

// How many of a list's longest cycles the contract drops.
pub type Dropped = left_out | zero | few(Few)

// Each station has a measurement for as many tests as there can be. A partial test leaves it out if
// it `skips` that test, and may be carried.
pub data DrawnStation { guaranteed: Time, measurements: [DrawnMeasurement; 5], skips: [Bool; 5] }
pub type DrawnStations = List<DrawnStation> where 1 <= it.size <= 4
pub data DrawnProduct { quantity: Count, stations: DrawnStations }
pub type DrawnProducts = List<DrawnProduct> where 1 <= it.size <= 3

// The indexes wrap around, so that they always name a station. No time at all is `none`.
pub data Addition { product: Index, station: Index, time: Time? }

// A change's parts are used for `days` days, counting its first, or else for good.
pub data DrawnChange { status: Status, day: Small, days: Small?, additions: List<Addition> }

// A test is accepted only if its `acceptance` is 6, so that there are long runs of failures too.
pub data DrawnTest { days_later: Gap, acceptance: Small, is_partial: Bool }
pub type DrawnTests = List<DrawnTest> where it.size <= 5

pub data DrawnProject {
  products: DrawnProducts,
  changes: List<DrawnChange>,
  tests: DrawnTests,
  stakes: Stakes,
  rest_of_price: Cents,
  tolerance: Tolerance,
  holdback_paid: Paid,
  minimum: Minimum,
  dropped: Dropped,
}

pub fn Time.ms(self) -> Int {
  match self {
    :whole(seconds) => seconds * 1000
    :nudged(seconds, nudge) => seconds * 1000 + nudge
    :free(ms) => ms
  }
}

pub fn Count.number(self) -> Int {
  match self {
    :few(number) => number
    :many(number) => number
  }
}

pub fn Tolerance.millionths(self) -> Int {
  match self {
    :left_out | :zero => 0
    :points(points) => points * 10_000
    :free(millionths) => millionths
  }
}

pub fn DrawnTest.is_accepted(self) -> Bool { @acceptance == 6 }

pub fn DrawnProject.holdback(self) -> Int {
  match @stakes {
    :usual => 50_000
    :scaled(scale) => 100_000 * scale
    :free(holdback, _) => holdback
  }
}

pub fn DrawnProject.per_point(self) -> Int {
  match @stakes {
    :usual => 777
    :scaled(scale) => 999 * scale
    :free(_, per_point) => per_point
  }
}

pub fn DrawnProject.price(self) -> Int { @holdback() + @rest_of_price }

pub fn DrawnProject.paid(self) -> Int? {
  match @holdback_paid {
    :left_out => none
    :nothing => 0
    :share(millionths) => Int(i128(@holdback()) * millionths / 1_000_000)
    :nearly_all => max(@holdback() - 1, 0)
    :all => @holdback()
  }
}

// The day of March on which a test takes place.
pub fn DrawnProject.day(self, test: Int) -> Int {
  1 + @tests[..test + 1].sum(each => each.days_later)
}

// What a change adds at a station, if it names that station.
pub fn DrawnProject.added_by(self, change: DrawnChange, product: Int, station: Int) -> Int? {
  addition = try change.additions.first_where(each => {
    each.product % @products.size == product
      and each.station % @products[product].stations.size == station
  })

  addition.time?.ms() else 0
}

pub fn Speed.ms(self, restated: Int) -> Int {
  match self {
    :timed(time) => time.ms()
    :restated(nudge) => max(restated + nudge, 1)
  }
}

pub fn Stop.ms(self) -> Int {
  if self is :lasting(time) { time.ms() } else { 0 }
}

pub fn DrawnProject.min_cycles(self) -> Int {
  if @minimum is :few(count) { count } else { 1 }
}

pub fn DrawnProject.drop_longest(self) -> Int {
  if @dropped is :few(count) { count } else { 0 }
}

// A speed that's under a tenth of the guarantee is slowed until it's just allowed.
fn DrawnStation.allowed(self, speed: Speed) -> Speed {
  tenth = (@guaranteed.ms() + 9) / 10
  if speed is :timed(time) and time.ms() < tenth { :timed(:free(tenth)) } else { speed }
}

fn DrawnStation.measurement(self, test: Int) -> DrawnMeasurement {
  match @measurements[test] {
    :single(speed) => :single(@allowed(speed))
    :logged(cycles) =>
      :logged(cycles.map(cycle => DrawnCycle { ..cycle, speed: @allowed(cycle.speed) }))
  }
}

// A measurement that's too short for the contract is repeated until it's just long enough.
pub fn DrawnProject.measurement(self, test: Int, product: Int, station: Int) -> DrawnMeasurement {
  given = @products[product].stations[station].measurement(test)
  cycles: List<DrawnCycle> = match given {
    :single(speed) => [DrawnCycle { speed, stop: :plain }]
    :logged(logged) => logged
  }

  needed = max(@min_cycles() + @drop_longest(), 2 * @drop_longest() + 1)
  if cycles.size >= needed or (given is :single(_) and @min_cycles() == 1) { return given }
  :logged(List.filled_by(needed, at => cycles[at % cycles.size]))
}
