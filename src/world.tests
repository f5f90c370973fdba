// Generated projects, in plain numbers. Times are in milliseconds, and money is in cents.
import ./parsing
import ./project { Project, Status }

type Small = Int where 1 <= it <= 6
type Large = Int where 1 <= it <= 100_000_000
type Nudge = Int where -1 <= it <= 1
type Index = Int where 0 <= it < 12
type Few = Int where 1 <= it <= 3
type Gap = Int where 0 <= it <= 2
type Cents = Int where 0 <= it <= 100_000_000_000
type Millionths = Int where 0 <= it <= 1_000_000

// Whole seconds from so small a range often tie, and a nudge just misses a tie.
pub type Time = whole(Small) | nudged(Small, Nudge) | free(Large)

// A station that's `promised` runs at its restated guarantee, give or take a millisecond.
pub type Speed = timed(Time) | promised(Nudge)

// A lap is one cycle, whose stop comes on top of its speed. A `plain` one is written as a number,
// and the others as objects.
pub type Stop = plain | left_out | zero | lasting(Time)
pub data Lap { speed: Speed, stop: Stop }
pub type Laps = List<Lap> where 1 <= it.size <= 9
pub type Reading = single(Speed) | logged(Laps)

pub type Count = few(Small) | many(Large)
pub type Tolerance = left_out | zero | points(Small) | free(Millionths)

// Free amounts are often 0 or reach the cap at once, so the other cases keep the money moving.
pub type Stakes = usual | scaled(Large) | free(holdback: Cents, per_point: Cents)

// `all` is the whole holdback, which is often just what's released, and `nearly_all` a cent less.
pub type Paid = left_out | nothing | share(Millionths) | nearly_all | all

// The fewest cycles that the contract asks for.
pub type Minimum = left_out | one | few(Small)

// How many of a list's longest cycles the contract drops.
pub type Forgiven = left_out | zero | few(Few)

// Each station has a reading for as many trials as there can be. A partial trial leaves it out if
// it `skips` that trial, and may be carried.
pub data Post { guaranteed: Time, readings: [Reading; 5], skips: [Bool; 5] }
pub type Posts = List<Post> where 1 <= it.size <= 4
pub data Part { quantity: Count, posts: Posts }
pub type Parts = List<Part> where 1 <= it.size <= 3

// The indexes wrap around, so that they always name a station. No time at all is `none`.
pub data Addition { part: Index, post: Index, time: Time? }

// An order's parts are used for `days` days, counting its first, or else for good.
pub data Order { status: Status, day: Small, days: Small?, additions: List<Addition> }

pub data Trial { days_later: Gap, die: Small, is_partial: Bool }
pub type Trials = List<Trial> where it.size <= 5

pub data World {
  parts: Parts,
  orders: List<Order>,
  trials: Trials,
  stakes: Stakes,
  paid_before: Cents,  // the rest of the price
  tolerance: Tolerance,
  holdback_paid: Paid,
  minimum: Minimum,
  forgiven: Forgiven,
}

pub fn Time.ms(self) -> Int {
  match self {
    :whole(seconds) => seconds * 1000
    :nudged(seconds, nudge) => seconds * 1000 + nudge
    :free(ms) => ms
  }
}

pub fn Count.number(self) -> Int {
  match self {
    :few(number) => number
    :many(number) => number
  }
}

pub fn Tolerance.millionths(self) -> Int {
  match self {
    :left_out | :zero => 0
    :points(points) => points * 10_000
    :free(millionths) => millionths
  }
}

// Few trials are accepted, so that there are long runs of failures too.
pub fn Trial.is_accepted(self) -> Bool { @die == 6 }

pub fn World.holdback(self) -> Int {
  match @stakes {
    :usual => 50_000
    :scaled(scale) => 100_000 * scale
    :free(holdback, _) => holdback
  }
}

pub fn World.per_point(self) -> Int {
  match @stakes {
    :usual => 777
    :scaled(scale) => 999 * scale
    :free(_, per_point) => per_point
  }
}

pub fn World.price(self) -> Int { @holdback() + @paid_before }

pub fn World.paid(self) -> Int? {
  match @holdback_paid {
    :left_out => none
    :nothing => 0
    :share(millionths) => Int(i128(@holdback()) * millionths / 1_000_000)
    :nearly_all => max(@holdback() - 1, 0)
    :all => @holdback()
  }
}

// The day of March on which a trial takes place.
pub fn World.day(self, trial: Int) -> Int { 1 + @trials[..trial + 1].sum(each => each.days_later) }

// What an order adds at a station, if it names that station.
fn World.added_by(self, order: Order, part: Int, post: Int) -> Int? {
  addition = try order.additions.first_where(each => {
    each.part % @parts.size == part and each.post % @parts[part].posts.size == post
  })

  addition.time?.ms() else 0
}

fn Order.is_used_on(self, date: Int) -> Bool {
  days_before = date - @day
  if @days is some(days) { 0 <= days_before < days } else { days_before >= 0 }
}

pub fn World.promised(self, trial: Int, part: Int, post: Int) -> Int {
  added = @orders
    .filter(order => order.status == :approved and order.is_used_on(@day(trial)))
    .sum(order => @added_by(order, part, post) else 0)
  @parts[part].posts[post].guaranteed.ms() + added
}

fn Speed.ms(self, promised: Int) -> Int {
  match self {
    :timed(time) => time.ms()
    :promised(nudge) => max(promised + nudge, 1)
  }
}

pub fn Stop.ms(self) -> Int {
  if self is :lasting(time) { time.ms() } else { 0 }
}

fn World.min_cycles(self) -> Int {
  if @minimum is :few(count) { count } else { 1 }
}

pub fn World.drop_longest(self) -> Int {
  if @forgiven is :few(count) { count } else { 0 }
}

// A speed that's under a tenth of the guarantee is slowed until it's just allowed.
fn Post.allowed(self, speed: Speed) -> Speed {
  tenth = (@guaranteed.ms() + 9) / 10
  if speed is :timed(time) and time.ms() < tenth { :timed(:free(tenth)) } else { speed }
}

fn Post.reading(self, trial: Int) -> Reading {
  match @readings[trial] {
    :single(speed) => :single(@allowed(speed))
    :logged(laps) => :logged(laps.map(lap => Lap { ..lap, speed: @allowed(lap.speed) }))
  }
}

// A reading that's too short for the contract is repeated until it's just long enough.
pub fn World.reading(self, trial: Int, part: Int, post: Int) -> Reading {
  drawn = @parts[part].posts[post].reading(trial)
  laps: List<Lap> = match drawn {
    :single(speed) => [Lap { speed, stop: :plain }]
    :logged(logged) => logged
  }

  needed = max(@min_cycles() + @drop_longest(), 2 * @drop_longest() + 1)
  if laps.size >= needed or (drawn is :single(_) and @min_cycles() == 1) { return drawn }
  :logged(List.filled_by(needed, at => laps[at % laps.size]))
}

// Strikes out the first of the slowest laps, once for each that the contract drops.
pub fn World.kept(self, laps: Laps, promised: Int) -> List<Lap> {
  var kept: List<Lap> = copy laps
  for _ in 0..@drop_longest() {
    var slowest = 0
    for at, lap in kept {
      if lap.speed.ms(promised) > kept[slowest].speed.ms(promised) { slowest = at }
    }

    kept.remove(slowest)
  }

  kept
}

// The trial whose reading counts at a station in this one.
pub fn World.origin(self, trial: Int, part: Int, post: Int) -> Int {
  var origin = 0
  for later in 1..=trial {
    is_skipped = @trials[later].is_partial and @parts[part].posts[post].skips[later]
    may_be_carried = @promised(later, part, post) == @promised(origin, part, post)
    if not (is_skipped and may_be_carried) { origin = later }
  }

  origin
}

pub fn World.measured(self, trial: Int, part: Int, post: Int) -> Int {
  origin = @origin(trial, part, post)
  promised = @promised(origin, part, post)
  match @reading(origin, part, post) {
    :single(speed) => speed.ms(promised)
    :logged(laps) => {
      kept = @kept(laps, promised)
      kept.sum(lap => lap.speed.ms(promised)) / kept.size
    }
  }
}

pub fn decimal(units: Int, places: Int) -> Text {
  scale = Int(10).pow(places)
  "{units / scale}.{(units % scale).zero_pad(places)}"
}

pub fn march_date(day: Int) -> Text { "2027-03-{day.zero_pad(2)}" }

fn object(fields: [Text]) -> Text { "\{" + fields.join(", ") + "}" }

fn Lap.json(self, promised: Int) -> Text {
  seconds = decimal(@speed.ms(promised) + @stop.ms(), 3)
  match @stop {
    :plain => seconds
    :left_out => object(["\"seconds\": {seconds}"])
    :zero | :lasting(_) =>
      object(["\"customer_stop\": {decimal(@stop.ms(), 3)}", "\"seconds\": {seconds}"])
  }
}

fn World.reading_json(self, trial: Int, part: Int, post: Int) -> Text? {
  if @origin(trial, part, post) != trial { return none }

  promised = @promised(trial, part, post)
  match @reading(trial, part, post) {
    :single(speed) => decimal(speed.ms(promised), 3)
    :logged(laps) => "[{laps.map(lap => lap.json(promised)).join(", ")}]"
  }
}

// Times by product and station, in the opposite order to the contract's.
fn World.times_json(self, time_at: fn(Int, Int) -> Text?) -> Text {
  var products = List<Text>()
  for part in reverse 0..@parts.size {
    var stations = List<Text>()
    for post in reverse 0..@parts[part].posts.size {
      if time_at(part, post) is some(time) { stations.push("\"s{post}\": {time}") }
    }

    if stations.size > 0 { products.push("\"p{part}\": {object(stations)}") }
  }

  object(products)
}

fn World.contract_json(self) -> Text {
  var products = List<Text>()
  for index, part in @parts {
    var stations = List<Text>()
    for at, post in part.posts {
      stations.push("\"s{at}\": {decimal(post.guaranteed.ms(), 3)}")
    }

    terms = object(["\"quantity\": {part.quantity.number()}", "\"guaranteed\": {object(stations)}"])
    products.push("\"p{index}\": {terms}")
  }

  var pricing: List<Text> = ["\"per_point\": {decimal(@per_point(), 2)}"]
  if @tolerance != :left_out {
    pricing.push("\"tolerance\": {decimal(@tolerance.millionths(), 4)}")
  }

  var fields: List<Text> = [
    "\"price\": {decimal(@price(), 2)}",
    "\"holdback\": {decimal(@holdback(), 2)}",
    "\"pricing\": {object(pricing)}",
    "\"products\": {object(products)}",
  ]
  if @minimum != :left_out { fields.push("\"min_cycles\": {@min_cycles()}") }
  if @forgiven != :left_out { fields.push("\"drop_longest\": {@drop_longest()}") }
  object(fields)
}

// This is written by hand, as README.md describes it, so that reading it is tested too.
pub fn World.json(self) -> Text {
  var changes = List<Text>(), tests = List<Text>()
  for index, order in @orders {
    added = @times_json((part, post) => decimal(try @added_by(order, part, post), 3))
    var fields: List<Text> = [
      "\"status\": \"{order.status.name}\"",
      "\"effective\": \"{march_date(order.day)}\"",
      "\"added\": {added}",
    ]
    if order.days is some(days) {
      fields.push("\"until\": \"{march_date(order.day + days - 1)}\"")
    }

    changes.push("\"CO-{index}\": {object(fields)}")
  }

  for index, trial in @trials {
    var fields: List<Text> = [
      "\"date\": \"{march_date(@day(index))}\"",
      "\"measured\": {@times_json((part, post) => @reading_json(index, part, post))}",
    ]
    if trial.is_accepted() { fields.push("\"accepted\": true") }
    if trial.is_partial { fields.push("\"partial\": true") }
    tests.push(object(fields))
  }

  var fields: List<Text> = [
    "\"contract\": {@contract_json()}",
    "\"changes\": {object(changes)}",
    "\"tests\": [{tests.join(", ")}]",
  ]
  if @paid() is some(paid) { fields.push("\"paid\": {decimal(paid, 2)}") }
  object(fields)
}

pub fn World.project(self) -> Project { parsing.parse(@json()) }
