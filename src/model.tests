// Compares whole settlements with a plain model, which shares no code with the library.
import ./fixtures { march }
import ./output { Pricing }
import ./project { Change, Contract, Product, Project, Status, Test }
import ./settlement
import ./units { CycleTime, Delay, Money, Points, Seconds }

// Two products at three stations, with times in so small a range that ties are common.
type Small = Int where 1 <= it <= 6
type Grid = [[Small; 3]; 2]
type ProductIndex = Int where 0 <= it < 2
type StationIndex = Int where 0 <= it < 3

data Order {
  status: Status,
  day: Small,
  product: ProductIndex,
  station: StationIndex,
  added: Small,
}

data Trial { measured: Grid, accepted: Bool }

// Trial n takes place on day n.
data World {
  guaranteed: Grid,
  quantities: [Small; 2],
  tolerance: Small,
  orders: List<Order>,
  trials: [Trial; 4],
}

const holdback_cents = 50_000
const cents_per_point = 777

fn times(row: [Small; 3]) -> Map<Text, CycleTime> {
  var by_station = Map<Text, CycleTime>()
  for station, time in row { by_station["{station}"] = Seconds(time) }
  by_station
}

fn World.project(self) -> Project {
  var products = Map<Text, Product>(), changes = Map<Text, Change>(), tests = List<Test>()
  for product, row in @guaranteed {
    products["{product}"] = Product { quantity: @quantities[product], guaranteed: times(row) }
  }

  for number, order in @orders {
    var added = Map<Text, Map<Text, Delay>>()
    added.get_or_insert("{order.product}", Map())["{order.station}"] = Seconds(order.added)
    changes["{number}"] = Change { status: order.status, effective: march(order.day), added }
  }

  for index, trial in @trials {
    measured: Map<Text, Map<Text, CycleTime>> =
      Map.of_pairs([("1", times(trial.measured[1])), ("0", times(trial.measured[0]))])
    tests.push(Test { date: march(index + 1), measured, accepted: trial.accepted })
  }

  pricing = Pricing { per_point: Money.units(cents_per_point), tolerance: Points(@tolerance) }
  contract = Contract { price: 1000, holdback: Money.units(holdback_cents), pricing, products }
  Project { contract, changes, tests }
}

fn World.added(self, day: Int, product: Int, station: Int) -> Int {
  @orders
    .filter(order => order.status == :approved and order.day <= day)
    .filter(order => order.product == product and order.station == station)
    .sum(order => order.added)
}

// Walks through each product's cycle a second at a time. Returns millionths of the output.
fn World.shortfall(self, day: Int, trial: Trial) -> Int {
  stations = [0, 1, 2]
  var lost = 0, spent = 0
  for product, measured in trial.measured {
    guaranteed = @guaranteed[product]
    added = stations.map(at => @added(day, product, at))
    for second in 1..=6 + added.sum() {
      is_promised = stations.any(at => second <= guaranteed[at] + added[at])
      is_running = measured.any(time => second <= time)
      if is_promised or is_running { spent += @quantities[product] }
      if is_running and not is_promised { lost += @quantities[product] }
    }
  }

  1_000_000 * lost / spent
}

test "a settlement matches the model" (world: World) {
  settled = settlement.settle(world.project())
  expect settled.tests.size == world.trials.size

  var deducted = 0, released = 0, is_accepted = false
  for index, trial in world.trials {
    shortfall = world.shortfall(index + 1, trial)
    charged = max(shortfall - world.tolerance * 10_000, 0)
    owed =
      min(charged * cents_per_point / 10_000, if is_accepted { deducted } else { holdback_cents })
    if charged == 0 or trial.accepted { is_accepted = true }
    paid = if is_accepted { holdback_cents - owed } else { 0 }

    actual = settled.tests[index]
    expect actual.shortfall.units == shortfall
    expect actual.movement.deduct.units == max(owed - deducted, 0)
    expect actual.movement.give_back.units == max(deducted - owed, 0)
    expect actual.movement.release.units == paid - released
    deducted = owed
    released = paid
  }

  expect settled.holdback.held.units == holdback_cents - deducted - released
  expect settled.adjusted_price.units == 100_000 - deducted
}
