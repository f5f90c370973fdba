// A slow, plain model of how a drawn project is settled. It shares no code with the library.
import ./generator { DrawnChange, DrawnCycle, DrawnCycles, DrawnProject }

// One product's cycle times in one test.
pub data ModelPace { quantity: Int, agreed: Int, restated: Int, measured: Int }

pub type Outcome = passed | failed | accepted_short

pub data ModelResult {
  paces: List<ModelPace>,
  shortfall: Int,
  outcome: Outcome,
  deduct: Int,
  give_back: Int,
  release: Int,
}

pub data Model {
  results: List<ModelResult> = [],
  deducted: Int = 0,
  released: Int = 0,
  is_accepted: Bool = false,
}

fn DrawnChange.is_used_on(self, date: Int) -> Bool {
  days_before = date - @day
  if @days is some(days) { 0 <= days_before < days } else { days_before >= 0 }
}

pub fn restated_time(drawn: DrawnProject, test: Int, product: Int, station: Int) -> Int {
  added = drawn.changes
    .filter(change => change.status == :approved and change.is_used_on(drawn.day(test)))
    .sum(change => drawn.added_by(change, product, station) else 0)
  drawn.products[product].stations[station].guaranteed.ms() + added
}

// Strikes out the first of the slowest cycles, once for each that the contract drops.
pub fn kept_of(drawn: DrawnProject, cycles: DrawnCycles, restated: Int) -> List<DrawnCycle> {
  var kept: List<DrawnCycle> = copy cycles
  for _ in 0..drawn.drop_longest() {
    var slowest = 0
    for at, cycle in kept {
      if cycle.speed.ms(restated) > kept[slowest].speed.ms(restated) { slowest = at }
    }

    kept.remove(slowest)
  }

  kept
}

// The test whose measurement counts at a station in this one.
pub fn origin_of(drawn: DrawnProject, test: Int, product: Int, station: Int) -> Int {
  var origin = 0
  for later in 1..=test {
    is_skipped =
      drawn.tests[later].is_partial and drawn.products[product].stations[station].skips[later]
    may_be_carried = restated_time(drawn, later, product, station)
      == restated_time(drawn, origin, product, station)
    if not (is_skipped and may_be_carried) { origin = later }
  }

  origin
}

pub fn measured_time(drawn: DrawnProject, test: Int, product: Int, station: Int) -> Int {
  origin = origin_of(drawn, test, product, station)
  restated = restated_time(drawn, origin, product, station)
  match drawn.measurement(origin, product, station) {
    :single(speed) => speed.ms(restated)
    :logged(cycles) => {
      kept = kept_of(drawn, cycles, restated)
      kept.sum(cycle => cycle.speed.ms(restated)) / kept.size
    }
  }
}

fn paces_of(drawn: DrawnProject, test: Int) -> List<ModelPace> {
  var paces = List<ModelPace>()
  for index, product in drawn.products {
    var pace = ModelPace {
      quantity: product.quantity.number(),
      agreed: 0,
      restated: 0,
      measured: 0,
    }

    for at, station in product.stations {
      pace.agreed = max(pace.agreed, station.guaranteed.ms())
      pace.restated = max(pace.restated, restated_time(drawn, test, index, at))
      pace.measured = max(pace.measured, measured_time(drawn, test, index, at))
    }

    paces.push(pace)
  }

  paces
}

// Walks through each product's cycle, from one station's restated or real finish to the next.
// Returns millionths of the output.
fn shortfall_of(drawn: DrawnProject, test: Int) -> Int {
  var lost: i128 = 0, spent: i128 = 0
  for index, product in drawn.products {
    restated = List.filled_by(product.stations.size, at => restated_time(drawn, test, index, at))
    measured = List.filled_by(product.stations.size, at => measured_time(drawn, test, index, at))
    var start = 0
    for end in (restated + measured).sorted() {
      stretch = i128(end - start) * product.quantity.number()
      spent += stretch
      if restated.all(time => time < end) { lost += stretch }
      start = end
    }
  }

  Int(1_000_000 * lost / spent)
}

// Returns hundredths of a part, by rounding the thousandths as one would on paper.
pub fn ModelResult.parts_an_hour(self, time_of: fn(ModelPace) -> Int) -> Int {
  parts = @paces.sum(pace => pace.quantity)
  time = @paces.sum(pace => pace.quantity * time_of(pace))
  (Int(i128(parts) * 3_600_000_000 / time) + 5) / 10
}

table outcome_of(is_short: Bool, is_accepted: Bool) -> Outcome {
  false | _     => :passed
  true  | false => :failed
  true  | true  => :accepted_short
}

pub fn model_of(drawn: DrawnProject) -> Model {
  var model = Model {}
  for index, test in drawn.tests {
    shortfall = shortfall_of(drawn, index)
    charged = max(shortfall - drawn.tolerance.millionths(), 0)
    most = if model.is_accepted { model.deducted } else { drawn.holdback() }
    owed = min(Int(i128(charged) * drawn.per_point() / 10_000), most)
    if charged == 0 or test.is_accepted() { model.is_accepted = true }
    paid = if model.is_accepted { drawn.holdback() - owed } else { 0 }

    model.results.push(ModelResult {
      paces: paces_of(drawn, index),
      shortfall,
      outcome: outcome_of(is_short: charged > 0, is_accepted: test.is_accepted()),
      deduct: max(owed - model.deducted, 0),
      give_back: max(model.deducted - owed, 0),
      release: paid - model.released,
    })

    model.deducted = owed
    model.released = paid
  }

  model
}
