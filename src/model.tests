// Compares whole settlements with a plain model, which shares no code with the library.
import ./settlement
import ./world { DrawnProject, march_date }

// One product's cycle times in one test.
pub data ModelPace { quantity: Int, agreed: Int, restated: Int, measured: Int }

pub type Outcome = passed | failed | accepted_short

pub data ModelResult {
  paces: List<ModelPace>,
  shortfall: Int,
  outcome: Outcome,
  deduct: Int,
  give_back: Int,
  release: Int,
}

pub data Model {
  results: List<ModelResult> = [],
  deducted: Int = 0,
  released: Int = 0,
  is_accepted: Bool = false,
}

fn paces_of(drawn: DrawnProject, test: Int) -> List<ModelPace> {
  var paces = List<ModelPace>()
  for index, product in drawn.products {
    var pace = ModelPace {
      quantity: product.quantity.number(),
      agreed: 0,
      restated: 0,
      measured: 0,
    }

    for at, station in product.stations {
      pace.agreed = max(pace.agreed, station.guaranteed.ms())
      pace.restated = max(pace.restated, drawn.restated(test, index, at))
      pace.measured = max(pace.measured, drawn.measured(test, index, at))
    }

    paces.push(pace)
  }

  paces
}

// Walks through each product's cycle, from one station's restated or real finish to the next.
// Returns millionths of the output.
fn shortfall_of(drawn: DrawnProject, test: Int) -> Int {
  var lost: i128 = 0, spent: i128 = 0
  for index, product in drawn.products {
    restated = List.filled_by(product.stations.size, at => drawn.restated(test, index, at))
    measured = List.filled_by(product.stations.size, at => drawn.measured(test, index, at))
    var start = 0
    for end in (restated + measured).sorted() {
      stretch = i128(end - start) * product.quantity.number()
      spent += stretch
      if restated.all(time => time < end) { lost += stretch }
      start = end
    }
  }

  Int(1_000_000 * lost / spent)
}

// Returns hundredths of a part, by rounding the thousandths as one would on paper.
pub fn ModelResult.parts_an_hour(self, time_of: fn(ModelPace) -> Int) -> Int {
  parts = @paces.sum(pace => pace.quantity)
  time = @paces.sum(pace => pace.quantity * time_of(pace))
  (Int(i128(parts) * 3_600_000_000 / time) + 5) / 10
}

table outcome_of(is_short: Bool, is_accepted: Bool) -> Outcome {
  false | _     => :passed
  true  | false => :failed
  true  | true  => :accepted_short
}

pub fn model_of(drawn: DrawnProject) -> Model {
  var model = Model {}
  for index, test in drawn.tests {
    shortfall = shortfall_of(drawn, index)
    charged = max(shortfall - drawn.tolerance.millionths(), 0)
    most = if model.is_accepted { model.deducted } else { drawn.holdback() }
    owed = min(Int(i128(charged) * drawn.per_point() / 10_000), most)
    if charged == 0 or test.is_accepted() { model.is_accepted = true }
    paid = if model.is_accepted { drawn.holdback() - owed } else { 0 }

    model.results.push(ModelResult {
      paces: paces_of(drawn, index),
      shortfall,
      outcome: outcome_of(is_short: charged > 0, is_accepted: test.is_accepted()),
      deduct: max(owed - model.deducted, 0),
      give_back: max(model.deducted - owed, 0),
      release: paid - model.released,
    })

    model.deducted = owed
    model.released = paid
  }

  model
}

test "a settlement matches the model" (drawn: DrawnProject) {
  settled = settlement.settle(drawn.project())
  model = model_of(drawn)
  expect settled.tests.size == drawn.tests.size

  for index, expected in model.results {
    actual = settled.tests[index]
    expect "{actual.date}" == march_date(drawn.day(index))
    expect actual.output.agreed.units == expected.parts_an_hour(pace => pace.agreed)
    expect actual.output.restated.units == expected.parts_an_hour(pace => pace.restated)
    expect actual.output.measured.units == expected.parts_an_hour(pace => pace.measured)
    expect actual.shortfall.units == expected.shortfall
    expect (actual.verdict is :passed) == (expected.outcome == :passed)
    expect (actual.verdict is :failed(_)) == (expected.outcome == :failed)
    expect actual.movement.deduct.units == expected.deduct
    expect actual.movement.give_back.units == expected.give_back
    expect actual.movement.release.units == expected.release
  }

  expect settled.holdback.held.units == drawn.holdback() - model.deducted - model.released
  expect settled.holdback.is_accepted == model.is_accepted
  expect settled.adjusted_price.units == drawn.price() - model.deducted
}
