// Compares whole settlements with a plain model, which shares no code with the library.
import ./settlement
import ./world { World, march_date }

// One product's cycle times in one trial.
pub data Cycle { quantity: Int, agreed: Int, restated: Int, measured: Int }

pub type Outcome = passed | failed | accepted_short

pub data Round {
  cycles: List<Cycle>,
  shortfall: Int,
  outcome: Outcome,
  deduct: Int,
  give_back: Int,
  release: Int,
}

pub data Model {
  rounds: List<Round> = [],
  deducted: Int = 0,
  released: Int = 0,
  is_accepted: Bool = false,
}

fn cycles_of(world: World, trial: Int) -> List<Cycle> {
  var cycles = List<Cycle>()
  for index, part in world.parts {
    var cycle = Cycle { quantity: part.quantity.number(), agreed: 0, restated: 0, measured: 0 }
    for at, post in part.posts {
      cycle.agreed = max(cycle.agreed, post.guaranteed.ms())
      cycle.restated = max(cycle.restated, world.promised(trial, index, at))
      cycle.measured = max(cycle.measured, world.measured(trial, index, at))
    }

    cycles.push(cycle)
  }

  cycles
}

// Walks through each product's cycle, from one station's promised or real finish to the next.
// Returns millionths of the output.
fn shortfall_of(world: World, trial: Int) -> Int {
  var lost: i128 = 0, spent: i128 = 0
  for index, part in world.parts {
    promised = List.filled_by(part.posts.size, at => world.promised(trial, index, at))
    measured = List.filled_by(part.posts.size, at => world.measured(trial, index, at))
    var start = 0
    for end in (promised + measured).sorted() {
      stretch = i128(end - start) * part.quantity.number()
      spent += stretch
      if promised.all(time => time < end) { lost += stretch }
      start = end
    }
  }

  Int(1_000_000 * lost / spent)
}

// Returns hundredths of a part, by rounding the thousandths as one would on paper.
pub fn Round.parts_an_hour(self, time_of: fn(Cycle) -> Int) -> Int {
  parts = @cycles.sum(cycle => cycle.quantity)
  time = @cycles.sum(cycle => cycle.quantity * time_of(cycle))
  (Int(i128(parts) * 3_600_000_000 / time) + 5) / 10
}

table outcome_of(is_short: Bool, is_accepted: Bool) -> Outcome {
  false | _     => :passed
  true  | false => :failed
  true  | true  => :accepted_short
}

pub fn model_of(world: World) -> Model {
  var model = Model {}
  for index, trial in world.trials {
    shortfall = shortfall_of(world, index)
    charged = max(shortfall - world.tolerance.millionths(), 0)
    most = if model.is_accepted { model.deducted } else { world.holdback() }
    owed = min(Int(i128(charged) * world.per_point() / 10_000), most)
    if charged == 0 or trial.is_accepted() { model.is_accepted = true }
    paid = if model.is_accepted { world.holdback() - owed } else { 0 }

    model.rounds.push(Round {
      cycles: cycles_of(world, index),
      shortfall,
      outcome: outcome_of(is_short: charged > 0, is_accepted: trial.is_accepted()),
      deduct: max(owed - model.deducted, 0),
      give_back: max(model.deducted - owed, 0),
      release: paid - model.released,
    })

    model.deducted = owed
    model.released = paid
  }

  model
}

test "a settlement matches the model" (world: World) {
  settled = settlement.settle(world.project())
  model = model_of(world)
  expect settled.tests.size == world.trials.size

  for index, round in model.rounds {
    actual = settled.tests[index]
    expect "{actual.date}" == march_date(world.day(index))
    expect actual.output.agreed.units == round.parts_an_hour(cycle => cycle.agreed)
    expect actual.output.restated.units == round.parts_an_hour(cycle => cycle.restated)
    expect actual.output.measured.units == round.parts_an_hour(cycle => cycle.measured)
    expect actual.shortfall.units == round.shortfall
    expect (actual.verdict is :passed) == (round.outcome == :passed)
    expect (actual.verdict is :failed(_)) == (round.outcome == :failed)
    expect actual.movement.deduct.units == round.deduct
    expect actual.movement.give_back.units == round.give_back
    expect actual.movement.release.units == round.release
  }

  expect settled.holdback.held.units == world.holdback() - model.deducted - model.released
  expect settled.holdback.is_accepted == model.is_accepted
  expect settled.adjusted_price.units == world.price() - model.deducted
}
