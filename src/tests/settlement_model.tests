// Compares whole settlements with what the plain model says they should be.
import robot_line { settle }
import ../model/generator { DrawnProject }
import ../model/rules { model_of }
import ../model/writer { march_date, project_of }

test "a settlement matches the model" (drawn: DrawnProject) {
  settled = settle(project_of(drawn))
  model = model_of(drawn)
  expect settled.tests.size == drawn.tests.size

  for index, expected in model.results {
    actual = settled.tests[index]
    expect "{actual.date}" == march_date(drawn.day(index))
    expect actual.output.agreed.units == expected.parts_an_hour(pace => pace.agreed)
    expect actual.output.restated.units == expected.parts_an_hour(pace => pace.restated)
    expect actual.output.measured.units == expected.parts_an_hour(pace => pace.measured)
    expect actual.shortfall.units == expected.shortfall
    expect (actual.verdict is :passed) == (expected.outcome == :passed)
    expect (actual.verdict is :failed(_)) == (expected.outcome == :failed)
    expect actual.movement.deduct.units == expected.deduct
    expect actual.movement.give_back.units == expected.give_back
    expect actual.movement.release.units == expected.release
  }

  expect settled.holdback.held.units == drawn.holdback() - model.deducted - model.released
  expect settled.holdback.is_accepted == model.is_accepted
  expect settled.adjusted_price.units == drawn.price() - model.deducted
}
