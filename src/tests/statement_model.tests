// Compares every word and figure of a statement with what the plain model says it should be.
import robot_line { render, settle }
import ../model/generator { DrawnChange, DrawnProject }
import ../model/rules {
  Model, ModelResult, Outcome, kept_of, measured_time, model_of, origin_of, restated_time,
}
import ../model/writer { decimal, march_date, project_of }

fn money(cents: Int) -> Text { "{(cents / 100).with_commas()}.{(cents % 100).zero_pad(2)}" }

fn shortest(units: Int, places: Int) -> Text {
  if places == 0 { return "{units}" }
  if units % 10 == 0 { shortest(units / 10, places - 1) } else { decimal(units, places) }
}

fn seconds(ms: Int) -> Text { "{shortest(ms, 3)} s" }

table outcome_words(outcome: Outcome) -> Str {
  :passed         => "passed"
  :failed         => "failed"
  :accepted_short => "accepted with a shortfall"
}

fn product_rows(drawn: DrawnProject, test: Int, expected: ModelResult) -> List<Text> {
  var rows: List<Text> = ["Product|Bottleneck|Agreed|Restated|Measured|Customer delay|Maker delay"]
  for index, pace in expected.paces {
    stations = drawn.products[index].stations
    slowest = List
      .filled_by(stations.size, at => at)
      .filter(at => measured_time(drawn, test, index, at) == pace.measured)
      .sorted_by(at => restated_time(drawn, test, index, at) - stations[at].guaranteed.ms())
    customer = pace.measured.clamp(pace.agreed, pace.restated) - pace.agreed
    maker = max(pace.measured, pace.restated) - pace.restated
    times = [pace.agreed, pace.restated, pace.measured, customer, maker].map(seconds)
    rows.push("p{index}|s{slowest[0]}|{times.join("|")}")
  }

  rows
}

fn slow_station_rows(drawn: DrawnProject, test: Int, expected: ModelResult) -> List<Text> {
  var rows = List<Text>()
  for index, product in drawn.products {
    for at in 0..product.stations.size {
      measured = measured_time(drawn, test, index, at)
      over = measured - restated_time(drawn, test, index, at)
      limits = if measured < expected.paces[index].measured { "no" } else { "yes" }
      if over > 0 { rows.push("p{index}|s{at}|{seconds(over)}|{limits}") }
    }
  }

  if rows.size > 0 {
    rows.insert(0, "Product|Slow station|Over by|Limits the line")
  }

  rows
}

// The cell of the column that's there only if the contract drops paces.
fn dropped_cell(drawn: DrawnProject, text: Str) -> Text {
  if drawn.drop_longest() > 0 { "|{text}" } else { "" }
}

fn timing_rows(drawn: DrawnProject, test: Int) -> List<Text> {
  var rows = List<Text>()
  for index, product in drawn.products {
    for at in 0..product.stations.size {
      origin = origin_of(drawn, test, index, at)
      start = "p{index}|s{at}|{seconds(measured_time(drawn, test, index, at))}"
      if drawn.measurement(origin, index, at) is :logged(cycles) {
        kept = kept_of(drawn, cycles, restated_time(drawn, origin, index, at))
        dropped = dropped_cell(drawn, "{cycles.size - kept.size}")
        stops = seconds(kept.sum(cycle => cycle.stop.ms()))
        rows.push("{start}|{kept.size}{dropped}|{stops}|{origin + 1}")
      } else if origin < test {
        rows.push("{start}|1{dropped_cell(drawn, "0")}|0 s|{origin + 1}")
      }
    }
  }

  if rows.size > 0 {
    rows.insert(
      0,
      "Product|Station|Time|Cycles{dropped_cell(drawn, "Dropped")}|Customer stops|From test",
    )
  }

  rows
}

fn counted_cell(change: DrawnChange, day: Int) -> Text {
  if change.status != :approved { return "no, {change.status.name}" }
  if day < change.day { return "no, begins {march_date(change.day)}" }
  if change.days is some(days) and day - change.day >= days {
    return "no, ended {march_date(change.day + days - 1)}"
  }

  "yes"
}

fn change_rows(drawn: DrawnProject, test: Int) -> List<Text> {
  var rows = List<Text>()
  for index, change in drawn.changes {
    rows.push("CO-{index}|{counted_cell(change, drawn.day(test))}")
  }

  if rows.size > 0 { rows.insert(0, "Change|Counted") }
  rows
}

fn instruction(expected: ModelResult) -> Text {
  deduct = "deduct {money(expected.deduct)}"
  give_back = "give back {money(expected.give_back)} to the holdback"
  release = "release {money(expected.release)} to the maker"
  match (expected.deduct, expected.give_back, expected.release) {
    (0, 0, 0) => "nothing moves"
    (0, 0, _) => release
    (0, _, 0) => give_back
    (0, _, _) => "{give_back}, then {release}"
    (_, _, 0) => deduct
    (_, _, _) => "{deduct}, then {release}"
  }
}

fn test_lines(drawn: DrawnProject, test: Int, expected: ModelResult) -> List<Text> {
  agreed = decimal(expected.parts_an_hour(pace => pace.agreed), 2)
  restated = decimal(expected.parts_an_hour(pace => pace.restated), 2)
  measured = decimal(expected.parts_an_hour(pace => pace.measured), 2)
  var lines: List<Text> = [
    "Test {test + 1} on {march_date(drawn.day(test))}: {outcome_words(expected.outcome)}",
  ]
  lines.append(product_rows(drawn, test, expected))
  lines.append(slow_station_rows(drawn, test, expected))
  lines.append(timing_rows(drawn, test))
  lines.append(change_rows(drawn, test))
  lines.push("Parts an hour: {agreed} agreed, {restated} restated, {measured} measured")
  lines.push("Maker's shortfall: {shortest(expected.shortfall, 4)}%")
  lines.push("Money: {instruction(expected)}")
  lines
}

fn closing_lines(drawn: DrawnProject, model: Model) -> List<Text> {
  [
    if model.is_accepted { "The line is accepted." } else { "The line isn't accepted yet." },
    "Released|{money(model.released)}",
    "Deducted|{money(model.deducted)}",
    "Still held|{money(drawn.holdback() - model.released - model.deducted)}",
    "Original holdback|{money(drawn.holdback())}",
    "Agreed price|{money(drawn.price())}",
    "Adjusted price|{money(drawn.price() - model.deducted)}",
  ]
}

fn payment_lines(paid: Int, released: Int) -> List<Text> {
  [
    "Already paid|{money(paid)}",
    if paid > released {
      "Overpaid|{money(paid - released)}"
    } else {
      "Due to the maker|{money(released - paid)}"
    },
  ]
}

// Drops blank lines, and puts a bar between a table's cells. statement.tests has the layout.
fn without_layout(text: Str) -> List<Text> {
  text.lines().filter(line => not line.is_blank()).map(line => {
    line.split_text("  ").filter(cell => not cell.is_blank()).map(cell => cell.trim()).join("|")
  })
}

test "a statement says what the model does, and nothing else" (drawn: DrawnProject) {
  model = model_of(drawn)
  var lines = List<Text>()
  for test, expected in model.results { lines.append(test_lines(drawn, test, expected)) }

  lines.append(closing_lines(drawn, model))
  if drawn.paid() is some(paid) { lines.append(payment_lines(paid, model.released)) }
  expect without_layout(render(settle(project_of(drawn)))) == lines
}
