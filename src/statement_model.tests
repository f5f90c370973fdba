// Compares every word and figure of a statement with what the plain model says it should be.
import ./model { Model, Outcome, Round, model_of }
import ./settlement
import ./statement
import ./world { Order, World, decimal, march_date }

fn money(cents: Int) -> Text { "{(cents / 100).with_commas()}.{(cents % 100).zero_pad(2)}" }

fn shortest(units: Int, places: Int) -> Text {
  if places == 0 { return "{units}" }
  if units % 10 == 0 { shortest(units / 10, places - 1) } else { decimal(units, places) }
}

fn seconds(ms: Int) -> Text { "{shortest(ms, 3)} s" }

table outcome_words(outcome: Outcome) -> Str {
  :passed         => "passed"
  :failed         => "failed"
  :accepted_short => "accepted with a shortfall"
}

fn product_rows(world: World, trial: Int, round: Round) -> List<Text> {
  var rows: List<Text> = ["Product|Bottleneck|Agreed|Restated|Measured|Customer delay|Maker delay"]
  for index, cycle in round.cycles {
    posts = world.parts[index].posts
    slowest = List
      .filled_by(posts.size, at => at)
      .filter(at => world.measured(trial, index, at) == cycle.measured)
      .sorted_by(at => world.promised(trial, index, at) - posts[at].guaranteed.ms())
    customer = cycle.measured.clamp(cycle.agreed, cycle.restated) - cycle.agreed
    maker = max(cycle.measured, cycle.restated) - cycle.restated
    times = [cycle.agreed, cycle.restated, cycle.measured, customer, maker].map(seconds)
    rows.push("p{index}|s{slowest[0]}|{times.join("|")}")
  }

  rows
}

fn slow_station_rows(world: World, trial: Int, round: Round) -> List<Text> {
  var rows = List<Text>()
  for index, part in world.parts {
    for at in 0..part.posts.size {
      measured = world.measured(trial, index, at)
      over = measured - world.promised(trial, index, at)
      limits = if measured < round.cycles[index].measured { "no" } else { "yes" }
      if over > 0 { rows.push("p{index}|s{at}|{seconds(over)}|{limits}") }
    }
  }

  if rows.size > 0 {
    rows.insert(0, "Product|Slow station|Over by|Limits the line")
  }

  rows
}

// The cell of the column that's there only if the contract drops cycles.
fn dropped_cell(world: World, text: Str) -> Text {
  if world.drop_longest() > 0 { "|{text}" } else { "" }
}

fn timing_rows(world: World, trial: Int) -> List<Text> {
  var rows = List<Text>()
  for index, part in world.parts {
    for at in 0..part.posts.size {
      origin = world.origin(trial, index, at)
      start = "p{index}|s{at}|{seconds(world.measured(trial, index, at))}"
      if world.reading(origin, index, at) is :logged(laps) {
        kept = world.kept(laps, world.promised(origin, index, at))
        dropped = dropped_cell(world, "{laps.size - kept.size}")
        stops = seconds(kept.sum(lap => lap.stop.ms()))
        rows.push("{start}|{kept.size}{dropped}|{stops}|{origin + 1}")
      } else if origin < trial {
        rows.push("{start}|1{dropped_cell(world, "0")}|0 s|{origin + 1}")
      }
    }
  }

  if rows.size > 0 {
    rows.insert(
      0,
      "Product|Station|Time|Cycles{dropped_cell(world, "Dropped")}|Customer stops|From test",
    )
  }

  rows
}

fn counted_cell(order: Order, day: Int) -> Text {
  if order.status != :approved { return "no, {order.status.name}" }
  if day < order.day { return "no, begins {march_date(order.day)}" }
  if order.days is some(days) and day - order.day >= days {
    return "no, ended {march_date(order.day + days - 1)}"
  }

  "yes"
}

fn change_rows(world: World, trial: Int) -> List<Text> {
  var rows = List<Text>()
  for index, order in world.orders {
    rows.push("CO-{index}|{counted_cell(order, world.day(trial))}")
  }

  if rows.size > 0 { rows.insert(0, "Change|Counted") }
  rows
}

fn instruction(round: Round) -> Text {
  deduct = "deduct {money(round.deduct)}"
  give_back = "give back {money(round.give_back)} to the holdback"
  release = "release {money(round.release)} to the maker"
  match (round.deduct, round.give_back, round.release) {
    (0, 0, 0) => "nothing moves"
    (0, 0, _) => release
    (0, _, 0) => give_back
    (0, _, _) => "{give_back}, then {release}"
    (_, _, 0) => deduct
    (_, _, _) => "{deduct}, then {release}"
  }
}

fn test_lines(world: World, trial: Int, round: Round) -> List<Text> {
  agreed = decimal(round.parts_an_hour(cycle => cycle.agreed), 2)
  restated = decimal(round.parts_an_hour(cycle => cycle.restated), 2)
  measured = decimal(round.parts_an_hour(cycle => cycle.measured), 2)
  var lines: List<Text> = [
    "Test {trial + 1} on {march_date(world.day(trial))}: {outcome_words(round.outcome)}",
  ]
  lines.append(product_rows(world, trial, round))
  lines.append(slow_station_rows(world, trial, round))
  lines.append(timing_rows(world, trial))
  lines.append(change_rows(world, trial))
  lines.push("Parts an hour: {agreed} agreed, {restated} restated, {measured} measured")
  lines.push("Maker's shortfall: {shortest(round.shortfall, 4)}%")
  lines.push("Money: {instruction(round)}")
  lines
}

fn closing_lines(world: World, model: Model) -> List<Text> {
  [
    if model.is_accepted { "The line is accepted." } else { "The line isn't accepted yet." },
    "Released|{money(model.released)}",
    "Deducted|{money(model.deducted)}",
    "Still held|{money(world.holdback() - model.released - model.deducted)}",
    "Original holdback|{money(world.holdback())}",
    "Agreed price|{money(world.price())}",
    "Adjusted price|{money(world.price() - model.deducted)}",
  ]
}

fn payment_lines(paid: Int, released: Int) -> List<Text> {
  [
    "Already paid|{money(paid)}",
    if paid > released {
      "Overpaid|{money(paid - released)}"
    } else {
      "Due to the maker|{money(released - paid)}"
    },
  ]
}

// Drops blank lines, and puts a bar between a table's cells. statement.tests has the layout.
fn without_layout(text: Str) -> List<Text> {
  text.lines().filter(line => not line.is_blank()).map(line => {
    line.split_text("  ").filter(cell => not cell.is_blank()).map(cell => cell.trim()).join("|")
  })
}

test "a statement says what the model does, and nothing else" (world: World) {
  model = model_of(world)
  var expected = List<Text>()
  for trial, round in model.rounds { expected.append(test_lines(world, trial, round)) }

  expected.append(closing_lines(world, model))
  if world.paid() is some(paid) { expected.append(payment_lines(paid, model.released)) }
  expect without_layout(statement.render(settlement.settle(world.project()))) == expected
}
