// Whose delay it is and what it costs, when a change uses up a station's slack or goes beyond it.
import robot_line { Movement, TestResult }
import ../fixtures/door_json {
  ProductJson, ProjectJson, TestJson, adding, door_times, settled, statement,
}

// Doors are sealed in 40 s and welded in 60 s, and one change adds time at seal.
fn adding_at_seal(seconds: Int, tests: List<TestJson>) -> ProjectJson {
  door = ProductJson { guaranteed: `{"seal": 40, "weld": 60}` }
  ProjectJson { products: [door], changes: [adding("seal", seconds)], tests }
}

fn timed(seal: Int, weld: Int) -> TestJson {
  TestJson { measured: door_times("\"seal\": {seal}, \"weld\": {weld}") }
}

fn blame(test: TestResult) -> Text {
  pace = test.mix[0].pace
  "{pace.bottleneck}: customer {pace.customer_delay}, maker {pace.maker_delay}"
}

test "a line that misses its restated promise fails, whatever is behind its bottleneck" {
  project = adding_at_seal(20, [timed(seal: 70, weld: each(69, 55))])
  first = settled(project).tests[0]
  expect first.verdict == :failed(142_857)
  expect blame(first) == "seal: customer 0.000, maker 10.000"
  expect first.output.measured == 51.43 and first.output.restated == 60
  expect first.shortfall == 14.2857
  expect first.movement == Movement { deduct: 142_857, give_back: 0, release: 0 }
  expect settled(project).holdback.held == 57_143
}

test "each repair wins money back" {
  repairs = [timed(seal: 70, weld: 69), timed(seal: 60, weld: 69), timed(seal: 60, weld: 60)]
  project = adding_at_seal(20, repairs)
  tests = settled(project).tests
  expect tests[1].verdict == :failed(130_434)
  expect blame(tests[1]) == "weld: customer 0.000, maker 9.000"
  expect tests[1].shortfall == 13.0434
  expect tests[1].movement == Movement { deduct: 0, give_back: 12_423, release: 0 }
  expect tests[2].verdict == :passed
  expect tests[2].movement == Movement { deduct: 0, give_back: 130_434, release: 200_000 }
}

test "a line that meets a longer restated promise passes, and its slow station is listed" {
  project = adding_at_seal(30, [timed(seal: 70, weld: 69)])
  first = settled(project).tests[0]
  expect first.verdict == :passed
  expect first.mix[0].pace.restated == 70
  expect blame(first) == "seal: customer 10.000, maker 0.000"
  expect first.movement == Movement { deduct: 0, give_back: 0, release: 200_000 }
  expect statement(project).contains("Limits the line\ndoor     weld              9 s  no\n\n")
}

test "the maker answers for the time over a longer restated promise" {
  project = adding_at_seal(30, [timed(seal: 75, weld: 69)])
  first = settled(project).tests[0]
  expect first.verdict == :failed(66_666)
  expect blame(first) == "seal: customer 10.000, maker 5.000"
  expect first.shortfall == 6.6666
  expect first.movement == Movement { deduct: 66_666, give_back: 0, release: 0 }
}

test "a pending change doesn't restate the promise" {
  var project = adding_at_seal(30, [timed(seal: 75, weld: 69)])
  project.changes[0].status = "pending"
  first = settled(project).tests[0]
  expect blame(first) == "seal: customer 0.000, maker 15.000"
  expect first.shortfall == 20
  expect first.movement == Movement { deduct: 200_000, give_back: 0, release: 0 }
}

test "a fast hood doesn't make up for doors that miss their restated promise" {
  both = TestJson { measured: `{"door": {"seal": 70, "weld": 69}, "hood": {"press": 80}}` }
  var project = adding_at_seal(20, [both])
  project.products[0].quantity = "3"
  project.products.push(ProductJson { name: "hood", guaranteed: `{"press": 90}` })
  first = settled(project).tests[0]
  expect first.verdict == :failed(100_000)
  expect first.shortfall == 10
  expect first.movement == Movement { deduct: 100_000, give_back: 0, release: 0 }
}
