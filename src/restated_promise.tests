// The owner's worked cases, in which a change uses up a station's slack or goes beyond it.
import ./fixtures { door_change, march }
import ./holdback { Movement }
import ./output { Pricing }
import ./project { Contract, Product, Project, Status, Test }
import ./settlement { TestResult, settle }
import ./statement
import ./units { CycleTime, Delay }

// Doors are sealed in 40 s and welded in 60 s, and one change adds time at seal.
fn seal_line(added: Delay, status: Status = :approved) -> Project {
  door = Product { quantity: 1, guaranteed: Map.of_pairs([("seal", 40), ("weld", 60)]) }
  Project {
    contract: Contract {
      price: 2_000_000,
      holdback: 200_000,
      pricing: Pricing { per_point: 10_000 },
      products: Map.of_pairs([("door", door)]),
    },
    changes: Map.of_pairs([("CO-1", door_change(status, day: 1, station: "seal", added: added))]),
  }
}

fn Project.measure(edit self, seal: CycleTime, weld: CycleTime) {
  @tests.push(Test {
    date: march(2 + @tests.size),
    measured: Map.of_pairs([
      ("door", Map.of_pairs([("seal", :single(seal)), ("weld", :single(weld))])),
    ]),
  })
}

fn TestResult.blame(self) -> Text {
  pace = @mix[0].pace
  "{pace.bottleneck}: customer {pace.customer_delay}, maker {pace.maker_delay}"
}

test "a line that misses its restated promise fails, whatever is behind its bottleneck" {
  var project = seal_line(added: 20)
  project.measure(seal: 70, weld: each(69, 55))
  settled = settle(project)
  first = settled.tests[0]
  expect first.verdict == :failed(142_857)
  expect first.blame() == "seal: customer 0.000, maker 10.000"
  expect first.output.measured == 51.43 and first.output.restated == 60
  expect first.shortfall == 14.2857
  expect first.movement == Movement { deduct: 142_857, give_back: 0, release: 0 }
  expect settled.holdback.held == 57_143
}

test "each repair wins money back" {
  var project = seal_line(added: 20)
  project.measure(seal: 70, weld: 69)
  project.measure(seal: 60, weld: 69)
  project.measure(seal: 60, weld: 60)
  tests = settle(project).tests
  expect tests[1].verdict == :failed(130_434)
  expect tests[1].blame() == "weld: customer 0.000, maker 9.000"
  expect tests[1].shortfall == 13.0434
  expect tests[1].movement == Movement { deduct: 0, give_back: 12_423, release: 0 }
  expect tests[2].verdict == :passed
  expect tests[2].movement == Movement { deduct: 0, give_back: 130_434, release: 200_000 }
}

test "a line that meets a longer restated promise passes, and its slow station is listed" {
  var project = seal_line(added: 30)
  project.measure(seal: 70, weld: 69)
  settled = settle(project)
  first = settled.tests[0]
  expect first.verdict == :passed
  expect first.mix[0].pace.restated == 70
  expect first.blame() == "seal: customer 10.000, maker 0.000"
  expect first.movement == Movement { deduct: 0, give_back: 0, release: 200_000 }
  expect statement.render(settled)
    .contains("Limits the line\ndoor     weld              9 s  no\n\n")
}

test "the maker answers for the time over a longer restated promise" {
  var project = seal_line(added: 30)
  project.measure(seal: 75, weld: 69)
  first = settle(project).tests[0]
  expect first.verdict == :failed(66_666)
  expect first.blame() == "seal: customer 10.000, maker 5.000"
  expect first.shortfall == 6.6666
  expect first.movement == Movement { deduct: 66_666, give_back: 0, release: 0 }
}

test "a pending change doesn't restate the promise" {
  var project = seal_line(added: 30, status: :pending)
  project.measure(seal: 75, weld: 69)
  first = settle(project).tests[0]
  expect first.blame() == "seal: customer 0.000, maker 15.000"
  expect first.shortfall == 20
  expect first.movement == Movement { deduct: 200_000, give_back: 0, release: 0 }
}

test "a fast hood doesn't make up for doors that miss their restated promise" {
  var project = seal_line(added: 20)
  project.contract.products["door"].quantity = 3
  project.contract.products["hood"] = Product {
    quantity: 1,
    guaranteed: Map.of_pairs([("press", 90)]),
  }

  project.measure(seal: 70, weld: 69)
  project.tests[0].measured["hood"] = Map.of_pairs([("press", :single(80))])
  first = settle(project).tests[0]
  expect first.verdict == :failed(100_000)
  expect first.shortfall == 10
  expect first.movement == Movement { deduct: 100_000, give_back: 0, release: 0 }
}
