import ./fixtures/door_line { door_change, door_line, door_test }
import ./project { Test }
import ./units { Seconds, TooLarge }

fn verdicts(project: Project) -> List<Verdict> { settle(project).tests.map(test => test.verdict) }

test "everything is held until there's a test" {
  settlement = settle(door_line())
  expect settlement.holdback.held == 50_000
  expect settlement.adjusted_price == 500_000
}

test "a shortfall lowers the price until a retest succeeds" {
  var project = door_line()
  project.changes["CO-1"] = door_change(:approved, day: 1, station: "weld", added: 12)
  project.tests.push(door_test(day: 2, weld: 80))
  expect verdicts(project) == [:failed(10_000)]
  expect settle(project).adjusted_price == 490_000

  project.tests.push(door_test(day: 3, weld: 72))
  settlement = settle(project)
  expect settlement.tests[1].movement == Movement { deduct: 0, give_back: 10_000, release: 50_000 }
  expect settlement.adjusted_price == 500_000
}

test "a shortfall passes right up to the tolerance" {
  var project = door_line()
  project.contract.pricing.tolerance = 4
  project.tests = [door_test(day: 1, weld: 62.501), door_test(day: 2, weld: 62.5)]
  expect verdicts(project) == [:failed(1.50), :passed]
}

test "a shortfall is rounded down before it's held against the tolerance" {
  var project = door_line()
  project.contract.products["door"].guaranteed = Map.of_pairs([("weld", 1000), ("pack", 40)])
  project.tests = [door_test(day: 1, weld: 1000.002), door_test(day: 2, weld: 1000.001)]
  expect verdicts(project) == [:failed(0.10), :passed]
}

test "accepting a slow line releases what isn't deducted" {
  var project = door_line()
  project.tests.push(Test { ..door_test(day: 1, weld: 75), accepted: true })
  expect settle(project).tests[0].movement
    == Movement { deduct: 20_000, give_back: 0, release: 30_000 }
}

test "a late approval counts for the tests that already ran with the changed parts" {
  var project = door_line()
  project.changes["CO-1"] = door_change(:pending, day: 1, station: "weld", added: 15)
  project.tests = [door_test(day: 2, weld: 75), door_test(day: 3, weld: 100)]
  expect verdicts(project) == [:failed(20_000), :failed(40_000)]

  project.changes["CO-1"].status = :approved
  expect verdicts(project) == [:passed, :failed(25_000)]
  expect settle(project).holdback.released == 50_000
}

test "a project whose parts don't fit isn't settled" {
  var project = door_line()
  project.tests = [door_test(day: 2, weld: 60), door_test(day: 1, weld: 60)]
  expect settle(project) fails Mismatch.out_of_order(:test(2))
}

test "a project is settled right up to the longest mix that can be added up" {
  var project = door_line()
  project.tests.push(door_test(day: 1, weld: Seconds.units(Int.max_value())))
  expect verdicts(project) == [:failed(50_000)]

  project.contract.products["door"].quantity = 2
  expect settle(project) fails TooLarge {}
}
