// Uses the library by name, as its fixtures do, and so sees only what another project would.
import json
import robot_line {
  Cycle, CycleTime, DropLongest, ListedChange, Mismatch, Movement, Payment, Project, SlowStation,
  Test, Timing, TooLarge, parse, settle, slow_stations,
}
import time { Date }
import ../fixtures/door_line { door_change, door_line, door_test }

// A change adds 12 s to the weld's 60 s, and one test measures it.
fn tested_once(weld: CycleTime) -> Project {
  var project = door_line()
  project.changes["CO-1"] = door_change(:approved, day: 1, station: "weld", added: 12)
  project.tests.push(door_test(day: 1, weld))
  project
}

test "a caller can build a project, and read each part of its settlement" {
  settled = settle(tested_once(weld: 80))
  first = settled.tests[0]
  expect first.verdict == :failed(10_000)
  expect first.movement == Movement { deduct: 10_000, give_back: 0, release: 0 }
  expect first.output.restated == 50
  expect first.mix[0].pace.customer_delay == 12
  expect slow_stations(first.mix[0].stations)
    == [SlowStation { name: "weld", over_by: 8, limits_the_line: true }]
  expect settled.holdback.held == 40_000
}

test "a caller can give a log and a partial retest, and read where each time came from" {
  var project = tested_once(weld: 80)
  project.contract.min_cycles = 2
  project.tests[0].measured["door"]["pack"] = :cycles(List.filled(2, Cycle { seconds: 40 }))
  project.tests[0].measured["door"]["weld"] =
    :cycles([Cycle { seconds: 79 }, Cycle { seconds: 100, customer_stop: 19 }])
  project.tests.push(Test {
    date: project.tests[0].date,
    measured: Map(),
    partial: true,
    accepted: true,
  })

  second = settle(project).tests[1]
  weld = second.mix[0].stations[0]
  expect second.verdict == :accepted_short(10_000) and weld.measured == 80
  expect weld.timing == Timing { cycles: 2, customer_stops_ms: 19_000, from_test: 1 }
}

test "a caller can have the longest cycles dropped, and read how many were" {
  var project = tested_once(weld: 80)
  project.contract.drop_longest = DropLongest(2)
  project.tests[0].measured["door"]["weld"] = :cycles(
    [Cycle { seconds: 200 }] + List.filled(3, Cycle { seconds: 72 }) + [Cycle { seconds: 90 }]
  )

  weld = settle(project).tests[0].mix[0].stations[0]
  expect weld.measured == 72
  expect weld.timing == Timing { cycles: 3, dropped: 2, customer_stops_ms: 0, from_test: 1 }
}

test "a caller can read which changes each test counted, and why not" {
  var project = tested_once(weld: 80)
  expect settle(project).tests[0].changes == [ListedChange { name: "CO-1", counted: :yes }]

  mistyped = Date.of(2072, 3, 1) else panic("March has that day")
  project.changes["CO-1"].effective = mistyped
  expect settle(project).tests[0].changes[0].counted == :begins(mistyped)
}

test "a caller who says what's paid is told what's due or overpaid" {
  expect settle(tested_once(weld: 72)).payment is none
  expect settle(Project { ..tested_once(weld: 72), paid: 20_000 }).payment
    == Payment { paid: 20_000, due: 30_000, overpaid: 0 }
  expect settle(Project { ..tested_once(weld: 80), paid: 20_000 }).payment
    == Payment { paid: 20_000, due: 0, overpaid: 20_000 }
}

test "a caller can tell each kind of refusal from the others" {
  expect parse("[]") fails json.Error { .. }

  var project = tested_once(weld: 80)
  project.contract.products["door"].quantity = Int.max_value()
  expect settle(project) fails TooLarge {}

  project.tests[0].measured.clear()
  expect settle(project) fails Mismatch.not_measured(:test(1), "door", "weld")
}
