// How a later test changes what an earlier one deducted.
import robot_line { Movement, Settlement }
import ../fixtures/door_json {
  ChangeJson, ProjectJson, TestJson, accepted, adding, complete, partial, settled,
}

fn on_one_day(welds: [Str]) -> Settlement {
  tests = welds.map(weld => TestJson { ..complete("50", weld), date: "2027-03-01" })
  settled(ProjectJson { tests })
}

test "tests on the same day are taken in the order that they're listed" {
  improved = on_one_day(["75", "66"])
  expect improved.tests.map(test => test.movement) == [
    Movement { deduct: 200_000, give_back: 0, release: 0 },
    Movement { deduct: 0, give_back: 109_091, release: 0 },
  ]
  expect improved.holdback.deducted == 90_909
  expect on_one_day(["66", "75"]).tests.map(test => test.movement.deduct) == [90_909, 109_091]
}

test "a deduction can be given back years later, by a partial retest under a change of one day" {
  day = "2029-03-01"
  project = ProjectJson {
    changes: [ChangeJson { ..adding("weld", 6), effective: day, until: day }],
    tests: [accepted(complete("66", "60")), TestJson { ..partial(`"weld": 66`), date: day }],
  }

  tests = settled(project).tests
  expect tests.map(test => test.verdict) == [:accepted_short(90_909), :passed]
  expect tests.map(test => test.movement) == [
    Movement { deduct: 90_909, give_back: 0, release: 109_091 },
    Movement { deduct: 0, give_back: 90_909, release: 90_909 },
  ]
}
