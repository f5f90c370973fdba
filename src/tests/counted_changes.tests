// Which changes a test counts, and how its statement lists them.
import robot_line { Movement, render }
import ../fixtures/door_json {
  ChangeJson, ProjectJson, TestJson, adding, complete, refusal, refusal_of_text, settled, statement,
  welded,
}

// One test of a weld of 66 s, for which CO-1 is approved to add 6 s from that day.
fn changed_from(effective: Str) -> ProjectJson {
  ProjectJson { ..welded("66"), changes: [ChangeJson { ..adding("weld", 6), effective }] }
}

test "a statement says that a change counted" {
  expect settled(changed_from("2027-02-01")).tests[0].verdict == :passed
  expect statement(changed_from("2027-02-01"))
    .contains("0 s\n\nChange  Counted\nCO-1    yes\n\nParts an hour")
}

test "a mistyped year shows in the statement" {
  mistyped = settled(changed_from("2072-02-01"))
  expect mistyped.tests[0].shortfall == 9.0909 and mistyped.tests[0].movement.deduct == 90_909
  expect render(mistyped).contains("""
    Product  Slow station  Over by  Limits the line
    door     weld              6 s  yes

    Change  Counted
    CO-1    no, begins 2072-02-01

    Parts an hour
    """)
}

test "each test lists every change in the project's order, with the first reason that fits" {
  six = adding("weld", 6)
  changes = [
    ChangeJson { ..six, name: "CO-9", until: "2027-03-01" },
    ChangeJson { ..six, name: "CO-2", status: "pending", effective: "2027-04-01" },
    ChangeJson { ..six, name: "CO-5", status: "rejected" },
  ]
  both = settled(ProjectJson { changes, tests: [complete("50", "72"), complete("50", "72")] })
  expect both.tests.map(test => test.movement.deduct) == [83_333, 83_333]

  (first, some(second)) = render(both).cut_text("Test 2") else panic("there are two tests")
  others = "CO-2    no, pending\nCO-5    no, rejected\n\n"
  expect first.contains("Counted\nCO-9    yes\n{others}")
  expect second.contains("Counted\nCO-9    no, ended 2027-03-01\n{others}")
}

test "a project without changes has no such table" {
  expect not statement(welded("66")).contains("Counted")
}

test "two names that differ only in case are two changes" {
  changes = ["CO-1", "co-1"].map(name => ChangeJson { ..adding("weld", 3), name })
  both = ProjectJson { ..welded("66"), changes }
  expect settled(both).tests[0].verdict == :passed
  expect statement(both).contains("Counted\nCO-1    yes\nco-1    yes\n\n")
}

test "a change that adds nothing still counts, and a line feed in its name is replaced" {
  project = ProjectJson { ..welded("66"), changes: [ChangeJson { name: "CO\n1", added: "\{}" }] }
  expect settled(project).tests[0].movement.deduct == 90_909
  expect statement(project).contains("Counted\nCO\u{fffd}1    yes\n\n")
}

// CO-1 adds 15 s at weld from 1 February.
fn ending_on(until: Str) -> ChangeJson { ChangeJson { ..adding("weld", 15), until } }

// The line is tested on the change's last day and the next.
fn ended_change(first_weld: Str) -> ProjectJson {
  ProjectJson {
    changes: [ending_on("2027-03-01")],
    tests: [
      TestJson { ..complete("50", first_weld), accepted: false },
      TestJson { ..complete("50", "75"), accepted: false },
    ],
  }
}

test "a change counts on its last day, and excuses nothing on the next" {
  ended = settled(ended_change(first_weld: "80"))
  expect ended.tests.map(test => test.mix[0].pace.restated) == [75, 60]
  expect ended.tests.map(test => test.shortfall) == [6.25, 20]
  expect ended.tests.map(test => test.verdict) == [:failed(62_500), :failed(200_000)]
  expect ended.tests.map(test => test.movement.deduct) == [62_500, 137_500]
  expect ended.holdback.released == 0
}

test "a pass stands after the change that allowed it has ended" {
  tests = settled(ended_change(first_weld: "75")).tests
  expect tests.map(test => test.verdict) == [:passed, :failed(200_000)]
  expect tests[0].movement == Movement { deduct: 0, give_back: 0, release: 200_000 }
  expect tests[1].shortfall == 20
  expect tests[1].movement == Movement { deduct: 0, give_back: 0, release: 0 }
}

test "a change can last for one day" {
  that_day = TestJson { ..complete("50", "75"), date: "2027-02-01" }
  project = ProjectJson { changes: [ending_on("2027-02-01")], tests: [that_day] }
  expect settled(project).tests[0].verdict == :passed
}

test "a change can't end before it begins, whatever its status" {
  status = each("approved", "pending", "rejected")
  expect refusal(ProjectJson { changes: [ChangeJson { ..ending_on("2027-01-31"), status }] })
    == `change "CO-1": "until" is before "effective"`
}

test "a last day that's null is refused, like any other null" {
  source = ProjectJson { changes: [ending_on("2027-03-01")] }.text()
  expect refusal_of_text(source.replace(`"2027-03-01"`, "null")) == `"changes.CO-1.until": is null`
}
