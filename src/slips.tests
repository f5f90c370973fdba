// The owner's worked cases of slips in the figures, which mustn't move money unseen.
import robot_line { render }
import ./fixtures/door_json {
  ChangeJson, ProductJson, ProjectJson, TestJson, accepted, adding, complete, refusal,
  refusal_of_text, settled, statement, timing_rows, welded,
}
import ./fixtures/json_text { object }

// The line is accepted at 66 s, which releases 109,091.00.
fn having_paid(paid: Str) -> ProjectJson {
  ProjectJson { tests: [accepted(complete("50", "66"))], paid }
}

const too_many_places = "must have at most 2 digits after the point"

test "money may have two places, or an exponent" {
  paid = each("109000", "109000.00", `"109000.00"`, "1.09000e5", "109.000E+3")
  expect settled(having_paid(paid)).payment?.due == 91
}

test "a payment with a thousands point is refused, in quotes or not" {
  paid = each("109.000", `"109.000"`, "109000.000", `"109\u002e00\u0030"`)
  expect refusal(having_paid(paid)) == `"paid": ` + too_many_places
}

test "so is each amount in the contract, by its name" {
  tested = welded("66")
  (project, path) = each(
    (ProjectJson { ..tested, per_point: "10.000" }, "contract.pricing.per_point"),
    (ProjectJson { ..tested, holdback: "200.000" }, "contract.holdback"),
    (ProjectJson { ..tested, price: "2000000.000" }, "contract.price"),
    (ProjectJson { ..tested, price: "2000.000" }, "contract.price"),  // Misread, it's too low.
  )
  expect refusal(project) == "\"{path}\": {too_many_places}"
}

test "a time is still judged by its value" {
  expect settled(welded("66.0000")) == settled(welded("66"))
}

const under_a_tenth = "is under a tenth of the guaranteed time"

fn too_short_in(cycle: Int) -> Text {
  "test 1: in cycle {cycle} of \"door\" at \"weld\", the time less any stop {under_a_tenth}"
}

test "one impossible cycle can't pass a slow line" {
  stopped = `{"seconds": 300, "customer_stop": 299.999}`
  expect refusal(welded("[{"70, ".repeat(6)}{stopped}]")) == too_short_in(cycle: 7)
  expect refusal(welded("[{"62, ".repeat(29)}0.4]")) == too_short_in(cycle: 30)
}

test "the first cycle under a tenth of its guarantee is refused, and so is a single time" {
  expect refusal(welded("[5.999, 114]")) == too_short_in(cycle: 1)
  expect refusal(welded("[114, 5.999, 1]")) == too_short_in(cycle: 2)
  expect refusal(welded(each("1.1", "5.999")))
    == `test 1: the time of "door" at "weld" ` + under_a_tenth
}

test "exactly a tenth is allowed" {
  first_cycle = each("6", `{"seconds": 306, "customer_stop": 300}`)
  first = settled(welded("[{first_cycle}, 114]")).tests[0]
  expect first.verdict == :passed and first.mix[0].pace.measured == 60
  expect settled(welded("6")).tests[0].verdict == :passed
}

test "a tenth isn't rounded down to the millisecond" {
  door = ProductJson { guaranteed: `{"load": 50, "weld": 60.001}` }
  expect refusal(ProjectJson { ..welded("[6]"), products: [door] }) == too_short_in(cycle: 1)
}

test "a change doesn't count toward the tenth" {
  first = settled(ProjectJson { ..welded("[6, 126]"), changes: [adding("weld", 6)] }).tests[0]
  expect first.verdict == :passed and first.mix[0].pace.measured == 66
}

test "a cycle that's too short is refused even if it would be dropped" {
  expect refusal(ProjectJson { ..welded("[5, 4, 3]"), drop_longest: "1" }) == too_short_in(cycle: 1)
}

test "a list that also keeps too few, or has a stop that's too long, is refused for that" {
  expect refusal(ProjectJson { ..welded("[1]"), drop_longest: "1" })
    == `test 1: "door" keeps 0 cycles at "weld" with 1 dropped, and needs at least 2`
  expect refusal(welded(`[1, {"seconds": 60, "customer_stop": 60}]`))
    == `test 1: in cycle 2 of "door" at "weld", "customer_stop" must be less than "seconds"`
}

test "a short retest isn't judged on its best cycle" {
  var project = ProjectJson { ..welded("[{"70, ".repeat(29)}70]"), drop_longest: "3" }
  expect settled(project).holdback.deducted == 142_857

  project.tests.push(complete("50", "[70, 70, 60, 70]"))
  expect refusal(project)
    == `test 2: "door" keeps 1 cycle at "weld" with 3 dropped, and needs at least 4`
}

test "a list must keep more cycles than it drops, and a single time needn't" {
  expect refusal(ProjectJson { ..welded("[60, 60, 60, 60, 60, 60]"), drop_longest: "3" })
    == `test 1: "door" keeps 3 cycles at "weld" with 3 dropped, and needs at least 4`

  project = ProjectJson { ..welded("[70, 70, 70, 60, 60, 60, 60]"), drop_longest: "3" }
  expect settled(project).tests[0].verdict == :passed
  expect timing_rows(project, 1) == ["door, weld, 60 s, 4, 3, 0 s, 1"]
}

test "a list that keeps too few is told the larger of its two needs" {
  (min_cycles, needed) = each(("2", 4), ("4", 4), ("5", 5))
  project = ProjectJson { ..welded("60", load: "[50, 50, 50, 50]"), drop_longest: "3", min_cycles }
  expect refusal(project)
    == `test 1: "door" keeps 1 cycle at "load" with 3 dropped, ` + "and needs at least {needed}"
}

// One test of a weld of 66 s, for which CO-1 is approved to add 6 s from that day.
fn changed_from(effective: Str) -> ProjectJson {
  ProjectJson { ..welded("66"), changes: [ChangeJson { ..adding("weld", 6), effective }] }
}

test "a statement says that a change counted" {
  expect settled(changed_from("2027-02-01")).tests[0].verdict == :passed
  expect statement(changed_from("2027-02-01"))
    .contains("0 s\n\nChange  Counted\nCO-1    yes\n\nParts an hour")
}

test "a mistyped year shows in the statement" {
  mistyped = settled(changed_from("2072-02-01"))
  expect mistyped.tests[0].shortfall == 9.0909 and mistyped.tests[0].movement.deduct == 90_909
  expect render(mistyped).contains("""
    Product  Slow station  Over by  Limits the line
    door     weld              6 s  yes

    Change  Counted
    CO-1    no, begins 2072-02-01

    Parts an hour
    """)
}

test "each test lists every change in the project's order, with the first reason that fits" {
  six = adding("weld", 6)
  changes = [
    ChangeJson { ..six, name: "CO-9", until: "2027-03-01" },
    ChangeJson { ..six, name: "CO-2", status: "pending", effective: "2027-04-01" },
    ChangeJson { ..six, name: "CO-5", status: "rejected" },
  ]
  both = settled(ProjectJson { changes, tests: [complete("50", "72"), complete("50", "72")] })
  expect both.tests.map(test => test.movement.deduct) == [83_333, 83_333]

  (first, some(second)) = render(both).cut_text("Test 2") else panic("there are two tests")
  others = "CO-2    no, pending\nCO-5    no, rejected\n\n"
  expect first.contains("Counted\nCO-9    yes\n{others}")
  expect second.contains("Counted\nCO-9    no, ended 2027-03-01\n{others}")
}

test "a project without changes has no such table" {
  expect not statement(welded("66")).contains("Counted")
}

test "a bad cycle is refused at its own line, even if the commas start the lines" {
  expect refusal(welded("[60\n, 0\n, 60]"))
    == `"tests[0].measured.door.weld[1], line 2": must be more than 0`
}

test "a long path isn't cut short in the middle of its line number" {
  name = each("", "é", "\n\"") + "d".repeat(each(950..1000))
  project = ProjectJson {
    products: [ProductJson { name }],
    tests: [TestJson { measured: object([(name, `{"load": 50, "weld": 0}`)]) }],
  }

  message = refusal_of_text("\n".repeat(122) + project.text()) else panic("it was settled")
  (_, line) = message.cut_text(", line ")
  if line is some(rest) { expect rest == `123": must be more than 0` }
}

test "two names that differ only in case are two changes" {
  changes = ["CO-1", "co-1"].map(name => ChangeJson { ..adding("weld", 3), name })
  both = ProjectJson { ..welded("66"), changes }
  expect settled(both).tests[0].verdict == :passed
  expect statement(both).contains("Counted\nCO-1    yes\nco-1    yes\n\n")
}

test "a change that adds nothing still counts, and a line feed in its name is replaced" {
  project = ProjectJson { ..welded("66"), changes: [ChangeJson { name: "CO\n1", added: "\{}" }] }
  expect settled(project).tests[0].movement.deduct == 90_909
  expect statement(project).contains("Counted\nCO\u{fffd}1    yes\n\n")
}
