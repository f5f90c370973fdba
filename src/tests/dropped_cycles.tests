// Which cycles `drop_longest` drops from a list, and how many the list must keep.
import robot_line { Movement, render }
import ../fixtures/door_json {
  ProjectJson, accepted, complete, nothing_timed, refusal, settled, timing_rows, welded,
}

fn forgiving(weld: Str, drop_longest: Str = "1") -> ProjectJson {
  ProjectJson { ..welded(weld), drop_longest }
}

test "a jam that's dropped doesn't fail the line" {
  first = settled(forgiving("[59, 180, 61]")).tests[0]
  expect first.mix[0].stations.map(station => station.measured) == [50, 60]
  expect first.verdict == :passed
  expect first.movement == Movement { deduct: 0, give_back: 0, release: 200_000 }
}

test "dropping none is the same as leaving `drop_longest` out" {
  left_out = settled(welded("[59, 180, 61]"))
  first = left_out.tests[0]
  expect first.mix[0].pace.measured == 100 and first.shortfall == 40
  expect first.verdict == :failed(200_000) and first.movement.deduct == 200_000
  expect settled(forgiving("[59, 180, 61]", drop_longest: "0")) == left_out
  expect not render(left_out).contains("Dropped")
}

test "just as many cycles are dropped as the contract says, even if they tie" {
  one = settled(forgiving("[64, 90, 62, 90, 66]")).tests[0]
  expect one.mix[0].pace.measured == 70.5 and one.shortfall == 14.8936
  expect one.verdict == :failed(148_936) and one.movement.deduct == 148_936

  two = settled(forgiving("[64, 90, 62, 90, 66]", drop_longest: "2")).tests[0]
  expect two.mix[0].pace.measured == 64 and two.shortfall == 6.25
  expect two.verdict == :failed(62_500) and two.movement.deduct == 62_500
}

test "a customer's stop can't use up the drop that a jam needs" {
  last = each("61", `{"seconds": 361, "customer_stop": 300}`)
  first = settled(forgiving("[59, 180, {last}]")).tests[0]
  expect first.mix[0].pace.measured == 60 and first.verdict == :passed
}

test "of equally long cycles, the first in the list is dropped" {
  stopped = `{"seconds": 65, "customer_stop": 4}`
  expect timing_rows(forgiving("[59, {stopped}, 61]"), 1) == ["door, weld, 60 s, 2, 1, 0 s, 1"]
  expect timing_rows(forgiving("[59, 61, {stopped}]"), 1) == ["door, weld, 60 s, 2, 1, 4 s, 1"]
}

// The weld is slow even without its jam, and the customer then accepts it as it is.
fn forgiven_and_accepted() -> ProjectJson {
  tests = [complete("50", "[62, 150, 66]"), accepted(nothing_timed)]
  ProjectJson { tests, drop_longest: "1" }
}

test "a carried time is that of the cycles that were kept" {
  tests = settled(forgiven_and_accepted()).tests
  expect tests.map(test => test.shortfall) == [6.25, 6.25]
  expect tests.map(test => test.verdict) == [:failed(62_500), :accepted_short(62_500)]
  expect tests.map(test => test.movement) == [
    Movement { deduct: 62_500, give_back: 0, release: 0 },
    Movement { deduct: 0, give_back: 0, release: 137_500 },
  ]
}

test "a row has the cycles that are kept, and then those that are dropped" {
  expect timing_rows(forgiving("[59, 180, 61]"), 1) == ["door, weld, 60 s, 2, 1, 0 s, 1"]
  expect timing_rows(forgiving("[64, 90, 62, 90, 66]", drop_longest: "2"), 1)
    == ["door, weld, 64 s, 3, 2, 0 s, 1"]
  expect timing_rows(forgiven_and_accepted(), 2)
    == ["door, load, 50 s, 1, 0, 0 s, 1", "door, weld, 64 s, 2, 1, 0 s, 1"]
}

test "a row has the stops of the cycles that are kept" {
  jam = each("200", `{"seconds": 207, "customer_stop": 7}`)
  project = forgiving(`[59, {"seconds": 65, "customer_stop": 4}, ` + "{jam}]")
  expect settled(project).tests[0].verdict == :passed
  expect timing_rows(project, 1) == ["door, weld, 60 s, 2, 1, 4 s, 1"]
}

fn keeping_three(weld: Str) -> ProjectJson {
  ProjectJson { ..welded(weld, load: "[50, 50, 50, 50]"), drop_longest: "1", min_cycles: "3" }
}

test "only the cycles that are kept count toward the fewest" {
  expect settled(keeping_three("[60, 60, 60, 200]")).tests[0].verdict == :passed
  expect refusal(keeping_three("[60, 60, 60]"))
    == `test 1: "door" keeps 2 cycles at "weld" with 1 dropped, and needs at least 3`
  expect refusal(keeping_three("60"))
    == `test 1: "door" has 1 cycle at "weld", and needs at least 3`
}

test "a list that keeps no cycle is refused, with the number that it really lost" {
  (weld, drop_longest, dropped, needed) = each(
    ("[60]", "1", 1, "2"),
    ("[]", "1", 0, "2"),
    ("[60, 60]", "9223372036854775807", 2, "9223372036854775808"),
  )
  expect refusal(forgiving(weld, drop_longest))
    == `test 1: "door" keeps 0 cycles at "weld" `
      + "with {dropped} dropped, and needs at least {needed}"
}

test "a short retest isn't judged on its best cycle" {
  var project = ProjectJson { ..welded("[{"70, ".repeat(29)}70]"), drop_longest: "3" }
  expect settled(project).holdback.deducted == 142_857

  project.tests.push(complete("50", "[70, 70, 60, 70]"))
  expect refusal(project)
    == `test 2: "door" keeps 1 cycle at "weld" with 3 dropped, and needs at least 4`
}

test "a list must keep more cycles than it drops, and a single time needn't" {
  expect refusal(ProjectJson { ..welded("[60, 60, 60, 60, 60, 60]"), drop_longest: "3" })
    == `test 1: "door" keeps 3 cycles at "weld" with 3 dropped, and needs at least 4`

  project = ProjectJson { ..welded("[70, 70, 70, 60, 60, 60, 60]"), drop_longest: "3" }
  expect settled(project).tests[0].verdict == :passed
  expect timing_rows(project, 1) == ["door, weld, 60 s, 4, 3, 0 s, 1"]
}

test "a list that keeps too few is told the larger of its two needs" {
  (min_cycles, needed) = each(("2", 4), ("4", 4), ("5", 5))
  project = ProjectJson { ..welded("60", load: "[50, 50, 50, 50]"), drop_longest: "3", min_cycles }
  expect refusal(project)
    == `test 1: "door" keeps 1 cycle at "load" with 3 dropped, ` + "and needs at least {needed}"
}

test "a bad cycle is refused even if it's the longest" {
  expect refusal(forgiving(`[60, {"seconds": 200, "customer_stop": 200}, 60]`))
    == `test 1: in cycle 2 of "door" at "weld", "customer_stop" must be less than "seconds"`
  expect refusal(forgiving("[60, 200.0001]"))
    == `"tests[0].measured.door.weld[1]": must have at most 3 digits after the point`
}

test "the number to drop is a whole number of at least 0" {
  (drop_longest, reason) =
    each(("-1", "must be at least 0"), ("1.5", "must be a whole number"), ("null", "is null"))
  expect refusal(forgiving("60", drop_longest)) == `"contract.drop_longest": ` + reason
}
