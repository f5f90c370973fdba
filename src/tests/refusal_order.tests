// Which mistake is named when a project has several.
import ../fixtures/door_json { ProjectJson, TestJson, adding, door_times, refusal, welded }

fn overpaid_with(changed_station: Str, weld: Str) -> ProjectJson {
  ProjectJson { ..welded(weld), changes: [adding(changed_station, 6)], paid: "200000.01" }
}

test "the changes are checked first, then the tests, and then what's paid" {
  expect refusal(overpaid_with("wled", "1.1")) == `change "CO-1": "door" has no station "wled"`
  expect refusal(overpaid_with("weld", "1.1"))
    == `test 1: the time of "door" at "weld" is under a tenth of the guaranteed time`
  expect refusal(overpaid_with("weld", "60")) == `"paid": it's more than the holdback`
}

test "a test's stations are checked in the contract's order" {
  weld_first = TestJson { measured: door_times(`"weld": [], "load": 1.1`) }
  expect refusal(ProjectJson { tests: [weld_first] })
    == `test 1: the time of "door" at "load" is under a tenth of the guaranteed time`
}

test "money's places are checked before a bad figure that's written above it" {
  expect refusal(ProjectJson { ..welded("-1"), paid: "109.000" })
    == `"paid": must have at most 2 digits after the point`
}

test "a list that also keeps too few, or has a stop that's too long, is refused for that" {
  expect refusal(ProjectJson { ..welded("[1]"), drop_longest: "1" })
    == `test 1: "door" keeps 0 cycles at "weld" with 1 dropped, and needs at least 2`
  expect refusal(welded(`[1, {"seconds": 60, "customer_stop": 60}]`))
    == `test 1: in cycle 2 of "door" at "weld", "customer_stop" must be less than "seconds"`
}
