// Which mistake is named when a project has several.
import ./test_log { change, complete, door_project, refusal }

fn paying(project: Str, paid: Str) -> Text { "{project[..project.size - 1]}, \"paid\": {paid}}" }

fn overpaid_with(changed_station: Str, weld: Str) -> Text {
  approved = change("approved", `"effective": "2027-02-01"`, changed_station, 6)
  paying(door_project([complete("50", weld)], approved), "200000.01")
}

test "the changes are checked first, then the tests, and then what's paid" {
  expect refusal(overpaid_with("wled", "1.1")) == `change "CO-1": "door" has no station "wled"`
  expect refusal(overpaid_with("weld", "1.1"))
    == `test 1: the time of "door" at "weld" is under a tenth of the guaranteed time`
  expect refusal(overpaid_with("weld", "60")) == `"paid": it's more than the holdback`
}

test "a test's stations are checked in the contract's order" {
  expect refusal(door_project([`"measured": {"door": {"weld": [], "load": 1.1}}`]))
    == `test 1: the time of "door" at "load" is under a tenth of the guaranteed time`
}

test "money's places are checked before a bad figure that's written above it" {
  expect refusal(paying(door_project([complete("50", "-1")]), "109.000"))
    == `"paid": must have at most 2 digits after the point`
}
