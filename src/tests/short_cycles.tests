// A cycle or a single time that's under a tenth of its guarantee is refused.
import ../fixtures/door_json { ProductJson, ProjectJson, adding, refusal, settled, welded }

const under_a_tenth = "is under a tenth of the guaranteed time"

fn too_short_in(cycle: Int) -> Text {
  "test 1: in cycle {cycle} of \"door\" at \"weld\", the time less any stop {under_a_tenth}"
}

test "one impossible cycle can't pass a slow line" {
  stopped = `{"seconds": 300, "customer_stop": 299.999}`
  expect refusal(welded("[{"70, ".repeat(6)}{stopped}]")) == too_short_in(cycle: 7)
  expect refusal(welded("[{"62, ".repeat(29)}0.4]")) == too_short_in(cycle: 30)
}

test "the first cycle under a tenth of its guarantee is refused, and so is a single time" {
  expect refusal(welded("[5.999, 114]")) == too_short_in(cycle: 1)
  expect refusal(welded("[114, 5.999, 1]")) == too_short_in(cycle: 2)
  expect refusal(welded(each("1.1", "5.999")))
    == `test 1: the time of "door" at "weld" ` + under_a_tenth
}

test "exactly a tenth is allowed" {
  first_cycle = each("6", `{"seconds": 306, "customer_stop": 300}`)
  first = settled(welded("[{first_cycle}, 114]")).tests[0]
  expect first.verdict == :passed and first.mix[0].pace.measured == 60
  expect settled(welded("6")).tests[0].verdict == :passed
}

test "a tenth isn't rounded down to the millisecond" {
  door = ProductJson { guaranteed: `{"load": 50, "weld": 60.001}` }
  expect refusal(ProjectJson { ..welded("[6]"), products: [door] }) == too_short_in(cycle: 1)
}

test "a change doesn't count toward the tenth" {
  first = settled(ProjectJson { ..welded("[6, 126]"), changes: [adding("weld", 6)] }).tests[0]
  expect first.verdict == :passed and first.mix[0].pace.measured == 66
}

test "a cycle that's too short is refused even if it would be dropped" {
  expect refusal(ProjectJson { ..welded("[5, 4, 3]"), drop_longest: "1" }) == too_short_in(cycle: 1)
}
