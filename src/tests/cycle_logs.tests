// A station that's timed as a list of cycles: its mean, the customer's stops and `min_cycles`.
import robot_line { Movement }
import ../fixtures/door_json {
  ProjectJson, adding, refusal, settled, statement, timing_rows, welded,
}

// Loading is logged too, as three cycles of just the time that's promised.
fn both_logged(weld: Str, min_cycles: Text? = none) -> ProjectJson {
  ProjectJson { ..welded(weld, load: "[50, 50, 50]"), min_cycles }
}

test "a wait for the customer's parts is taken out of its cycle" {
  log = `[59, 61, {"seconds": 360, "customer_stop": 300}]`
  first = settled(welded(log)).tests[0]
  expect first.mix[0].pace.measured == 60 and first.mix[0].pace.customer_delay == 0
  expect first.verdict == :passed
  expect first.movement == Movement { deduct: 0, give_back: 0, release: 200_000 }
}

test "the maker's own stoppage stays in" {
  third = each("360", `{"seconds": 360}`, `{"seconds": 360, "customer_stop": 0}`)
  first = settled(welded("[59, 61, {third}]")).tests[0]
  expect first.mix[0].pace.measured == 160 and first.shortfall == 62.5
  expect first.verdict == :failed(200_000) and first.movement.deduct == 200_000
}

test "the mean is rounded down to the millisecond" {
  on_time = settled(welded("[60, 60, 60.002]")).tests[0]
  expect on_time.mix[0].pace.measured == 60 and on_time.verdict == :passed

  late = settled(welded("[60, 60, 60.003]")).tests[0]
  expect late.mix[0].pace.measured == 60.001 and late.shortfall == 0.0016
  expect late.verdict == :failed(16) and late.movement.deduct == 16
}

test "a stop is no part of the customer's delay, and uses up none of a change's allowance" {
  log = `[79, {"seconds": 100, "customer_stop": 19}]`
  first = settled(ProjectJson { ..welded(log), changes: [adding("weld", 15)] }).tests[0]
  pace = first.mix[0].pace
  expect pace.measured == 80 and pace.customer_delay == 15 and pace.maker_delay == 5
  expect first.shortfall == 6.25
  expect first.verdict == :failed(62_500) and first.movement.deduct == 62_500
}

test "cycles too long to add up in `Seconds` still have a mean" {
  longest = "9223372036854775.807"
  first = settled(both_logged("[{longest}, {longest}, {longest}]")).tests[0]
  expect first.mix[0].pace.measured.units == Int.max_value()
}

test "stops too long to add up in `Seconds` are shown in full, and cost nothing" {
  cycle = `{"seconds": 9000000000000060.001, "customer_stop": 9000000000000000.001}`
  project = welded("[{cycle}, {cycle}]")
  expect timing_rows(project, 1) == ["door, weld, 60 s, 2, 18000000000000000.002 s, 1"]
  expect settled(project).tests[0].verdict == :passed
}

test "a station that's given as a list has a row, even for one cycle, and a single time has none" {
  log = `[59, 61, {"seconds": 360, "customer_stop": 300}]`
  expect timing_rows(welded(log), 1) == ["door, weld, 60 s, 3, 300 s, 1"]
  expect timing_rows(welded("[60]"), 1) == ["door, weld, 60 s, 1, 0 s, 1"]
  expect not statement(welded("60")).contains("From test")
}

test "a station needs as many cycles as the contract says, and a single time is one" {
  expect refusal(both_logged("[60, 60]", min_cycles: "3"))
    == `test 1: "door" has 2 cycles at "weld", and needs at least 3`
  expect refusal(both_logged("60", min_cycles: "3"))
    == `test 1: "door" has 1 cycle at "weld", and needs at least 3`
  expect settled(both_logged("[60, 60, 60]", min_cycles: "3")).tests[0].verdict == :passed
  expect settled(both_logged("60", min_cycles: "1")).tests[0].verdict == :passed
}

test "the fewest cycles is a whole number of at least 1" {
  expect refusal(both_logged("60", min_cycles: "0")) == `"contract.min_cycles": must be at least 1`
  expect refusal(both_logged("60", min_cycles: "null")) == `"contract.min_cycles": is null`
  expect refusal(both_logged("60", min_cycles: "1.5"))
    == `"contract.min_cycles": must be a whole number`
}

test "a bad cycle is refused with its test, product and station" {
  expect refusal(both_logged("[]")) == `test 1: "door" has 0 cycles at "weld", and needs at least 1`
  expect refusal(both_logged("[60, -1]")) == `"tests[0].measured.door.weld[1]": must be more than 0`
  expect refusal(both_logged(`[{"seconds": 60, "customer_stop": 60}]`))
    == `test 1: in cycle 1 of "door" at "weld", "customer_stop" must be less than "seconds"`
  expect refusal(both_logged(`[{"seconds": 60, "customer_stop": 59.999}]`))
    == `test 1: in cycle 1 of "door" at "weld", `
      + "the time less any stop is under a tenth of the guaranteed time"
  expect refusal(both_logged(`[{"seconds": 60, "customer_stop": 54}]`)) is none
}

test "so is a cycle of the wrong shape" {
  (cycle, rest) = each(
    ("null", `": is null`),
    ("[60]", `": must be a number or an object`),
    ("60.0001", `": must have at most 3 digits after the point`),
    (`{"customer_stop": 1}`, `.seconds": is needed`),
    (`{"seconds": 60, "seconds": 60}`, `.seconds": appears twice`),
    (`{"seconds": 60, "customer_stop": -1}`, `.customer_stop": must be at least 0`),
    (`{"seconds": 60, "customer_stop": null}`, `.customer_stop": is null`),
  )
  expect refusal(both_logged("[\{\"seconds\": 60}, {cycle}]"))
    == `"tests[0].measured.door.weld[1]` + rest
}

test "a misspelled stop is refused, so that it can't count against the maker" {
  message = refusal(both_logged(`[{"seconds": 60, "stop": 1}]`)) else panic("it was settled")
  expect message.starts_with(`"tests[0].measured.door.weld[0]": `)
  expect message.ends_with("isn't allowed here. Did you mean customer_stop?")
}
