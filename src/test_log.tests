// The owner's worked cases of timed cycles, stoppages, partial retests and dropped cycles, as JSON
// on one line.
import robot_line { Movement, Settlement, render }
import ./fixtures/door_json {
  ChangeJson, ProductJson, ProjectJson, TestJson, accepted, adding, complete, nothing_timed,
  partial, refusal, settled, statement, timing_rows, welded,
}

// Loading is logged too, as three cycles of just the time that's promised.
fn both_logged(weld: Str, min_cycles: Text? = none) -> ProjectJson {
  ProjectJson { ..welded(weld, load: "[50, 50, 50]"), min_cycles }
}

test "a wait for the customer's parts is taken out of its cycle" {
  log = `[59, 61, {"seconds": 360, "customer_stop": 300}]`
  first = settled(welded(log)).tests[0]
  expect first.mix[0].pace.measured == 60 and first.mix[0].pace.customer_delay == 0
  expect first.verdict == :passed
  expect first.movement == Movement { deduct: 0, give_back: 0, release: 200_000 }
}

test "the maker's own stoppage stays in" {
  third = each("360", `{"seconds": 360}`, `{"seconds": 360, "customer_stop": 0}`)
  first = settled(welded("[59, 61, {third}]")).tests[0]
  expect first.mix[0].pace.measured == 160 and first.shortfall == 62.5
  expect first.verdict == :failed(200_000) and first.movement.deduct == 200_000
}

test "the mean is rounded down to the millisecond" {
  on_time = settled(welded("[60, 60, 60.002]")).tests[0]
  expect on_time.mix[0].pace.measured == 60 and on_time.verdict == :passed

  late = settled(welded("[60, 60, 60.003]")).tests[0]
  expect late.mix[0].pace.measured == 60.001 and late.shortfall == 0.0016
  expect late.verdict == :failed(16) and late.movement.deduct == 16
}

test "a stop is no part of the customer's delay, and uses up none of a change's allowance" {
  log = `[79, {"seconds": 100, "customer_stop": 19}]`
  first = settled(ProjectJson { ..welded(log), changes: [adding("weld", 15)] }).tests[0]
  pace = first.mix[0].pace
  expect pace.measured == 80 and pace.customer_delay == 15 and pace.maker_delay == 5
  expect first.shortfall == 6.25
  expect first.verdict == :failed(62_500) and first.movement.deduct == 62_500
}

test "cycles too long to add up in `Seconds` still have a mean" {
  longest = "9223372036854775.807"
  first = settled(both_logged("[{longest}, {longest}, {longest}]")).tests[0]
  expect first.mix[0].pace.measured.units == Int.max_value()
}

test "a bad cycle is refused with its test, product and station" {
  expect refusal(both_logged("[]")) == `test 1: "door" has 0 cycles at "weld", and needs at least 1`
  expect refusal(both_logged("[60, -1]")) == `"tests[0].measured.door.weld[1]": must be more than 0`
  expect refusal(both_logged(`[{"seconds": 60, "customer_stop": 60}]`))
    == `test 1: in cycle 1 of "door" at "weld", "customer_stop" must be less than "seconds"`
  expect refusal(both_logged(`[{"seconds": 60, "customer_stop": 59.999}]`))
    == `test 1: in cycle 1 of "door" at "weld", `
      + "the time less any stop is under a tenth of the guaranteed time"
  expect refusal(both_logged(`[{"seconds": 60, "customer_stop": 54}]`)) is none
}

test "so is a cycle of the wrong shape" {
  (cycle, rest) = each(
    ("null", `": is null`),
    ("[60]", `": must be a number or an object`),
    ("60.0001", `": must have at most 3 digits after the point`),
    (`{"customer_stop": 1}`, `.seconds": is needed`),
    (`{"seconds": 60, "seconds": 60}`, `.seconds": appears twice`),
    (`{"seconds": 60, "customer_stop": -1}`, `.customer_stop": must be at least 0`),
    (`{"seconds": 60, "customer_stop": null}`, `.customer_stop": is null`),
  )
  expect refusal(both_logged("[\{\"seconds\": 60}, {cycle}]"))
    == `"tests[0].measured.door.weld[1]` + rest
}

test "a misspelled stop is refused, so that it can't count against the maker" {
  message = refusal(both_logged(`[{"seconds": 60, "stop": 1}]`)) else panic("it was settled")
  expect message.starts_with(`"tests[0].measured.door.weld[0]": `)
  expect message.ends_with("isn't allowed here. Did you mean customer_stop?")
}

test "a station needs as many cycles as the contract says, and a single time is one" {
  expect refusal(both_logged("[60, 60]", min_cycles: "3"))
    == `test 1: "door" has 2 cycles at "weld", and needs at least 3`
  expect refusal(both_logged("60", min_cycles: "3"))
    == `test 1: "door" has 1 cycle at "weld", and needs at least 3`
  expect settled(both_logged("[60, 60, 60]", min_cycles: "3")).tests[0].verdict == :passed
  expect settled(both_logged("60", min_cycles: "1")).tests[0].verdict == :passed
}

test "the fewest cycles is a whole number of at least 1" {
  expect refusal(both_logged("60", min_cycles: "0")) == `"contract.min_cycles": must be at least 1`
  expect refusal(both_logged("60", min_cycles: "null")) == `"contract.min_cycles": is null`
  expect refusal(both_logged("60", min_cycles: "1.5"))
    == `"contract.min_cycles": must be a whole number`
}

// Both stations are slow, and then the weld is repaired and timed again.
fn weld_repaired(changes: List<ChangeJson> = [], later_tests: List<TestJson> = []) -> ProjectJson {
  first = complete(`[62, {"seconds": 70, "customer_stop": 4}]`, "75")
  ProjectJson { changes, tests: [first, partial(`"weld": 60`)] + later_tests }
}

test "a partial retest carries each other station from the latest test that measured it" {
  tests = settled(weld_repaired(later_tests: [partial(`"load": 50`)])).tests
  expect tests.map(test => test.shortfall) == [20, 6.25, 0]
  expect tests.map(test => test.verdict) == [:failed(200_000), :failed(62_500), :passed]
  expect tests[1].mix[0].pace.bottleneck == "load"
  expect tests.map(test => test.movement) == [
    Movement { deduct: 200_000, give_back: 0, release: 0 },
    Movement { deduct: 0, give_back: 137_500, release: 0 },
    Movement { deduct: 0, give_back: 62_500, release: 200_000 },
  ]
}

test "the customer can accept a line later without timing it again" {
  third = settled(weld_repaired(later_tests: [accepted(nothing_timed)])).tests[2]
  expect third.verdict == :accepted_short(62_500) and third.shortfall == 6.25
  expect third.movement == Movement { deduct: 0, give_back: 0, release: 137_500 }
}

test "an acceptance isn't carried" {
  tests = settled(ProjectJson { tests: [accepted(complete("64", "60")), nothing_timed] }).tests
  expect tests.map(test => test.verdict) == [:accepted_short(62_500), :failed(62_500)]
}

const measure_load_again =
  `"door" must be measured again at "load", because its approved time has changed`

// Changes of 4 s at load, which set the day of the second test apart from that of the first.
const until_test_1 = ChangeJson { ..adding("load", 4), until: "2027-03-01" }
const from_test_2 = ChangeJson { ..adding("load", 4), effective: "2027-03-02" }
const on_march_2 = ChangeJson { ..from_test_2, until: "2027-03-02" }

test "a station must be measured again if a change to it has begun or ended" {
  expect refusal(weld_repaired([each(from_test_2, until_test_1)])) == "test 2: {measure_load_again}"
}

test "a change that isn't approved, or is at another station, stops nothing from being carried" {
  pending = statement(weld_repaired([ChangeJson { ..from_test_2, status: "pending" }]))
  expect pending.replace("Change  Counted\nCO-1    no, pending\n\n", "")
    == statement(weld_repaired())

  at_weld = ChangeJson { ..adding("weld", 4), effective: "2027-03-02" }
  second = settled(weld_repaired([at_weld])).tests[1]
  expect second.mix[0].pace.restated == 64 and second.verdict == :passed
}

test "only the total approved time on the two days matters" {
  expect refusal(weld_repaired([until_test_1, ChangeJson { ..from_test_2, name: "CO-2" }])) is none

  var came_and_went = weld_repaired([on_march_2])
  came_and_went.tests[1].date = "2027-03-03"
  expect refusal(came_and_went) is none
}

test "an older time isn't carried in place of the latest, even if its allowance would fit" {
  tests = [complete("50", "75"), partial(`"load": 70`), partial(`"weld": 60`)]
  expect refusal(ProjectJson { changes: [on_march_2], tests }) == "test 3: {measure_load_again}"
}

// Hoods are slow as well as doors, and only the door's weld is timed again.
fn doors_and_hoods() -> ProjectJson {
  ProjectJson {
    products: [ProductJson {}, ProductJson { name: "hood", guaranteed: `{"weld": 90}` }],
    tests: [
      TestJson { measured: `{"hood": {"weld": 100}, "door": {"weld": 70, "load": 50}}` },
      partial(`"weld": 60`),
    ],
  }
}

test "a whole product can be carried" {
  tests = settled(doors_and_hoods()).tests
  expect tests.map(test => test.shortfall) == [11.7647, 6.25]
  expect tests.map(test => test.verdict) == [:failed(117_647), :failed(62_500)]
  expect tests[0].movement.deduct == 117_647 and tests[1].movement.give_back == 55_147
}

test "a station can be left out only of a partial test, and only once it's been measured" {
  expect refusal(ProjectJson { tests: [partial(`"load": [50, 50, 50]`), complete("50", "60")] })
    == `test 1: "door" wasn't measured at "weld", in this test or any above it`
  expect refusal(ProjectJson { tests: [complete("50", "60"), partial(`"weld": []`)] })
    == `test 2: "door" has 0 cycles at "weld", and needs at least 1`

  var not_partial = weld_repaired()
  not_partial.tests[1].partial = each(none, some(false))
  expect refusal(not_partial) == `test 2: "door" wasn't measured at "load"`
}

test "a station that's given as a list has a row, even for one cycle, and a single time has none" {
  log = `[59, 61, {"seconds": 360, "customer_stop": 300}]`
  expect timing_rows(welded(log), 1) == ["door, weld, 60 s, 3, 300 s, 1"]
  expect timing_rows(welded("[60]"), 1) == ["door, weld, 60 s, 1, 0 s, 1"]
  expect not statement(welded("60")).contains("From test")
}

test "a carried row has the cycles, stops and number of the test that measured it" {
  load_repaired = weld_repaired(later_tests: [partial(`"load": 50`)])
  expect timing_rows(load_repaired, 2) == ["door, load, 64 s, 2, 4 s, 1"]
  expect timing_rows(load_repaired, 3) == ["door, weld, 60 s, 1, 0 s, 2"]
  expect timing_rows(weld_repaired(later_tests: [accepted(nothing_timed)]), 3)
    == ["door, load, 64 s, 2, 4 s, 1", "door, weld, 60 s, 1, 0 s, 2"]
  expect timing_rows(doors_and_hoods(), 2)
    == ["door, load, 50 s, 1, 0 s, 1", "hood, weld, 100 s, 1, 0 s, 1"]
}

test "stops too long to add up in `Seconds` are shown in full, and cost nothing" {
  cycle = `{"seconds": 9000000000000060.001, "customer_stop": 9000000000000000.001}`
  project = welded("[{cycle}, {cycle}]")
  expect timing_rows(project, 1) == ["door, weld, 60 s, 2, 18000000000000000.002 s, 1"]
  expect settled(project).tests[0].verdict == :passed
}

fn forgiving(weld: Str, drop_longest: Str = "1") -> ProjectJson {
  ProjectJson { ..welded(weld), drop_longest }
}

test "a jam that's dropped doesn't fail the line" {
  first = settled(forgiving("[59, 180, 61]")).tests[0]
  expect first.mix[0].stations.map(station => station.measured) == [50, 60]
  expect first.verdict == :passed
  expect first.movement == Movement { deduct: 0, give_back: 0, release: 200_000 }
}

test "dropping none is the same as leaving `drop_longest` out" {
  left_out = settled(welded("[59, 180, 61]"))
  first = left_out.tests[0]
  expect first.mix[0].pace.measured == 100 and first.shortfall == 40
  expect first.verdict == :failed(200_000) and first.movement.deduct == 200_000
  expect settled(forgiving("[59, 180, 61]", drop_longest: "0")) == left_out
  expect not render(left_out).contains("Dropped")
}

test "just as many cycles are dropped as the contract says, even if they tie" {
  one = settled(forgiving("[64, 90, 62, 90, 66]")).tests[0]
  expect one.mix[0].pace.measured == 70.5 and one.shortfall == 14.8936
  expect one.verdict == :failed(148_936) and one.movement.deduct == 148_936

  two = settled(forgiving("[64, 90, 62, 90, 66]", drop_longest: "2")).tests[0]
  expect two.mix[0].pace.measured == 64 and two.shortfall == 6.25
  expect two.verdict == :failed(62_500) and two.movement.deduct == 62_500
}

test "a customer's stop can't use up the drop that a jam needs" {
  last = each("61", `{"seconds": 361, "customer_stop": 300}`)
  first = settled(forgiving("[59, 180, {last}]")).tests[0]
  expect first.mix[0].pace.measured == 60 and first.verdict == :passed
}

// The weld is slow even without its jam, and the customer then accepts it as it is.
fn forgiven_and_accepted() -> ProjectJson {
  tests = [complete("50", "[62, 150, 66]"), accepted(nothing_timed)]
  ProjectJson { tests, drop_longest: "1" }
}

test "a carried time is that of the cycles that were kept" {
  tests = settled(forgiven_and_accepted()).tests
  expect tests.map(test => test.shortfall) == [6.25, 6.25]
  expect tests.map(test => test.verdict) == [:failed(62_500), :accepted_short(62_500)]
  expect tests.map(test => test.movement) == [
    Movement { deduct: 62_500, give_back: 0, release: 0 },
    Movement { deduct: 0, give_back: 0, release: 137_500 },
  ]
}

fn keeping_three(weld: Str) -> ProjectJson {
  ProjectJson { ..welded(weld, load: "[50, 50, 50, 50]"), drop_longest: "1", min_cycles: "3" }
}

test "only the cycles that are kept count toward the fewest" {
  expect settled(keeping_three("[60, 60, 60, 200]")).tests[0].verdict == :passed
  expect refusal(keeping_three("[60, 60, 60]"))
    == `test 1: "door" keeps 2 cycles at "weld" with 1 dropped, and needs at least 3`
  expect refusal(keeping_three("60"))
    == `test 1: "door" has 1 cycle at "weld", and needs at least 3`
}

test "a list that keeps no cycle is refused, with the number that it really lost" {
  (weld, drop_longest, dropped, needed) = each(
    ("[60]", "1", 1, "2"),
    ("[]", "1", 0, "2"),
    ("[60, 60]", "9223372036854775807", 2, "9223372036854775808"),
  )
  expect refusal(forgiving(weld, drop_longest))
    == `test 1: "door" keeps 0 cycles at "weld" `
      + "with {dropped} dropped, and needs at least {needed}"
}

test "a bad cycle is refused even if it's the longest" {
  expect refusal(forgiving(`[60, {"seconds": 200, "customer_stop": 200}, 60]`))
    == `test 1: in cycle 2 of "door" at "weld", "customer_stop" must be less than "seconds"`
  expect refusal(forgiving("[60, 200.0001]"))
    == `"tests[0].measured.door.weld[1]": must have at most 3 digits after the point`
}

test "the number to drop is a whole number of at least 0" {
  (drop_longest, reason) =
    each(("-1", "must be at least 0"), ("1.5", "must be a whole number"), ("null", "is null"))
  expect refusal(forgiving("60", drop_longest)) == `"contract.drop_longest": ` + reason
}

test "a row has the cycles that are kept, and then those that are dropped" {
  expect timing_rows(forgiving("[59, 180, 61]"), 1) == ["door, weld, 60 s, 2, 1, 0 s, 1"]
  expect timing_rows(forgiving("[64, 90, 62, 90, 66]", drop_longest: "2"), 1)
    == ["door, weld, 64 s, 3, 2, 0 s, 1"]
  expect timing_rows(forgiven_and_accepted(), 2)
    == ["door, load, 50 s, 1, 0, 0 s, 1", "door, weld, 64 s, 2, 1, 0 s, 1"]
}

test "a row has the stops of the cycles that are kept" {
  jam = each("200", `{"seconds": 207, "customer_stop": 7}`)
  project = forgiving(`[59, {"seconds": 65, "customer_stop": 4}, ` + "{jam}]")
  expect settled(project).tests[0].verdict == :passed
  expect timing_rows(project, 1) == ["door, weld, 60 s, 2, 1, 4 s, 1"]
}

test "of equally long cycles, the first in the list is dropped" {
  stopped = `{"seconds": 65, "customer_stop": 4}`
  expect timing_rows(forgiving("[59, {stopped}, 61]"), 1) == ["door, weld, 60 s, 2, 1, 0 s, 1"]
  expect timing_rows(forgiving("[59, 61, {stopped}]"), 1) == ["door, weld, 60 s, 2, 1, 4 s, 1"]
}

fn on_one_day(welds: [Str]) -> Settlement {
  tests = welds.map(weld => TestJson { ..complete("50", weld), date: "2027-03-01" })
  settled(ProjectJson { tests })
}

test "tests on the same day are taken in the order that they're listed" {
  improved = on_one_day(["75", "66"])
  expect improved.tests.map(test => test.movement) == [
    Movement { deduct: 200_000, give_back: 0, release: 0 },
    Movement { deduct: 0, give_back: 109_091, release: 0 },
  ]
  expect improved.holdback.deducted == 90_909
  expect on_one_day(["66", "75"]).tests.map(test => test.movement.deduct) == [90_909, 109_091]
}

// The line passes three times, and CO-1 adds time at load from the day of the second test.
fn passed_around(second: Str, status: Str) -> ProjectJson {
  ProjectJson {
    changes: [ChangeJson { ..from_test_2, status }],
    tests: [complete("50", "60"), partial(second), complete("50", "60")],
  }
}

test "a late approval gets a partial retest refused, even between two complete passes" {
  expect settled(passed_around(`"weld": 60`, "pending")).holdback.released == 200_000
  expect refusal(passed_around(`"weld": 60`, "approved")) == "test 2: {measure_load_again}"
  expect settled(passed_around(`"load": 50, "weld": 60`, "approved")).holdback.released == 200_000
}

test "a deduction can be given back years later, by a partial retest under a change of one day" {
  day = "2029-03-01"
  project = ProjectJson {
    changes: [ChangeJson { ..adding("weld", 6), effective: day, until: day }],
    tests: [accepted(complete("66", "60")), TestJson { ..partial(`"weld": 66`), date: day }],
  }

  tests = settled(project).tests
  expect tests.map(test => test.verdict) == [:accepted_short(90_909), :passed]
  expect tests.map(test => test.movement) == [
    Movement { deduct: 90_909, give_back: 0, release: 109_091 },
    Movement { deduct: 0, give_back: 90_909, release: 90_909 },
  ]
}
