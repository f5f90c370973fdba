// Which stations a partial retest may leave out, and the times that it carries for them.
import robot_line { Mismatch, Movement, Source, settle }
import ../fixtures/door_json {
  ChangeJson, ProductJson, ProjectJson, TestJson, accepted, adding, complete, nothing_timed,
  partial, refusal, settled, statement, timing_rows,
}
import ../model/generator { DrawnProject }
import ../model/rules { measured_time, origin_of, restated_time }
import ../model/writer { project_of }

// Both stations are slow, and then the weld is repaired and timed again.
fn weld_repaired(changes: List<ChangeJson> = [], later_tests: List<TestJson> = []) -> ProjectJson {
  first = complete(`[62, {"seconds": 70, "customer_stop": 4}]`, "75")
  ProjectJson { changes, tests: [first, partial(`"weld": 60`)] + later_tests }
}

test "a partial retest carries each other station from the latest test that measured it" {
  tests = settled(weld_repaired(later_tests: [partial(`"load": 50`)])).tests
  expect tests.map(test => test.shortfall) == [20, 6.25, 0]
  expect tests.map(test => test.verdict) == [:failed(200_000), :failed(62_500), :passed]
  expect tests[1].mix[0].pace.bottleneck == "load"
  expect tests.map(test => test.movement) == [
    Movement { deduct: 200_000, give_back: 0, release: 0 },
    Movement { deduct: 0, give_back: 137_500, release: 0 },
    Movement { deduct: 0, give_back: 62_500, release: 200_000 },
  ]
}

test "the customer can accept a line later without timing it again" {
  third = settled(weld_repaired(later_tests: [accepted(nothing_timed)])).tests[2]
  expect third.verdict == :accepted_short(62_500) and third.shortfall == 6.25
  expect third.movement == Movement { deduct: 0, give_back: 0, release: 137_500 }
}

test "an acceptance isn't carried" {
  tests = settled(ProjectJson { tests: [accepted(complete("64", "60")), nothing_timed] }).tests
  expect tests.map(test => test.verdict) == [:accepted_short(62_500), :failed(62_500)]
}

// Hoods are slow as well as doors, and only the door's weld is timed again.
fn doors_and_hoods() -> ProjectJson {
  ProjectJson {
    products: [ProductJson {}, ProductJson { name: "hood", guaranteed: `{"weld": 90}` }],
    tests: [
      TestJson { measured: `{"hood": {"weld": 100}, "door": {"weld": 70, "load": 50}}` },
      partial(`"weld": 60`),
    ],
  }
}

test "a whole product can be carried" {
  tests = settled(doors_and_hoods()).tests
  expect tests.map(test => test.shortfall) == [11.7647, 6.25]
  expect tests.map(test => test.verdict) == [:failed(117_647), :failed(62_500)]
  expect tests[0].movement.deduct == 117_647 and tests[1].movement.give_back == 55_147
}

test "a carried row has the cycles, stops and number of the test that measured it" {
  load_repaired = weld_repaired(later_tests: [partial(`"load": 50`)])
  expect timing_rows(load_repaired, 2) == ["door, load, 64 s, 2, 4 s, 1"]
  expect timing_rows(load_repaired, 3) == ["door, weld, 60 s, 1, 0 s, 2"]
  expect timing_rows(weld_repaired(later_tests: [accepted(nothing_timed)]), 3)
    == ["door, load, 64 s, 2, 4 s, 1", "door, weld, 60 s, 1, 0 s, 2"]
  expect timing_rows(doors_and_hoods(), 2)
    == ["door, load, 50 s, 1, 0 s, 1", "hood, weld, 100 s, 1, 0 s, 1"]
}

test "a station can be left out only of a partial test, and only once it's been measured" {
  expect refusal(ProjectJson { tests: [partial(`"load": [50, 50, 50]`), complete("50", "60")] })
    == `test 1: "door" wasn't measured at "weld", in this test or any above it`
  expect refusal(ProjectJson { tests: [complete("50", "60"), partial(`"weld": []`)] })
    == `test 2: "door" has 0 cycles at "weld", and needs at least 1`

  var not_partial = weld_repaired()
  not_partial.tests[1].partial = each(none, some(false))
  expect refusal(not_partial) == `test 2: "door" wasn't measured at "load"`
}

const measure_load_again =
  `"door" must be measured again at "load", because its approved time has changed`

// Changes of 4 s at load, which set the day of the second test apart from that of the first.
const until_test_1 = ChangeJson { ..adding("load", 4), until: "2027-03-01" }
const from_test_2 = ChangeJson { ..adding("load", 4), effective: "2027-03-02" }
const on_march_2 = ChangeJson { ..from_test_2, until: "2027-03-02" }

test "a station must be measured again if a change to it has begun or ended" {
  expect refusal(weld_repaired([each(from_test_2, until_test_1)])) == "test 2: {measure_load_again}"
}

test "a change that isn't approved, or is at another station, stops nothing from being carried" {
  pending = statement(weld_repaired([ChangeJson { ..from_test_2, status: "pending" }]))
  expect pending.replace("Change  Counted\nCO-1    no, pending\n\n", "")
    == statement(weld_repaired())

  at_weld = ChangeJson { ..adding("weld", 4), effective: "2027-03-02" }
  second = settled(weld_repaired([at_weld])).tests[1]
  expect second.mix[0].pace.restated == 64 and second.verdict == :passed
}

test "only the total approved time on the two days matters" {
  expect refusal(weld_repaired([until_test_1, ChangeJson { ..from_test_2, name: "CO-2" }])) is none

  var came_and_went = weld_repaired([on_march_2])
  came_and_went.tests[1].date = "2027-03-03"
  expect refusal(came_and_went) is none
}

test "an older time isn't carried in place of the latest, even if its allowance would fit" {
  tests = [complete("50", "75"), partial(`"load": 70`), partial(`"weld": 60`)]
  expect refusal(ProjectJson { changes: [on_march_2], tests }) == "test 3: {measure_load_again}"
}

// The line passes three times, and CO-1 adds time at load from the day of the second test.
fn passed_around(second: Str, status: Str) -> ProjectJson {
  ProjectJson {
    changes: [ChangeJson { ..from_test_2, status }],
    tests: [complete("50", "60"), partial(second), complete("50", "60")],
  }
}

test "a late approval gets a partial retest refused, even between two complete passes" {
  expect settled(passed_around(`"weld": 60`, "pending")).holdback.released == 200_000
  expect refusal(passed_around(`"weld": 60`, "approved")) == "test 2: {measure_load_again}"
  expect settled(passed_around(`"load": 50, "weld": 60`, "approved")).holdback.released == 200_000
}

test "a partial test may leave out just the stations that can be carried" (drawn: DrawnProject) {
  if drawn.tests.is_empty() { return }
  last = drawn.tests.size - 1
  whole = project_of(drawn)
  for index in 0..drawn.products.size {
    for at in 0..drawn.products[index].stations.size {
      (source, product, station) = (Source.test(last + 1), "p{index}", "s{at}")
      var project = copy whole
      project.tests[last].partial = true
      if edit project.tests[last].measured.get(product) is some(times) {
        times.swap_remove(station)
      }

      if last == 0 {
        expect settle(project) fails Mismatch(actual)
          and actual == :nothing_to_carry(source, product, station)
      } else if restated_time(drawn, origin_of(drawn, last - 1, index, at), index, at)
          != restated_time(drawn, last, index, at) {
        expect settle(project) fails Mismatch(actual)
          and actual == :allowance_changed(source, product, station)
      } else {
        expect settle(project).tests[last].mix[index].stations[at].measured.units
          == measured_time(drawn, last - 1, index, at)
      }
    }
  }
}
