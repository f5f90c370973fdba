import ./fixtures/door_line { door_change, door_line, door_test }
import ./units { Seconds }

test "approved changes add up from the day that they take effect, and no others count" {
  var project = door_line()
  project.changes["earlier"] = door_change(:approved, day: 1, station: "weld", added: 1)
  project.changes["that day"] = door_change(:approved, day: 10, station: "weld", added: 2)
  project.changes["later"] = door_change(:approved, day: 11, station: "weld", added: 4)
  project.changes["pending"] = door_change(:pending, day: 1, station: "weld", added: 8)
  project.changes["rejected"] = door_change(:rejected, day: 1, station: "weld", added: 16)
  project.tests.push(door_test(day: 10, weld: 70, pack: 41))
  expect project.stations_of("door", 0) == [
    Station { name: "weld", guaranteed: 60, added: 3, measured: 70 },
    Station { name: "pack", guaranteed: 40, added: 0, measured: 41 },
  ]
}

test "a name that the contract doesn't have is refused" {
  var project = door_line()
  project.tests.push(door_test(day: 1, weld: 60))
  project.tests[0].measured["hood"] = Map()
  expect project.validate() fails Mismatch.unknown_product(:test(1), "hood")

  project.changes["CO-1"] = door_change(each(Status.all), day: 1, station: "wled", added: 1)
  expect project.validate() fails Mismatch.unknown_station(:change("CO-1"), "door", "wled")
}

test "a test has to measure every station of every product" {
  var project = door_line()
  project.tests.push(door_test(day: 1, weld: 60))
  _ = project.tests[0].measured["door"].swap_remove("pack")
  expect project.validate() fails Mismatch.not_measured(:test(1), "door", "pack")

  project.tests[0].measured.clear()
  expect project.validate() fails Mismatch.not_measured(:test(1), "door", "weld")
}

test "tests may share a day, but can't go back in time" {
  var project = door_line()
  project.tests = [door_test(day: 2, weld: 60), door_test(day: 2, weld: 60)]
  project.validate()

  project.tests.push(door_test(day: 1, weld: 60))
  expect project.validate() fails Mismatch.out_of_order(:test(3))
}

test "changes that are too long to add up are refused" {
  var project = door_line()
  for name in ["CO-1", "CO-2"] {
    project.changes[name] = door_change(:approved, 1, "weld", Seconds.units(Int.max_value()))
  }

  project.tests.push(door_test(day: 1, weld: 60))
  expect project.stations_of("door", 0) fails TooLarge {}
}
