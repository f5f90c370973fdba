// A line that's promised at 60 s. Each argument is a station's added time and its measured time.
fn pace(weld: (Delay, CycleTime), pack: (Delay, CycleTime)) -> Pace {
  pace_of([
    Station { name: "weld", guaranteed: 60, added: weld.0, measured: weld.1 },
    Station { name: "pack", guaranteed: 40, added: pack.0, measured: pack.1 },
  ])
}

fn Pace.blame(self) -> Text {
  "{@bottleneck}: customer {@customer_delay}, maker {@maker_delay}"
}

test "a delay is split between the customer's change and the maker" {
  expect pace(weld: (5, 68), pack: (0, 40)) == Pace {
    agreed: 60,
    restated: 65,
    measured: 68,
    bottleneck: "weld",
    customer_delay: 5,
    maker_delay: 3,
  }
}

test "a slow station counts only as far as it limits the line" {
  expect pace(weld: (0, 60), pack: (0, 59)).blame() == "weld: customer 0.000, maker 0.000"
  expect pace(weld: (0, 60), pack: (0, 62)).blame() == "pack: customer 0.000, maker 2.000"
}

test "a change that fits in a station's slack excuses no other station" {
  expect pace(weld: (0, 66), pack: (15, 55)).blame() == "weld: customer 0.000, maker 6.000"
}

test "a change that moves the bottleneck restates the promise for every station" {
  expect pace(weld: (0, 72), pack: (30, 70)).blame() == "weld: customer 10.000, maker 2.000"
}

test "a change may use up the slack that a slow station was using" {
  expect pace(weld: (0, 60), pack: (20, 70)).blame() == "pack: customer 0.000, maker 10.000"
}

test "the maker answers for all the time over the restated cycle, even at a changed station" {
  expect pace(weld: (0, 60), pack: (0, 70)).blame() == "pack: customer 0.000, maker 10.000"
  expect pace(weld: (0, 60), pack: (20, 90)).blame() == "pack: customer 0.000, maker 30.000"
}

test "the bottleneck is the slowest station, and in a tie the one with the least added time" {
  expect pace(weld: (0, 69), pack: (20, 70)).blame() == "pack: customer 0.000, maker 10.000"
  expect pace(weld: (0, 70), pack: (20, 70)).blame() == "weld: customer 0.000, maker 10.000"
  expect pace(weld: (5, 70), pack: (0, 70)).blame() == "pack: customer 5.000, maker 5.000"
}

test "a fast line is nobody's delay" {
  expect pace(weld: (70, 50), pack: (0, 30)).blame() == "weld: customer 0.000, maker 0.000"
}

test "a promise that's too long to hold is refused" {
  expect pace(weld: (Seconds.units(Int.max_value()), 60), pack: (0, 40)) fails TooLarge {}
}

test "a station is slow once it's over its own restated guarantee, and a tie limits the line" {
  expect slow_stations([
    Station { name: "load", guaranteed: 30, added: 5, measured: 35.001 },
    Station { name: "seal", guaranteed: 40, added: 30, measured: 70 },
    Station { name: "weld", guaranteed: 60, added: 4, measured: 70 },
    Station { name: "pack", guaranteed: 40, added: 0, measured: 70 },
  ])
    == [
      SlowStation { name: "load", over_by: 0.001, limits_the_line: false },
      SlowStation { name: "weld", over_by: 6, limits_the_line: true },
      SlowStation { name: "pack", over_by: 30, limits_the_line: true },
    ]
}
