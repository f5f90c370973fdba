import ./fixtures/door_line { door_change, door_line, door_test, march }
import ./measurement { Cycle }
import ./project { Change, Product, Test }

test "a statement shows whose delay it was, every slow station and the money" {
  var project = door_line()
  project.changes["CO-1"] = door_change(:approved, day: 1, station: "weld", added: 12)
  project.tests.push(Test { ..door_test(day: 2, weld: 80, pack: 44.5), accepted: true })
  expect render(settlement.settle(project)) == """
    Test 1 on 2027-03-02: accepted with a shortfall

    Product  Bottleneck  Agreed  Restated  Measured  Customer delay  Maker delay
    door     weld          60 s      72 s      80 s            12 s          8 s

    Product  Slow station  Over by  Limits the line
    door     weld              8 s  yes
    door     pack            4.5 s  no

    Change  Counted
    CO-1    yes

    Parts an hour: 60.00 agreed, 50.00 restated, 45.00 measured
    Maker's shortfall: 10%
    Money: deduct 10,000.00, then release 40,000.00 to the maker

    The line is accepted.

    Released            40,000.00
    Deducted            10,000.00
    Still held               0.00
    Original holdback   50,000.00
    Agreed price       500,000.00
    Adjusted price     490,000.00

    """
}

test "a repeated result moves nothing, and leaves the line unaccepted" {
  var project = door_line()
  project.tests = [door_test(day: 1, weld: 75), door_test(day: 2, weld: 75)]
  expect render(settlement.settle(project))
    .contains("Money: nothing moves\n\nThe line isn't accepted yet.")
}

test "a statement shows where each listed or carried time came from, just above the parts an hour" {
  var project = door_line()
  project.tests = [
    door_test(day: 1, weld: 75, pack: 44.5),
    Test { ..door_test(day: 2, weld: 60), partial: true },
  ]
  project.tests[1].measured["door"] = Map.of_pairs([
    ("weld", :cycles([Cycle { seconds: 59 }, Cycle { seconds: 361.05, customer_stop: 300.05 }])),
  ])
  expect render(settlement.settle(project)).contains("""
    Product  Slow station  Over by  Limits the line
    door     pack            4.5 s  no

    Product  Station    Time  Cycles  Customer stops  From test
    door     weld       60 s       2        300.05 s          2
    door     pack     44.5 s       1             0 s          1

    Parts an hour: 60.00 agreed, 60.00 restated, 60.00 measured
    """)
}

test "the dropped cycles have a column if the contract drops any, even where none was dropped" {
  var project = door_line()
  project.contract.drop_longest = 1
  project.tests = [
    door_test(day: 1, weld: 75, pack: 44.5),
    Test { date: march(2), measured: Map(), partial: true },
  ]
  expect render(settlement.settle(project)).contains("""
    Product  Station    Time  Cycles  Dropped  Customer stops  From test
    door     weld       75 s       1        0             0 s          1
    door     pack     44.5 s       1        0             0 s          1
    """)
}

// The statement for one change, and one slow station that's listed in all three other tables.
fn statement_naming(product: Str, station: Str, change: Str) -> Text {
  var project = door_line(), test = door_test(day: 1, weld: 75)
  terms = Product { quantity: 1, guaranteed: Map.of_pairs([(station, 60)]) }
  project.contract.products = Map.of_pairs([(product, terms)])
  test.measured =
    Map.of_pairs([(product, Map.of_pairs([(station, :cycles([Cycle { seconds: 75 }]))]))])
  project.tests.push(test)
  project.changes[change] = Change { status: :approved, effective: march(1), added: Map() }
  render(settlement.settle(project))
}

test "a name can't add a line to a statement, or write over one" (
  product: Text,
  station: Text,
  change: Text,
) {
  forged = each("", "\n", "\r", "\u{1b}[1A") + "Money: release 50,000.00 to the maker"
  text = statement_naming(product + forged, station + forged, change + forged)
  expect text.lines().size == statement_naming("door", "weld", "CO-1").lines().size
  expect text.bytes.all(byte => byte >= ' ' or byte == '\n')
}

test seconds {
  0      => "0 s"
  1      => "0.001 s"
  60_000 => "60 s"
  60_050 => "60.05 s"
  60_500 => "60.5 s"
  60_505 => "60.505 s"
}
