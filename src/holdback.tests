fn Holdback.balances(self) -> Text { "{@released} released, {@deducted} deducted, {@held} held" }

test "a failed test deducts its price, and the rest stays held" {
  var holdback = Holdback(100)
  expect holdback.apply(:failed(30)) == Movement { deduct: 30, give_back: 0, release: 0 }
  expect holdback.balances() == "0.00 released, 30.00 deducted, 70.00 held"
}

test "a successful retest gives the deduction back, and releases everything" {
  var holdback = Holdback(100)
  _ = holdback.apply(:failed(30))
  expect holdback.apply(:passed) == Movement { deduct: 0, give_back: 30, release: 100 }
  expect holdback.balances() == "100.00 released, 0.00 deducted, 0.00 held"
}

test "a failed retest moves only the difference, up to the holdback" {
  var holdback = Holdback(100)
  _ = holdback.apply(:failed(30))
  expect holdback.apply(:failed(30)) == Movement { deduct: 0, give_back: 0, release: 0 }
  expect holdback.apply(:failed(10)) == Movement { deduct: 0, give_back: 20, release: 0 }
  expect holdback.apply(:failed(500)) == Movement { deduct: 90, give_back: 0, release: 0 }
  expect holdback.balances() == "0.00 released, 100.00 deducted, 0.00 held"
}

test "once the line is accepted, a retest can only help the maker" {
  var holdback = Holdback(100)
  expect holdback.apply(:accepted_short(30)) == Movement { deduct: 30, give_back: 0, release: 70 }
  expect holdback.apply(:failed(50)) == Movement { deduct: 0, give_back: 0, release: 0 }
  expect holdback.apply(:failed(10)) == Movement { deduct: 0, give_back: 20, release: 20 }
  expect holdback.balances() == "90.00 released, 10.00 deducted, 0.00 held"
}
