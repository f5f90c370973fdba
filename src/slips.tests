// The owner's worked cases of slips in the figures, which mustn't move money unseen.
import ./test_log { complete, door_project, refusal, settled }

// One test, in which loading takes a single time of just what's promised.
fn welded(weld: Str) -> Text { door_project([complete("50", weld)]) }

// The line is accepted at 66 s, which releases 109,091.00.
fn having_paid(paid: Str) -> Text {
  door_project([complete("50", "66") + `, "accepted": true`])
    .replace(`"tests":`, "\"paid\": {paid}, \"tests\":")
}

const too_many_places = "must have at most 2 digits after the point"

test "money may have two places, or an exponent" {
  paid = each("109000", "109000.00", `"109000.00"`, "1.09000e5", "109.000E+3")
  expect settled(having_paid(paid)).payment?.due == 91
}

test "a payment with a thousands point is refused, in quotes or not" {
  paid = each("109.000", `"109.000"`, "109000.000", `"109\u002e00\u0030"`)
  expect refusal(having_paid(paid)) == `"paid": ` + too_many_places
}

test "so is each amount in the contract, by its name" {
  (from, to, path) = each(
    (": 10000}", ": 10.000}", "contract.pricing.per_point"),
    (": 200000,", ": 200.000,", "contract.holdback"),
    (": 2000000,", ": 2000000.000,", "contract.price"),
    (": 2000000,", ": 2000.000,", "contract.price"),  // Misread, it's less than the holdback.
  )
  expect refusal(welded("66").replace(from, to)) == "\"{path}\": {too_many_places}"
}

test "a time is still judged by its value" {
  expect settled(welded("66.0000")) == settled(welded("66"))
}
