// The owner's worked cases of what's due, a change that ends and a bad figure, as JSON on one line.
import robot_line { Movement }
import ./fixtures/door_json {
  ChangeJson, ProductJson, ProjectJson, TestJson, accepted, adding, complete, refusal,
  refusal_of_text, settled, statement, welded,
}

test "after a late approval, what's due is what's released less what's paid" {
  retest = TestJson { ..complete("50", "66"), date: "2027-04-01", accepted: false }
  project = ProjectJson {
    changes: [adding("weld", 6)],
    tests: [accepted(complete("50", "66")), retest],
    paid: "109091",
  }

  expect settled(project).tests.map(test => test.verdict) == [:passed, :passed]
  expect statement(project).ends_with("""
    Released             200,000.00
    Deducted                   0.00
    Still held                 0.00
    Original holdback    200,000.00
    Agreed price       2,000,000.00
    Adjusted price     2,000,000.00
    Already paid         109,091.00
    Due to the maker      90,909.00

    """)
}

// The line is accepted at 66 s, while a change of 6 s is pending.
fn accepted_short(paid: Text?) -> ProjectJson {
  pending = ChangeJson { ..adding("weld", 6), status: "pending" }
  ProjectJson { changes: [pending], tests: [accepted(complete("50", "66"))], paid }
}

test "what's paid adds two lines to a statement, and changes no other" {
  plain = statement(accepted_short(paid: none))
  expect plain.ends_with("""
    Released             109,091.00
    Deducted              90,909.00
    Still held                 0.00
    Original holdback    200,000.00
    Agreed price       2,000,000.00
    Adjusted price     1,909,091.00

    """)
  expect statement(accepted_short(paid: "0"))
    == plain + "Already paid               0.00\nDue to the maker     109,091.00\n"
  expect statement(accepted_short(paid: "109091"))
    == plain + "Already paid         109,091.00\nDue to the maker           0.00\n"
  expect statement(accepted_short(paid: "200000"))
    == plain + "Already paid         200,000.00\nOverpaid              90,909.00\n"
}

test "what's paid has to be an amount, and no more than the holdback" {
  expect refusal(accepted_short(paid: "200000.01")) == `"paid": it's more than the holdback`
  expect refusal(accepted_short(paid: "-1")) == `"paid": must be at least 0`
  expect refusal(accepted_short(paid: "0.001"))
    == `"paid": must have at most 2 digits after the point`
  expect refusal(accepted_short(paid: "null")) == `"paid": is null`
}

// CO-1 adds 15 s at weld from 1 February.
fn ending_on(until: Str) -> ChangeJson { ChangeJson { ..adding("weld", 15), until } }

// The line is tested on the change's last day and the next.
fn ended_change(first_weld: Str) -> ProjectJson {
  ProjectJson {
    changes: [ending_on("2027-03-01")],
    tests: [
      TestJson { ..complete("50", first_weld), accepted: false },
      TestJson { ..complete("50", "75"), accepted: false },
    ],
  }
}

test "a change counts on its last day, and excuses nothing on the next" {
  ended = settled(ended_change(first_weld: "80"))
  expect ended.tests.map(test => test.mix[0].pace.restated) == [75, 60]
  expect ended.tests.map(test => test.shortfall) == [6.25, 20]
  expect ended.tests.map(test => test.verdict) == [:failed(62_500), :failed(200_000)]
  expect ended.tests.map(test => test.movement.deduct) == [62_500, 137_500]
  expect ended.holdback.released == 0
}

test "a pass stands after the change that allowed it has ended" {
  tests = settled(ended_change(first_weld: "75")).tests
  expect tests.map(test => test.verdict) == [:passed, :failed(200_000)]
  expect tests[0].movement == Movement { deduct: 0, give_back: 0, release: 200_000 }
  expect tests[1].shortfall == 20
  expect tests[1].movement == Movement { deduct: 0, give_back: 0, release: 0 }
}

test "a change can last for one day" {
  that_day = TestJson { ..complete("50", "75"), date: "2027-02-01" }
  project = ProjectJson { changes: [ending_on("2027-02-01")], tests: [that_day] }
  expect settled(project).tests[0].verdict == :passed
}

test "a change can't end before it begins, whatever its status" {
  status = each("approved", "pending", "rejected")
  expect refusal(ProjectJson { changes: [ChangeJson { ..ending_on("2027-01-31"), status }] })
    == `change "CO-1": "until" is before "effective"`
}

test "a last day that's null is refused, like any other null" {
  source = ProjectJson { changes: [ending_on("2027-03-01")] }.text()
  expect refusal_of_text(source.replace(`"2027-03-01"`, "null")) == `"changes.CO-1.until": is null`
}

test "a bad figure is refused with the names of its change, product and station" {
  expect refusal(welded("-1")) == `"tests[0].measured.door.weld": must be more than 0`
  expect refusal(welded("60.0001"))
    == `"tests[0].measured.door.weld": must have at most 3 digits after the point`
  expect refusal(welded(`66, "weld": 66`)) == `"tests[0].measured.door.weld": appears twice`
  expect refusal(ProjectJson { changes: [adding("weld", -1)] })
    == `"changes.CO-1.added.door.weld": must be at least 0`
  expect refusal(ProjectJson { products: [ProductJson { quantity: "0" }] })
    == `"contract.products.door.quantity": must be at least 1`
}
