// What's due or overpaid, once a project says what's been paid.
import ../fixtures/door_json {
  ChangeJson, ProjectJson, TestJson, accepted, adding, complete, refusal, settled, statement,
}

test "after a late approval, what's due is what's released less what's paid" {
  retest = TestJson { ..complete("50", "66"), date: "2027-04-01", accepted: false }
  project = ProjectJson {
    changes: [adding("weld", 6)],
    tests: [accepted(complete("50", "66")), retest],
    paid: "109091",
  }

  expect settled(project).tests.map(test => test.verdict) == [:passed, :passed]
  expect statement(project).ends_with("""
    Released             200,000.00
    Deducted                   0.00
    Still held                 0.00
    Original holdback    200,000.00
    Agreed price       2,000,000.00
    Adjusted price     2,000,000.00
    Already paid         109,091.00
    Due to the maker      90,909.00

    """)
}

// The line is accepted at 66 s, while a change of 6 s is pending.
fn accepted_short(paid: Text?) -> ProjectJson {
  pending = ChangeJson { ..adding("weld", 6), status: "pending" }
  ProjectJson { changes: [pending], tests: [accepted(complete("50", "66"))], paid }
}

test "what's paid adds two lines to a statement, and changes no other" {
  plain = statement(accepted_short(paid: none))
  expect plain.ends_with("""
    Released             109,091.00
    Deducted              90,909.00
    Still held                 0.00
    Original holdback    200,000.00
    Agreed price       2,000,000.00
    Adjusted price     1,909,091.00

    """)
  expect statement(accepted_short(paid: "0"))
    == plain + "Already paid               0.00\nDue to the maker     109,091.00\n"
  expect statement(accepted_short(paid: "109091"))
    == plain + "Already paid         109,091.00\nDue to the maker           0.00\n"
  expect statement(accepted_short(paid: "200000"))
    == plain + "Already paid         200,000.00\nOverpaid              90,909.00\n"
}

test "what's paid has to be an amount, and no more than the holdback" {
  expect refusal(accepted_short(paid: "200000.01")) == `"paid": it's more than the holdback`
  expect refusal(accepted_short(paid: "-1")) == `"paid": must be at least 0`
  expect refusal(accepted_short(paid: "0.001"))
    == `"paid": must have at most 2 digits after the point`
  expect refusal(accepted_short(paid: "null")) == `"paid": is null`
}
