// The owner's worked cases of what's due, a change that ends and a bad figure, as JSON on one line.
import robot_line { Movement, parse, render, settle }

// Doors are promised in 60 s, and CO-1 adds time from 1 February. `change` is the rest of its
// fields, and `more` is any more of the project's.
fn door_project(change: Str, added: Str, tests: [Text], more: Str = "") -> Text {
  `{"contract": {"price": 2000000, "holdback": 200000, "pricing": {"per_point": 10000}, `
    + `"products": {"door": {"quantity": 1, "guaranteed": {"weld": 60}}}}, `
    + `"changes": {"CO-1": {"effective": "2027-02-01", `
    + "{change}, \"added\": \{\"door\": \{\"weld\": {added}}}}}, "
    + "\"tests\": [{tests.join(", ")}]{more}}"
}

fn door_test(date: Str, weld: Str, is_accepted: Bool = false) -> Text {
  "\{\"date\": \"{date}\", \"accepted\": {is_accepted}, "
    + "\"measured\": \{\"door\": \{\"weld\": {weld}}}}"
}

fn statement_for(project: Str) -> Text { render(settle(parse(project))) }

test "after a late approval, what's due is what's released less what's paid" {
  tests = [door_test("2027-03-01", "66", is_accepted: true), door_test("2027-04-01", "66")]
  project = door_project(`"status": "approved"`, "6", tests, `, "paid": 109091`)
  expect settle(parse(project)).tests.map(test => test.verdict) == [:passed, :passed]
  expect statement_for(project).ends_with("""
    Released             200,000.00
    Deducted                   0.00
    Still held                 0.00
    Original holdback    200,000.00
    Agreed price       2,000,000.00
    Adjusted price     2,000,000.00
    Already paid         109,091.00
    Due to the maker      90,909.00

    """)
}

// The line is accepted at 66 s, while a change of 6 s is pending.
fn accepted_short(more: Str) -> Text {
  door_project(`"status": "pending"`, "6", [door_test("2027-03-01", "66", is_accepted: true)], more)
}

test "what's paid adds two lines to a statement, and changes no other" {
  plain = statement_for(accepted_short(""))
  expect plain.ends_with("""
    Released             109,091.00
    Deducted              90,909.00
    Still held                 0.00
    Original holdback    200,000.00
    Agreed price       2,000,000.00
    Adjusted price     1,909,091.00

    """)
  expect statement_for(accepted_short(`, "paid": 0`))
    == plain + "Already paid               0.00\nDue to the maker     109,091.00\n"
  expect statement_for(accepted_short(`, "paid": 109091`))
    == plain + "Already paid         109,091.00\nDue to the maker           0.00\n"
  expect statement_for(accepted_short(`, "paid": 200000`))
    == plain + "Already paid         200,000.00\nOverpaid              90,909.00\n"
}

fn refusal(project: Str) -> Text {
  _ = statement_for(project) catch e { return "{e}" }
  "it was settled"
}

test "what's paid has to be an amount, and no more than the holdback" {
  expect refusal(accepted_short(`, "paid": 200000.01`)) == `"paid": it's more than the holdback`
  expect refusal(accepted_short(`, "paid": -1`)) == `"paid": must be at least 0`
  expect refusal(accepted_short(`, "paid": 0.001`))
    == `"paid": must have at most 2 digits after the point`
  expect refusal(accepted_short(`, "paid": null`)) == `"paid": is null`
}

// CO-1 adds 15 s, and its last day is 1 March. The line is tested on that day and the next.
fn ended_change(first_weld: Str) -> Text {
  tests = [door_test("2027-03-01", first_weld), door_test("2027-03-02", "75")]
  door_project(`"status": "approved", "until": "2027-03-01"`, "15", tests)
}

test "a change counts on its last day, and excuses nothing on the next" {
  settled = settle(parse(ended_change(first_weld: "80")))
  expect settled.tests.map(test => test.mix[0].pace.restated) == [75, 60]
  expect settled.tests.map(test => test.shortfall) == [6.25, 20]
  expect settled.tests.map(test => test.verdict) == [:failed(62_500), :failed(200_000)]
  expect settled.tests.map(test => test.movement.deduct) == [62_500, 137_500]
  expect settled.holdback.released == 0
}

test "a pass stands after the change that allowed it has ended" {
  tests = settle(parse(ended_change(first_weld: "75"))).tests
  expect tests.map(test => test.verdict) == [:passed, :failed(200_000)]
  expect tests[0].movement == Movement { deduct: 0, give_back: 0, release: 200_000 }
  expect tests[1].shortfall == 20
  expect tests[1].movement == Movement { deduct: 0, give_back: 0, release: 0 }
}

test "a change can last for one day" {
  tests = [door_test("2027-02-01", "75")]
  project = door_project(`"status": "approved", "until": "2027-02-01"`, "15", tests)
  expect settle(parse(project)).tests[0].verdict == :passed
}

test "a change can't end before it begins, whatever its status" {
  status = each("approved", "pending", "rejected")
  expect refusal(door_project("\"status\": \"{status}\", \"until\": \"2027-01-31\"", "15", []))
    == `change "CO-1": "until" is before "effective"`
}

test "a last day that's null is refused, like any other null" {
  expect refusal(door_project(`"status": "approved", "until": null`, "15", []))
    .ends_with(`.until": is null`)
}

test "a bad figure is refused with the names of its change, product and station" {
  project = door_project(`"status": "approved"`, "6", [door_test("2027-03-01", "66")])
  expect refusal(project.replace(": 66", ": -1"))
    == `"tests[0].measured.door.weld": must be more than 0`
  expect refusal(project.replace(": 66", ": 60.0001"))
    == `"tests[0].measured.door.weld": must have at most 3 digits after the point`
  expect refusal(project.replace(": 66", `: 66, "weld": 66`))
    == `"tests[0].measured.door.weld": appears twice`
  expect refusal(project.replace(": 6}", ": -1}"))
    == `"changes.CO-1.added.door.weld": must be at least 0`
  expect refusal(project.replace(`"quantity": 1`, `"quantity": 0`))
    == `"contract.products.door.quantity": must be at least 1`
}
