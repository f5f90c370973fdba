// `settle` judges each of a project's tests, and moves the money.
import time { Date }
import ./holdback { Holdback, Movement, Payment, Verdict }
import ./mismatch { Mismatch }
import ./output { Batch, Mix, Output, time_lost, time_spent }
import ./project { Contract, ListedChange, Project, fits }
import ./units { Amount, DropLongest, Percent, Quantity }

pub data TestResult {
  date: Date,
  mix: Mix,
  output: Output,
  shortfall: Percent,
  verdict: Verdict,
  movement: Movement,
  changes: List<ListedChange> = [],  // all of the project's, in its order
}

pub data Settlement {
  tests: List<TestResult>,
  holdback: Holdback,
  agreed_price: Amount,
  adjusted_price: Amount,
  payment: Payment? = none,       // if the project says what's been paid
  drop_longest: DropLongest = 0,  // as the contract gives it
}

// `mix` has each of the contract's products once, as the test at `at` found it.
spec fn is_mix_of(project: Project, at: Int, mix: [Batch]) -> Bool {
  products = project.contract.products.entry_list()
  mix.size == products.size and every index, batch in mix {
    batch.product == products[index].key
      and batch.quantity == products[index].value.quantity
      and project.has_stations(batch.product, at, batch.stations)
  }
}

fn batch_of(project: Project, at: Size, product: Str, quantity: Quantity) -> Batch {
  proved require at < project.tests.size, project.is_valid()
  claim if fails { project.part_time(product, at) > Int.max_value() }
  claim if succeeds { result.product == product and result.quantity == quantity }
  claim if succeeds { project.has_stations(product, at, result.stations) }
  claim if succeeds {
    max(result.pace.measured, result.pace.restated).units == project.part_time(product, at)
  }

  Batch(product, quantity, project.stations_of(product, at))
}

fn mix_of(project: Project, at: Size) -> Mix {
  proved require at < project.tests.size, project.is_valid()
  claim if succeeds { is_mix_of(project, at, result) }
  claim if succeeds { time_spent(result) == project.mix_time(at) }
  claim if fails { project.mix_time(at) > Int.max_value() }

  project.contract.products.map((name, product) => batch_of(project, at, name, product.quantity))
}

fn verdict_for(contract: Contract, shortfall: Percent, is_accepted: Bool) -> Verdict {
  claim (result is :passed) == (shortfall <= contract.pricing.tolerance)
  claim (result is :failed(_)) == (shortfall > contract.pricing.tolerance and not is_accepted)
  claim result.price() == contract.pricing.price_of(shortfall, contract.holdback)

  if shortfall <= contract.pricing.tolerance { return :passed }

  price = contract.pricing.price_of(shortfall, cap: contract.holdback)
  if is_accepted { :accepted_short(price) } else { :failed(price) }
}

fn settle_test(project: Project, at: Size, edit balance: Holdback) -> TestResult {
  proved require at < project.tests.size, project.is_valid()
  claim fails == (project.mix_time(at) > Int.max_value())
  claim if succeeds { result.judges(project, at) }
  claim if succeeds {
    balance.deducted == min(result.verdict.price(), balance.original - old balance.released)
  }

  test = project.tests[at]
  mix = mix_of(project, at)
  shortfall = output.shortfall_of(mix)
  verdict = verdict_for(project.contract, shortfall, test.accepted)
  TestResult {
    date: test.date,
    output: output.output_of(mix),
    mix,
    shortfall,
    verdict,
    movement: balance.apply(verdict),
    changes: project.changes_on(test.date),
  }
}

// The result has the date, changes and times of the test at `at`, their output and shortfall, and
// the verdict and price for it.
pub spec fn TestResult.judges(self, project: Project, at: Int) -> Bool {
  test = project.tests.get(at) else return false
  contract = project.contract
  is_short = @shortfall > contract.pricing.tolerance
  @date == test.date
    and project.has_changes(test.date, @changes)
    and is_mix_of(project, at, @mix)
    and @output.describes(@mix)
    and time_spent(@mix) > 0
    and @shortfall.units == 1_000_000 * time_lost(@mix) / time_spent(@mix)
    and (@verdict is :passed) == not is_short
    and (@verdict is :accepted_short(_)) == (is_short and test.accepted)
    and @verdict.price() == contract.pricing.price_of(@shortfall, contract.holdback)
}

// The cents that someone has released, and has deducted, after making each test's movement.
pub spec fn released_by(tests: [TestResult]) -> Int {
  tests.sum(test => test.movement.release.units)
}

pub spec fn deducted_by(tests: [TestResult]) -> Int {
  tests.sum(test => test.movement.deduct.units - test.movement.give_back.units)
}

pub spec fn is_accepted_by(tests: [TestResult]) -> Bool {
  any test in tests { test.verdict is not :failed(_) }
}

// The movement brings the deduction to this test's price, as far as the unreleased money goes. It
// releases all the rest if the line is accepted by now, and otherwise nothing.
pub spec fn TestResult.pays_after(self, earlier: [TestResult], holdback: Amount) -> Bool {
  deducted = min(@verdict.price().units, holdback.units - released_by(earlier))
  is_accepted = is_accepted_by(earlier) or @verdict is not :failed(_)
  @movement.deduct.units == max(deducted - deducted_by(earlier), 0)
    and @movement.give_back.units == max(deducted_by(earlier) - deducted, 0)
    and released_by(earlier) + @movement.release.units
      == if is_accepted { holdback.units - deducted } else { 0 }
}

pub spec fn pays_in_turn(tests: [TestResult], holdback: Amount) -> Bool {
  every index, test in tests { test.pays_after(tests[..index], holdback) }
}

// Someone who makes each test's movement ends up with these balances.
spec fn is_balance_after(tests: [TestResult], balance: Holdback) -> Bool {
  balance.released.units == released_by(tests)
    and balance.deducted.units == deducted_by(tests)
    and balance.is_accepted == is_accepted_by(tests)
}

// Fails with a `Mismatch` or a `units.TooLarge`.
pub fn settle(project: Project) -> Settlement {
  claim never panics
  claim terminates
  claim (fails Mismatch) == not project.is_valid()
  claim succeeds == (project.is_valid() and fits(project))

  claim if succeeds {
    result.tests.size == project.tests.size
      and every index, test in result.tests { test.judges(project, index) }
  }

  claim if succeeds {
    result.holdback.released + result.holdback.deducted + result.holdback.held
      == project.contract.holdback
  }

  claim if succeeds {
    result.adjusted_price + result.holdback.deducted == project.contract.price
  }

  claim if succeeds { result.agreed_price == project.contract.price }
  claim if succeeds { result.drop_longest == project.contract.drop_longest }
  claim if succeeds { pays_in_turn(result.tests, project.contract.holdback) }
  claim if succeeds { is_balance_after(result.tests, result.holdback) }

  // Paying what's due, or returning what's overpaid, leaves the maker with just what's released.
  claim if succeeds { result.payment?.paid == project.paid }
  claim if succeeds and result.payment is some(payment) {
    payment.paid.units + payment.due.units - payment.overpaid.units
        == result.holdback.released.units
      and (payment.due == 0 or payment.overpaid == 0)
  }

  // Once a test has passed, the maker has the whole holdback, whatever came before or after.
  claim if succeeds
      and result.tests.any(test => test.shortfall <= project.contract.pricing.tolerance) {
    result.holdback.released == project.contract.holdback
  }

  project.validate()

  var balance = Holdback(project.contract.holdback), tests = List<TestResult>()
  for at in 0..project.tests.size {
    invariant tests.size == at and balance.original == project.contract.holdback
    invariant every index, done in tests { done.judges(project, index) }
    invariant is_balance_after(tests, balance)
    invariant pays_in_turn(tests, project.contract.holdback)

    tests.push(settle_test(project, at, edit balance))
  }

  Settlement {
    tests,
    holdback: balance,
    agreed_price: project.contract.price,
    adjusted_price: project.contract.price - balance.deducted,
    payment: project.paid.map(paid => balance.payment_after(paid)),
    drop_longest: project.contract.drop_longest,
  }
}
