// The library's entry point. `settle` judges each of a project's tests, and moves the money.
import time { Date }
import ./holdback { Holdback, Movement, Verdict }
import ./output { Batch, Mix, Output, time_lost, time_spent }
import ./project { Contract, Project, Test }
import ./units { Amount, Percent }

pub data TestResult {
  date: Date,
  mix: Mix,
  output: Output,
  shortfall: Percent,
  verdict: Verdict,
  movement: Movement,
}

pub data Settlement {
  tests: List<TestResult>,
  holdback: Holdback,
  agreed_price: Amount,
  adjusted_price: Amount,
}

// `mix` has each of the contract's products once, as that test found it.
spec fn is_mix_of(project: Project, test: Test, mix: [Batch]) -> Bool {
  products = project.contract.products.entry_list()
  mix.size == products.size and every index, batch in mix {
    batch.product == products[index].key
      and batch.quantity == products[index].value.quantity
      and project.has_stations(batch.product, test, batch.stations)
  }
}

fn mix_of(project: Project, test: Test) -> Mix {
  claim if succeeds { is_mix_of(project, test, result) }

  project.contract.products.map((name, product) => {
    Batch(name, product.quantity, project.stations_of(name, test))
  })
}

fn verdict_for(contract: Contract, shortfall: Percent, is_accepted: Bool) -> Verdict {
  claim (result is :passed) == (shortfall <= contract.pricing.tolerance)
  claim (result is :failed(_)) == (shortfall > contract.pricing.tolerance and not is_accepted)
  claim result.price() == contract.pricing.price_of(shortfall, contract.holdback)

  if shortfall <= contract.pricing.tolerance { return :passed }

  price = contract.pricing.price_of(shortfall, cap: contract.holdback)
  if is_accepted { :accepted_short(price) } else { :failed(price) }
}

fn settle_test(project: Project, test: Test, edit balance: Holdback) -> TestResult {
  claim if succeeds { is_mix_of(project, test, result.mix) }
  claim if succeeds { result.shortfall == output.shortfall_of(result.mix) }
  claim if succeeds {
    result.verdict == verdict_for(project.contract, result.shortfall, test.accepted)
  }

  claim if succeeds {
    balance.deducted == min(result.verdict.price(), balance.original - old balance.released)
  }

  mix = mix_of(project, test)
  shortfall = output.shortfall_of(mix)
  verdict = verdict_for(project.contract, shortfall, test.accepted)
  TestResult {
    date: test.date,
    output: output.output_of(mix),
    mix,
    shortfall,
    verdict,
    movement: balance.apply(verdict),
  }
}

// The result has that test's times, their shortfall, and the verdict and price for it.
pub spec fn TestResult.judges(self, project: Project, test: Test) -> Bool {
  contract = project.contract
  is_mix_of(project, test, @mix)
    and time_spent(@mix) > 0
    and @shortfall.units == 1_000_000 * time_lost(@mix) / time_spent(@mix)
    and (@verdict is :passed) == (@shortfall <= contract.pricing.tolerance)
    and @verdict.price() == contract.pricing.price_of(@shortfall, contract.holdback)
}

// Fails with a `project.Mismatch` or a `units.TooLarge`.
pub fn settle(project: Project) -> Settlement {
  claim if succeeds {
    result.tests.size == project.tests.size
      and every index, test in project.tests { result.tests[index].judges(project, test) }
  }

  claim if succeeds {
    result.holdback.released + result.holdback.deducted + result.holdback.held
      == project.contract.holdback
  }

  claim if succeeds {
    result.adjusted_price + result.holdback.deducted == project.contract.price
  }

  // Someone who makes each test's movement ends up with the same balances.
  claim if succeeds {
    result.holdback.released.units == result.tests.sum(test => test.movement.release.units)
  }

  claim if succeeds {
    result.holdback.deducted.units
      == result.tests.sum(test => test.movement.deduct.units - test.movement.give_back.units)
  }

  // Once a test has passed, the maker has the whole holdback, whatever came before or after.
  claim if succeeds
      and result.tests.any(test => test.shortfall <= project.contract.pricing.tolerance) {
    result.holdback.released == project.contract.holdback
  }

  project.validate()

  var balance = Holdback(project.contract.holdback), tests = List<TestResult>()
  for test in project.tests { tests.push(settle_test(project, test, edit balance)) }

  Settlement {
    tests,
    holdback: balance,
    agreed_price: project.contract.price,
    adjusted_price: project.contract.price - balance.deducted,
  }
}
