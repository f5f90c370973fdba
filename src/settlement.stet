// The library's entry point. `settle` judges each of a project's tests, and moves the money.
import time { Date }
import ./holdback { Holdback, Movement, Verdict }
import ./output { Batch, Mix, Output }
import ./project { Contract, Project, Test }
import ./units { Amount, Percent }

pub data TestResult {
  date: Date,
  mix: Mix,
  output: Output,
  shortfall: Percent,
  verdict: Verdict,
  movement: Movement,
}

pub data Settlement {
  tests: List<TestResult>,
  holdback: Holdback,
  agreed_price: Amount,
  adjusted_price: Amount,
}

fn mix_of(project: Project, test: Test) -> Mix {
  project.contract.products.map((name, product) => {
    Batch(name, product.quantity, project.stations_of(name, test))
  })
}

fn verdict_for(contract: Contract, shortfall: Percent, is_accepted: Bool) -> Verdict {
  if shortfall <= contract.pricing.tolerance { return :passed }

  price = contract.pricing.price_of(shortfall, cap: contract.holdback)
  if is_accepted { :accepted_short(price) } else { :failed(price) }
}

fn settle_test(project: Project, test: Test, edit balance: Holdback) -> TestResult {
  mix = mix_of(project, test)
  shortfall = output.shortfall_of(mix)
  verdict = verdict_for(project.contract, shortfall, test.accepted)
  TestResult {
    date: test.date,
    output: output.output_of(mix),
    mix,
    shortfall,
    verdict,
    movement: balance.apply(verdict),
  }
}

// Fails with a `project.Mismatch` or a `units.TooLarge`.
pub fn settle(project: Project) -> Settlement {
  project.validate()

  var balance = Holdback(project.contract.holdback), tests = List<TestResult>()
  for test in project.tests { tests.push(settle_test(project, test, edit balance)) }

  Settlement {
    tests,
    holdback: balance,
    agreed_price: project.contract.price,
    adjusted_price: project.contract.price - balance.deducted,
  }
}
