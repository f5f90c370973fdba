// What must never happen to the money, proved for every project. Nothing calls this code.
import ../project { Project }
import ../settlement { deducted_by, is_accepted_by, settle }
import ../units { Amount }
import ./shared_steps { same_verdicts_pay_the_same }
import ./terms { differs_only_after, only_adds_tests }
import ./verdicts {
  a_retest_leaves_earlier_verdicts_alone, ending_a_change_leaves_earlier_verdicts_alone,
}

// The customer pays nothing for a line that has always fallen short, unless it has accepted it.
pub proof fn nothing_is_released_before_acceptance(project: Project, at: Size) {
  require at < project.tests.size, every index in 0..=at { not project.tests[index].accepted }
  claim if settle(project) returns settled {
    tolerance = project.contract.pricing.tolerance
    has_passed = any index in 0..=at { settled.tests[index].shortfall <= tolerance }
    has_passed or settled.tests[at].movement.release == 0
  }
}

// Until the line is accepted, and on that day too, the deduction is the latest test's whole price.
pub proof fn a_shortfall_is_charged_once_and_in_full(project: Project, at: Size) {
  require at < project.tests.size
  claim if settle(project) returns settled and not is_accepted_by(settled.tests[..at]) {
    deducted_by(settled.tests[..at + 1]) == settled.tests[at].verdict.price().units
  }
}

pub proof fn nothing_is_deducted_after_acceptance(project: Project, at: Size) {
  require at < project.tests.size
  claim if settle(project) returns settled and is_accepted_by(settled.tests[..at]) {
    settled.tests[at].movement.deduct == 0
  }

  if settle(project) returns settled and at > 0 {
    // The test before this one left nothing held, so there's nothing more to deduct from.
    prove settled.tests[at - 1].pays_after(settled.tests[..at - 1], project.contract.holdback)
    prove settled.tests[..at] == settled.tests[..at - 1] + [settled.tests[at - 1]]
  }
}

pub proof fn accepting_leaves_nothing_held(project: Project) {
  require any test in project.tests { test.accepted }
  claim if settle(project) returns settled { settled.holdback.held == 0 }
}

// The parties have acted on the earlier statement, so running it again mustn't revise a payment.
pub proof fn a_retest_leaves_earlier_payments_alone(earlier: Project, later: Project, at: Size) {
  require only_adds_tests(earlier, later), at < earlier.tests.size
  claim if settle(earlier) returns before and settle(later) returns after {
    after.tests[at].movement == before.tests[at].movement
  }

  if settle(earlier) returns before and settle(later) returns after {
    prove every index in 0..=at { before.tests[index].verdict == after.tests[index].verdict } by {
      a_retest_leaves_earlier_verdicts_alone(earlier, later, index)
    }

    same_verdicts_pay_the_same(before.tests, after.tests, earlier.contract.holdback, at + 1)
  }
}

pub proof fn ending_a_change_leaves_earlier_payments_alone(
  open: Project,
  ended: Project,
  at: Size,
) {
  require identical(ended.contract, open.contract)
  require identical(ended.tests, open.tests), at < open.tests.size
  require differs_only_after(open.changes.values(), ended.changes.values(), open.tests[at].date)
  claim if settle(open) returns before and settle(ended) returns after {
    after.tests[at].movement == before.tests[at].movement
  }

  if settle(open) returns before and settle(ended) returns after {
    prove every index in 0..=at { before.tests[index].verdict == after.tests[index].verdict } by {
      dates_are_in_order(open, index, at)
      ending_a_change_leaves_earlier_verdicts_alone(open, ended, index)
    }

    same_verdicts_pay_the_same(before.tests, after.tests, open.contract.holdback, at + 1)
  }
}

// Saying what's been paid, rightly or wrongly, can't change what either party is owed in all.
pub proof fn what_is_paid_changes_no_other_figure(project: Project, paid: Amount?) {
  claim if settle(project) returns before and settle(Project { ..project, paid }) returns after {
    after.holdback == before.holdback
      and after.adjusted_price == before.adjusted_price
      and every index, test in before.tests {
        after.tests[index].verdict == test.verdict and after.tests[index].movement == test.movement
      }
  }

  other = Project { ..project, paid }
  if settle(project) returns before and settle(other) returns after {
    count = project.tests.size
    prove every index in 0..count { before.tests[index].verdict == after.tests[index].verdict } by {
      a_retest_leaves_earlier_verdicts_alone(project, other, index)
    }

    same_verdicts_pay_the_same(before.tests, after.tests, project.contract.holdback, count)
  }
}

// The rest of this file is the steps of those proofs.

proof fn dates_are_in_order(project: Project, first: Size, last: Size) {
  require project.is_valid(), first <= last < project.tests.size
  claim project.tests[first].date <= project.tests[last].date

  if first < last { dates_are_in_order(project, first, last - 1) }
}
