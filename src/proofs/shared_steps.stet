// The steps that the proofs in more than one file of this folder rely on.
import ../line { Station }
import ../output { Batch, Mix, time_lost, time_spent }
import ../project { Project, approved_time }
import ../settlement { TestResult, deducted_by, is_accepted_by, pays_in_turn, released_by, settle }
import ../units { Amount }
import ./terms {
  costs_no_more, has_same_terms, is_judged, is_no_slower, shown_origin, time_promised,
}
import ./verdicts { a_smaller_shortfall_never_costs_more }

internal proof fn all_time_over_the_promise_is_lost(mix: [Batch]) {
  claim time_lost(mix) == time_spent(mix) - time_promised(mix)

  if mix.size > 0 { all_time_over_the_promise_is_lost(mix[..mix.size - 1]) }
}

spec fn is_no_worse(batch: Batch, other: Batch) -> Bool {
  batch.quantity == other.quantity
    and batch.pace.maker_delay <= other.pace.maker_delay
    and batch.pace.restated >= other.pace.restated
}

proof fn totals_are_no_worse(mix: [Batch], other: [Batch]) {
  require mix.size == other.size
  require every index, batch in mix { is_no_worse(batch, other[index]) }
  claim 0 <= time_lost(mix) <= time_lost(other)
  claim time_promised(mix) >= time_promised(other) >= mix.size

  if mix.size > 0 {
    last = mix.size - 1
    totals_are_no_worse(mix[..last], other[..last])
    mul_monotonic(
      other[last].pace.restated.units,
      mix[last].pace.restated.units,
      mix[last].quantity,
    )
  }
}

proof fn share_is_no_larger(lost: Int, spent: Int, other_lost: Int, other_spent: Int) {
  require 0 <= lost <= other_lost, spent - lost >= other_spent - other_lost > 0
  claim 1_000_000 * lost / spent <= 1_000_000 * other_lost / other_spent

  prove lost * other_spent <= other_lost * spent  // This compares the two fractions exactly.
}

internal proof fn shortfall_is_no_worse(mix: Mix, other: Mix) {
  require mix.size == other.size
  require every index, batch in mix { is_no_worse(batch, other[index]) }
  claim time_spent(mix) > 0 and time_spent(other) > 0
  claim 1_000_000 * time_lost(mix) / time_spent(mix)
    <= 1_000_000 * time_lost(other) / time_spent(other)

  totals_are_no_worse(mix, other)
  all_time_over_the_promise_is_lost(mix)
  all_time_over_the_promise_is_lost(other)  // Both totals split in the same way.

  // Less time lost, beside more time promised, is a smaller share of the whole.
  share_is_no_larger(time_lost(mix), time_spent(mix), time_lost(other), time_spent(other))
}

// The test at that position has no less added time in `easy`, and no slower a station.
spec fn is_no_harder(easy: Project, hard: Project, at: Size) -> Bool {
  has_same_terms(easy.contract, hard.contract)
    and is_no_slower(easy, hard, at)
    and every product: Text, station: Text {
      date = easy.tests[at].date
      approved_time(easy, date, product, station) >= approved_time(hard, date, product, station)
    }
}

proof fn an_easier_batch_is_no_worse(
  easy: Project,
  hard: Project,
  at: Size,
  batch: Batch,
  other: Batch,
) {
  require is_no_harder(easy, hard, at), batch.quantity == other.quantity
  require easy.has_stations(batch.product, at, batch.stations)
  require hard.has_stations(batch.product, at, other.stations)
  claim is_no_worse(batch, other)
}

internal proof fn an_easier_test_costs_no_more(easy: Project, hard: Project, at: Size) {
  require is_no_harder(easy, hard, at)
  claim if settle(easy) returns easier and settle(hard) returns harder {
    costs_no_more(easier.tests[at], harder.tests[at])
  }

  if settle(easy) returns easier and settle(hard) returns harder {
    (test, other) = (easier.tests[at], harder.tests[at])
    prove every index, batch in test.mix { is_no_worse(batch, other.mix[index]) } by {
      an_easier_batch_is_no_worse(easy, hard, at, batch, other.mix[index])
    }

    shortfall_is_no_worse(test.mix, other.mix)
    a_smaller_shortfall_never_costs_more(
      easy.contract.pricing, test.shortfall, other.shortfall, easy.contract.holdback,
    )
  }
}

internal proof fn same_verdicts_pay_the_same(
  first: [TestResult],
  second: [TestResult],
  holdback: Amount,
  count: Size,
) {
  require count <= first.size, count <= second.size
  require pays_in_turn(first, holdback), pays_in_turn(second, holdback)
  require every index in 0..count { first[index].verdict == second[index].verdict }
  claim released_by(first[..count]) == released_by(second[..count])
  claim deducted_by(first[..count]) == deducted_by(second[..count])
  claim is_accepted_by(first[..count]) == is_accepted_by(second[..count])
  claim every index in 0..count { first[index].movement == second[index].movement }

  if count > 0 {
    same_verdicts_pay_the_same(first, second, holdback, count - 1)
  }
}

// A station that's judged has the contract's guarantee, and the figures of the test that it names,
// in which it was validly measured.
internal proof fn trace_to_its_test(project: Project, at: Size, product: Str, station: Station) {
  spec origin = shown_origin(station, at)

  require settle(project) returns settled and is_judged(settled, at, product, station)

  claim project.is_valid() and project.has_station(product, at, station)
  claim project.contract.products.get(product) is some(terms)
    and terms.guaranteed.get(station.name) == station.guaranteed
  claim project.measured_in(at, product, station.name) == origin
  claim project.has_time(at, product, station.name)
  claim project.has_time(origin, product, station.name)
}
