// The terms that the rules in more than one file of this folder are stated in.
import time { Date }
import ../line { Station }
import ../output { Batch }
import ../project { Change, Contract, Project }
import ../settlement { Settlement, TestResult }

internal spec fn time_promised(mix: [Batch]) -> Int {
  mix.sum(batch => batch.quantity * batch.pace.restated.units)
}

internal spec fn costs_no_more(test: TestResult, other: TestResult) -> Bool {
  test.shortfall <= other.shortfall and test.verdict.price() <= other.verdict.price()
}

// The tests at `at` are on the same day, and no station takes longer in `project` than in `other`,
// whether it's measured or carried.
internal spec fn is_no_slower(project: Project, other: Project, at: Size) -> Bool {
  at < min(project.tests.size, other.tests.size)
    and project.tests[at].date == other.tests[at].date
    and every product, terms in project.contract.products {
      every station, _ in terms.guaranteed {
        project.station_time(at, product, station) <= other.station_time(at, product, station)
      }
    }
}

// The contracts are the same but for `min_cycles` and `drop_longest`.
internal spec fn has_same_terms(first: Contract, second: Contract) -> Bool {
  identical(second, Contract {
    ..first,
    min_cycles: second.min_cycles,
    drop_longest: second.drop_longest,
  })
}

// Each change in `second` is as it was in `first`, but for a last day that's no earlier than `date`
// in either.
internal spec fn differs_only_after(first: [Change], second: [Change], date: Date) -> Bool {
  first.size == second.size and every index, change in first {
    other = second[index]
    identical(other, change)
      or (identical(other, Change { ..change, until: other.until })
        and (change.until else date) >= date
        and (other.until else date) >= date)
  }
}

// `later` is the same project as `earlier`, perhaps with more tests at the end.
internal spec fn only_adds_tests(earlier: Project, later: Project) -> Bool {
  identical(later.contract, earlier.contract)
    and identical(later.changes, earlier.changes)
    and earlier.tests.size <= later.tests.size
    and every index, test in earlier.tests { identical(later.tests[index], test) }
}

// That's one of the product's stations in the result of the test at `at`.
internal spec fn is_judged(settled: Settlement, at: Size, product: Str, station: Station) -> Bool {
  settled.tests.get(at) is some(test)
    and any batch in test.mix { batch.product == product and batch.stations.has(station) }
}

// The position of the test that the result at `at` says measured the station.
internal spec fn shown_origin(station: Station, at: Size) -> Int {
  if station.timing is some(timing) { timing.from_test - 1 } else { at }
}
