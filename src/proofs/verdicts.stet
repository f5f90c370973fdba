// What a test's verdict must never do to either party, proved for every project. Nothing calls this
// code.
import time { Date }
import ../line { Station, slow_stations }
import ../output { Batch, Mix, Pricing, shortfall_of, time_spent }
import ../project { Change, ListedChange, Project, approved_time }
import ../settlement { TestResult, settle }
import ../units { Amount, Percent }
import ./shared_steps {
  all_time_over_the_promise_is_lost, an_easier_test_costs_no_more, shortfall_is_no_worse,
}
import ./terms { costs_no_more, differs_only_after, is_no_slower, only_adds_tests, time_promised }

// The millionths of the restated output that the line fails to make, rounded down, whoever is to
// blame. A product that beats its promise counts as just meeting it.
spec fn output_missed(mix: [Batch]) -> Int {
  1_000_000 * (time_spent(mix) - time_promised(mix)) / time_spent(mix)
}

pub proof fn passing_means_meeting_the_restated_promise(project: Project, at: Size) {
  require at < project.tests.size
  claim if settle(project) returns settled {
    test = settled.tests[at]
    tolerance = project.contract.pricing.tolerance
    (test.verdict is :passed) == (output_missed(test.mix) <= tolerance.units)
  }

  if settle(project) returns settled { all_time_over_the_promise_is_lost(settled.tests[at].mix) }
}

spec fn is_judged_alike(test: TestResult, other: TestResult) -> Bool {
  test.shortfall == other.shortfall and test.verdict == other.verdict
}

pub proof fn a_faster_station_never_costs_more(slow: Project, fast: Project, at: Size) {
  require identical(fast.contract, slow.contract), identical(fast.changes, slow.changes)
  require is_no_slower(fast, slow, at)
  claim if settle(slow) returns before and settle(fast) returns after {
    costs_no_more(after.tests[at], before.tests[at])
  }

  an_easier_test_costs_no_more(fast, slow, at)
}

// Each change in `second` is as it was in `first`, or has been approved since.
spec fn differs_only_by_approvals(first: [Change], second: [Change]) -> Bool {
  first.size == second.size and every index, change in first {
    identical(second[index], change)
      or identical(second[index], Change { ..change, status: :approved })
  }
}

pub proof fn approving_a_change_never_costs_more(unapproved: Project, approved: Project, at: Size) {
  require identical(approved.contract, unapproved.contract)
  require identical(approved.tests, unapproved.tests), at < approved.tests.size
  require differs_only_by_approvals(unapproved.changes.values(), approved.changes.values())
  claim if settle(unapproved) returns before and settle(approved) returns after {
    costs_no_more(after.tests[at], before.tests[at])
  }

  an_easier_test_costs_no_more(approved, unapproved, at)
}

// Through its last day, a change is allowed just as if it never ended.
pub proof fn ending_a_change_leaves_earlier_verdicts_alone(
  open: Project,
  ended: Project,
  at: Size,
) {
  require identical(ended.contract, open.contract)
  require identical(ended.tests, open.tests), at < open.tests.size
  require differs_only_after(open.changes.values(), ended.changes.values(), open.tests[at].date)
  claim if settle(open) returns before and settle(ended) returns after {
    is_judged_alike(after.tests[at], before.tests[at])
  }

  an_easier_test_costs_no_more(open, ended, at)
  an_easier_test_costs_no_more(ended, open, at)
}

// Each change in `second` is as it was in `first`, or is rejected and isn't in use on that date.
spec fn rejects_only_unused(first: [Change], second: [Change], date: Date) -> Bool {
  first.size == second.size and every index, change in first {
    is_unused = date < change.effective or (change.until else date) < date
    identical(second[index], change)
      or (is_unused and identical(second[index], Change { ..change, status: :rejected }))
  }
}

// Before its first day and after its last, a change is worth no more than a rejected one.
pub proof fn an_unused_change_excuses_nothing(kept: Project, rejected: Project, at: Size) {
  require identical(rejected.contract, kept.contract)
  require identical(rejected.tests, kept.tests), at < kept.tests.size
  require rejects_only_unused(kept.changes.values(), rejected.changes.values(), kept.tests[at].date)
  claim if settle(kept) returns before and settle(rejected) returns after {
    is_judged_alike(after.tests[at], before.tests[at])
  }

  an_easier_test_costs_no_more(kept, rejected, at)
  an_easier_test_costs_no_more(rejected, kept, at)
}

// The milliseconds that a station gets from the changes that are marked `yes`, found by their
// names.
spec fn time_marked_yes(
  project: Project,
  listed: [ListedChange],
  product: Str,
  station: Str,
) -> Int {
  listed.sum(row => {
    if row.counted == :yes
        and project.changes.get(row.name) is some(change)
        and change.added.get(product) is some(stations)
        and stations.get(station) is some(added) {
      added.units
    } else {
      0
    }
  })
}

// No time is allowed unseen, and none is shown as counted and then left out.
pub proof fn added_time_is_that_of_the_changes_marked_yes(project: Project, at: Size) {
  require at < project.tests.size
  claim if settle(project) returns settled {
    test = settled.tests[at]
    every batch in test.mix {
      every station in batch.stations {
        station.added.units == time_marked_yes(project, test.changes, batch.product, station.name)
      }
    }
  }

  if settle(project) returns settled {
    test = settled.tests[at]
    prove every product: Text, station: Text {
      approved_time(project, test.date, product, station)
        == time_marked_yes(project, test.changes, product, station)
    } by {
      approved_time_is_marked_yes(project, test.date, test.changes, product, station)
    }
  }
}

pub proof fn a_retest_leaves_earlier_verdicts_alone(earlier: Project, later: Project, at: Size) {
  require only_adds_tests(earlier, later), at < earlier.tests.size
  claim if settle(earlier) returns before and settle(later) returns after {
    after.tests[at].verdict == before.tests[at].verdict
  }

  an_easier_test_costs_no_more(earlier, later, at)
  an_easier_test_costs_no_more(later, earlier, at)
}

spec fn limits_the_line(station: Station, stations: [Station]) -> Bool {
  every other in stations { other.measured <= station.measured }
}

// The maker's delay is never more than a bottleneck's overrun of its own restated guarantee.
pub proof fn approved_time_is_allowed_in_full(batch: Batch, station: Station) {
  require batch.stations.has(station), limits_the_line(station, batch.stations)
  claim batch.pace.maker_delay.units
    <= max(station.measured.units - station.guaranteed.units - station.added.units, 0)
}

// The maker is never blamed for a delay without being shown a station that accounts for all of it.
pub proof fn a_delay_is_traced_to_a_slow_station(batch: Batch) {
  require batch.pace.maker_delay > 0
  claim any station in slow_stations(batch.stations) {
    station.name == batch.pace.bottleneck
      and station.limits_the_line
      and station.over_by >= batch.pace.maker_delay
  }
}

// Only the measured times differ, and only at stations that limit the line in neither.
spec fn differs_only_off_the_bottleneck(first: Batch, second: Batch) -> Bool {
  first.quantity == second.quantity
    and first.stations.size == second.stations.size
    and every index, one in first.stations {
      other = second.stations[index]
      limits = limits_the_line(one, first.stations) or limits_the_line(other, second.stations)
      one.guaranteed == other.guaranteed
        and one.added == other.added
        and (one.measured == other.measured or not limits)
    }
}

pub proof fn only_the_bottleneck_counts(first: Mix, second: Mix) {
  require first.size == second.size
  require every index, batch in first { differs_only_off_the_bottleneck(batch, second[index]) }
  claim if shortfall_of(first) returns one and shortfall_of(second) returns other { one == other }

  shortfall_is_no_worse(first, second)
  shortfall_is_no_worse(second, first)
}

pub proof fn a_kept_promise_has_no_shortfall(mix: Mix) {
  require every batch in mix {
    every station in batch.stations {
      station.measured.units <= station.guaranteed.units + station.added.units
    }
  }

  claim if shortfall_of(mix) returns shortfall { shortfall == 0 }
}

pub proof fn the_customer_answers_only_for_time_it_added(batch: Batch) {
  claim any station in batch.stations { batch.pace.customer_delay <= station.added }
}

pub proof fn a_smaller_shortfall_never_costs_more(
  pricing: Pricing,
  smaller: Percent,
  larger: Percent,
  cap: Amount,
) {
  require smaller <= larger
  claim pricing.price_of(smaller, cap) <= pricing.price_of(larger, cap)
}

// The rest of this file is the steps of those proofs.

proof fn approved_time_is_marked_yes(
  project: Project,
  date: Date,
  listed: [ListedChange],
  product: Str,
  station: Str,
) {
  require project.has_changes(date, listed)
  claim approved_time(project, date, product, station)
    == time_marked_yes(project, listed, product, station)
}
