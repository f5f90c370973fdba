// Makes one mistake in a generated project, and expects the refusal to say exactly where it is.
import robot_line { Change, Cycle, Delay, Mismatch, Project, Seconds, Source, Status, settle }
import ../fixtures/door_line { march }
import ../model/generator { DrawnProject }
import ../model/writer { project_of }

type Mistake =
  | product_in_change(Status)
  | station_in_change(Status)
  | early_end(Status)
  | product_in_test
  | station_in_test
  | missing_station
  | missing_product
  | cycle_too_few
  | whole_cycle_stopped(is_over: Bool)
  | short_cycle(stop_ms: u32)
  | early_date
  | cent_too_much

// These wrap around to a test, a product and a station.
data Place { test: u8, product: u8, station: u8 }

fn add_change(edit project: Project, status: Status, product: Str, station: Str) {
  added: Map<Text, Map<Text, Delay>> = Map.of_pairs([(product, Map.of_pairs([(station, 1)]))])
  project.changes["new"] = Change { status, effective: march(31), added }
}

// Returns the refusal that's due, or none if that mistake can't be made there.
fn spoil(edit project: Project, mistake: Mistake, place: Place) -> Mismatch? {
  product = "p{Int(place.product) % project.contract.products.size}"
  stations = project.contract.products[product].guaranteed.size
  station = "s{Int(place.station) % stations}"
  unknown = "s{stations}"  // Another product may well have a station of this name.
  index = Int(place.test) % max(project.tests.size, 1)
  source = Source.test(index + 1)
  dropped = project.contract.drop_longest
  needed = max(project.contract.min_cycles, dropped + 1)
  match mistake {
    :product_in_change(status) => {
      add_change(edit project, status, product.upper_ascii(), station)
      :unknown_product(:change("new"), product.upper_ascii())
    }
    :station_in_change(status) => {
      add_change(edit project, status, product, unknown)
      :unknown_station(:change("new"), product, unknown)
    }
    :early_end(status) => {
      add_change(edit project, status, product, station)
      project.changes["new"].until = march(30)
      :ends_before_it_begins(:change("new"))
    }
    :product_in_test => {
      (try project.tests.get(index)).measured["{product} "] = Map()
      :unknown_product(source, "{product} ")
    }
    :station_in_test => {
      (try project.tests.get(index)).measured[product][unknown] = :single(1)
      :unknown_station(source, product, unknown)
    }
    :missing_station => {
      _ = (try project.tests.get(index)).measured[product].swap_remove(station)
      :not_measured(source, product, station)
    }
    :missing_product => {
      _ = (try project.tests.get(index)).measured.swap_remove(product)
      :not_measured(source, product, "s0")
    }
    :cycle_too_few => {
      cycles = List.filled(needed + dropped - 1, Cycle { seconds: 60 })
      (try project.tests.get(index)).measured[product][station] = :cycles(cycles)
      if dropped == 0 {
        :too_few_cycles(source, product, station, needed - 1, needed)
      } else {
        :too_few_kept(source, product, station, needed - 1, dropped, needed)
      }
    }
    :whole_cycle_stopped(is_over) => {
      stopped = Cycle { seconds: 60, customer_stop: if is_over { 60.001 } else { 60 } }
      (try project.tests.get(index)).measured[product][station] =
        :cycles(List.filled(needed + dropped, Cycle { seconds: 600 }) + [stopped])
      :stop_too_long(source, product, station, needed + dropped + 1)
    }
    :short_cycle(stop_ms) => {
      guaranteed = project.contract.products[product].guaranteed[station]
      running = Seconds.units((guaranteed.units - 1) / 10)
      if running == 0 { return none }

      stop = Seconds.units(stop_ms)
      real = List.filled(needed + dropped, Cycle { seconds: guaranteed })
      short = List.filled(2, Cycle { seconds: running + stop, customer_stop: stop })
      (try project.tests.get(index)).measured[product][station] = :cycles(real + short)
      :cycle_too_short(source, product, station, real.size + 1)
    }
    :early_date => {
      day_before = try (try project.tests.get(index - 1)).date.plus_days(-1)
      project.tests[index].date = day_before
      :out_of_order(source)
    }
    :cent_too_much => {
      project.paid = project.contract.holdback + 0.01
      :paid_over_holdback
    }
  }
}

// The same project, in which the test at that place measures every station.
fn complete_at(take drawn: DrawnProject, place: Place) -> DrawnProject {
  index = Int(place.test) % max(drawn.tests.size, 1)
  if edit drawn.tests.get(index) is some(test) { test.is_partial = false }
  drawn
}

test "a refusal names the one mistake in a project" (
  drawn: DrawnProject,
  mistake: Mistake,
  place: Place,
) {
  var project = project_of(complete_at(drawn, place))
  refusal = spoil(edit project, mistake, place) else return
  expect settle(project) fails Mismatch(actual) and actual == refusal
}
