// Writes a drawn project as JSON. It's done by hand, as README.md describes it, so that reading it
// is tested too.
import json { quote }
import robot_line { Project, parse }
import ../fixtures/json_text { list, object }
import ./generator { DrawnChange, DrawnCycle, DrawnProduct, DrawnProject }
import ./rules { origin_of, restated_time }

pub fn decimal(units: Int, places: Int) -> Text {
  scale = Int(10).pow(places)
  "{units / scale}.{(units % scale).zero_pad(places)}"
}

pub fn march_date(day: Int) -> Text { "2027-03-{day.zero_pad(2)}" }

fn cycle_json(cycle: DrawnCycle, restated: Int) -> Text {
  seconds = decimal(cycle.speed.ms(restated) + cycle.stop.ms(), 3)
  match cycle.stop {
    :plain => seconds
    :left_out => object([("seconds", seconds)])
    :zero | :lasting(_) =>
      object([("customer_stop", decimal(cycle.stop.ms(), 3)), ("seconds", seconds)])
  }
}

fn measurement_json(drawn: DrawnProject, test: Int, product: Int, station: Int) -> Text? {
  if origin_of(drawn, test, product, station) != test { return none }

  restated = restated_time(drawn, test, product, station)
  match drawn.measurement(test, product, station) {
    :single(speed) => decimal(speed.ms(restated), 3)
    :logged(cycles) => list(cycles.map(cycle => cycle_json(cycle, restated)))
  }
}

// Times by product and station, in the opposite order to the contract's.
fn times_json(drawn: DrawnProject, time_at: fn(Int, Int) -> Text?) -> Text {
  var products = List<(Text, Text?)>()
  for product in reverse 0..drawn.products.size {
    var stations = List<(Text, Text?)>()
    for station in reverse 0..drawn.products[product].stations.size {
      if time_at(product, station) is some(time) { stations.push(("s{station}", time)) }
    }

    if stations.size > 0 { products.push(("p{product}", object(stations))) }
  }

  object(products)
}

// An object whose members are named by their positions, such as "s0" and "s1".
fn numbered(prefix: Str, values: [Text]) -> Text {
  object(List.filled_by(values.size, at => ("{prefix}{at}", some(values[at]))))
}

fn product_json(product: DrawnProduct) -> Text {
  guarantees = product.stations.map(station => decimal(station.guaranteed.ms(), 3))
  object([("quantity", "{product.quantity.number()}"), ("guaranteed", numbered("s", guarantees))])
}

fn only_if(is_written: Bool, value: Str) -> Text? {
  if is_written { value } else { none }
}

fn contract_json(drawn: DrawnProject) -> Text {
  pricing = object([
    ("per_point", decimal(drawn.per_point(), 2)),
    ("tolerance", only_if(drawn.tolerance != :left_out, decimal(drawn.tolerance.millionths(), 4))),
  ])
  object([
    ("price", decimal(drawn.price(), 2)),
    ("holdback", decimal(drawn.holdback(), 2)),
    ("pricing", pricing),
    ("products", numbered("p", drawn.products.map(product_json))),
    ("min_cycles", only_if(drawn.minimum != :left_out, "{drawn.min_cycles()}")),
    ("drop_longest", only_if(drawn.dropped != :left_out, "{drawn.drop_longest()}")),
  ])
}

fn change_json(drawn: DrawnProject, change: DrawnChange) -> Text {
  added = times_json(
    drawn,
    (product, station) => decimal(try drawn.added_by(change, product, station), 3),
  )
  object([
    ("status", quote(change.status.name)),
    ("effective", quote(march_date(change.day))),
    ("added", added),
    ("until", change.days.map(days => quote(march_date(change.day + days - 1)))),
  ])
}

fn test_json(drawn: DrawnProject, test: Int) -> Text {
  measured =
    times_json(drawn, (product, station) => measurement_json(drawn, test, product, station))
  object([
    ("date", quote(march_date(drawn.day(test)))),
    ("measured", measured),
    ("accepted", only_if(drawn.tests[test].is_accepted(), "true")),
    ("partial", only_if(drawn.tests[test].is_partial, "true")),
  ])
}

pub fn json_of(drawn: DrawnProject) -> Text {
  object([
    ("contract", contract_json(drawn)),
    ("changes", numbered("CO-", drawn.changes.map(change => change_json(drawn, change)))),
    ("tests", list(List.filled_by(drawn.tests.size, test => test_json(drawn, test)))),
    ("paid", drawn.paid().map(paid => decimal(paid, 2))),
  ])
}

pub fn project_of(drawn: DrawnProject) -> Project { parse(json_of(drawn)) }
