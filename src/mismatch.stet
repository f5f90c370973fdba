// Why a project that has been read is refused, and how that's worded.
import json

// A test is known by its number, counting from 1.
pub type Source = change(Text) | test(Int)

Source is Shown {
  fn text(self) -> Text {
    match self {
      :change(name) => "change {json.quote(name)}"
      :test(number) => "test {number}"
    }
  }
}

// A change, a test or a payment that doesn't fit the rest of the project.
pub type Mismatch =
  | unknown_product(source: Source, product: Text)
  | unknown_station(source: Source, product: Text, station: Text)
  | not_measured(source: Source, product: Text, station: Text)
  | nothing_to_carry(source: Source, product: Text, station: Text)
  | allowance_changed(source: Source, product: Text, station: Text)
  | too_few_cycles(source: Source, product: Text, station: Text, count: Int, needed: Int)
  | too_few_kept(
    source: Source,
    product: Text,
    station: Text,
    kept: Int,
    dropped: Int,
    needed: i128,
  )
  | stop_too_long(source: Source, product: Text, station: Text, cycle: Int)    // counting from 1
  | cycle_too_short(source: Source, product: Text, station: Text, cycle: Int)  // counting from 1
  | time_too_short(source: Source, product: Text, station: Text)
  | out_of_order(source: Source)
  | ends_before_it_begins(source: Source)
  | paid_over_holdback

pub Mismatch is Shown {
  fn text(self) -> Text {
    match self {
      :unknown_product(source, product) =>
        "{source}: the contract has no product {json.quote(product)}"
      :unknown_station(source, product, station) =>
        "{source}: {json.quote(product)} has no station {json.quote(station)}"
      :not_measured(source, product, station) =>
        "{source}: {json.quote(product)} wasn't measured at {json.quote(station)}"
      :nothing_to_carry(source, product, station) =>
        "{source}: {json.quote(product)} wasn't measured at {json.quote(station)}, "
          + "in this test or any above it"
      :allowance_changed(source, product, station) =>
        "{source}: {json.quote(product)} must be measured again at {json.quote(station)}, "
          + "because its approved time has changed"
      :too_few_cycles(source, product, station, count, needed) =>
        "{source}: {json.quote(product)} has {count.with_noun("cycle", "cycles")} at "
          + "{json.quote(station)}, and needs at least {needed}"
      :too_few_kept(source, product, station, kept, dropped, needed) =>
        "{source}: {json.quote(product)} keeps {kept.with_noun("cycle", "cycles")} at "
          + "{json.quote(station)} with {dropped} dropped, and needs at least {needed}"
      :stop_too_long(source, product, station, cycle) =>
        "{source}: in cycle {cycle} of {json.quote(product)} at {json.quote(station)}, "
          + `"customer_stop" must be less than "seconds"`
      :cycle_too_short(source, product, station, cycle) =>
        "{source}: in cycle {cycle} of {json.quote(product)} at {json.quote(station)}, "
          + "the time less any stop is under a tenth of the guaranteed time"
      :time_too_short(source, product, station) =>
        "{source}: the time of {json.quote(product)} at {json.quote(station)} "
          + "is under a tenth of the guaranteed time"
      :out_of_order(source) => "{source}: it's dated before the test above it"
      :ends_before_it_begins(source) => "{source}: \"until\" is before \"effective\""
      :paid_over_holdback => `"paid": it's more than the holdback`
    }
  }
}
