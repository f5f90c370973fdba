// What a settlement starts from: the contract, the customer's changes and the tests. The parts say
// what follows from them.
part project/changes, project/mix_time, project/station_times, project/validation

import json { Json }
import time { Date }
import ./line { Station, Stations }
import ./measurement { Measurement, Timing }
import ./mismatch { Mismatch, Source }
import ./output { Pricing }
import ./units { Amount, CycleTime, Delay, DropLongest, MinCycles, Quantity, TooLarge }

// Cycle times by the name of the station.
pub type Guarantees = Map<Text, CycleTime> where it.size > 0, "needs at least one station"

// `quantity` is the product's weight in the mix, such as its parts in a week.
pub data Product { quantity: Quantity, guaranteed: Guarantees }

pub type Products = Map<Text, Product> where it.size > 0, "needs at least one product"

// A new amount here has to be added to written_money.stet too, or 109.000 would be read as 109.
pub data Contract {
  price: Amount,
  holdback: Amount,
  pricing: Pricing,
  products: Products,
  min_cycles: MinCycles = 1,      // to be kept, for each station that a test measures
  drop_longest: DropLongest = 0,  // from each list of cycles
} where holdback <= price, "the holdback is more than the price"

pub type Status = approved | pending | rejected

pub data Change {
  status: Status,
  effective: Date,                     // the first day on which the changed parts are used
  until: Date? = none,                 // the last such day, if the change ends
  added: Map<Text, Map<Text, Delay>>,  // by product, and then by station
}

Change is Json { null_is_none = false }

pub data Test {
  date: Date,
  measured: Map<Text, Map<Text, Measurement>>,  // by product, and then by station
  accepted: Bool = false,  // The customer takes the line even if it fell short.
  partial: Bool = false,  // A station that's left out is carried from a test above.
}

// A new amount here has to be added to written_money.stet too, or 109.000 would be read as 109.
pub data Project {
  contract: Contract,
  changes: Map<Text, Change> = Map(),  // by name, so that none can be counted twice
  tests: List<Test> = [],
  paid: Amount? = none,  // all of the holdback that the maker has been paid so far
}

Project is Json { null_is_none = false }
