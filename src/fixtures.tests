// A small project for the tests to build on.
import time { Date }
import ./output { Pricing }
import ./project { Change, Contract, Product, Project, Status, Test }
import ./units { CycleTime, Delay }

pub fn march(day: Int) -> Date { Date.of(2027, 3, day) else panic("March has that day") }

// Doors are welded in 60 s and packed in 40 s.
pub fn door_line() -> Project {
  door = Product { quantity: 1, guaranteed: Map.of_pairs([("weld", 60), ("pack", 40)]) }
  Project {
    contract: Contract {
      price: 500_000,
      holdback: 50_000,
      pricing: Pricing { per_point: 1000 },
      products: Map.of_pairs([("door", door)]),
    },
  }
}

pub fn door_change(status: Status, day: Int, station: Str, added: Delay) -> Change {
  Change {
    status,
    effective: march(day),
    added: Map.of_pairs([("door", Map.of_pairs([(station, added)]))]),
  }
}

pub fn door_test(day: Int, weld: CycleTime, pack: CycleTime = 40) -> Test {
  Test {
    date: march(day),
    measured: Map.of_pairs([
      ("door", Map.of_pairs([("weld", :single(weld)), ("pack", :single(pack))])),
    ]),
  }
}
