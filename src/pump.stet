// A pump moves water either way between any two of the tanks that are piped to it.
must not panic

import json { Json }
import ./tank { Name }

pub type Rate = Int where 1 <= it <= 1_000_000

pub data Pump { name: Name, liters_per_second: Rate, tanks: List<Name> }
pub Pump is Json

pub fn Pump.joins(self, first: Name, second: Name) -> Bool {
  @tanks.has(first) and @tanks.has(second)
}

// Of two that are equally fast, this chooses the earlier.
pub fn fastest_between(pumps: [Pump], first: Name, second: Name) -> Pump? {
  claim (result is none) == not pumps.any(pump => pump.joins(first, second))
  claim if result is some(chosen) {
    pumps.has(chosen) and chosen.joins(first, second) and every pump in pumps {
      if pump.joins(first, second) { pump.liters_per_second <= chosen.liters_per_second }
    }
  }

  pumps.filter(pump => pump.joins(first, second)).min_by(pump => -pump.liters_per_second)
}

test "the fastest pump that reaches both tanks is chosen" {
  pumps = [
    Pump { name: "slow", liters_per_second: 1, tanks: ["a", "b", "c"] },
    Pump { name: "fast", liters_per_second: 9, tanks: ["a", "b"] },
    Pump { name: "spare", liters_per_second: 9, tanks: ["a", "b", "d"] },
  ]
  expect fastest_between(pumps, "b", "a")?.name == "fast"
  expect fastest_between(pumps, "a", "c")?.name == "slow"
  expect fastest_between(pumps, "c", "d") is none
}
