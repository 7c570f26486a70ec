// The ship without her ballast: a rectangular block that floats.
must not panic

import json { Json }
import ./geometry { Block, Displacement, Point }
import ./moments { Moments, are_within }

pub type Kilograms = Int where 1_000 <= it <= 100_000_000_000
pub type Density = Int where 900 <= it <= 1_300

pub data Hull {
  size: Block,
  weight_kg: Kilograms,
  center_of_gravity: Point,
  water_kg_per_m3: Density,  // The ballast is the same water that she floats in.
}

pub Hull is Json

// The liters of water that weigh as much as the empty ship.
pub fn Hull.weight_in_liters(self) -> Displacement { @weight_kg * 1_000 / @water_kg_per_m3 }

pub fn Hull.moments(self) -> Moments {
  claim are_within(result, moments.max_for_one_mass)

  @center_of_gravity.moments(@weight_in_liters())
}
