// The ship without her ballast: a rectangular block that floats.
must not panic

import json { Json }
import ./geometry { Block, Density, Displacement, Point }
import ./moments { GramMillimeters, Moments, are_within }

pub type Kilograms = Int where 1_000 <= it <= 100_000_000_000

pub data Hull {
  size: Block,
  weight_kg: Kilograms,
  center_of_gravity: Point,
  water_kg_per_m3: Density,  // The ballast is the same water that she floats in.
}

pub Hull is Json

pub fn Hull.grams(self) -> Displacement { @weight_kg * 1_000 }

pub fn Hull.moments(self) -> Moments {
  claim are_within(result, moments.max_for_one_mass)

  @center_of_gravity.moments(@grams())
}

// The moment about the keel of the water that she displaces.
pub fn Hull.buoyancy_moment(self, displacement: Displacement) -> GramMillimeters {
  @size.water_moment(displacement, @water_kg_per_m3, :ceiling)
}
