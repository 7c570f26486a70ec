// The hull and each tank are rectangular blocks. Lengths are exact to the millimeter, so a length's
// `units` are millimeters.
must not panic

import json { Json }
import ./moments { GramMillimeters, Moments }

pub type Meters = Decimal(3)
pub type Extent = Meters where 0.1 <= it <= 500
pub type Offset = Meters where -500 <= it <= 500

// With next to no stability, she can dip by more than Meters holds.
pub type Millimeters = i128

// The upper bound is the volume of the largest block.
pub type Liters = Int where 0 <= it <= 125_000_000_000

// Kilograms in a cubic meter of water, which is also grams in a liter.
pub type Density = Int where 900 <= it <= 1_300

// The upper bound is more than the heaviest hull with every tank full.
pub type Grams = Int where 0 <= it <= 11_000_000_000_000_000
pub type Displacement = Grams where it >= 1_000_000  // the lightest hull

pub const cubic_mm_per_liter = 1_000_000

// What steadies her is rounded up, and what she loses is rounded down, so both are in her favor.
pub type Rounding = floor | ceiling

// This runs many times in each step of an order, where div_round is much slower.
fn Rounding.divide(self, dividend: i128, divisor: Int) -> i128 {
  proved require divisor > 0, 0 <= dividend <= i128.max_value() - divisor

  (if self is :ceiling { dividend + divisor - 1 } else { dividend }) / divisor
}

// A place on the ship, measured from the keel amidships.
pub data Point { forward_m: Offset, starboard_m: Offset, up_m: Offset }
pub Point is Json

pub data Block { length_m: Extent, width_m: Extent, height_m: Extent }
pub Block is Json

// The area of the block's floor, in square millimeters.
pub fn Block.area(self) -> Int { @length_m.units * @width_m.units }

// The whole liters that fit in the block.
pub fn Block.capacity(self) -> Liters {
  @length_m.units * @width_m.units * @height_m.units / cubic_mm_per_liter
}

// The moment about the floor of some water in the block: its weight times half its depth.
pub fn Block.water_moment(
  self,
  grams: Grams,
  density: Density,
  rounding: Rounding,
) -> GramMillimeters {
  rounding.divide(i128(grams) * grams * cubic_mm_per_liter, 2 * @area() * density)
}

// The moment of inertia of a water surface in the block, when it tilts from side to side, times the
// water's density. This is what steadies a floating hull, and what a sloshing tank takes away.
pub fn Block.surface_across(self, density: Density, rounding: Rounding) -> GramMillimeters {
  surface_inertia(@length_m, @width_m, density, rounding)
}

// The same, when it tilts fore and aft.
pub fn Block.surface_along(self, density: Density, rounding: Rounding) -> GramMillimeters {
  surface_inertia(@width_m, @length_m, density, rounding)
}

fn surface_inertia(
  axis: Extent,
  span: Extent,
  density: Density,
  rounding: Rounding,
) -> GramMillimeters {
  product = i128(axis.units) * span.units * span.units * span.units * density
  rounding.divide(product, 12 * cubic_mm_per_liter)
}

// The moments of a weight whose center is at this point.
pub fn Point.moments(self, grams: Grams) -> Moments {
  Moments {
    forward: i128(grams) * @forward_m.units,
    starboard: i128(grams) * @starboard_m.units,
    up: i128(grams) * @up_m.units,
  }
}
