// The hull and each tank are rectangular blocks. Lengths are exact to the millimeter, so a length's
// `units` are millimeters.
must not panic

import json { Json }
import ./moments { Moments }

pub type Meters = Decimal(3)
pub type Extent = Meters where 0.1 <= it <= 500
pub type Offset = Meters where -500 <= it <= 500

// The upper bound is the volume of the largest block.
pub type Liters = Int where 0 <= it <= 125_000_000_000

// A weight in liters of water. The upper bound is more than the heaviest hull with every tank full.
pub type Weight = Int where 0 <= it <= 10_000_000_000_000
pub type Displacement = Weight where it > 0

pub const cubic_mm_per_liter = 1_000_000

// A place on the ship, measured from the keel amidships.
pub data Point { forward_m: Offset, starboard_m: Offset, up_m: Offset }
pub Point is Json

pub data Block { length_m: Extent, width_m: Extent, height_m: Extent }
pub Block is Json

// The area of the block's floor, in square millimeters.
pub fn Block.area(self) -> Int { @length_m.units * @width_m.units }

// The whole liters that fit in the block.
pub fn Block.capacity(self) -> Liters {
  @length_m.units * @width_m.units * @height_m.units / cubic_mm_per_liter
}

// The moment about the floor of some water in the block: its liters times half its depth.
pub fn Block.water_moment(self, liters: Weight) -> i128 {
  i128(liters) * liters * cubic_mm_per_liter / (2 * @length_m.units * @width_m.units)
}

// The moment of inertia of a water surface in the block, when it tilts from side to side. This is
// what steadies a floating hull, and what a sloshing tank takes away.
pub fn Block.surface_across(self) -> i128 { surface_inertia(@length_m, @width_m) }

// The same, when it tilts fore and aft.
pub fn Block.surface_along(self) -> i128 { surface_inertia(@width_m, @length_m) }

fn surface_inertia(axis: Extent, span: Extent) -> i128 {
  i128(axis.units) * span.units * span.units * span.units / (12 * cubic_mm_per_liter)
}

// The moments of a weight whose center is at this point.
pub fn Point.moments(self, liters: Weight) -> Moments {
  Moments {
    forward: i128(liters) * @forward_m.units,
    starboard: i128(liters) * @starboard_m.units,
    up: i128(liters) * @up_m.units,
  }
}
