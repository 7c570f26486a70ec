// The hull and each tank are rectangular blocks. Lengths are exact to the millimeter, so a length's
// `units` are millimeters.
must not panic

import json { Json }

pub type Meters = Decimal(3)
pub type Extent = Meters where 0.1 <= it <= 500
pub type Offset = Meters where -500 <= it <= 500

// The upper bound is the volume of the largest block.
pub type Liters = Int where 0 <= it <= 125_000_000_000

const cubic_mm_per_liter = 1_000_000

// A place on the ship, measured from the keel amidships.
pub data Point { forward_m: Offset, starboard_m: Offset, up_m: Offset }
pub Point is Json

pub data Block { length_m: Extent, width_m: Extent, height_m: Extent }
pub Block is Json

// The whole liters that fit in the block.
pub fn Block.capacity(self) -> Liters {
  @length_m.units * @width_m.units * @height_m.units / cubic_mm_per_liter
}
