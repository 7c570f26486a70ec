// How the ship floats with one distribution of water.
import ./fractions
import ./geometry { Block, Density, Displacement, cubic_mm_per_liter }
import ./hull { Hull }
import ./moments { GramMillimeters, Moments, are_within }
import ./proofs/within_limits { dips_at_most, has_freeboard, has_least_draft }

// A stiffness is the metacentric height (GM), after the loss to free surfaces, times the
// displacement. It's the moment with which she resists being tilted.
pub type Stiffness = GramMillimeters where -100 * moments.max_total <= it <= 100 * moments.max_total

// The most by which a stiffness is over the exact figure. It's rounded in her favor, so that a ship
// that's exactly at a limit is within it. Each of its terms gains less than a gram-millimeter, and
// the hull and each of 64 tanks have two.
pub const max_overstatement = 130

pub data Stability {
  hull: Block,
  density: Density,
  displacement: Displacement,
  weight: Moments,  // of the hull and the ballast together
  stiffness_across: Stiffness,
  stiffness_along: Stiffness,
}

pub fn Stability.of(hull: Hull, displacement: Displacement, ballast: Moments) -> Stability {
  proved require are_within(ballast, moments.max_total)

  weight = hull.moments().plus(ballast)
  buoyancy_over_weight = hull.buoyancy_moment(displacement) - weight.up
  (size, density) = (hull.size, hull.water_kg_per_m3)
  Stability {
    hull: size,
    density,
    displacement,
    weight,
    stiffness_across: buoyancy_over_weight
      + size.surface_across(density, :ceiling)
      - weight.slosh_across,
    stiffness_along: buoyancy_over_weight
      + size.surface_along(density, :ceiling)
      - weight.slosh_along,
  }
}

// A *part* is a tiny length, which is different for each hull. It's chosen so that her draft is a
// whole number of them, and needn't be rounded.
//
// She displaces `grams / density` liters of water, and her draft is that volume over her hull's
// area. So in millimeters it's `grams * cubic_mm_per_liter / (area * density)`. With
// `area * density` parts to the millimeter, the division drops out.
pub type Parts = i128

pub fn Stability.parts_per_mm(self) -> Parts { @hull.area() * @density }

// Her draft amidships.
pub fn Stability.draft(self) -> Parts { i128(@displacement) * cubic_mm_per_liter }

fn Stability.height(self) -> Parts { @parts_per_mm() * @hull.height_m.units }

pub fn Stability.floats(self) -> Bool { @draft() < @height() }

// The stiffness about her weaker axis. On any ordinary hull, that's the one across.
pub fn Stability.stiffness(self) -> GramMillimeters { min(@stiffness_across, @stiffness_along) }

// How much stiffer she would be if no water sloshed. Her weaker axis might then be the other one.
pub fn Stability.slosh_loss(self) -> GramMillimeters {
  frozen = min(@stiffness_across + @weight.slosh_across, @stiffness_along + @weight.slosh_along)
  frozen - @stiffness()
}

// Her GM is positive, and not just by rounding.
pub fn Stability.rights_herself(self) -> Bool { @stiffness() > max_overstatement }

// She has a steady lean and trim: she has some stability, and trims by no more than her length.
pub fn Stability.is_steady(self) -> Bool {
  @rights_herself() and @weight.forward.abs() <= @stiffness_along
}

// How far the lowest corner of her deck is above the water, and the highest corner of her bottom is
// under it. Each is rounded down.
pub data Clearances { freeboard: Parts, least_draft: Parts }

// There are none if she has no steady lean and trim.
pub fn Stability.clearances(self) -> Clearances? {
  claim every millimeters: Int {
    has_freeboard(self, millimeters)
      == (result is some(found) and found.freeboard >= millimeters * @parts_per_mm())
  }

  claim every millimeters: Int {
    has_least_draft(self, millimeters)
      == (result is some(found) and found.least_draft >= millimeters * @parts_per_mm())
  }

  if not @is_steady() { return none }

  dip = @dip()
  Clearances { freeboard: @height() - @draft() - dip, least_draft: @draft() - dip }
}

// Half her trim, plus half her width times the tangent of her lean. It's rounded up.
fn Stability.dip(self) -> Parts {
  proved require @is_steady()
  claim dips_at_most(self, result) and not dips_at_most(self, result - 1)

  trimming = @weight.forward.abs() * @hull.length_m.units
  heeling = @weight.starboard.abs() * @hull.width_m.units
  twice =
    fractions.scaled_sum(trimming, @stiffness_along, heeling, @stiffness_across, @parts_per_mm())
  (twice + 1) / 2
}
