// How the ship floats with one distribution of water, and the limits that she has to keep to.
import ./geometry { Block, Displacement, Meters, cubic_mm_per_liter }
import ./hull { Hull }
import ./moments { Moments, are_within }

// An angle is held as its tangent in millionths, so that limits are judged in whole numbers.
pub const slope_scale = 1_000_000

// A stiffness is the metacentric height (GM), after the loss to free surfaces, times the
// displacement. It's the moment with which she resists being tilted.
pub type Stiffness = i128 where -100 * moments.max_total <= it <= 100 * moments.max_total

pub data Stability {
  hull: Block,
  displacement: Displacement,
  weight: Moments,  // of the hull and the ballast together
  stiffness_across: Stiffness,
  stiffness_along: Stiffness,
}

pub fn Stability.of(hull: Hull, displacement: Displacement, ballast: Moments) -> Stability {
  proved require are_within(ballast, moments.max_total)

  weight = hull.moments().plus(ballast)
  buoyancy_over_weight = hull.size.water_moment(displacement) - weight.up
  Stability {
    hull: hull.size,
    displacement,
    weight,
    stiffness_across: buoyancy_over_weight + hull.size.surface_across() - weight.slosh_across,
    stiffness_along: buoyancy_over_weight + hull.size.surface_along() - weight.slosh_along,
  }
}

// The stiffness about her weaker axis. On any ordinary hull, that's the one across.
pub fn Stability.stiffness(self) -> i128 { min(@stiffness_across, @stiffness_along) }

// How much stiffer she would be if no water sloshed. Her weaker axis might then be the other one.
pub fn Stability.slosh_loss(self) -> i128 {
  frozen = min(@stiffness_across + @weight.slosh_across, @stiffness_along + @weight.slosh_along)
  frozen - @stiffness()
}

// She has a steady lean and trim: she has some stability, and trims by no more than her length.
pub fn Stability.is_steady(self) -> Bool {
  @stiffness() > 0 and @weight.forward.abs() <= @stiffness_along
}

// How far the lowest corner of her deck is above the water, and the highest corner of her bottom is
// under it. Each is in millimeters times the hull's area, rounded down, which makes her draft a
// whole number.
pub data Clearances { freeboard: i128, least_draft: i128 }

// There are none if she has no steady lean and trim.
pub fn Stability.clearances(self) -> Clearances? {
  if not @is_steady() { return none }

  height = i128(@hull.height_m.units) * @hull.area()
  draft = i128(@displacement) * cubic_mm_per_liter
  dip = @dip()
  Clearances { freeboard: height - draft - dip, least_draft: draft - dip }
}

// Half her trim, plus half her width times the tangent of her lean. It's in millimeters times the
// hull's area, rounded up.
fn Stability.dip(self) -> i128 {
  proved require @is_steady()

  (across, along) = (@stiffness_across, @stiffness_along)
  trimming = @weight.forward.abs() * @hull.length_m.units * @hull.area()
  heeling = @weight.starboard.abs() * @hull.width_m.units * @hull.area()

  // Twice the dip is trimming / along + heeling / across. Rounding each up could overstate it, so
  // what's left of the first is put over the second's denominator, where rounding does no harm.
  // Dividing first keeps that product within 128 bits, past which mul_div is slow.
  left = (trimming % along).mul_div(across, along, :ceiling) else panic("it's at most `across`")
  (trimming / along * across + left + heeling).div_round(2 * across, :ceiling) else never
}

pub type MinGm = Meters where 0.001 <= it <= 500
pub type Degrees = Decimal(2)
pub type MaxLean = Degrees where 0.01 <= it <= 30
pub type Slope = Int where 0 <= it <= slope_scale

// In the order in which they're named, if several are broken.
pub table Limit | word: Str {
  stability     | "stability"
  lean          | "lean"
  freeboard     | "freeboard"
  least_draft   | "least-draft"
}

pub type Limits {
  pub readonly min_gm: MinGm,
  pub readonly max_lean: MaxLean,
  pub readonly max_slope: Slope,
}

pub fn Limits.new(min_gm: MinGm, max_lean: MaxLean) -> Limits {
  tangent = (F64(max_lean.units) / 100.0).to_radians().tan()
  max_slope = (tangent * F64(slope_scale)).floor().to_int(0, slope_scale)
    else panic("the tangent of 30 degrees is less than 1")
  Limits { min_gm, max_lean, max_slope }
}

// GM is at least the minimum.
pub spec fn is_stable(limits: Limits, state: Stability) -> Bool {
  state.stiffness_across >= limits.min_gm.units * state.displacement
    and state.stiffness_along >= limits.min_gm.units * state.displacement
}

// The tangent of the lean, which is the heeling moment over the stiffness, is within the limit on
// both sides.
pub spec fn is_upright(limits: Limits, state: Stability) -> Bool {
  state.weight.starboard * slope_scale <= limits.max_slope * state.stiffness_across
    and -state.weight.starboard * slope_scale <= limits.max_slope * state.stiffness_across
}

pub spec fn is_safe(limits: Limits, state: Stability) -> Bool {
  is_stable(limits, state) and is_upright(limits, state)
}

// Names the first limit that is broken. The lean means little without stability, and her dip means
// little without either.
pub fn Limits.broken_by(self, state: Stability) -> Limit? {
  claim (result is none) == is_safe(self, state)
  claim (result == :stability) == not is_stable(self, state)

  // The harm: a ship that passes always rights herself.
  claim if result is none { state.stiffness_across > 0 and state.stiffness_along > 0 }

  if state.stiffness() < i128(@min_gm.units) * state.displacement { return :stability }
  if state.weight.starboard.abs() * slope_scale > state.stiffness_across * @max_slope {
    return :lean
  }

  clearances = state.clearances() else return :freeboard
  if clearances.freeboard < 0 { return :freeboard }
  if clearances.least_draft < 0 { return :least_draft }
  none
}
