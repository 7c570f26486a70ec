// The limits that she has to keep to, and the test of them.
import ./geometry { Meters }
import ./proofs/within_limits { has_freeboard, has_least_draft, is_safe, is_stable, is_upright }
import ./stability { Stability }

// An angle is held as its tangent in millionths, so that limits are judged in whole numbers.
pub const slope_scale = 1_000_000

pub type MinGm = Meters where 0.001 <= it <= 500
pub type Degrees = Decimal(2)
pub type MaxLean = Degrees where 0.01 <= it <= 30
pub type Slope = Int where 0 <= it <= slope_scale

// In the order in which they're named, if several are broken.
pub table Limit | word: Str {
  stability     | "stability"
  lean          | "lean"
  freeboard     | "freeboard"
  least_draft   | "least-draft"
}

pub type Limits {
  pub readonly min_gm: MinGm,
  pub readonly max_lean: MaxLean,
  pub readonly max_slope: Slope,
}

pub fn Limits.new(min_gm: MinGm, max_lean: MaxLean) -> Limits {
  tangent = (F64(max_lean.units) / 100.0).to_radians().tan()
  max_slope = (tangent * F64(slope_scale)).floor().to_int(0, slope_scale)
    else panic("the tangent of 30 degrees is less than 1")
  Limits { min_gm, max_lean, max_slope }
}

// Names the first limit that is broken. The lean means little without stability, and her dip means
// little without either.
pub fn Limits.broken_by(self, state: Stability) -> Limit? {
  claim (result is none) == is_safe(self, state)
  claim (result == :stability) == not is_stable(self, state)
  claim (result == :lean) == (is_stable(self, state) and not is_upright(self, state))
  claim (result == :freeboard)
    == (is_stable(self, state) and is_upright(self, state) and not has_freeboard(state, 0))
  claim if result == :least_draft { not has_least_draft(state, 0) }

  // The harm: a ship that passes always rights herself.
  claim if result is none { state.stiffness_across > 0 and state.stiffness_along > 0 }

  if state.stiffness() < i128(@min_gm.units) * state.displacement { return :stability }
  if state.weight.starboard.abs() * slope_scale > state.stiffness_across * @max_slope {
    return :lean
  }

  clearances = state.clearances() else return :freeboard
  if clearances.freeboard < 0 { return :freeboard }
  if clearances.least_draft < 0 { return :least_draft }
  none
}
