// How the ship floats with one distribution of water, and the limits that she has to keep to.
import ./fractions { sum_is_at_most }
import ./geometry { Block, Density, Displacement, Meters, cubic_mm_per_liter }
import ./hull { Hull }
import ./moments { Moments, are_within, is_calmer }

// An angle is held as its tangent in millionths, so that limits are judged in whole numbers.
pub const slope_scale = 1_000_000

// A stiffness is the metacentric height (GM), after the loss to free surfaces, times the
// displacement. It's the moment with which she resists being tilted.
pub type Stiffness = i128 where -100 * moments.max_total <= it <= 100 * moments.max_total

// A stiffness is rounded in her favor, so that a ship that's exactly at a limit is within it. Each
// of its terms gains less than a gram-millimeter, and the hull and each of 64 tanks have two.
pub const max_rounding = 130

pub data Stability {
  hull: Block,
  density: Density,
  displacement: Displacement,
  weight: Moments,  // of the hull and the ballast together
  stiffness_across: Stiffness,
  stiffness_along: Stiffness,
}

pub fn Stability.of(hull: Hull, displacement: Displacement, ballast: Moments) -> Stability {
  proved require are_within(ballast, moments.max_total)

  weight = hull.moments().plus(ballast)
  buoyancy_over_weight = hull.buoyancy_moment(displacement) - weight.up
  (size, density) = (hull.size, hull.water_kg_per_m3)
  Stability {
    hull: size,
    density,
    displacement,
    weight,
    stiffness_across: buoyancy_over_weight
      + size.surface_across(density, :ceiling)
      - weight.slosh_across,
    stiffness_along: buoyancy_over_weight
      + size.surface_along(density, :ceiling)
      - weight.slosh_along,
  }
}

// Her draft is a whole number of *parts*, of which this many make a millimeter.
pub fn Stability.parts_per_mm(self) -> i128 { @hull.area() * @density }

// Her draft amidships, and the height of her hull, in parts.
pub fn Stability.draft(self) -> i128 { i128(@displacement) * cubic_mm_per_liter }
fn Stability.height(self) -> i128 { @parts_per_mm() * @hull.height_m.units }

pub fn Stability.floats(self) -> Bool { @draft() < @height() }

// The stiffness about her weaker axis. On any ordinary hull, that's the one across.
pub fn Stability.stiffness(self) -> i128 { min(@stiffness_across, @stiffness_along) }

// How much stiffer she would be if no water sloshed. Her weaker axis might then be the other one.
pub fn Stability.slosh_loss(self) -> i128 {
  frozen = min(@stiffness_across + @weight.slosh_across, @stiffness_along + @weight.slosh_along)
  frozen - @stiffness()
}

// Her GM is positive, and not just by rounding.
pub fn Stability.rights_herself(self) -> Bool { @stiffness() > max_rounding }

// She has a steady lean and trim: she has some stability, and trims by no more than her length.
pub fn Stability.is_steady(self) -> Bool {
  @rights_herself() and @weight.forward.abs() <= @stiffness_along
}

// How far the lowest corner of her deck is above the water, and the highest corner of her bottom is
// under it. Each is in parts, rounded down.
pub data Clearances { freeboard: i128, least_draft: i128 }

// There are none if she has no steady lean and trim.
pub fn Stability.clearances(self) -> Clearances? {
  claim every millimeters: Int {
    has_freeboard(self, millimeters)
      == (result is some(found) and found.freeboard >= millimeters * @parts_per_mm())
  }

  claim every millimeters: Int {
    has_least_draft(self, millimeters)
      == (result is some(found) and found.least_draft >= millimeters * @parts_per_mm())
  }

  if not @is_steady() { return none }

  dip = @dip()
  Clearances { freeboard: @height() - @draft() - dip, least_draft: @draft() - dip }
}

// Half her trim, plus half her width times the tangent of her lean. It's in parts, rounded up.
fn Stability.dip(self) -> i128 {
  proved require @is_steady()
  claim dips_at_most(self, result) and not dips_at_most(self, result - 1)

  trimming = @weight.forward.abs() * @hull.length_m.units
  heeling = @weight.starboard.abs() * @hull.width_m.units
  twice =
    fractions.scaled_sum(trimming, @stiffness_along, heeling, @stiffness_across, @parts_per_mm())
  (twice + 1) / 2
}

pub type MinGm = Meters where 0.001 <= it <= 500
pub type Degrees = Decimal(2)
pub type MaxLean = Degrees where 0.01 <= it <= 30
pub type Slope = Int where 0 <= it <= slope_scale

// In the order in which they're named, if several are broken.
pub table Limit | word: Str {
  stability     | "stability"
  lean          | "lean"
  freeboard     | "freeboard"
  least_draft   | "least-draft"
}

pub type Limits {
  pub readonly min_gm: MinGm,
  pub readonly max_lean: MaxLean,
  pub readonly max_slope: Slope,
}

pub fn Limits.new(min_gm: MinGm, max_lean: MaxLean) -> Limits {
  tangent = (F64(max_lean.units) / 100.0).to_radians().tan()
  max_slope = (tangent * F64(slope_scale)).floor().to_int(0, slope_scale)
    else panic("the tangent of 30 degrees is less than 1")
  Limits { min_gm, max_lean, max_slope }
}

// GM is at least the minimum.
pub spec fn is_stable(limits: Limits, state: Stability) -> Bool {
  state.stiffness_across >= limits.min_gm.units * state.displacement
    and state.stiffness_along >= limits.min_gm.units * state.displacement
}

// The tangent of the lean, which is the heeling moment over the stiffness, is within the limit on
// both sides.
pub spec fn is_upright(limits: Limits, state: Stability) -> Bool {
  state.weight.starboard * slope_scale <= limits.max_slope * state.stiffness_across
    and -state.weight.starboard * slope_scale <= limits.max_slope * state.stiffness_across
}

// Over her stiffness fore and aft, this is her trim, in parts.
spec fn trimming_term(state: Stability) -> Int {
  (length, width) = (state.hull.length_m.units, state.hull.width_m.units)
  state.weight.forward.abs() * length * (length * width * state.density)
}

// Over her stiffness across, this is her width times the tangent of her lean, in the same unit.
spec fn heeling_term(state: Stability) -> Int {
  (length, width) = (state.hull.length_m.units, state.hull.width_m.units)
  state.weight.starboard.abs() * width * (length * width * state.density)
}

// Her lean and trim are steady, and her exact dip is at most `room`, which is in that unit too.
spec fn dips_at_most(state: Stability, room: Int) -> Bool {
  (across, along) = (state.stiffness_across, state.stiffness_along)
  min(across, along) > max_rounding
    and state.weight.forward.abs() <= along
    and sum_is_at_most(trimming_term(state), along, heeling_term(state), across, 2 * room)
}

proof fn calmer_dips_no_more(calm: Stability, rough: Stability, room: Int) {
  require looks_no_safer(rough, calm)
  claim if dips_at_most(rough, room) { dips_at_most(calm, room) }

  if dips_at_most(rough, room) {
    fractions.larger_denominators_give_less(
      trimming_term(rough),
      rough.stiffness_along,
      heeling_term(rough),
      rough.stiffness_across,
      calm.stiffness_along,
      calm.stiffness_across,
      2 * room,
    )
  }
}

// The hull's height, less her draft and her dip, is at least this many millimeters.
pub spec fn has_freeboard(state: Stability, millimeters: Int) -> Bool {
  parts = state.hull.length_m.units * state.hull.width_m.units * state.density
  dips_at_most(
    state,
    (state.hull.height_m.units - millimeters) * parts - state.displacement * 1_000_000,
  )
}

// Her draft less her dip is at least this many millimeters.
pub spec fn has_least_draft(state: Stability, millimeters: Int) -> Bool {
  parts = state.hull.length_m.units * state.hull.width_m.units * state.density
  dips_at_most(state, state.displacement * 1_000_000 - millimeters * parts)
}

pub spec fn is_safe(limits: Limits, state: Stability) -> Bool {
  is_stable(limits, state)
    and is_upright(limits, state)
    and has_freeboard(state, 0)
    and has_least_draft(state, 0)
}

// The same weight is in the same place, and `rough` resists it no better.
pub spec fn looks_no_safer(rough: Stability, calm: Stability) -> Bool {
  rough.hull == calm.hull
    and rough.density == calm.density
    and rough.displacement == calm.displacement
    and is_calmer(calm.weight, rough.weight)
    and rough.stiffness_across <= calm.stiffness_across
    and rough.stiffness_along <= calm.stiffness_along
}

// Each limit that `rough` keeps is kept by `calm` too, whether or not the others are.
pub spec fn keeps_no_more(limits: Limits, rough: Stability, calm: Stability) -> Bool {
  (not is_stable(limits, rough) or is_stable(limits, calm))
    and (not is_upright(limits, rough) or is_upright(limits, calm))
    and (not has_freeboard(rough, 0) or has_freeboard(calm, 0))
    and (not has_least_draft(rough, 0) or has_least_draft(calm, 0))
}

pub proof fn calmer_keeps_each_limit(limits: Limits, calm: Stability, rough: Stability) {
  require looks_no_safer(rough, calm)
  claim keeps_no_more(limits, rough, calm)

  draft = rough.displacement * 1_000_000
  calmer_dips_no_more(calm, rough, rough.hull.height_m.units * rough.parts_per_mm() - draft)

  // That was the room under her deck, and this is the room over her bottom.
  calmer_dips_no_more(calm, rough, draft)
}

// The water meets one corner of the hull between her bottom and her deck. `bow` and `side` are each
// 1 or -1. Every depth here is multiplied by `scale`, to clear the fractions.
spec fn is_waterline_on_corner(state: Stability, bow: Int, side: Int) -> Bool {
  (across, along) = (state.stiffness_across, state.stiffness_along)
  (length, width) = (state.hull.length_m.units, state.hull.width_m.units)
  parts = length * width * state.density
  scale = 2 * parts * across * along
  depth = 2 * state.displacement * 1_000_000 * across * along
    + bow * state.weight.forward * length * parts * across
    + side * state.weight.starboard * width * parts * along
  scale > 0 and 0 <= depth <= state.hull.height_m.units * scale
}

// The harm: a ship that passes has a corner of her deck under water, or of her bottom out of it.
pub proof fn deck_is_dry_and_bottom_is_wet(limits: Limits, state: Stability, bow: Int, side: Int) {
  require is_safe(limits, state), bow.abs() == 1, side.abs() == 1
  claim is_waterline_on_corner(state, bow, side)
}

// Names the first limit that is broken. The lean means little without stability, and her dip means
// little without either.
pub fn Limits.broken_by(self, state: Stability) -> Limit? {
  claim (result is none) == is_safe(self, state)
  claim (result == :stability) == not is_stable(self, state)
  claim (result == :lean) == (is_stable(self, state) and not is_upright(self, state))
  claim (result == :freeboard)
    == (is_stable(self, state) and is_upright(self, state) and not has_freeboard(state, 0))
  claim if result == :least_draft { not has_least_draft(state, 0) }

  // The harm: a ship that passes always rights herself.
  claim if result is none { state.stiffness_across > 0 and state.stiffness_along > 0 }

  if state.stiffness() < i128(@min_gm.units) * state.displacement { return :stability }
  if state.weight.starboard.abs() * slope_scale > state.stiffness_across * @max_slope {
    return :lean
  }

  clearances = state.clearances() else return :freeboard
  if clearances.freeboard < 0 { return :freeboard }
  if clearances.least_draft < 0 { return :least_draft }
  none
}
