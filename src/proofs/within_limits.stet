// What the claims mean by each of her limits, and a proof that those keep her deck dry and her
// bottom wet. These work out her draft and her dip for themselves, so that they can check the code.
import ../fractions { sum_is_at_most }
import ../limits { Limits, slope_scale }
import ../stability { Stability, max_overstatement }

pub spec fn is_safe(limits: Limits, state: Stability) -> Bool {
  is_stable(limits, state)
    and is_upright(limits, state)
    and has_freeboard(state, 0)
    and has_least_draft(state, 0)
}

// GM is at least the minimum.
pub spec fn is_stable(limits: Limits, state: Stability) -> Bool {
  state.stiffness_across >= limits.min_gm.units * state.displacement
    and state.stiffness_along >= limits.min_gm.units * state.displacement
}

// The tangent of the lean, which is the heeling moment over the stiffness, is within the limit on
// both sides.
pub spec fn is_upright(limits: Limits, state: Stability) -> Bool {
  state.weight.starboard * slope_scale <= limits.max_slope * state.stiffness_across
    and -state.weight.starboard * slope_scale <= limits.max_slope * state.stiffness_across
}

// The hull's height, less her draft and her dip, is at least this many millimeters.
pub spec fn has_freeboard(state: Stability, millimeters: Int) -> Bool {
  parts = state.hull.length_m.units * state.hull.width_m.units * state.density
  dips_at_most(
    state,
    (state.hull.height_m.units - millimeters) * parts - state.displacement * 1_000_000,
  )
}

// Her draft less her dip is at least this many millimeters.
pub spec fn has_least_draft(state: Stability, millimeters: Int) -> Bool {
  parts = state.hull.length_m.units * state.hull.width_m.units * state.density
  dips_at_most(state, state.displacement * 1_000_000 - millimeters * parts)
}

// Over her stiffness fore and aft, this is her trim, in parts.
internal spec fn trimming_term(state: Stability) -> Int {
  (length, width) = (state.hull.length_m.units, state.hull.width_m.units)
  state.weight.forward.abs() * length * (length * width * state.density)
}

// Over her stiffness across, this is her width times the tangent of her lean, in the same unit.
internal spec fn heeling_term(state: Stability) -> Int {
  (length, width) = (state.hull.length_m.units, state.hull.width_m.units)
  state.weight.starboard.abs() * width * (length * width * state.density)
}

// Her lean and trim are steady, and her exact dip is at most `room`, which is in that unit too.
pub spec fn dips_at_most(state: Stability, room: Int) -> Bool {
  (across, along) = (state.stiffness_across, state.stiffness_along)
  min(across, along) > max_overstatement
    and state.weight.forward.abs() <= along
    and sum_is_at_most(trimming_term(state), along, heeling_term(state), across, 2 * room)
}

// The water meets one corner of the hull between her bottom and her deck. `bow` and `side` are each
// 1 or -1. Every depth here is multiplied by `scale`, to clear the fractions.
spec fn is_waterline_on_corner(state: Stability, bow: Int, side: Int) -> Bool {
  (across, along) = (state.stiffness_across, state.stiffness_along)
  (length, width) = (state.hull.length_m.units, state.hull.width_m.units)
  parts = length * width * state.density
  scale = 2 * parts * across * along
  depth = 2 * state.displacement * 1_000_000 * across * along
    + bow * state.weight.forward * length * parts * across
    + side * state.weight.starboard * width * parts * along
  scale > 0 and 0 <= depth <= state.hull.height_m.units * scale
}

// The harm: a ship that passes has a corner of her deck under water, or of her bottom out of it.
pub proof fn deck_is_dry_and_bottom_is_wet(limits: Limits, state: Stability, bow: Int, side: Int) {
  require is_safe(limits, state), bow.abs() == 1, side.abs() == 1
  claim is_waterline_on_corner(state, bow, side)
}
