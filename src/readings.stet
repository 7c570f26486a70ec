// What the console shows of a Stability, in meters and degrees. The lean is rounded up, and GM,
// freeboard and least draft are rounded down, so a reading is past a limit exactly when the ship
// is.
import ./geometry { Meters, Millimeters }
import ./limits { Degrees, Limits, slope_scale }
import ./moments { GramMillimeters }
import ./proofs/within_limits { has_freeboard, has_least_draft, is_stable }
import ./stability { Stability }

// A moment divided by the displacement is a distance, such as that of the center of gravity.
pub fn arm(state: Stability, moment: GramMillimeters) -> Meters {
  nearest_millimeter(moment, i128(state.displacement))
}

pub fn gm(state: Stability) -> Meters {
  // The harm: the GM that's shown never disagrees with a refusal or an alarm, whatever the limit.
  claim every limits: Limits { (result >= limits.min_gm) == is_stable(limits, state) }

  Meters.units(Int(state.stiffness().floor_div(i128(state.displacement))))
}

// Positive to starboard. A ship with no stability has no steady lean.
pub fn lean(state: Stability) -> Degrees? {
  if not state.rights_herself() { return none }

  slope = (state.weight.starboard.abs() * slope_scale).div_round(state.stiffness_across, :up)
    else panic("the stiffness is positive")
  degrees = (F64(slope) / F64(slope_scale)).atan().to_degrees()
  hundredths = (degrees * 100.0).ceil().to_int() else panic("an angle is at most 90 degrees")
  Degrees.units(if state.weight.starboard < 0 { -hundredths } else { hundredths })
}

// How much deeper the bow is than the stern. There's none if she has no stability, or has so little
// that the trim would be more than her length.
pub fn trim(state: Stability) -> Meters? {
  if not state.is_steady() { return none }

  nearest_millimeter(state.weight.forward * state.hull.length_m.units, state.stiffness_along)
}

// The draft amidships.
pub fn draft(state: Stability) -> Meters { nearest_millimeter(state.draft(), state.parts_per_mm()) }

pub fn freeboard(state: Stability) -> Millimeters? {
  claim every millimeters: Int {
    (result is some(shown) and shown >= millimeters) == has_freeboard(state, millimeters)
  }

  (try state.clearances()).freeboard.floor_div(state.parts_per_mm())
}

pub fn least_draft(state: Stability) -> Millimeters? {
  claim every millimeters: Int {
    (result is some(shown) and shown >= millimeters) == has_least_draft(state, millimeters)
  }

  (try state.clearances()).least_draft.floor_div(state.parts_per_mm())
}

fn nearest_millimeter(numerator: i128, denominator: i128) -> Meters {
  millimeters = numerator.div_round(denominator, :half_up) else panic("it's over a positive number")
  Meters.units(Int(millimeters))
}
