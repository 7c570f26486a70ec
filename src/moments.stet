// What a mass adds to the ship's balance. Every weight is counted in liters of the water that she
// floats in, so a moment is in liter-millimeters, and moments add up exactly.

pub data Moments {
  forward: i128,
  starboard: i128,
  up: i128,
  slosh_across: i128 = 0,  // The stability that free surfaces take away when she leans.
  slosh_along: i128 = 0,   // The same, when she trims.
}

pub fn Moments.plus(self, other: Moments) -> Moments {
  Moments {
    forward: @forward + other.forward,
    starboard: @starboard + other.starboard,
    up: @up + other.up,
    slosh_across: @slosh_across + other.slosh_across,
    slosh_along: @slosh_along + other.slosh_along,
  }
}
