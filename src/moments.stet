// What a mass adds to the ship's balance.
must not panic

// A *moment* is a weight times a distance. It's a whole number of these, so moments add up exactly.
pub type GramMillimeters = i128

// These bounds are far above any real ship's. They show that the arithmetic can't overflow.
pub const max_for_one_mass: GramMillimeters = 10_000_000_000_000_000_000_000_000_000
pub const max_total: GramMillimeters = 100 * max_for_one_mass

pub type Torque = GramMillimeters where -2 * max_total <= it <= 2 * max_total

pub data Moments {
  forward: Torque,
  starboard: Torque,
  up: Torque,
  slosh_across: Torque = 0,  // The stability that free surfaces take away when she leans.
  slosh_along: Torque = 0,   // The same, when she trims.
}

pub spec fn are_within(moments: Moments, bound: Int) -> Bool {
  -bound <= moments.forward <= bound
    and -bound <= moments.starboard <= bound
    and -bound <= moments.up <= bound
    and -bound <= moments.slosh_across <= bound
    and -bound <= moments.slosh_along <= bound
}

// The weight is in the same place, and `calm` sloshes no more than `rough`.
pub spec fn is_calmer(calm: Moments, rough: Moments) -> Bool {
  calm.forward == rough.forward
    and calm.starboard == rough.starboard
    and calm.up == rough.up
    and calm.slosh_across <= rough.slosh_across
    and calm.slosh_along <= rough.slosh_along
}

pub fn Moments.plus(self, other: Moments) -> Moments {
  proved require are_within(self, max_total), are_within(other, max_total)

  Moments {
    forward: @forward + other.forward,
    starboard: @starboard + other.starboard,
    up: @up + other.up,
    slosh_across: @slosh_across + other.slosh_across,
    slosh_along: @slosh_along + other.slosh_along,
  }
}

pub fn Moments.minus(self, other: Moments) -> Moments {
  proved require are_within(self, max_total), are_within(other, max_total)

  Moments {
    forward: @forward - other.forward,
    starboard: @starboard - other.starboard,
    up: @up - other.up,
    slosh_across: @slosh_across - other.slosh_across,
    slosh_along: @slosh_along - other.slosh_along,
  }
}
