// Decides whether a plan's legs may run, each from where the one before leaves her.
must only panic explicitly

import ./leg { Leg, LegNumber, Legs, is_aboard, seconds_add_up, seconds_between, ship_before }
import ./planning { Refusal, is_leg_allowed, would_break_leg }
import ./ship { Ship, is_same_ship }

pub data LegRefusal { leg: LegNumber, why: Refusal }

// Each leg from `first` up to `end` would be accepted if it were typed as the one before ended, and
// together they take at most a day.
pub spec fn are_allowed(legs: [Leg], first: Size, start: Ship, end: Int) -> Bool {
  opaque

  first <= end <= legs.size
    and seconds_between(legs, first, end) <= 86_400
    and every at in first..end {
      is_leg_allowed(legs[at], ship_before(legs, first, start, at))
    }
}

// The legs before the one that's named are allowed, and what's said of that one is true.
pub spec fn is_first_refusal(legs: [Leg], first: Size, start: Ship, refused: LegRefusal) -> Bool {
  at = refused.leg - 1
  at < legs.size
    and are_allowed(legs, first, start, at)
    and would_break_leg(
      legs[at],
      ship_before(legs, first, start, at),
      seconds_between(legs, first, at),
      refused.why,
    )
}

// The leg at `first` begins from `start`, and those before it are left out.
pub fn refusal(legs: Legs, start: Ship, first: Size = 0) -> LegRefusal? {
  proved require first < legs.size, every at in first..legs.size { is_aboard(legs[at], start) }
  claim (result is none) == are_allowed(legs, first, start, legs.size)
  claim if result is some(refused) { is_first_refusal(legs, first, start, refused) }
  claim if result is some(refused) and refused.why is :too_long(_) {
    seconds_between(legs, 0, legs.size) > 86_400
  }

  var ship = start, elapsed = 0
  for at in first..legs.size {
    invariant ship == ship_before(legs, first, start, at) and is_same_ship(ship, start)
    invariant elapsed == seconds_between(legs, first, at) and are_allowed(legs, first, start, at)

    leg = legs[at]
    proof seconds_add_up(legs, 0, first, at + 1)
    proof seconds_add_up(legs, 0, at + 1, legs.size)
    if planning.leg_refusal(leg, ship, elapsed) is some(why) {
      return LegRefusal { leg: at + 1, why }
    }

    ship = leg.ship_at_end(ship)
    elapsed += leg.seconds()
  }

  none
}
