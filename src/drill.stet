// Decides whether a plan's legs may run, each from where the one before leaves her.
must only panic explicitly

import ./leg { Leg, LegNumber, Legs, is_aboard, seconds_between, ship_before }
import ./planning { Refusal, is_leg_allowed, would_break_leg }
import ./ship { Ship, is_same_ship }

pub data LegRefusal { leg: LegNumber, why: Refusal }

// Each of the first `count` legs would be accepted if it were typed as the one before ended, and
// together they take at most a day.
pub spec fn are_allowed(legs: [Leg], start: Ship, count: Int) -> Bool {
  opaque

  0 <= count <= legs.size
    and seconds_between(legs, 0, count) <= 86_400
    and every at in 0..count { is_leg_allowed(legs[at], ship_before(legs, 0, start, at)) }
}

// The legs before the one that's named are allowed, and what's said of that one is true.
pub spec fn is_first_refusal(legs: [Leg], start: Ship, refused: LegRefusal) -> Bool {
  at = refused.leg - 1
  at < legs.size
    and are_allowed(legs, start, at)
    and would_break_leg(
      legs[at],
      ship_before(legs, 0, start, at),
      seconds_between(legs, 0, at),
      refused.why,
    )
}

pub fn refusal(legs: Legs, start: Ship) -> LegRefusal? {
  proved require every leg in legs { is_aboard(leg, start) }
  claim (result is none) == are_allowed(legs, start, legs.size)
  claim if result is some(refused) { is_first_refusal(legs, start, refused) }

  var ship = start, elapsed = 0
  for at, leg in legs {
    invariant ship == ship_before(legs, 0, start, at) and is_same_ship(ship, start)
    invariant elapsed == seconds_between(legs, 0, at) and are_allowed(legs, start, at)

    if planning.leg_refusal(leg, ship, elapsed) is some(why) {
      return LegRefusal { leg: at + 1, why }
    }

    ship = leg.ship_at_end(ship)
    elapsed += leg.seconds()
  }

  none
}
