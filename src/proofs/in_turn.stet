// Proves that a plan of orders is the same as those orders typed one after another. The plan's
// tanks and pumps were chosen when it was written, and a typed order's are chosen as it starts.
import ../judging { are_allowed, is_allowed, is_leg_allowed, is_over_a_day }
import ../leg { Leg, seconds_between, ship_after, ship_before }
import ../order { net_liters }
import ../requests { Request, order_for }
import ../ship { Ship, is_same_ship }

// Where the first `count` requests leave her, or none if one is refused. Each is accepted on the
// terms of rehearsal.can_start.
pub spec fn typed_in_turn(requests: [Request], start: Ship, count: Int) -> Ship? {
  if not (0 < count <= requests.size) { return start }
  ship = try typed_in_turn(requests, start, count - 1)
  if order_for(ship, requests[count - 1]) returns order and is_allowed(order, ship) {
    ship.shifted(order.route, net_liters(order), :stopped)
  } else {
    none
  }
}

pub spec fn are_written_from(legs: [Leg], requests: [Request], as_loaded: Ship) -> Bool {
  legs.size == requests.size and every at, request in requests {
    order_for(as_loaded, request) returns order and legs[at] == :order(order)
  }
}

// The harms: a plan is accepted or refused though its orders wouldn't be, or it leaves the water
// somewhere else.
pub proof fn plan_is_as_typed(legs: [Leg], requests: [Request], as_loaded: Ship, start: Ship) {
  require are_written_from(legs, requests, as_loaded), is_same_ship(start, as_loaded)

  spec typed = typed_in_turn(requests, start, requests.size)
  claim are_allowed(legs, 0, start, legs.size)
    == (typed is not none and not is_over_a_day(seconds_between(legs, 0, legs.size)))
  claim if typed is some(ship) { ship == ship_before(legs, 0, start, legs.size) }

  first_legs_are_as_typed(legs, requests, as_loaded, start, legs.size)
}

proof fn first_legs_are_as_typed(
  legs: [Leg],
  requests: [Request],
  as_loaded: Ship,
  start: Ship,
  count: Int,
) {
  require are_written_from(legs, requests, as_loaded), is_same_ship(start, as_loaded)
  require 0 <= count <= legs.size

  spec typed = typed_in_turn(requests, start, count)
  claim (typed is not none)
    == every at in 0..count { is_leg_allowed(legs[at], ship_before(legs, 0, start, at)) }
  claim if typed is some(ship) { ship == ship_before(legs, 0, start, count) }

  if count > 0 {
    first_legs_are_as_typed(legs, requests, as_loaded, start, count - 1)
    before = ship_before(legs, 0, start, count - 1)
    water_changes_no_choice(before, as_loaded, requests[count - 1])
    prove ship_before(legs, 0, start, count) == ship_after(legs[count - 1], before)
  }
}

proof fn water_changes_no_choice(ship: Ship, as_loaded: Ship, request: Request) {
  require is_same_ship(ship, as_loaded)
  claim if order_for(as_loaded, request) returns written {
    order_for(ship, request) returns typed and typed == written
  }
}
