// One leg of a plan: an order to the pumps, or a wait in which nothing is pumped.
must only panic explicitly

import ./order { Order, fits, net_liters }
import ./safety { Breach, is_safe_at }
import ./ship { Ship, is_same_ship }
import ./stability { is_safe }
import ./tank { Pumping }

pub const max_legs = 32

pub type WaitSeconds = Int where 1 <= it <= 86_400
pub type Leg = order(Order) | wait(WaitSeconds)
pub type Legs = List<Leg> where 1 <= it.size <= max_legs

// Officers count legs from 1.
pub type LegNumber = Int where 1 <= it <= max_legs

// The ship has the tanks that the leg pumps between.
pub spec fn is_aboard(leg: Leg, ship: Ship) -> Bool {
  :order(order) = leg else return true
  order.route.from < ship.tanks.size and order.route.to < ship.tanks.size
}

pub fn Leg.seconds(self) -> Size {
  claim result >= 1

  match self {
    :order(order) => order.seconds()
    :wait(seconds) => seconds
  }
}

pub fn seconds_of(legs: [Leg]) -> Int { legs.sum(leg => leg.seconds()) }

// The tanks have the water and the room for the whole leg.
pub spec fn has_water_for(leg: Leg, ship: Ship) -> Bool {
  :order(order) = leg else return true
  fits(order, ship)
}

// The ship at rest once the leg is over. A transfer has moved its liters, and nothing else has.
pub spec fn ship_after(leg: Leg, start: Ship) -> Ship {
  if leg is :order(order) and fits(order, start) {
    start.shifted(order.route, net_liters(order), :stopped)
  } else {
    start
  }
}

// The ship at rest as the leg at `at` begins, if the one at `first` began from `start`.
pub spec fn ship_before(legs: [Leg], first: Int, start: Ship, at: Int) -> Ship {
  claim is_same_ship(result, start)

  if not (0 <= first < at <= legs.size) { return start }
  ship_after(legs[at - 1], ship_before(legs, first, start, at - 1))
}

// The ship at one step of the leg, with its pump running or stopped. A wait leaves her as she is.
pub spec fn ship_during(leg: Leg, start: Ship, second: Size, pumping: Pumping) -> Ship {
  if leg is :order(order) and fits(order, start) {
    start.shifted(order.route, order.shift_at(second), pumping)
  } else {
    start
  }
}

pub fn Leg.ship_at(self, start: Ship, second: Size) -> Ship {
  proved require has_water_for(self, start)
  claim result == ship_during(self, start, second, :running)

  if self is :order(order) { order.ship_at(start, second) } else { start }
}

pub fn Leg.ship_stopped_at(self, start: Ship, second: Size) -> Ship {
  proved require has_water_for(self, start)
  claim result == ship_during(self, start, second, :stopped)

  if self is :order(order) { order.ship_stopped_at(start, second) } else { start }
}

pub fn Leg.ship_at_end(self, start: Ship) -> Ship {
  proved require has_water_for(self, start)
  claim result == ship_after(self, start)

  @ship_stopped_at(start, @seconds())
}

// This step of the leg, and each one after it, is within the limits.
pub spec fn is_safe_from(leg: Leg, start: Ship, first: Size) -> Bool {
  :order(order) = leg else return is_safe(start.limits, start.stability())
  fits(order, start)
    and every second in first..=order.seconds() { is_safe_at(order, start, second) }
}

// Steps before `from_second` are past, and are skipped. She's the same at every step of a wait.
pub fn Leg.first_breach(self, start: Ship, from_second: Size = 0) -> Breach? {
  proved require has_water_for(self, start)
  claim (result is none) == is_safe_from(self, start, from_second)
  claim if result is some(breach) {
    breach.state == ship_during(self, start, breach.second, :running).stability()
      and start.limits.broken_by(breach.state) == breach.limit
  }

  if self is :order(order) { return safety.first_breach(order, start, from_second) }
  state = start.stability()
  Breach { limit: try start.limits.broken_by(state), second: from_second, state }
}
