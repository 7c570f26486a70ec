// An order to the pumps, and where it has put the water after each second.
must only panic explicitly

import ./geometry { Liters }
import ./pump { Rate }
import ./ship { Route, Ship, can_shift }
import ./stability { is_safe }
import ./tank { Name }

pub type Amount = Liters where it >= 1

pub data Order { route: Route, liters: Amount, pump: Name, liters_per_second: Rate }

// In the last second, the pump moves only what's left.
pub fn Order.seconds(self) -> Size { @liters.ceil_div(@liters_per_second) }

// The net liters that have gone along the route after this many seconds.
pub fn Order.shift_at(self, second: Size) -> Int {
  claim 0 <= result <= @liters
  claim if second == 0 { result == 0 }
  claim if second >= @seconds() { result == @liters }

  if second >= @seconds() { @liters } else { second * @liters_per_second }
}

// The tanks have the water and the room for the whole order.
pub spec fn fits(order: Order, ship: Ship) -> Bool { can_shift(ship, order.route, order.liters) }

// The ship at one step of the order, with the pump running. Step 0 is the moment that it starts.
pub fn Order.ship_at(self, start: Ship, second: Size) -> Ship {
  proved require fits(self, start)

  start.shifted(@route, @shift_at(second), :running)
}

// The ship if the pump stops at that step.
pub fn Order.ship_stopped_at(self, start: Ship, second: Size) -> Ship {
  proved require fits(self, start)

  // Stopping can only take away sloshing, so a safe step is a safe place to stop.
  claim if is_safe(start.limits, @ship_at(start, second).stability()) {
    is_safe(start.limits, result.stability())
  }

  stopped = start.shifted(@route, @shift_at(second), :stopped)
  proof ship.calmer_is_as_safe(stopped, @ship_at(start, second))
  stopped
}

test "a transfer runs at the pump's rate until it's done" {
  order = Order { route: Route { from: 0, to: 1 }, liters: 25, pump: "p", liters_per_second: 10 }
  expect order.seconds() == 3
  expect List.filled_by(5, second => order.shift_at(second)) == [0, 10, 20, 25, 25]
  expect Order { ..order, liters: 30 }.seconds() == 3
}
