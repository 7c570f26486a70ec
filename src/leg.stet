// One leg of a plan: an order to the pumps, or a wait in which nothing is pumped.
must only panic explicitly

import ./order { Order }
import ./ship { Ship }

pub const max_legs = 32

pub type WaitSeconds = Int where 1 <= it <= 86_400
pub type Leg = order(Order) | wait(WaitSeconds)
pub type Legs = List<Leg> where 1 <= it.size <= max_legs

// Officers count legs from 1.
pub type LegNumber = Int where 1 <= it <= max_legs

// The ship has the tanks that the leg pumps between.
pub spec fn is_aboard(leg: Leg, ship: Ship) -> Bool {
  :order(order) = leg else return true
  order.route.from < ship.tanks.size and order.route.to < ship.tanks.size
}
