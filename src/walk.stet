// How the ship floats at each step of an order. Only two tanks change, so a step needn't copy the
// ship or add up the others again.
must only panic explicitly

import ./geometry { Displacement }
import ./moments { Moments }
import ./order { Order, fits }
import ./ship { Route, Ship, can_shift }
import ./stability { Stability }

// `start` is the ship as she was when the order began.
pub type Walk { order: read Order, start: read Ship, displacement: Displacement, others: Moments }
  claim fits(@order, @start) and @displacement == @start.displacement()
  claim @others == moments_of_other_tanks(@start, @order.route)

pub fn Walk.new(order: Order, start: Ship) -> Walk {
  proved require fits(order, start)
  claim result.order == order and result.start == start

  from = start.tanks[order.route.from].moments(start.density())
  to = start.tanks[order.route.to].moments(start.density())
  others = start.ballast_moments().minus(from.plus(to))
  Walk { order, start, displacement: start.displacement(), others }
}

pub fn Walk.stability_at(self, second: Size) -> Stability {
  claim result == @order.ship_at(@start, second).stability()

  ballast = moments_while_pumping(@start, @others, @order.route, @order.shift_at(second))
  Stability.of(@start.hull, @displacement, ballast)
}

spec fn moments_of_other_tanks(start: Ship, route: Route) -> Moments {
  require route.from < start.tanks.size, route.to < start.tanks.size

  from = start.tanks[route.from].moments(start.density())
  to = start.tanks[route.to].moments(start.density())
  start.ballast_moments().minus(from.plus(to))
}

fn moments_while_pumping(start: Ship, others: Moments, route: Route, shift: Int) -> Moments {
  proved require can_shift(start, route, shift), others == moments_of_other_tanks(start, route)
  claim result == start.shifted(route, shift, :running).ballast_moments()

  from = start.tanks[route.from].after_gaining(-shift, :running)
  to = start.tanks[route.to].after_gaining(shift, :running)
  others.plus(from.moments(start.density())).plus(to.moments(start.density()))
}
