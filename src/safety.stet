// Simulates an order a second at a time, to find the first step that would break a limit.
must only panic explicitly

import ./limits { Limit }
import ./moments { Moments }
import ./order { Order, fits }
import ./proofs/within_limits { is_safe }
import ./ship { Route, Ship, can_shift }
import ./stability { Stability }

pub data Breach { limit: Limit, second: Size, state: Stability }

pub spec fn is_safe_at(order: Order, start: Ship, second: Size) -> Bool {
  fits(order, start) and is_safe(start.limits, order.ship_at(start, second).stability())
}

// `start` is the ship as she was when the order began. Steps before `from_second` are past, and are
// skipped.
pub fn first_breach(order: Order, start: Ship, from_second: Size = 0) -> Breach? {
  proved require fits(order, start)

  claim if result is none {
    every second in from_second..=order.seconds() { is_safe_at(order, start, second) }
  }

  // A breach is real, it's the first, and it names the limit that is broken.
  claim if result is some(breach) {
    from_second <= breach.second <= order.seconds()
      and breach.state == order.ship_at(start, breach.second).stability()
      and start.limits.broken_by(breach.state) == breach.limit
      and every second in from_second..breach.second { is_safe_at(order, start, second) }
  }

  displacement = start.displacement()
  others = moments_of_other_tanks(start, order.route)
  for second in from_second..order.seconds() + 1 {
    invariant every earlier in from_second..second { is_safe_at(order, start, earlier) }

    shifted = moments_while_pumping(start, others, order.route, order.shift_at(second))
    state = Stability.of(start.hull, displacement, shifted)
    if start.limits.broken_by(state) is some(limit) { return Breach { limit, second, state } }
  }

  none
}

// Only two tanks change, so a step needn't copy the ship or add up the others again.
pub fn moments_of_other_tanks(start: Ship, route: Route) -> Moments {
  proved require route.from < start.tanks.size, route.to < start.tanks.size

  from = start.tanks[route.from].moments(start.density())
  to = start.tanks[route.to].moments(start.density())
  start.ballast_moments().minus(from.plus(to))
}

pub fn moments_while_pumping(start: Ship, others: Moments, route: Route, shift: Int) -> Moments {
  proved require can_shift(start, route, shift), others == moments_of_other_tanks(start, route)
  claim result == start.shifted(route, shift, :running).ballast_moments()

  from = start.tanks[route.from].after_gaining(-shift, :running)
  to = start.tanks[route.to].after_gaining(shift, :running)
  others.plus(from.moments(start.density())).plus(to.moments(start.density()))
}
