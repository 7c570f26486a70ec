// Simulates an order a second at a time, to find the first step that would break a limit.
must only panic explicitly

import ./limits { Limit }
import ./order { Order, fits }
import ./proofs/within_limits { is_safe }
import ./ship { Ship }
import ./stability { Stability }
import ./walk { Walk }

pub data Breach { limit: Limit, second: Size, state: Stability }

pub spec fn is_safe_at(order: Order, start: Ship, second: Size) -> Bool {
  fits(order, start) and is_safe(start.limits, order.ship_at(start, second).stability())
}

// `start` is the ship as she was when the order began. Steps before `from_second` are past, and are
// skipped.
pub fn first_breach(order: Order, start: Ship, from_second: Size = 0) -> Breach? {
  proved require fits(order, start)

  claim if result is none {
    every second in from_second..=order.seconds() { is_safe_at(order, start, second) }
  }

  // A breach is real, it's the first, and it names the limit that is broken.
  claim if result is some(breach) {
    from_second <= breach.second <= order.seconds()
      and breach.state == order.ship_at(start, breach.second).stability()
      and start.limits.broken_by(breach.state) == breach.limit
      and every second in from_second..breach.second { is_safe_at(order, start, second) }
  }

  walk = Walk(order, start)
  for second in from_second..order.seconds() + 1 {
    // Every step so far is safe, so a breach is the first.
    invariant every earlier in from_second..second { is_safe_at(order, start, earlier) }

    state = walk.stability_at(second)
    if start.limits.broken_by(state) is some(limit) { return Breach { limit, second, state } }
  }

  none
}
