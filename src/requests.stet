// Turns an officer's request into an order or a leg, by finding its tanks and choosing its pump.
must only panic explicitly

import ./leg { Leg, WaitSeconds }
import ./order { Amount, Motion, Order }
import ./pump
import ./refusals { Refusal }
import ./ship { Route, Ship }
import ./tank { Name }

pub data Request { from: Name, to: Name, liters: Amount, motion: Motion = :transfer }

// A leg as an officer types it.
pub type LegRequest = order(Request) | wait(WaitSeconds)

pub fn find_tank(ship: Ship, name: Name) -> Size {
  claim succeeds == ship.tanks.any(tank => tank.name == name)
  claim if succeeds {
    result < ship.tanks.size and ship.tanks[result].name == name
  } else {
    fails :no_such_tank(missing) and missing == name
  }

  ship.tanks.find_where(tank => tank.name == name) else fail Refusal.no_such_tank(name)
}

pub spec fn is_order_for(order: Order, ship: Ship, request: Request) -> Bool {
  order.route.from < ship.tanks.size
    and order.route.to < ship.tanks.size
    and ship.tanks[order.route.from].name == request.from
    and ship.tanks[order.route.to].name == request.to
    and order.liters == request.liters
    and order.motion == request.motion
    and has_fastest_pump(order, ship, request)
}

spec fn has_fastest_pump(order: Order, ship: Ship, request: Request) -> Bool {
  ship.pumps.any(each => {
    each.joins(request.from, request.to)
      and each.name == order.pump
      and each.liters_per_second == order.liters_per_second
  })
    and every each in ship.pumps {
      if each.joins(request.from, request.to) { each.liters_per_second <= order.liters_per_second }
    }
}

// The refusal is about the tanks that were named, and what it says of them is true.
pub spec fn is_misdirected(request: Request, ship: Ship, why: Refusal) -> Bool {
  match why {
    :no_such_tank(name) =>
      (name == request.from or name == request.to) and not ship.tanks.any(tank => tank.name == name)
    :same_tank => request.from == request.to
    :no_pump => not ship.pumps.any(each => each.joins(request.from, request.to))
    else => false
  }
}

pub fn order_for(ship: Ship, request: Request) -> Order {
  claim if succeeds { is_order_for(result, ship, request) }
  claim succeeds
    == (request.from != request.to
      and ship.tanks.any(tank => tank.name == request.from)
      and ship.tanks.any(tank => tank.name == request.to)
      and ship.pumps.any(each => each.joins(request.from, request.to)))
  claim if fails Refusal(why) { is_misdirected(request, ship, why) }

  from = find_tank(ship, request.from)
  to = find_tank(ship, request.to)
  if request.from == request.to { fail Refusal.same_tank }
  chosen = pump.fastest_between(ship.pumps, request.from, request.to) else fail Refusal.no_pump
  Order {
    route: Route { from, to },
    liters: request.liters,
    motion: request.motion,
    pump: chosen.name,
    liters_per_second: chosen.liters_per_second,
  }
}

pub spec fn is_leg_for(leg: Leg, ship: Ship, request: LegRequest) -> Bool {
  match request {
    :order(asked) => leg is :order(order) and is_order_for(order, ship, asked)
    :wait(seconds) => leg == :wait(seconds)
  }
}

pub fn leg_for(ship: Ship, request: LegRequest) -> Leg {
  claim if succeeds { is_leg_for(result, ship, request) }

  match request {
    :order(asked) => :order(order_for(ship, asked))
    :wait(seconds) => :wait(seconds)
  }
}
