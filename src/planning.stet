// Turns an officer's request into an order, and decides whether the order may run.
must only panic explicitly

import ./geometry { Liters }
import ./leg { Leg, WaitSeconds, has_water_for, is_aboard, is_safe_from }
import ./order { Amount, Motion, Order, fits }
import ./pump
import ./safety { Breach, is_safe_at }
import ./ship { Route, Ship }
import ./stability { is_safe }
import ./tank { Name, Tank }

// Every second of an order is simulated before it starts, so this bounds the work for one request.
pub const max_seconds = 24 * 60 * 60

// The seconds that a plan's earlier legs take. For a single order, there are none.
type Elapsed = Int where 0 <= it <= max_seconds

pub data Request { from: Name, to: Name, liters: Amount, motion: Motion = :transfer }

// A leg as an officer types it.
pub type LegRequest = order(Request) | wait(WaitSeconds)

pub type Refusal =
  | busy
  | no_such_tank(Name)
  | same_tank
  | no_pump
  | not_enough_water(tank: Name, liters: Liters)
  | not_enough_room(tank: Name, room: Liters)
  | too_long(seconds: Size)
  | unsafe(Breach)
  | no_such_plan(Name)
  | no_such_leg
  | too_many_plans
  | no_plan_running

pub fn find_tank(ship: Ship, name: Name) -> Size {
  claim succeeds == ship.tanks.any(tank => tank.name == name)
  claim if succeeds {
    result < ship.tanks.size and ship.tanks[result].name == name
  } else {
    fails :no_such_tank(missing) and missing == name
  }

  ship.tanks.find_where(tank => tank.name == name) else fail Refusal.no_such_tank(name)
}

pub spec fn is_order_for(order: Order, ship: Ship, request: Request) -> Bool {
  order.route.from < ship.tanks.size
    and order.route.to < ship.tanks.size
    and ship.tanks[order.route.from].name == request.from
    and ship.tanks[order.route.to].name == request.to
    and order.liters == request.liters
    and order.motion == request.motion
    and has_fastest_pump(order, ship, request)
}

spec fn has_fastest_pump(order: Order, ship: Ship, request: Request) -> Bool {
  ship.pumps.any(each => {
    each.joins(request.from, request.to)
      and each.name == order.pump
      and each.liters_per_second == order.liters_per_second
  })
    and every each in ship.pumps {
      if each.joins(request.from, request.to) { each.liters_per_second <= order.liters_per_second }
    }
}

// The refusal is about the tanks that were named, and what it says of them is true.
pub spec fn is_misdirected(request: Request, ship: Ship, why: Refusal) -> Bool {
  match why {
    :no_such_tank(name) =>
      (name == request.from or name == request.to) and not ship.tanks.any(tank => tank.name == name)
    :same_tank => request.from == request.to
    :no_pump => not ship.pumps.any(each => each.joins(request.from, request.to))
    else => false
  }
}

pub fn order_for(ship: Ship, request: Request) -> Order {
  claim if succeeds { is_order_for(result, ship, request) }
  claim succeeds
    == (request.from != request.to
      and ship.tanks.any(tank => tank.name == request.from)
      and ship.tanks.any(tank => tank.name == request.to)
      and ship.pumps.any(each => each.joins(request.from, request.to)))
  claim if fails Refusal(why) { is_misdirected(request, ship, why) }

  from = find_tank(ship, request.from)
  to = find_tank(ship, request.to)
  if request.from == request.to { fail Refusal.same_tank }
  chosen = pump.fastest_between(ship.pumps, request.from, request.to) else fail Refusal.no_pump
  Order {
    route: Route { from, to },
    liters: request.liters,
    motion: request.motion,
    pump: chosen.name,
    liters_per_second: chosen.liters_per_second,
  }
}

pub spec fn is_leg_for(leg: Leg, ship: Ship, request: LegRequest) -> Bool {
  match request {
    :order(asked) => leg is :order(order) and is_order_for(order, ship, asked)
    :wait(seconds) => leg == :wait(seconds)
  }
}

pub fn leg_for(ship: Ship, request: LegRequest) -> Leg {
  claim if succeeds { is_leg_for(result, ship, request) }

  match request {
    :order(asked) => :order(order_for(ship, asked))
    :wait(seconds) => :wait(seconds)
  }
}

pub spec fn is_allowed(order: Order, ship: Ship) -> Bool {
  fits(order, ship)
    and not is_over_a_day(order.seconds())
    and every second in 0..=order.seconds() { is_safe_at(order, ship, second) }
}

// This doesn't use max_seconds, so that a slip in that can't change the claims too.
spec fn is_over_a_day(seconds: Int) -> Bool { seconds > 86_400 }

// The order really would break the limit that the refusal names, and its numbers are true.
pub spec fn would_break(order: Order, ship: Ship, elapsed: Int, why: Refusal) -> Bool {
  from = ship.tanks.get(order.route.from) else return false
  to = ship.tanks.get(order.route.to) else return false
  goes_both_ways = order.motion is :rock(_)
  match why {
    :not_enough_water(name, liters) => liters < order.liters
      and (holds(from, name, liters) or (goes_both_ways and holds(to, name, liters)))
    :not_enough_room(name, room) => room < order.liters
      and (has_room(to, name, room) or (goes_both_ways and has_room(from, name, room)))
    :too_long(seconds) => seconds == elapsed + order.seconds() and is_over_a_day(seconds)
    :unsafe(breach) => fits(order, ship) and safety.first_breach(order, ship) == breach
    else => false
  }
}

spec fn holds(tank: Tank, name: Name, liters: Int) -> Bool {
  tank.name == name and tank.liters == liters
}

spec fn has_room(tank: Tank, name: Name, room: Int) -> Bool {
  tank.name == name and tank.liters + room == tank.size.capacity()
}

pub fn refusal(order: Order, ship: Ship, elapsed: Elapsed = 0) -> Refusal? {
  proved require order.route.from < ship.tanks.size, order.route.to < ship.tanks.size
  claim (result is none)
    == (is_allowed(order, ship) and not is_over_a_day(elapsed + order.seconds()))
  claim if result is some(why) { would_break(order, ship, elapsed, why) }

  from = ship.tanks[order.route.from]
  to = ship.tanks[order.route.to]
  if shortage(from, to, order.liters) is some(why) { return why }
  if order.motion is :rock(_) and shortage(to, from, order.liters) is some(why) { return why }
  if overrun(elapsed + order.seconds()) is some(why) { return why }
  :unsafe(try safety.first_breach(order, ship))
}

fn shortage(giver: Tank, taker: Tank, liters: Amount) -> Refusal? {
  if liters > giver.liters { return :not_enough_water(giver.name, giver.liters) }
  if liters > taker.room() { return :not_enough_room(taker.name, taker.room()) }
  none
}

fn overrun(seconds: Size) -> Refusal? {
  if seconds > max_seconds { :too_long(seconds) } else { none }
}

// An order is judged as it would be by itself, and a wait on the ship at rest.
pub spec fn is_leg_allowed(leg: Leg, ship: Ship) -> Bool {
  opaque

  claim if result { has_water_for(leg, ship) and is_safe_from(leg, ship, 0) }

  if leg is :order(order) {
    is_allowed(order, ship)
  } else {
    is_safe(ship.limits, ship.stability())
  }
}

pub spec fn would_break_leg(leg: Leg, ship: Ship, elapsed: Int, why: Refusal) -> Bool {
  opaque

  if leg is :order(order) { return would_break(order, ship, elapsed, why) }
  match why {
    :too_long(seconds) => seconds == elapsed + leg.seconds() and is_over_a_day(seconds)
    :unsafe(breach) => breach.second == 0
      and breach.state == ship.stability()
      and ship.limits.broken_by(breach.state) == breach.limit
    else => false
  }
}

pub fn leg_refusal(leg: Leg, ship: Ship, elapsed: Elapsed) -> Refusal? {
  proved require is_aboard(leg, ship)
  claim (result is none)
    == (is_leg_allowed(leg, ship) and not is_over_a_day(elapsed + leg.seconds()))
  claim if result is some(why) { would_break_leg(leg, ship, elapsed, why) }

  if leg is :order(order) { return refusal(order, ship, elapsed) }
  overrun(elapsed + leg.seconds()) else :unsafe(try leg.first_breach(ship))
}
