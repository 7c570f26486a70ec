// Decides whether an order may run, and whether a plan's legs may, each from where the one before
// leaves her.
must only panic explicitly

import ./leg {
  Leg, Legs, has_water_for, is_aboard, is_safe_from, seconds_add_up, seconds_between, ship_before,
}
import ./order { Amount, Order, fits }
import ./proofs/within_limits { is_safe }
import ./refusals { LegRefusal, Refusal }
import ./safety { is_safe_at }
import ./ship { Ship, is_same_ship }
import ./tank { Name, Tank }

// Every second of an order is simulated before it starts, so this bounds the work for one request.
pub const max_seconds = 24 * 60 * 60

// This doesn't use max_seconds, so that a slip in that can't change the claims too.
pub spec fn is_over_a_day(seconds: Int) -> Bool { seconds > 86_400 }

// The seconds that a plan's earlier legs take. For a single order, there are none.
type Elapsed = Int where 0 <= it <= max_seconds

pub spec fn is_allowed(order: Order, ship: Ship) -> Bool {
  fits(order, ship)
    and not is_over_a_day(order.seconds())
    and every second in 0..=order.seconds() { is_safe_at(order, ship, second) }
}

// The order really would break the limit that the refusal names, and its numbers are true.
pub spec fn would_break(order: Order, ship: Ship, elapsed: Int, why: Refusal) -> Bool {
  from = ship.tanks.get(order.route.from) else return false
  to = ship.tanks.get(order.route.to) else return false
  goes_both_ways = order.motion is :rock(_)
  match why {
    :not_enough_water(name, liters) => liters < order.liters
      and (holds(from, name, liters) or (goes_both_ways and holds(to, name, liters)))
    :not_enough_room(name, room) => room < order.liters
      and (has_room(to, name, room) or (goes_both_ways and has_room(from, name, room)))
    :too_long(seconds) => seconds == elapsed + order.seconds() and is_over_a_day(seconds)
    :unsafe(breach) => fits(order, ship) and safety.first_breach(order, ship) == breach
    else => false
  }
}

spec fn holds(tank: Tank, name: Name, liters: Int) -> Bool {
  tank.name == name and tank.liters == liters
}

spec fn has_room(tank: Tank, name: Name, room: Int) -> Bool {
  tank.name == name and tank.liters + room == tank.size.capacity()
}

pub fn why_refuse_order(order: Order, ship: Ship, elapsed: Elapsed = 0) -> Refusal? {
  proved require order.route.from < ship.tanks.size, order.route.to < ship.tanks.size
  claim (result is none)
    == (is_allowed(order, ship) and not is_over_a_day(elapsed + order.seconds()))
  claim if result is some(why) { would_break(order, ship, elapsed, why) }

  from = ship.tanks[order.route.from]
  to = ship.tanks[order.route.to]
  if shortage(from, to, order.liters) is some(why) { return why }
  if order.motion is :rock(_) and shortage(to, from, order.liters) is some(why) { return why }
  if overrun(elapsed + order.seconds()) is some(why) { return why }
  :unsafe(try safety.first_breach(order, ship))
}

fn shortage(giver: Tank, taker: Tank, liters: Amount) -> Refusal? {
  if liters > giver.liters { return :not_enough_water(giver.name, giver.liters) }
  if liters > taker.room() { return :not_enough_room(taker.name, taker.room()) }
  none
}

fn overrun(seconds: Size) -> Refusal? {
  if seconds > max_seconds { :too_long(seconds) } else { none }
}

// An order is judged as it would be by itself, and a wait on the ship at rest.
pub spec fn is_leg_allowed(leg: Leg, ship: Ship) -> Bool {
  opaque

  claim if result { has_water_for(leg, ship) and is_safe_from(leg, ship, 0) }

  if leg is :order(order) {
    is_allowed(order, ship)
  } else {
    is_safe(ship.limits, ship.stability())
  }
}

pub spec fn would_break_leg(leg: Leg, ship: Ship, elapsed: Int, why: Refusal) -> Bool {
  opaque

  if leg is :order(order) { return would_break(order, ship, elapsed, why) }
  match why {
    :too_long(seconds) => seconds == elapsed + leg.seconds() and is_over_a_day(seconds)
    :unsafe(breach) => breach.second == 0
      and breach.state == ship.stability()
      and ship.limits.broken_by(breach.state) == breach.limit
    else => false
  }
}

fn why_refuse_leg(leg: Leg, ship: Ship, elapsed: Elapsed) -> Refusal? {
  proved require is_aboard(leg, ship)
  claim (result is none)
    == (is_leg_allowed(leg, ship) and not is_over_a_day(elapsed + leg.seconds()))
  claim if result is some(why) { would_break_leg(leg, ship, elapsed, why) }

  if leg is :order(order) { return why_refuse_order(order, ship, elapsed) }
  overrun(elapsed + leg.seconds()) else :unsafe(try leg.first_breach(ship))
}

// Each leg from `first` up to `end` would be accepted if it were typed as the one before ended, and
// together they take at most a day.
pub spec fn are_allowed(legs: [Leg], first: Size, start: Ship, end: Int) -> Bool {
  opaque

  first <= end <= legs.size
    and not is_over_a_day(seconds_between(legs, first, end))
    and every at in first..end {
      is_leg_allowed(legs[at], ship_before(legs, first, start, at))
    }
}

// The legs before the one that's named are allowed, and what's said of that one is true.
pub spec fn is_first_refusal(legs: [Leg], first: Size, start: Ship, refused: LegRefusal) -> Bool {
  at = refused.leg - 1
  at < legs.size
    and are_allowed(legs, first, start, at)
    and would_break_leg(
      legs[at],
      ship_before(legs, first, start, at),
      seconds_between(legs, first, at),
      refused.why,
    )
}

// The leg at `first` begins from `start`, and those before it are left out.
pub fn first_refused_leg(legs: Legs, start: Ship, first: Size = 0) -> LegRefusal? {
  proved require first < legs.size, every at in first..legs.size { is_aboard(legs[at], start) }
  claim (result is none) == are_allowed(legs, first, start, legs.size)
  claim if result is some(refused) { is_first_refusal(legs, first, start, refused) }
  claim if result is some(refused) and refused.why is :too_long(_) {
    is_over_a_day(seconds_between(legs, 0, legs.size))
  }

  var ship = start, elapsed = 0
  for at in first..legs.size {
    invariant ship == ship_before(legs, first, start, at) and is_same_ship(ship, start)
    invariant elapsed == seconds_between(legs, first, at) and are_allowed(legs, first, start, at)

    leg = legs[at]
    proof seconds_add_up(legs, 0, first, at + 1)
    proof seconds_add_up(legs, 0, at + 1, legs.size)
    if why_refuse_leg(leg, ship, elapsed) is some(why) { return LegRefusal { leg: at + 1, why } }

    ship = leg.ship_at_end(ship)
    elapsed += leg.seconds()
  }

  none
}
