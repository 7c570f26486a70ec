// One leg of a plan: an order to the pumps, or a wait in which nothing is pumped.
must only panic explicitly

import ./order { Order, both_slosh, fits, net_liters }
import ./proofs/calmer { repair_is_as_safe }
import ./proofs/within_limits { is_safe }
import ./safety { Breach, is_safe_at }
import ./ship { Ship, is_at_rest, is_same_ship }
import ./tank { Pumping, Sensor }

pub const max_legs = 32

pub type WaitSeconds = Int where 1 <= it <= 86_400
pub type Leg = order(Order) | wait(WaitSeconds)
pub type Legs = List<Leg> where 1 <= it.size <= max_legs

// Officers count legs from 1.
pub type LegNumber = Int where 1 <= it <= max_legs

// The ship has the tanks that the leg pumps between.
pub spec fn is_aboard(leg: Leg, ship: Ship) -> Bool {
  :order(order) = leg else return true
  order.route.from < ship.tanks.size and order.route.to < ship.tanks.size
}

// The upper bound is the longest rocking that can be typed, with the slowest pump.
type LegSeconds = Int where 1 <= it <= 50_000_000_000_000_000

pub fn Leg.seconds(self) -> LegSeconds {
  match self {
    :order(order) => order.seconds()
    :wait(seconds) => seconds
  }
}

// How long the legs from `first` up to `end` take.
pub spec fn seconds_between(legs: [Leg], first: Int, end: Int) -> Int {
  claim result >= 0

  if not (0 <= first < end <= legs.size) { return 0 }
  seconds_between(legs, first, end - 1) + legs[end - 1].seconds()
}

pub proof fn seconds_add_up(legs: [Leg], first: Int, middle: Int, end: Int) {
  require 0 <= first <= middle <= end <= legs.size
  claim seconds_between(legs, first, end)
    == seconds_between(legs, first, middle) + seconds_between(legs, middle, end)

  if middle < end { seconds_add_up(legs, first, middle, end - 1) }
}

pub fn seconds_from(legs: Legs, first: Size) -> Int {
  claim result == seconds_between(legs, first, legs.size) and result >= 0

  var total = 0
  for at in first..legs.size { total += legs[at].seconds() }

  total
}

// The tanks have the water and the room for the whole leg.
pub spec fn has_water_for(leg: Leg, ship: Ship) -> Bool {
  :order(order) = leg else return true
  fits(order, ship)
}

// The ship at rest once the leg is over. A transfer has moved its liters, and nothing else has.
pub spec fn ship_after(leg: Leg, start: Ship) -> Ship {
  opaque

  claim is_same_ship(result, start) and result.ballast_liters() == start.ballast_liters()
  claim if is_at_rest(start) { is_at_rest(result) }

  if leg is :order(order) and fits(order, start) {
    start.shifted(order.route, net_liters(order), :stopped)
  } else {
    start
  }
}

// The ship at rest as the leg at `at` begins, if the one at `first` began from `start`.
pub spec fn ship_before(legs: [Leg], first: Int, start: Ship, at: Int) -> Ship {
  claim is_same_ship(result, start) and result.ballast_liters() == start.ballast_liters()
  claim if is_at_rest(start) { is_at_rest(result) }

  if not (0 <= first < at <= legs.size) { return start }
  ship_after(legs[at - 1], ship_before(legs, first, start, at - 1))
}

// The ship at one step of the leg, with its pump running or stopped. A wait leaves her as she is.
pub spec fn ship_during(leg: Leg, start: Ship, second: Size, pumping: Pumping) -> Ship {
  opaque

  claim is_same_ship(result, start) and result.ballast_liters() == start.ballast_liters()
  claim if is_at_rest(start) and pumping is :stopped { is_at_rest(result) }

  if leg is :order(order) and fits(order, start) {
    start.shifted(order.route, order.shift_at(second), pumping)
  } else {
    start
  }
}

pub fn Leg.ship_at(self, start: Ship, second: Size) -> Ship {
  proved require has_water_for(self, start)
  claim result == ship_during(self, start, second, :running)
  claim if self is :order(order) { both_slosh(result, order.route) }

  if self is :order(order) { order.ship_at(start, second) } else { start }
}

pub fn Leg.ship_stopped_at(self, start: Ship, second: Size) -> Ship {
  proved require has_water_for(self, start)
  claim result == ship_during(self, start, second, :stopped)

  if self is :order(order) { order.ship_stopped_at(start, second) } else { start }
}

pub fn Leg.ship_at_end(self, start: Ship) -> Ship {
  proved require has_water_for(self, start)
  claim result == ship_after(self, start)

  @ship_stopped_at(start, @seconds())
}

// This step of the leg, and each one after it, is within the limits.
pub spec fn is_safe_from(leg: Leg, start: Ship, first: Size) -> Bool {
  opaque

  :order(order) = leg else return is_safe(start.limits, start.stability())
  fits(order, start)
    and every second in first..=order.seconds() { is_safe_at(order, start, second) }
}

// Steps before `from_second` are past, and are skipped. She's the same at every step of a wait.
pub fn Leg.first_breach(self, start: Ship, from_second: Size = 0) -> Breach? {
  proved require has_water_for(self, start)
  claim (result is none) == is_safe_from(self, start, from_second)
  claim if self is :order(order) { result == safety.first_breach(order, start, from_second) }
  claim if result is some(breach) {
    breach.state == ship_during(self, start, breach.second, :running).stability()
      and start.limits.broken_by(breach.state) == breach.limit
  }

  if self is :order(order) { return safety.first_breach(order, start, from_second) }
  state = start.stability()
  Breach { limit: try start.limits.broken_by(state), second: from_second, state }
}

// A step that's still to come is safe, and so are stopping there and running on to the end.
pub proof fn stays_safe(leg: Leg, start: Ship, first: Size, second: Size) {
  require is_safe_from(leg, start, first), first <= second <= leg.seconds()
  claim has_water_for(leg, start) and is_safe_from(leg, start, second)
  claim is_safe(start.limits, ship_during(leg, start, second, :running).stability())
  claim is_safe(start.limits, ship_during(leg, start, second, :stopped).stability())

  if leg is :order(order) {
    prove is_safe_at(order, start, second)
    prove is_safe(start.limits, order.ship_stopped_at(start, second).stability())
  }
}

pub proof fn ends_safely(leg: Leg, start: Ship, first: Size) {
  require is_safe_from(leg, start, first), first <= leg.seconds()
  claim has_water_for(leg, start) and is_safe(start.limits, ship_after(leg, start).stability())

  stays_safe(leg, start, first, leg.seconds())
}

// No water moves as a leg's pump stops, or as the next leg's starts.
pub proof fn handover_moves_no_water(leg: Leg, start: Ship, second: Size, next: Leg) {
  spec before = ship_during(leg, start, second, :running)
  spec stopped = ship_during(leg, start, second, :stopped)
  claim ship.has_same_water(stopped, before)
  claim ship.has_same_water(ship_during(next, stopped, 0, :running), before)
}

pub proof fn resumes_anywhere(legs: [Leg], first: Int, start: Ship, middle: Int, at: Int) {
  require 0 <= first <= middle <= at <= legs.size
  claim ship_before(legs, middle, ship_before(legs, first, start, middle), at)
    == ship_before(legs, first, start, at)

  if middle < at { resumes_anywhere(legs, first, start, middle, at - 1) }
}

// It makes no difference whether a sensor is set before some legs or after them.
pub proof fn sensor_survives_legs(
  legs: [Leg],
  first: Int,
  start: Ship,
  at: Int,
  tank: Size,
  sensor: Sensor,
) {
  require tank < start.tanks.size
  claim ship_before(legs, first, start.with_sensor(tank, sensor), at)
    == ship_before(legs, first, start, at).with_sensor(tank, sensor)

  if 0 <= first < at <= legs.size {
    sensor_survives_legs(legs, first, start, at - 1, tank, sensor)
    sensor_survives_leg(legs[at - 1], ship_before(legs, first, start, at - 1), tank, sensor)
  }
}

pub proof fn sensor_survives_leg(leg: Leg, start: Ship, tank: Size, sensor: Sensor) {
  require tank < start.tanks.size

  spec changed = start.with_sensor(tank, sensor)
  claim has_water_for(leg, changed) == has_water_for(leg, start)
  claim ship_after(leg, changed) == ship_after(leg, start).with_sensor(tank, sensor)

  if leg is :order(order) and fits(order, start) {
    ship.sensor_commutes(start, tank, sensor, order.route, net_liters(order), :stopped)
  }
}

pub proof fn sensor_survives_step(
  leg: Leg,
  start: Ship,
  second: Size,
  tank: Size,
  sensor: Sensor,
  pumping: Pumping,
) {
  require tank < start.tanks.size, has_water_for(leg, start)

  spec changed = start.with_sensor(tank, sensor)
  spec before = ship_during(leg, start, second, :running)
  spec after = ship_during(leg, changed, second, pumping)
  claim has_water_for(leg, changed)
  claim ship.has_same_water(after, before) and ship.has_one_sensor_set(after, before, tank, sensor)

  if leg is :order(order) {
    ship.sensor_survives_shift(start, tank, sensor, order.route, order.shift_at(second), pumping)
  }
}

pub proof fn repair_keeps_leg_safe(leg: Leg, start: Ship, first: Size, tank: Size) {
  require tank < start.tanks.size, is_safe_from(leg, start, first)

  spec repaired = start.with_sensor(tank, :working)
  claim is_safe_from(leg, repaired, first)

  if leg is :order(order) {
    prove fits(order, repaired)
    prove every second in first..=order.seconds() { is_safe_at(order, repaired, second) } by {
      prove is_safe_at(order, start, second)
      ship.sensor_commutes(start, tank, :working, order.route, order.shift_at(second), :running)
      repair_is_as_safe(order.ship_at(start, second), tank)
    }
  }
}
