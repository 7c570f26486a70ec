// An order to the pumps, and where it has put the water after each second.
must only panic explicitly

import ./geometry { Liters }
import ./proofs/calmer { calmer_is_as_safe }
import ./proofs/within_limits { is_safe }
import ./pump { Rate }
import ./ship { Route, Ship, can_shift }
import ./tank { Name, has_free_surface }

pub type Amount = Liters where it >= 1
pub type Cycles = Int where 1 <= it <= 100_000

// A *stroke* moves the order's liters once, and a transfer is one stroke. A cycle of rocking is
// four: out along the route, back to the start, as far the other way, and back again.
pub type Motion = transfer | rock(Cycles)

pub data Order { route: Route, liters: Amount, motion: Motion, pump: Name, liters_per_second: Rate }

fn Order.stroke_seconds(self) -> Amount { @liters.ceil_div(@liters_per_second) }

// How long a pump of this rate takes to move the liters that many times.
pub spec fn seconds_needed(liters: Amount, motion: Motion, rate: Rate) -> Int {
  strokes = if motion is :rock(cycles) { 4 * cycles } else { 1 }
  strokes * ((liters + rate - 1) / rate)
}

pub fn Order.seconds(self) -> Size {
  claim result >= 1
  claim result == seconds_needed(@liters, @motion, @liters_per_second)

  match @motion {
    :transfer => @stroke_seconds()
    :rock(cycles) => 4 * cycles * @stroke_seconds()
  }
}

// The liters that have moved some way into a stroke. Its last second moves only what's left.
fn Order.stroke_at(self, second: Size) -> Liters {
  claim result == min(second * @liters_per_second, @liters)

  if second >= @stroke_seconds() { @liters } else { second * @liters_per_second }
}

// The net liters that have gone along the route after this many seconds.
pub fn Order.shift_at(self, second: Size) -> Int {
  claim -@liters <= result <= @liters
  claim if @motion is :transfer { result == min(second * @liters_per_second, @liters) }
  claim if second == 0 { result == 0 }

  // A transfer ends with all its water moved, and rocking ends with it back where it began.
  claim if second >= @seconds() {
    result == if @motion is :transfer { @liters } else { 0 }
  }

  if @motion is :transfer { return @stroke_at(second) }
  if second >= @seconds() { return 0 }

  stroke = @stroke_seconds()
  phase = second % (4 * stroke)
  if phase <= stroke { return @stroke_at(phase) }
  if phase <= 2 * stroke { return @stroke_at(2 * stroke - phase) }
  if phase <= 3 * stroke { return -@stroke_at(phase - 2 * stroke) }
  -@stroke_at(4 * stroke - phase)
}

// The liters that have gone along the route once the order is done.
pub spec fn net_liters(order: Order) -> Int {
  if order.motion is :transfer { order.liters } else { 0 }
}

// The harms: water jumps from one step to the next, or the pump idles before the order is done.
pub proof fn keeps_pace(order: Order, second: Size) {
  require second < order.seconds()
  claim 1 <= (order.shift_at(second + 1) - order.shift_at(second)).abs() <= order.liters_per_second
}

// Every cycle of rocking takes all the liters to one side, and then all of them to the other.
pub proof fn swings_both_ways(order: Order, cycle: Size) {
  require order.motion is :rock(cycles) and cycle < cycles

  spec stroke = seconds_needed(order.liters, :transfer, order.liters_per_second)
  claim order.shift_at((4 * cycle + 1) * stroke) == order.liters
  claim order.shift_at((4 * cycle + 3) * stroke) == -order.liters
}

// The tanks have the water and the room for the whole order.
pub spec fn fits(order: Order, ship: Ship) -> Bool {
  can_shift(ship, order.route, order.liters)
    and (order.motion is :transfer or can_shift(ship, order.route, -order.liters))
}

// The harm: an order is refused for want of water or room, though no step of it would lack either.
pub proof fn misfit_is_real(order: Order, ship: Ship) {
  require not fits(order, ship)
  claim any second in 0..=order.seconds() {
    not can_shift(ship, order.route, order.shift_at(second))
  }

  if order.motion is :rock(_) { swings_both_ways(order, 0) }
}

pub spec fn both_slosh(ship: Ship, route: Route) -> Bool {
  (from, to, density) = (route.from, route.to, ship.density())
  from < ship.tanks.size
    and to < ship.tanks.size
    and has_free_surface(ship.tanks[from].size, density, ship.tanks[from].moments(density))
    and has_free_surface(ship.tanks[to].size, density, ship.tanks[to].moments(density))
}

// The ship at one step of the order, with the pump running. Step 0 is the moment that it starts.
pub fn Order.ship_at(self, start: Ship, second: Size) -> Ship {
  proved require fits(self, start)

  // Both tanks slosh at every step, even one at which they're full or empty.
  claim both_slosh(result, @route)

  start.shifted(@route, @shift_at(second), :running)
}

// The ship if the pump stops at that step.
pub fn Order.ship_stopped_at(self, start: Ship, second: Size) -> Ship {
  proved require fits(self, start)
  claim result == start.shifted(@route, @shift_at(second), :stopped)
  claim result.ballast_liters() == start.ballast_liters()

  // Stopping can only take away sloshing, so a safe step is a safe place to stop.
  claim if is_safe(start.limits, @ship_at(start, second).stability()) {
    is_safe(start.limits, result.stability())
  }

  stopped = start.shifted(@route, @shift_at(second), :stopped)
  proof calmer_is_as_safe(stopped, @ship_at(start, second))
  stopped
}
