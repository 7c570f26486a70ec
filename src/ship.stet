// The hull, tanks and pumps at one instant.
must only panic explicitly

import ./geometry { Density, Displacement }
import ./hull { Hull }
import ./limits { Limits }
import ./moments { Moments, are_within }
import ./proofs/calmer { calmer_is_as_safe, keeps_no_more, looks_no_safer }
import ./pump { Pump }
import ./stability { Stability }
import ./tank { Pumping, Sensor, Tank, is_same_tank }

pub const max_tanks = 64
pub const max_pumps = 64

pub type Tanks = List<Tank> where it.size <= max_tanks

// Each command copies the ship, so the pumps, which never change, are shared between the copies.
pub data Ship { hull: Hull, limits: Limits, tanks: Tanks, pumps: Frozen<List<Pump>> }

// Two tanks, by their positions in the ship's list. A *shift* along a route is the net liters that
// have gone from the first to the second, so it's negative if they went the other way.
pub data Route { from: Size, to: Size } where from != to

pub fn Ship.ballast_liters(self) -> Int { @tanks.sum(tank => tank.liters) }

pub fn Ship.density(self) -> Density { @hull.water_kg_per_m3 }

// The weight of the water that the ship displaces, which is her own.
pub fn Ship.displacement(self) -> Displacement { @hull.grams() + @ballast_liters() * @density() }

pub spec fn add_up_to(tanks: [Tank], density: Density, total: Moments) -> Bool {
  total.forward == tanks.sum(tank => tank.moments(density).forward)
    and total.starboard == tanks.sum(tank => tank.moments(density).starboard)
    and total.up == tanks.sum(tank => tank.moments(density).up)
    and total.slosh_across == tanks.sum(tank => tank.moments(density).slosh_across)
    and total.slosh_along == tanks.sum(tank => tank.moments(density).slosh_along)
}

pub fn Ship.ballast_moments(self) -> Moments {
  claim add_up_to(@tanks, @density(), result)
  claim are_within(result, max_tanks * moments.max_for_one_mass)
  claim never panics

  var total = Moments { forward: 0, starboard: 0, up: 0 }
  for at, tank in @tanks {
    // The total is that of the tanks so far, and is too small to overflow.
    invariant add_up_to(@tanks[..at], @density(), total)
    invariant are_within(total, at * moments.max_for_one_mass)

    total = total.plus(tank.moments(@density()))
  }

  total
}

pub fn Ship.stability(self) -> Stability {
  claim result.hull == @hull.size and result.displacement == @displacement()
  claim result.density == @density()
  claim never panics

  // Whatever each tank loses to sloshing comes off her stiffness in full, on both axes.
  spec density = @density()
  spec solid = @hull.buoyancy_moment(@displacement())
    - @hull.moments().up
    - @tanks.sum(tank => tank.moments(density).up)
  claim result.stiffness_across
    == solid
      + @hull.size.surface_across(density, :ceiling)
      - @tanks.sum(tank => tank.moments(density).slosh_across)
  claim result.stiffness_along
    == solid
      + @hull.size.surface_along(density, :ceiling)
      - @tanks.sum(tank => tank.moments(density).slosh_along)

  Stability.of(@hull, @displacement(), @ballast_moments())
}

// She has the same hull, limits, pumps and tanks, whatever is in them.
pub spec fn is_same_ship(first: Ship, second: Ship) -> Bool {
  first.hull == second.hull
    and first.limits == second.limits
    and first.pumps == second.pumps
    and first.tanks.size == second.tanks.size
    and every at in 0..first.tanks.size { is_same_tank(first.tanks[at], second.tanks[at]) }
}

pub spec fn is_at_rest(ship: Ship) -> Bool {
  every tank in ship.tanks { tank.pumping is :stopped }
}

pub spec fn can_shift(ship: Ship, route: Route, shift: Int) -> Bool {
  route.from < ship.tanks.size
    and route.to < ship.tanks.size
    and 0 <= ship.tanks[route.from].liters - shift <= ship.tanks[route.from].size.capacity()
    and 0 <= ship.tanks[route.to].liters + shift <= ship.tanks[route.to].size.capacity()
}

// The ship after a shift. This is the only function that moves water.
pub fn Ship.shifted(self, route: Route, shift: Int, pumping: Pumping) -> Ship {
  proved require can_shift(self, route, shift)

  // One tank gains just what the other loses, and the rest are left alone.
  claim is_same_ship(result, self)
  claim result.tanks[route.from].liters == @tanks[route.from].liters - shift
  claim result.tanks[route.to].liters == @tanks[route.to].liters + shift
  claim every at, tank in @tanks {
    if at != route.from and at != route.to { result.tanks[at] == tank }
  }

  // Both tanks are marked as being pumped, or as at rest. Pumping never repairs a sensor.
  claim result.tanks[route.from].pumping == pumping and result.tanks[route.to].pumping == pumping
  claim every at, tank in @tanks { result.tanks[at].sensor == tank.sensor }

  // The harm: no liter is gained or lost.
  claim result.ballast_liters() == @ballast_liters()

  var tanks = copy @tanks
  tanks[route.from] = @tanks[route.from].after_gaining(-shift, pumping)
  tanks[route.to] = @tanks[route.to].after_gaining(shift, pumping)
  Ship { ..copy self, tanks }
}

pub spec fn has_same_water(first: Ship, second: Ship) -> Bool {
  first.tanks.size == second.tanks.size
    and every at in 0..first.tanks.size { first.tanks[at].liters == second.tanks[at].liters }
}

// One tank has this sensor, and each of the others has the one that it had before.
pub spec fn has_one_sensor_set(after: Ship, before: Ship, at: Size, sensor: Sensor) -> Bool {
  after.tanks.size == before.tanks.size and every place in 0..after.tanks.size {
    after.tanks[place].sensor == if place == at { sensor } else { before.tanks[place].sensor }
  }
}

pub fn Ship.with_sensor(self, at: Size, sensor: Sensor) -> Ship {
  proved require at < @tanks.size
  claim is_same_ship(result, self) and has_same_water(result, self)
  claim has_one_sensor_set(result, self, at, sensor)
  claim every place, tank in @tanks { result.tanks[place].pumping == tank.pumping }
  claim result.ballast_liters() == @ballast_liters()

  // The harms: a failure makes her look stiffer or more upright, or hides a broken limit.
  claim if sensor is :failed { looks_no_safer(result.stability(), @stability()) }
  claim if sensor is :failed { keeps_no_more(@limits, result.stability(), @stability()) }

  var tanks = copy @tanks
  tanks[at] = @tanks[at].with_sensor(sensor)
  changed = Ship { ..copy self, tanks }
  proof if sensor is :failed { calmer_is_as_safe(self, changed) }
  changed
}

// Setting a sensor has no effect on where a shift puts the water, and the shift none on the sensor.
pub proof fn sensor_survives_shift(
  start: Ship,
  at: Size,
  sensor: Sensor,
  route: Route,
  shift: Int,
  pumping: Pumping,
) {
  require at < start.tanks.size, can_shift(start, route, shift)

  spec before = start.shifted(route, shift, :running)
  spec after = start.with_sensor(at, sensor).shifted(route, shift, pumping)
  claim has_same_water(after, before) and has_one_sensor_set(after, before, at, sensor)
}

// So the two can be done in either order.
pub proof fn sensor_commutes(
  start: Ship,
  at: Size,
  sensor: Sensor,
  route: Route,
  shift: Int,
  pumping: Pumping,
) {
  require at < start.tanks.size, can_shift(start, route, shift)
  claim start.with_sensor(at, sensor).shifted(route, shift, pumping)
    == start.shifted(route, shift, pumping).with_sensor(at, sensor)
}
