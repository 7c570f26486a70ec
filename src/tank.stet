// One ballast tank.
must not panic

import ./geometry { Block, Density, Liters, Point }
import ./moments { Moments, are_within }

// A name is one word of the protocol.
pub type Name = Text
  where 1 <= it.size <= 32 and it.bytes.all(byte => byte is 'a'..='z' | '0'..='9' | '-'),
    "must be 1 to 32 lower-case letters, digits or hyphens"

pub type Pumping = running | stopped
pub type Sensor = working | failed

pub type Tank {
  pub readonly name: Name,
  pub readonly size: Block,
  pub readonly floor_center: Point,
  pub readonly liters: Liters,
  pub readonly pumping: Pumping = :stopped,
  pub readonly sensor: Sensor = :working,
}
  // No tank is overfilled.
  claim @liters <= @size.capacity()

// It's the same tank in the same place, whatever its water, pump and sensor are doing.
pub spec fn is_same_tank(first: Tank, second: Tank) -> Bool {
  first.name == second.name
    and first.size == second.size
    and first.floor_center == second.floor_center
}

// Returns none if that much water doesn't fit.
pub fn Tank.filled(name: Name, size: Block, floor_center: Point, liters: Liters) -> Tank? {
  if liters <= size.capacity() { Tank { name, size, floor_center, liters } } else { none }
}

pub fn Tank.room(self) -> Liters { @size.capacity() - @liters }

pub fn Tank.can_gain(self, liters: Int) -> Bool { -@liters <= liters <= @room() }

// The tank after it has gained some liters, or lost them if that's negative.
pub fn Tank.after_gaining(self, liters: Int, pumping: Pumping) -> Tank {
  proved require @can_gain(liters)

  Tank { ..self, liters: @liters + liters, pumping }
}

pub fn Tank.with_sensor(self, sensor: Sensor) -> Tank { Tank { ..self, sensor } }

// Water in a partly full tank has a free surface, which runs to the low side. A tank that is being
// pumped always counts, or a step from full to empty would skip the moments when it sloshes.
pub fn Tank.sloshes(self) -> Bool {
  0 < @liters < @size.capacity() or @pumping is :running or @sensor is :failed
}

pub spec fn has_free_surface(size: Block, density: Density, moments: Moments) -> Bool {
  moments.slosh_across == size.surface_across(density, :floor)
    and moments.slosh_along == size.surface_along(density, :floor)
}

pub fn Tank.moments(self, density: Density) -> Moments {
  claim are_within(result, moments.max_for_one_mass)

  // A failed sensor or a running pump costs all the stability that a partly full tank does,
  // whatever the real level. No other tank costs any.
  claim if @sensor is :failed or @pumping is :running or 0 < @liters < @size.capacity() {
    has_free_surface(@size, density, result)
  } else {
    result.slosh_across == 0 and result.slosh_along == 0
  }

  grams = @liters * density
  on_floor = @floor_center.moments(grams)
  Moments {
    ..on_floor,
    up: on_floor.up + @size.water_moment(grams, density, :floor),
    slosh_across: if @sloshes() { @size.surface_across(density, :floor) } else { 0 },
    slosh_along: if @sloshes() { @size.surface_along(density, :floor) } else { 0 },
  }
}
