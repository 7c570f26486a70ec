// Her stiffness is rounded before it's judged. This proves which way, and by how much. The exact
// figure is a sum of fractions, so it's worked out here in a unit that's `fine` times smaller. The
// proof is for any `fine`, and a multiple of all the denominators leaves nothing rounded.
import ../geometry { Block, Density, Displacement }
import ../hull { Hull }
import ../ship { Ship }
import ../stability { max_overstatement }
import ../tank { Tank }

// The weight of a block of water, times half its depth.
spec fn water_moment(grams: Int, size: Block, density: Density, fine: Int) -> Int {
  grams * grams * 1_000_000 * fine / (2 * size.length_m.units * size.width_m.units * density)
}

// The moment of inertia of the block's floor, times the water's density.
spec fn surface(size: Block, is_across: Bool, density: Density, fine: Int) -> Int {
  (length, width) = (size.length_m.units, size.width_m.units)
  (axis, span) = if is_across { (length, width) } else { (width, length) }
  axis * span * span * span * density * fine / 12_000_000
}

// What a tank takes from her stiffness: the height of its water, and any free surface.
spec fn loss(tank: Tank, is_across: Bool, density: Density, fine: Int) -> Int {
  grams = tank.liters * density
  grams * tank.floor_center.up_m.units * fine
    + water_moment(grams, tank.size, density, fine)
    + if tank.sloshes() { surface(tank.size, is_across, density, fine) } else { 0 }
}

// KB + BM - KG, less the loss to free surfaces, all times her weight.
spec fn stiffness(ship: Ship, is_across: Bool, fine: Int) -> Int {
  (hull, density) = (ship.hull, ship.hull.water_kg_per_m3)
  grams = hull.weight_kg * 1_000 + ship.tanks.sum(tank => tank.liters) * density
  water_moment(grams, hull.size, density, fine)
    + surface(hull.size, is_across, density, fine)
    - hull.weight_kg * 1_000 * hull.center_of_gravity.up_m.units * fine
    - ship.tanks.sum(tank => loss(tank, is_across, density, fine))
}

// The harms: she's judged less stiff than she is, or stiffer by more than README.md says.
pub proof fn is_rounded_in_her_favor(ship: Ship, is_across: Bool, fine: Int) {
  require fine > 0

  spec state = ship.stability()
  spec judged = if is_across { state.stiffness_across } else { state.stiffness_along }
  claim 0 <= judged * fine - stiffness(ship, is_across, fine) <= max_overstatement * fine

  hull_is_rounded_up(ship.hull, ship.displacement(), is_across, fine)
  losses_are_rounded_down(ship.tanks, is_across, ship.density(), fine)

  (hull, density) = (ship.hull, ship.density())
  buoyancy = hull.buoyancy_moment(ship.displacement())
  waterplane = judged_surface(hull.size, is_across, density)
  up = hull.moments().up
  losses = judged_losses(ship.tanks, is_across, density)
  prove judged == buoyancy + waterplane - up - losses
  prove judged * fine == buoyancy * fine + waterplane * fine - up * fine - losses * fine
  prove up * fine == hull.weight_kg * 1_000 * hull.center_of_gravity.up_m.units * fine
  prove 2 * ship.tanks.size * fine <= 128 * fine
}

spec fn judged_surface(size: Block, is_across: Bool, density: Density) -> Int {
  if is_across {
    size.surface_across(density, :ceiling)
  } else {
    size.surface_along(density, :ceiling)
  }
}

proof fn hull_is_rounded_up(hull: Hull, grams: Displacement, is_across: Bool, fine: Int) {
  require fine > 0

  spec (size, density) = (hull.size, hull.water_kg_per_m3)
  spec judged = judged_surface(size, is_across, density)
  claim 0 <= judged * fine - surface(size, is_across, density, fine) <= fine
  claim 0 <= hull.buoyancy_moment(grams) * fine - water_moment(grams, size, density, fine) <= fine

  (length, width) = (size.length_m.units, size.width_m.units)
  (axis, span) = if is_across { (length, width) } else { (width, length) }
  lies_between(axis * span * span * span * density, 12_000_000, fine)
  lies_between(grams * grams * 1_000_000, 2 * length * width * density, fine)
}

spec fn judged_loss(tank: Tank, is_across: Bool, density: Density) -> Int {
  moments = tank.moments(density)
  moments.up + if is_across { moments.slosh_across } else { moments.slosh_along }
}

spec fn judged_losses(tanks: [Tank], is_across: Bool, density: Density) -> Int {
  across = tanks.sum(tank => tank.moments(density).slosh_across)
  along = tanks.sum(tank => tank.moments(density).slosh_along)
  tanks.sum(tank => tank.moments(density).up) + if is_across { across } else { along }
}

proof fn losses_are_rounded_down(tanks: [Tank], is_across: Bool, density: Density, fine: Int) {
  require fine > 0

  spec judged = judged_losses(tanks, is_across, density)
  claim 0
    <= tanks.sum(tank => loss(tank, is_across, density, fine)) - judged * fine
    <= 2 * tanks.size * fine

  if tanks.last() is some(last) {
    losses_are_rounded_down(tanks[..tanks.size - 1], is_across, density, fine)
    loss_is_rounded_down(last, is_across, density, fine)
  }
}

proof fn loss_is_rounded_down(tank: Tank, is_across: Bool, density: Density, fine: Int) {
  require fine > 0
  claim 0
    <= loss(tank, is_across, density, fine) - judged_loss(tank, is_across, density) * fine
    <= 2 * fine

  (length, width) = (tank.size.length_m.units, tank.size.width_m.units)
  (axis, span) = if is_across { (length, width) } else { (width, length) }
  grams = tank.liters * density
  lies_between(axis * span * span * span * density, 12_000_000, fine)
  lies_between(grams * grams * 1_000_000, 2 * length * width * density, fine)
}

proof fn lies_between(a: Int, b: Int, fine: Int) {
  require a >= 0, b > 0, fine > 0
  claim 0 <= a * fine / b - a / b * fine <= fine
  claim 0 <= (a + b - 1) / b * fine - a * fine / b <= fine
}
